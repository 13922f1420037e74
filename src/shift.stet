// What the operator can do. This module knows nothing about the screen or its keys, and leaves it
// to lifts.stet to say what may be lifted.
import io
import ./board { Item }
import ./heat
import ./lifts { has_order }
import ./logbook { Logbook, records }
import ./precaution { Precaution }
import ./register { Action, Entry, Order }
import ./safety {
  enough_is_left, has_enough, is_safe, kept_yards_stay_held, served_yards_are_safe, stays_held,
}
import ./watch { Watch, is_served }

pub type Command =
  | refresh
  | move(Int)
  | next_needing_attention
  | impose
  | inspect
  | ask_to_lift
  | ask_to_lift_all
  | confirm_lift
  | cancel_lift

pub type Question = lift(Order) | lift_all(Offer)

const max_offered = 8

// Between them, these account for every row that's marked "can lift".
pub data Offer {
  orders: List<Order>,
  left: Int,    // how many there was no room for
  needed: Int,  // how many can't be lifted once the others have been
}

pub type Notice = done(Text) | refused(Text) | outcome(Outcome)

// What became of an offer's orders. `reasons` say why any were kept.
pub data Outcome { lifted: List<Order>, kept: List<Order>, reasons: List<Text> }

data Refused { reason: Text }

// The selection is a precaution and not a row, since rows come and go with the weather. A selected
// proposal keeps its row until the operator leaves it, so a key can't act on what took its place.
pub type Shift {
  pub readonly watch: Watch,
  pub readonly log: Logbook,
  pub readonly items: List<Item> = [],
  pub readonly selected: Precaution? = none,
  pub readonly lifting: Question? = none,  // what the operator is being asked to confirm
  pub readonly notice: Notice? = none,
}
  // So the plan holds just what's in force now.
  claim @watch.outlook.in_force == @log.register.in_force()

pub fn Shift.new(take watch: Watch, take log: Logbook) -> Shift {
  claim result.flags_unsafe_yards()

  watch.set_in_force(log.register.in_force())
  var shift = Shift { watch, log }
  shift.list_items()
  shift
}

// This is the only way that the screen changes a Shift.
pub fn Shift.handle(edit self, command: Command) {
  claim @flags_unsafe_yards()

  // A selected proposal stays so until the operator moves on, and only what's selected is imposed.
  claim every item in old @items {
    if item.order is none and old @selected == item.precaution {
      @selected == item.precaution or command is :move(_) | :next_needing_attention
    }
  }

  claim every subject in @log.register.in_force() {
    (old @log.register).in_force().has(subject) or (command is :impose and old @selected == subject)
  }

  // Nothing is lifted unless the operator was asked about that very thing, and confirmed it.
  claim every subject in (old @log.register).in_force() {
    @log.register.in_force().has(subject)
      or (command is :confirm_lift and names(old @lifting, subject))
  }

  // And that question is only put when the operator asks, about the selected row or those marked
  // "can lift".
  claim if @lifting is some(question) and old @lifting != question {
    match question {
      :lift(order) => command is :ask_to_lift and old @selected == order.precaution
      :lift_all(offer) => command is :ask_to_lift_all and every order in offer.orders {
        any item in old @items { item.order == order and item.status is :can_lift }
      }
    }
  }

  // The answer to an offer calls lifted just those orders that have gone out of force.
  claim if command is :confirm_lift and old @lifting is some(:lift_all(_)) {
    @notice is some(:outcome(outcome))
      and tells_lifts(outcome, (old @log.register).in_force(), @log.register.in_force())
  }

  // On the yards of whatever was lifted, every section still has all that it needs.
  claim every subject in (old @log.register).in_force() {
    @log.register.in_force().has(subject) or every section in @watch.outlook.sections {
      is_served(section, subject.span, @log.register.in_force())
    }
  }

  // So those yards are safe, by the desk's own limits and works and each sensor's last reading.
  claim every subject in (old @log.register).in_force() {
    @log.register.in_force().has(subject) or every yard in subject.span.from..subject.span.to {
      is_safe(yard, @log.register.in_force(), @watch)
    }
  } by {
    served_yards_are_safe(subject.span, @log.register.in_force(), @watch)
  }

  // And none of them is left with less than it was held at.
  claim every subject in (old @log.register).in_force() {
    @log.register.in_force().has(subject) or every yard in subject.span.from..subject.span.to {
      stays_held(yard, (old @log.register).in_force(), @log.register.in_force(), @watch)
    }
  } by {
    kept_yards_stay_held(
      subject.span,
      (old @log.register).in_force(),
      @log.register.in_force(),
      @watch,
    )
  }

  // Those are read again before anything is recorded.
  claim before Logbook.record(_, _) { Watch.refresh returned _ }
  claim if command is :refresh { Watch.refresh returned _ }

  // Nothing is lifted while it's overdue, by the clock as it was read then.
  claim every order in old @log.register.orders {
    if order.is_overdue(@watch.desk.policy, @watch.now) {
      @log.register.in_force().has(order.precaution)
    }
  }

  // Nothing is lifted on the strength of files that couldn't be loaded.
  claim if @watch.desk_problem is not none and command is :confirm_lift {
    Logbook.record never called
  }

  // An order and its countdown are left alone, unless its own inspection or lift has been saved.
  claim every order in old @log.register.orders {
    @log.register.orders.has(order)
      or (command is :inspect and old @selected == order.precaution)
      or (command is :confirm_lift and names(old @lifting, order.precaution))
  }

  claim @log.register == old @log.register or io.save returned _

  // So an overdue patrol stays overdue, unless the policy is changed or the clock is put back, or
  // the clock has just caught up with an entry that was dated ahead.
  claim if @watch.desk.policy == old @watch.desk.policy and @watch.now >= old @watch.now {
    every order in @log.register.orders {
      if (old self).shows_overdue(order) {
        @shows_overdue(order) or old @watch.now + 1m < order.unseen_since <= @watch.now + 1m
      }
    }
  }

  if command is not :refresh { @notice = none }
  @carry_out(command) catch refused { @notice = :refused(refused.reason) }
  @list_items()
}

spec fn names(question: Question?, subject: Precaution) -> Bool {
  match question {
    none => false
    some(:lift(order)) => order.precaution == subject
    some(:lift_all(offer)) => has_order(offer.orders, subject)
  }
}

spec fn tells_lifts(outcome: Outcome, before: [Precaution], after: [Precaution]) -> Bool {
  every subject: Precaution {
    has_order(outcome.lifted, subject) == (before.has(subject) and not after.has(subject))
  }
}

// Whether each yard is safe under what's in force, or else lies in a row that asks to be imposed.
spec fn Shift.flags_unsafe_yards(self) -> Bool {
  every yard: Int {
    is_safe(yard, @log.register.in_force(), @watch)
      or any item in @items { item.status is :to_impose and item.precaution.span.has(yard) }
  }
}

spec fn Shift.shows_overdue(self, order: Order) -> Bool {
  any item in @items {
    item.order == order and item.is_overdue(@watch.desk.policy, @watch.now)
  }
}

pub fn Shift.selected_row(self) -> Size? { @items.find_where(item => item.precaution == @selected) }

pub fn Shift.warnings(self) -> List<Text> {
  var warnings = @watch.warnings()
  if @log.may_be_lost {
    warnings.insert(0, "No log was found: check what is in force")
  }

  if @log.may_be_ahead {
    warnings.insert(0, "log.csv may show a lift that wasn't recorded, so don't restart")
  }

  warnings
}

fn Shift.carry_out(edit self, command: Command) {
  claim if command is :refresh { succeeds and Watch.refresh returned _ }
  claim if @watch.desk_problem is not none and command is :confirm_lift {
    Logbook.record never called
  }

  // An entry needs the present time, and the rail may have warmed while a question was open.
  if command is :impose | :inspect | :confirm_lift { @watch.refresh() }

  match command {
    :refresh => {
      if @log.may_be_ahead { @log.put_back() }
      @watch.refresh()
    }
    :move(rows) => @move(rows)
    :next_needing_attention => @select_next_needing_attention()
    :impose => @impose()
    :inspect => {
      order = @selected_order()
      @record(:inspected, order.number, order.precaution)
    }
    :ask_to_lift => {
      order = @selected_order()
      @check_lift(order)
      @lifting = :lift(order)
    }
    :ask_to_lift_all => @lifting = :lift_all(@offer())
    :confirm_lift => match @lifting.take() else return {
      :lift(order) => {
        @check_lift(order)
        @record(:lifted, order.number, order.precaution)
      }
      :lift_all(offer) => @lift_all(offer.orders)
    }
    :cancel_lift => @lifting = none
  }
}

fn Shift.list_items(edit self) {
  claim @flags_unsafe_yards()

  was_empty = @items.is_empty()
  chosen =
    @items.first_where(item => item.precaution == @selected and item.order is none)?.precaution
  outlook = @watch.outlook
  needs = heat.needs_of(outlook.sections)
  @items = board.items(
    outlook.planned, needs, outlook.holds, @log.register, chosen, @watch.desk.policy, @watch.now,
  )
  if was_empty { @selected = @items.first()?.precaution }
  if @selected_row() is none { @selected = none }
}

fn Shift.move(edit self, rows: Int) {
  var target = @selected_row().map(row => row + rows) else 0

  // The rows below a withdrawn one move up as it goes.
  if @drop_withdrawn() and rows > 0 { target -= 1 }
  if not @items.is_empty() {
    @selected = @items[target.clamp(0, @items.size - 1)].precaution
  }
}

fn Shift.select_next_needing_attention(edit self) {
  start = @selected_row().map(row => row + 1) else 0
  in_turn = @items[start..] + @items[..start]
  _ = @drop_withdrawn()
  next = in_turn.first_where(item => item.needs_attention(@watch.desk.policy, @watch.now))
    else fail Refused { reason: "Nothing needs attention." }
  @selected = next.precaution
}

// Returns whether there was a withdrawn row.
fn Shift.drop_withdrawn(edit self) -> Bool {
  _ = @items.remove(@items.find_where(item => item.status is :withdrawn) else return false)
  true
}

fn Shift.selected_item(self) -> Item {
  @items[@selected_row() else fail Refused { reason: "Select a patrol or a restriction first." }]
}

fn Shift.selected_order(self) -> Order {
  @selected_item().order else fail Refused { reason: "That hasn't been imposed yet." }
}

fn Shift.impose(edit self) {
  item = @selected_item()
  if item.order is some(order) {
    fail Refused { reason: "{order.name()} is already in force." }
  }

  @record(:imposed, @log.register.next_number, item.precaution)
}

fn Shift.check_lift(self, order: Order) {
  if lifts.obstacle_to_one(order.precaution, @log.register, @watch) is some(obstacle) {
    fail Refused { reason: obstacle.reason(order) }
  }
}

fn Shift.offer(self) -> Offer {
  claim if succeeds {
    1 <= result.orders.size <= 8 and every order in result.orders {
      any item in @items { item.order == order and item.status is :can_lift }
    }
  }

  marked = @items.filter(item => item.status is :can_lift).filter_map(item => item.order)
  (allowed, reasons) = lifts.judge_together(marked, @log.register, @watch)
  if allowed.is_empty() {
    fail Refused { reason: reasons.first() else "Nothing can be lifted." }
  }

  orders = allowed.first_items(max_offered)
  Offer { orders, left: allowed.size - orders.size, needed: marked.size - allowed.size }
}

fn Shift.lift_all(edit self, named: [Order]) {
  spec before = (old @log.register).in_force()
  claim every subject in @log.register.in_force() { before.has(subject) }
  claim every subject in before {
    @log.register.in_force().has(subject)
      or (has_order(named, subject)
        and has_enough(subject.span, before, @log.register.in_force(), @watch.outlook))
  }

  claim every order in old @log.register.orders {
    @log.register.orders.has(order)
      or (has_order(named, order.precaution)
        and not order.is_overdue(@watch.desk.policy, @watch.now))
  }

  claim @notice is some(:outcome(outcome))
    and tells_lifts(outcome, before, @log.register.in_force())
  claim if @watch.desk_problem is not none { Logbook.record never called }

  var (lifted, reasons) = lifts.judge_together(named, @log.register, @watch)
  if not lifted.is_empty() {
    entries = lifted.map(order => lifts.entry_for(order, @watch.now))
    prove every entry in entries { entry.action is :lifted }
    prove every subject: Precaution {
      records(entries, :lifted, subject) == has_order(lifted, subject)
    }

    @save(entries) catch refused {
      lifted.clear()
      reasons.push(refused.reason)
    }
  }

  spec rest = before.filter(subject => not has_order(lifted, subject))

  prove every order in lifted {
    has_enough(order.precaution.span, before, @log.register.in_force(), @watch.outlook)
  } by {
    enough_is_left(order.precaution.span, before, rest, @log.register.in_force(), @watch.outlook)
  }

  kept = named.filter(order => not lifted.has(order))
  @notice = :outcome(Outcome { lifted, kept, reasons })
}

fn Shift.record(edit self, action: Action, number: Int, subject: Precaution) {
  claim if fails { @log.register == old @log.register }
  claim if succeeds and action is :lifted {
    @log.register.in_force() == (old @log.register).without(subject)
  }

  claim every other in @log.register.in_force() {
    (old @log.register).in_force().has(other) or (action is :imposed and other == subject)
  }

  claim every other in (old @log.register).in_force() {
    @log.register.in_force().has(other) or (action is :lifted and other == subject)
  }

  claim every order in old @log.register.orders {
    @log.register.orders.has(order) or (action is not :imposed and order.precaution == subject)
  }

  @save([Entry(@watch.now, action, number, subject)])
  name = register.name_of(number, subject.measure)
  @notice = :done("{name} {action.name}: {subject.measure}, {subject.span}")
}

fn Shift.save(edit self, entries: [Entry]) {
  claim if fails { @log.register == old @log.register }
  claim if succeeds and (every entry in entries { entry.action is :lifted }) {
    every subject: Precaution {
      @log.register.in_force().has(subject)
        == ((old @log.register).in_force().has(subject) and not records(entries, :lifted, subject))
    }
  }

  claim every order in old @log.register.orders {
    @log.register.orders.has(order)
      or records(entries, :inspected, order.precaution)
      or records(entries, :lifted, order.precaution)
  }

  claim @watch.outlook.in_force == @log.register.in_force()

  if @watch.is_folder_replaced {
    fail Refused { reason: "NOT RECORDED. The desk's folder was moved or replaced." }
  }

  @log.record(entries) catch e {
    if entries.any(entry => entry.action is :lifted) { @log.put_back() }
    match e {
      io.Error(failure) => fail Refused {
        reason: "NOT RECORDED. Can't save log.csv: {failure.reason}",
      }
      register.Refusal(_) => panic("the items are listed from the register")
    }
  }

  @watch.set_in_force(@log.register.in_force())
}
