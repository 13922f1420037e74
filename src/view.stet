// What the screen shows, and what each key does.
import extra/term_ui as ui
import extra/tui { Run }
import ./desk { Desk }
import ./diagram
import ./listing
import ./look
import ./register { Order }
import ./shift { Offer, Outcome, Shift }
import ./tables
import ./track { Span }

type Focus = items | sections

pub type Screen {
  pub readonly shift: Shift,
  focus: Focus = :items,
  section_row: Size = 0,
  zoom: Int = 0,
}

pub fn Screen.new(take shift: Shift) -> Screen { Screen { shift } }

const page_rows = 10

// This runs again after every key or timer, so the state changes only inside a handler.
pub fn Screen.show(edit self) {
  if ui.every("refresh", 1s) { @shift.handle(:refresh) }
  @handle_keys()

  show_heading(@shift)
  for warning in @shift.warnings() { ui.label("! {warning}", style: look.caution) }
  diagram.show(@shift, @selected_span(), @zoom)
  ui.with_size((width, height) => @show_tables(width, height))
  show_notice(@shift)
  ui.key_help()

  match @shift.lifting else return {
    :lift(order) => ask_to_confirm(edit @shift, order)
    :lift_all(offer) => ask_to_confirm_all(edit @shift, offer)
  }
}

fn Screen.handle_keys(edit self) {
  if ui.is_pressed(:up) { @move(-1) }
  if ui.is_pressed(:down) { @move(1) }
  if ui.is_pressed(:page_up) { @move(-page_rows) }
  if ui.is_pressed(:page_down) { @move(page_rows) }
  if ui.is_pressed(:char('n'), help: "next") {
    @focus = :items
    @shift.handle(:next_needing_attention)
  }

  if @focus is :items {
    if ui.is_pressed(:char('i'), help: "impose") { @shift.handle(:impose) }
    if ui.is_pressed(:char('p'), help: "patrolled") { @shift.handle(:inspect) }
    if ui.is_pressed(:char('l'), help: "lift") { @shift.handle(:ask_to_lift) }
  }

  if ui.is_pressed(:char('a'), help: "lift all") { @shift.handle(:ask_to_lift_all) }
  if ui.is_pressed(:tab, help: "list") {
    @focus = if @focus is :items { :sections } else { :items }
  }

  if ui.is_pressed(:char('+'), help: "in") { @zoom = min(@zoom + 1, diagram.max_zoom(@shift)) }
  if ui.is_pressed(:char('-'), help: "out") { @zoom = max(@zoom - 1, 0) }
  if ui.is_pressed(:char('q'), help: "quit") { ui.quit() }
}

fn Screen.move(edit self, rows: Int) {
  match @focus {
    :items => @shift.handle(:move(rows))
    :sections => @section_row = @nearest_section(@nearest_section(@section_row) + rows)
  }
}

fn Screen.selected_span(self) -> Span? {
  match @focus {
    :items => @shift.selected?.span
    :sections => @shift.watch.outlook.sections[@nearest_section(@section_row)].span
  }
}

// Sections come and go as the desk's files change.
fn Screen.nearest_section(self, row: Int) -> Size {
  row.clamp(0, @shift.watch.outlook.sections.size - 1)
}

// Each table gets half of the height, and whatever the other doesn't need.
fn Screen.show_tables(self, width: Int, height: Int) {
  items_need = @shift.items.size + listing.heading_rows
  sections_need = @shift.watch.outlook.sections.size + listing.heading_rows
  items_height = min(items_need, max(height.ceil_div(2), height - sections_need))
  tables.show_items(@shift, @focus is :items, width, items_height)

  row = @nearest_section(@section_row)
  tables.show_sections(@shift.watch, row, @focus is :sections, width, height - items_height)
}

// The counts are here so that nothing urgent can be scrolled out of sight.
fn show_heading(shift: Shift) {
  watch = shift.watch
  to_impose = shift.items.count(item => item.status is :to_impose)
  late = shift.items.count(item => item.is_overdue(watch.desk.policy, watch.now))
  ui.row(gap: 2, () => {
    ui.label("Hot Rail Watch · {watch.desk.policy.line}", style: look.strong, width: :fill)
    if to_impose > 0 { ui.label("{to_impose} TO IMPOSE", style: look.alarm) }
    if late > 0 { ui.label("{late} LATE", style: look.alarm) }
    ui.label("{shift.log.register.orders.size} in force")
    ui.label(watch.zone.format("%H:%M:%S", watch.now), style: look.strong)
  })
}

fn show_notice(shift: Shift) {
  match shift.notice {
    some(:done(text)) => ui.text(text, style: look.good)
    some(:refused(text)) => ui.text(text, style: look.alarm)
    some(:outcome(outcome)) => show_outcome(outcome)
    none => ui.label("")
  }
}

fn show_outcome(outcome: Outcome) {
  if not outcome.lifted.is_empty() {
    ui.text("{names_of(outcome.lifted)} lifted.", style: look.good)
  }

  if not outcome.kept.is_empty() {
    ui.text("{names_of(outcome.kept)} STILL IN FORCE.", style: look.alarm)
    for reason in outcome.reasons { ui.text(reason, style: look.alarm) }
  }
}

// As in "R1, R2 and P3".
fn names_of(orders: [Order]) -> Text {
  var names = orders.map(order => order.name())
  last = names.pop() else return ""
  if names.is_empty() { last } else { "{names.join(", ")} and {last}" }
}

fn ask_to_confirm(edit shift: Shift, order: Order) {
  ui.dialog("lift {order.number}", "Lift {order.name()}?", () => {
    ui.label("{order.precaution.measure}, {order.precaution.span}", style: look.strong)
    if order.inspected_at is some(at) {
      ui.label("Last inspected {look.time_of(at, shift.watch.now, shift.watch.zone)}.")
    } else {
      ui.label("It hasn't been inspected.", style: look.caution)
    }

    show_unwatched_yards(order.precaution.span, shift.watch.desk)
    take_answer(edit shift, "it")
  })
}

fn ask_to_confirm_all(edit shift: Shift, offer: Offer) {
  (these, them) = if offer.orders.size == 1 {
    ("this", "it")
  } else {
    ("these {offer.orders.size}", "them")
  }

  ui.dialog("lift all", "Lift {these}?", width: :fixed(80), () => {
    show_offered(offer.orders, shift.watch.desk)
    if offer.left > 0 { ui.label("{more_rows(offer.left)} left for another a.") }
    if offer.needed > 0 {
      ui.label(
        "{more_rows(offer.needed)} marked \"can lift\", but will be needed once the rest are lifted.",
        style: look.caution,
      )
    }

    take_answer(edit shift, them)
  })
}

fn show_offered(orders: [Order], desk: Desk) {
  for order in orders {
    (measure, span) = (order.precaution.measure, order.precaution.span)
    ui.styled_text([
      Run {
        text: "{order.name().pad_end(4)} {"{measure}".pad_end(8)} {span}  ",
        style: look.strong,
      },
      Run { text: marks_of(order, desk).join(", "), style: look.caution },
    ])
  }

  if orders.any(order => unwatched_yards(order.precaution.span, desk) > 0) {
    ui.label("The heat isn't known outside a stretch.", style: look.caution)
  }
}

fn marks_of(order: Order, desk: Desk) -> List<Text> {
  var marks = List<Text>()
  if order.inspected_at is none { marks.push("never inspected") }
  yards = unwatched_yards(order.precaution.span, desk)
  if yards > 0 {
    marks.push("{yards.with_noun("yard", "yards")} in no stretch")
  }

  marks
}

fn more_rows(count: Int) -> Text {
  if count == 1 { "1 more is" } else { "{count} more are" }
}

fn take_answer(edit shift: Shift, them: Str) {
  ui.label("")
  ui.label("Press y to lift {them}, or n to keep {them}.")
  if ui.is_pressed(:char('y'), help: "lift") { shift.handle(:confirm_lift) }
  if ui.is_pressed(:char('n'), help: "keep") or ui.is_pressed(:escape) {
    shift.handle(:cancel_lift)
  }
}

fn show_unwatched_yards(span: Span, desk: Desk) {
  warning = match unwatched_yards(span, desk) {
    0 => return
    1 => "1 yard is in no stretch.\nIts heat isn't known."
    yards => "{yards} yards are in no stretch.\nTheir heat isn't known."
  }

  ui.text(warning, style: look.caution)
}

fn unwatched_yards(span: Span, desk: Desk) -> Int {
  span.yards_outside(desk.stretches.map(stretch => stretch.span()))
}
