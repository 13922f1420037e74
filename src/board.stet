// Sets the plan beside the register, to show the operator what to do next.
import ./desk { Policy }
import ./holding { End, Hold }
import ./lifts
import ./precaution { Precaution, covers }
import ./register { Order, Register }

pub type Status =
  | to_impose  // Some of its yards have less protection than this.
  | easier     // It's covered, but could take the place of something slower, longer or in pieces.
  | withdrawn  // It's no longer proposed, but the operator may have arranged it already.
  | in_force
  | cooling(End)  // It's only held, and not needed at the present temperature.
  | walk_first    // It could be lifted if it weren't overdue.
  | can_lift

// `order` is none until the precaution has been imposed.
pub data Item { precaution: Precaution, status: Status, order: Order? }
  where order is none or order?.precaution == precaution

// Lists what's in force and what's planned, in order along the line. `needs` are those at the
// present temperature. `chosen` is the proposal that the operator has selected, which is listed
// even if it's no longer planned.
pub fn items(
  planned: [Precaution],
  needs: [Precaution],
  holds: [Hold],
  book: Register,
  chosen: Precaution?,
  policy: Policy,
  now: Moment,
) -> List<Item> {
  claim every order in book.orders {
    any item in result { item.order == order }
  }

  claim every subject in planned {
    covers(book.in_force(), subject)
      or any item in result { item.precaution == subject and item.status is :to_impose }
  }

  claim if chosen is some(subject) {
    any item in result { item.precaution == subject }
  }

  claim every item in result {
    if item.status is :to_impose { planned.has(item.precaution) }
  }

  in_force = book.in_force()
  imposed = book.orders.map(order => {
    subject = order.precaution
    status: Status = match lifts.standing_of(subject, planned, needs, holds, book) {
      :needed => :in_force
      :held(ends) => :cooling(ends)
      :spare => if order.is_overdue(policy, now) { :walk_first } else { :can_lift }
    }

    Item { precaution: subject, status, order }
  })

  var proposed = planned.filter(subject => not in_force.has(subject)).map(subject => {
    status: Status = if covers(in_force, subject) { :easier } else { :to_impose }
    Item { precaution: subject, status, order: none }
  })

  if chosen is some(subject) and not planned.has(subject) and not in_force.has(subject) {
    proposed.push(Item { precaution: subject, status: :withdrawn, order: none })
  }

  (imposed + proposed).sorted_by(item => {
    (item.precaution.span.from, -item.precaution.span.to, item.precaution.measure.sort_key())
  })
}

pub fn Item.is_overdue(self, policy: Policy, now: Moment) -> Bool {
  claim result == (@order is some(order) and order.is_overdue(policy, now))

  @order?.is_overdue(policy, now) else false
}

pub fn Item.needs_attention(self, policy: Policy, now: Moment) -> Bool {
  not (@status is :in_force | :cooling(_) | :withdrawn) or @is_overdue(policy, now)
}
