// Sets the plan beside the register, to show the operator what to do next.
import ./desk { Policy }
import ./precaution { Precaution, covers }
import ./register { Order, Register }

pub type Status =
  | to_impose   // Some of its yards have less protection than this.
  | easier      // It's covered, but could take the place of something slower, longer or in pieces.
  | in_force
  | walk_first  // It could be lifted if it weren't overdue.
  | can_lift

// `order` is none until the precaution has been imposed.
pub data Item { precaution: Precaution, status: Status, order: Order? }
  where order is none or order?.precaution == precaution

// Lists what's in force and what's planned, in order along the line.
pub fn items(planned: [Precaution], book: Register, policy: Policy, now: Moment) -> List<Item> {
  claim every order in book.orders {
    any item in result { item.order == order }
  }

  claim every subject in planned {
    covers(book.in_force(), subject)
      or any item in result { item.precaution == subject and item.status is :to_impose }
  }

  in_force = book.in_force()
  imposed = book.orders.map(order => {
    subject = order.precaution
    is_spare = not planned.has(subject) and book.can_lift(subject, planned)
    status: Status = if not is_spare {
      :in_force
    } else if order.is_overdue(policy, now) {
      :walk_first
    } else {
      :can_lift
    }

    Item { precaution: subject, status, order }
  })

  proposed = planned.filter(subject => not in_force.has(subject)).map(subject => {
    status: Status = if covers(in_force, subject) { :easier } else { :to_impose }
    Item { precaution: subject, status, order: none }
  })

  (imposed + proposed).sorted_by(item => {
    (item.precaution.span.from, -item.precaution.span.to, item.precaution.measure.sort_key())
  })
}

pub fn Item.is_overdue(self, policy: Policy, now: Moment) -> Bool {
  claim result == (@order is some(order) and order.is_overdue(policy, now))

  @order?.is_overdue(policy, now) else false
}

pub fn Item.needs_attention(self, policy: Policy, now: Moment) -> Bool {
  @status is not :in_force or @is_overdue(policy, now)
}
