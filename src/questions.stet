// The dialogs that ask the operator to confirm a lift.
import extra/term_ui as ui
import extra/tui { Run }
import ./desk { Desk }
import ./look
import ./register { Order }
import ./shift { Offer, Shift }
import ./track { Span }

// Shows whichever is open, and takes its answer.
pub fn show(edit shift: Shift) {
  match shift.lifting else return {
    :lift(order) => ask_to_confirm(edit shift, order)
    :lift_all(offer) => ask_to_confirm_all(edit shift, offer)
  }
}

// The question that `l` asks.
fn ask_to_confirm(edit shift: Shift, order: Order) {
  ui.dialog("lift {order.number}", "Lift {order.name()}?", () => {
    ui.label("{order.precaution.measure}, {order.precaution.span}", style: look.strong)
    if order.inspected_at is some(at) {
      ui.label("Last inspected {look.time_of(at, shift.watch.now, shift.watch.zone)}.")
    } else {
      ui.label("It hasn't been inspected.", style: look.caution)
    }

    show_unwatched_yards(order.precaution.span, shift.watch.desk)
    take_answer(edit shift, "it")
  })
}

fn show_unwatched_yards(span: Span, desk: Desk) {
  warning = match unwatched_yards(span, desk) {
    0 => return
    1 => "1 yard is in no stretch.\nIts heat isn't known."
    yards => "{yards} yards are in no stretch.\nTheir heat isn't known."
  }

  ui.text(warning, style: look.caution)
}

// The question that `a` asks.
fn ask_to_confirm_all(edit shift: Shift, offer: Offer) {
  (these, them) = if offer.orders.size == 1 {
    ("this", "it")
  } else {
    ("these {offer.orders.size}", "them")
  }

  ui.dialog("lift all", "Lift {these}?", width: :fixed(80), () => {
    show_offered(offer.orders, shift.watch.desk)
    if offer.left > 0 { ui.label("{more_rows(offer.left)} left for another a.") }
    if offer.needed > 0 {
      ui.label(
        "{more_rows(offer.needed)} marked \"can lift\", but will be needed once the rest are lifted.",
        style: look.caution,
      )
    }

    take_answer(edit shift, them)
  })
}

fn show_offered(orders: [Order], desk: Desk) {
  for order in orders {
    (measure, span) = (order.precaution.measure, order.precaution.span)
    ui.styled_text([
      Run {
        text: "{order.name().pad_end(4)} {"{measure}".pad_end(8)} {span}  ",
        style: look.strong,
      },
      Run { text: marks_of(order, desk).join(", "), style: look.caution },
    ])
  }

  if orders.any(order => unwatched_yards(order.precaution.span, desk) > 0) {
    ui.label("The heat isn't known outside a stretch.", style: look.caution)
  }
}

fn marks_of(order: Order, desk: Desk) -> List<Text> {
  var marks = List<Text>()
  if order.inspected_at is none { marks.push("never inspected") }
  yards = unwatched_yards(order.precaution.span, desk)
  if yards > 0 {
    marks.push("{yards.with_noun("yard", "yards")} in no stretch")
  }

  marks
}

fn more_rows(count: Int) -> Text {
  if count == 1 { "1 more is" } else { "{count} more are" }
}

// Both questions end with this.
fn take_answer(edit shift: Shift, them: Str) {
  ui.label("")
  ui.label("Press y to lift {them}, or n to keep {them}.")
  if ui.is_pressed(:char('y'), help: "lift") { shift.handle(:confirm_lift) }
  if ui.is_pressed(:char('n'), help: "keep") or ui.is_pressed(:escape) {
    shift.handle(:cancel_lift)
  }
}

fn unwatched_yards(span: Span, desk: Desk) -> Int {
  span.yards_outside(desk.stretches.map(stretch => stretch.span()))
}
