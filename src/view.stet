// What the screen shows, and what each key does.
import extra/term_ui as ui
import ./look
import ./register { Order }
import ./shift { Shift }
import ./tables

pub type Screen { shift: Shift }

pub fn Screen.new(take shift: Shift) -> Screen { Screen { shift } }

const page_rows = 10

// This runs again after every key or timer, so the state changes only inside a handler.
pub fn Screen.show(edit self) {
  if ui.every("refresh", 1s) { @shift.handle(:refresh) }
  @handle_keys()

  show_heading(@shift)
  for warning in @shift.watch.warnings() { ui.label("! {warning}", style: look.caution) }
  ui.with_size((width, height) => tables.show_items(@shift, true, width, height))
  show_notice(@shift)
  ui.key_help()

  if @shift.lifting is some(order) { ask_to_confirm(edit @shift, order) }
}

fn Screen.handle_keys(edit self) {
  if ui.is_pressed(:up) { @shift.handle(:move(-1)) }
  if ui.is_pressed(:down) { @shift.handle(:move(1)) }
  if ui.is_pressed(:page_up) { @shift.handle(:move(-page_rows)) }
  if ui.is_pressed(:page_down) { @shift.handle(:move(page_rows)) }
  if ui.is_pressed(:char('n'), help: "next") { @shift.handle(:next_needing_attention) }
  if ui.is_pressed(:char('i'), help: "impose") { @shift.handle(:impose) }
  if ui.is_pressed(:char('p'), help: "patrolled") { @shift.handle(:inspect) }
  if ui.is_pressed(:char('l'), help: "lift") { @shift.handle(:ask_to_lift) }
  if ui.is_pressed(:char('q'), help: "quit") { ui.quit() }
}

// The counts are here so that nothing urgent can be scrolled out of sight.
fn show_heading(shift: Shift) {
  line = shift.watch
  to_impose = shift.items.count(item => item.status is :to_impose)
  late = shift.items.count(item => item.is_overdue(line.desk.policy, line.now))
  ui.row(gap: 2, () => {
    ui.label("Hot Rail Watch · {line.desk.policy.line}", style: look.strong, width: :fill)
    if to_impose > 0 { ui.label("{to_impose} TO IMPOSE", style: look.alarm) }
    if late > 0 { ui.label("{late} LATE", style: look.alarm) }
    ui.label("{shift.log.register.orders.size} in force")
    ui.label(line.zone.format("%H:%M:%S", line.now), style: look.strong)
  })
}

fn show_notice(shift: Shift) {
  match shift.notice {
    some(:done(text)) => ui.text(text, style: look.good)
    some(:refused(text)) => ui.text(text, style: look.alarm)
    none => ui.label("")
  }
}

fn ask_to_confirm(edit shift: Shift, order: Order) {
  ui.dialog("lift {order.number}", "Lift {order.name()}?", () => {
    ui.label("{order.precaution.measure}, {order.precaution.span}", style: look.strong)
    if order.inspected_at is some(at) {
      ui.label("Last inspected {look.time_of(at, shift.watch.now, shift.watch.zone)}.")
    } else {
      ui.label("It hasn't been inspected.", style: look.caution)
    }

    ui.label("")
    ui.label("Press y to lift it, or n to keep it.")
    if ui.is_pressed(:char('y'), help: "lift") { shift.handle(:confirm_lift) }
    if ui.is_pressed(:char('n'), help: "keep") or ui.is_pressed(:escape) {
      shift.handle(:cancel_lift)
    }
  })
}
