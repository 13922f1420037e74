// What the screen shows, and what each key does.
import extra/term_ui as ui
import ./diagram
import ./listing
import ./look
import ./questions
import ./register { Order }
import ./shift { Outcome, Shift }
import ./tables
import ./track { Span }

type Focus = items | sections

pub type Screen {
  pub readonly shift: Shift,
  focus: Focus = :items,
  section_row: Size = 0,
  zoom: Int = 0,
}

pub fn Screen.new(take shift: Shift) -> Screen { Screen { shift } }

const page_rows = 10

// This runs again after every key or timer, so the state changes only inside a handler.
pub fn Screen.show(edit self) {
  if ui.every("refresh", 1s) { @shift.handle(:refresh) }
  @handle_keys()

  show_heading(@shift)
  for warning in @shift.warnings() { ui.label("! {warning}", style: look.caution) }
  diagram.show(@shift, @selected_span(), @zoom)
  ui.with_size((width, height) => @show_tables(width, height))
  show_notice(@shift)
  ui.key_help()
  questions.show(edit @shift)
}

fn Screen.handle_keys(edit self) {
  if ui.is_pressed(:up) { @move(-1) }
  if ui.is_pressed(:down) { @move(1) }
  if ui.is_pressed(:page_up) { @move(-page_rows) }
  if ui.is_pressed(:page_down) { @move(page_rows) }
  if ui.is_pressed(:char('n'), help: "next") {
    @focus = :items
    @shift.handle(:next_needing_attention)
  }

  if @focus is :items {
    if ui.is_pressed(:char('i'), help: "impose") { @shift.handle(:impose) }
    if ui.is_pressed(:char('p'), help: "patrolled") { @shift.handle(:inspect) }
    if ui.is_pressed(:char('l'), help: "lift") { @shift.handle(:ask_to_lift) }
  }

  if ui.is_pressed(:char('a'), help: "lift all") { @shift.handle(:ask_to_lift_all) }
  if ui.is_pressed(:tab, help: "list") {
    @focus = if @focus is :items { :sections } else { :items }
  }

  if ui.is_pressed(:char('+'), help: "in") { @zoom = min(@zoom + 1, diagram.max_zoom(@shift)) }
  if ui.is_pressed(:char('-'), help: "out") { @zoom = max(@zoom - 1, 0) }
  if ui.is_pressed(:char('q'), help: "quit") { ui.quit() }
}

fn Screen.move(edit self, rows: Int) {
  match @focus {
    :items => @shift.handle(:move(rows))
    :sections => @section_row = @nearest_section(@nearest_section(@section_row) + rows)
  }
}

fn Screen.selected_span(self) -> Span? {
  match @focus {
    :items => @shift.selected?.span
    :sections => @shift.watch.outlook.sections[@nearest_section(@section_row)].span
  }
}

// Sections come and go as the desk's files change.
fn Screen.nearest_section(self, row: Int) -> Size {
  row.clamp(0, @shift.watch.outlook.sections.size - 1)
}

// Each table gets half of the height, and whatever the other doesn't need.
fn Screen.show_tables(self, width: Int, height: Int) {
  items_need = @shift.items.size + listing.heading_rows
  sections_need = @shift.watch.outlook.sections.size + listing.heading_rows
  items_height = min(items_need, max(height.ceil_div(2), height - sections_need))
  tables.show_items(@shift, @focus is :items, width, items_height)

  row = @nearest_section(@section_row)
  tables.show_sections(@shift.watch, row, @focus is :sections, width, height - items_height)
}

// The counts are here so that nothing urgent can be scrolled out of sight.
fn show_heading(shift: Shift) {
  watch = shift.watch
  to_impose = shift.items.count(item => item.status is :to_impose)
  late = shift.items.count(item => item.is_overdue(watch.desk.policy, watch.now))
  ui.row(gap: 2, () => {
    ui.label("Hot Rail Watch · {watch.desk.policy.line}", style: look.strong, width: :fill)
    if to_impose > 0 { ui.label("{to_impose} TO IMPOSE", style: look.alarm) }
    if late > 0 { ui.label("{late} LATE", style: look.alarm) }
    ui.label("{shift.log.register.orders.size} in force")
    ui.label(watch.zone.format("%H:%M:%S", watch.now), style: look.strong)
  })
}

fn show_notice(shift: Shift) {
  match shift.notice {
    some(:done(text)) => ui.text(text, style: look.good)
    some(:refused(text)) => ui.text(text, style: look.alarm)
    some(:outcome(outcome)) => show_outcome(outcome)
    none => ui.label("")
  }
}

fn show_outcome(outcome: Outcome) {
  if not outcome.lifted.is_empty() {
    ui.text("{names_of(outcome.lifted)} lifted.", style: look.good)
  }

  if not outcome.kept.is_empty() {
    ui.text("{names_of(outcome.kept)} STILL IN FORCE.", style: look.alarm)
    for reason in outcome.reasons { ui.text(reason, style: look.alarm) }
  }
}

// As in "R1, R2 and P3".
fn names_of(orders: [Order]) -> Text {
  var names = orders.map(order => order.name())
  last = names.pop() else return ""
  if names.is_empty() { last } else { "{names.join(", ")} and {last}" }
}
