// The screen's tables.
import extra/tui { Run }
import ./board { Item, Status }
import ./listing { Column, Listing }
import ./look
import ./shift { Shift }
import ./watch { Watch }
import ./heat { Crossing, Section }

pub fn show_items(shift: Shift, has_focus: Bool, width: Int, height: Int) {
  columns = [
    Column { title: "No.", min_width: 4 },
    Column { title: "Measure", min_width: 8 },
    Column { title: "Where", min_width: 18 },
    Column { title: "Status", min_width: 11 },
    Column { title: "Imposed", min_width: 8 },
    Column { title: "Inspected" },
    Column { title: "Patrol in" },
  ]
  items = Listing {
    title: "Patrols and restrictions",
    columns,
    count: shift.items.size,
    selected: shift.selected_row(),
    has_focus,
  }

  items.show(width, height, row => item_cells(shift.items[row], shift.watch))
}

fn item_cells(item: Item, watch: Watch) -> List<Run> {
  measure = item.precaution.measure
  cells: List<Run> = [
    Run { text: item.order?.name() else "" },
    Run { text: "{measure}", style: look.of_measure(measure) },
    Run { text: "{item.precaution.span}" },
    status_cell(item.status, watch.now),
  ]

  order = item.order else return cells
  left = order.time_left(watch.desk.policy, watch.now)
  cells + [
    Run { text: look.time_of(order.imposed_at, watch.now, watch.zone) },
    Run {
      text: order.inspected_at.map(at => look.time_of(at, watch.now, watch.zone)) else "not yet",
    },
    Run { text: look.countdown(left), style: look.of_countdown(left) },
  ]
}

fn status_cell(status: Status, now: Moment) -> Run {
  match status {
    :to_impose => Run { text: "IMPOSE NOW", style: look.alarm }
    :easier => Run { text: "can ease to", style: look.good }
    :withdrawn => Run { text: "withdrawn", style: look.caution }
    :in_force => Run { text: "in force" }
    :cooling(:at(ends)) => Run { text: "wait {(ends - now).round_up(1m) / 1m}min" }
    :cooling(:no_end) => Run { text: "still warm" }
    :walk_first => Run { text: "walk first", style: look.caution }
    :can_lift => Run { text: "can lift", style: look.good }
  }
}

pub fn show_sections(watch: Watch, selected: Size, has_focus: Bool, width: Int, height: Int) {
  columns = [
    Column { title: "Stretch", min_width: 7, can_shrink: true },
    Column { title: "Where" },
    Column { title: "°C", min_width: 5 },
    Column { title: "Limits" },
    Column { title: "Needs", min_width: 6 },
    Column { title: "Outlook", min_width: 16 },
  ]
  sections = watch.outlook.sections
  stretches = Listing { title: "Stretches", columns, count: sections.size, selected, has_focus }
  stretches.show(width, height, row => section_cells(sections[row], watch.now))
}

fn section_cells(section: Section, now: Moment) -> List<Run> {
  style = look.of_measure(section.needs)
  [
    Run { text: if section.is_disturbed { "↳ {section.name}" } else { section.name } },
    Run { text: "{section.span}" },
    Run { text: look.temperature(section.rail), style },
    Run { text: section.limits.map(limit => limit.text().without_trailing_zeros()).join("/") },
    Run { text: section.needs.map(measure => "{measure}") else "–", style },
    outlook_cell(section, now),
  ]
}

// A stretch on the fallback can still have a projection, from the sensors that it has left.
fn outlook_cell(section: Section, now: Moment) -> Run {
  match (section.rail.source, section.next) {
    (:measured, none) => Run { text: "–", style: look.muted }
    (:measured, some(next)) => Run {
      text: projection(next, now),
      style: look.of_measure(next.measure),
    }
    (:fallback, none) => Run { text: "FALLBACK", style: look.caution }
    (:fallback, some(next)) => Run {
      text: "FALLBACK, {projection(next, now)}",
      style: look.caution,
    }
  }
}

fn projection(next: Crossing, now: Moment) -> Text {
  minutes = (next.at - now) / 1m
  if minutes < 1 { "{next.measure} imminent" } else { "{next.measure} in {minutes}min" }
}
