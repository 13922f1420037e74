// The screen's tables.
import extra/tui { Run }
import ./board { Item, Status }
import ./listing { Column, Listing }
import ./look
import ./shift { Shift }
import ./watch { Watch }

pub fn show_items(shift: Shift, has_focus: Bool, width: Int, height: Int) {
  columns = [
    Column { title: "No.", min_width: 4 },
    Column { title: "Measure", min_width: 8 },
    Column { title: "Where", min_width: 18 },
    Column { title: "Status", min_width: 11 },
    Column { title: "Imposed", min_width: 8 },
    Column { title: "Inspected" },
    Column { title: "Patrol in" },
  ]
  items = Listing {
    title: "Patrols and restrictions",
    columns,
    count: shift.items.size,
    selected: shift.selected_row(),
    has_focus,
  }

  items.show(width, height, row => item_cells(shift.items[row], shift.watch))
}

fn item_cells(item: Item, line: Watch) -> List<Run> {
  measure = item.precaution.measure
  cells: List<Run> = [
    Run { text: item.order?.name() else "" },
    Run { text: "{measure}", style: look.of_measure(measure) },
    Run { text: "{item.precaution.span}" },
    status_cell(item.status),
  ]

  order = item.order else return cells
  left = order.patrol_due(line.desk.policy) - line.now
  cells + [
    Run { text: look.time_of(order.imposed_at, line.now, line.zone) },
    Run {
      text: order.inspected_at.map(at => look.time_of(at, line.now, line.zone)) else "not yet",
    },
    Run { text: look.countdown(left), style: look.of_countdown(left) },
  ]
}

fn status_cell(status: Status) -> Run {
  match status {
    :to_impose => Run { text: "IMPOSE NOW", style: look.alarm }
    :easier => Run { text: "can ease to", style: look.good }
    :in_force => Run { text: "in force" }
    :can_lift => Run { text: "can lift", style: look.good }
  }
}
