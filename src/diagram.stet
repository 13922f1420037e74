// The line diagram. Each column stands for a span of track, and shows the strictest measure on any
// of its yards, so a short restriction can't vanish at a small scale.
import extra/term_ui as ui
import extra/tui { Frame, Style }
import ./heat
import ./look
import ./precaution { Measure, Precaution, strictest }
import ./shift { Shift }
import ./track { Mileage, Span, yards_per_mile }
import ./watch { Watch }

const captions: List<Text> = ["Sensors", "Line", "Mileage", "Needed", "In force", "Patrol in"]
const caption_width = 10
const right_margin = 3  // for a label at the very end of the line

// Zooming in stops before it shows fewer yards than this.
const closest_view = 220

pub fn max_zoom(shift: Shift) -> Int {
  length = whole_line(shift).length()
  var zoom = 0
  while (length >> (zoom + 1)) >= closest_view { zoom += 1 }
  zoom
}

// Each step of `zoom` halves the track that's shown, around the selection.
pub fn show(shift: Shift, selected: Span?, zoom: Int) {
  watch = shift.watch
  whole = whole_line(shift)
  shown = window(whole, selected else whole, min(zoom, max_zoom(shift)))

  ui.canvas(height: :fixed(captions.size + 1), (edit frame) => {
    if frame.columns <= caption_width + right_margin { return }

    cells = divide(shown, frame.columns - caption_width - right_margin)
    var plot = Frame.new((cells.size + right_margin, frame.rows))
    draw_sensors(edit plot, 0, cells, watch)
    draw_track(edit plot, 1, cells, watch)
    draw_mileposts(edit plot, 2, cells, shown)
    draw_measures(edit plot, 3, cells, watch.outlook.planned)
    draw_measures(edit plot, 4, cells, shift.log.register.in_force())
    draw_countdowns(edit plot, 5, cells, shift)
    if selected is some(span) { draw_bracket(edit plot, 6, cells, span) }

    for row, caption in captions { frame.put(0, row, caption, look.muted) }
    frame.put_frame(caption_width, 0, plot)
  })
}

// An order is still drawn if its stretch has been taken out of the desk's files.
fn whole_line(shift: Shift) -> Span {
  stretches = shift.watch.desk.stretches
  var whole = stretches[0].span()
  for stretch in stretches { whole = whole.hull(stretch.span()) }
  for order in shift.log.register.orders { whole = whole.hull(order.precaution.span) }
  whole
}

fn window(whole: Span, around: Span, zoom: Int) -> Span {
  length = whole.length() >> zoom
  from = ((around.from + around.to - length) / 2).clamp(whole.from, whole.to - length)
  Span { from, to: from + length }
}

fn divide(shown: Span, columns: Int) -> List<Span> {
  List.filled_by(columns, column => {
    from = shown.from + shown.length() * column / columns
    Span { from, to: max(shown.from + shown.length() * (column + 1) / columns, from + 1) }
  })
}

fn column_of(cells: [Span], yard: Int) -> Size? {
  cells.find_last_where(cell => cell.from <= yard <= cell.to)
}

data Label { column: Int, text: Text, style: Style }

// Leaves out any label that would touch an earlier one.
fn draw_labels(edit plot: Frame, row: Int, labels: [Label]) {
  var taken = List<(Int, Int)>()
  for label in labels {
    end = label.column + label.text.char_count()
    if end <= plot.columns and taken.all(((from, to)) => end < from or to < label.column) {
      plot.put(label.column, row, label.text, label.style)
      taken.push((label.column, end))
    }
  }
}

// Where there isn't room for all of them, the silent ones come first, and then the hottest.
fn draw_sensors(edit plot: Frame, row: Int, cells: [Span], watch: Watch) {
  var silent = List<Label>(), fresh = List<(Int, Label)>()
  for sensor in watch.desk.sensors {
    column = column_of(cells, sensor.at.yards) else continue
    if not watch.is_silent(sensor)
        and watch.feed.histories.get(sensor.name)?.recent.last() is some(last) {
      plot.put(column, row, "▾", look.plain)
      degrees = last.celsius.to_int(:floor)
      fresh.push((degrees, Label { column, text: "▾{degrees}", style: look.plain }))
    } else {
      silent.push(Label { column, text: "×", style: look.alarm })
    }
  }

  fresh.sort_by(((degrees, _)) => -degrees)
  draw_labels(edit plot, row, silent + fresh.map(((_, label)) => label))
}

fn draw_track(edit plot: Frame, row: Int, cells: [Span], watch: Watch) {
  sections = watch.outlook.sections
  needs = heat.needs_of(sections)
  for column, cell in cells {
    if not sections.any(section => section.span.overlaps(cell)) {
      plot.put(column, row, "┄", look.muted)
      continue
    }

    is_disturbed = sections.any(section => section.is_disturbed and section.span.overlaps(cell))
    is_start = sections.any(section => cell.has(section.span.from))
    symbol = if is_disturbed { "#" } else if is_start { "┣" } else { "━" }
    plot.put(column, row, symbol, look.of_measure(strictest(needs, cell)))
  }
}

// The columns that a milepost needs, with the space after it, on a line of under 1,000 miles.
fn milepost_width(step: Int) -> Int {
  (if step < yards_per_mile { "╵112m0110y " } else { "╵112m " }).char_count()
}

// The posts are as close together as their labels allow.
fn draw_mileposts(edit plot: Frame, row: Int, cells: [Span], shown: Span) {
  var step = yards_per_mile / 16
  while step * cells.size < shown.length() * milepost_width(step) { step *= 2 }

  var labels = List<Label>()
  for count in shown.from.ceil_div(step)..=shown.to / step {
    yards = count * step
    column = column_of(cells, yards) else panic("the cells cover what's shown")
    labels.push(Label {
      column,
      text: "╵{Mileage { yards }}".trim_suffix("0000y"),
      style: look.muted,
    })
  }

  draw_labels(edit plot, row, labels)
}

fn draw_measures(edit plot: Frame, row: Int, cells: [Span], precautions: [Precaution]) {
  var column = 0
  for band in cells.map(cell => strictest(precautions, cell)).chunks_by(measure => measure) {
    if band[0] is some(measure) {
      style = Style { ..look.of_measure(measure), reverse: measure is :speed(_) }
      plot.put(column, row, band_text(measure, band.size), style)
    }

    column += band.size
  }
}

// Part of a number would read as another speed, so one that doesn't fit is left out.
fn band_text(measure: Measure, width: Int) -> Text {
  match measure {
    :patrol => "P".pad_end(width, '-')
    :speed(mph) if "{mph}".size <= width => "{mph}".pad_end(width, '=')
    :speed(_) => "!".repeat(width)
  }
}

// Where there isn't room for all of them, the soonest come first. CLOCK? counts as due now.
fn draw_countdowns(edit plot: Frame, row: Int, cells: [Span], shift: Shift) {
  (policy, now) = (shift.watch.desk.policy, shift.watch.now)
  orders = shift.log.register.orders.sorted_by(order => order.time_left(policy, now) else 0s)
  draw_labels(edit plot, row, orders.filter_map(order => {
    start = try cells.find_where(cell => cell.overlaps(order.precaution.span))
    left = order.time_left(policy, now)
    text = "{order.name()} {look.countdown(left)}"
    Label { column: min(start, cells.size - text.size), text, style: look.of_countdown(left) }
  }))
}

fn draw_bracket(edit plot: Frame, row: Int, cells: [Span], span: Span) {
  start = cells.find_where(cell => cell.overlaps(span)) else return
  width = cells.count(cell => cell.overlaps(span))
  plot.put(start, row, if width == 1 { "▴" } else { "└{"─".repeat(width - 2)}┘" }, look.strong)
}
