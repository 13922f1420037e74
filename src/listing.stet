// A table that scrolls. Unlike term_ui's, it can have nothing selected.
import unicode
import extra/term_ui as ui
import extra/tui { Run, Style }
import ./look

// A column is as wide as its widest cell. If the screen is too narrow, one that `can_shrink` gives
// way.
pub data Column { title: Str, min_width: Int = 0, can_shrink: Bool = false }

pub data Listing { title: Str, columns: [Column], count: Int, selected: Size?, has_focus: Bool }

// The title and the column headings.
pub const heading_rows = 2

pub fn Listing.show(self, width: Int, height: Int, cells_of: fn(Int) -> List<Run>) {
  shown = (height - heading_rows).clamp(0, @count)
  first = ((@selected else 0) - shown / 2).clamp(0, @count - shown)
  rows = List.filled_by(shown, index => cells_of(first + index))
  widths = @column_widths(rows, width)

  part = if shown < @count { " ({first + 1}–{first + shown} of {@count})" } else { "" }
  title = "── {@title}{part} "
  rule = "─".repeat(max(width - title.char_count(), 0))
  ui.label(title + rule, style: if @has_focus { look.strong } else { look.muted })
  show_row(@columns.map(column => Run { text: column.title, style: look.muted }), widths, false)
  for index, cells in rows {
    show_row(cells, widths, @has_focus and @selected == first + index)
  }
}

fn Listing.column_widths(self, rows: [List<Run>], width: Int) -> List<Int> {
  var widths = @columns.map(column => max(column.min_width, column.title.char_count()))
  for cells in rows {
    for index, cell in cells {
      widths[index] = max(widths[index], unicode.display_width(cell.text))
    }
  }

  excess = 1 + widths.sum(each => each + 1) - width
  if excess > 0 and @columns.find_where(column => column.can_shrink) is some(index) {
    widths[index] = max(widths[index] - excess, @columns[index].min_width)
  }

  widths
}

fn show_row(cells: [Run], widths: [Int], is_selected: Bool) {
  highlight = Style { reverse: is_selected }
  ui.row(gap: 1, style: highlight, () => {
    ui.label(if is_selected { "›" } else { " " }, width: :fixed(1))
    for index, cell in cells {
      ui.label(cell.text, style: cell.style, width: :fixed(widths[index]))
    }
  })
}
