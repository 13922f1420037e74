// Works the screen without a terminal, at 80 by 24.
import tasks
import extra/term_ui as ui
import ./precaution { Precaution }
import ./samples { log_entry, reopened_shift, report, shift_with }
import ./shift { Shift }
import ./view { Screen }

pub data Operator { screen: Screen, session: ui.Session }

// Opens the screen on the files as they are, once these have been logged as imposed. They're
// numbered from 1.
pub fn Operator.open(imposed: [Precaution] = [], ago: Duration = 0s) -> Operator {
  for index, subject in imposed { log_entry(Clock.now() - ago, :imposed, index + 1, subject) }
  Operator.on(reopened_shift())
}

// Opens it on the test line, with Cutting and Bank at these temperatures.
pub fn Operator.new(cutting: Int, bank: Int) -> Operator { Operator.on(shift_with(cutting, bank)) }

fn Operator.on(take shift: Shift) -> Operator {
  var operator = Operator { screen: Screen(shift), session: ui.Session.new((80, 24)) }
  _ = operator.press("")
  operator
}

// Returns the screen's text as it's laid out.
pub fn Operator.frame_after(edit self, keys: Str) -> Text {
  @session.send_keys(keys)
  @session.render((edit provider) => with ui.View = edit provider { @screen.show() }).text()
}

// Returns the screen's text, with single spaces between its words.
pub fn Operator.press(edit self, keys: Str) -> Text { single_spaced(@frame_after(keys)) }

pub fn Operator.wait(edit self, duration: Duration) -> Text {
  _ = tasks.sleep(duration)
  @session.advance(duration)
  @press("")
}

// Whether the list has just these rows. Mill's own mileages may be left out of them.
pub fn Operator.lists(edit self, rows: [Str]) -> Bool {
  screen = @press("")
  shortened = screen.replace(" 12m0000y–13m0000y", "")
  @screen.shift.items.size == rows.size
    and rows.all(row => screen.contains(row) or shortened.contains(row))
}

// What the list shows under Status, in the row with this number.
pub fn Operator.status(edit self, number: Str = "R1") -> Text {
  frame = @frame_after("")
  lines = frame.lines()
  heading = lines.first_where(line => line.contains("Status")) else panic("there's no list")
  row = lines.first_where(line => line.trim_prefix("›").words().first() == number)
    else panic("{number} has no row")

  from = heading.cut_text("Status").0.char_count()
  to = heading.cut_text("Imposed").0.char_count()
  single_spaced(row.char_list()[from..to].map(char => "{char}").join(""))
}

// The lines inside the dialog's border, with single spaces between their words.
pub fn Operator.question(edit self, keys: Str) -> List<Text> {
  @frame_after(keys).lines().filter_map(line => single_spaced(try line.split_text("│").get(1)))
}

// The numbers of the rows that the question names.
pub fn Operator.asked(edit self, keys: Str) -> Text {
  @question(keys).filter(line => line.contains("y–")).map(line => "{line.cut(' ').0}").join(" ")
}

fn single_spaced(text: Str) -> Text { text.words().list().join(" ") }

// Mill reports this at the end of each minute.
pub fn Operator.go_on(edit self, celsius: Str, minutes: Int) {
  for _ in 0..minutes {
    _ = tasks.sleep(1m)
    report("Mill", celsius)
    @session.advance(1m)
    _ = @press("")
  }
}
