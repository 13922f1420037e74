// Runs the built program, PROGRAM, on a terminal of its own, for the scripts in this folder.
import exec
import io
import net
import settings
import tasks
import extra/tui

// Writes a desk with these rows to the working folder.
pub fn save_desk(stretches: Str, works: Str, sensors: Str) {
  io.save(
    "policy.json",
    """
      \{
        "line": "Test line", "fallback_c": 50, "fresh_minutes": 15, "trend_minutes": 30,
        "forecast_minutes": 180, "patrol_minutes": 60, "restricted_patrol_minutes": 30,
        "join_gap_yards": 440, "sensor_reach_yards": 100
      }
      """,
  )
  io.save("stretches.csv", "name,from,to,patrol_c,slow_c,slow_mph,crawl_c,crawl_mph\n{stretches}")
  io.save("works.csv", "name,from,to,first_day,last_day,lower_by_c\n{works}")
  io.save("sensors.csv", "name,at\n{sensors}")
}

pub type Step = press(Str) | report(sensor: Str, celsius: Int) | see(Str)

pub type Ending = quit | ctrl_c | sigterm

// What the terminal shows before the program starts.
const prompt = "$ hot-rail-watch .\r\n"

// Starts the program, takes the steps and ends it. It has to leave the terminal as it found it.
pub fn run(steps: [Step], ending: Ending = :quit) {
  program = settings.program("PROGRAM") else panic("PROGRAM isn't set")
  options = exec.Start {
    input: :terminal,
    output: :terminal,
    rows: 24,
    columns: 80,
    input_permit: exec.any_input(),
  }

  :started(child) = exec.start("{program} .", options) else panic("it didn't start")
  terminal = Exec.stream(child, :input) else panic("it has no terminal")
  var screen = shell_screen()
  for step in steps {
    match step {
      :press(keys) => terminal.add(keys.bytes)
      :report(sensor, celsius) =>
        io.append_lines("readings.csv", "{Clock.now()},{sensor},{celsius}\n")
      :see(text) => wait_for(terminal, edit screen, text)
    }
  }

  if has_usual_modes(terminal) { panic("it didn't take over the keyboard") }
  match ending {
    :quit => terminal.add("q".bytes)
    :ctrl_c => terminal.add("\x03".bytes)
    :sigterm => _ = Exec.signal(child, :term, false)
  }

  // Read to the end, since it can't end while the terminal's buffer is full.
  while tasks.limit_waits(30s, () => terminal.next()) is some(output) { _ = screen.push(output) }
  match (ending, exec.wait_for_end(child)) {
    (:quit, :exited(0)) | (:ctrl_c, :exited(130)) | (:sigterm, :killed(15)) => {}
    else => panic("it didn't end cleanly after {ending}")
  }

  if not has_usual_modes(terminal) { panic("{ending} didn't put the keyboard's modes back") }

  (left, found) = (screen.frame(0), shell_screen().frame(0))
  if left.runs() != found.runs() { panic("{ending} left the screen showing {left.text()}") }
  if left.cursor != found.cursor { panic("{ending} didn't put the cursor back") }
}

fn shell_screen() -> tui.Pane {
  var screen = tui.Pane.new(80, 24, 0)
  _ = screen.push(prompt)
  screen
}

fn has_usual_modes(terminal: net.Conn) -> Bool {
  :ok(modes) = Exec.modes(terminal) else panic("the terminal's modes can't be read")
  modes == exec.TerminalModes {}
}

// Plays the program's output on `screen`, which is a terminal emulator, until that shows `text`.
fn wait_for(terminal: net.Conn, edit screen: tui.Pane, text: Str) {
  deadline = Clock.monotonic() + 1m
  while not screen.frame(0).text().contains(text) {
    output = tasks.limit_waits(deadline - Clock.monotonic(), () => terminal.next()) catch _ { none }
    _ = screen.push(output else panic("it didn't show {text}, but {screen.frame(0).text()}"))
  }
}
