// Runs the built program, PROGRAM, on a terminal of its own, for the scripts in this folder.
import exec
import io
import net
import settings
import tasks
import extra/tui

// Writes a desk with these rows to the working folder.
pub fn save_desk(stretches: Str, works: Str, sensors: Str) {
  io.save(
    "policy.json",
    """
      \{
        "line": "Test line", "fallback_c": 50, "fresh_minutes": 15, "trend_minutes": 30,
        "forecast_minutes": 180, "patrol_minutes": 60, "restricted_patrol_minutes": 30,
        "join_gap_yards": 440, "sensor_reach_yards": 100
      }
      """,
  )
  io.save("stretches.csv", "name,from,to,patrol_c,slow_c,slow_mph,crawl_c,crawl_mph\n{stretches}")
  io.save("works.csv", "name,from,to,first_day,last_day,lower_by_c\n{works}")
  io.save("sensors.csv", "name,at\n{sensors}")
}

pub type Step = press(Str) | report(sensor: Str, celsius: Int) | see(Str)

// Starts the program, takes the steps and quits.
pub fn run(steps: [Step]) {
  program = settings.program("PROGRAM") else panic("PROGRAM isn't set")
  options = exec.Start {
    input: :terminal,
    output: :terminal,
    rows: 24,
    columns: 80,
    input_permit: exec.any_input(),
  }

  :started(child) = exec.start("{program} .", options) else panic("it didn't start")
  terminal = Exec.stream(child, :input) else panic("it has no terminal")
  var screen = tui.Pane.new(80, 24, 0)
  for step in steps {
    match step {
      :press(keys) => terminal.add(keys.bytes)
      :report(sensor, celsius) =>
        io.append_lines("readings.csv", "{Clock.now()},{sensor},{celsius}\n")
      :see(text) => wait_for(terminal, edit screen, text)
    }
  }

  // Read to the end, since it can't end while the terminal's buffer is full.
  terminal.add("q".bytes)
  while tasks.limit_waits(30s, () => terminal.next()) is not none {}
  if not exec.wait_for_end(child) is :exited(0) { panic("it didn't end cleanly") }
}

// Plays the program's output on `screen`, which is a terminal emulator, until that shows `text`.
fn wait_for(terminal: net.Conn, edit screen: tui.Pane, text: Str) {
  deadline = Clock.monotonic() + 1m
  while not screen.frame(0).text().contains(text) {
    output = tasks.limit_waits(deadline - Clock.monotonic(), () => terminal.next()) catch _ { none }
    _ = screen.push(output else panic("it didn't show {text}, but {screen.frame(0).text()}"))
  }
}
