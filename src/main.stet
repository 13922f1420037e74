// hot-rail-watch DESK
//
// Watches rail temperatures against the limits in the folder DESK, until the operator quits.
import cli
import io
import screen_io { ScreenIo }
import system
import terminal
import zone
import extra/term_ui as ui
import ./desk_folder { DeskFolder }
import ./logbook
import ./shift { Shift }
import ./view { Screen }
import ./watch

// Compares rail temperatures with each stretch's limits, and records patrols and speed
// restrictions.
data Options {
  // the folder with policy.json, stretches.csv, works.csv, sensors.csv and readings.csv
  desk: cli.File,
}

Options is cli.Cli { desk as "DESK" }

// How long the program has to finish after a signal such as SIGTERM.
const time_to_stop = 5s

// Takes over the terminal, runs the view until it ends, and then puts the terminal back.
fn run_on_terminal(edit screen: Screen) -> ui.Ending {
  (ending, received) = terminal.full_screen(time_to_stop, taken => with ScreenIo = taken.io() {
    screen.shift.log.begin()
    options = ui.Options { uses_mouse: false }
    ui.run(edit screen, options, (edit draft, edit provider) => with ui.View = edit provider {
      draft.show()
    })
  })

  // If a signal stopped the program, it exits by that signal once main has returned.
  if received is some(signal) { Signals.exit_with_signal(signal) }
  ending
}

fn start_shift(folder: DeskFolder) -> Shift {
  Shift(watch.open(folder, zone.local(system.time_zone())), logbook.open(folder))
}

fn report(problem: Str) -> u8 {
  io.report(1, "hot-rail-watch: {system.unquoted_line(problem)}")
}

fn main() -> u8 {
  // So nothing is written to a folder that has taken the place of the one that's locked.
  claim never uses files except [files.read, io.lock, DeskFolder.save]

  options = cli.read<Options>("hot-rail-watch") catch e { return cli.report(e) }
  folder = DeskFolder(options.desk.path()) catch e { return report("{e}") }

  // Two screens would each save the log without the other's entries.
  _lock = io.lock("{folder.path}/", 0s) catch e {
    return report(if e.reason is :busy { "that desk is open on another screen" } else { "{e}" })
  }

  var screen = Screen(start_shift(folder)) catch e { return report("{e}") }
  ending = run_on_terminal(edit screen) catch e { return report("can't use the terminal: {e}") }
  match ending {
    :quit => 0
    :interrupted => 130  // as a shell reports Ctrl-C
  }
}
