// These tests run the real main on a simulated machine.
import io
import random
import tasks
import extra/tui
import server/scenarios {
  HostProcess, becomes_true, read_file_bytes, remove_file, run_command, start_command, write_file,
}
import ./desk
import ./mill { Mill, stretch_row, sun_and_shade, without_holding }
import ./samples { files }

// With no readings, the test line's fallback calls for a 60 and a patrol.
fn write_desk(saved: desk.Files = files()) {
  write_file("desk/policy.json", saved.policy)
  write_file("desk/stretches.csv", saved.stretches)
  write_file("desk/works.csv", saved.works)
  write_file("desk/sensors.csv", saved.sensors)
}

fn screen_text(app: HostProcess) -> Text {
  var pane = tui.Pane.new(80, 24, 0)
  _ = pane.push(app.terminal_output().bytes)
  pane.frame(0).text()
}

fn press(app: HostProcess, keys: Str, expected: Str) {
  app.type_text(keys)
  expect becomes_true(3s, () => screen_text(app).contains(expected))
}

fn start() -> HostProcess {
  app = start_command("desk", has_terminal: true)
  press(app, "", "Hot Rail Watch")
  app
}

test "a restriction outlasts a crash and the heat, until it's lifted" with scenarios {
  scenarios.run(main, autostart: false, () => {
    write_desk()
    first = start()
    press(first, "i", "R1 imposed")
    first.signal(:kill)
    _ = first.wait_for_exit(1s)

    second = start()
    write_file("desk/readings.csv", "{Clock.now()},C,20\n{Clock.now()},B,20\n")
    press(second, "", "can lift")
    press(second, "ly", "R1 lifted")
    second.type_text("q")
    expect second.wait_for_exit(1s) == 0
  })
}

test "a silent sensor's last reading outlasts its file and a restart" with scenarios {
  scenarios.run(main, autostart: false, () => {
    write_desk(Mill { ..without_holding, sensors: sun_and_shade }.files())
    write_file("desk/readings.csv", "{Clock.now() - 1h},Sun,56\n{Clock.now()},Shade,40\n")
    first = start()
    press(first, "i", "R1 imposed: 20 mph")
    write_file("desk/readings.csv", "{Clock.now()},Shade,40\n")
    first.signal(each(:kill, :term))
    _ = first.wait_for_exit(1s)

    second = start()
    press(second, "", "56.0?")
    press(second, "", "FALLBACK")
    press(second, "ly", "R1 is still needed")

    write_file("desk/readings.csv", "{Clock.now()},Sun,41\n")
    press(second, "", "can lift")
    press(second, "ly", "R1 lifted")
  })
}

test "a desk can be open on only one screen" with scenarios {
  scenarios.run(main, autostart: false, () => {
    write_desk()
    first = start()
    expect run_command("desk").stderr == "hot-rail-watch: that desk is open on another screen\n"
    first.type_text("\x03")
    expect first.wait_for_exit(1s) == 130
  })
}

test "it says why it can't start" with scenarios {
  scenarios.run(main, autostart: false, () => {
    expect run_command("").exit_code == 2
    expect run_command("desk").stderr.contains("no such file or folder")
    write_desk()
    expect run_command("desk/works.csv").stderr.contains("it isn't a folder")
    expect run_command("desk").stderr.contains("can't use the terminal")
    write_file("desk/works.csv", "")
    result = run_command("desk")
    expect result.exit_code == 1
      and result.stderr == "hot-rail-watch: works.csv: it has no header row\n"
  })
}

const no_log = "No log was found: check what is in force"

fn quit(app: HostProcess) {
  app.type_text("q")
  expect app.wait_for_exit(1s) == 0
}

test "a desk whose log is lost says so, until its screen is closed" with scenarios {
  scenarios.run(main, autostart: false, () => {
    write_desk()
    first = start()
    press(first, "i", "R1 imposed")
    quit(first)
    remove_file("desk/log.csv")

    second = start()
    press(second, "", no_log)
    quit(second)
    expect not screen_text(start()).contains(no_log)
  })
}

type Mishap = lose_log | start_with_no_terminal | start_with_bad_file
type Leaving = quit | crash | power_cut

data Visit { before: [Mishap?; 2], records: Bool, leaving: Leaving }

test "a screen starts with what the last one had in force, or else warns" (visits: [Visit; 3])
    with scenarios {
  scenarios.run(main, autostart: false, () => {
    write_desk()
    var in_force = 0, is_lost = true
    for visit in visits {
      for mishap in visit.before {
        match mishap else continue {
          :lose_log => {
            if not is_lost { remove_file("desk/log.csv") }
            (in_force, is_lost) = (0, true)
          }
          :start_with_no_terminal => expect run_command("desk").exit_code == 1
          :start_with_bad_file => {
            write_file("desk/works.csv", "")
            expect start_command("desk", has_terminal: true).wait_for_exit(1s) == 1
            write_desk()
          }
        }
      }

      app = start()
      expect screen_text(app).contains("{in_force} in force")
      expect screen_text(app).contains(no_log) == is_lost
      is_lost = false
      if visit.records {
        press(app, "ip", "R1 inspected")
        in_force = 1
      }

      match visit.leaving {
        :quit => quit(app)
        :crash => app.signal(:kill)
        :power_cut => scenarios.power_loss()
      }

      _ = app.wait_for_exit(1s)
    }
  })
}

test "it doesn't start with a bad cooling setting, and names it" with scenarios {
  scenarios.run(main, autostart: false, () => {
    (name, mill) =
      each(("cooling_minutes", Mill { wait: 121 }), ("cooling_margin_c", Mill { margin: -1 }))
    write_desk(mill.files())
    result = run_command("desk")
    expect result.exit_code == 1 and result.stderr.contains(name)
  })
}

test "a wait outlasts readings.csv, and a crash or a power cut" with scenarios {
  scenarios.run(main, autostart: false, () => {
    write_desk(Mill {}.files())
    write_file("desk/readings.csv", "{Clock.now() - 9m},Mill,56\n")
    first = start()
    press(first, "i", "R1 imposed: 20 mph")
    write_file("desk/readings.csv", "{Clock.now() - 8m},Mill,40\n{Clock.now()},Mill,40\n")
    press(first, "", "wait 12min")

    match each(Leaving.all) {
      :quit => quit(first)
      :crash => first.signal(:kill)
      :power_cut => scenarios.power_loss()
    }

    _ = first.wait_for_exit(1s)
    write_file("desk/readings.csv", "")
    second = start()
    press(second, "", "wait 12min")
    press(second, "ly", "the rail hasn't stayed cool")
  })
}

test "what a has lifted stays lifted, and an unanswered question lifts nothing" with scenarios {
  scenarios.run(main, autostart: false, () => {
    write_desk()
    first = start()
    press(first, "ini", "P2 imposed")
    write_file("desk/readings.csv", "{Clock.now()},C,20\n{Clock.now()},B,20\n{Clock.now()},M,20\n")
    press(first, "", "can lift")
    press(first, "a", "Lift these 2?")
    is_confirmed = each(true, false)
    if is_confirmed { press(first, "y", "R1 and P2 lifted.") }
    if each(true, false) { first.signal(:kill) } else { scenarios.power_loss() }
    _ = first.wait_for_exit(1s)
    press(start(), "", if is_confirmed { "0 in force" } else { "2 in force" })
  })
}

// Mill and Moor each need a 20.
fn write_hot_desk() {
  var mill = Mill {}
  mill.stretches.push(stretch_row("Moor", "14m", "15m"))
  mill.sensors.push("Moor,14m880y")
  write_desk(mill.files())
  write_file("desk/readings.csv", "{Clock.now()},Mill,56\n{Clock.now()},Moor,56\n")
}

// Renames the desk's folder, and puts a copy in its place.
fn replace_folder(renamed: Str = "old") {
  io.rename("desk", "./{renamed}")
  for name in io.list_names("./{renamed}") {
    write_file("desk/{name}", read_file_bytes("{renamed}/{name}") else panic("it was listed"))
  }
}

test "a screen whose folder has been replaced warns, and records nothing" with scenarios {
  scenarios.run(main, autostart: false, () => {
    write_hot_desk()
    first = start()
    replace_folder()
    second = start()
    press(second, "\x1b[Bi", "R1 imposed: 20 mph, 14m0000y–15m0000y")
    press(first, "i", "NOT RECORDED")
    press(first, "", "folder was moved or replaced")
    quit(first)
    quit(second)

    third = start()
    press(third, "", "1 in force")
    press(third, "", "R1   20 mph   14m0000y–15m0000y")
  })
}

// All that the screens write in the desk's folder.
fn saved_files() -> List<(Text, List<u8>?)> {
  names = io.list_names("desk").filter(name => name != "readings.csv")
  names.map(name => ("{name}", read_file_bytes("desk/{name}")))
}

type Turn = replace_folder | open_screen | record_on_each | send_lines

test "only one screen writes to a desk, and all that any recorded is kept" (seed: u64)
    with scenarios {
  var rng = random.new(seed), turns = List.filled_by(12, index => Turn.all[index % Turn.all.size])
  rng.shuffle(edit turns)
  scenarios.run(main, autostart: false, () => {
    write_hot_desk()
    var screens: List<HostProcess> = [start()], is_open = true, inspections = 0
    for number, turn in turns {
      before = saved_files()
      match turn {
        :replace_folder => {
          replace_folder("old {number}")
          is_open = false
        }
        :open_screen if is_open => expect run_command("desk").stderr.contains("another screen")
        :open_screen => {
          screens.push(start())
          is_open = true
        }
        :record_on_each => for app in screens {
          app.type_text("ip")
          _ = tasks.sleep(1s)
          if screen_text(app).contains("R1 inspected") { inspections += 1 }
        }
        :send_lines => {
          (now, ahead) = (Clock.now(), Clock.now() + 1h)
          write_file("desk/readings.csv", "{now},Mill,57\n{now},Moor,ERR\n{ahead},Moor,30\n")
          _ = tasks.sleep(2s)
        }
      }

      if not is_open { expect saved_files() == before }
      expect io.read_text("desk/log.csv").count("inspected") == inspections
    }
  })
}
