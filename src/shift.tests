import system { FakeDisk }
import tasks
import ./desk_folder { DeskFolder }
import ./mill { save_line }
import ./precaution { Measure }
import ./samples {
  log_entry, logged_lifts, over_miles, patrol, reopened_shift, report, shift_with, speed, weather,
}

with Fs, Disk, FileInfo, FileControl = FakeDisk.new()

fn Shift.run(edit self, commands: [Command]) {
  for command in commands { @handle(command) }
}

fn Shift.in_force(self) -> List<Precaution> { @log.register.in_force() }

// R1 is a 20 over Cutting, which has since cooled.
fn cooled_shift() -> Shift {
  var shift = shift_with(56, 30)
  shift.handle(:impose)
  weather(30, 30)
  shift.handle(:refresh)
  shift
}

test "a cooled restriction stays until its lift is asked for and confirmed" {
  var shift = cooled_shift()
  shift.run([:confirm_lift, :ask_to_lift, :refresh, :cancel_lift, :confirm_lift])
  expect shift.in_force() == [speed(20, 0, 1760)]

  shift.run([:ask_to_lift, :confirm_lift])
  expect shift.in_force() == [] and shift.notice == :done("R1 lifted: 20 mph, 0m0000y–1m0000y")
}

test "a lift is refused if things get worse while the question is open" {
  var shift = cooled_shift()
  shift.handle(:ask_to_lift)
  match each(0..4) {
    0 => weather(45, 30)
    1 => _ = tasks.sleep(16m)
    2 => io.append_lines("works.csv", "Tamping,0m,1m,today,,20\n")
    else => Fs.free_bytes = 0
  }

  shift.handle(:confirm_lift)
  expect shift.in_force() == [speed(20, 0, 1760)] and shift.notice is some(:refused(_))
}

test "a key doesn't act on a proposal that has just replaced the selected one" {
  var shift = shift_with(46, 30)
  weather(56, 30)
  shift.run([:refresh, :impose])
  expect shift.in_force() == [patrol(0, 1760)]
}

test "only what's in force can be inspected or lifted, and it can't be imposed twice" {
  var shift = shift_with(46, 30)
  shift.handle(each(:inspect, :ask_to_lift))
  expect shift.notice == :refused("That hasn't been imposed yet.")

  shift.run([:impose, :impose])
  expect shift.in_force() == [patrol(0, 1760)]
    and shift.notice == :refused("P1 is already in force.")
}

fn Shift.overdue(self) -> List<Precaution> {
  @items
    .filter(item => item.is_overdue(@watch.desk.policy, @watch.now))
    .map(item => item.precaution)
}

test "a patrol stays overdue through cooling, a restart and an inspection that wasn't saved" {
  _ = cooled_shift()
  _ = tasks.sleep(30m)
  var shift = shift_with(30, 30)
  expect shift.overdue() == [speed(20, 0, 1760)]

  Fs.free_bytes = 0
  shift.handle(:inspect)
  expect shift.overdue() == [speed(20, 0, 1760)]

  Fs.free_bytes = 100_000
  shift.handle(:inspect)
  expect shift.overdue() == [] and reopened_shift().overdue() == []
}

test "a patrol that replaces an overdue restriction keeps its countdown, and doesn't spare its walk" {
  var shift = shift_with(56, 30)
  shift.handle(:impose)
  _ = tasks.sleep(39m)
  weather(46, 30)
  shift.run([:refresh, :move(1), :impose, :move(-1), :ask_to_lift, :confirm_lift])
  expect shift.overdue() == [speed(20, 0, 1760)]

  shift.run([:inspect, :ask_to_lift, :confirm_lift])
  expect shift.overdue() == [] and shift.in_force() == [patrol(0, 1760)]

  _ = tasks.sleep(20m)
  shift.handle(:refresh)
  expect shift.overdue() == [patrol(0, 1760)]
}

type Warmth = Int where 0 <= it <= 3

test "an operator who follows the prompts ends up with just the plan" (day: [(Warmth, Warmth); 5]) {
  var shift = shift_with(30, 30)
  if each(false, true) {
    samples.add_to_policy(`"cooling_margin_c": 1, "cooling_minutes": 2`)
  }

  for (cutting, bank) in day {
    weather(40 + 5 * cutting, 40 + 5 * bank)
    before = shift.in_force()
    shift.handle(:refresh)
    expect shift.in_force() == before

    for _ in 0..8 {
      shift.handle(:next_needing_attention)
      match shift.items[shift.selected_row() else break].status {
        :to_impose | :easier => shift.handle(:impose)
        :walk_first => shift.run([:inspect, :ask_to_lift, :confirm_lift])
        :can_lift => shift.run([:ask_to_lift, :confirm_lift])
        :in_force | :cooling(_) => break
        :withdrawn => panic("n drops a withdrawn row")
      }
    }

    expect Set.of(shift.in_force()) == Set.of(shift.watch.outlook.planned)
    expect logbook.open(DeskFolder(".")).register == shift.log.register
  }
}

test "the selection moves on from where a withdrawn row was" {
  var shift = shift_with(51, 46)
  shift.handle(:move(1))
  weather(56, 46)
  report("M", "52")
  shift.handle(:refresh)
  rows = [patrol(0, 3520), speed(20, 0, 1760), speed(60, 0, 1760), patrol(8800, 10_560)]
  expect shift.items.map(item => item.precaution) == rows and shift.selected == rows[2]

  (step, row) = each((-10, 0), (-1, 1), (1, 3), (10, 3))
  shift.handle(:move(step))
  expect shift.selected == rows[row] and shift.items.size == 3
}

test "a withdrawn row outlasts a save that fails, and is ordinary if it's proposed again" {
  var shift = shift_with(56, 30)
  weather(30, 30)
  Fs.free_bytes = 0
  shift.run([:refresh, :impose, :inspect, :ask_to_lift, :refresh])
  expect shift.items.map(item => item.status) == [:withdrawn]

  Fs.free_bytes = 100_000
  weather(56, 30)
  shift.handle(:refresh)
  expect shift.items.map(item => item.status) == [:to_impose]
}

test "an easier measure can be withdrawn, but what's been lifted isn't" {
  var shift = cooled_shift()
  weather(51, 30)
  shift.run([:refresh, :move(1)])
  weather(30, 30)
  shift.handle(:refresh)
  expect shift.items.map(item => item.status) == [:can_lift, :withdrawn]

  shift.run([:next_needing_attention, :ask_to_lift, :confirm_lift])
  expect shift.items.is_empty() and shift.selected is none
}

table Heat       | celsius: Str {
  cool           | "30"
  held_at_patrol | "45"
  needs_patrol   | "46"
  held_at_60     | "49"
  needs_60       | "51"
  needs_20       | "55"
}

type Miles = Int where 0 <= it <= 2
type Strictness = Int where 0 <= it <= 2

// Something in force, which starts at one of three stretches and may run on over the others.
data Row { start: Miles, beyond: Miles, strictness: Strictness, is_overdue: Bool }

fn save_rows(rows: [Row]) {
  measures: [Measure; 3] = [:patrol, :speed(60), :speed(20)]
  var imposed = List<Precaution>()

  // The overdue ones come last, so that the others don't take over their countdowns.
  for row in rows.sorted_by(row => row.is_overdue) {
    from = 10 + 2 * row.start
    subject = over_miles(measures[row.strictness], from, from + 1 + 2 * row.beyond)
    if imposed.has(subject) { continue }
    imposed.push(subject)
    log_entry(Clock.now() - if row.is_overdue { 2h } else { 0s }, :imposed, imposed.size, subject)
  }
}

// Lifts each of these in turn with l and y, if it's marked "can lift" by then.
fn Shift.lift_singly(edit self, subjects: [Precaution]) {
  for subject in subjects {
    @handle(:refresh)
    row = @items.find_where(item => item.precaution == subject and item.status is :can_lift)
      else continue
    @run([:move(-100), :move(row), :ask_to_lift, :confirm_lift])
  }
}

// What that would lift, from the files as they are. The log is then put back.
fn lifted_singly(subjects: [Precaution]) -> List<Precaution> {
  log = io.read_text("log.csv")
  var shift = reopened_shift()
  shift.lift_singly(subjects)
  lifted = logged_lifts().map(entry => entry.precaution())
  io.save("log.csv", log)
  lifted
}

test "lifting together does just what lifting singly would, whatever changes before y" (
  rows: [Row; 8],
  heat: [Heat; 3],
  later: [Heat?; 3],
) {
  names = ["Ash", "Mill", "Moor"]
  save_line(List.filled_by(3, index => (names[index], heat[index].celsius)))
  save_rows(rows)
  var shift = reopened_shift()
  marked = shift.items.filter(item => item.status is :can_lift).map(item => item.precaution)
  named = lifted_singly(marked)
  shift.handle(:ask_to_lift_all)
  some(:lift_all(offer)) = shift.lifting else {
    expect marked.is_empty() and shift.notice == :refused("Nothing can be lifted.")
    return
  }

  expect offer.orders.map(order => order.precaution) == named
  expect offer.left == 0 and offer.needed == marked.size - named.size

  for index, change in later { report(names[index], (change else continue).celsius) }
  expected = lifted_singly(named)
  shift.handle(:confirm_lift)
  some(:outcome(outcome)) = shift.notice else panic("y said nothing")
  expect logged_lifts().map(entry => entry.precaution()) == expected
  expect outcome.lifted.map(order => order.precaution) == expected
  expect shift.log.register == logbook.open(DeskFolder(".")).register
}
