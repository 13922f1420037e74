// Countdowns, and what makes a row overdue.
import system { FakeDisk }
import ../mill { Mill, over_mill, save_cooled_mill, save_mill, save_policy, without_holding }
import ../operator { Operator }
import ../samples { log_entry, report, speed }

with Fs, Disk, FileInfo, FileControl = FakeDisk.new()

test "a restriction is imposed, falls due for a patrol and is inspected" {
  var operator = Operator(51, 51)
  expect operator.press("").contains("60 mph 0m0000y–2m0000y IMPOSE NOW")
  expect operator.press("i").contains("R1 60 mph 0m0000y–2m0000y in force")
  expect operator.wait(10m).contains("not yet 20:00")
  expect operator.wait(21m).contains("not yet LATE 1:00") and operator.press("").contains("1 LATE")
  expect operator.press("p").contains("30:00") and not operator.press("").contains("LATE")
}

test "a longer interval clears LATE at once, unless it's longer than a patrol's" {
  save_cooled_mill()
  var operator = Operator.open([over_mill(:speed(20))], ago: 40m)
  save_policy(Mill { ..without_holding, restricted_patrol_minutes: 61 })
  var screen = operator.wait(1s)
  expect screen.contains("Changes not loaded: policy.json: restricted_patrol_minutes")
  expect screen.contains("R1 LATE 10:01")

  save_policy(Mill { ..without_holding, restricted_patrol_minutes: 60 })
  screen = operator.wait(1s)
  expect not screen.contains("Changes not loaded")
  expect screen.contains("R1 19:58") and screen.contains("can lift")
}

// P1 is needed, and its last inspection is dated this far ahead of the clock.
fn inspected_ahead(lead: Duration) -> Operator {
  save_mill(without_holding)
  report("Mill", "47")
  log_entry(Clock.now() - 10m, :imposed, 1, over_mill(:patrol))
  log_entry(Clock.now() + lead, :inspected, 1, over_mill(:patrol))
  Operator.open()
}

test "an inspection that's dated tomorrow shows CLOCK? until there's a new one" {
  var operator = inspected_ahead(24h)
  screen = operator.press("")
  expect screen.contains("2 Mar CLOCK?") and screen.contains("P1 CLOCK?")
  expect screen.contains("1 LATE")
  expect operator.press("p").contains("P1 1:00:00")

  operator = Operator.open()
  expect not operator.press("").contains(each("CLOCK?", "LATE"))
}

test "an inspection is believed once the clock is within a minute of it" {
  var operator = inspected_ahead(61s)
  expect operator.press("").contains("P1 CLOCK?")
  expect operator.wait(1s).contains("P1 1:01:00")
  expect operator.wait(30s).contains("P1 1:00:30") and not operator.press("").contains("LATE")
}

test "any entry that's dated ahead raises the alarm, even under a restriction that's on time" (
  seconds: u32,
  is_inspection: Bool,
) {
  (crawl, ahead) = (speed(20, 0, 1760), Clock.now() + 3m + 1s * seconds)
  log_entry(if is_inspection { Clock.now() } else { ahead }, :imposed, 1, crawl)
  if is_inspection { log_entry(ahead, :inspected, 1, crawl) }
  log_entry(Clock.now(), :imposed, 2, speed(60, 0, 3520))

  var operator = Operator(56, 51)
  screen = operator.press("n")
  expect screen.contains("1 LATE") and screen.contains("› R1")
  expect screen.contains("Patrol in R1 CLOCK?") and screen.count("CLOCK?") == 2
  expect not operator.press("p").contains("CLOCK?") and not operator.press("").contains("LATE")
}
