import ./samples { files }

fn problem(changed: Files) -> Text {
  _ = Desk.parse(changed) catch e { return "{e}" }
  "none"
}

fn stretch_problem(row: Str) -> Text {
  problem(Files { ..files(), stretches: "{files().stretches}\n{row}" })
}

fn work_problem(row: Str) -> Text { problem(Files { ..files(), works: files().works + row }) }

test "stretches are put in order along the line" {
  expect Desk.parse(files()).stretches.map(stretch => "{stretch.name}")
    == ["Cutting", "Bank", "Moor"]
}

test "a stretch that makes no sense is refused, with its line" {
  expect stretch_problem("X,8m,7m,45,50,60,55,20")
    == "stretches.csv: from must be before to, on line 5"
  expect stretch_problem("X,7m,8m,45,56,60,55,20").contains("the limits must rise")
  expect stretch_problem("X,7m,8m,45,50,20,55,60").contains("crawl_mph can't be above")
  expect stretch_problem("X,7m,8m,45,50,60,55,0").contains("crawl_mph")
  expect stretch_problem("X,7m,8m,45,50,60,550,20").contains("crawl_c")
  expect stretch_problem("X,7.5,8m,45,50,60,55,20").contains("must be a mileage")
}

test "a work may be open-ended, but has to be on the line and can't raise a limit" {
  expect work_problem("Tamping, 0m, 0m10ch, 2027-06-01, , 8") == "none"
  expect work_problem("Tamping,3m,4m,2027-06-01,,8") == "works.csv: Tamping isn't on any stretch"
  expect work_problem("Tamping,0m,1m,2027-06-01,,-8").contains("lower_by_c")
  expect work_problem("Tamping,0m,1m,2027-06-01,2027-05-31,8").contains("last_day can't be")
}

test "an emptied file isn't taken to mean that there are no works" {
  expect problem(Files { ..files(), works: "" }) == "works.csv: it has no header row"
}

test "a work in a file with no header isn't lost by being taken for the header" {
  expect problem(Files { ..files(), works: "Tamping,0m,1m,2027-06-01,,8\n" })
    .starts_with("works.csv")
}

test "a sensor can't be in two places" {
  twice = Files { ..files(), sensors: "name,at\nC,0m\nC,1m\n" }
  expect problem(twice) == "sensors.csv: C is listed twice"
}

test "a misspelled setting is refused" {
  misspelled = Files { ..files(), policy: files().policy.replace("fallback_c", "fallback") }
  expect problem(misspelled).starts_with("policy.json")
}

fn interval_problem(restricted_minutes: Int) -> Text {
  setting = `"restricted_patrol_minutes": `
  policy = files().policy.replace("{setting}30", "{setting}{restricted_minutes}")
  problem(Files { ..files(), policy })
}

test "a restriction can't be walked less often than a patrol" {
  expect interval_problem(60) == "none"
  expect interval_problem(61)
    == "policy.json: restricted_patrol_minutes can't be above patrol_minutes"
}

fn with_setting(name: Str, value: Str) -> Files {
  Files { ..files(), policy: files().policy.replace("}", ", \"{name}\": {value} }") }
}

test "a cooling setting that's left out is 0" {
  policy = Desk.parse(with_setting("cooling_margin_c", "19.9")).policy
  expect policy.cooling_margin_c == 19.9 and policy.cooling_minutes == 0

  other = Desk.parse(with_setting("cooling_minutes", "120")).policy
  expect other.cooling_margin_c == 0 and other.cooling_minutes == 120
}

test "a bad cooling setting is refused by name" {
  (name, value) = each(
    ("cooling_minutes", each("121", "-1", "1.5", "null")),
    ("cooling_margin_c", each("-1", "20.1", "2.05", "null")),
  )
  message = problem(with_setting(name, value))
  expect message.starts_with("policy.json") and message.contains(name)
}
