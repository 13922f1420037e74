import ./samples { faulty_history, files, history, noon, patrol, speed, test_desk }

fn rail_at(now: Moment, sensors: [History]) -> (Celsius, Source) {
  rail = temperature_of(sensors, test_desk().policy, now)
  (rail.celsius, rail.source)
}

// The sections at noon, if Cutting's sensor has this history and the others are cool.
fn sections_with(cutting: [Celsius], works: Str = "") -> List<Section> {
  parsed = Desk.parse(desk.Files { ..files(), works: files().works + works })
  histories: Map<Text, History> =
    Map.of_pairs([("C", history(cutting)), ("B", history([30])), ("M", history([30]))])
  assess(parsed, histories, noon(), time.date(noon()))
}

test "the hottest of a stretch's sensors decides" {
  expect rail_at(noon(), [history([60, 41]), history([42])]) == (42, :measured)
}

test "a stretch with no fresh reading uses the fallback, unless it was last seen hotter" {
  expect rail_at(noon(), []) == (50, :fallback)
  expect rail_at(noon() + 16m, [history([20])]) == (50, :fallback)
  expect rail_at(noon() + 16m, [history([57])]) == (57, :fallback)
}

test "a sensor in the shade doesn't hide a hot one that has gone silent" {
  expect rail_at(noon(), [faulty_history([56]), history([35])]) == (56, :fallback)
}

test "a limit applies from its exact temperature" {
  expect sections_with([44.9])[0].needs is none
  expect sections_with([each(45, 49.9)])[0].needs == :patrol
  expect sections_with([each(50, 54.9)])[0].needs == :speed(60)
  expect sections_with([55])[0].needs == :speed(20)
}

test "an unread stretch is patrolled even if the fallback is under its limits" {
  needs = needs_of(assess(test_desk(), Map(), noon(), time.date(noon())))
  expect needs == [speed(60, 0, 1760), speed(60, 1960, 3520), patrol(8800, 10_560)]
}

test "a work lowers the limits of just its own yards, on each stretch that it touches" {
  needs = needs_of(sections_with([40], "Tamping,0m1700y,1m300y,2027-06-01,,15"))
  expect needs == [speed(20, 1700, 1760), patrol(1960, 2060)]
}

test "a work counts from its first day to its last" {
  expect sections_with([40], "Tamping,0m,1m,2027-07-01,2027-07-01,5")[1].is_disturbed
  days = each("2027-06-01,2027-06-30", "2027-07-02,", "9999-01-01,")
  expect not sections_with([40], "Tamping,0m,1m,{days},5").any(section => section.is_disturbed)
}

test "disturbed track is projected to reach its own next limit" {
  sections = sections_with([40, 41, 42], "Tamping,0m,1m,2027-06-01,,6")
  expect sections[0].next == Crossing { at: noon() + 30m, measure: :patrol }
  expect sections[1].next == Crossing { at: noon() + 20m, measure: :speed(60) }
  expect sections_with([55, 56, 57])[0].next is none
}

test "a sensor serves the stretches within the desk's reach" {
  stretches = "{files().stretches}\nFen,4m,4m1700y,45,50,60,55,20"
  parsed = Desk.parse(desk.Files { ..files(), stretches, sensors: "name,at\nC,1m100y\nM,4m1659y" })
  histories: Map<Text, History> = Map.of_pairs([("C", history([30])), ("M", history([30]))])
  sources = assess(parsed, histories, noon(), time.date(noon())).map(section => section.rail.source)
  expect sources == [:measured, :measured, :measured, :fallback]
}
