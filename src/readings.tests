import ./samples { faulty_history, history, noon, test_desk }

fn usual() -> Policy { test_desk().policy }

test "a reading is fresh for exactly as long as the desk says" {
  expect history([40]).is_fresh(usual(), noon() + each(-1m, 0s, 15m))
  expect not history([40]).is_fresh(usual(), noon() + each(-61s, 901s))
  expect not history([]).is_fresh(usual(), noon())
}

test "a reading that arrives late doesn't replace the latest, or clear a fault" {
  var sensor = faulty_history([50])
  sensor.add(Reading { at: noon() - 10m, celsius: 30 }, usual(), noon())
  expect sensor.recent == history([30, 50]).recent and not sensor.is_fresh(usual(), noon())

  sensor.add(Reading { at: noon() + 1s, celsius: 50 }, usual(), noon())
  expect sensor.is_fresh(usual(), noon())
}

test "of two readings for one moment, the hotter is kept" {
  var sensor = history([50])
  sensor.add(Reading { at: noon(), celsius: 51 }, usual(), noon())
  sensor.add(Reading { at: noon(), celsius: 30 }, usual(), noon())
  expect sensor == history([51])
}

test "a reading from the future is refused" {
  var sensor = history([50])
  expect sensor.add(Reading { at: noon() + 1h, celsius: 20 }, usual(), noon()) fails DatedAhead {}
  expect sensor == history([50])
}

test "readings carry on after the clock is put back" {
  var sensor = history([20])
  earlier = Reading { at: noon() - 2h, celsius: 56 }
  sensor.add(earlier, usual(), earlier.at)
  expect sensor.recent == [earlier]
}

// The last reading after this one is recalled, and whether it's fresh at noon.
fn recalled(take sensor: History, at: Moment, celsius: Celsius) -> (Celsius?, Bool) {
  sensor.recall(Reading { at, celsius }, false, usual(), noon())
  (sensor.recent.last()?.celsius, sensor.is_fresh(usual(), noon()))
}

test "a recalled reading counts unless there's a newer one" {
  expect recalled(history([]), noon() - 1h, 56) == (56, false)
  expect recalled(history([40]), noon() + each(0s, 1s), 56) == (56, true)
  expect recalled(history([40]), noon(), 30) == (40, true)
  expect recalled(history([40]), noon() - 1s, 56) == (40, true)
}

test "a reading from before the clock was put back gives way to a fresh one or a hotter one" {
  expect recalled(history([40]), noon() + 2h, 56) == (40, true)
  expect recalled(faulty_history([57]), noon() + 2h, 56) == (57, false)
  expect recalled(faulty_history([40]), noon() + 2h, 56) == (56, false)
}

test "only the trend's window is kept" {
  var sensor = history([10, 40, 41, 42])
  sensor.add(Reading { at: noon() + 10m, celsius: 43 }, usual(), noon() + 10m)
  expect sensor.recent.map(reading => reading.celsius.units) == [400, 410, 420, 430]
}

test "a steady rise is projected from the latest reading" {
  expect history([40, 41, 42]).reaches(45, usual(), noon() + each(0m, 5m)) == noon() + 30m
  expect history([40, 41, 42]).reaches(60, usual(), noon()) == noon() + 3h
  expect history([40, 41, 42]).reaches(60.1, usual(), noon()) is none
}

test "nothing is projected from a lone, level, falling or stale sensor" {
  expect history([44]).reaches(45, usual(), noon()) is none
  expect history([44.9, 44.9, 44.9]).reaches(45, usual(), noon()) is none
  expect history([44, 43, 42]).reaches(45, usual(), noon()) is none
  expect history([40, 41, 42]).reaches(45, usual(), noon() + 16m) is none
}
