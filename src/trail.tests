import ./samples { noon, test_desk }

// Each reading is given as its minutes after noon, and its temperature.
fn history_of(readings: [(Int, Celsius)]) -> History {
  var sensor = History()
  for (minutes, celsius) in readings {
    at = noon() + 1m * minutes
    sensor.add(Reading { at, celsius }, test_desk().policy, noon() + 24h)
  }

  sensor
}

// Follows a history that has just these readings, and returns the peaks in the same form.
fn Trail.after(edit self, readings: [(Int, Celsius)], now: Int = 15) -> List<(Int, Celsius)> {
  @follow(history_of(readings), none, test_desk().policy, noon() + 1m * now)
  @peaks.map(peak => ((peak.until - noon()) / 1m, peak.celsius))
}

test "a reading stands until the next, and is kept unless a later one is as hot" {
  var trail = Trail()
  expect trail.after([(9, 50), (0, 56), (2, 45), (5, 50), (10, 30), (12, 60)])
    == [(2, 56), (10, 50), (12, 30)]
}

test "lost lines don't move the end of a reading that's been seen" {
  var trail = Trail()
  _ = trail.after([(0, 56), (1, 40), (2, 40)])
  expect trail.after([(0, 56), (2, 40), (3, 40)]) == [(1, 56), (3, 40)]
}

test "a late reading counts if it's hot, but doesn't cut another short" {
  var trail = Trail()
  _ = trail.after([(0, 56), (4, 40), (8, 40), (9, 40)])
  expect trail.after([(0, 56), (1, 40), (4, 40), (6, 52), (8, 40), (9, 40)])
    == [(4, 56), (8, 52), (9, 40)]
}

test "the last reading from before a restart stands until the next, though its line is lost" {
  var trail = Trail()
  known = LastReading { time: noon(), sensor: "C", celsius: 56, awaits_new_reading: false }
  trail.follow(history_of([(5, 40)]), known, test_desk().policy, noon() + 5m)
  expect trail.peaks == [Peak { celsius: 56, until: noon() + 5m }]
}

test "a reading is kept for the longest wait, however long it stood" {
  var trail = Trail()
  expect trail.after([(-900, 56), (0, 40), (119, 40)], now: 119) == [(0, 56), (119, 40)]
  expect trail.after([(119, 40), (120, 40)], now: 120) == [(120, 40)]
}

test "putting the clock back ends the wait no later than a whole one from then" {
  var trail = Trail()
  _ = trail.after([(600, 56), (601, 40)], now: 601)
  expect trail.after([(600, 56), (601, 40)], now: 0) == [(0, 56)]
  expect trail.after([(600, 56), (601, 40)], now: 5) == [(0, 56), (5, 40)]
}

test "a reading covers just as long as it's fresh" {
  var trail = Trail()
  _ = trail.after([(0, 30), (15, 30)], now: 15)
  expect trail.silent_until == noon()

  _ = trail.after([(31, 30), (32, 30)], now: 32)
  expect trail.silent_until == noon() + 31m
}

test "a silence that was saved without its heat gets that from the last reading" {
  var trail = Trail { silent_until: noon() + 30m, read_to: noon() }
  known = LastReading { time: noon(), sensor: "C", celsius: 56, awaits_new_reading: true }
  backlog = history_of([(0, 56), (1, 30), (35, 30)])
  trail.follow(backlog, known, test_desk().policy, noon() + 35m)
  expect trail.peaks.first() == Peak { celsius: 56, until: noon() + 30m }
}
