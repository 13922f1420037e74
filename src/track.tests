test "a mileage is read in miles with yards or chains" {
  expect Mileage.read("12m")?.yards == 21_120
  expect Mileage.read(each("12m880y", "12m 0880y", "12m40ch"))?.yards == 22_000
}

test "a doubtful mileage is refused" {
  expect Mileage.read(each("", "12", "12.5", "12m880", "-1m", "12m1760y", "12m80ch", "my")) is none
  expect Mileage.read(each("10000m", "99999999999999999999m")) is none
}

test "a mileage reads back as it's printed" (mileage: Mileage) {
  expect Mileage.read("{mileage}") == mileage
}

test "spans that only meet have no yard in common" {
  span = Span { from: 0, to: 10 }
  expect span.intersection(Span { from: 10, to: 20 }) is none
  expect span.intersection(Span { from: 9, to: 20 }) == Span { from: 9, to: 10 }
}

expect "{Span { from: 5, to: 1800 }}" == "0m0005y–1m0040y"

// These are close enough together to overlap, touch and leave gaps.
fn short_span(seed: u8) -> Span { Span { from: seed % 16, to: seed % 16 + seed / 16 + 1 } }

test "the yards outside other spans are the same as a count of each" (seed: u8, seeds: List<u8>) {
  (span, others) = (short_span(seed), seeds.first_items(each(0..5)).map(short_span))
  var outside = 0
  for yard in span.from..span.to {
    if not others.any(other => other.from <= yard < other.to) { outside += 1 }
  }

  expect span.yards_outside(others) == outside
}
