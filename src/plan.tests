import ./precaution { strictest }
import ./samples { patrol, speed }

test "stretches are joined across a gap up to the desk's limit, and no further" {
  expect assemble([speed(60, 150, 200), speed(60, 0, 100)], 50) == [speed(60, 0, 200)]
  expect assemble([speed(60, 0, 100), speed(60, 151, 200)], 50).size == 2
  expect assemble([], 50).is_empty()
}

test "a short stretch inside a long one doesn't cut it short" {
  expect assemble([speed(60, 0, 900), speed(60, 10, 20)], 0) == [speed(60, 0, 900)]
}

test "a slow stretch doesn't slow down the whole of its neighbour" {
  planned = assemble([speed(60, 0, 1000), speed(20, 1010, 1100)], 50)
  expect planned == [speed(20, 1010, 1100), speed(60, 0, 1100)]
}

test "trains aren't let speed up for a few yards between two slow stretches" {
  needs = [speed(20, 0, 100), speed(60, 100, 140), speed(20, 140, 200)]
  expect assemble(needs, 50) == [speed(20, 0, 200)]
}

type Few = Int where 0 <= it <= 6
type Start = Int where 0 <= it <= 30
type Severity = Int where 1 <= it <= 3

// The model keeps a severity for each yard, where 0 is none.
fn model_severity(needed: [Int], yard: Int, max_gap: Int) -> Int {
  var severity = needed[yard]
  for before in 0..yard {
    for after in yard + 1..needed.size {
      if after - before - 1 <= max_gap {
        severity = max(severity, min(needed[before], needed[after]))
      }
    }
  }

  severity
}

test "each yard gets what a yard-by-yard model gives it" (
  drawn: List<(Start, Few, Severity)>,
  max_gap: Few,
) {
  measures: List<Measure> = [:patrol, :speed(60), :speed(20)]
  var needs = List<Precaution>(), needed = List.filled(40, 0)
  for (from, extra, severity) in drawn {
    needs.push(Precaution {
      span: Span { from, to: from + extra + 1 },
      measure: measures[severity - 1],
    })

    for yard in from..=from + extra { needed[yard] = max(needed[yard], severity) }
  }

  planned = assemble(needs, max_gap)
  for yard in 0..40 {
    expected = measures.get(model_severity(needed, yard, max_gap) - 1)
    expect strictest(planned, Span { from: yard, to: yard + 1 }) == expected
  }
}
