import ./samples { patrol, speed }

test "where restrictions overlap, the lowest speed applies" {
  var all: List<Precaution> = [patrol(0, 100), speed(60, 10, 50), speed(20, 40, 70)]
  if each(false, true) { all.reverse() }

  expect strictest(all, Span { from: 9, to: 10 }) == :patrol
  expect strictest(all, Span { from: 39, to: 40 }) == :speed(60)
  expect strictest(all, Span { from: 40, to: 41 }) == :speed(20)
  expect strictest(all, Span { from: 70, to: 71 }) == :patrol
  expect strictest(all, Span { from: 100, to: 101 }) is none
}

test "several restrictions can cover a need between them" {
  expect covers([speed(20, 50, 100), speed(60, 0, 50)], speed(60, 0, 100))
  expect covers([speed(60, 0, 100)], patrol(0, 100))
}

test "one yard that's left out, or is too fast, isn't covered" {
  expect not covers([speed(20, 51, 100), speed(20, 0, 50)], speed(60, 0, 100))
  expect not covers([speed(20, 0, 99), speed(61, 0, 100), patrol(0, 100)], speed(60, 0, 100))
  expect not covers([], patrol(0, 1))
}
