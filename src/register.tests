import ./samples { imposed, noon, patrol, speed, test_desk }

fn minutes_due(book: Register) -> List<Int> {
  policy = test_desk().policy
  book.orders.map(order => (order.patrol_due(policy) - noon()) / 1m)
}

test "an inspection restarts its own countdown and no other" {
  var book = imposed([patrol(0, 100), speed(20, 0, 50)])
  expect minutes_due(book) == [60, 30]

  book.apply(Entry(noon() + 25m, :inspected, 2, speed(20, 0, 50)))
  expect minutes_due(book) == [60, 55]
}

test "extending a restriction doesn't hide an overdue patrol" {
  var book = imposed([speed(20, 0, 50)])
  book.apply(Entry(noon() + 40m, :imposed, 2, speed(20, 0, 90)))
  book.apply(Entry(noon() + 40m, :lifted, 1, speed(20, 0, 50)))
  book.apply(Entry(noon() + 40m, :imposed, 3, speed(20, 90, 99)))
  expect minutes_due(book) == [30, 70]
}

test "an entry that doesn't fit is refused" {
  var book = imposed([speed(20, 0, 50)])
  expect book.apply(Entry(noon(), :imposed, 2, speed(20, 0, 50))) fails :already_in_force
  expect book.apply(Entry(noon(), :imposed, each(1, 3), patrol(0, 9))) fails :out_of_sequence
  expect book.apply(Entry(noon(), :lifted, 1, speed(20, 0, 51))) fails :not_in_force
  expect book.apply(Entry(noon(), :inspected, 2, speed(20, 0, 50))) fails :not_in_force
}

test "a restriction can be lifted once the rail is cool, or another gives it what it needs" {
  slow = speed(20, 0, 50)
  expect imposed([slow]).can_lift(slow, [speed(20, 50, 60)])
  expect imposed([slow, speed(60, 0, 90)]).can_lift(slow, [speed(60, 0, 90)])
  expect not imposed([slow, speed(60, 0, 90)]).can_lift(slow, [speed(20, 49, 50)])
  expect not imposed([slow]).can_lift(slow, [patrol(0, 50)])
}

test "a measure reads back as it's printed" (measure: Measure) {
  expect Measure.read("{measure}") == measure
}
