import ./samples { imposed, noon, patrol, speed, test_desk }

fn listed(
  planned: [Precaution],
  in_force: [Precaution],
  after: Duration = 0s,
) -> List<(Precaution, Status)> {
  items(planned, planned, [], imposed(in_force), none, test_desk().policy, noon() + after)
    .map(item => (item.precaution, item.status))
}

test "a restriction is proposed, is in force, and stays listed once the rail has cooled" {
  slow = speed(20, 0, 50)
  expect listed([slow], []) == [(slow, :to_impose)]
  expect listed([slow], [slow]) == [(slow, :in_force)]
  expect listed([], [slow]) == [(slow, :can_lift)]
}

test "as the heat spreads, a longer restriction takes over from a shorter one" {
  (short, long) = (speed(60, 10, 50), speed(60, 10, 90))
  expect listed([long], [short]) == [(long, :to_impose), (short, :in_force)]
  expect listed([long], [short, long]) == [(long, :in_force), (short, :can_lift)]
}

test "as the rail cools, the easier measure goes on before the stricter comes off" {
  (slow, watch) = (speed(20, 0, 50), patrol(0, 50))
  expect listed([watch], [slow]) == [(slow, :in_force), (watch, :easier)]
  expect listed([watch], [slow, watch]) == [(slow, :can_lift), (watch, :in_force)]
}

test "a patrol needs attention when its countdown ends" {
  planned = [patrol(0, 50)]
  item = items(planned, planned, [], imposed(planned), none, test_desk().policy, noon())[0]
  expect not item.needs_attention(test_desk().policy, noon() + 3599s)
  expect item.needs_attention(test_desk().policy, noon() + 1h)
}

test "what's overdue has to be walked first, but only if it could otherwise be lifted" {
  (slow, after) = (speed(20, 0, 50), each(30m, -61s))
  expect listed([], [slow], after) == [(slow, :walk_first)]
  expect listed([slow], [slow], after) == [(slow, :in_force)]
}
