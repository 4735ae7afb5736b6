fn end_between(order: Int, earliest: Duration, noticed: Duration) -> End {
  start = MonotonicTime.distant_past()
  End {
    order,
    earliest: start + earliest,
    noticed: start + noticed,
    date: Moment.epoch(),
    status: none,
  }
}

fn timing(relative: End, own: End) -> Timing { seen(relative, false, own, none) }

test "ends that were noticed together after a stall aren't taken to be close" {
  expect timing(end_between(0, 0s, 1h), end_between(1, 0s, 1h)) == :unclear
  expect timing(end_between(0, 0s, 200ms), end_between(1, 0s, 200ms)) == :just_before
  expect timing(end_between(1, 0s, 200ms), end_between(0, 0s, 200ms)) == :close(:just_after)
  expect timing(end_between(0, 0s, 200ms), end_between(1, 4s, 1h)) == :apart
}
