fn at(time: Duration) -> MonotonicTime { MonotonicTime.distant_past() + time }

test "each kill is outlived a second after it was first seen" {
  var gap = Gap.new()
  gap.note_unreadable(4, at(0s))
  gap.note_unreadable(4, at(400ms))
  gap.note_unreadable(6, at(800ms))

  outlived = [1000ms, 1001ms, 1800ms, 1801ms].map(time => {
    gap.note_running(at(time))
    gap.kills_outlived
  })

  expect outlived == [0, 4, 4, 6]
}

test "a long gap keeps only the counts of its last second" {
  var gap = Gap.new()
  for kills in 1..=1000 {
    gap.note_unreadable(kills, at(100ms * kills))
    gap.note_running(at(100ms * kills))
    expect gap.recent_counts.size <= 11
  }

  expect gap.kills_outlived == 989
}
