import ./kill_history { recent_size }

fn at(time: Duration) -> MonotonicTime { MonotonicTime.distant_past() + time }

test "each kill is outlived a second after it was first seen" {
  var gap = Gap.new()
  gap.note_unreadable(4, at(0s))
  gap.note_unreadable(4, at(400ms))
  gap.note_unreadable(6, at(800ms))

  outlived = [1000ms, 1001ms, 1800ms, 1801ms].map(time => {
    gap.note_running(at(time))
    gap.kills_outlived()
  })

  expect outlived == [0, 4, 4, 6]
}

test "a long gap keeps only the counts of its last second" {
  var gap = Gap.new()
  for kills in 1..=1000 {
    gap.note_unreadable(kills, at(100ms * kills))
    gap.note_running(at(100ms * kills))
    expect recent_size(gap.kills) <= 11
  }

  expect gap.kills_outlived() == 989
}

test "a process that's dying outlives no more kills, and its dying isn't dated again" {
  var gap = Gap.new()
  first = Dying { seen_at: at(0s), oom_kills: 1 }
  gap.note_dying(first)
  gap.note_dying(Dying { seen_at: at(1s), oom_kills: 2 })
  gap.note_unreadable(2, at(2s))
  gap.note_running(at(9s))
  expect gap.dying == first and gap.kills_outlived() == 0
}
