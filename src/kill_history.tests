import ./script_clues

fn at(time: Duration) -> MonotonicTime { MonotonicTime.distant_past() + time }

test "a kill is old 3 seconds after it was first seen, and then takes no room" {
  var history = KillHistory.new()
  history.note(4, at(0s))
  history.note(none, at(400ms))
  history.note(4, at(800ms))
  history.note(6, at(1s))
  expect history.recent_counts.size == 2

  old_kills = [2999ms, 3s, 3999ms, 4s].map(time => {
    history.advance_to(at(time), script_clues.is_old_kill)
    history.old_kills
  })

  expect old_kills == [0, 4, 4, 6] and history.recent_counts.is_empty()
}

// How many counts it keeps.
pub fn recent_size(history: KillHistory) -> Size { history.recent_counts.size }
