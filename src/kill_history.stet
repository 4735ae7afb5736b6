// Follows the machine's count of out-of-memory kills, to know which of them are old.

data Count { kills: Size, seen_at: MonotonicTime }

pub type KillHistory { pub readonly old_kills: Size, recent_counts: List<Count> = [] }

pub fn KillHistory.new(old_kills: Size = 0) -> KillHistory { KillHistory { old_kills } }

// Notes the machine's count, which has just been read.
pub fn KillHistory.note(edit self, count: Size?, now: MonotonicTime) {
  if count is some(kills) and kills > (@recent_counts.last()?.kills else @old_kills) {
    @recent_counts.push(Count { kills, seen_at: now })
  }
}

// Brings `old_kills` up to this time. `is_old` is given how long ago a kill was first seen.
pub fn KillHistory.advance_to(edit self, time: MonotonicTime, is_old: fn(Duration) -> Bool) {
  while @recent_counts.first() is some(count) and is_old(time - count.seen_at) {
    @old_kills = @recent_counts.remove(0).kills
  }
}
