// Knows which out-of-memory kills are too old to explain a script's exit. The script's own record
// may not show that, if it's short or the script couldn't be read.
import ./script_clues { time_to_exit }

data Count { kills: Size, seen_at: MonotonicTime }

pub type KillHistory { pub readonly old_kills: Size = 0, recent_counts: List<Count> = [] }

pub fn KillHistory.new() -> KillHistory { KillHistory {} }

// Notes the machine's count, which has just been read.
pub fn KillHistory.note(edit self, count: Size?, now: MonotonicTime) {
  if count is some(kills) and kills > (@recent_counts.last()?.kills else @old_kills) {
    @recent_counts.push(Count { kills, seen_at: now })
  }
}

// Brings `old_kills` up to date, for the scripts that were still running at this time.
pub fn KillHistory.advance_to(edit self, time: MonotonicTime) {
  while @recent_counts.first() is some(count) and time - count.seen_at >= time_to_exit {
    @old_kills = @recent_counts.remove(0).kills
  }
}
