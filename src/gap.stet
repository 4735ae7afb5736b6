// What the watcher has learned of a process since its last sample.

// An out-of-memory victim usually ends within this time. A large one can take longer, but if it
// can't be read, nothing tells it from a bystander.
const time_to_die = 1s

data Count { kills: Size, seen_at: MonotonicTime }

pub type Gap {
  pub readonly kills_outlived: Size = 0,  // It ran on after the machine's count had reached this.
  recent_counts: List<Count> = [],
}

pub fn Gap.new() -> Gap { Gap {} }

// Notes the machine's count of out-of-memory kills, at a time when the process couldn't be read.
pub fn Gap.note_unreadable(edit self, kills: Size, now: MonotonicTime) {
  if kills > (@recent_counts.last()?.kills else @kills_outlived) {
    @recent_counts.push(Count { kills, seen_at: now })
  }
}

// Notes that the kernel had reported no end by this time.
pub fn Gap.note_running(edit self, at: MonotonicTime) {
  while @recent_counts.first() is some(count) and at - count.seen_at > time_to_die {
    @kills_outlived = @recent_counts.remove(0).kills
  }
}
