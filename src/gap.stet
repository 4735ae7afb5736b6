// What the watcher has learned of a process since its last sample.
import ./kill_history { KillHistory }

// An out-of-memory victim usually ends within this time. A large one can take longer, but if it
// can't be read, nothing tells it from a bystander.
const time_to_die = 1s

// When it was first seen to be dying, and the machine's count of kills just after that.
pub data Dying { seen_at: MonotonicTime, oom_kills: Size? }

// The watch has resumed, and this was the machine's count of kills by then.
pub data Resumption { oom_kills: Size? }

// The kernel's count of its processor time, and how long after the last sample that was read.
pub data LateCount { counted_cpu: Duration, since_sample: Duration } where since_sample >= 0s

pub type Gap {
  pub readonly resumption: Resumption? = none,
  pub readonly dying: Dying? = none,
  pub late_count: LateCount? = none,
  kills: KillHistory = KillHistory.new(),  // those that were counted while it couldn't be read
}

pub fn Gap.new() -> Gap { Gap {} }

// Carries on from what an earlier run had learned.
pub fn Gap.resume(resumption: Resumption, dying: Dying?, kills_outlived: Size) -> Gap {
  Gap { resumption, dying, kills: KillHistory.new(kills_outlived) }
}

// It ran on after the machine's count had reached this.
pub fn Gap.kills_outlived(self) -> Size { @kills.old_kills }

// Notes the machine's count of out-of-memory kills, at a time when the process couldn't be read.
pub fn Gap.note_unreadable(edit self, kills: Size?, now: MonotonicTime) {
  if @dying is none { @kills.note(kills, now) }
}

// Nothing that happens after the first call can have caused the death.
pub fn Gap.note_dying(edit self, take dying: Dying) {
  if @dying is none { @dying = dying }
}

// Notes that the kernel had reported no end by this time.
pub fn Gap.note_running(edit self, at: MonotonicTime) {
  @kills.advance_to(at, age => age > time_to_die)
}
