// Decides when to take samples, and waits for deaths in between.
import ./kill_history { KillHistory }
import ./probe
import ./roster { Roster }
import ./script_clues

// The longest wait. It bounds how late a settled death is noticed.
const longest_wait = 200ms

// The longest that the count of out-of-memory kills goes unread, however far apart the samples are.
const count_interval = 1s

pub type Sampler {
  interval: Duration,
  next_sample: MonotonicTime,
  oom_kills: Size?,
  counted_at: MonotonicTime,
  history: KillHistory,  // A script's own record may be too short to show which kills are old.
}

pub fn Sampler.new(interval: Duration, first_after: Duration) -> Sampler {
  next_sample = Clock.monotonic() + first_after
  oom_kills = probe.oom_kills()
  var history = KillHistory.new()
  history.note(oom_kills, Clock.monotonic())
  Sampler { interval, next_sample, oom_kills, counted_at: Clock.monotonic(), history }
}

pub fn Sampler.is_due(edit self) -> Bool { Clock.monotonic() >= @next_sample or @has_new_kill() }

// A new kill brings the samples forward, to show which processes survived it.
fn Sampler.has_new_kill(edit self) -> Bool {
  if Clock.monotonic() - @counted_at < count_interval { return false }
  @counted_at = Clock.monotonic()
  probe.oom_kills() != @oom_kills
}

pub fn Sampler.sample(edit self, edit roster: Roster) {
  @next_sample = Clock.monotonic() + @interval
  @counted_at = Clock.monotonic()
  machine = probe.machine()
  @oom_kills = machine.oom_kills
  @history.note(machine.oom_kills, Clock.monotonic())
  roster.sample(machine)
}

// Waits a short while for a process to end. Returns whether it heard of an end or a status.
pub fn Sampler.wait(edit self, edit roster: Roster) -> Bool {
  @history.advance_to(roster.tracker.heard_at, script_clues.is_old_kill)
  roster.wait((@next_sample - Clock.monotonic()).clamp(0s, longest_wait), @history.old_kills)
}
