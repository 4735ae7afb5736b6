// All that's known about one death.
import ./gap { Dying, LateCount, Resumption }
import ./proc_text { Pid }
import ./record { Record }
import ./relatives { Relative }
import ./status { Manner }
import ./tracker { End, longest_delay }
import ./words

// A sample that's older than this says little about the moment of death.
pub const stale_after = 30s

pub type Delay = Duration where it >= 0s

// A random number that names one watched process in every run. After a restart of the machine, even
// its pid and its start time can come again.
pub type WatchId = distinct Int

// A restart of the machine. `stopped` is when the watcher had stopped in good order, if it had.
pub data Restart { booted: Moment, stopped: Moment? }

// What's known of a death that came while the watcher wasn't running. Its end has the date of the
// last sample.
pub data Unseen { found: Moment, restart: Restart? }

// What the watcher read once it knew of the end. By default, nothing was read.
pub data LastLook {
  oom_kills: Size? = none,         // the machine's count
  old_kills: Size = 0,             // the count had reached this 3 seconds before the end
  is_terminal_gone: Bool = false,  // its pseudo-terminal closed after the last sample
  delay: Delay = 0s,               // from noticing the end to having read that count and terminal
}

pub data Death {
  pid: Pid,
  watch_id: WatchId,
  record: Record,
  end: End,
  parent: Relative?,
  leader: Relative?,  // none if it led its own session
  dying: Dying?,      // if it was seen to be dying before its end
  last_look: LastLook,
  kills_outlived: Size,            // it ran on, unreadable, after the count had reached this
  resumption: Resumption? = none,  // if there was a break in the watch after its last sample
  late_count: LateCount? = none,   // the latest, if it had a processor limit
  unseen: Unseen? = none,
}

// Returns none if no status was captured.
pub fn Death.manner(self) -> Manner? { @end.status?.manner() }

// Whom an out-of-memory kill would have hit, to lead to a death.
pub type Target = itself | its_command

// A process that exited as a script does when its command gets SIGKILL is taken for a script.
pub fn Death.kill_target(self) -> Target {
  claim (result == :its_command) == (@end.status is some(:exited(137)))

  if @end.status == status.command_killed { :its_command } else { :itself }
}

// How old its last sample was when its end was noticed. It may have lived that long afterward.
pub fn Death.sample_age(self) -> Duration { max(@end.noticed - @record.latest().at, 0s) }

// The machine's count just after it was first seen to be dying or dead. No later kill was its own.
pub fn Death.kills_after(self) -> Size? {
  if @dying is some(dying) { dying.oom_kills } else { @last_look.oom_kills }
}

// The latest that a kill in that count can have come.
pub fn Death.counted_by(self) -> MonotonicTime {
  if @dying is none { @end.noticed + @last_look.delay } else { @end.noticed }
}

// How long it can be taken to have gone on working after its last sample. That leaves out the time
// that it took to die, and any time in which a stalled watcher would have missed its end.
pub fn Death.working_time(self) -> Duration {
  stopped = min(@dying?.seen_at else @end.noticed, min(@end.noticed, @end.earliest + longest_delay))
  max(stopped - @record.latest().at, 0s)
}

pub fn Death.label(self) -> Text { words.process(@record.latest().stat.name, @pid) }
