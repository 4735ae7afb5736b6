// Keeps track of which processes have ended, when, and with what status. It takes only the kernel's
// word that one has ended, and never a failure to read /proc.
import error
import ./exits { Exits }
import ./probe
import ./proc_text { Pid }
import ./status { Status }

// How long a death takes to settle: for its status to appear, and the deaths that go with it.
pub const settling_time = 1s

// A watcher that takes longer than this to notice an end has been held up.
pub const longest_delay = 1s

pub type FollowId = distinct Int

// The end of a process. It came between `earliest` and `noticed`, which are close together unless
// the watcher itself was held up.
pub data End {
  order: Int,  // A process that ended earlier has a lower one.
  earliest: MonotonicTime,
  noticed: MonotonicTime,
  date: Moment,
  status: Status?,
}

// What tells a process from any other with its pid, until the machine restarts.
pub data Mark { pid: Pid, start_time: Size?, serial: Int? }

type Followed { mark: Mark, end: End? = none }

// What became of a process that an earlier run followed.
pub type Search = running(FollowId) | gone(End) | unsure(reason: Text)

pub type Tracker {
  followed: Map<Int, Followed>,
  pub readonly ends_seen: Int,
  pub readonly statuses_captured: Int = 0,
  pub readonly heard_at: MonotonicTime,  // when the kernel last told us of any ends
}

spec fn has_ended(followed: Map<Int, Followed>, id: Int) -> Bool {
  followed.get(id) is some(process) and process.end is not none
}

pub fn Tracker.new() -> Tracker {
  Tracker { followed: Map(), ends_seen: 0, heard_at: Clock.monotonic() }
}

// Returns none if the process isn't running. Without a start time, its status isn't read from
// /proc.
pub fn Tracker.follow(edit self, pid: Pid, start_time: Size?) -> FollowId? {
  claim every other: Int {
    if has_ended(@followed, other) { has_ended(old @followed, other) }
  }

  id = try Exits.follow(pid)
  @followed[id] = Followed { mark: Mark { pid, start_time, serial: Exits.serial(id) } }
  FollowId(id)
}

// Only the kernel can tell a process that has just ended from one that can't be read.
pub fn is_gone(pid: Pid) -> Bool {
  id = (Exits.follow(pid) catch _ { return false }) else return true
  Exits.forget(id)
  false
}

pub fn Tracker.mark_of(self, id: FollowId) -> Mark { @followed[Int(id)].mark }

// Says whether two marks with one pid are of the same process, or returns none if they don't show.
fn is_same_process(earlier: Mark, later: Mark) -> Bool? {
  has_starts = earlier.start_time is not none and later.start_time is not none
  has_serials = earlier.serial is not none and later.serial is not none
  if has_starts and earlier.start_time != later.start_time { return false }
  if has_serials { return earlier.serial == later.serial }
  if has_starts { true } else { none }
}

// Looks for a process that was running at `last_seen`, and follows it if it still is. The mark has
// to be from since the machine booted.
pub fn Tracker.find(edit self, mark: Mark, last_seen: MonotonicTime) -> Search {
  // It's only taken for gone if the kernel has no running process with its pid, or if that one has
  // another start time or serial. Failing to read or to follow it is never enough.
  claim if result is :gone(_) {
    Exits.follow(mark.pid) returned none
      or (mark.start_time is not none and any probe.stat(pid) returned some(stat) {
        pid == mark.pid and stat.start_time != mark.start_time
      })
      or (mark.serial is not none
        and any Exits.serial(_) returned some(serial) { serial != mark.serial })
  }

  // It's only taken to be running if one of those matches.
  claim if result is :running(_) {
    (any probe.stat(pid) returned some(stat) {
      pid == mark.pid and stat.start_time == mark.start_time
    }) or any Exits.serial(_) returned some(serial) { serial == mark.serial }
  }

  followed = @follow(mark.pid, mark.start_time) catch e { return :unsure(e.message) }
  if followed is some(id) {
    // Reading this afterward shows which process is being followed.
    found = Mark { ..@mark_of(id), start_time: probe.stat(mark.pid)?.start_time }
    is_same = is_same_process(mark, found)
    if is_same == true { return :running(id) }
    @forget(id)
    if is_same is none {
      return :unsure("it can't be read, so another process may have its pid")
    }
  }

  :gone(End {
    order: @ends_seen,
    earliest: last_seen,
    noticed: Clock.monotonic(),
    date: Clock.now(),
    status: zombie_status(mark),
  })
}

pub fn Tracker.forget(edit self, id: FollowId) {
  claim every other: Int {
    has_ended(@followed, other) == (has_ended(old @followed, other) and other != Int(id))
  }

  _ = @followed.swap_remove(Int(id)) else panic("an id is forgotten only once")
  Exits.forget(Int(id))
}

// Returns none while the process is running.
pub fn Tracker.end_of(self, id: FollowId) -> End? {
  claim (result is not none) == has_ended(@followed, Int(id))

  @followed.get(Int(id))?.end
}

// Waits until a followed process ends, for at most `longest`.
pub fn Tracker.wait(edit self, longest: Duration) {
  // A process is only taken for dead when the kernel has reported its end.
  claim every id: Int {
    if has_ended(@followed, id) and not has_ended(old @followed, id) {
      last Exits.wait returned :ok(reported) and reported.has(id)
    }
  }

  // No end that the kernel has reported is lost, now or in a later wait.
  claim if succeeds {
    last Exits.wait returned :ok(reported) and every id in reported { has_ended(@followed, id) }
  }

  claim every id: Int {
    if has_ended(old @followed, id) { has_ended(@followed, id) }
  }

  started = Clock.monotonic()
  ids = match Exits.wait(longest) {
    :ok(ended) => ended
    :failed(cause) => fail error.other("can't wait for processes: {cause.message}")
    :timed_out | :canceled | :malformed => fail error.other("the wait for processes broke off")
  }

  now = Clock.monotonic()
  @note_ends(ids, now, Clock.now())
  @capture_statuses()

  // If the watcher was held up, the kernel's answer may be from before that. One with an end in it
  // may have come at once.
  deadline = started + longest
  @heard_at = if now <= deadline { now } else if ids.is_empty() { deadline } else { started }
}

fn Tracker.note_ends(edit self, ids: [Int], now: MonotonicTime, date: Moment) {
  claim every id: Int {
    has_ended(@followed, id) == (has_ended(old @followed, id) or ids.has(id))
  }

  for id in ids {
    edit process = @followed.get(id) else panic("the kernel only reports what we follow")
    process.end = End { order: @ends_seen, earliest: @heard_at, noticed: now, date, status: none }
    @ends_seen += 1
  }
}

// Call this before `heard_at` moves on, so that a stall can't use up the time for trying.
fn Tracker.capture_statuses(edit self) {
  claim every id: Int { has_ended(@followed, id) == has_ended(old @followed, id) }

  for id, edit process in @followed {
    if edit process.end is some(end) and end.status is none {
      if @heard_at - end.noticed <= settling_time * 2 {
        end.status = capture_status(id, process.mark)
        if end.status is not none { @statuses_captured += 1 }
      }
    }
  }
}

// A zombie's status is in /proc, and a reaped process's is in its pidfd. They're read in that order
// so that a reaping in between loses nothing.
fn capture_status(id: Int, mark: Mark) -> Status? {
  zombie_status(mark) else status.decode(try Exits.wait_status(id))
}

fn zombie_status(mark: Mark) -> Status? {
  stat = try probe.stat(mark.pid)
  if stat.start_time == mark.start_time { stat.zombie_status } else { none }
}
