// Keeps track of which processes have ended, when, and with what status. It takes only the kernel's
// word that one has ended, and never a failure to read /proc.
import error
import ./exits { Exits }
import ./probe
import ./proc_text { Pid }
import ./status { Status }

// How long a death takes to settle: for its status to appear, and the deaths that go with it.
pub const settling_time = 1s

pub type FollowId = distinct Int

// The end of a process. It came between `earliest` and `noticed`, which are close together unless
// the watcher itself was held up.
pub data End {
  order: Int,  // A process that ended earlier has a lower one.
  earliest: MonotonicTime,
  noticed: MonotonicTime,
  date: Moment,
  status: Status?,
}

type Followed { pid: Pid, start_time: Size?, end: End? = none }

pub type Tracker {
  followed: Map<Int, Followed>,
  ends_seen: Int,
  pub readonly heard_at: MonotonicTime,  // when the kernel last told us of any ends
}

spec fn has_ended(followed: Map<Int, Followed>, id: Int) -> Bool {
  followed.get(id) is some(process) and process.end is not none
}

pub fn Tracker.new() -> Tracker {
  Tracker { followed: Map(), ends_seen: 0, heard_at: Clock.monotonic() }
}

// Returns none if the process isn't running. Without a start time, its status isn't read from
// /proc.
pub fn Tracker.follow(edit self, pid: Pid, start_time: Size?) -> FollowId? {
  claim every other: Int {
    if has_ended(@followed, other) { has_ended(old @followed, other) }
  }

  id = try Exits.follow(pid)
  @followed[id] = Followed { pid, start_time }
  FollowId(id)
}

pub fn Tracker.forget(edit self, id: FollowId) {
  claim every other: Int {
    has_ended(@followed, other) == (has_ended(old @followed, other) and other != Int(id))
  }

  _ = @followed.swap_remove(Int(id)) else panic("an id is forgotten only once")
  Exits.forget(Int(id))
}

// Returns none while the process is running.
pub fn Tracker.end_of(self, id: FollowId) -> End? {
  claim (result is not none) == has_ended(@followed, Int(id))

  @followed.get(Int(id))?.end
}

// Waits until a followed process ends, for at most `longest`.
pub fn Tracker.wait(edit self, longest: Duration) {
  // A process is only taken for dead when the kernel has reported its end.
  claim every id: Int {
    if has_ended(@followed, id) and not has_ended(old @followed, id) {
      last Exits.wait returned :ok(reported) and reported.has(id)
    }
  }

  // No end that the kernel has reported is lost, now or in a later wait.
  claim if succeeds {
    last Exits.wait returned :ok(reported) and every id in reported { has_ended(@followed, id) }
  }

  claim every id: Int {
    if has_ended(old @followed, id) { has_ended(@followed, id) }
  }

  deadline = Clock.monotonic() + longest
  ids = match Exits.wait(longest) {
    :ok(ended) => ended
    :failed(cause) => fail error.other("can't wait for processes: {cause.message}")
    :timed_out | :canceled | :malformed => fail error.other("the wait for processes broke off")
  }

  now = Clock.monotonic()
  @note_ends(ids, now, Clock.now())
  @capture_statuses()

  // If the watcher was held up, the kernel's answer may be from before that.
  @heard_at = min(now, deadline)
}

fn Tracker.note_ends(edit self, ids: [Int], now: MonotonicTime, date: Moment) {
  claim every id: Int {
    has_ended(@followed, id) == (has_ended(old @followed, id) or ids.has(id))
  }

  for id in ids {
    edit process = @followed.get(id) else panic("the kernel only reports what we follow")
    process.end = End { order: @ends_seen, earliest: @heard_at, noticed: now, date, status: none }
    @ends_seen += 1
  }
}

// Call this before `heard_at` moves on, so that a stall can't use up the time for trying.
fn Tracker.capture_statuses(edit self) {
  claim every id: Int { has_ended(@followed, id) == has_ended(old @followed, id) }

  for id, edit process in @followed {
    if edit process.end is some(end) and end.status is none {
      if @heard_at - end.noticed <= settling_time * 2 {
        end.status = capture_status(id, process.pid, process.start_time)
      }
    }
  }
}

// A zombie's status is in /proc, and a reaped process's is in its pidfd. They're read in that order
// so that a reaping in between loses nothing.
fn capture_status(id: Int, pid: Pid, start_time: Size?) -> Status? {
  if probe.stat(pid) is some(stat) and stat.start_time == start_time {
    if stat.zombie_status is some(found) { return found }
  }

  status.decode(try Exits.wait_status(id))
}
