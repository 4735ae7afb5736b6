// The processes under watch.
import ./death { Death }
import ./oom_ledger { Ledger, Suspect }
import ./probe { Machine }
import ./proc_text { Pid }
import ./record { Capacity }
import ./snapshot { Snapshot }
import ./tracker { Tracker }
import ./watched { Living, Watched }

// A sample's count dates a kill for a script, so a round that's slow or held up reads it again.
const stale_count = 100ms

// It can't be copied, or each copy could give a death its own account.
pub unique type Roster {
  capacity: Capacity,
  pub readonly tracker: Tracker,
  pub readonly processes: Map<Pid, Watched> = Map(),
  doubtful: Map<Pid, Living> = Map(),  // saved processes that haven't been found running or gone
  announcements: List<Text> = [],
}
  claim every pid, process in @processes { process.identity.pid == pid }

pub fn Roster.new(capacity: Capacity) -> Roster { Roster { capacity, tracker: Tracker.new() } }

pub fn Roster.is_empty(self) -> Bool { @processes.is_empty() and @doubtful.is_empty() }

pub fn Roster.watch(edit self, pid: Pid) {
  if @processes.has(pid) or @doubtful.has(pid) { return }
  process = Watched.start(edit @tracker, pid, @capacity)
  @announcements.push("watching {process.label()}")
  @processes[pid] = process
}

// Watches a saved process again if it's still running, or returns its death if it's gone.
pub fn Roster.take_up(edit self, saved: Living) -> Death? {
  pid = saved.identity.pid
  was_doubtful = @doubtful.swap_remove(pid) is not none
  match @tracker.find(saved.mark(), saved.record.latest().at) {
    :gone(end) => return saved.death_in_break(edit @tracker, end)
    :running(id) => {
      process = saved.resume(edit @tracker, id, @capacity)
      @announcements.push("still watching {process.label()}")
      @processes[pid] = process
    }
    :unsure(reason) => {
      if not was_doubtful { @announcements.push("can't watch pid {pid} yet: {reason}") }
      @doubtful[pid] = saved
    }
  }

  none
}

// Looks again for the saved processes that are in doubt, and returns the deaths of those that are
// gone.
pub fn Roster.recheck_doubtful(edit self) -> List<Death> {
  @doubtful.values().filter_map(process => @take_up(process))
}

// Returns the lines about the processes that have joined since the last call.
pub fn Roster.take_announcements(edit self) -> List<Text> { replace(edit @announcements, []) }

// Takes a round of samples. `first` is the machine's state as that begins.
pub fn Roster.sample(edit self, first: Machine) {
  var machine = first
  for _, edit process in @processes {
    if Clock.monotonic() - machine.read_at > stale_count { machine = probe.machine() }
    if @tracker.end_of(process.id) is none { process.sample(edit @tracker, machine) }
  }

  var seen = Map<Pid, Bool>()
  for _, edit process in @processes { process.look_at_relatives(@tracker, edit seen) }
}

// Waits for a process to end, for at most `longest`. Returns whether it heard of an end or a
// status.
pub fn Roster.wait(edit self, longest: Duration, old_kills: Size) -> Bool {
  heard = (@tracker.ends_seen, @tracker.statuses_captured)
  @tracker.wait(longest)

  for _, edit process in @processes {
    if @tracker.end_of(process.id) is some(end) {
      process.note_end(end, old_kills)
    } else {
      process.note_running(@tracker.heard_at)
    }
  }

  (@tracker.ends_seen, @tracker.statuses_captured) != heard
}

pub fn Roster.suspects(self) -> List<Suspect> {
  machine = probe.machine()
  @processes.filter_map((_, process) => process.suspect(@tracker, machine))
}

pub fn Roster.snapshot(self, ledger: Ledger) -> Snapshot {
  var living = @doubtful.values(), deaths = List<Death>()
  for _, process in @processes {
    match process.death(@tracker) {
      some(death) => deaths.push(death)
      none => living.push(process.living(@tracker))
    }
  }

  suspects = if deaths.is_empty() { List<Suspect>() } else { @suspects() }
  Snapshot.new(living, deaths, suspects, ledger, @tracker.heard_at)
}

pub spec fn Roster.is_due(self, pid: Pid, cutoff: MonotonicTime) -> Bool {
  @processes.get(pid) is some(process)
    and @tracker.end_of(process.id) is some(end)
    and end.noticed <= cutoff
}

pub spec fn Roster.has_heard_of(self, death: Death) -> Bool {
  @processes.get(death.pid) is some(process) and @tracker.end_of(process.id) == death.end
}

// Returns the deaths that were noticed by `cutoff`, earliest first.
pub fn Roster.due_deaths(self, cutoff: MonotonicTime) -> List<Death> {
  claim every death in result { @has_heard_of(death) }
  claim every pid: Pid {
    result.count(death => death.pid == pid) == if @is_due(pid, cutoff) { 1 } else { 0 }
  }

  var deaths = List<Death>()
  for _, process in @processes {
    invariant every pid: Pid {
      deaths.count(death => death.pid == pid)
        == if @is_due(pid, cutoff) and not _rest.has(pid) { 1 } else { 0 }
    }

    if @tracker.end_of(process.id) is some(end) and end.noticed <= cutoff {
      deaths.push(process.death(@tracker) else panic("it has ended"))
    }
  }

  deaths.sort_by(death => death.end.order)
  deaths
}

// Stops watching the processes that have died so.
pub fn Roster.release(edit self, deaths: [Death]) {
  claim every pid: Pid {
    @processes.has(pid) == ((old @processes).has(pid) and deaths.count(one => one.pid == pid) == 0)
  }

  for at, death in deaths {
    invariant every pid: Pid {
      @processes.has(pid)
        == ((old @processes).has(pid) and deaths[..at].count(one => one.pid == pid) == 0)
    }

    process = @processes.swap_remove(death.pid) else panic("it was being watched")
    process.release(edit @tracker)
  }
}
