// One process under watch.
import system
import ./death { Death, LastLook, Restart, Unseen, WatchId }
import ./exits { Exits }
import ./gap { Dying, Gap, LateCount, Resumption }
import ./inquest
import ./messages
import ./oom_clues
import ./oom_ledger { Suspect }
import ./probe { Identity, Machine, Sample }
import ./proc_text { Pid }
import ./record { Capacity, Record }
import ./relatives { FollowedRelative, Relative }
import ./standard
import ./tracker { End, FollowId, Mark, Tracker, is_gone }
import ./words

pub type Watched {
  pub readonly identity: Identity,
  pub readonly id: FollowId,
  watch_id: WatchId,
  record: Record,
  sampled_on: Moment,  // the date of the latest sample
  gap: Gap = Gap.new(),
  parent: FollowedRelative? = none,
  former_parent: FollowedRelative? = none,
  leader: FollowedRelative? = none,
  last_look: LastLook? = none,
  unreadable_because: Text? = none,
  is_reported_unreadable: Bool = false,
}

// What a later run needs to know of a process that hasn't been seen to end.
pub data Living {
  identity: Identity,
  watch_id: WatchId,
  serial: Int?,
  record: Record,
  sampled_on: Moment,
  dying: Dying?,
  kills_outlived: Size,
  parent: Relative?,
  former_parent: Relative?,
  leader: Relative?,
}

pub type CannotWatch = not_running | refused(reason: Text)

pub fn Watched.start(edit tracker: Tracker, pid: Pid, capacity: Capacity) -> Watched {
  stat = probe.stat(pid) else fail CannotWatch.not_running
  identity = Identity { pid, start_time: stat.start_time }
  followed = tracker.follow(pid, stat.start_time) catch e { fail CannotWatch.refused(e.message) }
  id = followed else fail CannotWatch.not_running

  // Finding the same process again shows that it's the one that the tracker has.
  look = probe.look(identity, probe.machine())
  :alive(first) = look else {
    tracker.forget(id)
    if look is :unreadable(reason) and not is_gone(pid) { fail CannotWatch.refused(reason) }
    fail CannotWatch.not_running
  }

  var process = Watched {
    identity,
    id,
    watch_id: WatchId(Random.below(Int.max_value())),
    record: Record.new(capacity, first),
    sampled_on: Clock.now(),
  }

  process.follow_relatives(edit tracker)
  process
}

// Keeps up with the parent and the session in the latest sample.
fn Watched.follow_relatives(edit self, edit tracker: Tracker) {
  parent = @record.latest().stat.parent
  if parent != @parent?.pid {
    relatives.release(edit tracker, @former_parent)
    @former_parent = replace(edit @parent, parent.map(pid => relatives.follow(edit tracker, pid)))
  }

  session = @record.latest().stat.session
  leader = if session == @identity.pid { none } else { session }
  if leader != @leader?.pid {
    relatives.release(edit tracker, @leader)
    @leader = leader.map(pid => relatives.follow(edit tracker, pid))
  }
}

pub fn Watched.look_at_relatives(edit self, tracker: Tracker, edit seen: Map<Pid, Bool>) {
  if edit @parent is some(parent) { parent.look_for_threads(tracker, edit seen) }
  if edit @leader is some(leader) { leader.look_for_threads(tracker, edit seen) }
}

pub fn Watched.release(self, edit tracker: Tracker) {
  tracker.forget(@id)
  relatives.release(edit tracker, @parent)
  relatives.release(edit tracker, @former_parent)
  relatives.release(edit tracker, @leader)
}

pub fn Watched.label(self) -> Text { words.process(@record.latest().stat.name, @identity.pid) }

pub fn Watched.sample(edit self, edit tracker: Tracker, machine: Machine) {
  match probe.look(@identity, machine) {
    :alive(sample) => {
      @record.add(Sample { ..sample, follows_break: @gap.resumption is not none })
      @sampled_on = Clock.now()
      @gap = Gap.new()
      @follow_relatives(edit tracker)
      @unreadable_because = none
    }
    :leaving => {
      // `machine` was read before the look, so its count may lack this process's own kill.
      if @gap.dying is none {
        @gap.note_dying(Dying { seen_at: Clock.monotonic(), oom_kills: probe.oom_kills() })
      }
    }
    :unreadable(reason) => {
      @unreadable_because = reason
      @gap.note_unreadable(machine.oom_kills, Clock.monotonic())
    }
  }
}

// Call this once the tracker is up to date, so that a death isn't reported as a failure to read.
pub fn Watched.note_running(edit self, at: MonotonicTime) {
  @gap.note_running(at)
  @follow_cpu_count()
  @report_visibility()
}

// Shows whether it goes on toward its processor limit, however long it goes without a sample.
fn Watched.follow_cpu_count(edit self) {
  latest = @record.latest()
  if latest.limits.cpu_seconds is none { return }  // Then it has no hard limit either.
  since_sample = Clock.monotonic() - latest.at
  if Exits.counted_cpu(@identity.pid) is some(counted_cpu) {
    @gap.late_count = LateCount { counted_cpu, since_sample }
  }
}

fn Watched.report_visibility(edit self) {
  is_unreadable = @unreadable_because is not none
  if is_unreadable == @is_reported_unreadable { return }
  @is_reported_unreadable = is_unreadable

  name = system.unquoted_line(@label())
  if @unreadable_because is some(reason) {
    messages.tell("{name} is still running, but can't be read: {system.unquoted_line(reason)}")
  } else {
    messages.tell("{name} can be read again")
  }
}

// Looks at what the death has left behind. Only the first call counts, since that soon changes.
pub fn Watched.note_end(edit self, end: End, old_kills: Size) {
  if @last_look is not none { return }
  oom_kills = probe.oom_kills()
  is_terminal_gone = has_terminal_closed(@record.latest())
  delay = Clock.monotonic() - end.noticed
  @last_look = LastLook { oom_kills, old_kills, is_terminal_gone, delay }
}

fn has_terminal_closed(latest: Sample) -> Bool {
  latest.is_pty_listed and probe.is_pty_listed(latest.stat.terminal) == false
}

pub fn Watched.death(self, tracker: Tracker) -> Death? {
  // Whatever /proc showed, it's dead only if the tracker has its end, and keeps that end's status.
  claim result?.end == tracker.end_of(@id)
  claim if result is some(found) { found.pid == @identity.pid }

  // A parent that may have ended in its last 3 seconds is the one that's weighed, unless the next
  // one was seen to end before the death too.
  claim if result is some(found) and @former_parent?.current(tracker) is some(former) {
    if standard.may_have_just_ended(former, found)
        and not standard.is_seen_to_end_first(@parent?.current(tracker), found) {
      found.parent == former
    }
  }

  end = try tracker.end_of(@id)
  Death {
    pid: @identity.pid,
    watch_id: @watch_id,
    record: @record,
    end,
    parent: relatives.parent_of_interest(
      @parent?.current(tracker),
      @former_parent?.current(tracker),
      end,
      @gap.dying,
    ),
    leader: @leader?.current(tracker),
    dying: @gap.dying,
    last_look: @last_look else LastLook {},
    kills_outlived: @gap.kills_outlived(),
    resumption: @gap.resumption,
    late_count: @gap.late_count,
  }
}

// Returns its claim to an out-of-memory kill, if it's dead or dying. A large victim can take
// seconds to die, and a smaller process that died meanwhile mustn't get its kill.
pub fn Watched.suspect(self, tracker: Tracker, machine: Machine) -> Suspect? {
  if @death(tracker) is some(dead) { return inquest.suspect(dead) }
  if machine.oom_kills == @record.latest().machine.oom_kills { return none }
  if @gap.dying is none and probe.look(@identity, machine) is not :leaving { return none }
  oom_clues.suspect(
    @identity.pid,
    @record.latest(),
    @gap.kills_outlived(),
    @gap.dying?.oom_kills else machine.oom_kills,
    has_sigkill: true,
  )
}

pub fn Watched.living(self, tracker: Tracker) -> Living {
  Living {
    identity: @identity,
    watch_id: @watch_id,
    serial: tracker.mark_of(@id).serial,
    record: @record,
    sampled_on: @sampled_on,
    dying: @gap.dying,
    kills_outlived: @gap.kills_outlived(),
    parent: @parent?.current(tracker),
    former_parent: @former_parent?.current(tracker),
    leader: @leader?.current(tracker),
  }
}

pub fn Living.mark(self) -> Mark {
  Mark { pid: @identity.pid, start_time: @identity.start_time, serial: @serial }
}

// Takes up a process that the tracker has found still running.
pub fn Living.resume(self, edit tracker: Tracker, id: FollowId, capacity: Capacity) -> Watched {
  claim result.identity == @identity

  last_seen = @record.latest().at
  parent = @parent.map(relative => relative.resume(edit tracker, last_seen))
  former_parent = @former_parent.map(relative => relative.resume(edit tracker, last_seen))
  leader = @leader.map(relative => relative.resume(edit tracker, last_seen))

  // This is read just before the sample, which should have every kill that the process survived.
  machine = probe.machine()
  var process = Watched {
    identity: @identity,
    id,
    watch_id: @watch_id,
    record: Record.of(capacity, @record.samples) else panic("a record has a sample"),
    sampled_on: @sampled_on,
    gap: Gap.resume(Resumption { oom_kills: machine.oom_kills }, @dying, @kills_outlived),
    parent,
    former_parent,
    leader,
  }

  process.sample(edit tracker, machine)
  process
}

// `end` is dated when it was found gone.
fn Living.unseen_death(self, end: End, restart: Restart?) -> Death {
  Death {
    pid: @identity.pid,
    watch_id: @watch_id,
    record: @record,
    end: End { ..end, date: @sampled_on },
    parent: none,
    leader: none,
    dying: @dying,
    last_look: LastLook {},
    kills_outlived: @kills_outlived,
    unseen: Unseen { found: end.date, restart },
  }
}

// The death of a process that the tracker has found gone.
pub fn Living.death_in_break(self, edit tracker: Tracker, end: End) -> Death {
  latest = @record.latest()
  Death {
    ..@unseen_death(end, none),
    parent: relatives.parent_of_interest(
      @parent.map(relative => relative.after_break(edit tracker, latest.at)),
      @former_parent.map(relative => relative.after_break(edit tracker, latest.at)),
      end,
      @dying,
    ),
    leader: @leader.map(relative => relative.after_break(edit tracker, latest.at)),
    last_look: LastLook {
      is_terminal_gone: has_terminal_closed(latest),
      oom_kills: probe.oom_kills(),
    },
  }
}

// No process survives a restart, and nothing in /proc can be compared with what it had before.
pub fn Living.death_in_restart(self, restart: Restart) -> Death uses Clock {
  earliest = @record.latest().at
  end = End { order: 0, earliest, noticed: Clock.monotonic(), date: Clock.now(), status: none }
  Death {
    ..@unseen_death(end, restart),
    parent: relatives.parent_of_interest(
      @parent?.after_restart(),
      @former_parent?.after_restart(),
      end,
      @dying,
    ),
    leader: @leader?.after_restart(),
  }
}
