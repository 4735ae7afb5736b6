// One process under watch.
import system
import ./death { Death }
import ./probe { Identity, Machine }
import ./proc_text { Pid }
import ./record { Capacity, Record }
import ./tracker { FollowId, Tracker }
import ./words

pub type Watched {
  pub readonly identity: Identity,
  pub readonly id: FollowId,
  record: Record,
  unreadable_because: Text? = none,
  is_reported_unreadable: Bool = false,
}

pub type CannotWatch = not_running | refused(reason: Text)

pub fn Watched.start(
  edit tracker: Tracker,
  pid: Pid,
  capacity: Capacity,
  machine: Machine,
) -> Watched {
  stat = probe.stat(pid) else fail CannotWatch.not_running
  identity = Identity { pid, start_time: stat.start_time }
  followed = tracker.follow(pid, stat.start_time) catch e { fail CannotWatch.refused(e.message) }
  id = followed else fail CannotWatch.not_running

  // Finding the same process again shows that it's the one that the tracker has.
  look = probe.look(identity, machine)
  :alive(first) = look else {
    tracker.forget(id)
    if look is :unreadable(reason) { fail CannotWatch.refused(reason) }
    fail CannotWatch.not_running
  }

  Watched { identity, id, record: Record.new(capacity, first) }
}

pub fn Watched.release(self, edit tracker: Tracker) { tracker.forget(@id) }

pub fn Watched.label(self) -> Text { words.process(@record.latest().stat.name, @identity.pid) }

pub fn Watched.sample(edit self, machine: Machine) {
  match probe.look(@identity, machine) {
    :alive(sample) => {
      @record.add(sample)
      @unreadable_because = none
    }
    :leaving => {}
    :unreadable(reason) => @unreadable_because = reason
  }
}

// Call this once the tracker is up to date, so that a death isn't reported as a failure to read.
pub fn Watched.report_visibility(edit self) {
  is_unreadable = @unreadable_because is not none
  if is_unreadable == @is_reported_unreadable { return }
  @is_reported_unreadable = is_unreadable

  name = system.unquoted_line(@label())
  if @unreadable_because is some(reason) {
    Log.line("{name} is still running, but can't be read: {system.unquoted_line(reason)}")
  } else {
    Log.line("{name} can be read again")
  }
}

pub fn Watched.death(self, tracker: Tracker) -> Death? {
  // Whatever /proc showed, it's dead only if the tracker has its end, and keeps that end's status.
  claim result?.end == tracker.end_of(@id)

  end = try tracker.end_of(@id)
  Death { pid: @identity.pid, record: @record, end }
}
