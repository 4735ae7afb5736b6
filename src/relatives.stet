// Follows a watched process's parent or session leader, so that we know if it went first.
import ./gap { Dying }
import ./probe
import ./proc_text { Pid, Stat }
import ./timing
import ./tracker { End, FollowId, Mark, Tracker }
import ./words

pub type Fate =
  | running
  | ended(End)
  | already_ended        // It had ended before we could follow it.
  | ended_in_break(End)  // It was found gone when the watch resumed.
  | lost_in_restart      // It was last seen running, before the machine restarted.
  | unknown

pub fn Fate.end(self) -> End? {
  match self {
    :ended(end) | :ended_in_break(end) => end
    :running | :already_ended | :lost_in_restart | :unknown => none
  }
}

// One that's running has a mark, by which a later run can find it.
pub data Relative {
  pid: Pid,
  label: Text,
  fate: Fate,
  mark: Mark? = none,
  has_threads: Bool = false,  // It has been seen with several.
}

type Link = followed(FollowId) | known(Fate)

pub type FollowedRelative { pub readonly pid: Pid, label: Text, link: Link, has_threads: Bool }

pub fn follow(edit tracker: Tracker, pid: Pid) -> FollowedRelative {
  stat = probe.stat(pid)
  label = stat.map(found => words.process(found.name, pid)) else "pid {pid}"
  has_threads = shows_threads(stat)
  id = tracker.follow(pid, stat?.start_time) catch _ {
    // The account will say so.
    return FollowedRelative { pid, label, link: :known(:unknown), has_threads }
  }

  FollowedRelative {
    pid,
    label,
    link: if id is some(found) { :followed(found) } else { :known(:already_ended) },
    has_threads,
  }
}

fn shows_threads(stat: Stat?) -> Bool { stat is some(found) and found.threads > 1 }

// Many processes may share a relative, so `seen` keeps what has been read in this round.
pub fn FollowedRelative.look_for_threads(edit self, tracker: Tracker, edit seen: Map<Pid, Bool>) {
  :followed(id) = @link else return
  if @has_threads or tracker.end_of(id) is not none { return }
  if not seen.has(@pid) { seen[@pid] = shows_threads(probe.stat(@pid)) }
  @has_threads = seen[@pid]
}

// Follows a relative again after a break. If it was running, that was at `last_seen`.
pub fn Relative.resume(self, edit tracker: Tracker, last_seen: MonotonicTime) -> FollowedRelative {
  link: Link = match @mark.map(mark => tracker.find(mark, last_seen)) {
    none => :known(@fate)
    some(:running(id)) => :followed(id)
    some(:gone(end)) => :known(:ended_in_break(end))
    some(:unsure(_)) => :known(:unknown)
  }

  FollowedRelative { pid: @pid, label: @label, link, has_threads: @has_threads }
}

// Returns what has become of it since, without going on following it.
pub fn Relative.after_break(self, edit tracker: Tracker, last_seen: MonotonicTime) -> Relative {
  followed = @resume(edit tracker, last_seen)
  relative = followed.current(tracker)
  release(edit tracker, followed)
  relative
}

pub fn Relative.after_restart(self) -> Relative {
  if @fate == :running { Relative { ..self, fate: :lost_in_restart, mark: none } } else { self }
}

// An orphan gets a new parent at once. The old one is of more interest, unless the new one has
// ended too. Even then, an end that may have followed the orphan's own doesn't hide one just before
// it.
pub fn parent_of_interest(
  take parent: Relative?,
  take former: Relative?,
  own: End,
  dying: Dying?,
) -> Relative? {
  if parent?.fate.end() is none { return former else parent }
  is_parent_first = parent?.fate is some(:ended(end)) and timing.ended_first(end, own, dying)
  is_former_recent = former?.fate.end() is some(end) and not timing.is_long_before(end, own)
  if is_former_recent and not is_parent_first { former } else { parent }
}

pub fn release(edit tracker: Tracker, relative: FollowedRelative?) {
  if relative?.link is some(:followed(id)) { tracker.forget(id) }
}

pub fn FollowedRelative.current(self, tracker: Tracker) -> Relative {
  fate: Fate = match @link {
    :followed(id) => if tracker.end_of(id) is some(end) { :ended(end) } else { :running }
    :known(settled) => settled
  }

  mark = if @link is :followed(id) and fate == :running { tracker.mark_of(id) } else { none }
  Relative { pid: @pid, label: @label, fate, mark, has_threads: @has_threads }
}
