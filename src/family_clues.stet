// The evidence that a process went down with its parent or its session.
import ./death { Death, longest_delay }
import ./proc_text { Terminal }
import ./relatives { Relative }
import ./standard
import ./tracker { End }
import ./verdicts { Clue, strong_against, strong_for, support, weak_against, weak_for }
import ./words

// Two ends that are this close may be connected. It allows for a short, orderly shutdown.
pub const close_in_time = 3s

// How long the rest of a relative's threads may take to end, once one of them has.
const threads_lag = 1s

// When a relative ended, compared with the dead process. If it may have ended after the process was
// seen dying, that counts as `while_dying`. `unwatched` means that they may have ended close
// together, but the watcher wasn't running for one of the ends.
type Timing = just_before | while_dying | just_after | apart | unclear | unwatched

fn timing(relative: End, own: End) -> Timing {
  is_before = relative.order < own.order
  (first, second) = if is_before { (relative, own) } else { (own, relative) }
  if second.earliest - first.noticed > close_in_time { return :apart }
  if second.noticed - first.earliest > close_in_time { return :unclear }
  if is_before { :just_before } else { :just_after }
}

fn rough_timing(relative: End, own: End) -> Timing {
  if own.earliest - relative.noticed > close_in_time { :apart } else { :unwatched }
}

// A child is signalled as the thread that started it ends, but the kernel only reports the end of
// the last thread. So a relative that's seen to end just after this time may have begun to before
// it.
fn may_have_led(relative: Relative, end: End, time: MonotonicTime) -> Bool {
  was_held_up = end.noticed - end.earliest > longest_delay
  relative.has_threads
    and (if was_held_up { end.earliest } else { end.noticed }) - time <= threads_lag
}

fn status_text(end: End) -> Text { end.status?.describe() else "status not captured" }

// Returns when the relative ended, and a sentence that says so.
fn tell(role: Str, relative: Relative, death: Death) -> (Timing, Text) {
  own = death.end
  who = "its {role}, {relative.label},"
  match relative.fate {
    :running => (:apart, "{who} outlived it")
    :already_ended => (:apart, "{who} had ended before we could follow it")
    :unknown => (:unclear, "{who} couldn't be followed")
    :lost_in_restart => (:unclear, "{who} can't be traced across the restart")
    :ended_in_break(end) =>
      (rough_timing(end, own), "{who} ended while the watcher wasn't running ({status_text(end)})")
    :ended(end) if death.unseen is not none =>
      (rough_timing(end, own), "{who} ended at {words.date(end.date)} ({status_text(end)})")
    :ended(end) => {
      var order = timing(end, own)
      if order == :just_before and death.dying?.seen_at is some(since) and since <= end.noticed {
        order = :while_dying
      }

      side = if end.order < own.order { "before" } else { "after" }
      same_time = "at about the same time, perhaps first"
      when = match order {
        :just_before => "just before it"
        :just_after if may_have_led(relative, end, own.noticed) => same_time
        :while_dying
          if death.dying?.seen_at is some(since) and may_have_led(relative, end, since) => same_time
        :while_dying if death.dying?.seen_at is some(since) and since <= end.earliest =>
          "when it was already dying"
        :while_dying => "when it may already have been dying"
        :just_after => "just after it, perhaps as a result"
        :apart => "{words.seconds((own.noticed - end.noticed).abs())} {side} it"
        :unclear | :unwatched => "{side} it, but it isn't clear how long {side}"
      }

      (order, "{who} ended {when} ({status_text(end)})")
    }
  }
}

pub fn parent(death: Death, is_session_lost: Bool) -> List<Clue> {
  claim standard.has_strong_clue(result)
    == (standard.lost_its_parent(death) and not is_session_lost)

  relative = death.parent else return [weak_against("it had no parent that we could see")]
  (order, text) = tell("parent", relative, death)
  is_signal_shared = is_killed_by_same_signal(relative, death)
  clue = match order {
    :apart => return [strong_against(text)]
    :unclear => weak_against(text)
    :while_dying | :just_after | :unwatched => weak_for(text)
    :just_before if is_session_lost => weak_for("{text}, as the session was lost")
    :just_before => support(not is_signal_shared, text)
  }

  // Even if the timing is unclear, they may have ended close together.
  if is_signal_shared { [clue, weak_against("one sender may have signalled both")] } else { [clue] }
}

fn is_killed_by_same_signal(relative: Relative, death: Death) -> Bool {
  end = relative.fate.end() else return false
  (some(:killed(theirs, _)), some(:killed(own, _))) =
    (end.status, death.end.status) else return false
  theirs == own
}

// What became of its controlling terminal.
type TerminalFate =
  | never_seen
  | kept(Terminal)
  | just_closed(Terminal)
  | closed_sometime(Terminal)
  | just_lost(Terminal)
  | lost_near_break(Terminal)
  | outlived(Terminal)

fn terminal_fate(death: Death) -> TerminalFate {
  latest = death.record.latest().stat
  if latest.terminal is some(terminal) {
    if not death.last_look.is_terminal_gone { return :kept(terminal) }
    if death.end.noticed + death.last_look.delay - death.record.latest().at > close_in_time {
      return :closed_sometime(terminal)
    }

    return :just_closed(terminal)
  }

  // A process that starts a new session gives up its terminal on purpose.
  sample = death.record.samples.last_where(
    one => one.stat.terminal is not none and one.stat.session == latest.session
  ) else return :never_seen
  terminal = sample.stat.terminal else panic("that sample has a terminal")
  if death.end.noticed - sample.at <= close_in_time {
    :just_lost(terminal)
  } else if death.unseen is not none and death.end.earliest - sample.at <= close_in_time {
    :lost_near_break(terminal)
  } else {
    :outlived(terminal)
  }
}

fn terminal_clue(fate: TerminalFate, is_hangup: Bool) -> Clue {
  match fate {
    :never_seen => weak_against("it had no terminal")
    :kept(terminal) => weak_against("its terminal, {terminal.name()}, wasn't seen to close")
    // A terminal also closes because the program in it has died, but then there's no SIGHUP.
    :just_closed(terminal) =>
      support(is_hangup, "its terminal, {terminal.name()}, closed at about that time")
    :closed_sometime(terminal) =>
      weak_for("its terminal, {terminal.name()}, closed at some time after its last sample")
    :just_lost(terminal) => strong_for("it lost its terminal, {terminal.name()}, just before")
    :lost_near_break(terminal) =>
      weak_for("it lost its terminal, {terminal.name()}, just before its last sample")
    :outlived(terminal) =>
      weak_against("it had lived on after losing its terminal, {terminal.name()}")
  }
}

fn leader_clue(death: Death, leader: Relative, had_terminal: Bool) -> Clue {
  is_hangup = death.manner() == :hangup
  (order, text) = tell("session leader", leader, death)
  match order {
    // Without a terminal, the kernel sends no SIGHUP when a leader ends. A login manager may, but
    // so may a parent's death.
    :just_before => support(had_terminal or (is_hangup and death.parent?.pid != leader.pid), text)
    // A leader hangs up its terminal on the way out, so its jobs can finish dying before it does.
    :while_dying | :just_after => support(had_terminal and is_hangup, text)
    :unwatched => weak_for(text)
    :apart | :unclear => weak_against(text)
  }
}

pub fn session(death: Death) -> List<Clue> {
  claim standard.has_strong_clue(result) == standard.lost_its_session(death)

  is_hangup = death.manner() == :hangup
  fate = terminal_fate(death)
  var clues: List<Clue> = [terminal_clue(fate, is_hangup)]
  if death.leader is some(leader) {
    had_terminal = fate is not :never_seen | :lost_near_break(_) | :outlived(_)
    clues.push(leader_clue(death, leader, had_terminal))
  }

  if is_hangup {
    clues.push(weak_for("a lost session sends SIGHUP, though anyone else can too"))
  } else if death.record.latest().usage.ignores_hangup {
    // It may still have chosen to exit, on finding that it couldn't use the terminal.
    clues.push(Clue {
      weight: if death.end.status is none { :strong_against } else { :weak_against },
      text: "it was ignoring SIGHUP",
    })
  }

  clues
}
