// The evidence that a process went down with its parent or its session.
import ./death { Death }
import ./proc_text { Terminal }
import ./relatives { Relative }
import ./standard
import ./timing { Sequence, Timing, close_in_time }
import ./tracker { End }
import ./verdicts { Clue, strong_against, strong_for, support, weak_against, weak_for }
import ./words

fn timing_of(relative: Relative, death: Death) -> Timing {
  match relative.fate {
    :running | :already_ended => :apart
    :unknown | :lost_in_restart => :unclear
    :ended(end) if death.unseen is none =>
      timing.seen(end, relative.has_threads, death.end, death.dying)
    :ended(end) | :ended_in_break(end) => timing.across_break(end, death.end)
  }
}

table sequence_text(sequence: Sequence) -> Str {
  :perhaps_first       => "at about the same time, perhaps first"
  :perhaps_while_dying => "when it may already have been dying"
  :while_dying         => "when it was already dying"
  :just_after          => "just after it, perhaps as a result"
}

fn timing_text(when: Timing, relative: End, own: End) -> Text {
  side = if relative.order < own.order { "before" } else { "after" }
  match when {
    :just_before => "just before it"
    :close(sequence) => sequence_text(sequence)
    :apart => "{words.seconds((own.noticed - relative.noticed).abs())} {side} it"
    :unclear | :unwatched => "{side} it, but it isn't clear how long {side}"
  }
}

fn status_text(end: End) -> Text { end.status?.describe() else "status not captured" }

fn describe(role: Str, relative: Relative, when: Timing, death: Death) -> Text {
  fate = match relative.fate {
    :running => "outlived it"
    :already_ended => "had ended before we could follow it"
    :unknown => "couldn't be followed"
    :lost_in_restart => "can't be traced across the restart"
    :ended(end) if death.unseen is none =>
      "ended {timing_text(when, end, death.end)} ({status_text(end)})"
    :ended(end) => "ended at {words.date(end.date)} ({status_text(end)})"
    :ended_in_break(end) => "ended while the watcher wasn't running ({status_text(end)})"
  }

  "its {role}, {relative.label}, {fate}"
}

pub fn parent(death: Death, is_session_lost: Bool) -> List<Clue> {
  claim standard.has_strong_clue(result)
    == (standard.lost_its_parent(death) and not is_session_lost)

  relative = death.parent else return [weak_against("it had no parent that we could see")]
  when = timing_of(relative, death)
  text = describe("parent", relative, when, death)
  is_signal_shared = is_killed_by_same_signal(relative, death)
  clue = match when {
    :apart => return [strong_against(text)]
    :unclear => weak_against(text)
    :close(_) | :unwatched => weak_for(text)
    :just_before if is_session_lost => weak_for("{text}, as the session was lost")
    :just_before => support(not is_signal_shared, text)
  }

  // Even if the timing is unclear, they may have ended close together.
  if is_signal_shared { [clue, weak_against("one sender may have signalled both")] } else { [clue] }
}

fn is_killed_by_same_signal(relative: Relative, death: Death) -> Bool {
  end = relative.fate.end() else return false
  (some(:killed(theirs, _)), some(:killed(own, _))) =
    (end.status, death.end.status) else return false
  theirs == own
}

// What became of its controlling terminal.
type TerminalFate =
  | never_seen
  | kept(Terminal)
  | just_closed(Terminal)
  | closed_sometime(Terminal)
  | just_lost(Terminal)
  | lost_near_break(Terminal)
  | outlived(Terminal)

fn terminal_fate(death: Death) -> TerminalFate {
  latest = death.record.latest().stat
  if latest.terminal is some(terminal) {
    if not death.last_look.is_terminal_gone { return :kept(terminal) }
    if death.end.noticed + death.last_look.delay - death.record.latest().at > close_in_time {
      return :closed_sometime(terminal)
    }

    return :just_closed(terminal)
  }

  // A process that starts a new session gives up its terminal on purpose.
  sample = death.record.samples.last_where(
    one => one.stat.terminal is not none and one.stat.session == latest.session
  ) else return :never_seen
  terminal = sample.stat.terminal else panic("that sample has a terminal")
  if death.end.noticed - sample.at <= close_in_time {
    :just_lost(terminal)
  } else if death.unseen is not none and death.end.earliest - sample.at <= close_in_time {
    :lost_near_break(terminal)
  } else {
    :outlived(terminal)
  }
}

fn terminal_clue(fate: TerminalFate, is_hangup: Bool) -> Clue {
  match fate {
    :never_seen => weak_against("it had no terminal")
    :kept(terminal) => weak_against("its terminal, {terminal.name()}, wasn't seen to close")
    // A terminal also closes because the program in it has died, but then there's no SIGHUP.
    :just_closed(terminal) =>
      support(is_hangup, "its terminal, {terminal.name()}, closed at about that time")
    :closed_sometime(terminal) =>
      weak_for("its terminal, {terminal.name()}, closed at some time after its last sample")
    :just_lost(terminal) => strong_for("it lost its terminal, {terminal.name()}, just before")
    :lost_near_break(terminal) =>
      weak_for("it lost its terminal, {terminal.name()}, just before its last sample")
    :outlived(terminal) =>
      weak_against("it had lived on after losing its terminal, {terminal.name()}")
  }
}

fn leader_clue(death: Death, leader: Relative, had_terminal: Bool) -> Clue {
  is_hangup = death.manner() == :hangup
  when = timing_of(leader, death)
  text = describe("session leader", leader, when, death)
  match when {
    // Without a terminal, the kernel sends no SIGHUP when a leader ends. A login manager may, but
    // so may a parent's death.
    :just_before => support(had_terminal or (is_hangup and death.parent?.pid != leader.pid), text)
    // A leader hangs up its terminal on the way out, so its jobs can finish dying before it does.
    :close(_) => support(had_terminal and is_hangup, text)
    :unwatched => weak_for(text)
    :apart | :unclear => weak_against(text)
  }
}

pub fn session(death: Death) -> List<Clue> {
  claim standard.has_strong_clue(result) == standard.lost_its_session(death)

  is_hangup = death.manner() == :hangup
  fate = terminal_fate(death)
  var clues: List<Clue> = [terminal_clue(fate, is_hangup)]
  if death.leader is some(leader) {
    had_terminal = fate is not :never_seen | :lost_near_break(_) | :outlived(_)
    clues.push(leader_clue(death, leader, had_terminal))
  }

  if is_hangup {
    clues.push(weak_for("a lost session sends SIGHUP, though anyone else can too"))
  } else if death.record.latest().usage.ignores_hangup {
    // It may still have chosen to exit, on finding that it couldn't use the terminal.
    clues.push(Clue {
      weight: if death.end.status is none { :strong_against } else { :weak_against },
      text: "it was ignoring SIGHUP",
    })
  }

  clues
}
