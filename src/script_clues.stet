// The evidence that a script exited with 137 because the kernel had killed its command for memory.
// The script outlives that kill, and its own memory says nothing about it.
import ./death { Death }
import ./oom_clues
import ./oom_ledger { Share, Suspect }
import ./standard
import ./tracker { longest_delay }
import ./verdicts { Clue, strong_against, strong_for, weak_against, weak_for }

// A command takes a while to die, and its script may tidy up afterward.
pub const time_to_exit = 3s

// Whether a kill that was first seen this long ago is too old to explain a later exit.
pub fn is_old_kill(age: Duration) -> Bool { age >= time_to_exit }

// Follows the machine's count of kills through readings that are given to it in order.
type Rise {
  start: Size? = none,         // the first count since the latest break
  span: (Size, Size)? = none,  // the latest rise that had no break in it
}

fn Rise.note(edit self, kills: Size?, follows_break: Bool) {
  if follows_break or @start is none { @start = kills }
  if @start is some(start) and kills is some(count) and start < count { @span = (start, count) }
}

// Returns none unless the watcher saw a kill counted in the script's last 3 seconds.
pub fn suspect(death: Death) -> Suspect? {
  claim if result is some(found) {
    every kill: Int {
      if found.kills_before < kill <= found.kills_after { standard.came_just_before(death, kill) }
    }
  }

  if death.unseen is not none { return none }

  samples = death.record.samples
  var rise = Rise {}
  for at, sample in samples {
    invariant if rise.start is some(start) {
      any from in 0..at {
        standard.recently_lacked(death, samples[from], start + 1)
          and standard.is_unbroken(samples, from, at - 1)
      }
    }

    // So every kill in the latest rise came while it was watched, in its last 3 seconds.
    invariant if rise.span is some((start, count)) {
      every kill: Int {
        if start < kill <= count { standard.came_just_before(death, kill) }
      }
    }

    is_recent = death.end.noticed - sample.machine.read_at <= time_to_exit
    rise.note(if is_recent { sample.machine.oom_kills } else { none }, sample.follows_break)
  }

  // A watcher that was held up may have counted a kill that came after the end.
  is_prompt = death.counted_by() - death.end.earliest <= longest_delay
  if is_prompt and death.sample_age() <= time_to_exit {
    if death.resumption is some(resumed) { rise.note(resumed.oom_kills, follows_break: true) }
    rise.note(death.kills_after(), follows_break: false)
  }

  (kills_before, kills_after) = try rise.span
  Suspect { pid: death.pid, kills_before, kills_after, role: :script }
}

// `share` is none if the script wasn't a suspect.
pub fn out_of_memory(death: Death, share: Share?) -> List<Clue> {
  claim standard.has_strong_clue(result) == (share is some(:granted(_)))

  [kill_clue(death, share)] + oom_clues.machine_clues(death)
}

fn kill_clue(death: Death, share: Share?) -> Clue {
  counted = "the machine counted a kill in its last 3 seconds"
  match share {
    some(:granted(kill)) => strong_for("{counted} (number {kill} since boot)")
    some(:contested(rival)) => weak_for("{counted}, but that may explain the end of pid {rival}")
    some(:all_used) =>
      weak_for("{counted}, but it's been put down to another death, perhaps its command's")
    none | some(:no_kill | :outlived | :unproven) => undated_clue(death)
  }
}

// No kill is known to be from the script's last 3 seconds, but one may be.
fn undated_clue(death: Death) -> Clue {
  old_kills =
    max(death.last_look.old_kills, death.record.kills_by(death.end.earliest - time_to_exit))
  if (death.kills_after() else death.record.kills_by(death.end.noticed)) > old_kills {
    weak_for("the machine counted a kill, but it wasn't seen to come in its last 3 seconds")
  } else if death.kills_after() is none {
    weak_against("the machine's count of kills couldn't be read")
  } else {
    strong_against("the machine counted no kill in its last 3 seconds")
  }
}
