// Weighs what happened while the watcher wasn't running.
import ./death { Restart }
import ./standard
import ./verdicts { Clue, strong_against, strong_for, support }
import ./words

// A boot that comes this soon after the watcher stopped belongs to the same shutdown.
const longest_restart = 5m

// What nobody saw is only a hint.
pub fn as_hints(take clues: List<Clue>) -> List<Clue> {
  claim not standard.has_strong_clue(result)

  for edit clue in clues {
    if clue.weight == :strong_for { clue.weight = :weak_for }
  }

  clues
}

pub fn machine_restart(found: Restart?) -> Clue {
  restart = found else return strong_against("the machine hasn't restarted")
  booted = "the machine booted at {words.date(restart.booted)}"
  stopped = restart.stopped else return strong_for("the watcher was cut off, and {booted}")

  // The kernel gives the time of a boot in whole seconds.
  delay = restart.booted - stopped.round_down(1s)
  support(
    0s <= delay <= longest_restart,
    "the watcher stopped in good order at {words.date(stopped)}, and {booted}",
  )
}
