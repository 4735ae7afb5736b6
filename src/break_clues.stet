// Weighs what happened during a break in the watch, when the watcher wasn't running.
import ./death { Death, Restart }
import ./oom_clues
import ./oom_ledger { Share }
import ./probe { Sample }
import ./standard
import ./timing { close_in_time }
import ./verdicts { Clue, Explanation, strong_against, strong_for, support }
import ./words

// A boot that comes this soon after the watcher stopped belongs to the same shutdown.
const longest_restart = 5m

// What nobody saw is only a hint.
pub fn as_hints(take clues: List<Clue>) -> List<Clue> {
  claim not standard.has_strong_clue(result)

  for edit clue in clues {
    if clue.weight == :strong_for { clue.weight = :weak_for }
  }

  clues
}

// Whether the evidence for an explanation could rest on something that happened during a break.
pub fn may_rest_on_break(death: Death, explanation: Explanation, share: Share?) -> Bool {
  claim result or (death.unseen is none and standard.was_watched(death, explanation, share))

  if death.unseen is not none { return true }
  limits = death.record.latest().limits
  match explanation {
    :out_of_memory => was_kill_missed(death, share) or swelled_in_breaks(death)
    // A forecast from the last sample would run through the break.
    :processor_limit | :descriptor_limit | :memory_limit if death.resumption is not none => true
    // A count that wasn't read may have been as low as 0.
    :processor_limit => was_rise_missed(death, sample => sample.counted_cpu?.micros() else 0)
    :descriptor_limit => was_rise_missed(death, sample => sample.descriptors)
    :memory_limit => (limits.address_space is not none
        and was_rise_missed(death, sample => sample.usage.address_space))
      or (limits.data_size is not none and was_rise_missed(death, sample => sample.usage.data_size))
    :lost_session => was_hangup_missed(death)
    :dying_parent | :machine_restart => false  // A parent's fate says whether its end was seen.
  }
}

fn was_kill_missed(death: Death, share: Share?) -> Bool {
  resumption = death.resumption else return false
  not (share is some(:granted(kill)) and resumption.oom_kills is some(missed) and kill > missed)
}

// It only looks like a victim because of how it grew during the breaks.
fn swelled_in_breaks(death: Death) -> Bool {
  samples = death.record.samples
  var growth = 0
  for at in 1..samples.size {
    if samples[at].follows_break {
      growth += max(samples[at].usage.memory - samples[at - 1].usage.memory, 0)
    }
  }

  oom_clues.looks_like_victim(death) and not oom_clues.looks_like_victim(death, growth)
}

// Its use may have risen during a break, and hasn't been seen to rise since.
fn was_rise_missed(death: Death, used: fn(Sample) -> Int?) -> Bool {
  samples = death.record.samples
  latest = used(death.record.latest())
  for at in 1..samples.size {
    if not samples[at].follows_break { continue }
    (some(earlier), some(later)) = (used(samples[at - 1]), used(samples[at])) else return true
    if earlier < later and not (latest is some(last) and later < last) { return true }
  }

  false
}

// Its terminal may have gone during a break that ended just before the death.
fn was_hangup_missed(death: Death) -> Bool {
  if death.resumption is not none and death.last_look.is_terminal_gone { return true }
  samples = death.record.samples
  for at in 1..samples.size {
    is_lost = samples[at - 1].stat.terminal is not none and samples[at].stat.terminal is none
    is_recent = death.end.noticed - samples[at - 1].at <= close_in_time
    if samples[at].follows_break and is_lost and is_recent { return true }
  }

  false
}

pub fn machine_restart(found: Restart?) -> Clue {
  claim (result.weight == :strong_for)
    == (found is some(restart) and standard.is_one_shutdown(restart))

  restart = found else return strong_against("the machine hasn't restarted")
  booted = "the machine booted at {words.date(restart.booted)}"
  stopped = restart.stopped else return strong_for("the watcher was cut off, and {booted}")

  // The kernel gives the time of a boot in whole seconds.
  delay = 1s * (restart.booted.seconds() - stopped.seconds())
  support(
    0s <= delay <= longest_restart,
    "the watcher stopped in good order at {words.date(stopped)}, and {booted}",
  )
}
