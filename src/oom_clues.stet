// The evidence that the kernel killed the process itself because memory had run out.
import ./death { Death, stale_after }
import ./oom_ledger { Badness, Share, Suspect, Victim }
import ./probe { Sample }
import ./proc_text { Pid }
import ./standard
import ./verdicts { Clue, strong_against, support, weak_against, weak_for }
import ./words

const likely_target: Badness = 100  // a tenth of the machine's memory
const least_growth = 16 << 20       // bytes

fn is_exempt(sample: Sample) -> Bool { sample.oom_adjustment == -1000 }

// If the machine's memory couldn't be read, only the adjustment counts.
fn badness(sample: Sample) -> Badness {
  machine = sample.machine.memory else return sample.oom_adjustment
  sample.usage.memory / machine.total.ceil_div(1000) + sample.oom_adjustment
}

// Returns none if the kernel wouldn't choose this process, or its kills couldn't be counted.
pub fn suspect(
  pid: Pid,
  latest: Sample,
  kills_outlived: Size,
  kills_after: Size?,
  has_sigkill: Bool,
) -> Suspect? {
  if is_exempt(latest) { return none }
  Suspect {
    pid,
    kills_before: try latest.machine.oom_kills,
    kills_after: try kills_after,
    role: :victim(Victim { kills_outlived, has_sigkill, badness: badness(latest) }),
  }
}

// A death whose status rules out a kill doesn't compete for one.
pub fn dead_suspect(death: Death) -> Suspect? {
  if not verdicts.fits(:out_of_memory, death.end.status) { return none }
  suspect(
    death.pid,
    death.record.latest(),
    death.kills_outlived,
    death.kills_after(),
    death.manner() == :sigkill,
  )
}

fn has_swollen(death: Death, ignored_growth: Int = 0) -> Bool {
  first = death.record.oldest().usage.memory
  death.record.latest().usage.memory - first - ignored_growth >= max(first / 4, least_growth)
}

fn is_machine_short(sample: Sample) -> Bool {
  sample.machine.memory is some(memory) and memory.available < memory.total / 10
}

// The count doesn't say who was killed, so the process has to look like a victim too.
pub fn looks_like_victim(death: Death, ignored_growth: Int = 0) -> Bool {
  is_target = badness(death.record.latest()) >= likely_target
  is_swollen = has_swollen(death, ignored_growth)
  if death.manner() == :sigkill { return is_target or is_swollen }
  is_target and (is_swollen or is_machine_short(death.record.latest()))
}

fn kill_clue(death: Death, share: Share?) -> Clue {
  counted = "the machine counted a kill at that time"
  is_dated = death.counted_by() - death.record.latest().machine.read_at <= stale_after
  match share {
    some(:granted(kill)) if not is_dated => weak_for(
      "the machine counted a kill, but perhaps not at that time (number {kill} since boot)"
    )
    some(:granted(kill)) =>
      support(looks_like_victim(death), "{counted} (number {kill} since boot)")
    some(:contested(rival)) => weak_for("{counted}, but its victim may have been pid {rival}")
    some(:unproven) => weak_for("the machine counted a kill meanwhile")
    some(:outlived) =>
      weak_against("the machine counted a kill while it couldn't be read, but it ran on afterward")
    some(:all_used) => strong_against("{counted}, but it's been put down to another death")
    some(:no_kill) => strong_against("the machine counted no kill at that time")
    none if is_exempt(death.record.latest()) =>
      strong_against("it was exempt (oom_score_adj -1000)")
    none if death.unseen?.restart is not none =>
      weak_against("the machine's count of kills began again when it restarted")
    none if verdicts.fits(:out_of_memory, death.end.status) =>
      weak_against("the machine's count of kills couldn't be read")
    none => strong_against("such a kill is always by SIGKILL")
  }
}

fn memory_clues(death: Death) -> List<Clue> {
  (oldest, latest) = (death.record.oldest(), death.record.latest())
  var held = "it held {words.size(latest.usage.memory)}"
  if latest.machine.memory is some(memory) {
    held.add(" of the machine's {words.size(memory.total)}")
  }

  if latest.oom_adjustment != 0 { held.add(", with oom_score_adj {latest.oom_adjustment}") }

  var clues: List<Clue> = [
    if badness(latest) >= likely_target { weak_for(held) } else { weak_against(held) },
  ]
  if has_swollen(death) {
    clues.push(
      weak_for(
        "it had grown from {words.size(oldest.usage.memory)} in {words.seconds(latest.at - oldest.at)}"
      )
    )
  }

  clues
}

pub fn machine_clues(death: Death) -> List<Clue> {
  if not is_machine_short(death.record.latest()) { return [] }
  [weak_for("less than a tenth of the machine's memory was free")]
}

// `share` is none if the death wasn't a suspect.
pub fn out_of_memory(death: Death, share: Share?) -> List<Clue> {
  claim standard.has_strong_clue(result)
    == (share is some(:granted(_))
      and standard.looks_like_victim(death)
      and standard.has_close_counts(death))

  [kill_clue(death, share)] + memory_clues(death) + machine_clues(death)
}
