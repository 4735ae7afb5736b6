// The standard of evidence that NOTES.md sets, for claims to hold the clues to. It shares no number
// and no helper with the code that it judges, so that one slip can't change both.
import ./death { Death }
import ./probe { Sample }
import ./verdicts { Clue }

pub spec fn has_strong_clue(clues: [Clue]) -> Bool {
  any clue in clues { clue.weight == :strong_for }
}

spec fn first(death: Death) -> Sample { death.record.samples[0] }
pub spec fn last(death: Death) -> Sample { death.record.samples[death.record.samples.size - 1] }

pub spec fn is_fresh(death: Death) -> Bool { death.end.noticed - last(death).at <= 30s }

// It held a tenth of the machine's memory, where each point of oom_score_adj counts as a
// thousandth.
spec fn is_large(sample: Sample) -> Bool {
  memory = sample.machine.memory else return sample.oom_adjustment >= 100
  sample.usage.memory / memory.total.ceil_div(1000) + sample.oom_adjustment >= 100
}

pub spec fn looks_like_victim(death: Death) -> Bool {
  growth = last(death).usage.memory - first(death).usage.memory
  has_swollen = growth >= first(death).usage.memory / 4 and growth >= 16 * 1024 * 1024
  is_short = last(death).machine.memory is some(memory) and memory.available < memory.total / 10
  if death.end.status is some(:killed(9, _)) {
    is_large(last(death)) or has_swollen
  } else {
    is_large(last(death)) and (has_swollen or is_short)
  }
}

// The kill came after the last sample, and by the time of the death, and the process didn't run on.
pub spec fn is_timely(death: Death, kill: Int) -> Bool {
  last(death).machine.oom_kills is some(before)
    and death.oom_kills is some(after)
    and before < kill <= after
    and kill > death.kills_outlived
}
