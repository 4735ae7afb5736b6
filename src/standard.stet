// The standard of evidence that NOTES.md sets, for claims to hold the clues to. It shares no number
// and no helper with the code that it judges, so that one slip can't change both.
import ./death { Death }
import ./probe { Sample }
import ./verdicts { Clue }

pub spec fn has_strong_clue(clues: [Clue]) -> Bool {
  any clue in clues { clue.weight == :strong_for }
}

spec fn first(death: Death) -> Sample { death.record.samples[0] }
pub spec fn last(death: Death) -> Sample { death.record.samples[death.record.samples.size - 1] }

pub spec fn is_fresh(death: Death) -> Bool { death.end.noticed - last(death).at <= 30s }

// It held a tenth of the machine's memory, where each point of oom_score_adj counts as a
// thousandth.
spec fn is_large(sample: Sample) -> Bool {
  memory = sample.machine.memory else return sample.oom_adjustment >= 100
  sample.usage.memory / memory.total.ceil_div(1000) + sample.oom_adjustment >= 100
}

pub spec fn looks_like_victim(death: Death) -> Bool {
  growth = last(death).usage.memory - first(death).usage.memory
  has_swollen = growth >= first(death).usage.memory / 4 and growth >= 16 * 1024 * 1024
  is_short = last(death).machine.memory is some(memory) and memory.available < memory.total / 10
  if death.end.status is some(:killed(9, _)) {
    is_large(last(death)) or has_swollen
  } else {
    is_large(last(death)) and (has_swollen or is_short)
  }
}

// The kill came after the last sample, and by the time of the death, and the process didn't run on.
pub spec fn is_timely(death: Death, kill: Int) -> Bool {
  last(death).machine.oom_kills is some(before)
    and death.oom_kills is some(after)
    and before < kill <= after
    and kill > death.kills_outlived
}

// The microseconds from its last sample until it died, was seen dying, or the watcher had stalled
// for a second.
spec fn time_at_work(death: Death) -> Int {
  since = last(death).at
  until_end =
    min((death.end.noticed - since).micros(), (death.end.earliest - since).micros() + 1_000_000)
  dying = death.dying_since else return max(until_end, 0)
  max(min(until_end, (dying - since).micros()), 0)
}

// Use had risen during the record, and twice its latest pace would take it to the goal.
spec fn was_on_course(death: Death, goal: Int, used: fn(Sample) -> Int?) -> Bool {
  (some(at_first), some(at_last)) = (used(first(death)), used(last(death))) else return false
  if at_last <= at_first { return false }
  previous = death.record.samples[death.record.samples.size - 2]
  span = (last(death).at - previous.at).micros()
  if span > 0 and used(previous) is some(before) and before < at_last {
    at_last + 2 * (at_last - before) * time_at_work(death) / span >= goal
  } else {
    at_last >= goal
  }
}

spec fn climbed_to(death: Death, limit: u64?, used: fn(Sample) -> Int?) -> Bool {
  limit is some(allowed) and was_on_course(death, (Int(allowed) * 99).ceil_div(100), used)
}

pub spec fn ran_out_of_descriptors(death: Death) -> Bool {
  climbed_to(death, last(death).limits.descriptors, sample => sample.descriptors)
}

pub spec fn ran_out_of_memory_allowed(death: Death) -> Bool {
  climbed_to(death, last(death).limits.address_space, sample => sample.usage.address_space)
    or climbed_to(death, last(death).limits.data_size, sample => sample.usage.data_size)
}

pub spec fn ran_out_of_processor_time(death: Death) -> Bool {
  sample = last(death)
  is_hard = sample.usage.survives_sigxcpu or death.end.status is some(:killed(9, _))
  limit = (if is_hard { sample.limits.hard_cpu_seconds } else { sample.limits.cpu_seconds })
    else return false
  goal = Int(limit) * 1_000_000 - 40_000
  was_on_course(death, goal, one => one.stat.cpu.micros())
    and sample.stat.cpu.micros() + sample.stat.threads * time_at_work(death) >= goal
}
