// The standard of evidence that NOTES.md sets, for claims to hold the clues to. It shares no number
// and no helper with the code that it judges, so that one slip can't change both.
import ./death { Death, Restart }
import ./oom_ledger { Share }
import ./probe { Sample }
import ./relatives { Relative }
import ./verdicts { Clue, Explanation }

pub spec fn has_strong_clue(clues: [Clue]) -> Bool {
  any clue in clues { clue.weight == :strong_for }
}

spec fn first(death: Death) -> Sample { death.record.samples[0] }
pub spec fn last(death: Death) -> Sample { death.record.samples[death.record.samples.size - 1] }

pub spec fn is_fresh(death: Death) -> Bool { death.end.noticed - last(death).at <= 30s }

// It held a tenth of the machine's memory, where each point of oom_score_adj counts as a
// thousandth.
spec fn is_large(sample: Sample) -> Bool {
  memory = sample.machine.memory else return sample.oom_adjustment >= 100
  sample.usage.memory / memory.total.ceil_div(1000) + sample.oom_adjustment >= 100
}

pub spec fn looks_like_victim(death: Death) -> Bool {
  growth = last(death).usage.memory - first(death).usage.memory
  has_swollen = growth >= first(death).usage.memory / 4 and growth >= 16 * 1024 * 1024
  is_short = last(death).machine.memory is some(memory) and memory.available < memory.total / 10
  if death.end.status is some(:killed(9, _)) {
    is_large(last(death)) or has_swollen
  } else {
    is_large(last(death)) and (has_swollen or is_short)
  }
}

// The count after the death. That of a process that was seen dying is the one from that time.
spec fn last_count(death: Death) -> Size? {
  match death.dying {
    some(dying) => dying.oom_kills
    none => death.last_look.oom_kills
  }
}

// The kill came after the last sample, and by the time of the death, and the process didn't run on.
pub spec fn is_timely(death: Death, kill: Int) -> Bool {
  last(death).machine.oom_kills is some(before)
    and last_count(death) is some(after)
    and before < kill <= after
    and kill > death.kills_outlived
}

// When the count after the death had been read. That of a dying process is read before its end.
spec fn last_count_read(death: Death) -> MonotonicTime {
  if death.dying is not none {
    death.end.noticed
  } else {
    death.end.noticed + death.last_look.delay
  }
}

// The counts on either side of the death were both read within 30 seconds.
pub spec fn has_close_counts(death: Death) -> Bool {
  last_count_read(death) - last(death).machine.read_at <= 30s
}

pub spec fn is_script(death: Death) -> Bool { death.end.status is some(:exited(137)) }

// The sample's count was read in its last 3 seconds, and didn't yet have this kill.
pub spec fn recently_lacked(death: Death, sample: Sample, kill: Int) -> Bool {
  death.end.noticed - sample.machine.read_at <= 3s
    and sample.machine.oom_kills is some(count)
    and count < kill
}

// One run of the watcher took both these samples, and all those between.
pub spec fn is_unbroken(samples: [Sample], from: Int, to: Int) -> Bool {
  every at in 0..samples.size {
    if from < at <= to { not samples[at].follows_break }
  }
}

spec fn has_counted(count: Size?, kill: Int) -> Bool { count is some(kills) and kill <= kills }

// The watcher was running when this kill was counted, in the script's last 3 seconds.
pub spec fn came_just_before(death: Death, kill: Int) -> Bool {
  samples = death.record.samples
  came_between_samples = any from in 0..samples.size {
    recently_lacked(death, samples[from], kill) and any to in from..samples.size {
      has_counted(samples[to].machine.oom_kills, kill) and is_unbroken(samples, from, to)
    }
  }

  is_new_at_end = match death.resumption {
    some(resumed) => death.end.noticed - last(death).at <= 3s
      and resumed.oom_kills is some(missed)
      and missed < kill
    none => any from in 0..samples.size {
      recently_lacked(death, samples[from], kill) and is_unbroken(samples, from, samples.size - 1)
    }
  }

  is_prompt = last_count_read(death) - death.end.earliest <= 1s
  death.unseen is none
    and (came_between_samples
      or (is_new_at_end and is_prompt and has_counted(last_count(death), kill)))
}

// The microseconds from its last sample until it died, was seen dying, or the watcher had stalled
// for a second.
spec fn time_at_work(death: Death) -> Int {
  since = last(death).at
  until_end =
    min((death.end.noticed - since).micros(), (death.end.earliest - since).micros() + 1_000_000)
  dying = death.dying else return max(until_end, 0)
  max(min(until_end, (dying.seen_at - since).micros()), 0)
}

// Twice its latest pace would add what's needed in this many microseconds, and in at most twice the
// time between its last two samples.
spec fn was_on_course(death: Death, needed: Int, time: Int, used: fn(Sample) -> Int?) -> Bool {
  at_last = used(last(death)) else return needed <= 0
  if death.record.samples.size < 2 { return needed <= 0 }
  previous = death.record.samples[death.record.samples.size - 2]
  span = (last(death).at - previous.at).micros()
  if span > 0 and used(previous) is some(before) and before < at_last {
    2 * (at_last - before) * min(time, 2 * span) / span >= needed
  } else {
    needed <= 0
  }
}

spec fn climbed_to(death: Death, limit: u64?, used: fn(Sample) -> Size?) -> Bool {
  // The forecast adds at most four times the latest rise, which is no more than what was in use.
  claim if result {
    limit is some(allowed) and used(last(death)) is some(seen) and seen * 6 >= Int(allowed)
  }

  limit is some(allowed)
    and used(first(death)) is some(at_first)
    and used(last(death)) is some(at_last)
    and at_first < at_last
    and was_on_course(
      death,
      (Int(allowed) * 99).ceil_div(100) - at_last,
      time_at_work(death),
      one => used(one),
    )
}

pub spec fn ran_out_of_descriptors(death: Death) -> Bool {
  climbed_to(death, last(death).limits.descriptors, sample => sample.descriptors)
}

pub spec fn ran_out_of_memory_allowed(death: Death) -> Bool {
  climbed_to(death, last(death).limits.address_space, sample => sample.usage.address_space)
    or climbed_to(death, last(death).limits.data_size, sample => sample.usage.data_size)
}

// With all its threads at work, the kernel's count could have come this close to the limit, in
// microseconds. One that wasn't read could have been anything.
pub spec fn may_have_counted_to(death: Death, limit: u64?, margin: Int) -> Bool {
  seconds = limit else return false
  counted = last(death).counted_cpu else return true
  age = max((death.end.noticed - last(death).at).micros(), 0)
  counted.micros() + last(death).stat.threads * age + margin >= Int(seconds) * 1_000_000
}

pub spec fn fatal_cpu_limit(death: Death) -> u64? {
  sample = last(death)
  has_soft_limit_moved = first(death).limits.cpu_seconds is some(earlier)
    and sample.limits.cpu_seconds is some(later)
    and earlier < later
  is_hard =
    sample.usage.survives_sigxcpu or has_soft_limit_moved or death.end.status is some(:killed(9, _))
  if is_hard { sample.limits.hard_cpu_seconds } else { sample.limits.cpu_seconds }
}

// A sample in the last second of the record showed that the kernel's count had risen.
pub spec fn was_still_working(death: Death) -> Bool {
  samples = death.record.samples
  any at in 1..samples.size {
    last(death).at - samples[at].at <= 1s
      and samples[at - 1].counted_cpu is some(earlier)
      and samples[at].counted_cpu is some(later)
      and earlier < later
  }
}

// From this count, it would come within 0.04 s of the limit in this many microseconds.
pub spec fn would_count_to(death: Death, limit: u64, counted: Duration, time: Int) -> Bool {
  needed = Int(limit) * 1_000_000 - 40_000 - counted.micros()
  was_on_course(death, needed, time, one => one.counted_cpu?.micros())
    and last(death).stat.threads * time >= needed
}

pub spec fn ran_out_of_processor_time(death: Death) -> Bool {
  (some(limit), some(counted)) = (fatal_cpu_limit(death), last(death).counted_cpu) else return false
  was_still_working(death)
    and would_count_to(death, limit, counted, time_at_work(death))
    and if death.late_count is some(late) {
      time_left = max(time_at_work(death) - late.since_sample.micros(), 0)
      would_count_to(death, limit, late.counted_cpu, time_left)
    }
}

// The relative ended at most 3 seconds before it, however late either end was noticed.
spec fn ended_just_before(relative: Relative?, death: Death) -> Bool {
  relative?.fate is some(:ended(end))
    and death.unseen is none
    and end.order < death.end.order
    and death.end.noticed - end.earliest <= 3s
    and death.end.earliest - end.noticed <= 3s
}

spec fn ended_just_after(relative: Relative?, death: Death) -> Bool {
  relative?.fate is some(:ended(end))
    and death.unseen is none
    and end.order >= death.end.order
    and end.noticed - death.end.earliest <= 3s
    and end.earliest - death.end.noticed <= 3s
}

// It's known to have ended before the process did, and before that was seen dying.
pub spec fn is_seen_to_end_first(relative: Relative?, death: Death) -> Bool {
  relative?.fate is some(:ended(end))
    and end.order < death.end.order
    and if death.dying is some(dying) { end.noticed < dying.seen_at }
}

spec fn went_first(relative: Relative?, death: Death) -> Bool {
  ended_just_before(relative, death) and is_seen_to_end_first(relative, death)
}

// It has ended, and isn't known to have done so over 3 seconds before the process.
pub spec fn may_have_just_ended(relative: Relative, death: Death) -> Bool {
  relative.fate is :ended(end) | :ended_in_break(end) and death.end.earliest - end.noticed <= 3s
}

// The captured statuses show that one signal killed both it and its parent.
pub spec fn died_like_its_parent(death: Death) -> Bool {
  death.end.status is some(:killed(signal, _))
    and death.parent?.fate is some(:ended(end) | :ended_in_break(end))
    and end.status is some(:killed(parents_signal, _))
    and parents_signal == signal
}

pub spec fn lost_its_parent(death: Death) -> Bool {
  went_first(death.parent, death) and not died_like_its_parent(death)
}

spec fn just_lost_its_terminal(death: Death) -> Bool {
  last(death).stat.terminal is none
    and death.record.samples.last_where(
      sample => sample.stat.terminal is not none and sample.stat.session == last(death).stat.session
    ) is some(attached)
    and death.end.noticed - attached.at <= 3s
}

pub spec fn lost_its_session(death: Death) -> Bool {
  has_terminal = last(death).stat.terminal is not none
  is_leader_first = went_first(death.leader, death)
  if just_lost_its_terminal(death) or (has_terminal and is_leader_first) { return true }
  if death.end.status is not some(:killed(1, _)) { return false }

  has_just_closed = death.last_look.is_terminal_gone
    and death.end.noticed + death.last_look.delay - last(death).at <= 3s
  is_leader_close = ended_just_before(death.leader, death) or ended_just_after(death.leader, death)
  (has_terminal and (has_just_closed or is_leader_close))
    or (is_leader_first and death.leader?.pid != death.parent?.pid)
}

// The machine restarted under the watcher, or from 0 to 5 minutes after it stopped, in whole
// seconds.
pub spec fn is_one_shutdown(restart: Restart) -> Bool {
  stopped = restart.stopped else return true
  0 <= restart.booted.micros().floor_div(1_000_000) - stopped.micros().floor_div(1_000_000) <= 300
}

pub spec fn went_down_with_machine(death: Death) -> Bool {
  death.unseen?.restart is some(restart) and is_one_shutdown(restart)
}

// With no sample since a break, a limit can't be the cause, and a kill has to be from after it.
pub spec fn was_watched(death: Death, explanation: Explanation, share: Share?) -> Bool {
  resumed = death.resumption else return true
  match explanation {
    :processor_limit | :memory_limit | :descriptor_limit => false
    :out_of_memory =>
      share is some(:granted(kill)) and resumed.oom_kills is some(missed) and missed < kill
    :lost_session | :dying_parent | :machine_restart => true
  }
}

// What it takes for circumstantial evidence to name a cause. An out-of-memory kill also takes a
// kill from the ledger.
pub spec fn is_met(death: Death, explanation: Explanation) -> Bool {
  match explanation {
    :out_of_memory => is_fresh(death) and has_close_counts(death) and looks_like_victim(death)
    :processor_limit => is_fresh(death) and ran_out_of_processor_time(death)
    :memory_limit => is_fresh(death) and ran_out_of_memory_allowed(death)
    :descriptor_limit => is_fresh(death) and ran_out_of_descriptors(death)
    :lost_session => is_fresh(death) and lost_its_session(death)
    :dying_parent => lost_its_parent(death)
    :machine_restart => went_down_with_machine(death)
  }
}
