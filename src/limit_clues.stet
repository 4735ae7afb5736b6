// The evidence that a process ran into one of its resource limits.
import ./death { Death }
import ./probe { Sample }
import ./verdicts { Clue, strong_against, strong_for, weak_against, weak_for }
import ./words

// Using this share of a limit is a hint.
const near_share = 0.9

// Using this share of a limit on memory or descriptors counts as reaching it, since the call that
// fails is one that asks for more. Processor time is used a tick at a time, and has no such margin.
const reached_share = 0.99

// Two ticks of the clock that measures processor time, and as much again for the kernel to act.
const cpu_slack_seconds = 0.04

// The kernel's own count of processor time may differ from /proc's by this share. That keeps the
// limit from being dismissed, but is no evidence for it.
const cpu_drift_share = 0.01

// How much more it may have used after its last sample, going at up to twice its latest pace.
fn unseen_growth(death: Death, used: fn(Sample) -> F64?) -> F64? {
  (previous, latest) = (try death.record.previous(), death.record.latest())
  span = (latest.at - previous.at).float_seconds()
  if span <= 0.0 { return none }
  pace = ((try used(latest)) - (try used(previous))) / span
  2.0 * max(pace, 0.0) * death.working_time().float_seconds()
}

fn has_grown(death: Death, used: fn(Sample) -> F64?) -> Bool {
  used(death.record.oldest()) is some(first)
    and used(death.record.latest()) is some(last)
    and last > first
}

// The soft limit sends SIGXCPU, which a process can survive, and the hard one sends SIGKILL.
fn fatal_cpu_limit(death: Death) -> u64? {
  latest = death.record.latest()
  if latest.usage.survives_sigxcpu or death.manner() == :sigkill {
    return latest.limits.hard_cpu_seconds
  }

  latest.limits.cpu_seconds
}

pub fn processor(death: Death) -> List<Clue> {
  limit = fatal_cpu_limit(death) else return [strong_against("it had no limit that could kill it")]
  stat = death.record.latest().stat
  used = stat.cpu.float_seconds()
  usage = "it had used {words.seconds(stat.cpu)} of the {limit} s allowed"

  needed = F64(limit) - cpu_slack_seconds - used
  at_full_speed = F64(stat.threads) * death.unseen_time().float_seconds()
  if needed > at_full_speed {
    no_time = "{usage}, and had no time to use the rest"
    if needed - at_full_speed > F64(limit) * cpu_drift_share { return [strong_against(no_time)] }
    return [weak_against("{no_time}, unless the kernel's own count was higher")]
  }

  growth = unseen_growth(death, sample => sample.stat.cpu.float_seconds())
  is_working = has_grown(death, sample => sample.stat.cpu.float_seconds())
  had_time = F64(stat.threads) * death.working_time().float_seconds() >= needed
  if is_working and had_time and growth is some(more) and more >= needed {
    return [strong_for("{usage}, and was on course to use the rest")]
  }

  [weak_for("{usage}, and may have had time to use the rest")]
}

// Weighs a limit that makes calls fail. A process can sit at such a limit for hours, so the clue is
// only strong if it was climbing toward it.
fn climb_toward(limit: u64, death: Death, usage: Str, used: fn(Sample) -> F64?) -> Clue {
  last = used(death.record.latest()) else panic("the caller has read this amount")
  forecast = last + (unseen_growth(death, used) else 0.0)
  if has_grown(death, used) and forecast >= F64(limit) * reached_share {
    strong_for("{usage}, and had been using more and more")
  } else if last >= F64(limit) * near_share {
    weak_for(usage)
  } else {
    weak_against(usage)
  }
}

pub fn descriptors(death: Death) -> List<Clue> {
  latest = death.record.latest()
  limit = latest.limits.descriptors else return [strong_against("it had no such limit")]
  count = latest.descriptors else return [weak_against("its descriptors couldn't be counted")]
  usage = "it had {count} descriptors open, of the {limit} allowed"
  [climb_toward(limit, death, usage, sample => sample.descriptors.map(open => F64(open)))]
}

fn memory_clue(death: Death, kind: Str, limit: u64, used: fn(Sample) -> Size) -> Clue {
  allowed = Int.of(limit).map(bytes => words.size(bytes)) else "{limit} bytes"
  usage = "it had {words.size(used(death.record.latest()))} of {kind}, of the {allowed} allowed"
  climb_toward(limit, death, usage, sample => F64(used(sample)))
}

pub fn memory(death: Death) -> List<Clue> {
  limits = death.record.latest().limits
  var clues = List<Clue>()
  if limits.address_space is some(limit) {
    clues.push(memory_clue(death, "address space", limit, sample => sample.usage.address_space))
  }

  if limits.data_size is some(limit) {
    clues.push(memory_clue(death, "data", limit, sample => sample.usage.data_size))
  }

  if clues.is_empty() {
    clues.push(strong_against("it had no limit on its address space or data"))
  }

  clues
}
