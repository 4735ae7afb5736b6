// The evidence that a process ran into one of its resource limits.
import ./death { Death }
import ./probe { Sample }
import ./standard
import ./verdicts { Clue, strong_against, strong_for, weak_against, weak_for }
import ./words

// Using this much of a limit is a hint.
const near_percent = 90

// Using this much of a limit on memory or descriptors counts as reaching it, since the call that
// fails is one that asks for more.
const reached_percent = 99

// Two ticks of the clock that measures processor time, and as much again for the kernel to act.
const cpu_slack = 40ms

// A process that has used no processor time for this long has stopped short of its limit.
const idle_after = 1s

// A difference between the kernel's count and /proc's figure that a reader would notice.
const visible_drift = 100ms

// How much more it may have used in this time, going at up to twice its latest pace. A pace says
// little about a time that's much longer than the one that it was measured over.
fn forecast_growth(death: Death, time: Duration, used: fn(Sample) -> Int?) -> i128? {
  (previous, latest) = (try death.record.previous(), death.record.latest())
  span = (latest.at - previous.at).micros()
  if span <= 0 { return none }
  rise = i128(try used(latest)) - (try used(previous))
  2 * max(rise, 0) * min(time.micros(), 2 * span) / span
}

fn has_grown(death: Death, used: fn(Sample) -> Int?) -> Bool {
  used(death.record.oldest()) is some(first)
    and used(death.record.latest()) is some(last)
    and last > first
}

// The kernel raises the soft limit each time it sends SIGXCPU. That's the only sign that a process
// survives the signal by waiting for it.
fn has_soft_limit_risen(death: Death) -> Bool {
  death.record.oldest().limits.cpu_seconds is some(first)
    and death.record.latest().limits.cpu_seconds is some(last)
    and last > first
}

// The soft limit sends SIGXCPU, which a process can survive, and the hard one sends SIGKILL.
fn fatal_cpu_limit(death: Death) -> u64? {
  latest = death.record.latest()
  if latest.usage.survives_sigxcpu or has_soft_limit_risen(death) or death.manner() == :sigkill {
    return latest.limits.hard_cpu_seconds
  }

  latest.limits.cpu_seconds
}

fn is_still_working(death: Death) -> Bool {
  claim result == standard.was_still_working(death)

  samples = death.record.samples
  for at in 1..samples.size {
    if death.record.latest().at - samples[at].at > idle_after { continue }
    (some(earlier), some(later)) =
      (samples[at - 1].counted_cpu, samples[at].counted_cpu) else continue
    if earlier < later { return true }
  }

  false
}

// The microseconds that it had left, until it was as good as at the limit.
fn cpu_left(limit: u64, counted: Duration) -> i128 {
  i128(limit) * 1s.micros() - cpu_slack.micros() - counted.micros()
}

// Whether it was on course to get from this count to the limit in this time.
fn would_reach(limit: u64, death: Death, counted: Duration, time: Duration) -> Bool {
  claim result == standard.would_count_to(death, limit, counted, time.micros())

  needed = cpu_left(limit, counted)
  growth = forecast_growth(death, time, sample => sample.counted_cpu?.micros()) else 0
  growth >= needed and i128(death.record.latest().stat.threads) * time.micros() >= needed
}

// The kernel goes by its own count, so /proc's figure is no evidence either way.
pub fn processor(death: Death) -> List<Clue> {
  claim standard.has_strong_clue(result) == standard.ran_out_of_processor_time(death)

  // Nothing is said against a limit that the kernel may really have enforced.
  claim if standard.may_have_counted_to(death, standard.fatal_cpu_limit(death), margin: 40_000) {
    result.size == 1 and result[0].weight is :strong_for | :weak_for
  }

  limit = fatal_cpu_limit(death) else return [strong_against("it had no limit that could kill it")]
  latest = death.record.latest()
  counted = latest.counted_cpu
    else return [weak_for("the kernel's count toward the {limit} s allowed wasn't read")]

  var usage = "it had used {words.seconds(counted)} of the {limit} s allowed"
  if (counted - latest.stat.cpu).abs() > visible_drift { usage.add(", by the kernel's own count") }

  if i128(latest.stat.threads) * death.sample_age().micros() < cpu_left(limit, counted) {
    return [strong_against("{usage}, and had no time to use the rest")]
  }

  time = death.working_time()
  has_fallen_behind = death.late_count is some(late)
    and not would_reach(limit, death, late.counted_cpu, max(time - late.since_sample, 0s))
  is_on_course = would_reach(limit, death, counted, time) and not has_fallen_behind
  if is_still_working(death) and is_on_course {
    return [strong_for("{usage}, and was on course to use the rest")]
  }

  [weak_for("{usage}, and may have had time to use the rest")]
}

fn percent_of(limit: u64, percent: Int) -> i128 { (i128(limit) * percent + 99) / 100 }

// Weighs a limit that makes calls fail. A process can sit at such a limit for hours, so the clue is
// only strong if it was climbing toward it.
fn climb_toward(limit: u64, death: Death, usage: Str, used: fn(Sample) -> Int?) -> Clue {
  last = used(death.record.latest()) else panic("the caller has read this amount")
  forecast = (forecast_growth(death, death.working_time(), used) else 0) + last
  if has_grown(death, used) and forecast >= percent_of(limit, reached_percent) {
    strong_for("{usage}, and had been using more and more")
  } else if last >= percent_of(limit, near_percent) {
    weak_for(usage)
  } else {
    weak_against(usage)
  }
}

pub fn descriptors(death: Death) -> List<Clue> {
  claim standard.has_strong_clue(result) == standard.ran_out_of_descriptors(death)

  latest = death.record.latest()
  limit = latest.limits.descriptors else return [strong_against("it had no such limit")]
  count = latest.descriptors else return [weak_against("its descriptors couldn't be counted")]
  usage = "it had {count} descriptors open, of the {limit} allowed"
  [climb_toward(limit, death, usage, sample => sample.descriptors)]
}

fn memory_clue(death: Death, kind: Str, limit: u64, used: fn(Sample) -> Size) -> Clue {
  allowed = Int.of(limit).map(bytes => words.size(bytes)) else "{limit} bytes"
  usage = "it had {words.size(used(death.record.latest()))} of {kind}, of the {allowed} allowed"
  climb_toward(limit, death, usage, sample => used(sample))
}

pub fn memory(death: Death) -> List<Clue> {
  claim standard.has_strong_clue(result) == standard.ran_out_of_memory_allowed(death)

  limits = death.record.latest().limits
  var clues = List<Clue>()
  if limits.address_space is some(limit) {
    clues.push(memory_clue(death, "address space", limit, sample => sample.usage.address_space))
  }

  if limits.data_size is some(limit) {
    clues.push(memory_clue(death, "data", limit, sample => sample.usage.data_size))
  }

  if clues.is_empty() {
    clues.push(strong_against("it had no limit on its address space or data"))
  }

  clues
}
