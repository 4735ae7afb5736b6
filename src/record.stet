// The rolling record of one process.
import ./probe { Sample }

pub type Capacity = Int where it >= 2  // It takes two samples to show a trend.

// The latest samples, oldest first.
pub type Record { pub readonly capacity: Capacity, pub readonly samples: List<Sample> }
  claim 1 <= @samples.size <= @capacity

pub fn Record.new(capacity: Capacity, take first: Sample) -> Record {
  Record { capacity, samples: [first] }
}

// Keeps the latest of these samples. Returns none if there are none.
pub fn Record.of(capacity: Capacity, samples: [Sample]) -> Record? {
  if samples.is_empty() { return none }
  Record { capacity, samples: copy samples.last_items(capacity) }
}

pub fn Record.add(edit self, take sample: Sample) {
  // Only the oldest sample is ever dropped, and only to make room.
  claim @samples == (old @samples + [old sample]).last_items(@capacity)
  claim @capacity == old @capacity

  if @samples.size == @capacity { @samples.remove(0) }
  @samples.push(sample)
}

pub fn Record.oldest(self) -> read Sample { @samples[0] }
pub fn Record.latest(self) -> read Sample { @samples[@samples.size - 1] }
pub fn Record.previous(self) -> read Sample? { @samples.get(@samples.size - 2) }

// How many out-of-memory kills the samples show that the machine had counted by this time.
pub fn Record.kills_by(self, time: MonotonicTime) -> Size {
  counted =
    @samples.last_where(sample => sample.at <= time and sample.machine.oom_kills is not none)
  counted?.machine.oom_kills else 0
}
