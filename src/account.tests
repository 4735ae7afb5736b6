import ./death { Unseen }
import ./record { Record }
import ./tracker { End }

// A death that's noticed 120 ms after the last of `count` samples, taken a second apart.
fn death_after(count: Int, sample: Sample, model: Death, delay: Duration = 0s) -> Death {
  start = MonotonicTime.distant_past() + 1h
  var samples = Record.new(120, Sample { ..sample, at: start })
  for second in 1..count { samples.add(Sample { ..sample, at: start + 1s * second }) }

  noticed = samples.latest().at + 120ms
  end = End { ..model.end, earliest: noticed - delay, noticed, date: Moment.epoch() }
  Death { ..model, record: samples, end, unseen: none }
}

fn ages(death: Death) -> Text {
  last_moments(death).lines()[2..].map(line => line.trim().cut(' ').0).join(" ")
}

test "the samples that are shown thin out with age" (sample: Sample, model: Death) {
  expect ages(death_after(1, sample, model)) == "0.12"
  expect ages(death_after(4, sample, model)) == "3.12 2.12 1.12 0.12"
  expect ages(death_after(500, sample, model)) == "119.12 29.12 5.12 2.12 1.12 0.12"
}

test "a death that was noticed late says so" (sample: Sample, model: Death) {
  expect heading(death_after(1, sample, model)).contains("at 1970-01-01T00:00:00Z\n")
  expect heading(death_after(1, sample, model, delay: 9s)).contains(", or up to 9.00 s earlier\n")
}

test "an unseen death has two times, and counts back from its last sample" (
  sample: Sample,
  model: Death,
) {
  unseen = Unseen { found: Moment.epoch() + 8h, restart: none }
  death = Death { ..death_after(3, sample, model, delay: 9s), unseen }
  expect heading(death).contains(
    " vanished between 1970-01-01T00:00:00Z and 1970-01-01T08:00:00Z, while the watcher wasn't running\n"
  )
  expect ages(death) == "2.00 1.00 0.00"
}
