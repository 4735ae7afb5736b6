// Writes the account of a death.
import time
import unicode
import ./death { Death }
import ./probe { Sample }
import ./words

pub fn write(death: Death) -> Text { [heading(death), last_moments(death)].join("\n") }

fn heading(death: Death) -> Text {
  var text = "{death.label()} vanished at {time.Timestamp.of(death.end.date).format_fixed(0)}"
  delay = death.end.noticed - death.end.earliest
  if delay > 1s { text.add(", or up to {words.seconds(delay)} earlier") }
  text.add("\nExit status: {death.end.status?.describe() else "not captured"}\n")
  text
}

// Picks the samples to show, oldest first. They thin out with age, to keep the account brief.
fn shown_samples(samples: [Sample]) -> List<Sample> {
  var shown = List<Sample>(), age = 1
  while age < samples.size {
    shown.push(samples[samples.size - age])
    age = max(age + 1, age * (age - 1))
  }

  shown.push(samples[0])
  shown.reversed()
}

fn last_moments(death: Death) -> Text {
  var rows: List<List<Text>> = [
    [
      "before", "memory", "processor", "descriptors", "parent", "terminal", "free memory",
      "OOM kills",
    ],
  ]

  for sample in shown_samples(death.record.samples) {
    rows.push([
      words.seconds(death.end.noticed - sample.at),
      words.size(sample.usage.memory),
      words.seconds(sample.stat.cpu),
      sample.descriptors.map(count => "{count}") else "?",
      sample.stat.parent.map(pid => "{pid}") else "none",
      sample.stat.terminal?.name() else "none",
      sample.machine.memory.map(memory => words.size(memory.available)) else "?",
      sample.machine.oom_kills.map(count => "{count}") else "?",
    ])
  }

  "Last moments:\n{unicode.format_table(rows, List.filled(rows[0].size, unicode.Align.right))}"
}
