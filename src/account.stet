// Writes the account of a death.
import unicode
import ./death { Death }
import ./inquest { Inquest }
import ./probe { Sample }
import ./tracker { longest_delay }
import ./verdicts { Explanation, Standing, Verdict, Weight }
import ./words

pub fn write(inquest: Inquest) -> Text {
  summary = heading(inquest.death) + conclusion(inquest)
  [summary, evidence(inquest), last_moments(inquest.death)].join("\n")
}

fn heading(death: Death) -> Text {
  status = death.end.status?.explain() else "not captured"
  "{death.label()} vanished {when(death)}\nExit status: {status}\n"
}

fn when(death: Death) -> Text {
  date = words.date(death.end.date)
  if death.unseen is some(unseen) {
    return "between {date} and {words.date(unseen.found)}, while the watcher wasn't running"
  }

  delay = death.end.noticed - death.end.earliest
  if delay > longest_delay {
    "at {date}, or up to {words.seconds(delay)} earlier"
  } else {
    "at {date}"
  }
}

fn conclusion(inquest: Inquest) -> Text {
  supported = verdicts.supported(inquest.death.end.status, inquest.findings)
  match inquest.verdict {
    :certain(cause) => {
      others = supported.filter(explanation => not is_confirmed(explanation, inquest.verdict))
      lead_up = if others.is_empty() { "" } else { "What may have led to that: {list(others)}.\n" }
      "Cause: {cause.description}, as its exit status shows.\n{lead_up}"
    }
    :likely(explanation) => "Cause: probably {explanation.phrase}.\n"
    :unknown if supported.is_empty() =>
      "Cause: unknown. No explanation has strong enough evidence.\n"
    :unknown => "Cause: unknown. The evidence can't choose between {list(supported)}.\n"
  }
}

fn list(explanations: [Explanation]) -> Text { explanations.map(one => one.phrase).join(" and ") }

// Whether the exit status names this very explanation.
fn is_confirmed(explanation: Explanation, verdict: Verdict) -> Bool {
  explanation == :processor_limit and verdict == :certain(:processor_limit)
}

table standing_text(standing: Standing) -> Str {
  :ruled_out => "ruled out by the exit status"
  :unlikely  => "unlikely"
  :possible  => "possible"
  :supported => "well supported"
}

table weight_text(weight: Weight) -> Str {
  :strong_for     => "strongly for"
  :weak_for       => "for"
  :weak_against   => "against"
  :strong_against => "strongly against"
}

fn evidence(inquest: Inquest) -> Text {
  var text = ""
  for finding in inquest.findings {
    standing = if is_confirmed(finding.explanation, inquest.verdict) {
      "confirmed by the exit status"
    } else {
      standing_text(finding.standing(inquest.death.end.status))
    }

    text.add("{finding.explanation.title}: {standing}\n")
    for clue in finding.clues { text.add("  {weight_text(clue.weight)}: {clue.text}\n") }
  }

  text
}

// Picks the samples to show, oldest first. They thin out with age, to keep the account brief.
fn shown_samples(samples: [Sample]) -> List<Sample> {
  var shown = List<Sample>(), age = 1
  while age < samples.size {
    shown.push(samples[samples.size - age])
    age = max(age + 1, age * (age - 1))
  }

  shown.push(samples[0])
  shown.reversed()
}

fn last_moments(death: Death) -> Text {
  var rows: List<List<Text>> = [
    [
      "before", "memory", "processor", "descriptors", "parent", "terminal", "free memory",
      "OOM kills",
    ],
  ]

  end = if death.unseen is none { death.end.noticed } else { death.record.latest().at }
  for sample in shown_samples(death.record.samples) {
    rows.push([
      words.seconds(end - sample.at),
      words.size(sample.usage.memory),
      words.seconds(sample.stat.cpu),
      sample.descriptors.map(count => "{count}") else "?",
      sample.stat.parent.map(pid => "{pid}") else "none",
      sample.stat.terminal?.name() else "none",
      sample.machine.memory.map(memory => words.size(memory.available)) else "?",
      sample.machine.oom_kills.map(count => "{count}") else "?",
    ])
  }

  "Last moments:\n{unicode.format_table(rows, List.filled(rows[0].size, unicode.Align.right))}"
}
