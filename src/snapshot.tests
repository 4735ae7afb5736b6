import ./oom_ledger { Badness, Role, Victim }

fn victim(badness: Badness) -> Role {
  :victim(Victim { kills_outlived: 0, has_sigkill: true, badness })
}

test "a snapshot reads back as it was" (
  living: Living,
  death: Death,
  suspect: Suspect,
  time: MonotonicTime,
) {
  var ledger = Ledger.new()
  _ = ledger.share(Suspect { ..suspect, kills_before: 0, kills_after: 1, role: victim(0) }, [])

  // Unless it has outlived the second kill, this passes it over.
  rival = Suspect { ..suspect, kills_before: 1, kills_after: 2 }
  _ = ledger.share(rival, [rival])

  // An unseen death is judged as it's found, so it's never in a snapshot.
  var seen = Death { ..death, unseen: none }

  // If it was seen dying, the count from that time is the only one that's weighed, or saved.
  if seen.dying is not none { seen.last_look.oom_kills = none }
  snapshot = Snapshot { living: [living], deaths: [seen], suspects: [suspect], ledger }
  origin = Origin { time, order: 0 }
  encoded = bytes.encode(snapshot.saved(origin))
  expect bytes.try_decode<SavedSnapshot>(encoded)?.loaded(origin) == snapshot
}

test "a saved end keeps its age, and comes before any that the next run sees" {
  start = MonotonicTime.distant_past() + 1h
  end = End { order: 6, earliest: start, noticed: start + 1s, date: Moment.epoch(), status: none }
  saved = Origin { time: start + 3s, order: 7 }.save_end(end)
  expect Origin { time: start, order: 0 }.load_end(saved)
    == End { ..end, order: -1, earliest: start - 3s, noticed: start - 2s }
}

test "a snapshot keeps just the kills that one of its processes could have had" (model: Living) {
  var ledger = Ledger.new()
  for count in 0..5 {
    winner = Suspect { pid: 40, kills_before: count, kills_after: count + 1, role: victim(900) }
    expect ledger.share(Suspect { ..winner, role: victim(0) }, [winner]) == :contested(40)
    expect ledger.share(winner, []) == :granted(count + 1)
  }

  var sample = copy model.record.latest()
  (seen_at, kills_outlived) = each((3, 0), (1, 3))
  sample.machine.oom_kills = seen_at
  sample.at = MonotonicTime.distant_past() + 1h
  sample.machine.read_at = sample.at
  living = Living { ..model, record: Record.new(2, sample), kills_outlived }
  expect Snapshot.new([living], [], [], ledger, sample.at + 3001ms).ledger.used == Set.of([4, 5])
  expect Snapshot.new([], [], [], ledger, sample.at).ledger == Ledger.new()

  // It could still exit as a script, and have a kill that it has outlived.
  expect Snapshot.new([living], [], [], ledger, sample.at + 3s).ledger.used
    == Set.of([2, 3, 4, 5].filter(kill => kill > seen_at))
}
