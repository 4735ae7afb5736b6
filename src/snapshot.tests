test "a snapshot reads back as it was" (
  living: Living,
  death: Death,
  suspect: Suspect,
  time: MonotonicTime,
) {
  var ledger = Ledger.new()
  _ = ledger.share(Suspect { ..suspect, kills_before: 0, kills_outlived: 0, kills_after: 1 }, [])

  // An unseen death is judged as it's found, so it's never in a snapshot.
  deaths: List<Death> = [Death { ..death, unseen: none }]
  snapshot = Snapshot { living: [living], deaths, suspects: [suspect], ledger }
  origin = Origin { time, order: 0 }
  encoded = bytes.encode(snapshot.saved(origin))
  expect bytes.try_decode<SavedSnapshot>(encoded)?.loaded(origin) == snapshot
}

test "a saved end keeps its age, and comes before any that the next run sees" {
  start = MonotonicTime.distant_past() + 1h
  end = End { order: 6, earliest: start, noticed: start + 1s, date: Moment.epoch(), status: none }
  saved = Origin { time: start + 3s, order: 7 }.save_end(end)
  expect Origin { time: start, order: 0 }.load_end(saved)
    == End { ..end, order: -1, earliest: start - 3s, noticed: start - 2s }
}
