test "a record keeps the latest samples" (first: Sample, later: List<Sample>) {
  var record = Record.new(3, first)
  for sample in later { record.add(sample) }

  kept = ([first] + later).last_items(3)
  expect record.samples == kept and record.oldest() == kept[0]
  expect record.latest() == kept[kept.size - 1] and (record.previous() is none) == later.is_empty()
}
