test "states are loaded by word, and appended whole" {
  var words = List.filled_by(40, at => u64(at))
  offsets: [Size; width] = [36, 0, 8, 8, 20, 4, 28, 12]
  rows = load(words, offsets)
  for word, row in rows { expect row[..] == offsets.map(offset => u64(offset + word)) }

  append(edit words, rows)
  expect words[40..] == offsets.flat_map(offset => copy words[offset..offset + 4])
}
