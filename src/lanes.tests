fn has_lane(word: u64, lane: QuestionId) -> Bool { ((word >> lane) & 1) == 1 }

test "a tally counts each lane apart" (words: List<u64>) {
  var tally = Tally.new()
  for word in words { tally.add(word) }
  for lane in 0..64 {
    expect tally.count(lane) == words.count(word => has_lane(word, lane))
  }
}

test "a tally counts past a byte and a half word" {
  var tally = Tally.new()
  for _ in 0..70_000 { tally.add(0b10) }
  expect tally.count(0) == 0 and tally.count(1) == 70_000
  expect tally.reaching(70_000) == 0b10 and tally.reaching(70_001) == 0
}

test "at_least agrees with counting one lane at a time" (first: Lanes, rest: List<Lanes>) {
  all = rest + [first]
  for needed in 1..=all.size + 1 {
    found = at_least(needed, first, rest, lanes => lanes)
    for lane in 0..64 {
      yes_count = all.count(lanes => has_lane(lanes.if_yes, lane))
      no_count = all.count(lanes => has_lane(lanes.if_no, lane))
      expect has_lane(found.if_yes, lane) == (yes_count >= needed)
      expect has_lane(found.if_no, lane) == (no_count >= needed)
    }
  }
}
