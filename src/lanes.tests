import ./answers { QuestionId }

fn has_lane(word: u64, lane: QuestionId) -> Bool { ((word >> lane) & 1) == 1 }

test "at_least agrees with counting one lane at a time" (first: Lanes, rest: List<Lanes>) {
  all = rest + [first]
  for needed in 1..=all.size + 1 {
    found = at_least(needed, first, rest, lanes => lanes)
    for lane in 0..64 {
      yes_count = all.count(lanes => has_lane(lanes.if_yes, lane))
      no_count = all.count(lanes => has_lane(lanes.if_no, lane))
      expect has_lane(found.if_yes, lane) == (yes_count >= needed)
      expect has_lane(found.if_no, lane) == (no_count >= needed)
    }
  }
}
