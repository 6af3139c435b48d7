import random
import ./helpers { has_lane }

test "a tally counts each lane apart" (rows: List<Row>, word: WordIndex) {
  tally = Tally.of(rows)
  for lane in 0..64 {
    expect tally.count(word, lane) == rows.count(row => has_lane(row[word], lane))
  }
}

test "a tally counts past a byte and a half word" {
  tally = Tally.of(List.filled(70_000, [0, 0, 0, u64(0b10)]))
  expect tally.count(3, 0) == 0 and tally.count(3, 1) == 70_000
  expect tally.reaching(3, 70_000) == 0b10 and tally.reaching(3, 70_001) == 0
}

expect Tally.of([[1; 4]]).reaching(0, 257) == 0

test "the highest sums are those found by adding one lane at a time" {
  var rng = random.new(1), rows = List<Row>()
  for _ in 0..600 {
    tally = Tally.of(rows)
    among = random_word(edit rng)
    sums = List.filled_by(64, lane => {
      if has_lane(among, lane) { tally.count(0, lane) + tally.count(1, lane) } else { -1 }
    })

    found = tally.with_highest_sum(0, 1, among)
    for lane, sum in sums { expect has_lane(found, lane) == (sum == sums.max()) }
    rows.push([random_word(edit rng), random_word(edit rng), 0, 0])
  }
}

fn random_word(edit rng: random.Rng) -> u64 {
  (u64(rng.below(1 << 32)) << 32) | u64(rng.below(1 << 32))
}
