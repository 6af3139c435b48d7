// Sixty-four hypotheses side by side. Bit q of a word is lane q, in which question q is the next
// to be answered and all the others stay as they are.

import ./tally { Row, Tally, is_blank }

must only panic explicitly

pub const all_lanes = u64.max_value()

// Returns the lanes that are set often enough, among `first` and the items' rows. Each word has its
// own number of times.
pub inline fn at_least<T>(
  needed: [Int; 4],
  first: Row,
  items: [T],
  row_of: pure fn(T) -> Row,
) -> Row {
  require every times in needed { times >= 1 }

  var once = copy first, twice: Row = [0; 4], thrice: Row = [0; 4]
  for item in items {
    row = row_of(item)
    for k in 0..4 {
      thrice[k] |= twice[k] & row[k]
      twice[k] |= once[k] & row[k]
      once[k] |= row[k]
    }
  }

  // One answer seldom settles several parts of a rule, so there's seldom a need to count further.
  if not is_blank(thrice) {
    return counted(needed, items.map(item => row_of(item)) + [first])
  }

  var reached: Row = [0; 4]
  for k in 0..4 {
    reached[k] = if needed[k] == 1 { once[k] } else if needed[k] == 2 { twice[k] } else { 0 }
  }

  reached
}

fn counted(needed: [Int; 4], rows: [Row]) -> Row {
  require every times in needed { times >= 1 }

  tally = Tally.of(rows)
  var reached: Row = [0; 4]
  for k in 0..4 { reached[k] = tally.reaching(k, u64(needed[k])) }
  reached
}
