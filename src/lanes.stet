// Sixty-four hypotheses side by side. Bit q of a word is lane q, in which question q is the next
// to be answered and all the others stay as they are.

import ./answers { QuestionId }
import ./state { Signal, gate_of, signal_state, state_of, words_per_state }
import ./tally { Row, Tally, WordIndex, digit_in, is_blank, times_set }

must only panic explicitly

pub const all_lanes = u64.max_value()

// Returns the lanes that are set often enough, among `first` and the rows in which the inputs turn.
// Each word has its own number of times.
internal inline fn at_least(needed: [Int; 4], first: Row, inputs: [Signal], words: [u64]) -> Row {
  proved require every input in inputs { words_per_state * (gate_of(input) + 1) <= words.size }
  require every times in needed { times >= 1 }
  claim every word: WordIndex, lane: QuestionId {
    times = digit_in(first, word, lane) + times_turning(inputs, words, word, lane)
    has_bit(result[word], lane) == (times >= needed[word])
  }

  var once = copy first, twice: Row = [0; 4], thrice: Row = [0; 4]
  for at, input in inputs {
    invariant every word: WordIndex, lane: QuestionId {
      times = digit_in(first, word, lane) + times_turning(inputs[..at], words, word, lane)
      has_bit(once[word], lane) == (times >= 1)
        and has_bit(twice[word], lane) == (times >= 2)
        and has_bit(thrice[word], lane) == (times >= 3)
    }

    row = state_of(input, words).turning()
    promote(edit thrice, twice, row)
    promote(edit twice, once, row)
    promote(edit once, [all_lanes; 4], row)
  }

  // One answer seldom settles several parts of a rule, so there's seldom a need to count further.
  if not is_blank(thrice) { return counted(needed, all_rows(first, inputs, words)) }

  var reached: Row = [0; 4]
  for k in 0..4 {
    reached[k] = if needed[k] == 1 { once[k] } else if needed[k] == 2 { twice[k] } else { 0 }
  }

  reached
}

// Adds the lanes that were one short, and are set in this row.
inline fn promote(edit reached: Row, one_short: Row, row: Row) {
  claim every word: WordIndex, lane: QuestionId {
    has_bit(reached[word], lane)
      == (has_bit((old reached)[word], lane)
        or (has_bit(one_short[word], lane) and has_bit(row[word], lane)))
  }

  for k in 0..4 { reached[k] |= one_short[k] & row[k] }
}

inline fn all_rows(first: Row, inputs: [Signal], words: [u64]) -> List<Row> {
  proved require every input in inputs { words_per_state * (gate_of(input) + 1) <= words.size }
  claim every word: WordIndex, lane: QuestionId {
    times_set(result, word, lane)
      == digit_in(first, word, lane) + times_turning(inputs, words, word, lane)
  }

  var rows = List<Row>()
  rows.reserve_exact(inputs.size + 1)
  rows.push(first)
  for input in inputs { rows.push(state_of(input, words).turning()) }

  rows
}

fn counted(needed: [Int; 4], rows: [Row]) -> Row {
  require every times in needed { times >= 1 }
  claim every word: WordIndex, lane: QuestionId {
    has_bit(result[word], lane) == (times_set(rows, word, lane) >= needed[word])
  }

  tally = Tally.of(rows)
  var reached: Row = [0; 4]
  for k in 0..4 { reached[k] = tally.reaching(k, u64(needed[k])) }
  reached
}

pub spec fn times_turning(
  inputs: [Signal],
  words: [u64],
  word: WordIndex,
  lane: QuestionId,
) -> Int {
  inputs.count(input => has_bit(signal_state(input, words).turning()[word], lane))
}
