// Turns eight states into a vector for each of their four words, and back. The steps are spelled
// out so that each becomes one instruction.

import ./state { State, state_at, words_per_state }

must only panic explicitly

pub const width = 8

pub type Place = Int where 0 <= it < width

// One word of each of eight states.
pub type Words = [u64; width]

internal inline fn load(words: [u64], offsets: [Size; width]) -> [Words; words_per_state] {
  proved require every k in 0..width { offsets[k] + words_per_state <= words.size }
  claim every k: Place { state_in(result, k) == state_at(words, offsets[k]) }

  (low_even, low_odd) =
    (load_two(words, offsets[0], offsets[2]), load_two(words, offsets[1], offsets[3]))
  (high_even, high_odd) =
    (load_two(words, offsets[4], offsets[6]), load_two(words, offsets[5], offsets[7]))

  var rows: [Words; words_per_state] = [[0; width]; words_per_state]
  for parity in 0..2 {
    (low, high) = (zipped(low_even, low_odd, parity), zipped(high_even, high_odd, parity))
    rows[parity] = alternate_pairs(low, high, 0)
    rows[parity + 2] = alternate_pairs(low, high, 1)
  }

  rows
}

pub inline fn append(edit words: List<u64>, rows: [Words; words_per_state]) {
  claim has_appended(words, old words, rows)

  for half in 0..2 {
    (even, odd) = (woven(rows[0], rows[2], half), woven(rows[1], rows[3], half))
    words.extend(zipped(even, odd, 0))
    words.extend(zipped(even, odd, 1))
  }
}

inline fn load_two(words: [u64], first: Size, second: Size) -> Words {
  var both: Words = [0; width]
  for k in 0..width {
    both[k] = words[(if k < words_per_state { first } else { second }) + k % words_per_state]
  }

  both
}

// Returns a0 b0 a2 b2 a4 b4 a6 b6, or the same of the odd places.
inline fn zipped(a: Words, b: Words, parity: Int) -> Words {
  var mixed: Words = [0; width]
  for k in 0..width {
    from = (k & ~1) + parity
    mixed[k] = if (k & 1) == 0 { a[from] } else { b[from] }
  }

  mixed
}

// Returns a0 a1 a4 a5 b0 b1 b4 b5, or the other pairs.
inline fn alternate_pairs(a: Words, b: Words, parity: Int) -> Words {
  var mixed: Words = [0; width]
  for k in 0..width {
    from = 2 * (k & 2) + 2 * parity + (k & 1)
    mixed[k] = if k < width / 2 { a[from] } else { b[from] }
  }

  mixed
}

// Returns a0 a2 b0 b2 a1 a3 b1 b3, or the same of the second halves.
inline fn woven(a: Words, b: Words, half: Int) -> Words {
  var mixed: Words = [0; width]
  for k in 0..width {
    from = half * (width / 2) + (k >> 2) + 2 * (k & 1)
    mixed[k] = if (k & 2) == 0 { a[from] } else { b[from] }
  }

  mixed
}

// The definitions from here on are only for claims.

pub spec fn state_in(rows: [Words; words_per_state], k: Place) -> State {
  State {
    may_hold_after_yes: rows[0][k],
    holds_after_no: rows[1][k],
    may_fail_after_yes: rows[2][k],
    fails_after_no: rows[3][k],
  }
}

pub spec fn has_appended(after: [u64], before: [u64], rows: [Words; words_per_state]) -> Bool {
  after.size == before.size + words_per_state * width
    and after[..before.size] == before
    and every k: Place {
      state_at(after, before.size + words_per_state * k) == state_in(rows, k)
    }
}
