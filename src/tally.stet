// Counts in all the bit lanes of four words at once.

import ./answers { QuestionId }

part lemmas/tally

must only panic explicitly

// Four words of 64 lanes, which fit one vector register.
pub type Row = [u64; 4]

// A word's position in a row.
pub type WordIndex = Int where 0 <= it < 4

// A binary counter for each lane. Each row has one digit of all the counters, and only the first
// `width` rows are in use.
pub type Tally { digits: [Row; 64], pub readonly width: Size } where width <= max_width

// This many digits can count the items of any list, and always fit in a Size.
const max_width = 56

// Items are counted in batches, whose few digits can stay in registers. The compiler would unroll a
// smaller batch completely, which takes 40 KB of code.
const batch_width = 7
pub const batch_size = (1 << batch_width) - 1

pub type Batch { digits: [Row; batch_width] }

pub inline fn Batch.new() -> Batch {
  claim every word: WordIndex, lane: QuestionId { result.value(word, lane) == 0 }

  Batch { digits: [[0; 4]; batch_width] }
}

// Adds one to the counter of each lane that's set. There's room for `batch_size` calls.
pub inline fn Batch.add(edit self, lanes: Row) {
  claim every word: WordIndex, lane: QuestionId {
    before = (old self).value(word, lane)
    if before < batch_size { @value(word, lane) == before + digit_in(lanes, word, lane) }
  }

  var carry = copy lanes
  for place in 0..batch_width {
    invariant every later in place..batch_width { @digits[later] == (old @digits)[later] }
    invariant every word: WordIndex, lane: QuestionId {
      number(@digits, place, word, lane) + worth(carry, place, word, lane)
        == number(old @digits, place, word, lane) + digit_in(lanes, word, lane)
    }

    add_digit(edit @digits, place, [0; 4], edit carry)
  }
}

pub inline fn Tally.new(max_count: Size) -> Tally {
  require max_count < 1 << max_width
  claim max_count < 1 << result.width
  claim every word: WordIndex, lane: QuestionId { result.value(word, lane) == 0 }

  Tally { digits: [[0; 4]; 64], width: u64(max_count).bit_width() }
}

// Counts how many of the rows each lane is set in. For speed, `Rules.judge_forms` has its own copy
// of these loops, which needs no list of rows.
pub fn Tally.of(rows: [Row]) -> Tally {
  claim every word: WordIndex, lane: QuestionId {
    result.value(word, lane) == times_set(rows, word, lane)
  }

  var tally = Tally.new(rows.size), start: Size = 0
  while start < rows.size {
    // The tally counts the rows so far.
    invariant every word: WordIndex, lane: QuestionId {
      tally.value(word, lane) == times_set(rows[..start], word, lane)
    }

    end = min(start + batch_size, rows.size)
    var batch = Batch.new()
    for at in start..end {
      invariant every word: WordIndex, lane: QuestionId {
        batch.value(word, lane) <= at - start
          and tally.value(word, lane) + batch.value(word, lane) == times_set(rows[..at], word, lane)
      }

      batch.add(rows[at])
    }

    tally.add(batch)
    start = end
  }

  tally
}

pub inline fn Tally.add(edit self, batch: Batch) {
  claim every word: WordIndex, lane: QuestionId {
    sum = (old self).value(word, lane) + batch.value(word, lane)
    if sum < 1 << @width { @value(word, lane) == sum }
  } by {
    small_number_needs_few_places(batch.digits, @width, word, lane)
  }

  var carry: Row = [0; 4]
  for place in 0..batch_width {
    spec (before, carried) = (@digits, carry)
    add_digit(edit @digits, place, batch.digits[place], edit carry)
    proof one_more_place(old @digits, batch.digits, before, @digits, place, carried, carry)
  }

  for place in batch_width..@width {
    spec (before, carried) = (@digits, carry)
    add_digit(edit @digits, place, [0; 4], edit carry)
    proof one_more_place(old @digits, batch.digits, before, @digits, place, carried, carry)
  }
}

inline fn add_digit(edit digits: [Row], place: Size, other: Row, edit carry: Row) {
  require place < digits.size
  claim digits == (old digits).with_item_at(place, digits[place])
  claim every word: WordIndex, lane: QuestionId {
    digit_in(digits[place], word, lane) + 2 * digit_in(carry, word, lane)
      == digit_in((old digits)[place], word, lane)
        + digit_in(other, word, lane)
        + digit_in(old carry, word, lane)
  }

  edit digit = digits[place]
  for k in 0..4 {
    one = digit[k] ^ other[k]
    (digit[k], carry[k]) = (one ^ carry[k], (digit[k] & other[k]) | (one & carry[k]))
  }
}

pub inline fn is_blank(row: Row) -> Bool {
  claim if result {
    every word: WordIndex { row[word] == 0 }
  }

  var set: u64 = 0
  for k in 0..4 { set |= row[k] }
  set == 0
}

pub fn Tally.count(self, word: WordIndex, lane: QuestionId) -> Size {
  claim result == @value(word, lane)

  var count: u64 = 0
  for place in 0..@width {
    invariant count < 1 << place
    invariant count == number(@digits, place, word, lane)

    count |= ((@digits[place][word] >> lane) & 1) << place
  }

  Size(count)
}

// Returns the lanes of a word whose counter is at least `needed`.
pub fn Tally.reaching(self, word: WordIndex, needed: u64) -> u64 {
  claim every lane: QuestionId { has_bit(result, lane) == (@value(word, lane) >= needed) }

  if needed.bit_width() > @width { return 0 }

  // After each pass, this compares the digits up to that place.
  var reached = u64.max_value()
  for place in 0..@width {
    invariant every lane: QuestionId {
      has_bit(reached, lane) == (number(@digits, place, word, lane) >= low_bits(needed, place))
    }

    digit = @digits[place][word]
    reached = if ((needed >> place) & 1) == 1 { reached & digit } else { reached | digit }
  }

  reached
}

// Returns those of some lanes in which two words' counters have the highest sum.
pub fn Tally.with_highest_sum(self, one: WordIndex, other: WordIndex, among: u64) -> u64 {
  claim (result & ~among) == 0 and (result == 0) == (among == 0)
  claim every leader: QuestionId, lane: QuestionId {
    if has_bit(result, leader) and has_bit(among, lane) and not has_bit(result, lane) {
      @value(one, lane) + @value(other, lane) < @value(one, leader) + @value(other, leader)
    }
  }

  // From the top digit down, a lane can only catch up if it's at most one behind.
  var leading = among, one_behind: u64 = 0
  spec var lead = 0
  for place in reverse 0..@width {
    invariant ((leading | one_behind) & ~among) == 0 and (leading == 0) == (among == 0)
    invariant every lane: QuestionId {
      if has_bit(among, lane) {
        behind = lead - @upper_part(place, one, lane) - @upper_part(place, other, lane)
        has_bit(leading, lane) == (behind == 0)
          and has_bit(one_behind, lane) == (behind == 1 << place)
          and (behind == 0 or behind == 1 << place or behind >= 2 * (1 << place))
      }
    }

    (a, b) = (@digits[place][one], @digits[place][other])
    (gains_two, gains_one, gains_none) = (a & b, a ^ b, ~(a | b))

    // These are the lanes at each level, from one below the last lead to two above it.
    levels = [
      one_behind & gains_one,
      (leading & gains_none) | (one_behind & gains_two),
      leading & gains_one,
      leading & gains_two,
    ]

    top = if levels[3] != 0 { 3 } else { 1 + Int(levels[2] != 0) }
    (leading, one_behind) = (levels[top], levels[top - 1])
    spec lead += (top - 1) * (1 << place)
  }

  leading
}

// The definitions from here on are only for claims.

pub spec fn Tally.value(self, word: WordIndex, lane: QuestionId) -> Int {
  number(@digits, @width, word, lane)
}

pub spec fn Batch.value(self, word: WordIndex, lane: QuestionId) -> Int {
  number(@digits, batch_width, word, lane)
}

pub spec fn times_set(rows: [Row], word: WordIndex, lane: QuestionId) -> Int {
  rows.count(row => has_bit(row[word], lane))
}

pub spec fn digit_in(row: Row, word: WordIndex, lane: QuestionId) -> Int {
  Int(has_bit(row[word], lane))
}

// The number that a counter's lowest few digits make.
spec fn number(digits: [Row], places: Int, word: WordIndex, lane: QuestionId) -> Int {
  claim 0 <= result < 1 << max(places, 0)

  if places <= 0 { return 0 }
  number(digits, places - 1, word, lane) + worth(row_at(digits, places - 1), places - 1, word, lane)
}

spec fn row_at(digits: [Row], place: Int) -> Row { digits.get(place) else [0; 4] }

spec fn worth(row: Row, place: Int, word: WordIndex, lane: QuestionId) -> Int {
  require place >= 0

  if has_bit(row[word], lane) { 1 << place } else { 0 }
}

spec fn Tally.upper_part(self, place: Int, word: WordIndex, lane: QuestionId) -> Int {
  @value(word, lane) - number(@digits, place, word, lane)
}

spec fn low_bits(n: u64, places: Int) -> Int {
  require 0 <= places <= max_width
  claim result == (n & ((u64(1) << places) - 1))

  if places == 0 { return 0 }
  low_bits(n, places - 1) + if ((n >> (places - 1)) & 1) == 1 { 1 << (places - 1) } else { 0 }
}

// Whether `sum` is `one` with `other` added to its lowest few places.
spec fn is_added(sum: [Row], one: [Row], other: [Row], places: Size, carry: Row) -> Bool {
  sum.size == one.size
    and (every later in places..sum.size { sum[later] == one[later] })
    and (every word: WordIndex, lane: QuestionId {
      number(sum, places, word, lane) + worth(carry, places, word, lane)
        == number(one, places, word, lane) + number(other, places, word, lane)
    })
    and every fewer: Size, word: WordIndex, lane: QuestionId {
      exact = number(one, fewer, word, lane) + number(other, fewer, word, lane)
      if fewer <= places and exact < 1 << fewer { number(sum, fewer, word, lane) == exact }
    }
}
