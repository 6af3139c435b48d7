// Counts in all the bit lanes of four words at once.

import ./answers { QuestionId }

must only panic explicitly

// Four words of 64 lanes, which fit one vector register.
pub type Row = [u64; 4]
pub type Word = Int where 0 <= it < 4

// A binary counter for each lane. Each row has one digit of all the counters, and only the first
// `width` rows are in use.
pub type Tally { digits: [Row; 64], width: Size } where width <= 64

// Items are counted in batches, whose few digits can stay in registers. The compiler would unroll a
// smaller batch completely, which takes 40 KB of code.
const batch_width = 7
pub const batch_size = (1 << batch_width) - 1

pub type Batch { digits: [Row; batch_width] }

pub inline fn Batch.new() -> Batch { Batch { digits: [[0; 4]; batch_width] } }

// Adds one to the counter of each lane that's set. There's room for `batch_size` calls.
pub inline fn Batch.add(edit self, take lanes: Row) {
  for place in 0..batch_width {
    for k in 0..4 {
      (@digits[place][k], lanes[k]) = (@digits[place][k] ^ lanes[k], @digits[place][k] & lanes[k])
    }
  }
}

pub inline fn Tally.new(max_count: Size) -> Tally {
  Tally { digits: [[0; 4]; 64], width: u64(max_count).bit_width() }
}

// Counts how many of the rows each lane is set in.
pub fn Tally.of(rows: [Row]) -> Tally {
  var tally = Tally.new(rows.size)
  for some_rows in rows.chunks(batch_size) {
    var batch = Batch.new()
    for row in some_rows { batch.add(row) }
    tally.add(batch)
  }

  tally
}

pub inline fn Tally.add(edit self, batch: Batch) {
  var carry: Row = [0; 4]
  for place in 0..batch_width {
    add_digit(edit @digits[place], batch.digits[place], edit carry)
  }

  for place in batch_width..@width { add_digit(edit @digits[place], [0; 4], edit carry) }
}

inline fn add_digit(edit digit: Row, other: Row, edit carry: Row) {
  for k in 0..4 {
    one = digit[k] ^ other[k]
    (digit[k], carry[k]) = (one ^ carry[k], (digit[k] & other[k]) | (one & carry[k]))
  }
}

pub inline fn is_blank(row: Row) -> Bool {
  var set: u64 = 0
  for k in 0..4 { set |= row[k] }
  set == 0
}

pub fn Tally.count(self, word: Word, lane: QuestionId) -> Size {
  var count: u64 = 0
  for place in 0..@width { count |= ((@digits[place][word] >> lane) & 1) << place }
  Size.of(count) else panic("a tally counts the items of a list")
}

// Returns the lanes of a word whose counter is at least `needed`.
pub fn Tally.reaching(self, word: Word, needed: u64) -> u64 {
  if needed.bit_width() > @width { return 0 }

  // After each pass, this compares the digits up to that place.
  var reached = u64.max_value()
  for place in 0..@width {
    digit = @digits[place][word]
    reached = if ((needed >> place) & 1) == 1 { reached & digit } else { reached | digit }
  }

  reached
}

// Returns those of some lanes in which two words' counters have the highest sum.
pub fn Tally.with_highest_sum(self, one: Word, other: Word, among: u64) -> u64 {
  claim (result & ~among) == 0 and (result == 0) == (among == 0)

  // From the top digit down, a lane can only catch up if it's at most one behind.
  var leading = among, one_behind: u64 = 0
  for place in reverse 0..@width {
    invariant ((leading | one_behind) & ~among) == 0 and (leading == 0) == (among == 0)

    (a, b) = (@digits[place][one], @digits[place][other])
    (gains_two, gains_one, gains_none) = (a & b, a ^ b, ~(a | b))

    // These are the lanes at each level, from one below the last lead to two above it.
    levels = [
      one_behind & gains_one,
      (leading & gains_none) | (one_behind & gains_two),
      leading & gains_one,
      leading & gains_two,
    ]

    top = if levels[3] != 0 { 3 } else { 1 + Int(levels[2] != 0) }
    (leading, one_behind) = (levels[top], levels[top - 1])
  }

  leading
}
