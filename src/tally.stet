// Counts in all the bit lanes of four words at once.

import ./answers { QuestionId }

must only panic explicitly

// Four words of 64 lanes, which fit one vector register.
pub type Row = [u64; 4]
pub type Word = Int where 0 <= it < 4

const low_places = 7

// A binary counter for each lane. Each row has one digit of all the counters. Most counts need only
// the low digits, which take no loop and no allocation.
pub type Tally { low: [Row; low_places], high: List<Row> } where low_places + high.size <= 64

pub inline fn Tally.new() -> Tally { Tally { low: [[0; 4]; low_places], high: [] } }

// Adds one to the counter of each lane that's set.
pub inline fn Tally.add(edit self, lanes: Row) { @exchange(before: [0; 4], after: lanes) }

// Takes back a row that was added, and adds another.
pub inline fn Tally.exchange(edit self, before: Row, after: Row) {
  var carry: Row = [0; 4]
  for k in 0..4 { carry[k] = before[k] ^ after[k] }
  for place in 0..low_places { step(edit @low[place], edit carry, falling: before) }
  if is_blank(carry) { return }

  for edit digit in @high { step(edit digit, edit carry, falling: before) }
  if is_blank(carry) { return }
  if low_places + @high.size == 64 { panic("no list has 2^64 items to count") }
  @high.push(carry)
}

// A rising counter carries on from a digit that was 1, and a falling one from a digit that was 0.
inline fn step(edit digit: Row, edit carry: Row, falling: Row) {
  for k in 0..4 {
    (digit[k], carry[k]) = (digit[k] ^ carry[k], carry[k] & (digit[k] ^ falling[k]))
  }
}

pub inline fn is_blank(row: Row) -> Bool {
  var set: u64 = 0
  for k in 0..4 { set |= row[k] }
  set == 0
}

fn Tally.width(self) -> Size { low_places + @high.size }

fn Tally.digit(self, word: Word, place: Size) -> u64 {
  require place < @width()

  if place < low_places { @low[place][word] } else { @high[place - low_places][word] }
}

pub fn Tally.count(self, word: Word, lane: QuestionId) -> Size {
  var count: u64 = 0
  for place in 0..@width() { count |= ((@digit(word, place) >> lane) & 1) << place }
  Size.of(count) else panic("a tally counts the items of a list")
}

// Returns the lanes of a word whose counter is at least `needed`.
pub fn Tally.reaching(self, word: Word, needed: u64) -> u64 {
  if needed.bit_width() > @width() { return 0 }

  // After each pass, this compares the digits up to that place.
  var reached = u64.max_value()
  for place in 0..@width() {
    digit = @digit(word, place)
    reached = if ((needed >> place) & 1) == 1 { reached & digit } else { reached | digit }
  }

  reached
}

// Returns those of some lanes in which two words' counters have the highest sum.
pub fn Tally.with_highest_sum(self, one: Word, other: Word, among: u64) -> u64 {
  claim (result & ~among) == 0 and (result == 0) == (among == 0)

  // From the top digit down, a lane can only catch up if it's at most one behind.
  var leading = among, one_behind: u64 = 0
  for place in reverse 0..@width() {
    invariant ((leading | one_behind) & ~among) == 0 and (leading == 0) == (among == 0)

    (a, b) = (@digit(one, place), @digit(other, place))
    (gains_two, gains_one, gains_none) = (a & b, a ^ b, ~(a | b))

    // These are the lanes at each level, from one below the last lead to two above it.
    levels = [
      one_behind & gains_one,
      (leading & gains_none) | (one_behind & gains_two),
      leading & gains_one,
      leading & gains_two,
    ]

    top = if levels[3] != 0 { 3 } else { 1 + Int(levels[2] != 0) }
    (leading, one_behind) = (levels[top], levels[top - 1])
  }

  leading
}
