// Sixty-four hypotheses side by side. Bit q of a word is lane q, in which question q is the next
// to be answered and all the others stay as they are.

import ./answers { QuestionId }

must only panic explicitly

// The lanes in which something happens, if the answer is yes and if it's no.
pub data Lanes { if_yes: u64 = 0, if_no: u64 = 0 }

pub fn Lanes.union(self, other: Lanes) -> Lanes {
  Lanes { if_yes: @if_yes | other.if_yes, if_no: @if_no | other.if_no }
}

fn Lanes.intersection(self, other: Lanes) -> Lanes {
  Lanes { if_yes: @if_yes & other.if_yes, if_no: @if_no & other.if_no }
}

// Returns the lanes that are set at least `needed` times, among `first` and the items' lanes.
pub fn at_least<T>(needed: Int, first: Lanes, items: [T], lanes_of: pure fn(T) -> Lanes) -> Lanes {
  require needed >= 1

  var once = first, twice = Lanes {}
  for item in items {
    lanes = lanes_of(item)
    twice = twice.union(once.intersection(lanes))
    once = once.union(lanes)
  }

  // One answer seldom settles several parts of a rule, so there's seldom a need to count further.
  if needed == 1 { return once }
  if needed == 2 or twice == Lanes {} { return twice }

  var if_yes = Tally.new(), if_no = Tally.new()
  if_yes.add(first.if_yes)
  if_no.add(first.if_no)
  for item in items {
    lanes = lanes_of(item)
    if_yes.add(lanes.if_yes)
    if_no.add(lanes.if_no)
  }

  Lanes { if_yes: if_yes.reaching(u64(needed)), if_no: if_no.reaching(u64(needed)) }
}

// A binary counter for each lane. Word n of `digits` has digit n of all 64 counters, and only the
// first `width` words are in use.
pub type Tally { digits: [u64; 64], width: Size } where width <= 64

pub fn Tally.new() -> Tally { Tally { digits: [0; 64], width: 0 } }

// Adds one to the counter of each lane that's set.
pub fn Tally.add(edit self, lanes: u64) {
  var carry = lanes
  for place in 0..@width {
    digit = @digits[place]
    @digits[place] = digit ^ carry
    carry &= digit
  }

  if carry != 0 {
    if @width == 64 { panic("no list has 2^64 items to count") }
    @digits[@width] = carry
    @width += 1
  }
}

pub fn Tally.count(self, lane: QuestionId) -> Size {
  var count: u64 = 0
  for place in 0..@width { count |= ((@digits[place] >> lane) & 1) << place }
  Size.of(count) else panic("a tally counts the items of a list")
}

// Returns the lanes whose counter is at least `needed`.
fn Tally.reaching(self, needed: u64) -> u64 {
  // After each pass, this compares the digits up to that place.
  var reached = u64.max_value()
  for place in 0..max(@width, needed.bit_width()) {
    digit = @digits[place]
    reached = if ((needed >> place) & 1) == 1 { reached & digit } else { reached | digit }
  }

  reached
}
