// Sixty-four hypotheses side by side. Bit q of a word is lane q, in which question q is the next
// to be answered and all the others stay as they are.

import ./tally { Tally }

must only panic explicitly

// The lanes in which something happens, if the answer is yes and if it's no.
pub data Lanes { if_yes: u64 = 0, if_no: u64 = 0 }

pub fn Lanes.union(self, other: Lanes) -> Lanes {
  Lanes { if_yes: @if_yes | other.if_yes, if_no: @if_no | other.if_no }
}

fn Lanes.intersection(self, other: Lanes) -> Lanes {
  Lanes { if_yes: @if_yes & other.if_yes, if_no: @if_no & other.if_no }
}

// Returns the lanes that are set at least `needed` times, among `first` and the items' lanes.
pub fn at_least<T>(needed: Int, first: Lanes, items: [T], lanes_of: pure fn(T) -> Lanes) -> Lanes {
  require needed >= 1

  var once = first, twice = Lanes {}
  for item in items {
    lanes = lanes_of(item)
    twice = twice.union(once.intersection(lanes))
    once = once.union(lanes)
  }

  // One answer seldom settles several parts of a rule, so there's seldom a need to count further.
  if needed == 1 { return once }
  if needed == 2 or twice == Lanes {} { return twice }

  var tally = Tally.new()
  tally.add([first.if_yes, first.if_no, 0, 0])
  for item in items {
    lanes = lanes_of(item)
    tally.add([lanes.if_yes, lanes.if_no, 0, 0])
  }

  Lanes { if_yes: tally.reaching(0, u64(needed)), if_no: tally.reaching(1, u64(needed)) }
}
