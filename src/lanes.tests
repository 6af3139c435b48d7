import ./helpers { has_lane }
import ./state { State, signal_of }

test "at_least agrees with counting one lane at a time" (first: Row, rest: List<State>) {
  words = rest.flat_map(state => copy state.words()[..])
  inputs = List.filled_by(rest.size, gate => signal_of(gate))
  all = rest.map(state => state.turning()) + [first]
  counts = List.filled_by(4, word => {
    List.filled_by(64, lane => all.count(row => has_lane(row[word], lane)))
  })

  for times in 1..=all.size + 1 {
    needed = [times, times, all.size + 2 - times, all.size + 2 - times]
    for word, found in at_least(needed, first, inputs, words) {
      for lane, count in counts[word] { expect has_lane(found, lane) == (count >= needed[word]) }
    }
  }
}
