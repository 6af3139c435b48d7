// Why more answers never unsettle a gate: they can only add to the operands that hold, and
// take away from those that could.

part of gate

pub proof fn one_gate_stays(
  gate: Gate,
  earlier: Answers,
  later: Answers,
  before: [Truth],
  after: [Truth],
) {
  require later.extends(earlier), keeps_settled(before, after)
  claim gate.truth(earlier, before) == :open
    or gate.truth(later, after) == gate.truth(earlier, before)

  extending_keeps_bits(earlier, later)
  held = gate.holding_questions(earlier)
  holding = gate.holding_questions(later)
  possible = holding | (gate.questions() & ~later.known)
  subset_has_fewer_bits(held, holding)
  subset_has_fewer_bits(holding, possible)
  subset_has_fewer_bits(possible, held | (gate.questions() & ~earlier.known))
  prove gate.holding_count(earlier, before) <= gate.holding_count(later, after)
  prove gate.holding_count(later, after) <= gate.possible_count(later, after)
  prove gate.possible_count(later, after) <= gate.possible_count(earlier, before)
}

proof fn subset_has_fewer_bits(subset: u64, set: u64) {
  require (subset & ~set) == 0
  claim subset.count_ones() <= set.count_ones()
}
