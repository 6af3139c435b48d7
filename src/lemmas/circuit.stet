// Why more answers never unsettle a gate: they can only add to the operands that hold, and take
// away from those that could.

part of circuit

pub spec fn keeps_settled(before: [Truth], after: [Truth]) -> Bool {
  after.size == before.size and every at, truth in before { truth == :open or after[at] == truth }
}

pub proof fn settled_gates_stay(circuit: Circuit, earlier: Answers, later: Answers) {
  require later.extends(earlier)
  claim keeps_settled(circuit.truths(earlier), circuit.truths(later))

  each_gate_stays(circuit.gates, earlier, later)
}

proof fn each_gate_stays(gates: [Gate], earlier: Answers, later: Answers) {
  require later.extends(earlier)
  claim keeps_settled(truths_of(gates, earlier), truths_of(gates, later))

  if gates.last() is some(last) {
    rest = gates[..gates.size - 1]
    each_gate_stays(rest, earlier, later)
    one_gate_stays(last, earlier, later, truths_of(rest, earlier), truths_of(rest, later))
  }
}

proof fn one_gate_stays(
  gate: Gate,
  earlier: Answers,
  later: Answers,
  before: [Truth],
  after: [Truth],
) {
  require later.extends(earlier), keeps_settled(before, after)
  claim gate.truth(earlier, before) == :open
    or gate.truth(later, after) == gate.truth(earlier, before)

  extending_keeps_bits(earlier, later)
  held = gate.holding_questions(earlier)
  holding = gate.holding_questions(later)
  possible = holding | gate.open_questions(later)
  subset_has_fewer_bits(held, holding)
  subset_has_fewer_bits(holding, possible)
  subset_has_fewer_bits(possible, held | gate.open_questions(earlier))
  prove gate.holding_count(earlier, before) <= gate.holding_count(later, after)
  prove gate.holding_count(later, after) <= gate.possible_count(later, after)
  prove gate.possible_count(later, after) <= gate.possible_count(earlier, before)
}

proof fn subset_has_fewer_bits(subset: u64, set: u64) {
  require (subset & ~set) == 0
  claim subset.count_ones() <= set.count_ones()
}
