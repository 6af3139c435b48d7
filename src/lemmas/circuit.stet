// Why more answers never unsettle a gate, by induction along the circuit.

part of circuit

pub proof fn settled_gates_stay(circuit: Circuit, earlier: Answers, later: Answers) {
  require later.extends(earlier)
  claim keeps_settled(circuit.truths(earlier), circuit.truths(later))

  each_gate_stays(circuit.gates, circuit.wires, earlier, later)
}

proof fn each_gate_stays(gates: [Gate], wires: [Size], earlier: Answers, later: Answers) {
  require later.extends(earlier)
  claim keeps_settled(truths_of(gates, wires, earlier), truths_of(gates, wires, later))

  if gates.last() is some(last) {
    rest = gates[..gates.size - 1]
    each_gate_stays(rest, wires, earlier, later)
    one_gate_stays(
      last,
      wires,
      earlier,
      later,
      truths_of(rest, wires, earlier),
      truths_of(rest, wires, later),
    )
  }
}

proof fn one_gate_stays(
  gate: Gate,
  wires: [Size],
  earlier: Answers,
  later: Answers,
  before: [Truth],
  after: [Truth],
) {
  require later.extends(earlier), keeps_settled(before, after)
  claim gate.truth(wires, earlier, before) == :open
    or gate.truth(wires, later, after) == gate.truth(wires, earlier, before)

  if gate is :threshold(threshold) { threshold_stays(threshold, earlier, later, before, after) }
}
