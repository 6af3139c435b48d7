// Why more answers never unsettle a gate, by induction along the steps.

part of circuit

pub proof fn settled_gates_stay(circuit: Circuit, earlier: Answers, later: Answers) {
  require later.extends(earlier)
  claim keeps_settled(circuit.truths(earlier), circuit.truths(later))

  each_step_keeps(circuit.steps, earlier, later)
}

proof fn each_step_keeps(steps: [Step], earlier: Answers, later: Answers) {
  require later.extends(earlier)
  claim keeps_settled(truths_of(steps, earlier), truths_of(steps, later))

  if steps.last() is some(last) {
    rest = steps[..steps.size - 1]
    each_step_keeps(rest, earlier, later)
    one_step_keeps(last, earlier, later, truths_of(rest, earlier), truths_of(rest, later))
  }
}

proof fn one_step_keeps(
  step: Step,
  earlier: Answers,
  later: Answers,
  before: [Truth],
  after: [Truth],
) {
  require later.extends(earlier), keeps_settled(before, after)
  claim keeps_settled(step.applied_to(before, earlier), step.applied_to(after, later))

  if step is :block(block) {
    block_stays(
      block,
      earlier,
      later,
      first(before, block.first_gate),
      first(after, block.first_gate),
    )
  }

  if step is :single(Single { position, gate }) {
    one_gate_stays(gate, earlier, later, first(before, position), first(after, position))
  }
}
