// Packs each group of gates into a step, and moves the signals to where the gates now are.

import ./block { Block, Column }
import ./circuit { Circuit, Single, Step, are_steps_for }
import ./gate { Gate, are_wired }
import ./grouping { in_groups, is_placed, kind_of, single }
import ./rule { Rule, any_of }
import ./state {
  Signal, earlier_signals_mean, earlier_nonpadding_signals_mean, gate_of, is_negation, padding_gate,
  signal_of, words_per_state,
}
import ./transpose { Words, width }

must only panic explicitly

// `rules` has each gate's rule, and `meant` has each output's.
internal fn arrange(
  gates: [Gate],
  outputs: [Signal],
  rules: ProofOnly<[Rule]>,
  meant: ProofOnly<[Rule]>,
) -> Circuit {
  proved require are_wired(gates, rules) and earlier_signals_mean(outputs, meant, rules, rules.size)
  claim result.computes(meant)

  groups = in_groups(gates, outputs)
  var positions = List<Position>.filled(gates.size, padding_gate)
  var gate_count: Size = padding_gate + 1
  var steps = List<Step>()
  spec var placed: List<Rule> = [any_of([])]
  steps.reserve_exact(groups.size)
  for at, group in groups {
    // Moving a gate never changes its rule.
    invariant are_positions(positions, rules, placed)
    invariant placed.size == gate_count and are_steps_for(steps, placed)
    invariant every gate, position in positions {
      position != padding_gate or not is_placed(groups, 0, at, gate)
    }

    members = moved_gates(group, gates, positions, proof_only(rules), proof_only(placed))
    step = step_for(members, gate_count, proof_only(placed))
    spec added = members.map(member => member.rule())
    proof circuit.one_more_step(steps, placed, step, added)
    steps.push(step)
    place(edit positions, group, gate_count)
    spec placed = placed + added
    gate_count += group.size
  }

  moved_outputs = moved(outputs, positions, meant, rules, proof_only(placed))
  Circuit.new(gate_count, steps, moved_outputs, proof_only(placed))
}

// A gate that isn't placed yet is at `padding_gate`. A list has at most 2^48 groups, of 8 gates
// each.
type Position = Int where 0 <= it < 1 << 52

fn place(edit positions: [Position], group: [Size], first_gate: Size) {
  proved require first_gate + group.size <= 1 << 52
    and every gate in group { gate < positions.size }
  claim has_placed(positions, old positions, group, first_gate)

  for k, gate in group { positions[gate] = first_gate + k }
}

fn moved_gates(
  group: [Size],
  gates: [Gate],
  positions: [Position],
  rules: ProofOnly<[Rule]>,
  placed: ProofOnly<[Rule]>,
) -> List<Gate> {
  proved require are_wired(gates, rules) and are_positions(positions, rules, placed)
  proved require every at in group { at < gates.size and are_placed(gates[at].inputs, positions) }
  claim result.size == group.size and every k, member in result {
    member.needed == gates[group[k]].needed
      and member.rule() == rules[group[k]]
      and member.reads(placed, placed.size)
  }

  var members = List<Gate>()
  members.reserve_exact(group.size)
  for done, at in group {
    invariant members.size == done and every k, member in members {
      member.needed == gates[group[k]].needed
        and member.rule() == rules[group[k]]
        and member.reads(placed, placed.size)
    }

    gate = gates[at]
    members.push(Gate {
      ..gate,
      inputs: moved(gate.inputs, positions, proof_only(gate.input_rules), rules, placed),
    })
  }

  members
}

fn moved(
  signals: [Signal],
  positions: [Position],
  meant: ProofOnly<[Rule]>,
  rules: ProofOnly<[Rule]>,
  placed: ProofOnly<[Rule]>,
) -> List<Signal> {
  proved require earlier_signals_mean(signals, meant, rules, rules.size)
  proved require are_positions(positions, rules, placed) and are_placed(signals, positions)
  claim result.size == signals.size
    and earlier_nonpadding_signals_mean(result, meant, placed, placed.size)

  var after = copy signals
  for at, signal in signals {
    after[at] = signal_of(positions[gate_of(signal)], is_negation(signal))
  }

  after
}

fn step_for(gates: [Gate], first_gate: Position, placed: ProofOnly<[Rule]>) -> Step {
  proved require first_gate > padding_gate and 1 <= gates.size <= width
  proved require every gate in gates {
    gate.reads(placed, first_gate) and (gates.size == 1 or gate.needed == 1)
  }

  claim result.first_gate() == first_gate and result.gates() == gates and result.is_packed()

  if gates is [gate] and kind_of(gate) == single {
    return :single(Single { position: first_gate, gate })
  }

  var wants_yes: Words = [0; width], wants_no: Words = [0; width], column_count: Size = 0
  for k, gate in gates {
    invariant every j in 0..k {
      wants_yes[j] == gates[j].wants_yes
        and wants_no[j] == gates[j].wants_no
        and gates[j].inputs.size <= column_count
    }

    (wants_yes[k], wants_no[k]) = (gate.wants_yes, gate.wants_no)
    column_count = max(column_count, gate.inputs.size)
  }

  var columns = List<Column>()
  columns.reserve_exact(column_count)
  for at in 0..column_count {
    invariant columns.size == at
      and every done, column in columns { column.has_inputs(gates, done) }

    columns.push(column_for(gates, at))
  }

  :block(Block { first_gate, wants_yes, wants_no, columns, gates: proof_only(gates) })
}

// Takes one input from each gate that has so many.
fn column_for(gates: [Gate], at: Size) -> Column {
  proved require gates.size <= width and every gate in gates {
    every input in gate.inputs { gate_of(input) < 1 << 52 }
  }

  claim result.has_inputs(gates, at)

  var column = Column { offsets: [words_per_state * padding_gate; width], negations: 0 }
  for k, gate in gates {
    invariant column.has_inputs(gates[..k], at)

    input = gate.inputs.get(at) else continue
    column.offsets[k] = words_per_state * gate_of(input)
    column.negations |= u8(is_negation(input)) << k
  }

  column
}

// The definitions from here on are only for claims.

// Whether each gate that has a position has its own rule there.
spec fn are_positions(positions: [Position], rules: [Rule], placed: [Rule]) -> Bool {
  positions.size == rules.size and every gate, position in positions {
    position == padding_gate or placed.get(position) == rules[gate]
  }
}

spec fn are_placed(signals: [Signal], positions: [Position]) -> Bool {
  every signal in signals {
    positions.get(gate_of(signal)) is some(position) and position != padding_gate
  }
}

spec fn has_placed(after: [Position], before: [Position], group: [Size], first_gate: Size) -> Bool {
  after.size == before.size and every gate, position in after {
    if group.has(gate) {
      group.get(position - first_gate) == gate
    } else {
      position == before[gate]
    }
  }
}
