// Packs gates into blocks that can be evaluated together, and drops those that no form needs.

import ./block { Block, Column }
import ./circuit { Circuit, Single, Step, padding_gate }
import ./gate { Gate }
import ./grouping { are_in_order, are_of, in_groups, kind_of, single }
import ./state { Signal, gate_of, is_negation, signal_of, words_per_state }
import ./transpose { Words, width }

must only panic explicitly

pub fn arrange(gates: [Gate], outputs: [Signal]) -> Circuit {
  proved require are_in_order(gates) and are_of(outputs, gates.size)
  claim result.outputs.size == outputs.size

  groups = in_groups(gates, outputs)
  var positions = List<Size>.filled(gates.size, padding_gate), gate_count: Size = padding_gate + 1
  var steps = List<Step>()
  steps.reserve_exact(groups.size)
  for group in groups {
    members = group.map(at => {
      gate = entry(gates, at)
      Gate { ..gate, inputs: moved(gate.inputs, positions, gate_count) }
    })

    steps.push(step_for(members, first_gate: gate_count))
    first_gate = gate_count
    gate_count = Size.of(first_gate + group.size) else panic("a gate is an item of a list")
    for k, at in group { entry(edit positions, at) = first_gate + k }
  }

  Circuit { gate_count, steps, outputs: moved(outputs, positions, gate_count) }
}

fn moved(signals: [Signal], positions: [Size], placed: Size) -> List<Signal> {
  claim result.size == signals.size and every signal in result { signal < 2 * placed }

  signals.map(signal => {
    position = entry(positions, gate_of(signal))
    if not padding_gate < position < placed { panic("a gate is placed before its readers") }
    signal_of(position, is_negation(signal))
  })
}

fn step_for(gates: [Gate], first_gate: Size) -> Step {
  require first_gate > padding_gate
  proved require every gate in gates {
    every input in gate.inputs { input < 2 * first_gate }
  }

  if gates is [gate] and kind_of(gate) == single {
    return :single(Single { position: first_gate, gate })
  }

  if gates.size > width { panic("a group fits in a block") }

  var wants_yes: Words = [0; width], wants_no: Words = [0; width], columns = List<Column>()
  blank = Column { offsets: [words_per_state * padding_gate; width], negations: 0 }
  for k, gate in gates {
    (wants_yes[k], wants_no[k]) = (gate.wants_yes, gate.wants_no)
    columns.grow_to(gate.inputs.size, blank)
    for at, input in gate.inputs {
      columns[at].offsets[k] =
        Size.of(words_per_state * gate_of(input)) else panic("a gate is an item of a list")
      columns[at].negations |= u8(is_negation(input)) << k
    }
  }

  columns.shrink_to_fit()
  :block(Block { first_gate, wants_yes, wants_no, columns })
}

fn entry<T>(table: [T], gate: Size) -> edit T {
  table.get(gate) else panic("a signal is of one of the gates")
}
