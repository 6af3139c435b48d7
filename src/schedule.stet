// Packs gates into blocks that can be evaluated together, and drops those that no form needs.

import ./block { Block, Column }
import ./circuit { Circuit, Single, Step, padding_gate }
import ./gate { Gate }
import ./state { Signal, gate_of, is_negation, signal_of, words_per_state }
import ./transpose { Words, width }

must only panic explicitly

// A wider `or` is split up, so that its parts can fill a block.
pub const max_or_inputs = 8

pub fn arrange(gates: [Gate], outputs: [Signal]) -> Circuit {
  claim result.outputs.size == outputs.size

  groups = in_groups(gates, outputs)
  var positions = List<Size>.filled(gates.size, padding_gate), gate_count: Size = padding_gate + 1
  var steps = List<Step>()
  steps.reserve_exact(groups.size)
  for group in groups {
    members = group.map(at => {
      gate = entry(gates, at)
      Gate { ..gate, inputs: moved(gate.inputs, positions, gate_count) }
    })

    steps.push(step_for(members, first_gate: gate_count))
    first_gate = gate_count
    gate_count = Size.of(first_gate + group.size) else panic("a gate is an item of a list")
    for k, at in group { entry(edit positions, at) = first_gate + k }
  }

  Circuit { gate_count, steps, outputs: moved(outputs, positions, gate_count) }
}

fn moved(signals: [Signal], positions: [Size], placed: Size) -> List<Signal> {
  claim result.size == signals.size and every signal in result { signal < 2 * placed }

  signals.map(signal => {
    position = entry(positions, gate_of(signal))
    if not padding_gate < position < placed { panic("a gate is placed before its readers") }
    signal_of(position, is_negation(signal))
  })
}

fn step_for(gates: [Gate], first_gate: Size) -> Step {
  require first_gate > padding_gate
  proved require every gate in gates {
    every input in gate.inputs { input < 2 * first_gate }
  }

  if gates is [gate] and kind_of(gate) == single {
    return :single(Single { position: first_gate, gate })
  }

  if gates.size > width { panic("a group fits in a block") }

  var wants_yes: Words = [0; width], wants_no: Words = [0; width], columns = List<Column>()
  blank = Column { offsets: [words_per_state * padding_gate; width], negations: 0 }
  for k, gate in gates {
    (wants_yes[k], wants_no[k]) = (gate.wants_yes, gate.wants_no)
    columns.grow_to(gate.inputs.size, blank)
    for at, input in gate.inputs {
      columns[at].offsets[k] =
        Size.of(words_per_state * gate_of(input)) else panic("a gate is an item of a list")
      columns[at].negations |= u8(is_negation(input)) << k
    }
  }

  columns.shrink_to_fit()
  :block(Block { first_gate, wants_yes, wants_no, columns })
}

// An `or`'s kind is its number of inputs. The other gates are of this kind, and are evaluated
// singly.
const single = max_or_inputs + 1

fn kind_of(gate: Gate) -> Size {
  if gate.needed == 1 { min(gate.inputs.size, single) } else { single }
}

data Ready { depth: Size, gate: Size }

fn is_deeper(one: Ready, other: Ready) -> Bool { one.depth > other.depth }

// Groups the gates so that each reads only earlier groups. It works back from the outputs, and
// leaves a gate until its depth is reached, unless it can fill a group of much the same kind.
fn in_groups(gates: [Gate], outputs: [Signal]) -> List<List<Size>> {
  depths = depths_of(gates)
  var unplaced_readers = reader_counts(gates, outputs), released = copy outputs
  var ready = List.filled_by(single + 1, _ => Heap<Ready>()), groups = List<List<Size>>()
  for depth in reverse 0..=(depths.max() else 0) {
    for signal in released {
      gate = gate_of(signal)
      edit readers = entry(edit unplaced_readers, gate)
      if readers > 1 {
        readers -= 1
        continue
      }

      ready[kind_of(entry(gates, gate))].push(Ready { depth: entry(depths, gate), gate }, is_deeper)
    }

    released.clear()
    for kind in reverse 0..=single {
      // Each group takes at least one gate of this kind.
      for _ in 0..ready[kind].size {
        if ready[kind].peek()?.depth != depth { break }

        group = take_group(edit ready[..=kind], if kind == single { 1 } else { width })
        for gate in group { released.extend(entry(gates, gate).inputs) }
        groups.push(group)
      }
    }
  }

  groups.reverse()
  groups
}

// Takes the deepest gates of the last kind, and if there's room, of the kinds before it.
fn take_group(edit ready: [Heap<Ready>], room: Size) -> List<Size> {
  var group = List<Size>()
  for kind in reverse 0..ready.size {
    for _ in group.size..room {
      next = ready[kind].pop(is_deeper) else break
      group.push(next.gate)
    }
  }

  group
}

// A gate's depth is the length of the longest chain of gates that it reads.
fn depths_of(gates: [Gate]) -> List<Size> {
  var depths = List<Size>.filled(gates.size, 0)
  for at, gate in gates {
    var depth: Size = 0
    for input in gate.inputs { depth = max(depth, entry(depths, gate_of(input)) + 1) }
    depths[at] = depth
  }

  depths
}

// Counts the outputs that read each gate, and the gates that read it and are needed themselves.
fn reader_counts(gates: [Gate], outputs: [Signal]) -> List<Int> {
  var reads = copy outputs, is_needed = List.filled(gates.size, false)
  for output in outputs { entry(edit is_needed, gate_of(output)) = true }
  for at, gate in reverse gates {
    if not is_needed[at] { continue }
    for input in gate.inputs { entry(edit is_needed, gate_of(input)) = true }
    reads.extend(gate.inputs)
  }

  var counts = List.filled(gates.size, 0)
  for at, signal in reads {
    invariant every count in counts { count <= at }

    entry(edit counts, gate_of(signal)) += 1
  }

  counts
}

fn entry<T>(table: [T], gate: Size) -> edit T {
  table.get(gate) else panic("a signal is of one of the gates")
}
