// Drops the gates that no form needs, and puts the rest in long runs of one kind, so that the
// processor seldom has to guess what comes next.

import ./circuit { Circuit, Gate, Output, Span }
import ./threshold { Threshold }

must only panic explicitly

pub fn arrange(gates: [Gate], wires: [Size], take outputs: List<Output>) -> Circuit {
  var is_needed = List.filled(gates.size, false)
  for output in outputs { entry(edit is_needed, output.gate) = true }
  for at, gate in reverse gates {
    if not is_needed[at] { continue }
    for input in gate.inputs(wires) { entry(edit is_needed, input) = true }
  }

  // The kinds take turns, and a gate joins the first run of its kind that its inputs are ready for.
  var runs = List<Size>(), order = List<Size>()
  for at, gate in gates {
    var ready: Size = 0
    for input in gate.inputs(wires) { ready = max(ready, entry(runs, input)) }
    runs.push(ready + (kind_of(gate) - ready).floor_mod(kind_count))
    if is_needed[at] { order.push(at) }
  }

  order.sort_by_int(at => runs[at])
  var positions = List<Size>.filled(gates.size, 0)
  for position, at in order { positions[at] = position }
  for edit output in outputs { output.gate = entry(positions, output.gate) }
  var moved = List<Size>()
  moved.reserve_exact(wires.size)
  arranged = order.map(at => {
    inputs = gates[at].inputs(wires).map(input => entry(positions, input))
    match gates[at] {
      :question(question, wants_yes) => Gate.question(question, wants_yes)
      :none_of(span) => {
        start = moved.size
        moved.extend(inputs)
        :none_of(Span { ..span, start })
      }
      :threshold(threshold) => :threshold(Box.of(Threshold { ..threshold, inputs }))
    }
  })

  Circuit { gates: arranged, wires: moved, outputs }
}

const kind_count = 14

fn kind_of(gate: Gate) -> Int {
  match gate {
    :question(_, _) => 0
    :none_of(span) => min(span.count, kind_count - 2)
    :threshold(_) => kind_count - 1
  }
}

fn entry<T>(table: [T], gate: Size) -> edit T {
  table.get(gate) else panic("a gate reads only earlier gates")
}
