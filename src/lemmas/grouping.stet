// Why every gate that's needed gets a group, and only after all of its readers have.

part of grouping

spec fn times_read(signals: [Signal], gate: Int) -> Int {
  signals.count(signal => gate_of(signal) == gate)
}

// How often a gate is read by the chosen gates from some position on.
spec fn reads_from(start: Size, gates: [Gate], is_chosen: [Bool], gate: Int) -> Int {
  require gates.size < 1 << 56
  claim result >= 0
  decreases gates.size - start

  reader = gates.get(start) else return 0
  own = if is_chosen.get(start) == true { times_read(reader.inputs, gate) } else { 0 }
  own + reads_from(start + 1, gates, is_chosen, gate)
}

spec fn are_depths(depths: [Size], gates: [Gate]) -> Bool {
  depths.size == gates.size and every at, gate in gates {
    every input in gate.inputs { gate_of(input) < at and depths[gate_of(input)] < depths[at] }
  }
}

spec fn are_needed_from(
  start: Size,
  gates: [Gate],
  outputs: [Signal],
  reads: [Signal],
  is_needed: [Bool],
) -> Bool {
  require gates.size < 1 << 56

  is_needed.size == gates.size
    and are_of(reads, gates.size)
    and every gate, is_marked in is_needed {
      is_marked == (times_read(reads, gate) > 0)
        and times_read(reads, gate)
          == times_read(outputs, gate) + reads_from(start, gates, is_needed, gate)
    }
}

// Whether all that the outputs and these groups read is either left, or in a group after them.
spec fn Backlog.completes(self, groups: [List<Size>], outputs: [Signal]) -> Bool {
  (every output in outputs { @has_after(groups, 0, gate_of(output)) })
    and every at, group in groups {
      is_one_step(group, @gates) and every member in group {
        every input in @gates[member].inputs { @has_after(groups, at + 1, gate_of(input)) }
      }
    }
}

spec fn Backlog.has_after(self, groups: [List<Size>], start: Int, gate: Size) -> Bool {
  @is_left.get(gate) == true or is_placed(groups, start, groups.size, gate)
}

// Whether no gate is left that's deeper than this, or as deep and of this kind or a later one.
spec fn Backlog.is_done_from(self, depth: Int, kind: Int) -> Bool {
  every gate, own in @depths {
    if @is_left[gate] {
      own < depth or (own == depth and kind_of(@gates[gate]) < kind)
    }
  }
}

spec fn Backlog.is_ready_for(self, depth: Int) -> Bool {
  every gate, own in @depths {
    if @is_left[gate] { own < depth or (own == depth and @readers[gate] == 0) }
  }
}

// Whether this is what's left once a group is taken, and has all that the group reads.
spec fn Backlog.is_without(self, group: [Size], before: Backlog) -> Bool {
  before.gates == @gates
    and (every gate, is_left in @is_left {
      is_left == (before.is_left[gate] and not group.has(gate))
    })
    and every member in group {
      member < @gates.size and every input in @gates[member].inputs { @readers[gate_of(input)] > 0 }
    }
}

proof fn same_readers_read_the_same(
  start: Size,
  gates: [Gate],
  one: [Bool],
  other: [Bool],
  gate: Int,
) {
  require gates.size < 1 << 56, every at in start..gates.size { one.get(at) == other.get(at) }
  claim reads_from(start, gates, one, gate) == reads_from(start, gates, other, gate)
  decreases gates.size - start

  if start < gates.size {
    same_readers_read_the_same(start + 1, gates, one, other, gate)
  }
}

proof fn reads_without(reader: Size, start: Size, gates: [Gate], is_left: [Bool], gate: Int) {
  require reader < gates.size, gates.size == is_left.size, gates.size < 1 << 56, is_left[reader]
  claim reads_from(start, gates, is_left, gate)
    == reads_from(start, gates, is_left.with_item_at(reader, false), gate)
      + if start <= reader { times_read(gates[reader].inputs, gate) } else { 0 }
  decreases gates.size - start

  if start < gates.size { reads_without(reader, start + 1, gates, is_left, gate) }
}

proof fn inputs_have_readers(backlog: Backlog, reader: Size) {
  require reader < backlog.gates.size, backlog.is_left[reader]
  claim every input in backlog.gates[reader].inputs { backlog.readers[gate_of(input)] > 0 } by {
    reads_without(reader, 0, backlog.gates, backlog.is_left, gate_of(input))
  }
}

// A gate's readers are deeper than it, so none is left by the time that its depth is reached.
proof fn deepest_are_ready(backlog: Backlog, depth: Size) {
  require backlog.is_done_from(depth + 1, 0), backlog.released.is_empty()
  claim backlog.is_ready_for(depth)

  prove every gate, own in backlog.depths {
    if own == depth { backlog.readers[gate] == 0 }
  } by {
    deepest_is_unread(backlog, gate, 0)
  }
}

proof fn deepest_is_unread(backlog: Backlog, gate: Size, start: Size) {
  require gate < backlog.gates.size, backlog.is_done_from(backlog.depths[gate] + 1, 0)
  claim reads_from(start, backlog.gates, backlog.is_left, gate) == 0
  decreases backlog.gates.size - start

  if start < backlog.gates.size { deepest_is_unread(backlog, gate, start + 1) }
}

proof fn kind_is_done(backlog: Backlog, depth: Size, kind: Kind) {
  spec entries = backlog.ready[kind].items()

  require backlog.is_ready_for(depth), backlog.is_done_from(depth, kind + 1)
  require entries.is_empty() or entries[0].depth != depth

  claim backlog.is_done_from(depth, kind)

  if not entries.is_empty() {
    prove entries.count_of(entries[0]) > 0
    prove every at in 0..entries.size { entries[at].depth <= entries[0].depth }
  }

  prove every gate, own in backlog.depths {
    if backlog.is_left[gate] and own == depth { kind_of(backlog.gates[gate]) != kind }
  } by {
    prove entries.count_of(Ready { depth, gate }) == 0
  }
}

proof fn one_more_group(
  before: Backlog,
  after: Backlog,
  groups: [List<Size>],
  group: List<Size>,
  outputs: [Signal],
) {
  require before.completes(groups, outputs),
    after.is_without(group, before),
    is_one_step(group, after.gates)
  claim after.completes(groups + [group], outputs)

  prove every start: Int, gate: Size {
    if start <= groups.size and before.has_after(groups, start, gate) {
      after.has_after(groups + [group], start, gate)
    }
  }
}
