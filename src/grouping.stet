// Decides which gates are evaluated together, and in what order. Those that no form needs are left
// out.

import ./gate { Gate }
import ./state { Signal, gate_of }
import ./transpose { width }

part lemmas/grouping

must only panic explicitly

// A wider `or` is split up, so that its parts can fill a block.
pub const max_or_inputs = 8

// An `or`'s kind is its number of inputs. The other gates are of this kind, and are evaluated
// singly.
pub const single = max_or_inputs + 1

pub type Kind = Int where 0 <= it <= single

pub fn kind_of(gate: Gate) -> Kind {
  if gate.needed == 1 { min(gate.inputs.size, single) } else { single }
}

// Groups the gates so that each reads only earlier groups. It works back from the outputs, and
// leaves a gate until its depth is reached, unless it can fill a group of much the same kind.
internal fn in_groups(gates: [Gate], outputs: [Signal]) -> List<List<Size>> {
  proved require are_in_order(gates) and are_of(outputs, gates.size)
  claim every output in outputs { is_placed(result, 0, result.size, gate_of(output)) }
  claim every at, group in result {
    is_one_step(group, gates) and every member in group {
      every input in gates[member].inputs { is_placed(result, 0, at, gate_of(input)) }
    }
  }

  var backlog = Backlog.new(gates, outputs), groups = List<List<Size>>()
  for depth in reverse 0..(backlog.depths.max() else 0) + 1 {
    invariant backlog.gates == gates and backlog.completes(groups, outputs)
    invariant backlog.is_done_from(depth, 0)

    backlog.release()
    proof deepest_are_ready(backlog, depth)
    backlog.take_depth(depth, edit groups, proof_only(outputs))
  }

  spec backward = groups
  groups.reverse()
  prove every start in 0..=groups.size {
    every gate: Size {
      if is_placed(backward, start, groups.size, gate) {
        is_placed(groups, 0, groups.size - start, gate)
      }
    }
  }

  groups
}

data Ready { depth: Size, gate: Size }

fn is_deeper(one: Ready, other: Ready) -> Bool { one.depth > other.depth }

// The gates that are needed, and aren't yet in a group.
type Backlog {
  gates: [Gate],
  depths: List<Size>,
  is_left: ProofOnly<List<Bool>>,
  readers: List<Int>,  // How often each gate is read, by `released` and the gates that are left.
  released: List<Signal>,  // These are read by outputs or placed gates, but are still counted.
  ready: List<Heap<Ready>>,  // For each kind, the gates that are left and have no readers.
}
  claim @is_left.size == @gates.size and @readers.size == @gates.size and @ready.size == single + 1
  claim are_in_order(@gates) and are_depths(@depths, @gates) and are_of(@released, @gates.size)
  claim every gate, count in @readers {
    count == times_read(@released, gate) + reads_from(0, @gates, @is_left, gate)
  }
  claim every gate, count in @readers { count == 0 or @is_left[gate] }
  claim every heap in @ready { is_heap(heap.items(), is_deeper) }
  claim every kind: Kind, entry: Ready {
    @ready[kind].items().count_of(entry) == Int(
      entry.gate < @gates.size
        and @is_left[entry.gate]
        and @readers[entry.gate] == 0
        and kind_of(@gates[entry.gate]) == kind
        and @depths[entry.gate] == entry.depth
    )
  }

fn Backlog.new(gates: [Gate], outputs: [Signal]) -> Backlog {
  proved require are_in_order(gates) and are_of(outputs, gates.size)
  claim result.gates == gates and result.completes([], outputs)

  (reads, is_needed) = needed_reads(gates, outputs)
  Backlog {
    gates,
    depths: depths_of(gates),
    is_left: proof_only(is_needed),
    readers: reader_counts(reads, gates.size),
    released: outputs,
    ready: List.filled(single + 1, Heap<Ready>()),
  }
}

// Stops counting the released signals, which makes some more gates ready.
fn Backlog.release(edit self) {
  claim @released.is_empty()

  for left in reverse 0..@released.size {
    invariant @released.size == left

    @release_last()
  }
}

inline fn Backlog.release_last(edit self) {
  claim @released.size == max(old @released.size - 1, 0)

  signal = @released.pop() else return
  prove old @released == @released + [signal]
  gate = gate_of(signal)
  prove @readers[gate] >= 1
  if @readers[gate] > 1 {
    @readers[gate] -= 1
  } else {
    @readers[gate] = 0
    push_ready(edit @ready[kind_of(@gates[gate])], Ready { depth: @depths[gate], gate })
  }
}

// Groups all the gates of the greatest depth that's left.
fn Backlog.take_depth(
  edit self,
  depth: Size,
  edit groups: List<List<Size>>,
  outputs: ProofOnly<[Signal]>,
) {
  proved require @completes(groups, outputs) and @is_ready_for(depth)
  claim @completes(groups, outputs) and @is_done_from(depth, 0)

  for kind in reverse 0..single + 1 {
    // All the gates of this depth are ready, and those of the later kinds have been taken.
    invariant @completes(groups, outputs) and @is_ready_for(depth) and @is_done_from(depth, kind)

    // Each group takes at least one gate of this kind.
    for left in reverse 0..@ready[kind].size {
      invariant @ready[kind].size <= left

      if @ready[kind].peek()?.depth != depth { break }
      spec before = self
      group = @take_group(kind)
      proof one_more_group(before, self, groups, group, outputs)
      groups.push(group)
    }

    proof kind_is_done(self, depth, kind)
  }
}

// Takes the deepest gates of one kind, and if there's room, of the kinds before it.
fn Backlog.take_group(edit self, last: Kind) -> List<Size> {
  proved require @ready[last].size > 0
  claim is_one_step(result, @gates) and @is_without(result, old self)
  claim @ready[last].size < (old @ready)[last].size

  var group = List<Size>()
  @fill(edit group, last, if last == single { 1 } else { width })
  if last == single { return group }

  for kind in reverse 0..last { @fill(edit group, kind, width) }

  group
}

inline fn Backlog.fill(edit self, edit group: List<Size>, kind: Kind, room: Size) {
  proved require group.size <= room
  claim (old group).is_prefix_of(group) and @is_without(group[old group.size..], old self)
  claim every at in old group.size..group.size { kind_of(@gates[group[at]]) == kind }
  claim group.size == min(room, old group.size + (old @ready)[kind].size)
  claim every other: Kind {
    @ready[other].size
      == (old @ready)[other].size - if other == kind { group.size - old group.size } else { 0 }
  }

  for size in group.size..room {
    invariant group.size == size
    invariant every other: Kind {
      @ready[other].size
        == (old @ready)[other].size - if other == kind { group.size - old group.size } else { 0 }
    }

    gate = @take_gate(kind) else break
    group.push(gate)
  }
}

inline fn Backlog.take_gate(edit self, kind: Kind) -> Size? {
  claim (result is none) == ((old @ready)[kind].size == 0)
  claim every other: Kind {
    @ready[other].size == (old @ready)[other].size - Int(other == kind and result is not none)
  }

  claim if result is some(gate) {
    gate < @gates.size
      and kind_of(@gates[gate]) == kind
      and @is_left == (old @is_left).with_item_at(gate, false)
      and every input in @gates[gate].inputs { @readers[gate_of(input)] > 0 }
  } else {
    @is_left == old @is_left
  }

  next = try pop_ready(edit @ready[kind])
  prove (old @ready)[kind].items().count_of(next) > 0
  proof inputs_have_readers(old self, next.gate)
  prove every gate: Size {
    reads_from(0, @gates, @is_left, gate)
      == reads_from(0, @gates, @is_left.with_item_at(next.gate, false), gate)
        + times_read(@gates[next.gate].inputs, gate)
  } by {
    reads_without(next.gate, 0, @gates, @is_left, gate)
  }

  @is_left = proof_only(@is_left.with_item_at(next.gate, false))
  @released.extend(@gates[next.gate].inputs)
  next.gate
}

inline fn push_ready(edit heap: Heap<Ready>, added: Ready) {
  proved require is_heap(heap.items(), is_deeper)
  claim is_heap(heap.items(), is_deeper)
  claim every entry: Ready {
    heap.items().count_of(entry) == (old heap).items().count_of(entry) + Int(entry == added)
  }

  heap.push(added, is_deeper)
}

inline fn pop_ready(edit heap: Heap<Ready>) -> Ready? {
  proved require is_heap(heap.items(), is_deeper)
  claim is_heap(heap.items(), is_deeper)
  claim (result is none) == (old heap.size == 0) and heap.size == max(old heap.size - 1, 0)
  claim every entry: Ready {
    heap.items().count_of(entry) == (old heap).items().count_of(entry) - Int(result == entry)
  }

  heap.pop(is_deeper)
}

// A gate's depth is the length of the longest chain of gates that it reads.
fn depths_of(gates: [Gate]) -> List<Size> {
  proved require are_in_order(gates)
  claim are_depths(result, gates)

  var depths = List<Size>()
  depths.reserve_exact(gates.size)
  for at, gate in gates {
    invariant are_depths(depths, gates[..at]) and every earlier in depths { earlier < at }

    var depth: Size = 0
    for done, input in gate.inputs {
      invariant depth <= at and every k in 0..done { depths[gate_of(gate.inputs[k])] < depth }

      depth = max(depth, depths[gate_of(input)] + 1)
    }

    depths.push(depth)
  }

  depths
}

// Lists the outputs and the inputs of the gates that they need, and says which gates those are.
fn needed_reads(gates: [Gate], outputs: [Signal]) -> (List<Signal>, List<Bool>) {
  proved require are_in_order(gates) and are_of(outputs, gates.size)
  claim are_needed_from(0, gates, outputs, result.0, result.1)

  var reads = copy outputs, is_needed = List.filled(gates.size, false)
  mark(edit is_needed, outputs)
  for at, gate in reverse gates {
    invariant are_needed_from(at, gates, outputs, reads, is_needed)

    if not is_needed[at] { continue }
    spec before = is_needed
    mark(edit is_needed, gate.inputs)
    reads.extend(gate.inputs)
    prove every other: Size {
      reads_from(at, gates, is_needed, other) == reads_from(at, gates, before, other)
    } by {
      same_readers_read_the_same(at, gates, before, is_needed, other)
    }
  }

  (reads, is_needed)
}

fn mark(edit is_needed: [Bool], signals: [Signal]) {
  proved require are_of(signals, is_needed.size)
  claim every gate, is_marked in is_needed {
    is_marked == ((old is_needed)[gate] or times_read(signals, gate) > 0)
  }

  for signal in signals { is_needed[gate_of(signal)] = true }
}

fn reader_counts(reads: [Signal], gate_count: Size) -> List<Int> {
  proved require are_of(reads, gate_count)
  claim result.size == gate_count
    and every gate, count in result { count == times_read(reads, gate) }

  var counts = List.filled(gate_count, 0)
  for at, signal in reads {
    // So no count can overflow.
    invariant every count in counts { count <= at }

    counts[gate_of(signal)] += 1
  }

  counts
}

// The definitions from here on are only for claims.

pub spec fn are_in_order(gates: [Gate]) -> Bool {
  every at, gate in gates { are_of(gate.inputs, at) }
}

pub spec fn are_of(signals: [Signal], gate_count: Int) -> Bool {
  every signal in signals { gate_of(signal) < gate_count }
}

// Whether a group is one gate, or few enough `or`s for a block.
pub spec fn is_one_step(group: [Size], gates: [Gate]) -> Bool {
  1 <= group.size <= width and every member in group {
    member < gates.size and (group.size == 1 or gates[member].needed == 1)
  }
}

pub spec fn is_placed(groups: [List<Size>], start: Int, end: Int, gate: Size) -> Bool {
  any at, group in groups { start <= at < end and group.has(gate) }
}
