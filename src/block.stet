// Evaluates eight `or` gates side by side, with no branch that depends on an answer.

import ./answers { Answers, agreeing, extending_keeps_bits, max_questions }
import ./gate { Gate }
import ./lanes { all_lanes }
import ./state {
  State, all_show, gate_of, is_negation, padding_gate, state_at, words_per_state, words_tell_truth,
}
import ./transpose { Place, Words, state_in, width }
import ./truth { Truth, either, keeps_settled, stays, truth_at }

part lemmas/block

must only panic explicitly

// Operands that are questions are packed like the answers, so that they're all read at once.
pub data Block {
  first_gate: Size,
  wants_yes: Words,
  wants_no: Words,
  columns: List<Column>,
  gates: ProofOnly<List<Gate>>,
}
  where every column in columns {
    every k in 0..width {
      column.offsets[k] + words_per_state <= words_per_state * first_gate
    }
  }

// One more operand for each gate: where an earlier gate's words start, and a bit to negate it.
pub data Column { offsets: [Size; width], negations: u8 }
  where every k in 0..width { offsets[k] % words_per_state == 0 }

// Adds the eight gates' states to those of the earlier gates.
pub inline fn Block.evaluate(
  self,
  answers: Answers,
  edit words: List<u64>,
  earlier: ProofOnly<[Truth]>,
) {
  proved require all_show(words, earlier, answers) and earlier.size == @first_gate
  claim all_show(words, earlier + @truths(answers, earlier), answers)

  var ors = Ors.of_questions(@wants_yes, @wants_no, answers)
  for at, column in @columns {
    invariant every k: Place { ors.shows(k, @truth(k, at, answers, earlier), answers) }

    operands = column.operands(words)
    prove every k: Place {
      state_in(operands, k).shows(column.truth(k, earlier), answers)
    } by {
      operand_shows(column, k, words, earlier, answers)
    }

    ors.add(operands, answers)
  }

  states = ors.states()
  spec before = words
  transpose.append(edit words, states)
  proof appended_states_show(before, words, states, earlier, @truths(answers, earlier), answers)
}

inline fn Column.negates(self, k: Place) -> Bool { (u64(@negations) & (u64(1) << k)) != 0 }

inline fn Column.operands(self, words: [u64]) -> [Words; words_per_state] {
  proved require every k in 0..width { @offsets[k] + words_per_state <= words.size }
  claim every k: Place {
    state_in(result, k) == state_at(words, @offsets[k]).negated_if(@negates(k))
  }

  states = transpose.load(words, @offsets)
  var operands: [Words; words_per_state] = [[0; width]; words_per_state]
  for word in 0..words_per_state {
    for k in 0..width {
      operands[word][k] = if @negates(k) { states[word ^ 2][k] } else { states[word][k] }
    }
  }

  operands
}

// What the operands so far make of each gate.
data Ors {
  shortest: Words = [0; width],  // The first of the shortest reasons that an operand holds, or 0.
  length: [Int; width] = [0; width],  // Its length, or more than any reason has.
  failures: Words = [0; width],  // The reason that it fails, if every operand has.
  waiting_on: Words = [0; width],

  // These are the lanes in which some open operand holds, and those in which they all fail.
  holds_after_yes: Words,
  holds_after_no: Words,
  fails_after_yes: Words = [0; width],
  fails_after_no: Words = [0; width],
}

inline fn Ors.of_questions(wants_yes: Words, wants_no: Words, answers: Answers) -> Ors {
  claim every k: Place {
    result.shows(k, truth_of_questions(wants_yes[k], wants_no[k], answers), answers)
  }

  var ors = Ors { holds_after_yes: wants_yes, holds_after_no: wants_no }
  for k in 0..width {
    holding = agreeing(answers, wants_yes[k], wants_no[k])
    ors.shortest[k] = holding & (0 -% holding)
    ors.length[k] = if holding != 0 { 1 } else { max_questions + 1 }
    ors.failures[k] = wants_yes[k] | wants_no[k]

    // One answer can only fail all of the open questions if there's at most one.
    open = ors.failures[k] & ~answers.known
    last = if open == 0 { all_lanes } else if (open & (open -% 1)) == 0 { open } else { 0 }
    ors.waiting_on[k] = open
    ors.fails_after_yes[k] = last & ~(open & wants_yes[k])
    ors.fails_after_no[k] = last & ~(open & wants_no[k])
  }

  ors
}

inline fn Ors.add(edit self, operands: [Words; words_per_state], answers: Answers) {
  claim every k: Place, so_far: Truth, next: Truth {
    if (old self).shows(k, so_far, answers) and state_in(operands, k).shows(next, answers) {
      @shows(k, either(so_far, next), answers)
    }
  } by {
    adding_shows_either(old self, self, k, state_in(operands, k), so_far, next, answers)
  }

  [may_hold_after_yes, holds_after_no, may_fail_after_yes, fails_after_no] = operands
  for k in 0..width {
    waiting_on = may_hold_after_yes[k] | may_fail_after_yes[k]
    @waiting_on[k] |= waiting_on
    @failures[k] |= fails_after_no[k]
    @holds_after_yes[k] |= waiting_on & ~may_fail_after_yes[k]
    @holds_after_no[k] |= holds_after_no[k]
    if waiting_on != 0 {
      @fails_after_yes[k] &= waiting_on & ~may_hold_after_yes[k]
      @fails_after_no[k] &= fails_after_no[k]
    }
  }

  // AVX2 counts bits a word at a time, so this has a loop to itself.
  var lengths = [0; width]
  for k in 0..width { lengths[k] = holds_after_no[k].count_ones() }
  for k in 0..width {
    is_shorter = ((holds_after_no[k] & answers.known) != 0) & (lengths[k] < @length[k])
    @shortest[k] = if is_shorter { holds_after_no[k] } else { @shortest[k] }
    @length[k] = if is_shorter { lengths[k] } else { @length[k] }
  }
}

inline fn Ors.states(self) -> [Words; words_per_state] {
  claim every k: Place, truth: Truth, answers: Answers {
    if @shows(k, truth, answers) { state_in(result, k).shows(truth, answers) }
  }

  var states: [Words; words_per_state] = [[0; width]; words_per_state]
  for k in 0..width {
    invariant every j in 0..k { @gives(j, state_in(states, j)) }

    holds = @shortest[k] != 0
    waiting_on = if holds { 0 } else { @waiting_on[k] }
    failing = if @waiting_on[k] != 0 { @fails_after_no[k] } else { @failures[k] }
    states[0][k] = waiting_on & (@holds_after_yes[k] | ~@fails_after_yes[k])
    states[1][k] = @shortest[k] | (waiting_on & @holds_after_no[k])
    states[2][k] = waiting_on & ~@holds_after_yes[k]
    states[3][k] = if holds { 0 } else { failing }
  }

  states
}

// The definitions from here on are only for claims.

// Whether the block's words are those of the gates that it stands for.
pub spec fn Block.has_its_gates(self) -> Bool {
  @gates.size <= width
    and (every at, column in @columns { column.has_inputs(@gates, at) })
    and every k, gate in @gates {
      gate.needed == 1
        and gate.inputs.size <= @columns.size
        and @wants_yes[k] == gate.wants_yes
        and @wants_no[k] == gate.wants_no
    }
}

pub spec fn Column.has_inputs(self, gates: [Gate], at: Int) -> Bool {
  every k: Place {
    if gates.get(k) is some(gate) and gate.inputs.get(at) is some(input) {
      @offsets[k] == words_per_state * gate_of(input) and @negates(k) == is_negation(input)
    } else {
      @offsets[k] == words_per_state * padding_gate and not @negates(k)
    }
  }
}

// The value of one gate, as far as its questions and its first few columns go.
pub spec fn Block.truth(
  self,
  k: Place,
  column_count: Int,
  answers: Answers,
  earlier: [Truth],
) -> Truth {
  last = @columns.get(column_count - 1)
    else return truth_of_questions(@wants_yes[k], @wants_no[k], answers)
  either(@truth(k, column_count - 1, answers, earlier), last.truth(k, earlier))
}

pub spec fn Block.truths(self, answers: Answers, earlier: [Truth]) -> [Truth] {
  claim result.size == width
  claim every k: Place { result[k] == @truth(k, @columns.size, answers, earlier) }

  places.map(k => @truth(k, @columns.size, answers, earlier))
}

const places: [Place; width] = [0, 1, 2, 3, 4, 5, 6, 7]

spec fn truth_of_questions(wants_yes: u64, wants_no: u64, answers: Answers) -> Truth {
  if agreeing(answers, wants_yes, wants_no) != 0 { return :yes }
  if ((wants_yes | wants_no) & ~answers.known) != 0 { return :open }
  if (wants_yes | wants_no) != 0 { :no } else { :absent }
}

// Whether one gate's words are right for operands whose `or` has that truth.
spec fn Ors.shows(self, k: Place, truth: Truth, answers: Answers) -> Bool {
  if truth == :yes {
    return @shortest[k] != 0 and (@shortest[k] & ~answers.known) == 0
  }

  if @shortest[k] != 0 or @length[k] <= max_questions { return false }

  if truth == :open {
    @waiting_on[k] != 0 and ((@waiting_on[k] | @fails_after_no[k]) & answers.known) == 0
  } else {
    (@waiting_on[k] | (@failures[k] & ~answers.known)) == 0
      and (@failures[k] != 0) == (truth == :no)
  }
}

// These three say what the loops above do at each place.
spec fn Ors.has_joined(self, k: Place, before: Ors, operand: State) -> Bool {
  fails_after_no = if operand.waiting_on() != 0 { operand.fails_after_no } else { all_lanes }
  @waiting_on[k] == (before.waiting_on[k] | operand.waiting_on())
    and @failures[k] == (before.failures[k] | operand.fails_after_no)
    and @fails_after_no[k] == (before.fails_after_no[k] & fails_after_no)
}

spec fn Ors.has_compared(self, k: Place, before: Ors, reason: u64, answers: Answers) -> Bool {
  if (reason & answers.known) != 0 and reason.count_ones() < before.length[k] {
    @shortest[k] == reason
  } else {
    @shortest[k] == before.shortest[k] and @length[k] == before.length[k]
  }
}

spec fn Ors.gives(self, k: Place, state: State) -> Bool {
  if @shortest[k] != 0 { return state == State { holds_after_no: @shortest[k] } }
  if @waiting_on[k] == 0 { return state == State { fails_after_no: @failures[k] } }

  state.waiting_on() == @waiting_on[k]
    and (state.holds_after_no & ~@waiting_on[k]) == 0
    and state.fails_after_no == @fails_after_no[k]
}

spec fn Column.truth(self, k: Place, earlier: [Truth]) -> Truth {
  truth_at(earlier, @offsets[k] / words_per_state, @negates(k))
}
