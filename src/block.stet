// Evaluates eight `or` gates side by side, with no branch that depends on an answer.

import ./answers { Answers, agreeing, max_questions }
import ./lanes { all_lanes }
import ./state { words_per_state }
import ./transpose { Place, Words, width }
import ./truth { Truth, truth_at }

must only panic explicitly

// Operands that are questions are packed like the answers, so that they're all read at once.
pub data Block { first_gate: Size, wants_yes: Words, wants_no: Words, columns: List<Column> }
  where every column in columns {
    every k in 0..width {
      column.offsets[k] + words_per_state <= words_per_state * first_gate
    }
  }

// One more operand for each gate: where an earlier gate's words start, and a bit to negate it.
pub data Column { offsets: [Size; width], negations: u8 }

// Adds the eight gates' states to those of the earlier gates.
pub inline fn Block.evaluate(self, answers: Answers, edit words: List<u64>) {
  var ors = Ors.of_questions(@wants_yes, @wants_no, answers)
  for column in @columns { ors.add(column.operands(words), answers) }
  transpose.append(edit words, ors.states())
}

inline fn Column.negates(self, k: Place) -> Bool { (u64(@negations) & (u64(1) << k)) != 0 }

inline fn Column.operands(self, words: [u64]) -> [Words; words_per_state] {
  states = transpose.load(words, @offsets)
  var operands: [Words; words_per_state] = [[0; width]; words_per_state]
  for word in 0..words_per_state {
    for k in 0..width {
      operands[word][k] = if @negates(k) { states[word ^ 2][k] } else { states[word][k] }
    }
  }

  operands
}

// What the operands so far make of each gate.
data Ors {
  shortest: Words = [0; width],  // The first of the shortest reasons that an operand holds, or 0.
  length: [Int; width] = [0; width],
  failures: Words = [0; width],  // The reason that it fails, if every operand has.
  waiting_on: Words = [0; width],

  // These are the lanes in which some open operand holds, and those in which they all fail.
  holds_after_yes: Words,
  holds_after_no: Words,
  fails_after_yes: Words = [0; width],
  fails_after_no: Words = [0; width],
}

inline fn Ors.of_questions(wants_yes: Words, wants_no: Words, answers: Answers) -> Ors {
  var ors = Ors { holds_after_yes: wants_yes, holds_after_no: wants_no }
  for k in 0..width {
    holding = agreeing(answers, wants_yes[k], wants_no[k])
    ors.shortest[k] = holding & (0 -% holding)
    ors.length[k] = if holding != 0 { 1 } else { max_questions + 1 }
    ors.failures[k] = wants_yes[k] | wants_no[k]

    // One answer can only fail all of the open questions if there's at most one.
    open = ors.failures[k] & ~answers.known
    last = if open == 0 { all_lanes } else if (open & (open -% 1)) == 0 { open } else { 0 }
    ors.waiting_on[k] = open
    ors.fails_after_yes[k] = last & ~(open & wants_yes[k])
    ors.fails_after_no[k] = last & ~(open & wants_no[k])
  }

  ors
}

inline fn Ors.add(edit self, operands: [Words; words_per_state], answers: Answers) {
  [may_hold_after_yes, holds_after_no, may_fail_after_yes, fails_after_no] = operands
  for k in 0..width {
    waiting_on = may_hold_after_yes[k] | may_fail_after_yes[k]
    @waiting_on[k] |= waiting_on
    @failures[k] |= fails_after_no[k]
    @holds_after_yes[k] |= waiting_on & ~may_fail_after_yes[k]
    @holds_after_no[k] |= holds_after_no[k]
    if waiting_on != 0 {
      @fails_after_yes[k] &= waiting_on & ~may_hold_after_yes[k]
      @fails_after_no[k] &= fails_after_no[k]
    }
  }

  // AVX2 counts bits a word at a time, so this has a loop to itself.
  var lengths = [0; width]
  for k in 0..width { lengths[k] = holds_after_no[k].count_ones() }
  for k in 0..width {
    is_shorter = ((holds_after_no[k] & answers.known) != 0) & (lengths[k] < @length[k])
    @shortest[k] = if is_shorter { holds_after_no[k] } else { @shortest[k] }
    @length[k] = if is_shorter { lengths[k] } else { @length[k] }
  }
}

inline fn Ors.states(self) -> [Words; words_per_state] {
  var states: [Words; words_per_state] = [[0; width]; words_per_state]
  for k in 0..width {
    holds = @shortest[k] != 0
    waiting_on = if holds { 0 } else { @waiting_on[k] }
    failing = if @waiting_on[k] != 0 { @fails_after_no[k] } else { @failures[k] }
    states[0][k] = waiting_on & ~@fails_after_yes[k]
    states[1][k] = @shortest[k] | (waiting_on & @holds_after_no[k])
    states[2][k] = waiting_on & ~@holds_after_yes[k]
    states[3][k] = if holds { 0 } else { failing }
  }

  states
}

// The definitions from here on are only for claims.

pub spec fn Block.truth(self, k: Place, answers: Answers, earlier: [Truth]) -> Truth {
  questions = @wants_yes[k] | @wants_no[k]
  if agreeing(answers, @wants_yes[k], @wants_no[k]) != 0
      or has_operand(@columns, k, :yes, earlier) {
    return :yes
  }

  if (questions & ~answers.known) != 0 or has_operand(@columns, k, :open, earlier) { return :open }
  if questions != 0 or has_operand(@columns, k, :no, earlier) { :no } else { :absent }
}

spec fn has_operand(columns: [Column], k: Place, truth: Truth, earlier: [Truth]) -> Bool {
  any column in columns { column.truth(k, earlier) == truth }
}

spec fn Column.truth(self, k: Place, earlier: [Truth]) -> Truth {
  truth_at(earlier, @offsets[k] / words_per_state, @negates(k))
}
