// Evaluates eight `or` gates side by side, with no branch that depends on an answer.

import ./answers { Answers, QuestionId, QuestionSet, agreeing, bit, max_questions }
import ./gate { Gate }
import ./lanes { all_lanes }
import ./literals { bits_count_literals, literals, no_ones_is_zero, questions_split_three_ways }
import ./rule { Rule, any_of, counts_fit, longer_reason_settles_too }
import ./state {
  State, all_show, signals_show_their_rules, gate_of, is_negation, padding_gate, signal_state,
  signals_show, state_at, value_after_answer, words_per_state,
}
import ./transpose { Place, Words, state_in, width }

part lemmas/block

must only panic explicitly

// Operands that are questions are packed like the answers, so that they're all read at once.
pub data Block {
  first_gate: Size,
  wants_yes: Words,
  wants_no: Words,
  columns: List<Column>,
  gates: ProofOnly<List<Gate>>,
}
  where every column in columns {
    every k in 0..width {
      column.offsets[k] + words_per_state <= words_per_state * first_gate
    }
  }

// One more operand for each gate: where an earlier gate's words start, and a bit to negate it.
pub data Column { offsets: [Size; width], negations: u8 }
  where every k in 0..width { offsets[k] % words_per_state == 0 }

// Adds the eight gates' states to those of the earlier gates.
internal inline fn Block.evaluate(
  self,
  answers: Answers,
  edit words: List<u64>,
  rules: ProofOnly<[Rule]>,
) {
  proved require words.size == words_per_state * @first_gate
    and all_show(words, @first_gate, rules, answers)
  proved require @has_its_gates() and every k, gate in @gates {
    rules.get(@first_gate + k) == gate.rule() and gate.reads(rules, @first_gate)
  }

  claim all_show(words, @first_gate + @gates.size, rules, answers)

  var ors = Ors.of_questions(@wants_yes, @wants_no, answers)
  for at, column in @columns {
    invariant every k: Place { ors.at(k) == @one_or(k, at, words, answers) }

    ors.add(column.operands(words), answers)
  }

  states = ors.states()
  prove every k, gate in @gates {
    state_in(states, k).is_nonblank_and_shows(rules[@first_gate + k], answers)
  } by {
    signals_show_their_rules(gate.inputs, gate.input_rules, rules, @first_gate, words, answers)
    or_shows_its_gate(self, k, words, answers)
  }

  transpose.append(edit words, states)
}

inline fn Column.negates(self, k: Place) -> Bool { (u64(@negations) & (u64(1) << k)) != 0 }

inline fn Column.operands(self, words: [u64]) -> [Words; words_per_state] {
  proved require every k in 0..width { @offsets[k] + words_per_state <= words.size }
  claim every k: Place {
    state_in(result, k) == state_at(words, @offsets[k]).negated_if(@negates(k))
  }

  states = transpose.load(words, @offsets)
  var operands: [Words; words_per_state] = [[0; width]; words_per_state]
  for word in 0..words_per_state {
    for k in 0..width {
      operands[word][k] = if @negates(k) { states[word ^ 2][k] } else { states[word][k] }
    }
  }

  operands
}

// What the operands so far make of each gate.
data Ors {
  shortest: Words = [0; width],  // The first of the shortest reasons that an operand holds, or 0.
  length: [Int; width] = [0; width],  // Its length, or more than any reason has.
  failures: Words = [0; width],  // The reason that it fails, if every operand has.
  waiting_on: Words = [0; width],

  // These are the lanes in which some open operand holds, and those in which they all fail.
  holds_after_yes: Words,
  holds_after_no: Words,
  fails_after_yes: Words = [0; width],
  fails_after_no: Words = [0; width],
}

inline fn Ors.of_questions(wants_yes: Words, wants_no: Words, answers: Answers) -> Ors {
  claim every k: Place {
    result.at(k) == Or.of_questions(wants_yes[k], wants_no[k], answers)
  }

  var ors = Ors { holds_after_yes: wants_yes, holds_after_no: wants_no }
  for k in 0..width {
    holding = agreeing(answers, wants_yes[k], wants_no[k])
    ors.shortest[k] = holding & (0 -% holding)
    ors.length[k] = if holding != 0 { 1 } else { max_questions + 1 }
    ors.failures[k] = wants_yes[k] | wants_no[k]

    // One answer can only fail all of the open questions if there's at most one.
    open = ors.failures[k] & ~answers.known
    last = if open == 0 { all_lanes } else if (open & (open -% 1)) == 0 { open } else { 0 }
    ors.waiting_on[k] = open
    ors.fails_after_yes[k] = last & ~(open & wants_yes[k])
    ors.fails_after_no[k] = last & ~(open & wants_no[k])
  }

  ors
}

inline fn Ors.add(edit self, operands: [Words; words_per_state], answers: Answers) {
  claim every k: Place {
    @at(k) == (old self).at(k).adding(state_in(operands, k), answers)
  }

  [may_hold_after_yes, holds_after_no, may_fail_after_yes, fails_after_no] = operands
  for k in 0..width {
    waiting_on = may_hold_after_yes[k] | may_fail_after_yes[k]
    @waiting_on[k] |= waiting_on
    @failures[k] |= fails_after_no[k]
    @holds_after_yes[k] |= waiting_on & ~may_fail_after_yes[k]
    @holds_after_no[k] |= holds_after_no[k]
    if waiting_on != 0 {
      @fails_after_yes[k] &= waiting_on & ~may_hold_after_yes[k]
      @fails_after_no[k] &= fails_after_no[k]
    }
  }

  // AVX2 counts bits a word at a time, so this has a loop to itself.
  var lengths = [0; width]
  for k in 0..width { lengths[k] = holds_after_no[k].count_ones() }
  for k in 0..width {
    is_shorter = ((holds_after_no[k] & answers.known) != 0) & (lengths[k] < @length[k])
    @shortest[k] = if is_shorter { holds_after_no[k] } else { @shortest[k] }
    @length[k] = if is_shorter { lengths[k] } else { @length[k] }
  }
}

inline fn Ors.states(self) -> [Words; words_per_state] {
  claim every k: Place { state_in(result, k) == @at(k).state() }

  var states: [Words; words_per_state] = [[0; width]; words_per_state]
  for k in 0..width {
    invariant every j in 0..k { state_in(states, j) == @at(j).state() }

    holds = @shortest[k] != 0
    waiting_on = if holds { 0 } else { @waiting_on[k] }
    failing = if @waiting_on[k] != 0 { @fails_after_no[k] } else { @failures[k] }
    states[0][k] = waiting_on & (@holds_after_yes[k] | ~@fails_after_yes[k])
    states[1][k] = @shortest[k] | (waiting_on & @holds_after_no[k])
    states[2][k] = waiting_on & ~@holds_after_yes[k]
    states[3][k] = if holds { 0 } else { failing }
  }

  states
}

// The definitions from here on are only for claims.

// Whether the block's words are those of the gates that it stands for.
pub spec fn Block.has_its_gates(self) -> Bool {
  @gates.size <= width
    and (every at, column in @columns { column.has_inputs(@gates, at) })
    and every k, gate in @gates {
      gate.needed == 1
        and gate.inputs.size <= @columns.size
        and @wants_yes[k] == gate.wants_yes
        and @wants_no[k] == gate.wants_no
    }
}

pub spec fn Column.has_inputs(self, gates: [Gate], at: Int) -> Bool {
  every k: Place {
    if gates.get(k) is some(gate) and gate.inputs.get(at) is some(input) {
      @offsets[k] == words_per_state * gate_of(input) and @negates(k) == is_negation(input)
    } else {
      @offsets[k] == words_per_state * padding_gate and not @negates(k)
    }
  }
}
