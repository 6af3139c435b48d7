// There is one kind of gate: at least so many of its operands hold. Those that need just one are
// evaluated in blocks, and the rest here.

import ./answers { Answers, QuestionId, agreeing, max_questions }
import ./lanes { at_least }
import ./literals { bits_count_literals, literals, questions_split_three_ways }
import ./rule { Rule, count_settled, count_waiting, counts_give_value }
import ./state { Signal, State, carry, deliver, gate_of, signals_show, state_of, words_per_state }

part lemmas/gate

must only panic explicitly

// Operands that are questions are packed like the answers, so that they're all read at once.
pub data Gate {
  needed: Size,
  wants_yes: u64 = 0,
  wants_no: u64 = 0,
  inputs: List<Signal> = [],
  input_rules: ProofOnly<List<Rule>> = proof_only([]),
}
  where 1 <= needed <= (wants_yes | wants_no).count_ones() + inputs.size
    and (wants_yes & wants_no) == 0

pub inline fn Gate.questions(self) -> u64 { @wants_yes | @wants_no }

pub inline fn Gate.state(self, answers: Answers, words: [u64]) -> State {
  proved require signals_show(@inputs, @input_rules, words, answers)
  claim result.stands_for(@rule(), answers)

  holding_questions = @holding_questions(answers)
  Census { holding, open, waiting_on, reasons_to_hold, reasons_to_fail } = @census(answers, words)
  proof counts_give_value(@needed, @parts(), answers)
  (to_hold, to_fail) = (@needed - holding, holding + open - @needed + 1)
  if min(to_hold, to_fail) > 0 { return @open_state(waiting_on, to_hold, to_fail, words) }

  // With no operand to spare, there's no choice of reasons.
  if to_hold == 0 { return State.settled(true, reasons_to_hold, answers) }

  if to_fail == 0 { return State.settled(false, reasons_to_fail, answers) }

  holds = to_hold <= 0
  enough = if holds { @needed } else { @questions().count_ones() + @inputs.size - @needed + 1 }
  own = if holds { holding_questions } else { @questions() & answers.known & ~holding_questions }
  reason = @reason(enough, own, input => {
    part = state_of(input, words)
    (if holds { part.holds_after_no } else { part.fails_after_no }) & answers.known
  })

  State.settled(holds, reason, answers)
}

// How many of a gate's operands hold and are open, and all the questions that they wait on or give
// as reasons.
data Census { holding: Int, open: Int, waiting_on: u64, reasons_to_hold: u64, reasons_to_fail: u64 }

inline fn Gate.census(self, answers: Answers, words: [u64]) -> Census {
  proved require signals_show(@inputs, @input_rules, words, answers)
  claim result.is_of(@parts(), answers)

  (holding_questions, open_questions) = (@holding_questions(answers), @questions() & ~answers.known)
  var census = Census {
    holding: holding_questions.count_ones(),
    open: open_questions.count_ones(),
    waiting_on: open_questions,
    reasons_to_hold: holding_questions,
    reasons_to_fail: @questions() & ~holding_questions,
  }

  proof census_of_questions(self, census, answers)
  for at, input in @inputs {
    invariant 0 <= census.holding <= max_questions + at and 0 <= census.open <= max_questions + at
    invariant census.is_of(@first_parts(at), answers)

    part = state_of(input, words)
    proof census_with_one_more(census, part, @first_parts(at), @input_rules[at], answers)
    prove @first_parts(at) + [@input_rules[at]] == @first_parts(at + 1)
    census = census.adding(part, answers)
  }

  census
}

inline fn Census.adding(self, part: State, answers: Answers) -> Census {
  require @holding < 1 << 60, @open < 1 << 60

  Census {
    holding: @holding + Int(part.reason_to_hold(answers) != 0),
    open: @open + Int(part.waiting_on() != 0),
    waiting_on: @waiting_on | part.waiting_on(),
    reasons_to_hold: @reasons_to_hold | part.holds_after_no,
    reasons_to_fail: @reasons_to_fail | part.fails_after_no,
  }
}

// The gate is settled in the lanes where `to_hold` more operands hold, or `to_fail` more fail.
inline fn Gate.open_state(
  self,
  waiting_on: u64,
  to_hold: Int,
  to_fail: Int,
  words: [u64],
) -> State {
  proved require every input in @inputs { words_per_state * (gate_of(input) + 1) <= words.size }
  claim result.waiting_on() == waiting_on
  claim ((result.holds_after_no | result.fails_after_no) & ~waiting_on) == 0

  // Each lane answers one question, so all of the gate's own questions count as a single operand.
  (helped_by_yes, helped_by_no) = (@wants_yes & waiting_on, @wants_no & waiting_on)
  own = [helped_by_yes, helped_by_no, helped_by_no, helped_by_yes]
  [holds_after_yes, holds_after_no, fails_after_yes, fails_after_no] =
    at_least([to_hold, to_hold, to_fail, to_fail], own, @inputs, words)

  State {
    may_hold_after_yes: waiting_on & (holds_after_yes | ~fails_after_yes),
    holds_after_no: waiting_on & holds_after_no,
    may_fail_after_yes: waiting_on & ~holds_after_yes,
    fails_after_no: waiting_on & fails_after_no,
  }
}

// Picks just enough operands to settle the gate, shortest reasons first, and joins their reasons.
inline fn Gate.reason(self, enough: Int, own: u64, reason_of: pure fn(Signal) -> u64) -> u64 {
  var reason = own, missing = enough - own.count_ones()
  if missing < 0 {
    var spare = own
    for _ in 0..enough { spare &= spare -% 1 }
    return own & ~spare
  }

  // A pass for each length that occurs takes the place of a sort, and needs no memory.
  var length = 1
  while missing > 0 {
    if length > max_questions { panic("a settled gate has enough settled operands") }

    var next_length = max_questions + 1
    for input in @inputs {
      part = reason_of(input)
      is_picked = (part.count_ones() == length) & (missing > 0)
      reason |= if is_picked { part } else { 0 }
      missing -= Int(is_picked)
      next_length =
        min(next_length, if part.count_ones() > length { part.count_ones() } else { next_length })
    }

    length = next_length
  }

  reason
}

inline fn Gate.holding_questions(self, answers: Answers) -> u64 {
  agreeing(answers, @wants_yes, @wants_no)
}

// The definitions from here on are only for claims.

pub spec fn Gate.rule(self) -> Rule { :at_least(@needed, @parts()) }

spec fn Gate.parts(self) -> [Rule] { literals(@wants_yes, @wants_no) + @input_rules }

pub spec fn Gate.reads(self, rules: [Rule], position: Int) -> Bool {
  deliver(@inputs, @input_rules, rules, position)
}

// Whether each of some gates has the rule that's listed for it, and reads only those before it.
pub spec fn are_wired(gates: [Gate], rules: [Rule]) -> Bool {
  rules.size == gates.size and every at, gate in gates {
    rules[at] == gate.rule() and carry(gate.inputs, gate.input_rules, rules, at)
  }
}
