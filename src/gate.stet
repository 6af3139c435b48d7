// There is one kind of gate: at least so many of its operands hold. Those that need just one are
// evaluated in blocks, and the rest here.

import ./answers { Answers, QuestionId, QuestionSet, agreeing, bit, max_questions }
import ./lanes { all_lanes, at_least, times_turning }
import ./literals {
  bits_count_literals, literals, no_ones_is_zero, ones_add_up, questions_split_three_ways,
  settled_questions,
}
import ./rule {
  Rule, count_settled, count_waiting, counts_give_value, longer_reason_settles_too,
  other_answers_change_nothing,
}
import ./state {
  Signal, State, earlier_signals_mean, earlier_nonpadding_signals_mean, gate_of, signal_state,
  signals_show, state_of, value_after_answer, word_for, words_per_state,
}

part lemmas/gate, lemmas/reason

must only panic explicitly

// Operands that are questions are packed like the answers, so that they're all read at once.
pub data Gate {
  needed: Size,
  wants_yes: u64 = 0,
  wants_no: u64 = 0,
  inputs: List<Signal> = [],
  input_rules: ProofOnly<List<Rule>> = proof_only([]),
}
  where 1 <= needed <= (wants_yes | wants_no).count_ones() + inputs.size
    and (wants_yes & wants_no) == 0

pub inline fn Gate.questions(self) -> u64 { @wants_yes | @wants_no }

internal inline fn Gate.state(self, answers: Answers, words: [u64]) -> State {
  proved require signals_show(@inputs, @input_rules, words, answers)
  claim result.is_nonblank_and_shows(@rule(), answers)

  Census { holding, open, waiting_on, reasons_to_hold, reasons_to_fail } = @census(answers, words)
  proof counts_give_value(@needed, @parts(), answers)
  (to_hold, to_fail) = (@needed - holding, holding + open - @needed + 1)
  if min(to_hold, to_fail) > 0 {
    return @open_state(waiting_on, to_hold, to_fail, words, proof_only(answers))
  }

  holds = to_hold <= 0
  enough = if holds { @needed } else { @questions().count_ones() + @inputs.size - @needed + 1 }
  own = if holds { @holding_questions(answers) } else { agreeing(answers, @wants_no, @wants_yes) }
  spec reasons = @input_reasons(holds, words, answers)
  proof settled_parts_have_reasons(self, holds, words, answers)

  // With no operand to spare, there's no choice of reasons.
  reason = if min(to_hold, to_fail) == 0 {
    all = if holds { reasons_to_hold } else { reasons_to_fail }
    proof gathering_ends(self, all, holds, words, answers)
    all & answers.known
  } else {
    @reason(enough, own, holds, words, answers)
  }

  proof enough_reasons_settle(self, holds, reason, words, answers)
  State.settled(holds, reason)
}

// How many of a gate's operands hold and are open, and all the questions that they wait on or give
// as reasons.
data Census { holding: Int, open: Int, waiting_on: u64, reasons_to_hold: u64, reasons_to_fail: u64 }

inline fn Gate.census(self, answers: Answers, words: [u64]) -> Census {
  proved require signals_show(@inputs, @input_rules, words, answers)
  claim result.is_of(@parts(), answers) and result.has_reasons(self, @inputs.size, words, answers)

  (holding_questions, open_questions) = (@holding_questions(answers), @questions() & ~answers.known)
  var census = Census {
    holding: holding_questions.count_ones(),
    open: open_questions.count_ones(),
    waiting_on: open_questions,
    reasons_to_hold: holding_questions,
    reasons_to_fail: @questions() & ~holding_questions,
  }

  proof gathering_starts(self, words, answers)
  proof census_of_questions(self, census, answers)
  for at, input in @inputs {
    invariant 0 <= census.holding <= max_questions + at and 0 <= census.open <= max_questions + at
    invariant census.is_of(@first_parts(at), answers)
    invariant census.has_reasons(self, at, words, answers)

    part = state_of(input, words)
    proof census_with_one_more(census, part, @first_parts(at), @input_rules[at], answers)
    proof gathering_goes_on(
      self, census.reasons_to_hold, part.holds_after_no, true, at, words, answers,
    )
    proof gathering_goes_on(
      self, census.reasons_to_fail, part.fails_after_no, false, at, words, answers,
    )
    census = census.adding(part, answers)
  }

  census
}

inline fn Census.adding(self, part: State, answers: Answers) -> Census {
  require @holding < 1 << 60, @open < 1 << 60

  Census {
    holding: @holding + Int(part.reason_to_hold(answers) != 0),
    open: @open + Int(part.waiting_on() != 0),
    waiting_on: @waiting_on | part.waiting_on(),
    reasons_to_hold: @reasons_to_hold | part.holds_after_no,
    reasons_to_fail: @reasons_to_fail | part.fails_after_no,
  }
}

// The gate is settled in the lanes where `to_hold` more operands hold, or `to_fail` more fail.
inline fn Gate.open_state(
  self,
  waiting_on: u64,
  to_hold: Int,
  to_fail: Int,
  words: [u64],
  answers: ProofOnly<Answers>,
) -> State {
  proved require signals_show(@inputs, @input_rules, words, answers)
  proved require to_hold == @enough(true) - count_settled(@parts(), answers, true) and to_hold > 0
  proved require to_fail == @enough(false) - count_settled(@parts(), answers, false) and to_fail > 0
  proved require every question: QuestionId {
    has_bit(waiting_on, question) == @rule().waits_on(answers, question)
  }

  claim result.waiting_on() == waiting_on and result.foresees(@rule(), answers)
  claim ((result.holds_after_no | result.fails_after_no) & ~waiting_on) == 0

  // Each lane answers one question, so all of the gate's own questions count as a single operand.
  (helped_by_yes, helped_by_no) = (@wants_yes & waiting_on, @wants_no & waiting_on)
  own = [helped_by_yes, helped_by_no, helped_by_no, helped_by_yes]
  turning = at_least([to_hold, to_hold, to_fail, to_fail], own, @inputs, words)
  state = State.open(waiting_on, turning)
  prove every question: QuestionId, answer: Bool, holds: Bool {
    is_right_lane(turning, @rule(), answers, question, answer, holds)
  } by {
    lane_counts_parts(self, words, answers, question, answer, holds)
    cases answer, holds
  }

  proof counts_give_value(@needed, @parts(), answers)
  proof open_state_foresees(waiting_on, turning, @rule(), answers)
  state
}

// Picks just enough operands to settle the gate, shortest reasons first, and joins their reasons.
inline fn Gate.reason(
  self,
  enough: Int,
  own: u64,
  holds: Bool,
  words: [u64],
  answers: Answers,
) -> u64 {
  spec reasons = @input_reasons(holds, words, answers)

  proved require every input in @inputs { words_per_state * (gate_of(input) + 1) <= words.size }
  proved require 1 <= enough <= own.count_ones() + count_within(reasons, all_lanes)
  proved require (own & ~answers.known) == 0
  claim (result & ~answers.known) == 0
  claim (own & result).count_ones() + count_within(reasons, result) >= enough

  var reason = own, missing = enough - own.count_ones()
  if missing < 0 { return lowest_bits(own, enough) }

  // A pass for each length that occurs takes the place of a sort, and needs no memory.
  var length = 1
  spec wanted = missing
  proof first_pass_has_all_left(reasons)
  while missing > 0 and length <= max_questions {
    invariant length >= 1 and (own & ~reason) == 0 and (reason & ~answers.known) == 0
    invariant 0 <= missing <= count_left(reasons, length, 0)
    invariant wanted - missing <= count_picked(reasons, length, 0, reason)

    var next_length = max_questions + 1
    for at, input in @inputs {
      invariant length < next_length and (own & ~reason) == 0 and (reason & ~answers.known) == 0
      invariant 0 <= missing <= count_left(reasons, length, at)
      invariant wanted - missing <= count_picked(reasons, length, at, reason)
      invariant every done in 0..at { not length < reasons[done].count_ones() < next_length }

      part = state_of(input, words).reason_to(holds, answers)
      is_picked = (part.count_ones() == length) & (missing > 0)
      prove part == reasons[at] and (part & ~answers.known) == 0
      spec before = reason
      reason |= if is_picked { part } else { 0 }
      proof passing_one_reason(reasons, length, at, before, reason)
      missing -= Int(is_picked)
      next_length =
        min(next_length, if part.count_ones() > length { part.count_ones() } else { next_length })
    }

    proof next_pass_goes_on(reasons, length, next_length, reason)
    length = next_length
  }

  proof passes_end(reasons, length, reason)
  reason
}

inline fn lowest_bits(bits: u64, count: Int) -> u64 {
  proved require 0 <= count <= bits.count_ones()
  claim (result & ~bits) == 0 and (bits & result).count_ones() == count

  var spare = bits
  for taken in 0..count {
    invariant (spare & ~bits) == 0 and spare.count_ones() + taken == bits.count_ones()

    spare &= spare -% 1
  }

  proof ones_add_up(spare, bits & (bits & ~spare), bits)
  bits & ~spare
}

inline fn Gate.holding_questions(self, answers: Answers) -> u64 {
  agreeing(answers, @wants_yes, @wants_no)
}

// The definitions from here on are only for claims.

pub spec fn Gate.rule(self) -> Rule { :at_least(@needed, @parts()) }

spec fn Gate.parts(self) -> [Rule] { literals(@wants_yes, @wants_no) + @input_rules }

pub spec fn Gate.reads(self, rules: [Rule], position: Int) -> Bool {
  earlier_nonpadding_signals_mean(@inputs, @input_rules, rules, position)
}

// Whether each of some gates has the rule that's listed for it, and reads only those before it.
pub spec fn are_wired(gates: [Gate], rules: [Rule]) -> Bool {
  rules.size == gates.size and every at, gate in gates {
    rules[at] == gate.rule() and earlier_signals_mean(gate.inputs, gate.input_rules, rules, at)
  }
}
