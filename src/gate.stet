// There is one kind of gate: at least so many of its operands hold. Those that need just one are
// evaluated in blocks, and the rest here.

import ./answers { Answers, agreeing, extending_keeps_bits, max_questions }
import ./lanes { at_least }
import ./literals { literals }
import ./rule { Rule }
import ./state {
  Signal, State, all_show, carry, deliver, gate_of, signal_shows, state_of, truth_of,
  words_per_state, words_tell_truth,
}
import ./truth { Truth, keeps_settled }

part lemmas/gate

must only panic explicitly

// Operands that are questions are packed like the answers, so that they're all read at once.
pub data Gate {
  needed: Size,
  wants_yes: u64 = 0,
  wants_no: u64 = 0,
  inputs: List<Signal> = [],
  input_rules: ProofOnly<List<Rule>> = proof_only([]),
}
  where 1 <= needed <= (wants_yes | wants_no).count_ones() + inputs.size
    and (wants_yes & wants_no) == 0

pub inline fn Gate.questions(self) -> u64 { @wants_yes | @wants_no }

pub inline fn Gate.state(
  self,
  answers: Answers,
  words: [u64],
  earlier: ProofOnly<[Truth]>,
) -> State {
  proved require all_show(words, earlier, answers)
  proved require every input in @inputs { input < 2 * earlier.size }
  claim result.shows(@truth(answers, earlier), answers)

  holding_questions = @holding_questions(answers)
  var waiting_on = @questions() & ~answers.known
  var holding = holding_questions.count_ones(), open = waiting_on.count_ones()
  var reasons_to_hold = holding_questions, reasons_to_fail = @questions() & ~holding_questions
  for at, input in @inputs {
    invariant (waiting_on & answers.known) == 0 and (waiting_on != 0) == (open > 0) and open >= 0
    invariant holding == holding_questions.count_ones() + count_holding(@inputs[..at], earlier)
    invariant holding + open
      == @possible_questions(answers).count_ones() + count_possible(@inputs[..at], earlier)

    part = state_of(input, words)
    proof signal_shows(input, words, earlier, answers)
    proof words_tell_truth(part, truth_of(input, earlier), answers)
    waiting_on |= part.waiting_on()
    reasons_to_hold |= part.holds_after_no
    reasons_to_fail |= part.fails_after_no
    holding += Int(part.reason_to_hold(answers) != 0)
    open += Int(part.waiting_on() != 0)
  }

  (to_hold, to_fail) = (@needed - holding, holding + open - @needed + 1)
  if min(to_hold, to_fail) > 0 { return @open_state(waiting_on, to_hold, to_fail, words) }

  // With no operand to spare, there's no choice of reasons.
  if to_hold == 0 { return State.settled(true, reasons_to_hold, answers) }

  if to_fail == 0 { return State.settled(false, reasons_to_fail, answers) }

  holds = to_hold <= 0
  enough = if holds { @needed } else { @questions().count_ones() + @inputs.size - @needed + 1 }
  own = if holds { holding_questions } else { @questions() & answers.known & ~holding_questions }
  reason = @reason(enough, own, input => {
    part = state_of(input, words)
    (if holds { part.holds_after_no } else { part.fails_after_no }) & answers.known
  })

  State.settled(holds, reason, answers)
}

// The gate is settled in the lanes where `to_hold` more operands hold, or `to_fail` more fail.
inline fn Gate.open_state(
  self,
  waiting_on: u64,
  to_hold: Int,
  to_fail: Int,
  words: [u64],
) -> State {
  proved require every input in @inputs { words_per_state * (gate_of(input) + 1) <= words.size }

  // Each lane answers one question, so all of the gate's own questions count as a single operand.
  (helped_by_yes, helped_by_no) = (@wants_yes & waiting_on, @wants_no & waiting_on)
  own = [helped_by_yes, helped_by_no, helped_by_no, helped_by_yes]
  [holds_after_yes, holds_after_no, fails_after_yes, fails_after_no] =
    at_least([to_hold, to_hold, to_fail, to_fail], own, @inputs, words)

  State {
    may_hold_after_yes: waiting_on & (holds_after_yes | ~fails_after_yes),
    holds_after_no: waiting_on & holds_after_no,
    may_fail_after_yes: waiting_on & ~holds_after_yes,
    fails_after_no: waiting_on & fails_after_no,
  }
}

// Picks just enough operands to settle the gate, shortest reasons first, and joins their reasons.
inline fn Gate.reason(self, enough: Int, own: u64, reason_of: pure fn(Signal) -> u64) -> u64 {
  var reason = own, missing = enough - own.count_ones()
  if missing < 0 {
    var spare = own
    for _ in 0..enough { spare &= spare -% 1 }
    return own & ~spare
  }

  // A pass for each length that occurs takes the place of a sort, and needs no memory.
  var length = 1
  while missing > 0 {
    if length > max_questions { panic("a settled gate has enough settled operands") }

    var next_length = max_questions + 1
    for input in @inputs {
      part = reason_of(input)
      is_picked = (part.count_ones() == length) & (missing > 0)
      reason |= if is_picked { part } else { 0 }
      missing -= Int(is_picked)
      next_length =
        min(next_length, if part.count_ones() > length { part.count_ones() } else { next_length })
    }

    length = next_length
  }

  reason
}

inline fn Gate.holding_questions(self, answers: Answers) -> u64 {
  agreeing(answers, @wants_yes, @wants_no)
}

// The definitions from here on are only for claims.

pub spec fn Gate.rule(self) -> Rule {
  :at_least(@needed, literals(@wants_yes, @wants_no) + @input_rules)
}

pub spec fn Gate.reads(self, rules: [Rule], position: Int) -> Bool {
  deliver(@inputs, @input_rules, rules, position)
}

// Whether each of some gates has the rule that's listed for it, and reads only those before it.
pub spec fn are_wired(gates: [Gate], rules: [Rule]) -> Bool {
  rules.size == gates.size and every at, gate in gates {
    rules[at] == gate.rule() and carry(gate.inputs, gate.input_rules, rules, at)
  }
}

pub spec fn Gate.truth(self, answers: Answers, earlier: [Truth]) -> Truth {
  if @holding_count(answers, earlier) >= @needed { return :yes }
  if @possible_count(answers, earlier) < @needed { :no } else { :open }
}

spec fn Gate.holding_count(self, answers: Answers, earlier: [Truth]) -> Int {
  @holding_questions(answers).count_ones() + count_holding(@inputs, earlier)
}

spec fn Gate.possible_count(self, answers: Answers, earlier: [Truth]) -> Int {
  @possible_questions(answers).count_ones() + count_possible(@inputs, earlier)
}

spec fn Gate.possible_questions(self, answers: Answers) -> u64 {
  @holding_questions(answers) | (@questions() & ~answers.known)
}

spec fn count_holding(inputs: [Signal], earlier: [Truth]) -> Int {
  inputs.count(input => truth_of(input, earlier) == :yes)
}

spec fn count_possible(inputs: [Signal], earlier: [Truth]) -> Int {
  inputs.count(input => truth_of(input, earlier) is :yes | :open)
}
