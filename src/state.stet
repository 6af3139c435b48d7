// What the answers so far make of a condition, in four words.

import ./answers { Answers, QuestionId }
import ./rule { Rule, settled_rule_stays }

part lemmas/state

must only panic explicitly

// An open condition uses only the lanes of the questions that it waits on. A settled one has no use
// for lanes, so its reason is in `holds_after_no` or `fails_after_no`, and its other words are 0.
pub data State {
  may_hold_after_yes: u64 = 0,
  holds_after_no: u64 = 0,
  may_fail_after_yes: u64 = 0,
  fails_after_no: u64 = 0,
}

pub inline fn State.settled(holds: Bool, reason: u64) -> State {
  reason_to_hold = if holds { reason } else { 0 }
  State { holds_after_no: reason_to_hold, fails_after_no: reason ^ reason_to_hold }
}

// Makes the state of an open condition from the lanes in which it's settled, in `turning`'s order.
pub inline fn State.open(waiting_on: u64, turning: [u64; 4]) -> State {
  [holds_after_yes, holds_after_no, fails_after_yes, fails_after_no] = turning
  State {
    may_hold_after_yes: waiting_on & (holds_after_yes | ~fails_after_yes),
    holds_after_no: waiting_on & holds_after_no,
    may_fail_after_yes: waiting_on & ~holds_after_yes,
    fails_after_no: waiting_on & fails_after_no,
  }
}

// Returns the unanswered questions in a condition's open parts, or 0 if it's settled.
pub inline fn State.waiting_on(self) -> u64 { @may_hold_after_yes | @may_fail_after_yes }

// Returns the questions whose answers are enough to make it hold, or 0 if it doesn't.
pub inline fn State.reason_to_hold(self, answers: Answers) -> u64 {
  @holds_after_no & answers.known
}

// The same, to make it either hold or fail.
pub inline fn State.reason_to(self, holds: Bool, answers: Answers) -> u64 {
  (if holds { @holds_after_no } else { @fails_after_no }) & answers.known
}

// Returns the lanes in which it comes to hold after a yes and after a no, and then those in which
// it comes to fail.
pub inline fn State.turning(self) -> [u64; 4] {
  waiting_on = @waiting_on()
  [
    waiting_on & ~@may_fail_after_yes,
    waiting_on & @holds_after_no,
    waiting_on & ~@may_hold_after_yes,
    waiting_on & @fails_after_no,
  ]
}

// The gates' states are kept as one list of words, which vector instructions can read and write.
pub const words_per_state = 4

pub inline fn State.words(self) -> [u64; words_per_state] {
  [@may_hold_after_yes, @holds_after_no, @may_fail_after_yes, @fails_after_no]
}

pub inline fn words_of(gate: Size, words: [u64]) -> [u64; words_per_state] {
  require words_per_state * (gate + 1) <= words.size
  claim result == state_at(words, words_per_state * gate).words()

  var state = [u64(0); words_per_state]
  for k in 0..words_per_state { state[k] = words[words_per_state * gate + k] }
  state
}

// A gate or its negation: twice the gate's position, plus one if it's negated.
pub type Signal = Int where 0 <= it < 1 << 56

// This gate has no step. Its words are all 0, so it changes nothing as a spare operand of an `or`.
pub const padding_gate = 0

pub fn signal_of(gate: Size, is_negated: Bool = false) -> Signal {
  require gate < 1 << 55
  claim gate_of(result) == gate and is_negation(result) == is_negated

  2 * gate + Int(is_negated)
}

pub inline fn gate_of(signal: Signal) -> Size { signal >> 1 }
pub inline fn is_negation(signal: Signal) -> Bool { (signal & 1) == 1 }
pub inline fn negated(signal: Signal) -> Signal { signal ^ 1 }

// Negating a state only swaps its halves.
pub inline fn state_of(signal: Signal, words: [u64]) -> State {
  require words_per_state * (gate_of(signal) + 1) <= words.size
  claim result == signal_state(signal, words)

  State {
    may_hold_after_yes: words[2 * signal],
    holds_after_no: words[2 * signal + 1],
    may_fail_after_yes: words[2 * negated(signal)],
    fails_after_no: words[2 * negated(signal) + 1],
  }
}

// The definitions from here on are only for claims.

// Whether a signal means a rule, given the rule of each gate.
pub spec fn signal_means(signal: Signal, rule: Rule, rules: [Rule]) -> Bool {
  gate_of(signal) < rules.size
    and rules[gate_of(signal)].negated_if(is_negation(signal)).means(rule)
}

// Whether each signal means its rule, and is of a gate that's before a position.
pub spec fn earlier_signals_mean(
  signals: [Signal],
  meant: [Rule],
  rules: [Rule],
  position: Int,
) -> Bool {
  signals.size == meant.size and every at, signal in signals {
    gate_of(signal) < position and signal_means(signal, meant[at], rules)
  }
}

// The same, and none is of the padding gate, which comes first in a finished circuit.
pub spec fn earlier_nonpadding_signals_mean(
  signals: [Signal],
  meant: [Rule],
  rules: [Rule],
  position: Int,
) -> Bool {
  earlier_signals_mean(signals, meant, rules, position)
    and every signal in signals { gate_of(signal) != padding_gate }
}

// An open condition uses only the lanes that it waits on, and none of those is answered. A settled
// one has one reason, of only answered questions.
pub spec fn State.is_proper(self, answers: Answers) -> Bool {
  (waiting_on, holding, failing) = (@waiting_on(), @holds_after_no, @fails_after_no)
  if waiting_on != 0 {
    (waiting_on & answers.known) == 0 and ((holding | failing) & ~waiting_on) == 0
  } else {
    (holding == 0 or failing == 0) and ((holding | failing) & ~answers.known) == 0
  }
}

pub spec fn State.value(self) -> Bool? {
  if @waiting_on() != 0 { none } else { @holds_after_no != 0 }
}

// Whether all that this state says is true of a rule.
pub spec fn State.shows(self, rule: Rule, answers: Answers) -> Bool {
  @is_proper(answers)
    and @value() == rule.value(answers)
    and @waits_like(rule, answers)
    and @explains(rule, answers)
    and (@waiting_on() == 0 or @foresees(rule, answers))
}

// Whether each lane says just what its answer would make of the rule.
pub spec fn State.foresees(self, rule: Rule, answers: Answers) -> Bool {
  opaque
  every question: QuestionId, answer: Bool, holds: Bool {
    @foresees_one(rule, answers, question, answer, holds)
  }
}

pub spec fn State.foresees_one(
  self,
  rule: Rule,
  answers: Answers,
  question: QuestionId,
  answer: Bool,
  holds: Bool,
) -> Bool {
  opaque
  answers.get(question) is not none
    or has_bit(@turns(answer, holds), question)
      == (rule.value(answers.supposing(question, answer)) == holds)
}

// The lanes in which an answer makes it hold, or else fail.
pub spec fn State.turns(self, answer: Bool, holds: Bool) -> u64 {
  claim result == @turning()[word_for(answer, holds)]

  if answer {
    @waiting_on() & ~(if holds { @may_fail_after_yes } else { @may_hold_after_yes })
  } else {
    @waiting_on() & (if holds { @holds_after_no } else { @fails_after_no })
  }
}

pub spec fn word_for(answer: Bool, holds: Bool) -> Int { 2 * Int(not holds) + Int(not answer) }

pub spec fn State.explains(self, rule: Rule, answers: Answers) -> Bool {
  if @value() is some(holds) {
    rule.is_settled_by(answers, @holds_after_no | @fails_after_no, holds)
  } else {
    true
  }
}

pub spec fn State.waits_like(self, rule: Rule, answers: Answers) -> Bool {
  opaque
  every question: QuestionId {
    has_bit(@waiting_on(), question) == rule.waits_on(answers, question)
  }
}

// Whether the first few gates' states show their rules. Only the padding is blank.
pub spec fn all_show(words: [u64], count: Int, rules: [Rule], answers: Answers) -> Bool {
  padding_gate < count <= rules.size
    and words_per_state * count <= words.size
    and state_at(words, words_per_state * padding_gate) == State {}
    and every gate in padding_gate + 1..count {
      state_at(words, words_per_state * gate).is_nonblank_and_shows(rules[gate], answers)
    }
}

// A blank state, whose words are all 0, shows a rule that fails without any answer, such as an `or`
// of no parts. Every gate but the padding has a reason or waits on a question, so it isn't blank.
pub spec fn State.is_nonblank_and_shows(self, rule: Rule, answers: Answers) -> Bool {
  opaque
  self != State {} and @shows(rule, answers)
}

pub spec fn signals_show(signals: [Signal], meant: [Rule], words: [u64], answers: Answers) -> Bool {
  signals.size == meant.size and every at, signal in signals {
    words_per_state * (gate_of(signal) + 1) <= words.size
      and signal_state(signal, words).is_nonblank_and_shows(meant[at], answers)
  }
}

pub spec fn state_at(words: [u64], offset: Int) -> State {
  State {
    may_hold_after_yes: words.get(offset) else 0,
    holds_after_no: words.get(offset + 1) else 0,
    may_fail_after_yes: words.get(offset + 2) else 0,
    fails_after_no: words.get(offset + 3) else 0,
  }
}

pub spec fn signal_state(signal: Signal, words: [u64]) -> State {
  state_at(words, words_per_state * gate_of(signal)).negated_if(is_negation(signal))
}

pub spec fn State.negated_if(self, is_negated: Bool) -> State {
  if not is_negated { return self }

  State {
    may_hold_after_yes: @may_fail_after_yes,
    holds_after_no: @fails_after_no,
    may_fail_after_yes: @may_hold_after_yes,
    fails_after_no: @holds_after_no,
  }
}
