// A gate that holds when at least so many of its operands do.

import ./answers { Answers, extending_keeps_bits, max_questions }
import ./lanes { all_lanes, at_least }
import ./state { State, Truth, failed_rank, keeps_settled, open_rank, staying_open, truth_at }
import ./tally { Row }

part lemmas/threshold

must only panic explicitly

// Operands that are questions are packed like the answers, so that they're all read at once.
pub data Threshold {
  needed: Size,
  questions: u64,
  wants_yes: u64,      // The rest of the questions are negated, and count when the answer is no.
  inputs: List<Size>,  // The other operands are these gates.
} where 1 <= needed <= questions.count_ones() + inputs.size

pub inline fn Threshold.state(self, answers: Answers, states: [State]) -> State {
  holding = @holding_questions(answers)
  failing = @questions & answers.known & ~holding
  fatal = @questions.count_ones() + @inputs.size - @needed + 1

  var to_hold = @needed - holding.count_ones(), to_fail = fatal - failing.count_ones()
  for input in @inputs {
    to_hold -= Int(states[input].holds())
    to_fail -= Int(states[input].has_failed())
  }

  if min(to_hold, to_fail) > 0 { return @open_state(to_hold, to_fail, states) }

  holds = to_hold <= 0
  (enough, own) = if holds { (@needed, holding) } else { (fatal, failing) }
  reason = @reason(holds, enough, own, states)
  State {
    lanes: [if holds { all_lanes } else { 0 }; 4],
    questions: reason,
    rank: if holds { u8(reason.count_ones()) } else { failed_rank },
  }
}

// The gate is settled in the lanes where `to_hold` more operands hold, or `to_fail` more fail.
inline fn Threshold.open_state(self, to_hold: Int, to_fail: Int, states: [State]) -> State {
  var questions = @questions
  for input in @inputs { questions |= states[input].questions }

  // Each lane answers one question, so all of the gate's own questions count as a single operand.
  wants_no = @questions & ~@wants_yes
  own = [@wants_yes, wants_no, wants_no, @wants_yes]
  turning =
    at_least([to_hold, to_hold, to_fail, to_fail], own, @inputs, input => states[input].turning())

  var lanes: Row = [0; 4]
  for k in 0..4 { lanes[k] = turning[k] ^ staying_open[k] }
  State { lanes, questions, rank: open_rank }
}

// Picks just enough operands to settle the gate, shortest reasons first, and joins their reasons.
inline fn Threshold.reason(self, holds: Bool, enough: Int, own: u64, states: [State]) -> u64 {
  var spare = own
  for _ in 0..min(enough, @questions.count_ones()) { spare &= spare -% 1 }
  var reason = own & ~spare, missing = enough - own.count_ones()

  // A pass for each length that occurs takes the place of a sort, and needs no memory.
  var length = 1
  while missing > 0 {
    if length > max_questions { panic("a settled gate has enough settled operands") }

    var next_length = max_questions + 1
    for input in @inputs {
      part = states[input]
      agrees = (part.holds() == holds) & (not part.is_open())
      part_length = if agrees { part.questions.count_ones() } else { 0 }
      is_picked = (part_length == length) & (missing > 0)
      reason |= if is_picked { part.questions } else { 0 }
      missing -= Int(is_picked)
      next_length = min(next_length, if part_length > length { part_length } else { next_length })
    }

    length = next_length
  }

  reason
}

inline fn Threshold.holding_questions(self, answers: Answers) -> u64 {
  @questions & answers.known & ~(answers.yes ^ @wants_yes)
}

// The definitions from here on are only for claims.

pub spec fn Threshold.truth(self, answers: Answers, earlier: [Truth]) -> Truth {
  if @holding_count(answers, earlier) >= @needed { return :yes }
  if @possible_count(answers, earlier) < @needed { :no } else { :open }
}

spec fn Threshold.holding_count(self, answers: Answers, earlier: [Truth]) -> Int {
  @holding_questions(answers).count_ones()
    + @inputs.count(input => truth_at(earlier, input) == :yes)
}

spec fn Threshold.possible_count(self, answers: Answers, earlier: [Truth]) -> Int {
  (@holding_questions(answers) | @open_questions(answers)).count_ones()
    + @inputs.count(input => truth_at(earlier, input) != :no)
}

spec fn Threshold.open_questions(self, answers: Answers) -> u64 { @questions & ~answers.known }
