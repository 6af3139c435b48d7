// A firm's rules as a list of gates, evaluated in three-valued logic.
//
// There is one kind of gate: at least so many of its operands hold. An `or` needs one of them and
// an `and` needs all. A `not` is a mark on an operand.

import ./answers { Answers, QuestionId, bit, extending_keeps_bits, max_questions }
import ./lanes { Lanes, at_least }

part lemmas/circuit

must only panic explicitly

pub type Truth = yes | no | open

pub type Source = question(QuestionId) | gate(Size)
pub data Operand { source: Source, is_negated: Bool = false }

// An operand that reads an earlier gate.
data Input { gate: Size, is_negated: Bool }

// Operands that are questions are packed like the answers, so that they're all read at once.
data Gate {
  needed: Size,
  questions: u64,
  wants_yes: u64,  // The rest of the questions are negated, and count when the answer is no.
  inputs: List<Input> = [],
} where 1 <= needed <= questions.count_ones() + inputs.size

pub type Circuit { gates: List<Gate> }
  // One pass in order can evaluate every gate.
  claim every at, gate in @gates { gate.reads_below(at) }

pub fn Circuit.new() -> Circuit { Circuit { gates: [] } }
pub fn Circuit.size(self) -> Size { @gates.size }

// Adds a gate that holds when at least `needed` of the operands do, and returns its position.
pub fn Circuit.add_gate(edit self, needed: Size, operands: [Operand]) -> Size {
  require 1 <= needed <= operands.size
  claim old @size() <= result < @size()

  var questions: u64 = 0, wants_yes: u64 = 0, inputs = List<Input>()
  for at, operand in operands {
    invariant questions.count_ones() + inputs.size == at

    is_negated = operand.is_negated
    match operand.source {
      :gate(earlier) => inputs.push(Input { gate: @existing(earlier), is_negated })
      :question(question) if (questions & bit(question)) == 0 => {
        questions |= bit(question)
        if not is_negated { wants_yes |= bit(question) }
      }
      // A question has only one bit, so a second mention goes through a gate of its own.
      :question(question) => {
        inputs.push(Input { gate: @gates.size, is_negated })
        @gates.push(Gate { needed: 1, questions: bit(question), wants_yes: bit(question) })
      }
    }
  }

  @gates.push(Gate { needed, questions, wants_yes, inputs })
  @gates.size - 1
}

// Returns the position of a gate that has the operand's value, adding one if it has to.
pub fn Circuit.gate_for(edit self, operand: Operand) -> Size {
  claim result < @size() and @size() >= old @size()

  if operand.source is :gate(gate) and not operand.is_negated { return @existing(gate) }
  @add_gate(1, [operand])
}

fn Circuit.existing(self, gate: Size) -> Size {
  if gate >= @gates.size { panic("an operand's gate comes from this circuit") }
  gate
}

// What the answers so far make of one gate.
pub data State {
  truth: Truth,
  reason: u64 = 0,  // If it's settled, these questions' answers are enough to settle it.
  waiting_on: u64 = 0,  // If it's open, these are the unanswered questions in its open parts.
  turns_yes: Lanes = Lanes {},  // If it's open, one more answer settles it in these lanes.
  turns_no: Lanes = Lanes {},
}

// Returns the state of each gate.
pub fn Circuit.evaluate(self, answers: Answers) -> List<State> {
  claim result.size == @size()
  claim truths_in(result) == @truths(answers)
  claim every state in result { state.waits_properly(answers) }

  var states = List<State>()
  states.reserve(@gates.size)
  for at, gate in @gates {
    invariant truths_in(states) == truths_of(@gates[..at], answers)

    states.push(gate.state(answers, states))
  }

  states
}

fn Gate.state(self, answers: Answers, states: [State]) -> State {
  proved require @reads_below(states.size)
  proved require every state in states { state.waits_properly(answers) }
  claim result.truth == @truth(answers, truths_in(states))
  claim result.waits_properly(answers)

  (holding, possible) = @count_operands(answers, states)
  if holding >= @needed {
    return State { truth: :yes, reason: @reason(:yes, answers, states) }
  }

  if possible < @needed {
    return State { truth: :no, reason: @reason(:no, answers, states) }
  }

  open = @open_questions(answers)
  var waiting_on = open
  for at, input in @inputs {
    invariant (waiting_on & answers.known) == 0
    invariant if waiting_on == 0 {
      open == 0 and every done in @inputs[..at] { states[done.gate].truth != :open }
    }

    waiting_on |= states[input.gate].waiting_on
  }

  // Each lane answers one question, so all of the gate's own questions count as a single operand.
  helping = Lanes { if_yes: open & @wants_yes, if_no: open & ~@wants_yes }
  hurting = Lanes { if_yes: helping.if_no, if_no: helping.if_yes }
  State {
    truth: :open,
    waiting_on,
    turns_yes: at_least(@needed - holding, helping, @inputs, input => input.turns_yes(states)),
    turns_no: at_least(possible - @needed + 1, hurting, @inputs, input => input.turns_no(states)),
  }
}

// Counts the operands that hold, and those that hold or still could.
fn Gate.count_operands(self, answers: Answers, states: [State]) -> (Int, Int) {
  proved require @reads_below(states.size)
  claim result.0 == @holding_count(answers, truths_in(states))
  claim result.1 == @possible_count(answers, truths_in(states))
  claim if result.0 < result.1 {
    @open_questions(answers) != 0 or any input in @inputs { states[input.gate].truth == :open }
  }

  var holding = @holding_questions(answers).count_ones()
  var possible = (@holding_questions(answers) | @open_questions(answers)).count_ones()
  for input in @inputs {
    truth = input.truth(states)
    holding += Int(truth == :yes)
    possible += Int(truth != :no)
  }

  (holding, possible)
}

// Picks just enough operands to settle the gate, shortest reasons first, and joins their reasons.
fn Gate.reason(self, truth: Truth, answers: Answers, states: [State]) -> u64 {
  proved require @reads_below(states.size)

  var reason: u64 = 0, missing: Int = @needed, candidates = @holding_questions(answers)
  if truth == :no {
    missing = @questions.count_ones() + @inputs.size - @needed + 1
    candidates = @questions & answers.known & ~candidates
  }

  while missing > 0 and candidates != 0 {
    rest = candidates & (candidates - 1)
    reason |= candidates ^ rest
    candidates = rest
    missing -= 1
  }

  // A pass for each length that occurs takes the place of a sort, and needs no memory.
  var length = 1
  while missing > 0 {
    if length > max_questions { panic("a settled gate has enough settled operands") }

    var next_length = max_questions + 1
    for input in @inputs {
      if input.truth(states) != truth { continue }
      part = states[input.gate].reason
      if part.count_ones() > length {
        next_length = min(next_length, part.count_ones())
      } else if part.count_ones() == length and missing > 0 {
        reason |= part
        missing -= 1
      }
    }

    length = next_length
  }

  reason
}

fn Gate.holding_questions(self, answers: Answers) -> u64 {
  @questions & answers.known & ~(answers.yes ^ @wants_yes)
}

fn Gate.open_questions(self, answers: Answers) -> u64 { @questions & ~answers.known }

fn Input.truth(self, states: [State]) -> Truth {
  proved require @gate < states.size

  truth = states[@gate].truth
  if @is_negated { opposite(truth) } else { truth }
}

fn Input.turns_yes(self, states: [State]) -> Lanes {
  proved require @gate < states.size

  if @is_negated { states[@gate].turns_no } else { states[@gate].turns_yes }
}

fn Input.turns_no(self, states: [State]) -> Lanes {
  proved require @gate < states.size

  if @is_negated { states[@gate].turns_yes } else { states[@gate].turns_no }
}

table opposite(truth: Truth) -> Truth {
  :yes  => :no
  :no   => :yes
  :open => :open
}

// The definitions from here on are only for claims.

// The value of every gate in three-valued logic.
pub spec fn Circuit.truths(self, answers: Answers) -> [Truth] { truths_of(@gates, answers) }

spec fn truths_of(gates: [Gate], answers: Answers) -> [Truth] {
  claim result.size == gates.size

  last = gates.last() else return []
  earlier = truths_of(gates[..gates.size - 1], answers)
  earlier + [last.truth(answers, earlier)]
}

pub spec fn truths_in(states: [State]) -> [Truth] { states.map(state => state.truth) }

spec fn Gate.truth(self, answers: Answers, earlier: [Truth]) -> Truth {
  if @holding_count(answers, earlier) >= @needed { return :yes }
  if @possible_count(answers, earlier) < @needed { :no } else { :open }
}

spec fn Gate.holding_count(self, answers: Answers, earlier: [Truth]) -> Int {
  @holding_questions(answers).count_ones() + @inputs.count(input => input.reads(earlier) == :yes)
}

spec fn Gate.possible_count(self, answers: Answers, earlier: [Truth]) -> Int {
  (@holding_questions(answers) | @open_questions(answers)).count_ones()
    + @inputs.count(input => input.reads(earlier) != :no)
}

spec fn Input.reads(self, earlier: [Truth]) -> Truth {
  truth = earlier.get(@gate) else return :open
  if @is_negated { opposite(truth) } else { truth }
}

spec fn Gate.reads_below(self, limit: Int) -> Bool {
  every input in @inputs { input.gate < limit }
}

// A gate waits on some question exactly when it's open, and never on one that's answered.
pub spec fn State.waits_properly(self, answers: Answers) -> Bool {
  (@waiting_on != 0) == (@truth == :open) and (@waiting_on & answers.known) == 0
}
