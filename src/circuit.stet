// A firm's rules as a list of gates, evaluated in three-valued logic.
//
// There is one kind of gate: at least so many of its operands hold. An `or` needs one of them and
// an `and` needs all. A `not` is a mark on an operand.

import ./answers { Answers, QuestionId, bit }

must only panic explicitly

pub type Truth = yes | no | open

pub type Source = question(QuestionId) | gate(Size)
pub data Operand { source: Source, is_negated: Bool = false }

// An operand that reads an earlier gate.
data Input { gate: Size, is_negated: Bool }

// Operands that are questions are packed like the answers, so that they're all read at once.
data Gate {
  needed: Size,
  questions: u64 = 0,
  wants_yes: u64 = 0,  // The rest of the questions are negated, and count when the answer is no.
  inputs: List<Input> = [],
}

pub type Circuit { gates: List<Gate> }
  // One pass in order can evaluate every gate.
  claim every at, gate in @gates { gate.reads_below(at) }

pub fn Circuit.new() -> Circuit { Circuit { gates: [] } }
pub fn Circuit.size(self) -> Size { @gates.size }

// Adds a gate that holds when at least `needed` of the operands do, and returns its position.
pub fn Circuit.add_gate(edit self, needed: Size, operands: [Operand]) -> Size {
  require 1 <= needed <= operands.size
  claim old @size() <= result < @size()

  var gate = Gate { needed }
  for operand in operands {
    is_negated = operand.is_negated
    match operand.source {
      :gate(earlier) => gate.inputs.push(Input { gate: @existing(earlier), is_negated })
      :question(question) if (gate.questions & bit(question)) == 0 => {
        gate.questions |= bit(question)
        if not is_negated { gate.wants_yes |= bit(question) }
      }
      // A question has only one bit, so a second mention goes through a gate of its own.
      :question(question) => {
        gate.inputs.push(Input { gate: @gates.size, is_negated })
        @gates.push(Gate { needed: 1, questions: bit(question), wants_yes: bit(question) })
      }
    }
  }

  @gates.push(gate)
  @gates.size - 1
}

// Returns the position of a gate that has the operand's value, adding one if it has to.
pub fn Circuit.gate_for(edit self, operand: Operand) -> Size {
  claim result < @size() and @size() >= old @size()

  if operand.source is :gate(gate) and not operand.is_negated { return @existing(gate) }
  @add_gate(1, [operand])
}

fn Circuit.existing(self, gate: Size) -> Size {
  if gate >= @gates.size { panic("an operand's gate comes from this circuit") }
  gate
}

// What the answers so far make of one gate.
pub data State { truth: Truth }

// Returns the state of each gate.
pub fn Circuit.evaluate(self, answers: Answers) -> List<State> {
  claim result.size == @size()

  var states = List<State>()
  states.reserve(@gates.size)
  for gate in @gates { states.push(State { truth: gate.truth(answers, states) }) }
  states
}

fn Gate.truth(self, answers: Answers, states: [State]) -> Truth {
  proved require @reads_below(states.size)

  var holding = @holding_questions(answers).count_ones()
  var possible = (@holding_questions(answers) | @open_questions(answers)).count_ones()
  for input in @inputs {
    truth = input.truth(states)
    holding += Int(truth == :yes)
    possible += Int(truth != :no)
  }

  if holding >= @needed { :yes } else if possible < @needed { :no } else { :open }
}

fn Gate.holding_questions(self, answers: Answers) -> u64 {
  @questions & answers.known & ~(answers.yes ^ @wants_yes)
}

fn Gate.open_questions(self, answers: Answers) -> u64 { @questions & ~answers.known }

fn Input.truth(self, states: [State]) -> Truth {
  proved require @gate < states.size

  truth = states[@gate].truth
  if @is_negated { opposite(truth) } else { truth }
}

table opposite(truth: Truth) -> Truth {
  :yes  => :no
  :no   => :yes
  :open => :open
}

spec fn Gate.reads_below(self, limit: Int) -> Bool {
  every input in @inputs { input.gate < limit }
}
