// A firm's rules as a list of gates, evaluated in three-valued logic.

import ./answers { Answers, QuestionId }
import ./state { State, Truth, keeps_settled, truth_at }
import ./threshold { Threshold, threshold_stays }

part lemmas/circuit

must only panic explicitly

pub const max_inputs = 4

pub type InputCount = Int where 1 <= it <= max_inputs

// Almost every `and`, `or` and `not` is made of `none_of` gates. Their inputs are earlier gates,
// and any beyond the count repeat the first, which changes nothing.
pub type Gate =
  | question(QuestionId, Bool)
  | none_of(InputCount, [Size; max_inputs])
  | threshold(Box<Threshold>)

pub type Circuit { pub readonly gates: List<Gate> }
  // One pass in order can evaluate every gate.
  where every at, gate in gates { gate.reads_below(at) }

pub fn Circuit.new(take gates: List<Gate>) -> Circuit { Circuit { gates } }
pub fn Circuit.size(self) -> Size { @gates.size }

// Returns the state of each gate.
pub simd fn Circuit.evaluate(self, answers: Answers) -> List<State> {
  claim result.size == @size()
  tested claim truths_in(result) == @truths(answers)
  tested claim every state in result { state.waits_properly(answers) }

  var states = List<State>()
  states.reserve_exact(@gates.size)
  for at, gate in @gates {
    invariant states.size == at

    states.push(gate.state(answers, states))
  }

  states
}

pub inline fn Gate.state(self, answers: Answers, states: [State]) -> State {
  match self {
    :none_of(_, inputs) => State.none_of(inputs, max_inputs, states)
    :question(question, wants_yes) => State.of_question(question, wants_yes, answers)
    :threshold(threshold) => threshold.state(answers, states)
  }
}

fn Gate.reads_below(self, limit: Int) -> Bool {
  match self {
    :question(_, _) => true
    :none_of(_, inputs) => inputs.all(input => input < limit)
    :threshold(threshold) => threshold.inputs.all(input => input < limit)
  }
}

// The definitions from here on are only for claims.

// The value of every gate in three-valued logic.
pub spec fn Circuit.truths(self, answers: Answers) -> [Truth] { truths_of(@gates, answers) }

spec fn truths_of(gates: [Gate], answers: Answers) -> [Truth] {
  claim result.size == gates.size

  last = gates.last() else return []
  earlier = truths_of(gates[..gates.size - 1], answers)
  earlier + [last.truth(answers, earlier)]
}

pub spec fn truths_in(states: [State]) -> [Truth] { states.map(state => state.truth()) }

spec fn Gate.truth(self, answers: Answers, earlier: [Truth]) -> Truth {
  match self {
    :question(question, wants_yes) => {
      answer = answers.get(question) else return :open
      if answer == wants_yes { :yes } else { :no }
    }
    :none_of(_, inputs) => {
      if inputs.any(input => truth_at(earlier, input) == :yes) { return :no }
      if inputs.any(input => truth_at(earlier, input) == :open) { :open } else { :yes }
    }
    :threshold(threshold) => threshold.truth(answers, earlier)
  }
}
