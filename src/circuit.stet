// A firm's rules as a list of gates, evaluated in three-valued logic.

import ./answers { Answers, QuestionId }
import ./state { State, Truth, keeps_settled, truth_at }
import ./threshold { Threshold, threshold_stays }

part lemmas/circuit

must only panic explicitly

// Almost every `and`, `or` and `not` is made of `none_of` gates.
pub type Gate = question(QuestionId, Bool) | none_of(Span) | threshold(Box<Threshold>)

// Where a gate's inputs are, in a list that has all the gates' inputs.
pub data Span { start: Size, count: u8 } where count >= 1

// The gate that decides a form.
pub data Output { gate: Size, is_negated: Bool }

// A gate's inputs are earlier gates, so one pass in order can evaluate them all.
pub data Circuit { gates: List<Gate>, wires: List<Size>, outputs: List<Output> }
  where every at, gate in gates { gate.reads_below(at, wires) },
    every output in outputs { output.gate < gates.size }

// Returns the state of each gate.
pub simd fn Circuit.evaluate(self, answers: Answers) -> List<State> {
  claim result.size == @gates.size
  tested claim truths_in(result) == @truths(answers)
  tested claim every state in result { state.waits_properly(answers) }

  var states = List<State>()
  states.reserve_exact(@gates.size)
  while states.size < @gates.size {
    while @gates.get(states.size) is some(:question(question, wants_yes)) {
      states.push(State.of_question(question, wants_yes, answers))
    }

    @evaluate_run(1, edit states)
    @evaluate_run(2, edit states)
    @evaluate_run(3, edit states)
    @evaluate_run(4, edit states)
    @evaluate_run(5, edit states)
    while @gates.get(states.size) is some(:none_of(span)) and span.count > 5 {
      states.push(State.none_of(span.count, at => states[@wires[span.start + at]]))
    }

    while @gates.get(states.size) is some(:threshold(threshold)) {
      states.push(threshold.state(answers, states))
    }
  }

  states
}

// Evaluates the `none_of` gates that come next and have just so many inputs.
inline fn Circuit.evaluate_run(self, count: u8, edit states: List<State>) {
  while @gates.get(states.size) is some(:none_of(span)) and span.count == count {
    states.push(State.none_of(count, at => states[@wires[span.start + at]]))
  }
}

pub fn Gate.inputs(self, wires: [Size]) -> [Size] {
  match self {
    :question(_, _) => []
    :none_of(span) => wires[span.start..span.start + span.count]
    :threshold(threshold) => threshold.inputs
  }
}

fn Gate.reads_below(self, limit: Int, wires: [Size]) -> Bool {
  match self {
    :question(_, _) => true
    :none_of(span) => span.start + span.count <= wires.size
      and wires[span.start..span.start + span.count].all(input => input < limit)
    :threshold(threshold) => threshold.inputs.all(input => input < limit)
  }
}

// The definitions from here on are only for claims.

// The value of every gate in three-valued logic.
pub spec fn Circuit.truths(self, answers: Answers) -> [Truth] { truths_of(@gates, @wires, answers) }

spec fn truths_of(gates: [Gate], wires: [Size], answers: Answers) -> [Truth] {
  claim result.size == gates.size

  last = gates.last() else return []
  earlier = truths_of(gates[..gates.size - 1], wires, answers)
  earlier + [last.truth(wires, answers, earlier)]
}

pub spec fn truths_in(states: [State]) -> [Truth] { states.map(state => state.truth()) }

spec fn Gate.truth(self, wires: [Size], answers: Answers, earlier: [Truth]) -> Truth {
  match self {
    :question(question, wants_yes) => {
      answer = answers.get(question) else return :open
      if answer == wants_yes { :yes } else { :no }
    }
    :none_of(span) => {
      inputs = wires.slice(span.start, span.start + span.count) else return :open
      if inputs.any(input => truth_at(earlier, input) == :yes) { return :no }
      if inputs.any(input => truth_at(earlier, input) == :open) { :open } else { :yes }
    }
    :threshold(threshold) => threshold.truth(answers, earlier)
  }
}

pub spec fn Output.truth(self, truths: [Truth]) -> Truth {
  match (truth_at(truths, @gate), @is_negated) {
    (:open, _) => :open
    (:yes, false) | (:no, true) => :yes
    (:no, false) | (:yes, true) => :no
  }
}
