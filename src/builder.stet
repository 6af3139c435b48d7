// Turns conditions into gates.

import ./answers { QuestionId, QuestionSet, bit }
import ./circuit { Circuit, Gate, Output, Span }
import ./schedule
import ./threshold { Threshold }

must only panic explicitly

pub data Operand { gate: Size, is_negated: Bool = false, is_named: Bool = false }

pub fn Operand.negated(self) -> Operand { Operand { ..self, is_negated: not @is_negated } }

// An `and` or an `or` of more questions than this is quicker as a threshold, which packs them.
const max_unpacked_questions = 8

// An `or` with more inputs than this carries on in another gate, so that merging stays cheap.
const max_inputs = 16

// `negations` has the gate that negates another, once that has been needed.
pub type Builder { gates: List<Gate>, wires: List<Size>, negations: Map<Size, Size> }

pub fn Builder.new() -> Builder { Builder { gates: [], wires: [], negations: Map() } }

pub fn Builder.question(edit self, question: QuestionId) -> Operand {
  Operand { gate: @add(:question(question, true)) }
}

// Returns an operand that holds when at least `needed` of these do.
pub fn Builder.at_least(edit self, needed: Size, operands: [Operand]) -> Operand {
  require 1 <= needed <= operands.size

  if operands is [only] { return only }

  // A question has only one bit, so a second mention counts among the other operands.
  var questions: u64 = 0, wants_yes: u64 = 0, ordered = List<Operand>()
  for operand in operands {
    if @gate(operand) is :question(question, _) and (questions & bit(question)) == 0 {
      // Of equally short reasons the first is given, and questions come first, as declared.
      ordered.insert((questions & (bit(question) - 1)).count_ones(), operand)
      questions |= bit(question)
      if not operand.is_negated { wants_yes |= bit(question) }
    } else {
      ordered.push(operand)
    }
  }

  if questions.count_ones() <= max_unpacked_questions {
    if needed == 1 { return @any_of(ordered) }
    if needed == ordered.size { return @any_of(ordered.map(Operand.negated)).negated() }
  }

  var inputs = List<Size>()
  for operand in ordered[questions.count_ones()..] { inputs.push(@gate_for(operand)) }
  Operand { gate: @add(:threshold(Box.of(Threshold { needed, questions, wants_yes, inputs }))) }
}

fn Builder.any_of(edit self, operands: [Operand]) -> Operand {
  require not operands.is_empty()

  var inputs = List<Size>()
  for operand in operands {
    if inputs.size >= max_inputs { inputs = [@gate_for(@none_of(inputs).negated())] }

    // An `or` inside an `or` needs no gate of its own. A named one is only repeated if it's short.
    if operand.is_negated
        and @gate(operand) is :none_of(span)
        and span.count <= (if operand.is_named { 2 } else { max_inputs }) {
      inputs.extend(@gate(operand).inputs(@wires))
    } else {
      inputs.push(@gate_for(operand))
    }
  }

  @none_of(inputs).negated()
}

fn Builder.none_of(edit self, gates: [Size]) -> Operand {
  require 1 <= gates.size < 2 * max_inputs

  span = Span { start: @wires.size, count: u8(gates.size) }
  @wires.extend(gates)
  Operand { gate: @add(:none_of(span)) }
}

// Returns the position of a gate that has the operand's value, adding one if it has to.
pub fn Builder.gate_for(edit self, operand: Operand) -> Size {
  if not operand.is_negated { return operand.gate }
  if @negations.get(operand.gate) is some(negation) { return negation }

  negation = if @gate(operand) is :question(question, wants_yes) {
    @add(:question(question, not wants_yes))
  } else {
    @none_of([operand.gate]).gate
  }

  @negations[operand.gate] = negation
  negation
}

fn Builder.add(edit self, take gate: Gate) -> Size {
  @gates.push(gate)
  @gates.size - 1
}

fn Builder.gate(self, operand: Operand) -> read Gate {
  @gates.get(operand.gate) else panic("an operand comes from this builder")
}

pub fn Builder.finish(self, outputs: [Operand]) -> Circuit {
  schedule.arrange(@gates, @wires, outputs.map(output => Output {
    gate: output.gate,
    is_negated: output.is_negated,
  }))
}
