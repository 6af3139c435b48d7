// Turns conditions into gates.

import ./answers { QuestionId, QuestionSet, bit }
import ./circuit { Circuit, Gate, max_inputs }
import ./state { Truth, truth_at }
import ./threshold { Threshold }

must only panic explicitly

pub data Operand { gate: Size, is_negated: Bool = false }

pub fn Operand.negated(self) -> Operand { Operand { ..self, is_negated: not @is_negated } }

pub spec fn Operand.truth(self, truths: [Truth]) -> Truth {
  match (truth_at(truths, @gate), @is_negated) {
    (:open, _) => :open
    (:yes, false) | (:no, true) => :yes
    (:no, false) | (:yes, true) => :no
  }
}

// An `and` or an `or` of more questions than this is quicker as a threshold, which packs them.
const max_unpacked_questions = 8

pub type Builder { drafts: List<Draft> }

// A gate, and the one that negates it if that has been needed.
data Draft { gate: Gate, negation: Size? = none }

pub fn Builder.new() -> Builder { Builder { drafts: [] } }
pub fn Builder.size(self) -> Size { @drafts.size }

pub fn Builder.question(edit self, question: QuestionId) -> Operand {
  Operand { gate: @add(:question(question, true)) }
}

// Returns an operand that holds when at least `needed` of these do.
pub fn Builder.at_least(edit self, needed: Size, operands: [Operand]) -> Operand {
  require 1 <= needed <= operands.size

  if operands is [only] { return only }

  // A question has only one bit, so a second mention counts among the other operands.
  var questions: u64 = 0, wants_yes: u64 = 0, ordered = List<Operand>()
  for operand in operands {
    if @draft(operand.gate).gate is :question(question, _) and (questions & bit(question)) == 0 {
      // Of equally short reasons the first is given, and questions come first, as declared.
      ordered.insert((questions & (bit(question) - 1)).count_ones(), operand)
      questions |= bit(question)
      if not operand.is_negated { wants_yes |= bit(question) }
    } else {
      ordered.push(operand)
    }
  }

  if questions.count_ones() <= max_unpacked_questions {
    if needed == 1 { return @any_of(ordered) }
    if needed == ordered.size { return @any_of(ordered.map(Operand.negated)).negated() }
  }

  var inputs = List<Size>()
  for operand in ordered[questions.count_ones()..] { inputs.push(@gate_for(operand)) }
  Operand { gate: @add(:threshold(Box.of(Threshold { needed, questions, wants_yes, inputs }))) }
}

fn Builder.any_of(edit self, operands: [Operand]) -> Operand {
  require not operands.is_empty()

  var inputs = List<Size>()
  for operand in operands {
    if inputs.size == max_inputs { inputs = [@gate_for(@none_of(inputs).negated())] }
    inputs.push(@gate_for(operand))
  }

  @none_of(inputs).negated()
}

fn Builder.none_of(edit self, gates: [Size]) -> Operand {
  require 1 <= gates.size <= max_inputs

  var inputs = [gates[0]; max_inputs]
  inputs[..gates.size].copy_from(gates)
  Operand { gate: @add(:none_of(gates.size, inputs)) }
}

// Returns the position of a gate that has the operand's value, adding one if it has to.
pub fn Builder.gate_for(edit self, operand: Operand) -> Size {
  if not operand.is_negated { return operand.gate }
  if @draft(operand.gate).negation is some(negation) { return negation }

  negation = if @draft(operand.gate).gate is :question(question, wants_yes) {
    @add(:question(question, not wants_yes))
  } else {
    @none_of([operand.gate]).gate
  }

  @draft(operand.gate).negation = negation
  negation
}

fn Builder.add(edit self, take gate: Gate) -> Size {
  @drafts.push(Draft { gate })
  @drafts.size - 1
}

fn Builder.draft(self, gate: Size) -> edit Draft {
  @drafts.get(gate) else panic("an operand comes from this builder")
}

pub fn Builder.finish(self) -> Circuit { Circuit.new(@drafts.map(draft => draft.gate)) }
