// Turns conditions into gates. An `and` is a negated `or` of negations.

import ./answers { QuestionId, bit, max_questions }
import ./circuit { Circuit }
import ./gate { Gate }
import ./schedule { max_or_inputs }
import ./state { Signal, gate_of, negated, signal_of }

must only panic explicitly

pub type Source = question(QuestionId) | gate(Size)

// A named operand is a `let` or a form, and not a part that's written in place.
pub data Operand { source: Source, is_negated: Bool = false, is_named: Bool = false }

fn Operand.negated(self) -> Operand { Operand { ..self, is_negated: not @is_negated } }

pub type Builder {
  gates: List<Gate> = [],

  // For each signal, this is false only if it can't hold for a reason of just one question.
  may_hold_briefly: List<Bool> = [],

  // These gates each stand for one question, where it can't be packed.
  question_gates: [Size?; max_questions] = [none; max_questions],
}

pub fn Builder.new() -> Builder { Builder {} }

// Returns an operand that holds when at least `needed` of these do.
pub fn Builder.at_least(edit self, needed: Size, operands: [Operand]) -> Operand {
  require 1 <= needed <= operands.size

  if operands is [only] { return only }
  if needed == operands.size { return @combine(1, operands.map(Operand.negated)).negated() }
  @combine(needed, operands)
}

fn Builder.combine(edit self, needed: Size, operands: [Operand]) -> Operand {
  // A question has only one bit, so a second mention goes through a gate of its own.
  var parts = Parts {}, unpacked = List<Operand>()
  for operand in operands {
    match operand.source {
      :question(question) if (parts.questions() & bit(question)) == 0 => {
        edit wanting = if operand.is_negated { parts.wants_no } else { parts.wants_yes }
        wanting |= bit(question)
      }
      else => unpacked.push(operand)
    }
  }

  parts.inputs.reserve_exact(unpacked.size)
  for operand in unpacked {
    input = @signal_for(operand)
    inner = @gates.get(gate_of(input)) else panic("an operand comes from this builder")

    // A named `or` may have other readers, so it's only repeated if that adds no input.
    is_worthwhile = not operand.is_named or inner.inputs.size <= 1
    is_or_in_or = needed == 1 and inner.needed == 1 and not operand.is_negated
    if is_or_in_or and is_worthwhile and @keeps_reasons(parts, inner) {
      parts.wants_yes |= inner.wants_yes
      parts.wants_no |= inner.wants_no
      parts.inputs.extend(inner.inputs)
    } else {
      parts.inputs.push(input)
    }
  }

  if needed == 1 { parts.inputs = @narrowed(parts.inputs.take()) }
  Parts { wants_yes, wants_no, inputs } = take parts
  if not 1 <= needed <= (wants_yes | wants_no).count_ones() + inputs.size {
    panic("a gate keeps enough of its operands")
  }

  Operand { source: :gate(@add(Gate { needed, wants_yes, wants_no, inputs })) }
}

// The operands of a gate that's being built.
data Parts { wants_yes: u64 = 0, wants_no: u64 = 0, inputs: List<Signal> = [] }

fn Parts.questions(self) -> u64 { @wants_yes | @wants_no }

// Returns whether an `or` can take over another's operands and still give the same reasons. Of the
// operands whose reasons are shortest, it picks the first question as declared, or else the first
// input. So the inner questions mustn't get ahead of anything that could tie with them.
fn Builder.keeps_reasons(self, outer: Parts, inner: Gate) -> Bool {
  if inner.questions() == 0 { return true }

  // Giving up on a long list keeps a wide `or` from taking quadratic time.
  if outer.inputs.size > max_or_inputs { return false }
  inner.questions().trailing_zeros() >= outer.questions().bit_width()
    and not outer.inputs.any(input => @is_brief(input))
}

// Splits a wide `or` into a tree of them, whose gates can be evaluated side by side.
fn Builder.narrowed(edit self, take inputs: List<Signal>) -> List<Signal> {
  while inputs.size > max_or_inputs {
    decreases inputs.size

    wide = inputs.take()
    for part in 0..wide.size.ceil_div(max_or_inputs) {
      some_inputs = wide[max_or_inputs * part..].first_items(max_or_inputs)
      inputs.push(signal_of(@add(Gate { needed: 1, inputs: some_inputs })))
    }
  }

  inputs
}

fn Builder.signal_for(edit self, operand: Operand) -> Signal {
  gate = match operand.source {
    :gate(gate) => gate
    :question(question) => {
      alone = @question_gates[question] else @add(Gate { needed: 1, wants_yes: bit(question) })
      @question_gates[question] = alone
      alone
    }
  }

  signal_of(gate, operand.is_negated)
}

fn Builder.add(edit self, take gate: Gate) -> Size {
  holds_briefly = gate.questions() != 0 or gate.inputs.any(input => @is_brief(input))
  fails_briefly =
    gate.questions().count_ones() <= 1 and gate.inputs.all(input => @is_brief(negated(input)))
  @may_hold_briefly.extend([holds_briefly, fails_briefly or gate.needed > 1])
  @gates.push(gate)
  @gates.size - 1
}

fn Builder.is_brief(self, signal: Signal) -> Bool {
  @may_hold_briefly.get(signal) else panic("an operand comes from this builder")
}

pub fn Builder.finish(take self, outputs: [Operand]) -> Circuit {
  claim result.outputs.size == outputs.size

  var signals = List<Signal>()
  for output in outputs { signals.push(@signal_for(output)) }
  schedule.arrange(@gates, signals)
}
