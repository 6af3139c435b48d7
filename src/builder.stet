// Turns conditions into gates. An `and` is a negated `or` of negations.

import ./answers { Answers, QuestionId, agreeing, bit, max_questions }
import ./circuit { Circuit }
import ./gate { Gate, are_wired }
import ./grouping { max_or_inputs }
import ./literals { bits_count_literals, literals, one_bit_is_one_literal, ones_add_up }
import ./rule { Rule, any_of, count_settled, count_waiting, counts_fit }
import ./schedule
import ./state {
  Signal, signal_means, earlier_signals_mean, gate_of, is_negation, negated, signal_of,
}

part lemmas/builder

must only panic explicitly

pub type Source = question(QuestionId) | gate(Size)

// A named operand is a `let` or a form, and not a part that's written in place.
pub type Operand {
  source: Source,
  is_negated: Bool = false,
  is_named: Bool = false,
  pub readonly rule: ProofOnly<Rule>,  // This is the condition just as the firm wrote it.
}
  claim if @source is :question(question) {
    Rule.question(question).negated_if(@is_negated).means(@rule)
  }

pub fn Operand.asking(question: QuestionId) -> Operand {
  claim result.rule == :question(question)
  claim every rules: List<Rule> { result.is_among(rules) }

  Operand { source: :question(question), rule: proof_only(:question(question)) }
}

pub fn Operand.negated(self) -> Operand {
  claim result.rule == :negation(@rule)
  claim every rules: List<Rule> {
    if @is_among(rules) { result.is_among(rules) }
  } by {
    flipping_negates(@source.rule(rules), @is_negated, @rule)
  }

  Operand { ..self, is_negated: not @is_negated, rule: proof_only(:negation(@rule)) }
}

pub fn Operand.named(self) -> Operand { Operand { ..self, is_named: true } }

pub type Builder {
  gates: List<Gate> = [],
  pub readonly rules: ProofOnly<List<Rule>> = proof_only([]),

  // For each signal, this is false only if it can't hold for a reason of just one question.
  may_hold_briefly: List<Bool> = [],

  // These gates each stand for one question, where it can't be packed.
  question_gates: [Size?; max_questions] = [none; max_questions],
}
  claim are_wired(@gates, @rules) and @may_hold_briefly.size == 2 * @gates.size
  claim every question: QuestionId {
    if @question_gates[question] is some(gate) {
      gate < @rules.size and @rules[gate].means(:question(question))
    }
  }
  claim every method { (old @rules).is_prefix_of(@rules) }

pub fn Builder.new() -> Builder { Builder {} }

// Returns an operand that holds when at least `needed` of these do.
internal fn Builder.at_least(edit self, needed: Size, operands: [Operand]) -> Operand {
  require 1 <= needed <= operands.size
  proved require are_among(operands, @rules)
  claim result.rule == :at_least(needed, rules_of(operands)) and result.is_among(@rules)

  spec written = Rule.at_least(needed, rules_of(operands))
  if operands is [only] { return only.written_as(proof_only(written)) }

  if needed < operands.size { return @combine(needed, operands) }

  negations = operands.map(Operand.negated)
  proof all_is_none_failing(rules_of(operands), rules_of(negations))
  @combine(1, negations).negated().written_as(proof_only(written))
}

fn Operand.written_as(self, rule: ProofOnly<Rule>) -> Operand {
  proved require @rule.means(rule)
  claim result.rule == rule
  claim every rules: List<Rule> {
    if @is_among(rules) { result.is_among(rules) }
  }

  Operand { ..self, rule }
}

fn Builder.combine(edit self, needed: Size, operands: [Operand]) -> Operand {
  spec written = Rule.at_least(needed, rules_of(operands))

  proved require 1 <= needed <= operands.size and are_among(operands, @rules)
  claim result.rule == written and result.is_among(@rules)

  var parts = Parts {}
  unpacked = parts.pack(operands)
  spec packed = parts.rules()
  parts.inputs.reserve_exact(unpacked.size)
  proof alike_itself(needed, packed)
  for at, operand in unpacked {
    invariant (old @rules).is_prefix_of(@rules) and parts.are_among(@rules)
    invariant are_alike(needed, parts.rules(), packed + rules_of(unpacked)[..at])

    spec before = parts.rules()
    @join(edit parts, needed, operand)
    proof alike_with_one_more(
      needed,
      before,
      parts.rules(),
      packed + rules_of(unpacked)[..at],
      operand.rule,
    )
    prove packed + rules_of(unpacked)[..at] + [operand.rule]
      == packed + rules_of(unpacked)[..at + 1]
  }

  proof alike_carries_over(needed, parts.rules(), packed + rules_of(unpacked), rules_of(operands))
  if needed == 1 {
    spec before = parts.rules()
    @narrow(edit parts)
    proof alike_carries_over(1, parts.rules(), before, rules_of(operands))
  }

  proof alike_means_same(needed, parts.rules(), rules_of(operands))
  proof bits_count_literals(parts.wants_yes, parts.wants_no, Answers.new())
  Parts { wants_yes, wants_no, inputs, input_rules } = take parts
  gate = @add(Gate { needed, wants_yes, wants_no, inputs, input_rules })
  Operand { source: :gate(gate), rule: proof_only(written) }
}

// The operands of a gate that's being built.
data Parts {
  wants_yes: u64 = 0,
  wants_no: u64 = 0,
  inputs: List<Signal> = [],
  input_rules: ProofOnly<List<Rule>> = proof_only([]),
}

fn Parts.questions(self) -> u64 { @wants_yes | @wants_no }

// Packs the operands that are questions, and returns the rest. A question has only one bit, so a
// second mention is among those.
fn Parts.pack(edit self, operands: [Operand]) -> List<Operand> {
  proved require @wants_yes == 0 and @wants_no == 0 and @input_rules.is_empty()
  claim (@wants_yes & @wants_no) == 0 and every operand in result { operands.has(operand) }
  claim every needed: Size {
    are_alike(needed, @rules() + rules_of(result), rules_of(operands))
  } by {
    same_counts_are_alike(needed, @rules() + rules_of(result), rules_of(operands))
  }

  var unpacked = List<Operand>()
  for at, operand in operands {
    // No question is packed with both answers, and what's left over came from the operands.
    invariant (@wants_yes & @wants_no) == 0 and every each in unpacked { operands.has(each) }

    // Packing only changes the order of the operands.
    invariant count_the_same(
      literals(@wants_yes, @wants_no) + rules_of(unpacked),
      rules_of(operands[..at]),
    )

    spec (rest, done) = (rules_of(unpacked), rules_of(operands[..at]))
    prove rules_of(operands[..at + 1]) == done + [operand.rule]
    match operand.source {
      :question(question) if (@questions() & bit(question)) == 0 => {
        proof packing_counts_the_same(
          @wants_yes, @wants_no, question, operand.is_negated, rest, done, operand.rule,
        )
        edit wanting = if operand.is_negated { @wants_no } else { @wants_yes }
        wanting |= bit(question)
      }
      else => {
        proof listing_counts_the_same(literals(@wants_yes, @wants_no), rest, done, operand.rule)
        unpacked.push(operand)
        prove rules_of(unpacked) == rest + [operand.rule]
      }
    }
  }

  unpacked
}

// Adds an operand as an input, or if it's an `or` in an `or`, perhaps adds its operands instead.
fn Builder.join(edit self, edit parts: Parts, needed: Size, operand: Operand) {
  proved require parts.are_among(@rules) and operand.is_among(@rules)
  claim parts.are_among(@rules)
  claim are_alike(needed, parts.rules(), (old parts).rules() + [operand.rule])

  input = @signal_for(operand)
  inner = @gates[gate_of(input)]

  // A named `or` may have other readers, so it's only repeated if that adds no input.
  is_worthwhile = not operand.is_named or inner.inputs.size <= 1
  is_or_in_or = needed == 1 and inner.needed == 1 and not operand.is_negated
  if is_or_in_or and is_worthwhile and @keeps_reasons(parts, inner) {
    proof merging_is_alike(parts, inner, operand.rule)
    parts.wants_yes |= inner.wants_yes
    parts.wants_no |= inner.wants_no
    parts.inputs.extend(inner.inputs)
    parts.input_rules = proof_only(parts.input_rules + inner.input_rules)
  } else {
    parts.inputs.push(input)
    parts.input_rules = proof_only(parts.input_rules + [operand.rule])
  }
}

// Returns whether an `or` can take over another's operands and still give the same reasons. Of the
// operands whose reasons are shortest, it picks the first question as declared, or else the first
// input. So the inner questions mustn't get ahead of anything that could tie with them.
fn Builder.keeps_reasons(self, outer: Parts, inner: Gate) -> Bool {
  proved require every input in outer.inputs { gate_of(input) < @gates.size }
  claim if result { (outer.questions() & inner.questions()) == 0 } by {
    later_bits_are_apart(outer.questions(), inner.questions())
  }

  if inner.questions() == 0 { return true }

  // Giving up on a long list keeps a wide `or` from taking quadratic time.
  if outer.inputs.size > max_or_inputs { return false }
  inner.questions().trailing_zeros() >= outer.questions().bit_width()
    and not outer.inputs.any(input => @is_brief(input))
}

// Splits a wide `or` into a tree of them, whose gates can be evaluated side by side.
fn Builder.narrow(edit self, edit parts: Parts) {
  proved require parts.are_among(@rules)
  claim parts.are_among(@rules) and are_alike(1, parts.rules(), (old parts).rules())

  spec written = parts.input_rules
  while parts.inputs.size > max_or_inputs {
    invariant (old @rules).is_prefix_of(@rules) and parts.are_among(@rules)
    decreases parts.inputs.size

    wide = parts.inputs.take()
    spec (wide_rules, known) = (parts.input_rules, @rules)
    parts.input_rules = proof_only([])
    for part in 0..wide.size.ceil_div(max_or_inputs) {
      invariant are_alike(1, parts.input_rules, wide_rules[..min(max_or_inputs * part, wide.size)])

      (start, end) = (max_or_inputs * part, min(max_or_inputs * (part + 1), wide.size))
      spec some_rules = wide_rules[start..end]
      proof splitting_is_alike(parts.input_rules, wide_rules, start, end)
      parts.inputs.push(@add_or(wide[start..end], proof_only(some_rules)))
      parts.input_rules = proof_only(parts.input_rules + [any_of(some_rules)])
    }

    proof alike_carries_over(1, parts.input_rules, wide_rules, written)
  }

  proof alike_after_same_start(
    1,
    literals(parts.wants_yes, parts.wants_no),
    parts.input_rules,
    written,
  )
}

fn Builder.add_or(edit self, inputs: [Signal], input_rules: ProofOnly<List<Rule>>) -> Signal {
  require not inputs.is_empty()
  proved require earlier_signals_mean(inputs, input_rules, @rules, @rules.size)
  claim signal_means(result, any_of(input_rules), @rules)

  proof no_literals()
  signal_of(@add(Gate { needed: 1, inputs, input_rules }))
}

fn Builder.signal_for(edit self, operand: Operand) -> Signal {
  proved require operand.is_among(@rules)
  claim signal_means(result, operand.rule, @rules) and is_negation(result) == operand.is_negated

  gate = match operand.source {
    :gate(gate) => gate
    :question(question) => {
      proof question_alone(question)
      alone = @question_gates[question] else @add(Gate { needed: 1, wants_yes: bit(question) })
      @question_gates[question] = alone
      proof same_under_negation(
        @rules[alone],
        :question(question),
        operand.is_negated,
        operand.rule,
      )
      alone
    }
  }

  signal_of(gate, operand.is_negated)
}

fn Builder.add(edit self, take gate: Gate) -> Size {
  proved require earlier_signals_mean(gate.inputs, gate.input_rules, @rules, @rules.size)
  claim result == old @rules.size and @rules == old @rules + [gate.rule()]

  holds_briefly = gate.questions() != 0 or gate.inputs.any(input => @is_brief(input))
  fails_briefly =
    gate.questions().count_ones() <= 1 and gate.inputs.all(input => @is_brief(negated(input)))
  @may_hold_briefly.extend([holds_briefly, fails_briefly or gate.needed > 1])
  @rules = proof_only(@rules + [gate.rule()])
  @gates.push(gate)
  @gates.size - 1
}

inline fn Builder.is_brief(self, signal: Signal) -> Bool { @may_hold_briefly[signal] }

internal fn Builder.finish(take self, outputs: [Operand]) -> Circuit {
  proved require are_among(outputs, @rules)
  claim result.computes(rules_of(outputs))

  var signals = List<Signal>()
  for output in outputs { signals.push(@signal_for(output)) }

  schedule.arrange(@gates, signals, proof_only(@rules), proof_only(rules_of(outputs)))
}

// The definitions from here on are only for claims.

// Whether an operand means what the firm wrote, given the rule of each gate.
pub spec fn Operand.is_among(self, rules: [Rule]) -> Bool {
  (if @source is :gate(gate) { gate < rules.size })
    and @source.rule(rules).negated_if(@is_negated).means(@rule)
}

pub spec fn are_among(operands: [Operand], rules: [Rule]) -> Bool {
  every operand in operands { operand.is_among(rules) }
}

pub spec fn rules_of(operands: [Operand]) -> [Rule] { operands.map(operand => operand.rule) }

spec fn Source.rule(self, rules: [Rule]) -> Rule {
  match self {
    :question(question) => :question(question)
    :gate(gate) => rules.get(gate) else any_of([])
  }
}

spec fn Parts.rules(self) -> [Rule] { literals(@wants_yes, @wants_no) + @input_rules }

spec fn Parts.are_among(self, rules: [Rule]) -> Bool {
  (@wants_yes & @wants_no) == 0 and earlier_signals_mean(@inputs, @input_rules, rules, rules.size)
}
