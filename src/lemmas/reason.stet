// Why a settled gate always finds enough reasons, and why those settle it by themselves.

part of gate

// Each input's reason to hold, or to fail, or 0 if it doesn't.
spec fn Gate.input_reasons(self, holds: Bool, words: [u64], answers: Answers) -> [u64] {
  opaque

  claim result.size == @inputs.size
  claim every at, reason in result {
    reason == signal_state(@inputs[at], words).reason_to(holds, answers)
  }

  @inputs.map(input => signal_state(input, words).reason_to(holds, answers))
}

spec fn is_within(part: u64, whole: u64) -> Bool { part != 0 and (part & ~whole) == 0 }

spec fn count_within(reasons: [u64], whole: u64) -> Int {
  reasons.count(part => is_within(part, whole))
}

// Whether `all` has the reasons of a gate's questions and of its first few inputs.
spec fn Gate.has_gathered(
  self,
  all: u64,
  holds: Bool,
  input_count: Size,
  words: [u64],
  answers: Answers,
) -> Bool {
  opaque
  (settled_questions(@wants_yes, @wants_no, answers, holds) & ~all) == 0
    and every at, reason in @input_reasons(holds, words, answers) {
      at >= input_count or (reason & ~all) == 0
    }
}

spec fn Census.has_reasons(
  self,
  gate: Gate,
  input_count: Size,
  words: [u64],
  answers: Answers,
) -> Bool {
  gate.has_gathered(@reasons_to_hold, true, input_count, words, answers)
    and gate.has_gathered(@reasons_to_fail, false, input_count, words, answers)
}

proof fn gathering_starts(gate: Gate, words: [u64], answers: Answers) {
  claim gate.has_gathered(gate.holding_questions(answers), true, 0, words, answers)
  claim gate.has_gathered(
    gate.questions() & ~gate.holding_questions(answers),
    false,
    0,
    words,
    answers,
  )
}

proof fn gathering_goes_on(
  gate: Gate,
  all: u64,
  more: u64,
  holds: Bool,
  at: Size,
  words: [u64],
  answers: Answers,
) {
  require at < gate.inputs.size, gate.has_gathered(all, holds, at, words, answers)
  require gate.input_reasons(holds, words, answers)[at] == (more & answers.known)
  claim gate.has_gathered(all | more, holds, at + 1, words, answers)

  prove every reason: u64 {
    if (reason & ~all) == 0 { (reason & ~(all | more)) == 0 }
  }

  prove (more & answers.known & ~(all | more)) == 0
}

proof fn gathering_ends(gate: Gate, all: u64, holds: Bool, words: [u64], answers: Answers) {
  spec own = settled_questions(gate.wants_yes, gate.wants_no, answers, holds)
  spec reasons = gate.input_reasons(holds, words, answers)

  require gate.has_gathered(all, holds, gate.inputs.size, words, answers)

  claim (own & (all & answers.known)) == own
  claim count_within(reasons, all & answers.known) == count_within(reasons, all_lanes)

  prove every reason in reasons { (reason & ~(all & answers.known)) == 0 } by {
    prove (reason & ~answers.known) == 0 and (reason & ~all) == 0
  }
}

// Whether the passes have gone by a reason, when the one for some length has reached a position.
spec fn is_passed(reason: u64, position: Int, length: Int, reached: Int) -> Bool {
  reason.count_ones() < length or (reason.count_ones() == length and position < reached)
}

spec fn count_left(reasons: [u64], length: Int, reached: Int) -> Int {
  claim result >= 0

  last = reasons.last() else return 0
  count_left(reasons[..reasons.size - 1], length, reached)
    + Int(not is_passed(last, reasons.size - 1, length, reached))
}

spec fn count_picked(reasons: [u64], length: Int, reached: Int, whole: u64) -> Int {
  claim result >= 0

  last = reasons.last() else return 0
  count_picked(reasons[..reasons.size - 1], length, reached, whole)
    + Int(is_passed(last, reasons.size - 1, length, reached) and is_within(last, whole))
}

proof fn first_pass_has_all_left(reasons: [u64]) {
  claim count_left(reasons, 1, 0) == count_within(reasons, all_lanes)

  if reasons.last() is some(last) {
    no_ones_is_zero(last)
    first_pass_has_all_left(reasons[..reasons.size - 1])
  }
}

proof fn passing_one_reason(reasons: [u64], length: Int, at: Size, before: u64, after: u64) {
  spec is_reached = at < reasons.size and reasons[at].count_ones() == length

  require length >= 1, (before & ~after) == 0

  claim count_left(reasons, length, at + 1) == count_left(reasons, length, at) - Int(is_reached)
  claim count_picked(reasons, length, at + 1, after)
    >= count_picked(reasons, length, at, before) + Int(is_reached and (reasons[at] & ~after) == 0)

  if reasons.last() is some(last) {
    passing_one_reason(reasons[..reasons.size - 1], length, at, before, after)
  }
}

proof fn next_pass_goes_on(reasons: [u64], length: Int, next_length: Int, whole: u64) {
  require length < next_length,
    every reason in reasons { not length < reason.count_ones() < next_length }
  claim every end: Int {
    if end >= reasons.size {
      count_left(reasons, length, end) == count_left(reasons, next_length, 0)
        and count_picked(reasons, length, end, whole)
          == count_picked(reasons, next_length, 0, whole)
    }
  }

  if not reasons.is_empty() {
    next_pass_goes_on(reasons[..reasons.size - 1], length, next_length, whole)
  }
}

proof fn passes_end(reasons: [u64], length: Int, whole: u64) {
  claim length <= max_questions or count_left(reasons, length, 0) == 0
  claim count_picked(reasons, length, 0, whole) <= count_within(reasons, whole)

  if not reasons.is_empty() { passes_end(reasons[..reasons.size - 1], length, whole) }
}

// Whether just the rules with some value have a reason, and each is enough for its rule.
spec fn are_reasons_for(reasons: [u64], rules: [Rule], holds: Bool, answers: Answers) -> Bool {
  reasons.size == rules.size and every at, reason in reasons {
    (reason != 0) == (rules[at].value(answers) == holds)
      and (reason == 0 or rules[at].is_settled_by(answers, reason, holds))
  }
}

proof fn inputs_give_reasons(gate: Gate, holds: Bool, words: [u64], answers: Answers) {
  spec reasons = gate.input_reasons(holds, words, answers)

  require signals_show(gate.inputs, gate.input_rules, words, answers)

  claim are_reasons_for(reasons, gate.input_rules, holds, answers)

  prove every at, reason in reasons {
    (reason != 0) == (gate.input_rules[at].value(answers) == holds)
      and (reason == 0 or gate.input_rules[at].is_settled_by(answers, reason, holds))
  } by {
    state_gives_reason(signal_state(gate.inputs[at], words), gate.input_rules[at], holds, answers)
  }
}

proof fn state_gives_reason(state: State, rule: Rule, holds: Bool, answers: Answers) {
  spec reason = state.reason_to(holds, answers)

  require state.is_nonblank_and_shows(rule, answers)

  claim (reason != 0) == (rule.value(answers) == holds)
  claim reason == 0 or rule.is_settled_by(answers, reason, holds)
}

proof fn reasons_count_rules(
  reasons: [u64],
  rules: [Rule],
  holds: Bool,
  whole: u64,
  answers: Answers,
) {
  require are_reasons_for(reasons, rules, holds, answers)
  claim count_within(reasons, all_lanes) == count_settled(rules, answers, holds)
  claim count_within(reasons, whole)
    <= count_settled(rules, answers.only(QuestionSet { bits: whole }), holds)

  if reasons.last() is some(reason) {
    last = reasons.size - 1
    reasons_count_rules(reasons[..last], rules[..last], holds, whole, answers)
    if is_within(reason, whole) {
      longer_reason_settles_too(rules[last], answers, reason, whole, holds)
    }
  }
}

proof fn settled_parts_have_reasons(gate: Gate, holds: Bool, words: [u64], answers: Answers) {
  spec own = settled_questions(gate.wants_yes, gate.wants_no, answers, holds)

  require signals_show(gate.inputs, gate.input_rules, words, answers)

  claim gate.parts().size == gate.questions().count_ones() + gate.inputs.size
  claim count_settled(gate.parts(), answers, holds)
    == own.count_ones() + count_within(gate.input_reasons(holds, words, answers), all_lanes)

  bits_count_literals(gate.wants_yes, gate.wants_no, answers)
  inputs_give_reasons(gate, holds, words, answers)
  reasons_count_rules(
    gate.input_reasons(holds, words, answers),
    gate.input_rules,
    holds,
    0,
    answers,
  )
}

proof fn enough_reasons_settle(
  gate: Gate,
  holds: Bool,
  reason: u64,
  words: [u64],
  answers: Answers,
) {
  spec own = settled_questions(gate.wants_yes, gate.wants_no, answers, holds)
  spec reasons = gate.input_reasons(holds, words, answers)

  require signals_show(gate.inputs, gate.input_rules, words, answers)
  require gate.rule().value(answers) == holds, (reason & ~answers.known) == 0
  require (own & reason).count_ones() + count_within(reasons, reason) >= gate.enough(holds)

  claim State.settled(holds, reason).is_nonblank_and_shows(gate.rule(), answers)

  alone = answers.only(QuestionSet { bits: reason })
  bits_count_literals(gate.wants_yes, gate.wants_no, alone)
  inputs_give_reasons(gate, holds, words, answers)
  reasons_count_rules(reasons, gate.input_rules, holds, reason, answers)
  prove settled_questions(gate.wants_yes, gate.wants_no, alone, holds) == (own & reason)
  counts_give_value(gate.needed, gate.parts(), alone)
  prove count_within(reasons, 0) == 0
  settled_state_shows(gate.rule(), holds, reason, answers)
}

proof fn settled_state_shows(rule: Rule, holds: Bool, reason: u64, answers: Answers) {
  require reason != 0, (reason & ~answers.known) == 0
  require rule.value(answers) == holds, rule.is_settled_by(answers, reason, holds)
  claim State.settled(holds, reason).is_nonblank_and_shows(rule, answers)
}
