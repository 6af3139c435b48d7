// Why counting a gate's operands by their words gives a state that shows its rule.

part of gate

spec fn Gate.first_parts(self, input_count: Size) -> [Rule] {
  literals(@wants_yes, @wants_no) + @input_rules[..min(input_count, @input_rules.size)]
}

spec fn Census.is_of(self, parts: [Rule], answers: Answers) -> Bool {
  @holding == count_settled(parts, answers, true)
    and @holding + @open + count_settled(parts, answers, false) == parts.size
    and @open >= 0
    and (@waiting_on != 0) == (@open > 0)
    and (@waiting_on & answers.known) == 0
    and every question: QuestionId {
      has_bit(@waiting_on, question) == (count_waiting(parts, answers, question) > 0)
    }
}

proof fn census_of_questions(gate: Gate, census: Census, answers: Answers) {
  spec (holding, open) = (gate.holding_questions(answers), gate.questions() & ~answers.known)

  require census.holding == holding.count_ones(),
    census.open == open.count_ones(),
    census.waiting_on == open

  claim census.is_of(gate.first_parts(0), answers)

  bits_count_literals(gate.wants_yes, gate.wants_no, answers)
  questions_split_three_ways(gate.wants_yes, gate.wants_no, answers)
  prove (open.count_ones() > 0) == (open != 0)
}

proof fn census_with_one_more(
  census: Census,
  part: State,
  parts: [Rule],
  next: Rule,
  answers: Answers,
) {
  require census.holding < 1 << 60, census.open < 1 << 60
  require census.is_of(parts, answers), part.is_nonblank_and_shows(next, answers)
  claim census.adding(part, answers).is_of(parts + [next], answers)

  prove (part.reason_to_hold(answers) != 0) == (next.value(answers) == true)
}

// How many of its parts make it hold, or else fail.
spec fn Gate.enough(self, holds: Bool) -> Int {
  if holds { @needed } else { @parts().size - @needed + 1 }
}

spec fn is_right_lane(
  turning: [u64; 4],
  rule: Rule,
  answers: Answers,
  question: QuestionId,
  answer: Bool,
  holds: Bool,
) -> Bool {
  answers.get(question) is not none
    or not rule.waits_on(answers, question)
    or has_bit(turning[word_for(answer, holds)], question)
      == (rule.value(answers.supposing(question, answer)) == holds)
}

proof fn lane_counts_inputs(
  inputs: [Signal],
  rules: [Rule],
  words: [u64],
  answers: Answers,
  question: QuestionId,
  answer: Bool,
  holds: Bool,
) {
  require signals_show(inputs, rules, words, answers), answers.get(question) is none
  claim count_settled(rules, answers.supposing(question, answer), holds)
    == count_settled(rules, answers, holds)
      + times_turning(inputs, words, word_for(answer, holds), question)

  if inputs.last() is some(input) {
    last = inputs.size - 1
    lane_counts_inputs(inputs[..last], rules[..last], words, answers, question, answer, holds)
    value_after_answer(signal_state(input, words), rules[last], answers, question, answer, holds)
  }
}

proof fn lane_counts_questions(
  wants_yes: u64,
  wants_no: u64,
  answers: Answers,
  question: QuestionId,
  answer: Bool,
  holds: Bool,
) {
  spec rules = literals(wants_yes, wants_no)
  spec helped = if answer == holds { wants_yes } else { wants_no }
  spec later = answers.supposing(question, answer)

  require (wants_yes & wants_no) == 0, answers.get(question) is none

  claim count_settled(rules, later, holds)
    == count_settled(rules, answers, holds) + Int(has_bit(helped, question))

  bits_count_literals(wants_yes, wants_no, answers)
  bits_count_literals(wants_yes, wants_no, later)
  ones_add_up(
    settled_questions(wants_yes, wants_no, answers, holds),
    helped & bit(question),
    settled_questions(wants_yes, wants_no, later, holds),
  )
  one_bit_counts_once(helped, question)
}

proof fn one_bit_counts_once(bits: u64, question: QuestionId) {
  claim (bits & bit(question)).count_ones() == Int(has_bit(bits, question))
}

proof fn lane_counts_parts(
  gate: Gate,
  words: [u64],
  answers: Answers,
  question: QuestionId,
  answer: Bool,
  holds: Bool,
) {
  spec helped = if answer == holds { gate.wants_yes } else { gate.wants_no }
  spec turning = Int(has_bit(helped, question))
    + times_turning(gate.inputs, words, word_for(answer, holds), question)
  spec later = answers.supposing(question, answer)

  require signals_show(gate.inputs, gate.input_rules, words, answers), answers.get(question) is none

  claim (gate.rule().value(later) == holds)
    == (count_settled(gate.parts(), answers, holds) + turning >= gate.enough(holds))

  lane_counts_inputs(gate.inputs, gate.input_rules, words, answers, question, answer, holds)
  lane_counts_questions(gate.wants_yes, gate.wants_no, answers, question, answer, holds)
  counts_give_value(gate.needed, gate.parts(), later)
}

proof fn open_state_foresees(waiting_on: u64, turning: [u64; 4], rule: Rule, answers: Answers) {
  require rule.value(answers) is none
  require every question: QuestionId {
    has_bit(waiting_on, question) == rule.waits_on(answers, question)
  }

  require every question: QuestionId, answer: Bool, holds: Bool {
    is_right_lane(turning, rule, answers, question, answer, holds)
  }

  claim State.open(waiting_on, turning).foresees(rule, answers)

  prove every question: QuestionId, answer: Bool, holds: Bool {
    State.open(waiting_on, turning).foresees_one(rule, answers, question, answer, holds)
  } by {
    prove is_right_lane(turning, rule, answers, question, answer, true)
    prove is_right_lane(turning, rule, answers, question, answer, false)
    if not has_bit(waiting_on, question) {
      other_answers_change_nothing(rule, answers, question, answer)
    }
  }
}
