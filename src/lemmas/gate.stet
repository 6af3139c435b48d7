// Why counting a gate's operands by their words gives a state that shows its rule.

part of gate

spec fn Gate.first_parts(self, input_count: Size) -> [Rule] {
  literals(@wants_yes, @wants_no) + @input_rules[..min(input_count, @input_rules.size)]
}

spec fn Census.is_of(self, parts: [Rule], answers: Answers) -> Bool {
  @holding == count_settled(parts, answers, true)
    and @holding + @open + count_settled(parts, answers, false) == parts.size
    and @open >= 0
    and (@waiting_on != 0) == (@open > 0)
    and (@waiting_on & answers.known) == 0
    and every question: QuestionId {
      has_bit(@waiting_on, question) == (count_waiting(parts, answers, question) > 0)
    }
}

proof fn census_of_questions(gate: Gate, census: Census, answers: Answers) {
  spec (holding, open) = (gate.holding_questions(answers), gate.questions() & ~answers.known)

  require census.holding == holding.count_ones(),
    census.open == open.count_ones(),
    census.waiting_on == open

  claim census.is_of(gate.first_parts(0), answers)

  bits_count_literals(gate.wants_yes, gate.wants_no, answers)
  questions_split_three_ways(gate.wants_yes, gate.wants_no, answers)
  prove gate.first_parts(0) == literals(gate.wants_yes, gate.wants_no)
  prove (open.count_ones() > 0) == (open != 0)
}

proof fn census_with_one_more(
  census: Census,
  part: State,
  parts: [Rule],
  next: Rule,
  answers: Answers,
) {
  require census.holding < 1 << 60, census.open < 1 << 60
  require census.is_of(parts, answers), part.stands_for(next, answers)
  claim census.adding(part, answers).is_of(parts + [next], answers)

  prove (part.reason_to_hold(answers) != 0) == (next.value(answers) == true)
}
