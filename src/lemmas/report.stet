// Why going through the forms' states in turn makes a true report.

part of interview

// Whether these are the verdicts, the questions and the tally's rows for the first few rules.
spec fn are_tallied(
  verdicts: [Verdict],
  remaining: QuestionSet,
  rows: [Row],
  rules: [Rule],
  answers: Answers,
) -> Bool {
  opaque
  all_follow(verdicts, rules, answers)
    and all_matter(remaining, verdicts)
    and ranking.are_rows_for(rows, rules[..verdicts.size], answers)
}

proof fn settled_form_is_tallied(
  verdicts: [Verdict],
  remaining: QuestionSet,
  rows: [Row],
  rules: [Rule],
  answers: Answers,
  state: State,
) {
  require are_tallied(verdicts, remaining, rows, rules, answers), verdicts.size < rules.size
  require state.stands_for(rules[verdicts.size], answers), state.waiting_on() == 0
  claim are_tallied(verdicts + [settled_verdict(state, answers)], remaining, rows, rules, answers)

  (form, verdict) = (verdicts.size, settled_verdict(state, answers))
  prove verdict.follows(rules[form], answers) and verdict is not :open(_)
  ranking.settled_rule_has_no_row(rows, rules[..form], rules[form], answers)
}

proof fn open_form_is_tallied(
  verdicts: [Verdict],
  remaining: QuestionSet,
  rows: [Row],
  rules: [Rule],
  answers: Answers,
  output: Signal,
  words: [u64],
) {
  spec state = signal_state(output, words)
  spec gate = state_at(words, words_per_state * gate_of(output))
  spec verdict = Verdict.open(QuestionSet { bits: state.waiting_on() })
  spec more = QuestionSet { bits: remaining.bits | state.waiting_on() }

  require are_tallied(verdicts, remaining, rows, rules, answers), verdicts.size < rules.size
  require state.stands_for(rules[verdicts.size], answers), state.waiting_on() != 0

  claim are_tallied(
    verdicts + [verdict],
    more,
    rows + [ranking.row_for(gate.words())],
    rules,
    answers,
  )

  form = verdicts.size
  prove verdict.follows(rules[form], answers)
  ranking.open_rule_has_its_row(
    rows,
    rules[..form],
    gate,
    is_negation(output),
    rules[form],
    answers,
  )
}

proof fn remaining_are_awaited(
  verdicts: [Verdict],
  remaining: QuestionSet,
  rows: [Row],
  rules: [Rule],
  answers: Answers,
) {
  require are_tallied(verdicts, remaining, rows, rules, answers), verdicts.size == rules.size
  claim all_follow(verdicts, rules, answers) and all_matter(remaining, verdicts)
  claim ranking.are_rows_for(rows, rules, answers)
  claim every question: QuestionId {
    remaining.has(question) == (count_waiting(rules, answers, question) > 0)
  } by {
    prove every form, rule in rules {
      verdicts[form].waits_on(question) == rule.waits_on(answers, question)
    }
  }
}
