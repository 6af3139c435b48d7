// Why going through the forms' states in turn makes a true report.

part of interview

// Whether these are the verdicts, the questions and the tally's rows for the first few rules.
spec fn are_tallied(
  verdicts: [Verdict],
  remaining: QuestionSet,
  rows: [Row],
  rules: [Rule],
  answers: Answers,
) -> Bool {
  opaque
  all_follow(verdicts, rules, answers)
    and all_matter(remaining, verdicts)
    and ranking.are_rows_for(rows, rules[..verdicts.size], answers)
}

proof fn settled_form_is_tallied(
  verdicts: [Verdict],
  remaining: QuestionSet,
  rows: [Row],
  rules: [Rule],
  answers: Answers,
  state: State,
) {
  require are_tallied(verdicts, remaining, rows, rules, answers), verdicts.size < rules.size
  require state.is_nonblank_and_shows(rules[verdicts.size], answers), state.waiting_on() == 0
  claim are_tallied(verdicts + [settled_verdict(state, answers)], remaining, rows, rules, answers)

  (form, verdict) = (verdicts.size, settled_verdict(state, answers))
  prove verdict.follows(rules[form], answers) and verdict is not :open(_)
  ranking.settled_rule_has_no_row(rows, rules[..form], rules[form], answers)
}

proof fn open_form_is_tallied(
  verdicts: [Verdict],
  remaining: QuestionSet,
  rows: [Row],
  rules: [Rule],
  answers: Answers,
  output: Signal,
  words: [u64],
) {
  spec state = signal_state(output, words)
  spec gate = state_at(words, words_per_state * gate_of(output))
  spec verdict = Verdict.open(QuestionSet { bits: state.waiting_on() })
  spec more = QuestionSet { bits: remaining.bits | state.waiting_on() }

  require are_tallied(verdicts, remaining, rows, rules, answers), verdicts.size < rules.size
  require state.is_nonblank_and_shows(rules[verdicts.size], answers), state.waiting_on() != 0

  claim are_tallied(
    verdicts + [verdict],
    more,
    rows + [ranking.row_for(gate.words())],
    rules,
    answers,
  )

  form = verdicts.size
  prove verdict.follows(rules[form], answers)
  ranking.open_rule_has_its_row(
    rows,
    rules[..form],
    gate,
    is_negation(output),
    rules[form],
    answers,
  )
}

proof fn remaining_are_awaited(
  verdicts: [Verdict],
  remaining: QuestionSet,
  rows: [Row],
  rules: [Rule],
  answers: Answers,
) {
  require are_tallied(verdicts, remaining, rows, rules, answers), verdicts.size == rules.size
  claim all_follow(verdicts, rules, answers) and all_matter(remaining, verdicts)
  claim ranking.are_rows_for(rows, rules, answers)
  claim are_awaited(remaining, rules, answers)

  listed_questions_are_awaited(remaining, verdicts, rules, answers)
}

proof fn listed_questions_are_awaited(
  remaining: QuestionSet,
  verdicts: [Verdict],
  rules: [Rule],
  answers: Answers,
) {
  require all_matter(remaining, verdicts), verdicts.size == rules.size
  require every form, rule in rules {
    every question: QuestionId {
      verdicts[form].waits_on(question) == rule.waits_on(answers, question)
    }
  }

  claim are_awaited(remaining, rules, answers)
}

proof fn given_reasons_are_enough(
  verdicts: [Verdict],
  judged: Report,
  rules: [Rule],
  facts: [Fact],
  deduced: Deduction,
) {
  require deduced.is_of(facts, deduced.given), verdicts.size == judged.verdicts.size
  require all_follow(judged.verdicts, rules, deduced.answers),
    all_matter(judged.remaining, judged.verdicts)
  require every form, verdict in judged.verdicts {
    verdicts[form] == with_given_reason(verdict, deduced)
  }

  claim every form, verdict in verdicts { verdict.is_right(rules[form], facts, deduced.given) } by {
    given_reason_is_enough(judged.verdicts[form], rules[form], facts, deduced)
  }

  claim all_matter(judged.remaining, verdicts)
}

proof fn given_reason_is_enough(verdict: Verdict, rule: Rule, facts: [Fact], deduced: Deduction) {
  require deduced.is_of(facts, deduced.given), verdict.follows(rule, deduced.answers)
  claim with_given_reason(verdict, deduced).is_right(rule, facts, deduced.given)

  if verdict is :needed(reason) | :not_needed(reason) {
    deduction.reason_is_enough(deduced, facts, reason.answered())
    settled_rule_stays(rule, reason, closure_of(facts, deduced.reason_for(reason.answered())))
  }
}

proof fn open_verdicts_count_open_rules(
  verdicts: [Verdict],
  rules: [Rule],
  facts: [Fact],
  given: Answers,
) {
  require verdicts.size == rules.size
  require every form, verdict in verdicts { verdict.is_right(rules[form], facts, given) }
  claim count_open(verdicts) == rules.count(rule => rule.value(closure_of(facts, given)) is none)
}
