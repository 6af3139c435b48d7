// Why tallying the open forms' rows counts what each answer would settle.

part of ranking

pub spec fn are_rows_for(rows: [Row], rules: [Rule], answers: Answers) -> Bool {
  opaque
  every question: QuestionId {
    if answers.get(question) is none {
      times_set(rows, settles_if_yes, question) == count_settled_by(rules, answers, question, true)
        and times_set(rows, settles_if_no, question)
          == count_settled_by(rules, answers, question, false)
        and times_set(rows, matters_to, question) == count_waiting(rules, answers, question)
    }
  }
}

pub proof fn no_rules_have_no_rows(answers: Answers) { claim are_rows_for([], [], answers) }

pub proof fn settled_rule_has_no_row(rows: [Row], rules: [Rule], next: Rule, answers: Answers) {
  require are_rows_for(rows, rules, answers), next.value(answers) is not none
  claim are_rows_for(rows, rules + [next], answers)
}

pub proof fn open_rule_has_its_row(
  rows: [Row],
  rules: [Rule],
  gate: State,
  is_negated: Bool,
  next: Rule,
  answers: Answers,
) {
  require are_rows_for(rows, rules, answers), next.value(answers) is none
  require gate.negated_if(is_negated).shows(next, answers)
  claim are_rows_for(rows + [row_for(gate.words())], rules + [next], answers)

  (row, state) = (row_for(gate.words()), gate.negated_if(is_negated))
  prove row == row_for(state.words())
  prove every question: QuestionId {
    if answers.get(question) is none {
      digit_in(row, settles_if_yes, question) == count_settled_by([next], answers, question, true)
        and digit_in(row, settles_if_no, question)
          == count_settled_by([next], answers, question, false)
        and digit_in(row, matters_to, question) == count_waiting([next], answers, question)
    }
  } by {
    row_tells_lane(state, next, answers, question)
  }
}

proof fn row_tells_lane(state: State, rule: Rule, answers: Answers, question: QuestionId) {
  spec row = row_for(state.words())

  require state.shows(rule, answers), rule.value(answers) is none, answers.get(question) is none

  claim has_bit(row[settles_if_yes], question)
    == (rule.value(answers.supposing(question, true)) is not none)
  claim has_bit(row[settles_if_no], question)
    == (rule.value(answers.supposing(question, false)) is not none)
  claim has_bit(row[matters_to], question) == rule.waits_on(answers, question)

  prove row[settles_if_yes] == (state.turns(true, true) ^ state.turns(true, false))
  value_after_answer(state, rule, answers, question, true, true)
  value_after_answer(state, rule, answers, question, true, false)
  value_after_answer(state, rule, answers, question, false, true)
  value_after_answer(state, rule, answers, question, false, false)
}

// A question that no rule waits on would settle nothing, so the best of the others is best of all.
pub proof fn best_candidate_is_best(
  chosen: Suggestion,
  candidates: QuestionSet,
  tally: Tally,
  rows: [Row],
  rules: [Rule],
  answers: Answers,
) {
  require are_rows_for(rows, rules, answers), is_best_among(chosen, candidates, tally)
  require every word: Word, lane: QuestionId {
    tally.value(word, lane) == times_set(rows, word, lane)
  }

  require every question: QuestionId {
    candidates.has(question) == (count_waiting(rules, answers, question) > 0)
  }

  claim is_best_for(chosen, rules, answers)

  if rules.first_where(rule => rule.waits_on(answers, chosen.question)) is some(waiting) {
    awaited_is_unanswered(waiting, answers, chosen.question)
  }

  prove chosen.is_true_of(rules, answers)
  prove every rival: Suggestion {
    if rival.is_true_of(rules, answers) { not rival.beats(chosen) }
  } by {
    if candidates.has(rival.question) {
      prove rival == counts_for(rival.question, tally)
    } else {
      unawaited_settles_nothing(rules, answers, rival.question, true)
    }
  }
}

proof fn unawaited_settles_nothing(
  rules: [Rule],
  answers: Answers,
  question: QuestionId,
  answer: Bool,
) {
  require answers.get(question) is none, count_waiting(rules, answers, question) == 0
  claim count_settled_by(rules, answers, question, answer) == 0

  prove every rule in rules {
    rule.value(answers.supposing(question, answer)) == rule.value(answers)
  } by {
    other_answers_change_nothing(rule, answers, question, answer)
  }
}
