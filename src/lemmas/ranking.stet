// Why tallying the open forms' rows counts what each answer would settle.

part of ranking

pub spec fn are_rows_for(rows: [Row], rules: [Rule], answers: Answers) -> Bool {
  opaque
  every question: QuestionId {
    if answers.get(question) is none {
      times_set(rows, settles_if_yes, question) == direct_gain(rules, answers, question, true)
        and times_set(rows, settles_if_no, question) == direct_gain(rules, answers, question, false)
        and times_set(rows, matters_to, question) == count_waiting(rules, answers, question)
    }
  }
}

pub proof fn settled_rule_has_no_row(rows: [Row], rules: [Rule], next: Rule, answers: Answers) {
  require are_rows_for(rows, rules, answers), next.value(answers) is not none
  claim are_rows_for(rows, rules + [next], answers)
}

pub proof fn open_rule_has_its_row(
  rows: [Row],
  rules: [Rule],
  gate: State,
  is_negated: Bool,
  next: Rule,
  answers: Answers,
) {
  require are_rows_for(rows, rules, answers), next.value(answers) is none
  require gate.negated_if(is_negated).shows(next, answers)
  claim are_rows_for(rows + [row_for(gate.words())], rules + [next], answers)

  (row, state) = (row_for(gate.words()), gate.negated_if(is_negated))
  prove row == row_for(state.words())
  prove every question: QuestionId {
    if answers.get(question) is none {
      digit_in(row, settles_if_yes, question) == direct_gain([next], answers, question, true)
        and digit_in(row, settles_if_no, question) == direct_gain([next], answers, question, false)
        and digit_in(row, matters_to, question) == count_waiting([next], answers, question)
    }
  } by {
    row_tells_lane(state, next, answers, question)
  }
}

proof fn row_tells_lane(state: State, rule: Rule, answers: Answers, question: QuestionId) {
  spec row = row_for(state.words())

  require state.shows(rule, answers), rule.value(answers) is none, answers.get(question) is none

  claim has_bit(row[settles_if_yes], question)
    == (rule.value(answers.supposing(question, true)) is not none)
  claim has_bit(row[settles_if_no], question)
    == (rule.value(answers.supposing(question, false)) is not none)
  claim has_bit(row[matters_to], question) == rule.waits_on(answers, question)

  prove row[settles_if_yes] == (state.turns(true, true) ^ state.turns(true, false))
  value_after_answer(state, rule, answers, question, true, true)
  value_after_answer(state, rule, answers, question, true, false)
  value_after_answer(state, rule, answers, question, false, true)
  value_after_answer(state, rule, answers, question, false, false)
}

// Without facts, each question that matters is a contender, and any other would settle nothing.
pub proof fn best_contender_outranks_all(
  chosen: Suggestion,
  put_off: QuestionSet,
  rules: [Rule],
  facts: [Fact],
  answers: Answers,
) {
  require facts.is_empty(), is_best_suggestion(chosen, put_off, rules, facts, answers)
  require answers.get(chosen.question) is none
  claim outranks_every_question(chosen, put_off, rules, answers)

  no_facts_add_no_gain(rules, facts, answers)
  prove every rival: Suggestion {
    if rival.has_direct_counts(rules, answers) {
      if rival.matters_to > 0 {
        not rival.comes_before(chosen, put_off)
      } else {
        not rival.beats(chosen)
      }
    }
  } by {
    if rival.matters_to > 0 {
      prove rival.is_contender(rules, facts, answers)
    } else {
      unawaited_settles_nothing(rules, answers, rival.question, true)
      unawaited_settles_nothing(rules, answers, rival.question, false)
    }
  }
}

proof fn unawaited_settles_nothing(
  rules: [Rule],
  answers: Answers,
  question: QuestionId,
  answer: Bool,
) {
  require answers.get(question) is none, count_waiting(rules, answers, question) == 0
  claim direct_gain(rules, answers, question, answer) == 0

  prove every rule in rules {
    rule.value(answers.supposing(question, answer)) == rule.value(answers)
  } by {
    other_answers_change_nothing(rule, answers, question, answer)
  }
}

// Whether the circuit and the remaining questions are those of the rules, and the tally has those
// questions' direct counts.
pub spec fn Outlook.is_accurate(self) -> Bool {
  @circuit.computes(@rules)
    and are_awaited(@remaining, @rules, @answers)
    and every question: QuestionId {
      if @remaining.has(question) {
        counts_for(question, @tally).has_direct_counts(@rules, @answers)
      }
    }
}

pub proof fn rows_make_outlook(outlook: Outlook, rows: [Row]) {
  spec (tally, rules, answers) = (outlook.tally, outlook.rules, outlook.answers)

  require outlook.circuit.computes(rules), are_awaited(outlook.remaining, rules, answers)
  require are_rows_for(rows, rules, answers)
  require every word: WordIndex, lane: QuestionId {
    tally.value(word, lane) == times_set(rows, word, lane)
  }

  claim outlook.is_accurate()

  prove every question: QuestionId {
    if outlook.remaining.has(question) {
      counts_for(question, tally).has_direct_counts(rules, answers)
    }
  } by {
    if rules.first_where(rule => rule.waits_on(answers, question)) is some(waiting) {
      awaited_is_unanswered(waiting, answers, question)
    }
  }
}

spec fn are_passing_over(kept: QuestionSet, questions: QuestionSet, put_off: QuestionSet) -> Bool {
  (every question: QuestionId {
    kept.has(question) == (questions.has(question) and not put_off.has(question))
  })
    or (kept == questions and every question: QuestionId {
      if questions.has(question) { put_off.has(question) }
    })
}

spec fn are_without_follow_ups(kept: QuestionSet, questions: QuestionSet, facts: [Fact]) -> Bool {
  every question: QuestionId {
    kept.has(question)
      == (questions.has(question)
        and facts.count(fact => holds_back(fact, question, questions)) == 0)
  }
}

spec fn holds_back(fact: Fact, question: QuestionId, leads: QuestionSet) -> Bool {
  fact is :only_if(follow_up) and follow_up.question == question and leads.has(follow_up.lead)
}

proof fn candidates_are_right(
  candidates: QuestionSet,
  remaining: QuestionSet,
  rules: [Rule],
  facts: [Fact],
  answers: Answers,
) {
  require are_without_follow_ups(candidates, remaining, facts)
  require are_awaited(remaining, rules, answers)

  claim every question: QuestionId {
    candidates.has(question) == may_be_suggested(question, rules, facts, answers)
  }
}

// Whether no candidate among the first few questions beats this one.
spec fn is_ahead_so_far(
  chosen: Suggestion,
  count: Int,
  candidates: QuestionSet,
  outlook: Outlook,
) -> Bool {
  Outlook { rules, facts, answers, .. } = outlook
  candidates.has(chosen.question)
    and chosen.is_contender(rules, facts, answers)
    and every rival: Suggestion {
      if rival.question < count
          and candidates.has(rival.question)
          and rival.is_contender(rules, facts, answers) {
        not rival.beats(chosen)
      }
    }
}

// Whether no candidate beats this one, going by the tally's counts.
spec fn tops_the_tally(chosen: Suggestion, candidates: QuestionSet, tally: Tally) -> Bool {
  candidates.has(chosen.question)
    and chosen == counts_for(chosen.question, tally)
    and every other: QuestionId {
      if candidates.has(other) { not counts_for(other, tally).beats(chosen) }
    }
}

pub proof fn open_rules_only_dwindle(rules: [Rule], earlier: Answers, later: Answers) {
  require later.extends(earlier)
  claim rules.count(rule => rule.value(earlier) is none)
    == rules.count(rule => rule.value(later) is none)
      + rules.count(rule => rule.value(earlier) is none and rule.value(later) is not none)

  prove every rule in rules { rule.value(earlier) is none or rule.value(later) is not none } by {
    settled_rule_stays(rule, earlier, later)
  }
}

proof fn no_facts_add_no_gain(rules: [Rule], facts: [Fact], answers: Answers) {
  require facts.is_empty()
  claim every question: QuestionId, answer: Bool {
    total_gain(rules, facts, answers, question, answer)
      == direct_gain(rules, answers, question, answer)
  } by {
    no_facts_imply_nothing(facts, answers.supposing(question, answer))
  }
}

proof fn tally_has_the_contenders(outlook: Outlook) {
  spec (rules, facts, answers) = (outlook.rules, outlook.facts, outlook.answers)

  require outlook.is_accurate(), facts.is_empty()

  claim every rival: Suggestion {
    rival.is_contender(rules, facts, answers)
      == (outlook.remaining.has(rival.question)
        and rival == counts_for(rival.question, outlook.tally))
  }

  no_facts_add_no_gain(rules, facts, answers)
}

pub proof fn put_off_is_last_resort(
  chosen: Suggestion,
  put_off: QuestionSet,
  other: QuestionId,
  rules: [Rule],
  facts: [Fact],
  answers: Answers,
) {
  require is_best_suggestion(chosen, put_off, rules, facts, answers), rules.size <= 1 << 56
  claim if put_off.has(chosen.question) and may_be_suggested(other, rules, facts, answers) {
    put_off.has(other)
  }

  rival = Suggestion {
    question: other,
    settles_if_yes: total_gain(rules, facts, answers, other, true),
    settles_if_no: total_gain(rules, facts, answers, other, false),
    matters_to: count_waiting(rules, answers, other),
  }

  prove rival.is_contender(rules, facts, answers) == may_be_suggested(other, rules, facts, answers)
}
