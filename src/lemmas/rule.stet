// How more answers can and can't change a rule, by induction on its tree.

part of rule

pub proof fn settled_rule_stays(rule: Rule, earlier: Answers, later: Answers) {
  require later.extends(earlier)
  claim rule.value(earlier) is none or rule.value(later) == rule.value(earlier)

  if rule is :negation(inner) { settled_rule_stays(inner, earlier, later) }
  if rule is :at_least(_, parts) {
    prove every part in parts {
      part.value(earlier) is none or part.value(later) == part.value(earlier)
    } by {
      settled_rule_stays(part, earlier, later)
    }

    prove count_settled(parts, earlier, true) <= count_settled(parts, later, true)
    prove count_settled(parts, earlier, false) <= count_settled(parts, later, false)
    counts_fit(parts, later, 0)
  }
}

pub proof fn settled_rule_is_true(rule: Rule, answers: Answers, yes: QuestionSet) {
  require every question: QuestionId { answers.get(question) != (not yes.has(question)) }
  claim rule.value(answers) is none or rule.value(answers) == rule.is_true_of(yes)

  if rule is :negation(inner) { settled_rule_is_true(inner, answers, yes) }
  if rule is :at_least(_, parts) {
    prove every part in parts {
      part.value(answers) is none or part.value(answers) == part.is_true_of(yes)
    } by {
      settled_rule_is_true(part, answers, yes)
    }
  }
}

pub proof fn longer_reason_settles_too(
  rule: Rule,
  answers: Answers,
  short: u64,
  long: u64,
  holds: Bool,
) {
  require (short & ~long) == 0, rule.is_settled_by(answers, short, holds)
  claim rule.is_settled_by(answers, long, holds)

  settled_rule_stays(
    rule,
    answers.only(QuestionSet { bits: short }),
    answers.only(QuestionSet { bits: long }),
  )
}

pub proof fn awaited_is_unanswered(rule: Rule, answers: Answers, question: QuestionId) {
  claim if rule.waits_on(answers, question) { answers.get(question) is none }

  if rule is :negation(inner) { awaited_is_unanswered(inner, answers, question) }
  if rule is :at_least(_, parts) {
    prove every part in parts {
      if part.waits_on(answers, question) { answers.get(question) is none }
    } by {
      awaited_is_unanswered(part, answers, question)
    }
  }
}

pub proof fn awaited_is_declared(rule: Rule, answers: Answers, question: QuestionId, count: Int) {
  claim if rule.asks_only_first(count) and rule.waits_on(answers, question) { question < count }

  if rule is :negation(inner) { awaited_is_declared(inner, answers, question, count) }
  if rule is :at_least(_, parts) {
    prove every part in parts {
      if part.asks_only_first(count) and part.waits_on(answers, question) { question < count }
    } by {
      awaited_is_declared(part, answers, question, count)
    }
  }
}

pub proof fn declared_stays_declared(rule: Rule, count: Int) {
  claim if rule.asks_only_first(count) { rule.asks_only_first(count + 1) }

  if rule is :negation(inner) { declared_stays_declared(inner, count) }
  if rule is :at_least(_, parts) {
    prove every part in parts {
      if part.asks_only_first(count) { part.asks_only_first(count + 1) }
    } by {
      declared_stays_declared(part, count)
    }
  }
}

// So a question that a rule doesn't wait on really doesn't matter to it.
pub proof fn other_answers_change_nothing(
  rule: Rule,
  answers: Answers,
  question: QuestionId,
  answer: Bool,
) {
  require answers.get(question) is none, not rule.waits_on(answers, question)
  claim rule.value(answers.supposing(question, answer)) == rule.value(answers)

  later = answers.supposing(question, answer)
  settled_rule_stays(rule, answers, later)
  if rule.value(answers) is not none { return }

  if rule is :negation(inner) {
    other_answers_change_nothing(inner, answers, question, answer)
  }

  if rule is :at_least(_, parts) {
    prove every part in parts { part.value(later) == part.value(answers) } by {
      other_answers_change_nothing(part, answers, question, answer)
    }
  }
}

pub proof fn counts_fit(parts: [Rule], answers: Answers, question: QuestionId) {
  claim count_settled(parts, answers, true)
      + count_settled(parts, answers, false)
      + count_waiting(parts, answers, question)
    <= parts.size
}

pub proof fn counts_give_value(needed: Int, parts: [Rule], answers: Answers) {
  spec value = Rule.at_least(needed, parts).value(answers)

  claim (value == true) == (count_settled(parts, answers, true) >= needed)
  claim (value == false) == (count_settled(parts, answers, false) > parts.size - needed)
}
