// The rules that a preparer relies on, beyond the claims on `assess`.

part of interview

// A form that's declared needed or not needed stays so, however the rest is answered.
pub proof fn settled_forms_stay(rules: Rules, earlier: Answers, later: Answers, form: Size) {
  require later.extends(earlier), form < rules.forms.size
  claim if rules.judge(earlier) returns before and rules.judge(later) returns after {
    match before.verdicts[form] {
      :needed(_) => after.verdicts[form] is :needed(_)
      :not_needed(_) => after.verdicts[form] is :not_needed(_)
      :open(_) => true
    }
  }

  settled_rule_stays(rules.written[form], earlier, later)
}

// A client who has answered truthfully is never given a form that doesn't apply, or let off one
// that does. `yes` has the questions to which the truth is yes, whether or not they were asked.
pub proof fn no_client_gets_a_wrong_form(
  rules: Rules,
  answers: Answers,
  yes: QuestionSet,
  form: Size,
) {
  require form < rules.forms.size
  require every question: QuestionId { answers.get(question) != (not yes.has(question)) }
  claim match rules.judge(answers).verdicts[form] {
    :needed(_) => rules.written[form].is_true_of(yes)
    :not_needed(_) => not rules.written[form].is_true_of(yes)
    :open(_) => true
  }

  settled_rule_is_true(rules.written[form], answers, yes)
}

pub proof fn suggestion_is_in_an_open_rule(rules: Rules, answers: Answers) {
  claim if rules.judge(answers).next is some(next) {
    any rule in rules.written {
      rule.value(answers) is none and rule.waits_on(answers, next.question)
    }
  }
}

// No answer that would settle a form is missing from its list of questions.
pub proof fn unlisted_question_leaves_form_open(
  rules: Rules,
  answers: Answers,
  form: Size,
  question: QuestionId,
  answer: Bool,
) {
  require form < rules.forms.size, answers.get(question) is none
  claim if rules.judge(answers).verdicts[form] is :open(listed) and not listed.has(question) {
    rules.judge(answers.supposing(question, answer)).verdicts[form] is :open(_)
  }

  if not rules.written[form].waits_on(answers, question) {
    other_answers_change_nothing(rules.written[form], answers, question, answer)
  }
}

// Each question that's still to be asked can be looked up in `rules.questions`.
pub proof fn only_declared_questions_are_asked(
  rules: Rules,
  answers: Answers,
  question: QuestionId,
) {
  claim if rules.judge(answers).remaining.has(question) { question < rules.questions.size }

  prove every rule in rules.written {
    if rule.waits_on(answers, question) { question < rules.questions.size }
  } by {
    awaited_is_declared(rule, answers, question, rules.questions.size)
  }
}

pub proof fn finished_interview_settles_every_form(rules: Rules, answers: Answers) {
  require every question in 0..rules.questions.size { answers.get(question) is not none }
  claim every verdict in rules.judge(answers).verdicts { verdict is not :open(_) }

  if rules.judge(answers).next is some(next) {
    only_declared_questions_are_asked(rules, answers, next.question)
  }
}

// Two interviews that end with the same answers get the same report, however they came to them.
pub proof fn history_leaves_no_trace(rules: Rules, one: Answers, other: Answers) {
  require every question: QuestionId { one.get(question) == other.get(question) }
  claim if rules.judge(one) returns report { rules.judge(other) == report }

  packed.extending_keeps_bits(one, other)
  packed.extending_keeps_bits(other, one)
}

// An interview that's saved as its two words is always restored, and with the same answers.
pub proof fn saved_answers_come_back(answers: Answers) {
  claim Answers.from_words(answers.known, answers.yes) == answers
}

// Any order of answering can be reached from any other by such swaps.
pub proof fn two_answers_can_swap(
  start: Answers,
  first: QuestionId,
  first_answer: Bool?,
  second: QuestionId,
  second_answer: Bool?,
) {
  require first != second
  claim with_answer(with_answer(start, first, first_answer), second, second_answer)
    == with_answer(with_answer(start, second, second_answer), first, first_answer)
}

fn with_answer(take answers: Answers, question: QuestionId, answer: Bool?) -> Answers {
  answers.set(question, answer)
  answers
}
