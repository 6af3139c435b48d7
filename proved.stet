// The rules that a preparer relies on, beyond the claims on `assess`.

part of interview

import ./src/closure {
  closure_is_closed, closure_is_declared, fewer_imply_less, supposing_after_closure,
  truth_implies_only_truth,
}
import ./src/rule {
  awaited_is_declared, other_answers_change_nothing, settled_rule_is_true, settled_rule_stays,
}

// A form that's declared needed or not needed stays so, however the rest is answered. More answers
// can only bring a conflict, and never end one.
pub proof fn settled_forms_stay(rules: Rules, earlier: Answers, later: Answers, form: Size) {
  require later.extends(earlier), form < rules.forms.size
  claim if rules.assess(later) is :report(after) {
    rules.assess(earlier) is :report(before) and match before.verdicts[form] {
      :needed(_) => after.verdicts[form] is :needed(_)
      :not_needed(_) => after.verdicts[form] is :not_needed(_)
      :open(_) => true
    }
  }

  if in_conflict(rules.facts, later) { return }
  fewer_imply_less(rules.facts, earlier, later)
  settled_rule_stays(
    rules.written[form],
    closure_of(rules.facts, earlier),
    closure_of(rules.facts, later),
  )
}

// Whether a client has answered truthfully, and the facts are true of them. `yes` has the questions
// to which the truth is yes, whether or not they were asked.
spec fn is_truthful(rules: Rules, answers: Answers, yes: QuestionSet) -> Bool {
  (every question: QuestionId { answers.get(question) != (not yes.has(question)) })
    and every fact in rules.facts { fact.is_true_of(yes) }
}

pub proof fn no_client_gets_a_false_conflict_or_answer(
  rules: Rules,
  answers: Answers,
  yes: QuestionSet,
) {
  require is_truthful(rules, answers, yes)
  claim rules.assess(answers) is :report(report)
    and every implied in report.implied { implied.answer == yes.has(implied.question) }

  truth_implies_only_truth(rules.facts, answers, yes)
}

// Such a client is never given a form that doesn't apply, or let off one that does.
pub proof fn no_client_gets_a_wrong_form(
  rules: Rules,
  answers: Answers,
  yes: QuestionSet,
  form: Size,
) {
  require form < rules.forms.size, is_truthful(rules, answers, yes)
  claim rules.assess(answers) is :report(report) and match report.verdicts[form] {
    :needed(_) => rules.written[form].is_true_of(yes)
    :not_needed(_) => not rules.written[form].is_true_of(yes)
    :open(_) => true
  }

  truth_implies_only_truth(rules.facts, answers, yes)
  settled_rule_is_true(rules.written[form], closure_of(rules.facts, answers), yes)
}

pub proof fn suggestion_is_in_an_open_rule(rules: Rules, answers: Answers, put_off: QuestionSet) {
  spec all = closure_of(rules.facts, answers)

  claim if rules.assess(answers, put_off) is :report(report) and report.next is some(next) {
    any rule in rules.written {
      rule.value(all) is none and rule.waits_on(all, next.question)
    }
  }
}

pub proof fn nothing_known_is_suggested(rules: Rules, answers: Answers, put_off: QuestionSet) {
  claim if rules.assess(answers, put_off) is :report(report) and report.next is some(next) {
    answers.get(next.question) is none
      and every implied in report.implied { implied.question != next.question }
  }

  closure_is_closed(rules.facts, answers)
}

// Giving the suggested question an answer settles just as many forms as the suggestion said.
pub proof fn suggestion_keeps_its_promise(
  rules: Rules,
  answers: Answers,
  put_off: QuestionSet,
  answer: Bool,
) {
  claim if rules.assess(answers, put_off) is :report(before) and before.next is some(next) {
    promised = if answer { next.settles_if_yes } else { next.settles_if_no }
    match rules.assess(answers.supposing(next.question, answer), put_off) {
      :report(after) => promised == count_open(before.verdicts) - count_open(after.verdicts)
      :conflict(_) => promised == 0
    }
  }

  :report(first) = rules.assess(answers, put_off) else return
  chosen = first.next else return
  later = answers.supposing(chosen.question, answer)
  supposing_after_closure(rules.facts, answers, chosen.question, answer)
  :report(second) = rules.assess(later, put_off) else return
  closure_is_closed(rules.facts, answers)
  fewer_imply_less(rules.facts, answers, later)
  ranking.open_rules_only_dwindle(
    rules.written,
    closure_of(rules.facts, answers),
    closure_of(rules.facts, later),
  )
  open_verdicts_count_open_rules(first.verdicts, rules.written, rules.facts, answers)
  open_verdicts_count_open_rules(second.verdicts, rules.written, rules.facts, later)
}

spec fn count_open(verdicts: [Verdict]) -> Int { verdicts.count(verdict => verdict is :open(_)) }

// `assess` claims that its suggestion is the best of the questions that may be suggested. Without
// facts, no other unanswered question is better either. With facts, one that's only in a fact can
// be.
pub proof fn without_facts_no_question_is_better(
  rules: Rules,
  answers: Answers,
  put_off: QuestionSet,
) {
  require rules.facts.is_empty()
  claim if rules.assess(answers, put_off) is :report(report) and report.next is some(next) {
    ranking.outranks_every_question(next, put_off, rules.written, answers)
  }

  :report(found) = rules.assess(answers, put_off) else return
  chosen = found.next else return
  no_facts_imply_nothing(rules.facts, answers)
  ranking.best_contender_outranks_all(chosen, put_off, rules.written, rules.facts, answers)
}

// No answer that would settle a form is missing from its list of questions, unless it settles it by
// implying others.
pub proof fn unlisted_question_leaves_form_open(
  rules: Rules,
  answers: Answers,
  form: Size,
  question: QuestionId,
  answer: Bool,
) {
  spec (all, later) = (closure_of(rules.facts, answers), answers.supposing(question, answer))

  require form < rules.forms.size, all.get(question) is none
  require closure_of(rules.facts, later) == all.supposing(question, answer)

  claim if rules.assess(answers) is :report(before) and rules.assess(later) is :report(after) {
    if before.verdicts[form] is :open(listed) and not listed.has(question) {
      after.verdicts[form] is :open(_)
    }
  }

  if not rules.written[form].waits_on(all, question) {
    other_answers_change_nothing(rules.written[form], all, question, answer)
  }
}

// Each question that's still to be asked, or is implied, can be looked up in `rules.questions`.
pub proof fn only_declared_questions_are_asked(
  rules: Rules,
  answers: Answers,
  question: QuestionId,
) {
  claim if rules.assess(answers) is :report(report) and report.remaining.has(question) {
    question < rules.questions.size
  }

  all = closure_of(rules.facts, answers)
  prove every rule in rules.written {
    if rule.waits_on(all, question) { question < rules.questions.size }
  } by {
    awaited_is_declared(rule, all, question, rules.questions.size)
  }
}

pub proof fn only_declared_questions_are_implied(
  rules: Rules,
  answers: Answers,
  question: QuestionId,
) {
  require question >= rules.questions.size
  claim if rules.assess(answers) is :report(report) {
    every implied in report.implied { implied.question != question }
  }

  if in_conflict(rules.facts, answers) { return }
  closure_is_declared(rules.facts, answers, question, rules.questions.size)
}

pub proof fn finished_interview_settles_every_form(rules: Rules, answers: Answers) {
  require every question in 0..rules.questions.size { answers.get(question) is not none }
  claim if rules.assess(answers) is :report(report) {
    every verdict in report.verdicts { verdict is not :open(_) }
  }

  if rules.assess(answers) is :report(finished) and finished.next is some(next) {
    only_declared_questions_are_asked(rules, answers, next.question)
    nothing_known_is_suggested(rules, answers, QuestionSet {})
  }
}

// Two interviews that end with the same answers get the same report or conflict, however they came
// to them.
pub proof fn history_leaves_no_trace(rules: Rules, one: Answers, other: Answers) {
  require every question: QuestionId { one.get(question) == other.get(question) }
  claim if rules.assess(one) returns assessment { rules.assess(other) == assessment }

  packed.extending_keeps_bits(one, other)
  packed.extending_keeps_bits(other, one)
}

// An interview that's saved as its two words is always restored, and with the same answers.
pub proof fn saved_answers_come_back(answers: Answers) {
  claim Answers.from_words(answers.known, answers.yes) == answers
}

// Any order of answering can be reached from any other by such swaps.
pub proof fn two_answers_can_swap(
  start: Answers,
  first: QuestionId,
  first_answer: Bool?,
  second: QuestionId,
  second_answer: Bool?,
) {
  require first != second
  claim with_answer(with_answer(start, first, first_answer), second, second_answer)
    == with_answer(with_answer(start, second, second_answer), first, first_answer)
}

fn with_answer(take answers: Answers, question: QuestionId, answer: Bool?) -> Answers {
  answers.set(question, answer)
  answers
}

// So all that's said above of verdicts, implied answers and conflicts holds whatever is put off.
pub proof fn putting_off_changes_only_the_suggestion(
  rules: Rules,
  answers: Answers,
  put_off: QuestionSet,
) {
  claim match rules.assess(answers) {
    :report(usual) => rules.assess(answers, put_off) is :report(report)
      and report == Report { ..usual, next: report.next }
    :conflict(conflict) => rules.assess(answers, put_off) == :conflict(conflict)
  }
}

pub proof fn putting_off_can_be_undone(
  rules: Rules,
  answers: Answers,
  put_off: QuestionSet,
  question: QuestionId,
) {
  require not put_off.has(question)
  claim rules.assess(answers, added_and_removed(put_off, question))
    == rules.assess(answers, put_off)
}

fn added_and_removed(take questions: QuestionSet, question: QuestionId) -> QuestionSet {
  questions.add(question)
  questions.remove(question)
  questions
}

// All that counts is which of the remaining questions are put off now. Those that were before make
// no difference, and nor do those that are answered, implied or undeclared, or don't matter.
pub proof fn only_remaining_questions_are_put_off(
  rules: Rules,
  answers: Answers,
  one: QuestionSet,
  other: QuestionSet,
) {
  claim if rules.assess(answers, one) is :report(report) {
    agree = every question: QuestionId {
      if report.remaining.has(question) { one.has(question) == other.has(question) }
    }

    if agree { rules.assess(answers, other) == :report(report) }
  }
}

// An interview never looks finished while a form is open, however much is put off.
pub proof fn putting_off_never_ends_an_interview(
  rules: Rules,
  answers: Answers,
  put_off: QuestionSet,
) {
  claim if rules.assess(answers, put_off) is :report(report) {
    (report.next is none) == (count_open(report.verdicts) == 0)
  }
}

// A client isn't asked again what they've put off, while there's anything else to ask.
pub proof fn put_off_question_waits_for_the_rest(
  rules: Rules,
  answers: Answers,
  put_off: QuestionSet,
  other: QuestionId,
) {
  claim if rules.assess(answers, put_off) is :report(report) and report.next is some(next) {
    if put_off.has(next.question) and report.remaining.has(other) and not put_off.has(other) {
      any fact in rules.facts {
        fact is :only_if(follow_up)
          and follow_up.question == other
          and report.remaining.has(follow_up.lead)
      }
    }
  }

  :report(found) = rules.assess(answers, put_off) else return
  chosen = found.next else return
  all = closure_of(rules.facts, answers)
  listed_questions_are_awaited(found.remaining, found.verdicts, rules.written, all)
  ranking.put_off_is_last_resort(chosen, put_off, other, rules.written, rules.facts, all)
}
