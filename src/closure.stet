// What a firm's facts make of some answers, one implied answer at a time. This is only for claims.

import ./answers {
  Answers, QuestionId, QuestionSet, answering, extending_keeps_bits, max_questions,
}
import ./fact {
  Fact, broken_fact_stays, implied_answer_stays, implied_is_declared, truth_breaks_no_fact,
}

part lemmas/closure

// The given answers with all that they imply.
pub spec fn closure_of(facts: [Fact], given: Answers) -> Answers {
  opaque

  decreases ~given.known

  (question, answer) = last_implied(facts, given, max_questions) else return given
  closure_of(facts, given.supposing(question, answer))
}

// Answers conflict when they, with all that they imply, break a fact.
pub spec fn in_conflict(facts: [Fact], given: Answers) -> Bool {
  opaque
  any fact in facts { fact.is_broken_by(closure_of(facts, given)) }
}

// Whether some answers break no fact, and imply nothing more.
pub spec fn are_closed(facts: [Fact], answers: Answers) -> Bool {
  every fact in facts { is_at_rest(fact, answers) }
}

pub spec fn is_at_rest(fact: Fact, answers: Answers) -> Bool {
  opaque
  not fact.is_broken_by(answers)
    and every question: QuestionId, answer: Bool { not fact.implies(answers, question, answer) }
}

spec fn is_implied(facts: [Fact], answers: Answers, question: QuestionId, answer: Bool) -> Bool {
  opaque

  claim if result { answers.get(question) is none }

  any fact in facts { fact.implies(answers, question, answer) }
}

// Looks for an implied answer among the first few questions.
spec fn last_implied(facts: [Fact], answers: Answers, count: Int) -> (QuestionId, Bool)? {
  require 0 <= count <= max_questions
  claim if result is some((found, reply)) {
    is_implied(facts, answers, found, reply)
  } else {
    every question: QuestionId, answer: Bool {
      question >= count or not is_implied(facts, answers, question, answer)
    }
  }

  if count == 0 { return none }
  if is_implied(facts, answers, count - 1, true) { return (count - 1, true) }
  if is_implied(facts, answers, count - 1, false) { return (count - 1, false) }
  last_implied(facts, answers, count - 1)
}
