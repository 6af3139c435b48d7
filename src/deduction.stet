// Works out all that a client's answers imply by a firm's facts, or else why they conflict.

import ./answers { Answers, QuestionId, QuestionSet, answering, max_questions }
import ./fact { Fact, Inference }

must only panic explicitly

// An answer that the client didn't give, with some that they did and that are enough to imply it.
pub data ImpliedAnswer { question: QuestionId, answer: Bool, reason: Answers }

pub type Deduction {
  pub readonly given: Answers,
  pub readonly answers: Answers,  // These are the given and the implied ones together.
  reasons: [u64; max_questions],  // For each implied answer, the given ones that it rests on.
}

// Returns none if the answers conflict.
pub fn deduce(facts: [Fact], given: Answers) -> Deduction? {
  var deduction = Deduction { given, answers: given, reasons: [0; max_questions] }
  loop {
    before = deduction.answers
    for fact in facts {
      inference = try fact.apply(deduction.answers)
      if inference.implied.known != 0 { deduction.add(inference) }
    }

    if deduction.answers == before { return deduction }
  }
}

fn Deduction.add(edit self, inference: Inference) {
  Inference { implied, grounds } = inference
  reason = @reason_for(grounds)
  for question in implied.answered().iter() { @reasons[question] = reason.known }
  @answers = answering(@answers.known | implied.known, @answers.yes | implied.yes)
}

// Returns the answers to some questions, with each implied one replaced by its reason.
pub fn Deduction.reason_for(self, questions: QuestionSet) -> Answers {
  var reason = questions
  for question in @implied_among(questions).iter() { reason.bits |= @reasons[question] }
  @given.only(reason)
}

// Lists the implied answers, in the order of their questions.
pub fn Deduction.implied(self) -> List<ImpliedAnswer> {
  var implied = List<ImpliedAnswer>()
  for question in @implied_among(@answers.answered()).iter() {
    reason = @given.only(QuestionSet { bits: @reasons[question] })
    implied.push(ImpliedAnswer { question, answer: @answers.get(question) == true, reason })
  }

  implied
}

inline fn Deduction.implied_among(self, questions: QuestionSet) -> QuestionSet {
  QuestionSet { bits: questions.bits & @answers.known & ~@given.known }
}

// Narrows answers that conflict to some that still do, with none to spare. One pass is enough,
// since dropping more answers never brings a conflict back.
pub fn conflict_in(facts: [Fact], given: Answers) -> Answers {
  var conflict = given
  for question in reverse 0..max_questions {
    var fewer = conflict
    fewer.set(question, none)
    if fewer != conflict and deduce(facts, fewer) is none { conflict = fewer }
  }

  conflict
}
