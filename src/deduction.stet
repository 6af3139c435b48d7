// Works out all that a client's answers imply by a firm's facts, or else why they conflict.

import ./answers {
  Answers, QuestionId, QuestionSet, answering, extending_keeps_bits, max_questions,
}
import ./closure {
  are_closed, closure_is_closed, closure_is_least, closure_of, fewer_imply_less, in_conflict,
  is_at_rest, resting_fact_has_implied,
}
import ./fact { Fact, Inference, broken_fact_stays }

part lemmas/deduction

must only panic explicitly

// An answer that the client didn't give, with some that they did and that are enough to imply it.
pub data ImpliedAnswer { question: QuestionId, answer: Bool, reason: Answers }

pub type Deduction {
  pub readonly given: Answers,
  pub readonly answers: Answers,  // These are the given and the implied ones together.
  reasons: [u64; max_questions],  // For each implied answer, the given ones that it rests on.
}

// Returns none if the answers conflict.
pub fn deduce(facts: [Fact], given: Answers) -> Deduction? {
  claim (result is none) == in_conflict(facts, given)
  claim if result is some(deduced) { deduced.is_of(facts, given) }

  var deduction = Deduction { given, answers: given, reasons: [0; max_questions] }
  proof closure_is_closed(facts, given)
  loop {
    invariant deduction.given == given and deduction.is_sound(facts)
    decreases ~deduction.answers.known

    before = deduction.answers
    for at, fact in facts {
      invariant deduction.answers.known > before.known
        or (deduction.answers == before and are_closed(facts[..at], before))

      proof broken_fact_is_conflict(deduction, facts, at)
      inference = try fact.apply(deduction.answers)
      proof inference_is_sound(deduction, facts, at, inference)
      if inference.implied.known != 0 { deduction.add(inference, proof_only(facts)) }
    }

    // A pass only ever adds bits. With `<=`, `stet add` sees that the loop ends without a proof.
    if deduction.answers.known <= before.known {
      proof closed_deduction_is_done(deduction, facts)
      return deduction
    }
  }
}

fn Deduction.add(edit self, inference: Inference, facts: ProofOnly<[Fact]>) {
  proved require @is_sound(facts) and @can_add(inference, facts)
  claim @is_sound(facts) and @given == old @given
  claim inference.implied.known == 0 or @answers.known > old @answers.known

  Inference { implied, grounds } = inference
  reason = @reason_for(grounds)
  for question in implied.answered().iter() {
    invariant every other: QuestionId {
      is_done = has_bit(implied.known, other) and not has_bit(_rest.bits, other)
      @reasons[other] == (if is_done { reason.known } else { (old @reasons)[other] })
        and (has_bit(implied.known, other) or not has_bit(_rest.bits, other))
    }

    @reasons[question] = reason.known
  }

  @answers = answering(@answers.known | implied.known, @answers.yes | implied.yes)
  proof adding_keeps_sound(old self, self, facts, implied, reason)
}

// Returns the answers to some questions, with each implied one replaced by its reason.
pub fn Deduction.reason_for(self, questions: QuestionSet) -> Answers {
  claim @given.extends(result) and @is_traced(questions, result)

  var reason = questions
  for question in @implied_among(questions).iter() {
    invariant (questions.bits & ~reason.bits) == 0 and every done: QuestionId {
      if @implied_among(questions).has(done) and not has_bit(_rest.bits, done) {
        (@reasons[done] & ~reason.bits) == 0
      }
    }

    reason.bits |= @reasons[question]
  }

  @given.only(reason)
}

// Lists the implied answers, in the order of their questions.
pub fn Deduction.implied(self) -> List<ImpliedAnswer> {
  claim @lists_first(result, max_questions)

  var implied = List<ImpliedAnswer>()
  for question in 0..max_questions {
    if @given.get(question) is none and @answers.get(question) is some(answer) {
      implied.push(ImpliedAnswer { question, answer, reason: @reason_at(question) })
    }
  }

  implied
}

fn Deduction.reason_at(self, question: QuestionId) -> Answers {
  @given.only(QuestionSet { bits: @reasons[question] })
}

inline fn Deduction.implied_among(self, questions: QuestionSet) -> QuestionSet {
  QuestionSet { bits: questions.bits & @answers.known & ~@given.known }
}

// Narrows answers that conflict to some that still do, with none to spare. One pass is enough,
// since dropping more answers never brings a conflict back.
pub fn conflict_in(facts: [Fact], given: Answers) -> Answers {
  proved require in_conflict(facts, given)
  claim is_conflict_in(result, facts, given)

  var conflict = given
  for question in reverse 0..max_questions {
    invariant given.extends(conflict) and in_conflict(facts, conflict)

    // An answer that was kept stays needed, whatever is dropped after it.
    invariant needs_all_from(facts, conflict, question)

    var fewer = conflict
    fewer.set(question, none)
    proof one_more_is_needed_or_dropped(facts, conflict, fewer, question)
    if fewer != conflict and deduce(facts, fewer) is none { conflict = fewer }
  }

  proof none_is_spare(facts, conflict)
  conflict
}

// The definitions from here on are only for claims.

// Whether this has just what the given answers imply, and a good reason for each.
pub spec fn Deduction.is_of(self, facts: [Fact], given: Answers) -> Bool {
  @given == given
    and @answers == closure_of(facts, given)
    and @is_sound(facts)
    and not in_conflict(facts, given)
}

// Whether these are just the implied answers, in order, and each reason has only given answers,
// which are enough to imply it.
pub spec fn are_implied(implied: [ImpliedAnswer], facts: [Fact], given: Answers) -> Bool {
  opaque
  (every at in 1..implied.size { implied[at - 1].question < implied[at].question })
    and (every question: QuestionId {
      closure_of(facts, given).get(question) == given.get(question)
        or any entry in implied { entry.question == question }
    })
    and every entry in implied {
      given.get(entry.question) is none
        and closure_of(facts, given).get(entry.question) == entry.answer
        and given.extends(entry.reason)
        and closure_of(facts, entry.reason).get(entry.question) == entry.answer
    }
}

// Whether these are some of the given answers that conflict by themselves, with none to spare.
pub spec fn is_conflict_in(conflict: Answers, facts: [Fact], given: Answers) -> Bool {
  given.extends(conflict) and in_conflict(facts, conflict) and has_none_to_spare(conflict, facts)
}

pub spec fn has_none_to_spare(conflict: Answers, facts: [Fact]) -> Bool {
  opaque
  every fewer: Answers {
    if conflict.extends(fewer) and in_conflict(facts, fewer) { fewer == conflict }
  }
}
