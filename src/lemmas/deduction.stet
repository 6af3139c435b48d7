// Why applying the facts in turn finds just what's implied, and good reasons for it.

part of deduction

// Whether all that's been deduced so far is implied, both by the given answers and by its reason.
spec fn Deduction.is_sound(self, facts: [Fact]) -> Bool {
  opaque
  @answers.extends(@given)
    and if not in_conflict(facts, @given) {
      closure_of(facts, @given).extends(@answers)
        and every question: QuestionId { @explains(facts, question) }
    }
}

spec fn Deduction.explains(self, facts: [Fact], question: QuestionId) -> Bool {
  @answers.get(question) == @given.get(question)
    or closure_of(facts, @reason_at(question)).get(question) == @answers.get(question)
}

// Whether a reason has the given answers to some questions, and the reasons for the implied ones.
spec fn Deduction.is_traced(self, questions: QuestionSet, reason: Answers) -> Bool {
  opaque
  (questions.bits & @given.known & ~reason.known) == 0 and every question: QuestionId {
    if @implied_among(questions).has(question) {
      (@reasons[question] & @given.known & ~reason.known) == 0
    }
  }
}

pub proof fn reason_is_enough(deduced: Deduction, facts: [Fact], questions: QuestionSet) {
  spec reason = deduced.reason_for(questions)

  require deduced.is_sound(facts), not in_conflict(facts, deduced.given)

  claim closure_of(facts, reason).extends(deduced.answers.only(questions))

  closure_is_closed(facts, reason)
  prove every question: QuestionId {
    if questions.has(question) and deduced.answers.get(question) is not none {
      closure_of(facts, reason).get(question) == deduced.answers.get(question)
    }
  } by {
    if deduced.given.get(question) is none {
      prove (deduced.reasons[question] & deduced.given.known & ~reason.known) == 0
      fewer_imply_less(facts, deduced.reason_at(question), reason)
    } else {
      prove reason.get(question) == deduced.answers.get(question)
    }
  }
}

proof fn broken_fact_is_conflict(deduced: Deduction, facts: [Fact], at: Size) {
  require deduced.is_sound(facts), at < facts.size
  claim if facts[at].is_broken_by(deduced.answers) { in_conflict(facts, deduced.given) }

  if not in_conflict(facts, deduced.given) {
    broken_fact_stays(facts[at], deduced.answers, closure_of(facts, deduced.given))
  }
}

// Whether an inference's answers are new, and are implied by the reason for its grounds.
spec fn Deduction.can_add(self, inference: Inference, facts: [Fact]) -> Bool {
  opaque
  (inference.implied.known & @answers.known) == 0
    and if not in_conflict(facts, @given) {
      closure_of(facts, @reason_for(inference.grounds)).extends(inference.implied)
    }
}

proof fn inference_is_sound(deduced: Deduction, facts: [Fact], at: Size, inference: Inference) {
  require deduced.is_sound(facts), at < facts.size, not facts[at].is_broken_by(deduced.answers)
  require every question: QuestionId, answer: Bool {
    inference.is_right(facts[at], deduced.answers, question, answer)
  }

  claim deduced.can_add(inference, facts)
  claim inference.implied.known != 0 or is_at_rest(facts[at], deduced.answers)

  prove every question: QuestionId {
    inference.implied.get(question) is none or deduced.answers.get(question) is none
  }

  if in_conflict(facts, deduced.given) { return }

  (reason, grounds) =
    (deduced.reason_for(inference.grounds), deduced.answers.only(inference.grounds))
  reason_is_enough(deduced, facts, inference.grounds)
  fewer_imply_less(facts, reason, deduced.given)
  closure_is_closed(facts, reason)
  prove every question: QuestionId {
    inference.implied.get(question) is none
      or closure_of(facts, reason).get(question) == inference.implied.get(question)
  } by {
    if inference.implied.get(question) is some(answer) {
      resting_fact_has_implied(facts[at], grounds, closure_of(facts, reason), question, answer)
    }
  }
}

proof fn adding_keeps_sound(
  before: Deduction,
  after: Deduction,
  facts: [Fact],
  implied: Answers,
  reason: Answers,
) {
  require before.is_sound(facts), after.given == before.given, before.given.extends(reason)
  require in_conflict(facts, before.given) or closure_of(facts, reason).extends(implied)
  require every question: QuestionId {
    if implied.get(question) is none {
      after.answers.get(question) == before.answers.get(question)
        and after.reasons[question] == before.reasons[question]
    } else {
      before.answers.get(question) is none
        and after.answers.get(question) == implied.get(question)
        and after.reasons[question] == reason.known
    }
  }

  claim after.is_sound(facts)

  prove after.answers.extends(after.given)

  if in_conflict(facts, before.given) { return }

  fewer_imply_less(facts, reason, before.given)
  extending_keeps_bits(reason, before.given)
  prove every question: QuestionId { after.explains(facts, question) }
}

proof fn closed_deduction_is_done(deduced: Deduction, facts: [Fact]) {
  require deduced.is_sound(facts), are_closed(facts, deduced.answers)
  claim deduced.is_of(facts, deduced.given)

  closure_is_least(facts, deduced.given, deduced.answers)
  extending_keeps_bits(deduced.answers, closure_of(facts, deduced.given))
  extending_keeps_bits(closure_of(facts, deduced.given), deduced.answers)
}

// Whether these are the implied answers to the first few questions.
spec fn Deduction.lists_first(self, implied: [ImpliedAnswer], count: Int) -> Bool {
  (every at in 1..implied.size { implied[at - 1].question < implied[at].question })
    and (every question: QuestionId {
      if question < count and @given.get(question) is none and @answers.get(question) is not none {
        any entry in implied { entry.question == question }
      }
    })
    and every entry in implied {
      entry.question < count
        and @given.get(entry.question) is none
        and @answers.get(entry.question) == entry.answer
        and entry.reason == @reason_at(entry.question)
    }
}

// Whether any part of a conflict that still conflicts has all of its answers from some question on.
spec fn needs_all_from(facts: [Fact], conflict: Answers, first: Int) -> Bool {
  opaque
  every fewer: Answers, question: QuestionId {
    if question >= first and conflict.extends(fewer) and in_conflict(facts, fewer) {
      fewer.get(question) == conflict.get(question)
    }
  }
}

proof fn one_more_is_needed_or_dropped(
  facts: [Fact],
  conflict: Answers,
  dropped: Answers,
  last: QuestionId,
) {
  spec kept = if in_conflict(facts, dropped) { dropped } else { conflict }

  require needs_all_from(facts, conflict, last + 1), dropped.get(last) is none
  require every other: QuestionId { other == last or dropped.get(other) == conflict.get(other) }

  claim needs_all_from(facts, kept, last)

  prove every fewer: Answers, question: QuestionId {
    if question >= last and kept.extends(fewer) and in_conflict(facts, fewer) {
      fewer.get(question) == kept.get(question)
    }
  } by {
    if fewer.get(last) is none and not in_conflict(facts, dropped) {
      fewer_imply_less(facts, fewer, dropped)
    }
  }
}

proof fn none_is_spare(facts: [Fact], conflict: Answers) {
  require needs_all_from(facts, conflict, 0)
  claim has_none_to_spare(conflict, facts)

  prove every fewer: Answers {
    if conflict.extends(fewer) and in_conflict(facts, fewer) { fewer == conflict }
  }
}
