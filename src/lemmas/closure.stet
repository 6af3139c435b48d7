// Why the order in which answers are implied makes no difference.

part of closure

pub proof fn closure_is_closed(facts: [Fact], given: Answers) {
  claim closure_of(facts, given).extends(given)
  claim in_conflict(facts, given) or are_closed(facts, closure_of(facts, given))
  decreases ~given.known

  if last_implied(facts, given, max_questions) is some((question, answer)) {
    closure_is_closed(facts, given.supposing(question, answer))
  }
}

pub proof fn resting_fact_has_implied(
  fact: Fact,
  earlier: Answers,
  later: Answers,
  question: QuestionId,
  answer: Bool,
) {
  require is_at_rest(fact, later), later.extends(earlier), fact.implies(earlier, question, answer)
  claim later.get(question) == answer

  prove not fact.is_broken_by(later) and not fact.implies(later, question, answer)

  implied_answer_stays(fact, earlier, later, question, answer)
}

pub proof fn closure_is_least(facts: [Fact], given: Answers, closed: Answers) {
  require are_closed(facts, closed), closed.extends(given)
  claim closed.extends(closure_of(facts, given)) and not in_conflict(facts, given)
  decreases ~given.known

  if last_implied(facts, given, max_questions) is some((question, answer)) {
    prove every fact in facts {
      if fact.implies(given, question, answer) { closed.get(question) == answer }
    } by {
      resting_fact_has_implied(fact, given, closed, question, answer)
    }

    prove closed.get(question) == answer
    closure_is_least(facts, given.supposing(question, answer), closed)
  } else {
    prove every fact in facts { not fact.is_broken_by(given) } by {
      broken_fact_stays(fact, given, closed)
    }
  }
}

// Some of the given and implied answers imply no more than all of the given ones do.
pub proof fn fewer_imply_less(facts: [Fact], fewer: Answers, given: Answers) {
  require not in_conflict(facts, given)
  require given.extends(fewer) or closure_of(facts, given).extends(fewer)
  claim closure_of(facts, given).extends(closure_of(facts, fewer)) and not in_conflict(facts, fewer)

  closure_is_closed(facts, given)
  closure_is_least(facts, fewer, closure_of(facts, given))
}

pub proof fn no_facts_imply_nothing(facts: [Fact], given: Answers) {
  require facts.is_empty()
  claim closure_of(facts, given) == given and not in_conflict(facts, given)
}

pub proof fn truth_implies_only_truth(facts: [Fact], given: Answers, yes: QuestionSet) {
  require every fact in facts { fact.is_true_of(yes) }
  require every question: QuestionId { given.get(question) != (not yes.has(question)) }
  claim not in_conflict(facts, given)
  claim every question: QuestionId {
    closure_of(facts, given).get(question) != (not yes.has(question))
  }

  truth = answering(u64.max_value(), yes.bits)
  prove every fact in facts { is_at_rest(fact, truth) } by { truth_breaks_no_fact(fact, yes) }
  closure_is_least(facts, given, truth)
}

pub proof fn closure_is_declared(facts: [Fact], given: Answers, stray: QuestionId, count: Int) {
  require not in_conflict(facts, given), stray >= count
  require every fact in facts { fact.asks_only_first(count) }
  claim closure_of(facts, given).get(stray) == given.get(stray)
  decreases ~given.known

  if last_implied(facts, given, max_questions) is some((question, answer)) {
    closure_is_closed(facts, given)
    prove every fact in facts {
      if fact.implies(given, question, answer) { question < count }
    } by {
      implied_is_declared(fact, given, question, answer, count)
      broken_fact_stays(fact, given, closure_of(facts, given))
    }

    prove closure_of(facts, given) == closure_of(facts, given.supposing(question, answer))
    closure_is_declared(facts, given.supposing(question, answer), stray, count)
  }
}

// So one more answer can be tried on top of the implied ones, as well as on the given ones alone.
pub proof fn supposing_after_closure(
  facts: [Fact],
  given: Answers,
  question: QuestionId,
  answer: Bool,
) {
  spec all = closure_of(facts, given)
  spec (few, many) = (given.supposing(question, answer), all.supposing(question, answer))

  require all.get(question) is none

  claim in_conflict(facts, few) == in_conflict(facts, many)
  claim in_conflict(facts, few) or closure_of(facts, few) == closure_of(facts, many)

  closure_is_closed(facts, given)
  closure_is_closed(facts, few)
  if not in_conflict(facts, many) { fewer_imply_less(facts, few, many) }
  if not in_conflict(facts, few) {
    fewer_imply_less(facts, given, few)
    fewer_imply_less(facts, many, few)
    extending_keeps_bits(closure_of(facts, few), closure_of(facts, many))
    extending_keeps_bits(closure_of(facts, many), closure_of(facts, few))
  }
}
