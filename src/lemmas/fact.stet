// Why a fact's options tell what it implies, and how more answers can and can't change that.

part of fact

proof fn options_tell_broken(fact: Fact, answers: Answers) {
  claim fact.is_broken_by(answers) == are_broken(fact.options(), fact is :exactly_one(_), answers)

  taken = taken_of(fact.options(), answers)
  several_is_over_one(taken)
  match fact {
    :exactly_one(listed) | :at_most_one(listed) => prove taken == (listed.bits & answers.yes)
    :only_if(FollowUp { question, lead, lead_answer }) => {
      prove has_bit(taken, question) == (answers.get(question) == true)
      prove has_bit(taken, lead) == (answers.get(lead) == (not lead_answer))
      several_of_two_is_both(taken, question, lead)
    }
  }
}

proof fn several_is_over_one(bits: u64) { claim has_several(bits) == (bits.count_ones() > 1) }

proof fn several_of_two_is_both(bits: u64, one: QuestionId, other: QuestionId) {
  require one != other, (bits & ~(bit(one) | bit(other))) == 0
  claim has_several(bits) == (has_bit(bits, one) and has_bit(bits, other))
}

proof fn options_tell_implied(fact: Fact, answers: Answers) {
  spec (options, needs_one) = (fact.options(), fact is :exactly_one(_))

  require not are_broken(options, needs_one, answers)

  claim every question: QuestionId, answer: Bool {
    fact.implies(answers, question, answer)
      == (implied_by(options, needs_one, answers).get(question) == answer)
  } by {
    options_tell_broken(fact, answers.supposing(question, not answer))
    other_answer_breaks(options, needs_one, answers, question, answer)
  }
}

proof fn other_answer_breaks(
  options: Answers,
  needs_one: Bool,
  answers: Answers,
  question: QuestionId,
  answer: Bool,
) {
  require not are_broken(options, needs_one, answers)
  claim (implied_by(options, needs_one, answers).get(question) == answer)
    == (answers.get(question) is none
      and are_broken(options, needs_one, answers.supposing(question, not answer)))

  if answers.get(question) is not none { return }
  other_bit_breaks(
    options,
    needs_one,
    answers,
    answers.supposing(question, not answer),
    bit(question),
    answer,
  )
}

proof fn other_bit_breaks(
  options: Answers,
  needs_one: Bool,
  answers: Answers,
  wrong: Answers,
  mask: u64,
  answer: Bool,
) {
  spec implied = implied_by(options, needs_one, answers)

  require not are_broken(options, needs_one, answers)
  require mask != 0, not has_several(mask), (answers.known & mask) == 0
  require wrong.known == (answers.known | mask)
  require wrong.yes == if answer { answers.yes & ~mask } else { answers.yes | mask }

  claim are_broken(options, needs_one, wrong)
    == ((implied.known & mask) != 0 and ((implied.yes & mask) != 0) == answer) by bits
}

proof fn inference_is_right(inference: Inference, fact: Fact, answers: Answers) {
  spec (options, needs_one) = (fact.options(), fact is :exactly_one(_))
  spec (implied, grounds) = (inference.implied, answers.only(inference.grounds))

  require not are_broken(options, needs_one, answers)
  require implied == implied_by(options, needs_one, answers)
  require inference.grounds == grounds_in(options, answers)

  claim every question: QuestionId, answer: Bool {
    inference.is_right(fact, answers, question, answer)
  }

  options_tell_implied(fact, answers)
  grounds_are_enough(options, needs_one, answers)
  options_tell_implied(fact, grounds)
}

proof fn grounds_are_enough(options: Answers, needs_one: Bool, answers: Answers) {
  spec grounds = answers.only(grounds_in(options, answers))

  require not are_broken(options, needs_one, answers)

  claim not are_broken(options, needs_one, grounds)
  claim implied_by(options, needs_one, grounds).extends(implied_by(options, needs_one, answers))

  prove taken_of(options, grounds) == taken_of(options, answers)
}

pub proof fn broken_fact_stays(fact: Fact, earlier: Answers, later: Answers) {
  require later.extends(earlier)
  claim if fact.is_broken_by(earlier) { fact.is_broken_by(later) }

  extending_keeps_bits(earlier, later)
}

pub proof fn implied_answer_stays(
  fact: Fact,
  earlier: Answers,
  later: Answers,
  question: QuestionId,
  answer: Bool,
) {
  require later.extends(earlier), fact.implies(earlier, question, answer)
  claim later.get(question) == answer
    or fact.implies(later, question, answer)
    or fact.is_broken_by(later)

  wrong = earlier.supposing(question, not answer)
  if later.get(question) is none {
    broken_fact_stays(fact, wrong, later.supposing(question, not answer))
  } else if later.get(question) != answer {
    broken_fact_stays(fact, wrong, later)
  }
}

pub proof fn implied_is_declared(
  fact: Fact,
  answers: Answers,
  question: QuestionId,
  answer: Bool,
  count: Int,
) {
  require fact.asks_only_first(count), fact.implies(answers, question, answer)
  claim question < count or fact.is_broken_by(answers)

  if fact.is_broken_by(answers) { return }
  options_tell_broken(fact, answers)
  options_tell_implied(fact, answers)
  prove implied_by(fact.options(), fact is :exactly_one(_), answers).get(question) == answer
}

pub proof fn truth_breaks_no_fact(fact: Fact, yes: QuestionSet) {
  claim fact.is_true_of(yes) != fact.is_broken_by(answering(u64.max_value(), yes.bits))
}
