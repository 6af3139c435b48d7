// The rules that a gate's packed questions stand for. This is only for claims.

import ./answers { Answers, QuestionId, agreeing, bit, max_questions }
import ./rule { Rule, count_settled, count_waiting }

pub spec fn literals(wants_yes: u64, wants_no: u64) -> [Rule] {
  opaque
  first_literals(wants_yes, wants_no, max_questions)
}

spec fn first_literals(wants_yes: u64, wants_no: u64, count: Int) -> [Rule] {
  require 0 <= count <= max_questions

  if count == 0 { return [] }
  earlier = first_literals(wants_yes, wants_no, count - 1)
  if not has_bit(wants_yes | wants_no, count - 1) { return earlier }
  earlier + [Rule.question(count - 1).negated_if(has_bit(wants_no, count - 1))]
}

// Those of a gate's questions that hold, or else those that fail.
pub spec fn settled_questions(wants_yes: u64, wants_no: u64, answers: Answers, holds: Bool) -> u64 {
  if holds {
    agreeing(answers, wants_yes, wants_no)
  } else {
    agreeing(answers, wants_no, wants_yes)
  }
}

// Counting bits counts the rules.
pub proof fn bits_count_literals(wants_yes: u64, wants_no: u64, answers: Answers) {
  spec rules = literals(wants_yes, wants_no)

  require (wants_yes & wants_no) == 0

  claim rules.size == (wants_yes | wants_no).count_ones()
  claim count_settled(rules, answers, true) == agreeing(answers, wants_yes, wants_no).count_ones()
  claim count_settled(rules, answers, false) == agreeing(answers, wants_no, wants_yes).count_ones()
  claim every question: QuestionId {
    count_waiting(rules, answers, question)
      == Int(has_bit((wants_yes | wants_no) & ~answers.known, question))
  } by {
    first_waiting(wants_yes, wants_no, max_questions, answers, question)
  }

  first_settled(wants_yes, wants_no, max_questions, answers, true)
  first_settled(wants_yes, wants_no, max_questions, answers, false)
  all_ones(wants_yes | wants_no)
  all_ones(agreeing(answers, wants_yes, wants_no))
  all_ones(agreeing(answers, wants_no, wants_yes))
}

proof fn first_settled(wants_yes: u64, wants_no: u64, count: Int, answers: Answers, holds: Bool) {
  require (wants_yes & wants_no) == 0, 0 <= count <= max_questions
  claim first_literals(wants_yes, wants_no, count).size == ones(wants_yes | wants_no, count)
  claim count_settled(first_literals(wants_yes, wants_no, count), answers, holds)
    == ones(settled_questions(wants_yes, wants_no, answers, holds), count)

  if count > 0 {
    first_settled(wants_yes, wants_no, count - 1, answers, holds)
    one_literal(wants_yes, wants_no, count - 1, answers, holds)
  }
}

proof fn one_literal(
  wants_yes: u64,
  wants_no: u64,
  question: QuestionId,
  answers: Answers,
  holds: Bool,
) {
  spec rule = Rule.question(question).negated_if(has_bit(wants_no, question))

  require (wants_yes & wants_no) == 0

  claim has_bit(settled_questions(wants_yes, wants_no, answers, holds), question)
    == (has_bit(wants_yes | wants_no, question) and rule.value(answers) == holds)
}

proof fn first_waiting(
  wants_yes: u64,
  wants_no: u64,
  count: Int,
  answers: Answers,
  question: QuestionId,
) {
  require 0 <= count <= max_questions
  claim count_waiting(first_literals(wants_yes, wants_no, count), answers, question)
    == Int(question < count and has_bit((wants_yes | wants_no) & ~answers.known, question))

  if count > 0 {
    first_waiting(wants_yes, wants_no, count - 1, answers, question)
  }
}

spec fn ones(word: u64, count: Int) -> Int {
  if count <= 0 { 0 } else { ones(word, count - 1) + Int(has_bit(word, count - 1)) }
}

proof fn all_ones(word: u64) { claim word.count_ones() == ones(word, 64) }

pub proof fn questions_split_three_ways(wants_yes: u64, wants_no: u64, answers: Answers) {
  spec (holding, failing) =
    (agreeing(answers, wants_yes, wants_no), agreeing(answers, wants_no, wants_yes))
  spec open = (wants_yes | wants_no) & ~answers.known

  require (wants_yes & wants_no) == 0

  claim holding.count_ones() + open.count_ones() + failing.count_ones()
    == (wants_yes | wants_no).count_ones()
}

pub proof fn no_ones_is_zero(bits: u64) { claim (bits.count_ones() == 0) == (bits == 0) }

pub proof fn ones_add_up(one: u64, other: u64, both: u64) {
  require (one & other) == 0, both == (one | other)
  claim both.count_ones() == one.count_ones() + other.count_ones()
}

pub proof fn one_bit_is_one_literal(question: QuestionId) {
  claim literals(bit(question), 0) == [Rule.question(question)]
  claim literals(0, bit(question)) == [Rule.negation(:question(question))]

  first_of_one_bit(question, max_questions)
}

proof fn first_of_one_bit(question: QuestionId, count: Int) {
  require 0 <= count <= max_questions
  claim first_literals(bit(question), 0, count)
    == [Rule.question(question)][..Int(question < count)]
  claim first_literals(0, bit(question), count)
    == [Rule.negation(:question(question))][..Int(question < count)]

  if count > 0 { first_of_one_bit(question, count - 1) }
}
