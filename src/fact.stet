// A fact that a firm states between its questions, and what it makes of the answers so far.

import ./answers {
  Answers, QuestionId, QuestionSet, agreeing, answering, bit, extending_keeps_bits,
}

part lemmas/fact

must only panic explicitly

pub type Fact = exactly_one(QuestionSet) | at_most_one(QuestionSet) | only_if(FollowUp)

// The answer to `question` can only be yes if the answer to `lead` is `lead_answer`.
pub data FollowUp { question: QuestionId, lead: QuestionId, lead_answer: Bool }
  where lead < question

// Every fact lists some answers, of which at most one is true. For `a only if b`, those are a yes
// to a and a no to b.
inline fn Fact.options(self) -> Answers {
  match self {
    :exactly_one(questions) | :at_most_one(questions) => answering(questions.bits, questions.bits)
    :only_if(FollowUp { question, lead, lead_answer }) => {
      both = bit(question) | bit(lead)
      answering(both, if lead_answer { bit(question) } else { both })
    }
  }
}

// Some new answers, and the questions whose answers imply them.
pub data Inference { implied: Answers, grounds: QuestionSet }

// Returns all that the fact implies by itself, which may be nothing, or none if it's broken.
pub inline fn Fact.apply(self, answers: Answers) -> Inference? {
  claim (result is none) == @is_broken_by(answers) by { options_tell_broken(self, answers) }
  claim if result is some(inference) {
    every question: QuestionId, answer: Bool { inference.is_right(self, answers, question, answer) }
  } by {
    if result is some(found) { inference_is_right(found, self, answers) }
  }

  (options, needs_one) = (@options(), self is :exactly_one(_))
  if are_broken(options, needs_one, answers) { return none }
  Inference {
    implied: implied_by(options, needs_one, answers),
    grounds: grounds_in(options, answers),
  }
}

inline fn are_broken(options: Answers, needs_one: Bool, answers: Answers) -> Bool {
  taken = taken_of(options, answers)
  has_several(taken) or (needs_one and taken == 0 and (options.known & ~answers.known) == 0)
}

// Taking one option rules out the rest. If one is needed, the last that's open has to be taken.
inline fn implied_by(options: Answers, needs_one: Bool, answers: Answers) -> Answers {
  open = options.known & ~answers.known
  if taken_of(options, answers) != 0 { return answering(open, ~options.yes) }
  answering(if needs_one and not has_several(open) { open } else { 0 }, options.yes)
}

inline fn grounds_in(options: Answers, answers: Answers) -> QuestionSet {
  taken = taken_of(options, answers)
  QuestionSet { bits: if taken != 0 { taken } else { options.known & answers.known } }
}

inline fn taken_of(options: Answers, answers: Answers) -> u64 {
  agreeing(answers, options.yes, options.known & ~options.yes)
}

inline fn has_several(bits: u64) -> Bool { (bits & (bits -% 1)) != 0 }

// The definitions from here on are only for claims.

pub spec fn Fact.is_broken_by(self, answers: Answers) -> Bool {
  opaque
  (yeses, noes) = (answers.yes, answers.known & ~answers.yes)
  match self {
    :exactly_one(listed) => (listed.bits & yeses).count_ones() > 1 or (listed.bits & ~noes) == 0
    :at_most_one(listed) => (listed.bits & yeses).count_ones() > 1
    :only_if(FollowUp { question, lead, lead_answer }) =>
      answers.get(question) == true and answers.get(lead) == (not lead_answer)
  }
}

// A fact implies an answer to an unanswered question if the other answer would break it.
pub spec fn Fact.implies(self, answers: Answers, question: QuestionId, answer: Bool) -> Bool {
  opaque
  answers.get(question) is none and @is_broken_by(answers.supposing(question, not answer))
}

// Whether the fact holds in ordinary logic, for a client whose true answers are these. It shares
// nothing with `is_broken_by`, so that a slip in that would show.
pub spec fn Fact.is_true_of(self, yes: QuestionSet) -> Bool {
  match self {
    :exactly_one(listed) => (listed.bits & yes.bits).count_ones() == 1
    :at_most_one(listed) => (listed.bits & yes.bits).count_ones() <= 1
    :only_if(FollowUp { question, lead, lead_answer }) =>
      not yes.has(question) or yes.has(lead) == lead_answer
  }
}

pub spec fn Fact.asks_only_first(self, question_count: Int) -> Bool {
  match self {
    :exactly_one(listed) | :at_most_one(listed) => listed.has_only_first(question_count)
    :only_if(follow_up) => follow_up.question < question_count
  }
}

// Whether it has an answer just if the fact implies that, and then the grounds alone imply it too.
pub spec fn Inference.is_right(
  self,
  fact: Fact,
  answers: Answers,
  question: QuestionId,
  answer: Bool,
) -> Bool {
  if @implied.get(question) != answer { return not fact.implies(answers, question, answer) }
  fact.implies(answers, question, answer) and fact.implies(answers.only(@grounds), question, answer)
}
