// A fact that a firm states between its questions, and what it makes of the answers so far.

import ./answers { Answers, QuestionId, QuestionSet, agreeing, answering, bit }

must only panic explicitly

pub type Fact = exactly_one(QuestionSet) | at_most_one(QuestionSet) | only_if(FollowUp)

// The answer to `question` can only be yes if the answer to `lead` is `lead_answer`.
pub data FollowUp { question: QuestionId, lead: QuestionId, lead_answer: Bool }
  where lead < question

// Every fact lists some answers, of which at most one is true. For `a only if b`, those are a yes
// to a and a no to b.
inline fn Fact.options(self) -> Answers {
  match self {
    :exactly_one(questions) | :at_most_one(questions) => answering(questions.bits, questions.bits)
    :only_if(FollowUp { question, lead, lead_answer }) => {
      both = bit(question) | bit(lead)
      answering(both, if lead_answer { bit(question) } else { both })
    }
  }
}

// Some new answers, and the questions whose answers imply them.
pub data Inference { implied: Answers, grounds: QuestionSet }

// Returns all that the fact implies by itself, which may be nothing, or none if it's broken.
pub inline fn Fact.apply(self, answers: Answers) -> Inference? {
  options = @options()
  open = options.known & ~answers.known
  taken = agreeing(answers, options.yes, options.known & ~options.yes)
  if has_several(taken) { return none }

  if taken != 0 {
    return Inference {
      implied: answering(open, ~options.yes),
      grounds: QuestionSet { bits: taken },
    }
  }

  if self is not :exactly_one(_) or has_several(open) {
    return Inference { implied: Answers.new(), grounds: QuestionSet {} }
  }

  if open == 0 { return none }
  Inference { implied: answering(open, open), grounds: QuestionSet { bits: options.known & ~open } }
}

inline fn has_several(bits: u64) -> Bool { (bits & (bits -% 1)) != 0 }
