// What a firm's rule means, in three-valued logic. This is only for claims, so a rule is a plain
// tree, in which each name is written out.

import ./answers { Answers, QuestionId, QuestionSet }

part lemmas/rule

// An `or` needs one of its parts, and an `and` needs them all.
pub spec type Rule = question(QuestionId) | negation(Rule) | at_least(Int, List<Rule>)

// Whether the rule holds, or none while it's open.
pub spec fn Rule.value(self, answers: Answers) -> Bool? {
  match self {
    :question(question) => answers.get(question)
    :negation(inner) => not try inner.value(answers)
    :at_least(needed, parts) => {
      if parts.count(part => part.value(answers) == true) >= needed { return true }
      if parts.count(part => part.value(answers) == false) > parts.size - needed { return false }
      none
    }
  }
}

// Whether the rule holds in ordinary logic, for a client whose true answers are these. It shares
// nothing with `value`, so that a slip in that would show.
pub spec fn Rule.is_true_of(self, yes: QuestionSet) -> Bool {
  match self {
    :question(question) => yes.has(question)
    :negation(inner) => not inner.is_true_of(yes)
    :at_least(needed, parts) => parts.count(part => part.is_true_of(yes)) >= needed
  }
}

// Whether a question is unanswered, and is mentioned outside all of the rule's settled parts.
pub spec fn Rule.waits_on(self, answers: Answers, question: QuestionId) -> Bool {
  @value(answers) is none and match self {
    :question(own) => own == question
    :negation(inner) => inner.waits_on(answers, question)
    :at_least(_, parts) => parts.count(part => part.waits_on(answers, question)) > 0
  }
}

// Whether the answers to just some of the questions are enough to make the rule hold, or fail.
pub spec fn Rule.is_settled_by(self, answers: Answers, questions: u64, holds: Bool) -> Bool {
  @value(answers.only(QuestionSet { bits: questions })) == holds
}

pub spec fn Rule.asks_only_first(self, question_count: Int) -> Bool {
  match self {
    :question(question) => question < question_count
    :negation(inner) => inner.asks_only_first(question_count)
    :at_least(_, parts) => parts.count(part => not part.asks_only_first(question_count)) == 0
  }
}

// Whether two rules always have the same value, and wait on the same questions.
pub spec fn Rule.means(self, other: Rule) -> Bool {
  opaque
  (every answers: Answers { @value(answers) == other.value(answers) })
    and every answers: Answers, question: QuestionId {
      @waits_on(answers, question) == other.waits_on(answers, question)
    }
}

pub spec fn Rule.negated_if(self, is_negated: Bool) -> Rule {
  if is_negated { :negation(self) } else { self }
}

pub spec fn any_of(parts: [Rule]) -> Rule { :at_least(1, parts) }

pub spec fn count_settled(parts: [Rule], answers: Answers, holds: Bool) -> Int {
  parts.count(part => part.value(answers) == holds)
}

pub spec fn count_waiting(parts: [Rule], answers: Answers, question: QuestionId) -> Int {
  parts.count(part => part.waits_on(answers, question))
}

// Whether these are just the questions that some rule waits on, which are those that still matter.
pub spec fn are_awaited(questions: QuestionSet, rules: [Rule], answers: Answers) -> Bool {
  every question: QuestionId {
    questions.has(question) == (count_waiting(rules, answers, question) > 0)
  }
}
