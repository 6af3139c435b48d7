// Works out which forms a client needs from a firm's rules and the answers so far, and which
// question to ask next. These are the public calls and their claims. proved.stet has more claims.

pub module

import scan
import ./src/answers as packed
import ./src/circuit { Circuit }
import ./src/closure { closure_of, in_conflict, no_facts_imply_nothing }
import ./src/deduction { Deduction, are_implied, conflict_in, deduce, is_conflict_in }
import ./src/fact { Fact }
import ./src/parser
import ./src/ranking
import ./src/rule { Rule }

part proved, src/report, src/lemmas/report

must not panic
must terminate
must be proved

pub type Answers = packed.Answers
pub type QuestionId = packed.QuestionId
pub type QuestionSet = packed.QuestionSet
pub type QuestionIter = packed.QuestionIter
pub type Question = parser.Question
pub type Form = parser.Form
pub type ImpliedAnswer = deduction.ImpliedAnswer
pub type Suggestion = ranking.Suggestion
pub type ParseError = scan.ParseError

// A firm's rules. They never change, so one value can serve any number of interviews.
pub type Rules {
  pub readonly questions: List<Question>,
  pub readonly forms: List<Form>,
  facts: List<Fact>,
  circuit: Circuit,
  written: ProofOnly<List<Rule>>,  // Each form's rule, as the parser read it.
}
  claim @questions.size <= packed.max_questions
  claim not @forms.is_empty()
  claim parser.are_printable(@questions, @forms)
  claim every rule in @written { rule.asks_only_first(@questions.size) }
  claim every fact in @facts { fact.asks_only_first(@questions.size) }
  claim @written.size == @forms.size and @circuit.computes(@written)

// A settled form comes with its reason, which is a few of the client's answers that are enough,
// with the facts, to settle it. An open one comes with the questions that still matter to it.
pub type Verdict = needed(Answers) | not_needed(Answers) | open(QuestionSet)

// Returns whether a question still matters to this form.
pub fn Verdict.waits_on(self, question: QuestionId) -> Bool {
  self is :open(questions) and questions.has(question)
}

pub data Report {
  verdicts: List<Verdict>,            // These are in the order of the rules' forms.
  remaining: QuestionSet,             // These questions still matter to some form.
  next: Suggestion?,                  // This is none when every form is settled.
  implied: List<ImpliedAnswer> = [],  // These are in the order of their questions.
}

// Answers that break a fact get no report. A conflict has some of the client's own answers that
// conflict by themselves, with none to spare.
pub type Assessment = report(Report) | conflict(Answers)

// Reads rules from their text, or fails with the line and column of the first mistake.
pub fn Rules.parse(text: Str) -> Rules fails ParseError {
  parser.Parsed { questions, forms, facts, circuit, rules } = parser.parse(text)
  Rules { questions, forms, facts, circuit, written: rules }
}

pub fn Rules.find_question(self, name: Str) -> QuestionId? {
  claim (result is none) == every question in @questions { question.name != name }
  claim if result is some(found) { found < @questions.size and @questions[found].name == name }

  position = try @questions.find_where(question => question.name == name)
  QuestionId(position)
}

// Returns a form's position in `forms`, which is also its position in a report.
pub fn Rules.find_form(self, name: Str) -> Size? {
  claim (result is none) == every form in @forms { form.name != name }
  claim if result is some(found) { found < @forms.size and @forms[found].name == name }

  @forms.find_where(form => form.name == name)
}

// Says where an interview stands. Call it again after each answer or correction. A question
// that's put off is suggested only if no other can be.
pub fn Rules.assess(self, answers: Answers, put_off: QuestionSet = QuestionSet {}) -> Assessment {
  spec all = closure_of(@facts, answers)

  claim never panics
  claim terminates

  // Just the answers that conflict get a conflict, and it has none to spare.
  claim (result is :conflict(_)) == in_conflict(@facts, answers)
  claim if result is :conflict(conflict) { is_conflict_in(conflict, @facts, answers) }

  // Each form has the verdict that its rule gives on the given and implied answers together, and
  // just the open ones' questions remain.
  claim if result is :report(report) {
    are_implied(report.implied, @facts, answers)
      and report.verdicts.size == @forms.size
      and (every form, verdict in report.verdicts {
        verdict.is_right(@written[form], @facts, answers)
      })
      and all_matter(report.remaining, report.verdicts)
  }

  // While any form is open there's a question to ask, which still matters. Its counts are right,
  // and it's the best that may be suggested, with those that are put off coming last.
  claim if result is :report(report) {
    if report.next is some(next) {
      report.remaining.has(next.question)
        and all.get(next.question) is none
        and ranking.is_best_suggestion(next, put_off, @written, @facts, all)
    } else {
      every verdict in report.verdicts { verdict is not :open(_) }
    }
  }

  // This only saves time, since without facts there's nothing to deduce and no reason to trace.
  if @facts.is_empty() {
    proof no_facts_imply_nothing(@facts, answers)
    return :report(@judge(answers, put_off))
  }

  deduced = deduce(@facts, answers) else return :conflict(conflict_in(@facts, answers))
  judged = @judge(deduced.answers, put_off)
  verdicts = judged.verdicts.map(verdict => with_given_reason(verdict, deduced))
  proof given_reasons_are_enough(verdicts, judged, @written, @facts, deduced)
  :report(Report { ..judged, verdicts, implied: deduced.implied() })
}

// The definitions from here on are only for claims.

// Whether this is the verdict that a rule gives. A reason has to give it too, and be some of the
// client's own answers.
spec fn Verdict.follows(self, rule: Rule, answers: Answers) -> Bool {
  match self {
    :needed(reason) =>
      rule.value(answers) == true and rule.value(reason) == true and answers.extends(reason)
    :not_needed(reason) =>
      rule.value(answers) == false and rule.value(reason) == false and answers.extends(reason)
    :open(questions) => rule.value(answers) is none
      and every question: QuestionId { questions.has(question) == rule.waits_on(answers, question) }
  }
}

// The same with facts. The reason has only given answers, and is judged with all that it implies.
spec fn Verdict.is_right(self, rule: Rule, facts: [Fact], given: Answers) -> Bool {
  match self {
    :needed(reason) | :not_needed(reason) => given.extends(reason)
      and rule.value(closure_of(facts, given)) == (self is :needed(_))
      and rule.value(closure_of(facts, reason)) == (self is :needed(_))
    :open(_) => @follows(rule, closure_of(facts, given))
  }
}

// Whether these are just the open forms' questions, and there's one if any form is open.
spec fn all_matter(questions: QuestionSet, verdicts: [Verdict]) -> Bool {
  (questions.bits != 0) == (any verdict in verdicts { verdict is :open(_) })
    and every question: QuestionId {
      questions.has(question) == any verdict in verdicts { verdict.waits_on(question) }
    }
}
