// Works out which forms a client needs from a firm's rules and the answers so far, and which
// question to ask next.

pub module

import scan
import ./src/answers as packed
import ./src/circuit { Circuit }
import ./src/closure {
  closure_is_closed, closure_is_declared, closure_of, fewer_imply_less, in_conflict,
  no_facts_imply_nothing, truth_implies_only_truth, supposing_after_closure,
}
import ./src/deduction { Deduction, are_implied, conflict_in, deduce, is_conflict_in }
import ./src/fact { Fact }
import ./src/parser
import ./src/ranking
import ./src/rule {
  Rule, are_awaited, awaited_is_declared, other_answers_change_nothing, settled_rule_is_true,
  settled_rule_stays,
}
import ./src/state {
  Signal, State, delivered_signals_show, gate_of, is_negation, signal_state, state_at, state_of,
  words_of, words_per_state,
}
import ./src/tally { Batch, Row, Tally, Word, batch_size, times_set }

part proved, src/lemmas/report

must not panic
must terminate
must be proved

pub type Answers = packed.Answers
pub type QuestionId = packed.QuestionId
pub type QuestionSet = packed.QuestionSet
pub type QuestionIter = packed.QuestionIter
pub type Question = parser.Question
pub type Form = parser.Form
pub type ImpliedAnswer = deduction.ImpliedAnswer
pub type Suggestion = ranking.Suggestion
pub type ParseError = scan.ParseError

// A firm's rules. They never change, so one value can serve any number of interviews.
pub type Rules {
  pub readonly questions: List<Question>,
  pub readonly forms: List<Form>,
  facts: List<Fact>,
  circuit: Circuit,
  written: ProofOnly<List<Rule>>,  // Each form's rule, as the parser read it.
}
  claim @questions.size <= packed.max_questions
  claim not @forms.is_empty()
  claim parser.are_printable(@questions, @forms)
  claim every rule in @written { rule.asks_only_first(@questions.size) }
  claim every fact in @facts { fact.asks_only_first(@questions.size) }
  claim @written.size == @forms.size and @circuit.computes(@written)

// A settled form comes with its reason, which is a few of the client's answers that are enough,
// with the facts, to settle it. An open one comes with the questions that still matter to it.
pub type Verdict = needed(Answers) | not_needed(Answers) | open(QuestionSet)

// Returns whether a question still matters to this form.
pub fn Verdict.waits_on(self, question: QuestionId) -> Bool {
  self is :open(questions) and questions.has(question)
}

pub data Report {
  verdicts: List<Verdict>,            // These are in the order of the rules' forms.
  remaining: QuestionSet,             // These questions still matter to some form.
  next: Suggestion?,                  // This is none when every form is settled.
  implied: List<ImpliedAnswer> = [],  // These are in the order of their questions.
}

// Answers that break a fact get no report. A conflict has some of the client's own answers that
// conflict by themselves, with none to spare.
pub type Assessment = report(Report) | conflict(Answers)

// Reads rules from their text, or fails with the line and column of the first mistake.
pub fn Rules.parse(text: Str) -> Rules fails ParseError {
  parser.Parsed { questions, forms, facts, circuit, rules } = parser.parse(text)
  Rules { questions, forms, facts, circuit, written: rules }
}

pub fn Rules.find_question(self, name: Str) -> QuestionId? {
  claim (result is none) == every question in @questions { question.name != name }
  claim if result is some(found) { found < @questions.size and @questions[found].name == name }

  position = try @questions.find_where(question => question.name == name)
  QuestionId(position)
}

// Returns a form's position in `forms`, which is also its position in a report.
pub fn Rules.find_form(self, name: Str) -> Size? {
  claim (result is none) == every form in @forms { form.name != name }
  claim if result is some(found) { found < @forms.size and @forms[found].name == name }

  @forms.find_where(form => form.name == name)
}

// Says where an interview stands. Call it again after each answer or correction. A question
// that's put off is suggested only if no other can be.
pub fn Rules.assess(self, answers: Answers, put_off: QuestionSet = QuestionSet {}) -> Assessment {
  spec all = closure_of(@facts, answers)

  claim never panics
  claim terminates

  // Just the answers that conflict get a conflict, and it has none to spare.
  claim (result is :conflict(_)) == in_conflict(@facts, answers)
  claim if result is :conflict(conflict) { is_conflict_in(conflict, @facts, answers) }

  // Each form has the verdict that its rule gives on the given and implied answers together, and
  // just the open ones' questions remain.
  claim if result is :report(report) {
    are_implied(report.implied, @facts, answers)
      and report.verdicts.size == @forms.size
      and (every form, verdict in report.verdicts {
        verdict.is_right(@written[form], @facts, answers)
      })
      and all_matter(report.remaining, report.verdicts)
  }

  // While any form is open there's a question to ask, which still matters. Its counts are right,
  // and it's the best that may be suggested, with those that are put off coming last.
  claim if result is :report(report) {
    if report.next is some(next) {
      report.remaining.has(next.question)
        and all.get(next.question) is none
        and ranking.is_best_suggestion(next, put_off, @written, @facts, all)
    } else {
      every verdict in report.verdicts { verdict is not :open(_) }
    }
  }

  // This only saves time, since without facts there's nothing to deduce and no reason to trace.
  if @facts.is_empty() {
    proof no_facts_imply_nothing(@facts, answers)
    return :report(@judge(answers, put_off))
  }

  deduced = deduce(@facts, answers) else return :conflict(conflict_in(@facts, answers))
  judged = @judge(deduced.answers, put_off)
  verdicts = judged.verdicts.map(verdict => with_given_reason(verdict, deduced))
  proof given_reasons_are_enough(verdicts, judged, @written, @facts, deduced)
  :report(Report { ..judged, verdicts, implied: deduced.implied() })
}

inline fn with_given_reason(verdict: Verdict, deduced: Deduction) -> Verdict {
  match verdict {
    :needed(reason) => :needed(deduced.reason_for(reason.answered()))
    :not_needed(reason) => :not_needed(deduced.reason_for(reason.answered()))
    :open(_) => verdict
  }
}

// Makes the report for answers that imply no more, as if the client had given them all.
simd fn Rules.judge(self, answers: Answers, put_off: QuestionSet) -> Report {
  // Each form has the verdict that its rule gives, and just the open ones' questions remain.
  claim result.verdicts.size == @forms.size and result.implied.is_empty()
  claim all_follow(result.verdicts, @written, answers)
  claim all_matter(result.remaining, result.verdicts)

  // While any form is open there's a question to ask, which is unanswered and matters to one.
  claim (result.next is not none) == any verdict in result.verdicts { verdict is :open(_) }
  claim if result.next is some(next) { answers.get(next.question) is none }
  claim if result.next is some(next) {
    any verdict in result.verdicts { verdict.waits_on(next.question) }
  }

  // Its counts are right, and no other question comes before it.
  claim if result.next is some(next) {
    ranking.is_best_suggestion(next, put_off, @written, @facts, answers)
  }

  Findings { verdicts, remaining, tally, rows } = @judge_forms(answers)
  outlook = ranking.Outlook {
    circuit: @circuit,
    facts: @facts,
    answers,
    remaining,
    tally,
    rules: @written,
  }

  proof ranking.rows_make_outlook(outlook, rows)
  Report { verdicts, remaining, next: outlook.suggestion(put_off) }
}

// The tally counts the rows, of which each open form has one.
data Findings {
  verdicts: List<Verdict>,
  remaining: QuestionSet,
  tally: Tally,
  rows: ProofOnly<List<Row>>,
}

// This isn't told which questions are put off, so they can't change a verdict or a reason.
inline fn Rules.judge_forms(self, answers: Answers) -> Findings {
  claim result.verdicts.size == @forms.size and all_follow(result.verdicts, @written, answers)
  claim all_matter(result.remaining, result.verdicts)
  claim are_awaited(result.remaining, @written, answers)

  claim ranking.are_rows_for(result.rows, @written, answers)
  claim every word: Word, lane: QuestionId {
    result.tally.value(word, lane) == times_set(result.rows, word, lane)
  }

  words = @circuit.evaluate(answers)
  outputs = @circuit.outputs
  proof delivered_signals_show(
    outputs, @written, @circuit.rules, @circuit.gate_count, words, answers,
  )
  var verdicts = List<Verdict>(), remaining = QuestionSet {}, tally = Tally.new(outputs.size)
  verdicts.reserve_exact(outputs.size)
  spec var rows = List<Row>()
  while verdicts.size < outputs.size {
    invariant every word: Word, lane: QuestionId {
      tally.value(word, lane) == times_set(rows, word, lane)
    }

    decreases outputs.size - verdicts.size

    var batch = Batch.new()
    start = verdicts.size
    for form in start..min(start + batch_size, outputs.size) {
      // The verdicts, the remaining questions and the rows are right for the forms so far.
      invariant are_tallied(verdicts, remaining, rows, @written, answers)
      invariant verdicts.size == form and rows.size <= form
      invariant every word: Word, lane: QuestionId {
        batch.value(word, lane) <= form - start
          and tally.value(word, lane) + batch.value(word, lane) == times_set(rows, word, lane)
      }

      state = state_of(outputs[form], words)
      if state.waiting_on() == 0 {
        proof settled_form_is_tallied(verdicts, remaining, rows, @written, answers, state)
        verdicts.push(settled_verdict(state, answers))
      } else {
        proof open_form_is_tallied(
          verdicts,
          remaining,
          rows,
          @written,
          answers,
          outputs[form],
          words,
        )
        verdicts.push(:open(QuestionSet { bits: state.waiting_on() }))
        remaining.bits |= state.waiting_on()
        row = ranking.row_for(words_of(gate_of(outputs[form]), words))
        batch.add(row)
        spec rows = rows + [row]
      }
    }

    tally.add(batch)
  }

  proof remaining_are_awaited(verdicts, remaining, rows, @written, answers)
  Findings { verdicts, remaining, tally, rows: proof_only(rows) }
}

inline fn settled_verdict(state: State, answers: Answers) -> Verdict {
  reason = answers.only(QuestionSet { bits: state.holds_after_no | state.fails_after_no })
  if state.holds_after_no != 0 { :needed(reason) } else { :not_needed(reason) }
}

// The definitions from here on are only for claims.

spec fn all_follow(verdicts: [Verdict], rules: [Rule], answers: Answers) -> Bool {
  verdicts.size <= rules.size
    and every form, verdict in verdicts { verdict.follows(rules[form], answers) }
}

// Whether this is the verdict that a rule gives. A reason has to give it too, and be some of the
// client's own answers.
spec fn Verdict.follows(self, rule: Rule, answers: Answers) -> Bool {
  match self {
    :needed(reason) =>
      rule.value(answers) == true and rule.value(reason) == true and answers.extends(reason)
    :not_needed(reason) =>
      rule.value(answers) == false and rule.value(reason) == false and answers.extends(reason)
    :open(questions) => rule.value(answers) is none
      and every question: QuestionId { questions.has(question) == rule.waits_on(answers, question) }
  }
}

// The same with facts. The reason has only given answers, and is judged with all that it implies.
spec fn Verdict.is_right(self, rule: Rule, facts: [Fact], given: Answers) -> Bool {
  match self {
    :needed(reason) | :not_needed(reason) => given.extends(reason)
      and rule.value(closure_of(facts, given)) == (self is :needed(_))
      and rule.value(closure_of(facts, reason)) == (self is :needed(_))
    :open(_) => @follows(rule, closure_of(facts, given))
  }
}

// Whether these are just the open forms' questions, and there's one if any form is open.
spec fn all_matter(questions: QuestionSet, verdicts: [Verdict]) -> Bool {
  (questions.bits != 0) == (any verdict in verdicts { verdict is :open(_) })
    and every question: QuestionId {
      questions.has(question) == any verdict in verdicts { verdict.waits_on(question) }
    }
}
