// Makes a report from the states of a circuit's outputs.

part of interview

import ./rule { are_awaited }
import ./state {
  Signal, State, signals_show_their_rules, gate_of, is_negation, signal_state, state_at, state_of,
  words_of, words_per_state,
}
import ./tally { Batch, Row, Tally, WordIndex, batch_size, times_set }

// Makes the report for answers that imply no more, as if the client had given them all.
simd fn Rules.judge(self, answers: Answers, put_off: QuestionSet) -> Report {
  // Each form has the verdict that its rule gives, and just the open ones' questions remain.
  claim result.verdicts.size == @forms.size and result.implied.is_empty()
  claim all_follow(result.verdicts, @written, answers)
  claim all_matter(result.remaining, result.verdicts)

  // While any form is open there's a question to ask, which is unanswered and matters to one.
  claim (result.next is not none) == any verdict in result.verdicts { verdict is :open(_) }
  claim if result.next is some(next) { answers.get(next.question) is none }
  claim if result.next is some(next) {
    any verdict in result.verdicts { verdict.waits_on(next.question) }
  }

  // Its counts are right, and no other question comes before it.
  claim if result.next is some(next) {
    ranking.is_best_suggestion(next, put_off, @written, @facts, answers)
  }

  Findings { verdicts, remaining, tally, rows } = @judge_forms(answers)
  outlook = ranking.Outlook {
    circuit: @circuit,
    facts: @facts,
    answers,
    remaining,
    tally,
    rules: @written,
  }

  proof ranking.rows_make_outlook(outlook, rows)
  Report { verdicts, remaining, next: outlook.suggestion(put_off) }
}

// The tally counts the rows, of which each open form has one.
data Findings {
  verdicts: List<Verdict>,
  remaining: QuestionSet,
  tally: Tally,
  rows: ProofOnly<List<Row>>,
}

// This isn't told which questions are put off, so they can't change a verdict or a reason.
inline fn Rules.judge_forms(self, answers: Answers) -> Findings {
  claim result.verdicts.size == @forms.size and all_follow(result.verdicts, @written, answers)
  claim all_matter(result.remaining, result.verdicts)
  claim are_awaited(result.remaining, @written, answers)

  claim ranking.are_rows_for(result.rows, @written, answers)
  claim every word: WordIndex, lane: QuestionId {
    result.tally.value(word, lane) == times_set(result.rows, word, lane)
  }

  words = @circuit.evaluate(answers)
  outputs = @circuit.outputs
  proof signals_show_their_rules(
    outputs, @written, @circuit.rules, @circuit.gate_count, words, answers,
  )
  var verdicts = List<Verdict>(), remaining = QuestionSet {}, tally = Tally.new(outputs.size)
  verdicts.reserve_exact(outputs.size)
  spec var rows = List<Row>()

  // These loops repeat the batching in `Tally.of` for speed. They count each row as it's made,
  // where that would need them stored in a list, which makes bench/season.stet about 7% slower.
  while verdicts.size < outputs.size {
    invariant every word: WordIndex, lane: QuestionId {
      tally.value(word, lane) == times_set(rows, word, lane)
    }

    decreases outputs.size - verdicts.size

    var batch = Batch.new()
    start = verdicts.size
    for form in start..min(start + batch_size, outputs.size) {
      // The verdicts, the remaining questions and the rows are right for the forms so far.
      invariant are_tallied(verdicts, remaining, rows, @written, answers)
      invariant verdicts.size == form and rows.size <= form
      invariant every word: WordIndex, lane: QuestionId {
        batch.value(word, lane) <= form - start
          and tally.value(word, lane) + batch.value(word, lane) == times_set(rows, word, lane)
      }

      state = state_of(outputs[form], words)
      if state.waiting_on() == 0 {
        proof settled_form_is_tallied(verdicts, remaining, rows, @written, answers, state)
        verdicts.push(settled_verdict(state, answers))
      } else {
        proof open_form_is_tallied(
          verdicts,
          remaining,
          rows,
          @written,
          answers,
          outputs[form],
          words,
        )
        verdicts.push(:open(QuestionSet { bits: state.waiting_on() }))
        remaining.bits |= state.waiting_on()
        row = ranking.row_for(words_of(gate_of(outputs[form]), words))
        batch.add(row)
        spec rows = rows + [row]
      }
    }

    tally.add(batch)
  }

  proof remaining_are_awaited(verdicts, remaining, rows, @written, answers)
  Findings { verdicts, remaining, tally, rows: proof_only(rows) }
}

inline fn settled_verdict(state: State, answers: Answers) -> Verdict {
  reason = answers.only(QuestionSet { bits: state.holds_after_no | state.fails_after_no })
  if state.holds_after_no != 0 { :needed(reason) } else { :not_needed(reason) }
}

inline fn with_given_reason(verdict: Verdict, deduced: Deduction) -> Verdict {
  match verdict {
    :needed(reason) => :needed(deduced.reason_for(reason.answered()))
    :not_needed(reason) => :not_needed(deduced.reason_for(reason.answered()))
    :open(_) => verdict
  }
}

// The definitions from here on are only for claims.

spec fn all_follow(verdicts: [Verdict], rules: [Rule], answers: Answers) -> Bool {
  verdicts.size <= rules.size
    and every form, verdict in verdicts { verdict.follows(rules[form], answers) }
}
