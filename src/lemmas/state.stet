// Why a signal's state shows the rule that the signal means.

part of state

pub proof fn signals_show_their_rules(
  signals: [Signal],
  meant: [Rule],
  rules: [Rule],
  count: Int,
  words: [u64],
  answers: Answers,
) {
  require all_show(words, count, rules, answers),
    earlier_nonpadding_signals_mean(signals, meant, rules, count)
  claim signals_show(signals, meant, words, answers)

  prove every at, signal in signals {
    signal_state(signal, words).is_nonblank_and_shows(meant[at], answers)
  } by {
    (gate, is_negated) = (gate_of(signal), is_negation(signal))
    swapping_halves_negates(state_at(words, words_per_state * gate), rules[gate], answers)
    wording_makes_no_difference(
      signal_state(signal, words),
      rules[gate].negated_if(is_negated),
      meant[at],
      answers,
    )
  }
}

proof fn swapping_halves_negates(state: State, rule: Rule, answers: Answers) {
  require state.is_nonblank_and_shows(rule, answers)
  claim state.negated_if(true).is_nonblank_and_shows(:negation(rule), answers)

  if state.waiting_on() != 0 {
    prove every question: QuestionId, answer: Bool, holds: Bool {
      state.negated_if(true).foresees_one(:negation(rule), answers, question, answer, holds)
    } by {
      prove state.foresees_one(rule, answers, question, answer, not holds)
    }
  }
}

proof fn wording_makes_no_difference(state: State, one: Rule, other: Rule, answers: Answers) {
  require state.is_nonblank_and_shows(one, answers), one.means(other)
  claim state.is_nonblank_and_shows(other, answers)

  if state.waiting_on() != 0 {
    prove every question: QuestionId, answer: Bool, holds: Bool {
      state.foresees_one(other, answers, question, answer, holds)
    } by {
      prove state.foresees_one(one, answers, question, answer, holds)
    }
  }
}

// What a state says of the next answer, whether it's open or settled.
pub proof fn value_after_answer(
  state: State,
  rule: Rule,
  answers: Answers,
  question: QuestionId,
  answer: Bool,
  holds: Bool,
) {
  spec turns = has_bit(state.turns(answer, holds), question)

  require state.shows(rule, answers), answers.get(question) is none

  claim (rule.value(answers.supposing(question, answer)) == holds)
    == (turns or state.value() == holds)
  claim if turns { state.value() is none }

  settled_rule_stays(rule, answers, answers.supposing(question, answer))
  if state.waiting_on() != 0 {
    prove state.foresees_one(rule, answers, question, answer, holds)
  }
}
