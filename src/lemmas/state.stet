// Why a signal's state shows the rule that the signal stands for.

part of state

pub proof fn delivered_signals_show(
  signals: [Signal],
  meant: [Rule],
  rules: [Rule],
  count: Int,
  words: [u64],
  answers: Answers,
) {
  require all_show(words, count, rules, answers), deliver(signals, meant, rules, count)
  claim signals_show(signals, meant, words, answers)

  prove every at, signal in signals {
    signal_state(signal, words).stands_for(meant[at], answers)
  } by {
    (gate, is_negated) = (gate_of(signal), is_negation(signal))
    swapping_halves_negates(state_at(words, words_per_state * gate), rules[gate], answers)
    wording_makes_no_difference(
      signal_state(signal, words),
      rules[gate].negated_if(is_negated),
      meant[at],
      answers,
    )
  }
}

proof fn swapping_halves_negates(state: State, rule: Rule, answers: Answers) {
  require state.stands_for(rule, answers)
  claim state.negated_if(true).stands_for(:negation(rule), answers)
}

proof fn wording_makes_no_difference(state: State, one: Rule, other: Rule, answers: Answers) {
  require state.stands_for(one, answers), one.means(other)
  claim state.stands_for(other, answers)
}
