// Why a block's words show its gates' rules. The vector code is first tied to one gate's steps.

part of block

// One place of an `Ors`.
spec data Or {
  shortest: u64,
  length: Int,
  failures: u64,
  waiting_on: u64,
  holds_after_yes: u64,
  holds_after_no: u64,
  fails_after_yes: u64,
  fails_after_no: u64,
}

spec fn Ors.at(self, k: Place) -> Or {
  Or {
    shortest: @shortest[k],
    length: @length[k],
    failures: @failures[k],
    waiting_on: @waiting_on[k],
    holds_after_yes: @holds_after_yes[k],
    holds_after_no: @holds_after_no[k],
    fails_after_yes: @fails_after_yes[k],
    fails_after_no: @fails_after_no[k],
  }
}

spec fn Or.of_questions(wants_yes: u64, wants_no: u64, answers: Answers) -> Or {
  holding = agreeing(answers, wants_yes, wants_no)
  open = (wants_yes | wants_no) & ~answers.known
  last = if open == 0 { all_lanes } else if (open & (open -% 1)) == 0 { open } else { 0 }
  Or {
    shortest: holding & (0 -% holding),
    length: if holding != 0 { 1 } else { max_questions + 1 },
    failures: wants_yes | wants_no,
    waiting_on: open,
    holds_after_yes: wants_yes,
    holds_after_no: wants_no,
    fails_after_yes: last & ~(open & wants_yes),
    fails_after_no: last & ~(open & wants_no),
  }
}

spec fn Or.adding(self, operand: State, answers: Answers) -> Or {
  (waiting_on, reason) = (operand.waiting_on(), operand.holds_after_no)
  is_shorter = (reason & answers.known) != 0 and reason.count_ones() < @length
  Or {
    shortest: if is_shorter { reason } else { @shortest },
    length: if is_shorter { reason.count_ones() } else { @length },
    failures: @failures | operand.fails_after_no,
    waiting_on: @waiting_on | waiting_on,
    holds_after_yes: @holds_after_yes | (waiting_on & ~operand.may_fail_after_yes),
    holds_after_no: @holds_after_no | operand.holds_after_no,
    fails_after_yes: if waiting_on != 0 {
      @fails_after_yes & (waiting_on & ~operand.may_hold_after_yes)
    } else {
      @fails_after_yes
    },
    fails_after_no: if waiting_on != 0 {
      @fails_after_no & operand.fails_after_no
    } else {
      @fails_after_no
    },
  }
}

spec fn Or.state(self) -> State {
  if @shortest != 0 { return State { holds_after_no: @shortest } }
  if @waiting_on == 0 { return State { fails_after_no: @failures } }

  State {
    may_hold_after_yes: @waiting_on & (@holds_after_yes | ~@fails_after_yes),
    holds_after_no: @waiting_on & @holds_after_no,
    may_fail_after_yes: @waiting_on & ~@holds_after_yes,
    fails_after_no: @fails_after_no,
  }
}

// One gate, as far as its questions and its first few columns go.
spec fn Block.one_or(self, k: Place, column_count: Int, words: [u64], answers: Answers) -> Or {
  last =
    @columns.get(column_count - 1) else return Or.of_questions(@wants_yes[k], @wants_no[k], answers)
  operand = state_at(words, last.offsets[k]).negated_if(last.negates(k))
  @one_or(k, column_count - 1, words, answers).adding(operand, answers)
}

// Whether its state is proper, and the bits which that leaves out can do no harm later.
spec fn Or.is_tidy(self, answers: Answers) -> Bool {
  if @shortest != 0 { return (@shortest & ~answers.known) == 0 }
  if @length <= max_questions or (@waiting_on & answers.known) != 0 { return false }
  if ((@holds_after_yes | @holds_after_no) & ~answers.known & ~@waiting_on) != 0 { return false }
  if @waiting_on != 0 {
    return ((@fails_after_yes | @fails_after_no) & ~@waiting_on) == 0
  }

  @fails_after_yes == all_lanes
    and @fails_after_no == all_lanes
    and (@failures & ~answers.known) == 0
}

spec fn Or.shows(self, parts: [Rule], answers: Answers) -> Bool {
  opaque
  @is_tidy(answers)
    and @state().shows(any_of(parts), answers)
    and (parts.is_empty() or @state() != State {})
}

// Whether a state is that of the `or` of two others.
spec fn is_either(state: State, one: State, other: State) -> Bool {
  if one.value() == true or other.value() == true {
    return state.value() == true and (state == one or state == other)
  }

  if one.value() == false and other.value() == false {
    return state == State { fails_after_no: one.fails_after_no | other.fails_after_no }
  }

  state.waiting_on() == (one.waiting_on() | other.waiting_on())
    and has_lanes_of_either(state, one, other, true)
    and has_lanes_of_either(state, one, other, false)
}

spec fn has_lanes_of_either(state: State, one: State, other: State, answer: Bool) -> Bool {
  opaque
  state.turns(answer, true) == (one.turns(answer, true) | other.turns(answer, true))
    and state.turns(answer, false) == (failing_lanes(one, answer) & failing_lanes(other, answer))
}

// For a state that's open or has failed.
spec fn failing_lanes(state: State, answer: Bool) -> u64 {
  if state.waiting_on() == 0 { all_lanes } else { state.turns(answer, false) }
}

proof fn adding_joins_lanes(before: Or, operand: State, answers: Answers) {
  spec after = before.adding(operand, answers)

  require before.is_tidy(answers),
    operand.is_proper(answers),
    before.shortest == 0,
    after.shortest == 0,
    after.waiting_on != 0

  claim has_lanes_of_either(after.state(), before.state(), operand, true)
  claim has_lanes_of_either(after.state(), before.state(), operand, false)

  adding_keeps_tidy(before, operand, answers)
  lanes_of_tidy(before, answers)
  lanes_of_tidy(after, answers)
  prove (operand.holds_after_no & ~operand.waiting_on()) == 0
  prove operand.waiting_on() == 0 or operand.turns(false, false) == operand.fails_after_no
  prove (after.waiting_on & after.holds_after_yes)
    == ((before.waiting_on & before.holds_after_yes) | operand.turns(true, true))
  prove (after.waiting_on & after.holds_after_no)
    == ((before.waiting_on & before.holds_after_no) | operand.turns(false, true))
}

proof fn lanes_of_tidy(words: Or, answers: Answers) {
  spec state = words.state()

  require words.is_tidy(answers), words.shortest == 0

  claim state.turns(true, true) == (words.waiting_on & words.holds_after_yes)
  claim state.turns(false, true) == (words.waiting_on & words.holds_after_no)
  claim failing_lanes(state, true)
    == (words.fails_after_yes & ~(words.waiting_on & words.holds_after_yes))
  claim failing_lanes(state, false) == words.fails_after_no

  tidy_gives_proper(words, answers)
}

proof fn tidy_gives_proper(words: Or, answers: Answers) {
  require words.is_tidy(answers)
  claim words.state().waiting_on() == if words.shortest == 0 { words.waiting_on } else { 0 }
  claim words.state().is_proper(answers)
}

proof fn adding_keeps_tidy(before: Or, operand: State, answers: Answers) {
  require before.is_tidy(answers), operand.is_proper(answers)
  claim before.adding(operand, answers).is_tidy(answers) by bits
}

proof fn adding_gives_either(before: Or, operand: State, after: Or, answers: Answers) {
  require before.is_tidy(answers),
    operand.is_proper(answers),
    after == before.adding(operand, answers)
  claim after.is_tidy(answers) and after.state().is_proper(answers)
  claim is_either(after.state(), before.state(), operand)

  adding_keeps_tidy(before, operand, answers)
  tidy_gives_proper(before, answers)
  tidy_gives_proper(after, answers)
  prove ((operand.holds_after_no & answers.known) != 0) == (operand.value() == true)

  // Only an `or` that's still open has lanes, so neither side holds, and one is still waiting.
  if before.shortest == 0 and operand.value() != true and after.waiting_on != 0 {
    adding_joins_lanes(before, operand, answers)
  }
}

proof fn or_with_one_more(parts: [Rule], next: Rule, answers: Answers) {
  spec (one, other) = (any_of(parts).value(answers), next.value(answers))
  spec whole = any_of(parts + [next]).value(answers)

  claim (whole == true) == (one == true or other == true)
  claim (whole == false) == (one == false and other == false)
}

proof fn either_explains_or(
  state: State,
  one: State,
  other: State,
  parts: [Rule],
  next: Rule,
  answers: Answers,
) {
  require one.explains(any_of(parts), answers),
    other.explains(next, answers),
    is_either(state, one, other)
  claim state.explains(any_of(parts + [next]), answers)

  reason = state.holds_after_no | state.fails_after_no
  or_with_one_more(parts, next, answers.only(QuestionSet { bits: reason }))
  if one.value() == false and other.value() == false {
    longer_reason_settles_too(any_of(parts), answers, one.fails_after_no, reason, false)
    longer_reason_settles_too(next, answers, other.fails_after_no, reason, false)
  }
}

proof fn lane_of_either(
  state: State,
  one: State,
  other: State,
  question: QuestionId,
  answer: Bool,
) {
  require is_either(state, one, other), state.waiting_on() != 0
  claim one.value() != true and other.value() != true
  claim has_bit(state.turns(answer, true), question)
    == (has_bit(one.turns(answer, true), question) or has_bit(other.turns(answer, true), question))
  claim has_bit(state.turns(answer, false), question)
    == ((one.value() == false or has_bit(one.turns(answer, false), question))
      and (other.value() == false or has_bit(other.turns(answer, false), question)))

  prove has_lanes_of_either(state, one, other, answer)
}

proof fn either_foresees_or(
  state: State,
  one: State,
  other: State,
  parts: [Rule],
  next: Rule,
  answers: Answers,
  question: QuestionId,
  answer: Bool,
  holds: Bool,
) {
  require one.shows(any_of(parts), answers), other.shows(next, answers)
  require is_either(state, one, other), state.waiting_on() != 0
  claim state.foresees_one(any_of(parts + [next]), answers, question, answer, holds)

  if answers.get(question) is not none { return }
  value_after_answer(one, any_of(parts), answers, question, answer, holds)
  value_after_answer(other, next, answers, question, answer, holds)
  or_with_one_more(parts, next, answers.supposing(question, answer))
  lane_of_either(state, one, other, question, answer)
}

proof fn either_shows_or(
  state: State,
  one: State,
  other: State,
  parts: [Rule],
  next: Rule,
  answers: Answers,
) {
  spec whole = any_of(parts + [next])

  require one.shows(any_of(parts), answers), other.is_nonblank_and_shows(next, answers)
  require is_either(state, one, other), state.is_proper(answers)

  claim state.shows(whole, answers) and state != State {}

  or_with_one_more(parts, next, answers)
  prove other.shows(next, answers) and state != State {}
  prove state.value() == whole.value(answers)
  either_explains_or(state, one, other, parts, next, answers)
  if state.waiting_on() != 0 {
    prove every question: QuestionId, answer: Bool, holds: Bool {
      state.foresees_one(whole, answers, question, answer, holds)
    } by {
      either_foresees_or(state, one, other, parts, next, answers, question, answer, holds)
    }
  }

  prove every question: QuestionId {
    has_bit(state.waiting_on(), question) == whole.waits_on(answers, question)
  } by {
    counts_fit(parts, answers, question)
  }
}

proof fn adding_shows_more(
  before: Or,
  operand: State,
  parts: [Rule],
  next: Rule,
  answers: Answers,
) {
  require before.shows(parts, answers), operand.is_nonblank_and_shows(next, answers)
  claim before.adding(operand, answers).shows(parts + [next], answers)

  adding_gives_either(before, operand, before.adding(operand, answers), answers)
  either_shows_or(
    before.adding(operand, answers).state(),
    before.state(),
    operand,
    parts,
    next,
    answers,
  )
}

proof fn or_of_literals(wants_yes: u64, wants_no: u64, answers: Answers) {
  spec value = any_of(literals(wants_yes, wants_no)).value(answers)
  spec holding = agreeing(answers, wants_yes, wants_no)
  spec open = (wants_yes | wants_no) & ~answers.known

  require (wants_yes & wants_no) == 0

  claim (value == true) == (holding != 0) and (value == false) == (holding == 0 and open == 0)

  bits_count_literals(wants_yes, wants_no, answers)
  questions_split_three_ways(wants_yes, wants_no, answers)
  no_ones_is_zero(holding)
  no_ones_is_zero(open)
}

proof fn words_of_questions(wants_yes: u64, wants_no: u64, answers: Answers) {
  spec own = Or.of_questions(wants_yes, wants_no, answers)
  spec holding = agreeing(answers, wants_yes, wants_no)
  spec open = (wants_yes | wants_no) & ~answers.known

  claim own.is_tidy(answers) by bits
  claim own.state().is_proper(answers) by bits
  claim (own.shortest == 0) == (holding == 0) and (own.shortest & ~holding) == 0 by bits
  claim own.state().waiting_on() == if holding == 0 { open } else { 0 } by bits
}

proof fn questions_explain_literals(wants_yes: u64, wants_no: u64, answers: Answers) {
  spec own = Or.of_questions(wants_yes, wants_no, answers)

  require (wants_yes & wants_no) == 0

  claim own.state().explains(any_of(literals(wants_yes, wants_no)), answers)

  words_of_questions(wants_yes, wants_no, answers)
  if own.shortest != 0 {
    reason = answers.only(QuestionSet { bits: own.shortest })
    or_of_literals(wants_yes, wants_no, reason)
  } else if own.waiting_on == 0 {
    reason = answers.only(QuestionSet { bits: own.failures })
    or_of_literals(wants_yes, wants_no, reason)
  }
}

proof fn lanes_of_questions(
  wants_yes: u64,
  wants_no: u64,
  answers: Answers,
  question: QuestionId,
  answer: Bool,
  later: Answers,
) {
  spec state = Or.of_questions(wants_yes, wants_no, answers).state()
  spec holding = agreeing(later, wants_yes, wants_no)
  spec open = (wants_yes | wants_no) & ~later.known

  require (wants_yes & wants_no) == 0, state.waiting_on() != 0, not has_bit(answers.known, question)
  require later.known == (answers.known | bit(question))
  require later.yes
    == if answer { answers.yes | bit(question) } else { answers.yes & ~bit(question) }

  claim has_bit(state.turns(answer, true), question) == (holding != 0)
  claim has_bit(state.turns(answer, false), question) == (holding == 0 and open == 0)

  words_of_questions(wants_yes, wants_no, answers)
  lanes_of_tidy(Or.of_questions(wants_yes, wants_no, answers), answers)
  was_open = (wants_yes | wants_no) & ~answers.known
  only_bit_leaves_none(was_open, question)
  prove open == (was_open & ~bit(question))
  prove (holding != 0) == has_bit(if answer { wants_yes } else { wants_no }, question)
}

proof fn only_bit_leaves_none(bits: u64, question: QuestionId) {
  require bits != 0
  claim ((bits & ~bit(question)) == 0)
    == (has_bit(bits, question) and (bits & (bits -% 1)) == 0) by bits
}

proof fn questions_show_literals(wants_yes: u64, wants_no: u64, answers: Answers) {
  require (wants_yes & wants_no) == 0
  claim Or.of_questions(wants_yes, wants_no, answers).shows(literals(wants_yes, wants_no), answers)

  (state, rule) =
    (Or.of_questions(wants_yes, wants_no, answers).state(), any_of(literals(wants_yes, wants_no)))
  words_of_questions(wants_yes, wants_no, answers)
  or_of_literals(wants_yes, wants_no, answers)
  prove state.value() == rule.value(answers)
  bits_count_literals(wants_yes, wants_no, answers)
  prove state.waits_like(rule, answers)
  questions_explain_literals(wants_yes, wants_no, answers)
  if state.waiting_on() != 0 {
    prove every question: QuestionId, answer: Bool, holds: Bool {
      state.foresees_one(rule, answers, question, answer, holds)
    } by {
      lanes_of_questions(
        wants_yes,
        wants_no,
        answers,
        question,
        answer,
        answers.supposing(question, answer),
      )
      or_of_literals(wants_yes, wants_no, answers.supposing(question, answer))
    }
  }
}

proof fn first_columns_show(block: Block, k: Place, count: Int, words: [u64], answers: Answers) {
  spec gate = block.gates[k]

  require block.has_its_gates(), k < block.gates.size, 0 <= count <= block.columns.size
  require signals_show(gate.inputs, gate.input_rules, words, answers)
  require state_at(words, words_per_state * padding_gate) == State {}

  claim block.one_or(k, count, words, answers).shows(
    literals(gate.wants_yes, gate.wants_no) + gate.input_rules[..min(count, gate.inputs.size)],
    answers,
  )

  packed = literals(gate.wants_yes, gate.wants_no)
  if count == 0 {
    questions_show_literals(gate.wants_yes, gate.wants_no, answers)
    return
  }

  first_columns_show(block, k, count - 1, words, answers)
  before = block.one_or(k, count - 1, words, answers)
  if count <= gate.inputs.size {
    (operand, next) = (signal_state(gate.inputs[count - 1], words), gate.input_rules[count - 1])
    adding_shows_more(before, operand, packed + gate.input_rules[..count - 1], next, answers)
  } else {
    prove block.one_or(k, count, words, answers) == before
  }
}

proof fn or_shows_its_gate(block: Block, k: Place, words: [u64], answers: Answers) {
  spec gate = block.gates[k]

  require block.has_its_gates(), k < block.gates.size
  require signals_show(gate.inputs, gate.input_rules, words, answers)
  require state_at(words, words_per_state * padding_gate) == State {}

  claim block.one_or(k, block.columns.size, words, answers)
    .state()
    .is_nonblank_and_shows(gate.rule(), answers)

  first_columns_show(block, k, block.columns.size, words, answers)
  bits_count_literals(gate.wants_yes, gate.wants_no, answers)
}
