// Why packing, merging and splitting a gate's operands don't change what it means.

part of builder

// Whether two lists of parts differ only in their order and their wording.
spec fn count_the_same(one: [Rule], other: [Rule]) -> Bool {
  opaque
  one.size == other.size and every answers: Answers, question: QuestionId {
    counts(one, answers, question) == counts(other, answers, question)
  }
}

// Whether a gate that needs so many parts could have either list, among any others.
spec fn are_alike(needed: Size, one: [Rule], other: [Rule]) -> Bool {
  opaque
  min(one.size, needed) == min(other.size, needed)
    and every answers: Answers, question: QuestionId {
      counts(one, answers, question).up_to(needed) == counts(other, answers, question).up_to(needed)
    }
}

spec data Counts { holding: Int, possible: Int, waiting: Int }

spec fn counts(parts: [Rule], answers: Answers, question: QuestionId) -> Counts {
  claim 0 <= result.holding and 0 <= result.waiting <= result.possible - result.holding by {
    counts_fit(parts, answers, question)
  }

  Counts {
    holding: count_settled(parts, answers, true),
    possible: parts.size - count_settled(parts, answers, false),
    waiting: count_waiting(parts, answers, question),
  }
}

// Leaves out what makes no difference to a gate.
spec fn Counts.up_to(self, needed: Size) -> Counts {
  Counts {
    holding: min(@holding, needed),
    possible: min(@possible, needed),
    waiting: if @holding < needed { min(@waiting, 1) } else { 0 },
  }
}

spec fn Counts.plus(self, other: Counts) -> Counts {
  Counts {
    holding: @holding + other.holding,
    possible: @possible + other.possible,
    waiting: @waiting + other.waiting,
  }
}

proof fn counts_add(one: [Rule], other: [Rule], answers: Answers, question: QuestionId) {
  about counts(one + other, answers, question)
  claim counts(one + other, answers, question)
    == counts(one, answers, question).plus(counts(other, answers, question))
}

proof fn alike_itself(needed: Size, parts: [Rule]) { claim are_alike(needed, parts, parts) }

proof fn same_counts_are_alike(needed: Size, one: [Rule], other: [Rule]) {
  require count_the_same(one, other)
  claim are_alike(needed, one, other)
}

proof fn alike_carries_over(needed: Size, first: [Rule], second: [Rule], third: [Rule]) {
  require are_alike(needed, first, second), are_alike(needed, second, third)
  claim are_alike(needed, first, third)
}

proof fn alike_joins(
  needed: Size,
  start: [Rule],
  end: [Rule],
  other_start: [Rule],
  other_end: [Rule],
) {
  require are_alike(needed, start, other_start), are_alike(needed, end, other_end)
  claim are_alike(needed, start + end, other_start + other_end)
}

proof fn alike_with_one_more(
  needed: Size,
  before: [Rule],
  after: [Rule],
  written: [Rule],
  next: Rule,
) {
  require are_alike(needed, before, written), are_alike(needed, after, before + [next])
  claim are_alike(needed, after, written + [next])

  alike_joins(needed, before, [next], written, [next])
  alike_carries_over(needed, after, before + [next], written + [next])
}

proof fn alike_after_same_start(needed: Size, start: [Rule], one: [Rule], other: [Rule]) {
  require are_alike(needed, one, other)
  claim are_alike(needed, start + one, start + other)

  alike_joins(needed, start, one, start, other)
}

proof fn alike_means_same(needed: Size, one: [Rule], other: [Rule]) {
  spec (built, written) = (Rule.at_least(needed, one), Rule.at_least(needed, other))

  require are_alike(needed, one, other)

  claim built.means(written) and (needed <= one.size) == (needed <= other.size)

  prove every answers: Answers { built.value(answers) == written.value(answers) }
}

// An `or` inside an `or` may as well be its parts.
proof fn or_is_like_its_parts(parts: [Rule], whole: Rule) {
  require any_of(parts).means(whole), not parts.is_empty()
  claim are_alike(1, parts, [whole]) and are_alike(1, [whole], parts)

  prove every answers: Answers, question: QuestionId {
    counts(parts, answers, question).up_to(1) == counts([whole], answers, question).up_to(1)
  }
}

proof fn no_literals() { claim literals(0, 0) == [] and count_the_same([], []) }

proof fn literals_join(yes: u64, no: u64, more_yes: u64, more_no: u64) {
  spec joined = literals(yes | more_yes, no | more_no)

  require (yes & no) == 0, (more_yes & more_no) == 0, ((yes | no) & (more_yes | more_no)) == 0

  claim count_the_same(joined, literals(yes, no) + literals(more_yes, more_no))

  literals_add(yes, no, more_yes, more_no, Answers.new(), 0)
  prove every answers: Answers, question: QuestionId {
    counts(joined, answers, question)
      == counts(literals(yes, no) + literals(more_yes, more_no), answers, question)
  } by {
    literals_add(yes, no, more_yes, more_no, answers, question)
  }
}

proof fn literals_add(
  yes: u64,
  no: u64,
  more_yes: u64,
  more_no: u64,
  answers: Answers,
  question: QuestionId,
) {
  spec (one, other) = (literals(yes, no), literals(more_yes, more_no))
  spec joined = literals(yes | more_yes, no | more_no)

  require (yes & no) == 0, (more_yes & more_no) == 0, ((yes | no) & (more_yes | more_no)) == 0

  claim joined.size == one.size + other.size
  claim counts(joined, answers, question)
    == counts(one, answers, question).plus(counts(other, answers, question))

  bits_count_literals(yes, no, answers)
  bits_count_literals(more_yes, more_no, answers)
  bits_count_literals(yes | more_yes, no | more_no, answers)
  ones_add_up(yes | no, more_yes | more_no, (yes | more_yes) | (no | more_no))
  ones_add_up(
    agreeing(answers, yes, no),
    agreeing(answers, more_yes, more_no),
    agreeing(answers, yes | more_yes, no | more_no),
  )
  ones_add_up(
    agreeing(answers, no, yes),
    agreeing(answers, more_no, more_yes),
    agreeing(answers, no | more_no, yes | more_yes),
  )
}

proof fn packing_counts_the_same(
  yes: u64,
  no: u64,
  question: QuestionId,
  is_negated: Bool,
  rest: [Rule],
  done: [Rule],
  next: Rule,
) {
  spec packed = if is_negated {
    literals(yes, no | bit(question))
  } else {
    literals(yes | bit(question), no)
  }

  require (yes & no) == 0, ((yes | no) & bit(question)) == 0
  require count_the_same(literals(yes, no) + rest, done)
  require Rule.question(question).negated_if(is_negated).means(next)

  claim count_the_same(packed + rest, done + [next])

  one_bit_is_one_literal(question)
  if is_negated {
    literals_join(yes, no, 0, bit(question))
  } else {
    literals_join(yes, no, bit(question), 0)
  }

  moving_counts_the_same(
    packed,
    literals(yes, no),
    [Rule.question(question).negated_if(is_negated)],
    rest,
    done,
    [next],
  )
}

proof fn moving_counts_the_same(
  packed: [Rule],
  start: [Rule],
  moved: [Rule],
  rest: [Rule],
  done: [Rule],
  next: [Rule],
) {
  require count_the_same(packed, start + moved),
    count_the_same(start + rest, done),
    count_the_same(moved, next)
  claim count_the_same(packed + rest, done + next)
}

proof fn listing_counts_the_same(packed: [Rule], rest: [Rule], done: [Rule], next: Rule) {
  require count_the_same(packed + rest, done)
  claim count_the_same(packed + (rest + [next]), done + [next])
}

proof fn merging_is_alike(outer: Parts, inner: Gate, written: Rule) {
  spec packed = literals(outer.wants_yes | inner.wants_yes, outer.wants_no | inner.wants_no)
  spec merged = packed + (outer.input_rules + inner.input_rules)

  require (outer.wants_yes & outer.wants_no) == 0, (outer.questions() & inner.questions()) == 0
  require inner.needed == 1,
    inner.rule().means(written),
    inner.input_rules.size == inner.inputs.size

  claim are_alike(1, merged, outer.rules() + [written])

  (outer_own, inner_own) =
    (literals(outer.wants_yes, outer.wants_no), literals(inner.wants_yes, inner.wants_no))
  inner_parts = inner_own + inner.input_rules
  literals_join(outer.wants_yes, outer.wants_no, inner.wants_yes, inner.wants_no)
  regrouping_counts_the_same(packed, outer_own, inner_own, outer.input_rules, inner.input_rules)
  same_counts_are_alike(1, merged, outer.rules() + inner_parts)
  bits_count_literals(inner.wants_yes, inner.wants_no, Answers.new())
  or_is_like_its_parts(inner_parts, written)
  alike_after_same_start(1, outer.rules(), inner_parts, [written])
}

proof fn regrouping_counts_the_same(
  packed: [Rule],
  one: [Rule],
  other: [Rule],
  one_rest: [Rule],
  other_rest: [Rule],
) {
  require count_the_same(packed, one + other)
  claim count_the_same(packed + (one_rest + other_rest), (one + one_rest) + (other + other_rest))
}

proof fn splitting_is_alike(done: [Rule], wide: [Rule], start: Int, end: Int) {
  spec next = any_of(wide[start..end])

  require 0 <= start < end <= wide.size, are_alike(1, done, wide[..start])

  claim are_alike(1, done + [next], wide[..end])

  alike_joins(1, done, [next], wide[..start], wide[start..end])
}

proof fn question_alone(question: QuestionId) {
  claim any_of(literals(bit(question), 0)).means(:question(question))

  one_bit_is_one_literal(question)
}

proof fn flipping_negates(source: Rule, is_negated: Bool, written: Rule) {
  claim if source.negated_if(is_negated).means(written) {
    source.negated_if(not is_negated).means(:negation(written))
  }
}

proof fn same_under_negation(gate: Rule, source: Rule, is_negated: Bool, written: Rule) {
  require gate.means(source), source.negated_if(is_negated).means(written)
  claim gate.negated_if(is_negated).means(written)
}

// De Morgan's law.
proof fn all_is_none_failing(parts: [Rule], negations: [Rule]) {
  require negations.size == parts.size, every at, part in parts { negations[at] == :negation(part) }
  claim Rule.negation(any_of(negations)).means(:at_least(parts.size, parts))

  prove every answers: Answers, holds: Bool {
    count_settled(negations, answers, holds) == count_settled(parts, answers, not holds)
  }

  prove every answers: Answers, question: QuestionId {
    count_waiting(negations, answers, question) == count_waiting(parts, answers, question)
  }
}

proof fn later_bits_are_apart(low: u64, high: u64) {
  claim if high.trailing_zeros() >= low.bit_width() { (low & high) == 0 } by bits
}
