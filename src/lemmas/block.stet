// Why a block's words show its gates' values, and why more answers never unsettle those.

part of block

proof fn operand_shows(column: Column, k: Place, words: [u64], earlier: [Truth], answers: Answers) {
  require all_show(words, earlier, answers), column.offsets[k] < words.size
  claim state_at(words, column.offsets[k])
    .negated_if(column.negates(k))
    .shows(column.truth(k, earlier), answers)

  gate = column.offsets[k] / words_per_state
  prove state_at(words, words_per_state * gate).shows(earlier[gate], answers)
}

proof fn adding_shows_either(
  before: Ors,
  after: Ors,
  k: Place,
  operand: State,
  so_far: Truth,
  next: Truth,
  answers: Answers,
) {
  require after.has_joined(k, before, operand)
  require after.has_compared(k, before, operand.holds_after_no, answers)
  require before.shows(k, so_far, answers), operand.shows(next, answers)
  claim after.shows(k, either(so_far, next), answers)

  words_tell_truth(operand, next, answers)
  if so_far != :yes {
    prove (before.waiting_on[k] & answers.known) == 0
    prove (after.waiting_on[k] & answers.known) == 0
  }

  // The lanes are intersected, so either open side keeps the answered ones out.
  if so_far == :open { prove (after.fails_after_no[k] & answers.known) == 0 }
  if next == :open { prove (after.fails_after_no[k] & answers.known) == 0 }
}

proof fn appended_states_show(
  before: [u64],
  after: [u64],
  states: [Words; words_per_state],
  earlier: [Truth],
  added: [Truth],
  answers: Answers,
) {
  require all_show(before, earlier, answers), transpose.has_appended(after, before, states)
  require added.size == width, every k: Place { state_in(states, k).shows(added[k], answers) }
  claim all_show(after, earlier + added, answers)
}

pub proof fn block_stays(
  block: Block,
  earlier: Answers,
  later: Answers,
  before: [Truth],
  after: [Truth],
) {
  require later.extends(earlier), keeps_settled(before, after)
  claim keeps_settled(block.truths(earlier, before), block.truths(later, after))

  count = block.columns.size
  prove every k: Place {
    stays(block.truth(k, count, earlier, before), block.truth(k, count, later, after))
  } by {
    one_or_stays(block, k, count, earlier, later, before, after)
  }
}

proof fn one_or_stays(
  block: Block,
  k: Place,
  count: Int,
  earlier: Answers,
  later: Answers,
  before: [Truth],
  after: [Truth],
) {
  require later.extends(earlier), keeps_settled(before, after)
  claim stays(block.truth(k, count, earlier, before), block.truth(k, count, later, after))

  extending_keeps_bits(earlier, later)
  if count > 0 {
    one_or_stays(block, k, count - 1, earlier, later, before, after)
  }
}
