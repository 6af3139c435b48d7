// Why adding one place at a time adds the numbers.

part of tally

proof fn one_more_place(
  one: [Row],
  other: [Row],
  before: [Row],
  after: [Row],
  place: Size,
  carried: Row,
  carry: Row,
) {
  require place < before.size <= 64,
    after.size == before.size,
    is_added(before, one, other, place, carried)
  require after == before.with_item_at(place, after[place])
  require every word: WordIndex, lane: QuestionId {
    digit_in(after[place], word, lane) + 2 * digit_in(carry, word, lane)
      == digit_in(before[place], word, lane)
        + digit_in(row_at(other, place), word, lane)
        + digit_in(carried, word, lane)
  }

  claim is_added(after, one, other, place + 1, carry)

  prove every fewer: Size, word: WordIndex, lane: QuestionId {
    if fewer <= place {
      number(after, fewer, word, lane) == number(before, fewer, word, lane)
    }
  } by {
    same_low_digits(before, after, fewer, word, lane)
  }
}

proof fn same_low_digits(one: [Row], other: [Row], places: Int, word: WordIndex, lane: QuestionId) {
  require every place in 0..places { row_at(one, place) == row_at(other, place) }
  claim number(one, places, word, lane) == number(other, places, word, lane)
}

proof fn small_number_needs_few_places(
  digits: [Row],
  places: Size,
  word: WordIndex,
  lane: QuestionId,
) {
  spec whole = number(digits, digits.size, word, lane)

  claim if whole < 1 << places { number(digits, places, word, lane) == whole }

  if places <= digits.size {
    high_digits_are_zero(digits, places, digits.size, word, lane)
  }
}

proof fn high_digits_are_zero(
  digits: [Row],
  few: Size,
  many: Int,
  word: WordIndex,
  lane: QuestionId,
) {
  require few <= many
  claim number(digits, many, word, lane) >= 1 << few
    or number(digits, many, word, lane) == number(digits, few, word, lane)

  if few < many { high_digits_are_zero(digits, few, many - 1, word, lane) }
}
