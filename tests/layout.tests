// Spaces, line endings and a byte order mark change no rule, and misplace no mistake.

import interview { ParseError, Rules }
import random
import /src/helpers { mistake_in, report_on }
import ./model { random_answers, random_firm }
import ./page { Page, Place, laid_out, question_count }
import ./plain_report { packed, plain_verdicts }

test "a file from Windows is read" {
  expect Rules.parse("\u{feff}question a \"A?\"\r\nform f \"F\" when a\r\n").forms.size == 1
}

test "a mistake's offset counts the byte order mark" {
  expect Rules.parse("\u{feff}question a \"éé\" oops") fails ParseError {
    offset: 21,
    column: 17,
    ..,
  }
}

test "layout changes no rule" (seed: u32) {
  var rng = random.new(seed)
  firm = random_firm(edit rng, question_count)
  rules = Rules.parse(laid_out(firm, edit rng).text)
  for _ in 0..8 {
    answers = random_answers(edit rng, question_count)
    expect report_on(rules, packed(answers)).verdicts == plain_verdicts(firm, answers)
  }
}

test "a stray character is reported where it is" (seed: u32) {
  var rng = random.new(seed)
  firm = random_firm(edit rng, question_count)
  Page { text, places, .. } = laid_out(firm, edit rng)
  place = places[rng.below(places.size)]
  expect mistake_in("{text[..place.offset]}§{text[place.offset..]}") is some(mistake)
    and Place { offset: mistake.offset, line: mistake.line, column: mistake.column } == place
}
