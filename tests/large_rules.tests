// Shapes that random rules never reach.

import interview { Answers, Rules, Suggestion }
import /src/helpers { report_on }

fn with_all_questions(rules: Str) -> Rules {
  Rules.parse(List.filled_by(64, n => "question q{n} \"?\"\n").join("") + rules)
}

fn yes_to_first(count: Size) -> Answers {
  var answers = Answers.new()
  for question in 0..count { answers.set(question, true) }
  answers
}

test "the last of 64 answers decides a condition of 6,400 parts" {
  parts = List.filled_by(6_400, n => "q{n % 64}").join(", ")
  rules = with_all_questions("form f \"F\" when at least {each(6_301, 6_400)} of ({parts})")
  expect report_on(rules, yes_to_first(63)).next
    == Suggestion { question: 63, settles_if_yes: 1, settles_if_no: 1, matters_to: 1 }
  expect report_on(rules, yes_to_first(64)).verdicts == [:needed(yes_to_first(64))]
}

// Written out in full, the last condition would have 2^5000 parts.
test "a named condition is evaluated once, however often it's used" {
  var text = "let c0 = q0 and q63\n"
  for n in 0..5_000 { text.add("let c{n + 1} = not (c{n} or c{n})\n") }
  rules = with_all_questions(text + `form f "F" when c5000`)
  expect report_on(rules, yes_to_first(1)).next
    == Suggestion { question: 63, settles_if_yes: 1, settles_if_no: 1, matters_to: 1 }
  expect report_on(rules, yes_to_first(64)).verdicts[0] is :needed(reason)
    and reason.answered().list() == [0, 63]
}

test "a wide or gives the first of its shortest reasons" {
  parts = "q0 and q1 and q2 or ".repeat(500) + "q5 and q6 or q3 and q4"
  rules = with_all_questions("form f \"F\" when {parts}")
  verdict = report_on(rules, yes_to_first(64)).verdicts[0]
  expect verdict is :needed(reason) and reason.answered().list() == [5, 6]
}

test "an or at the end of a wide or doesn't win a tie with a part before it" {
  parts = "q0 and q1 or ".repeat(each(0, 7, 8, 500)) + "q9 and q9 or (q3 or q4)"
  rules = with_all_questions("form f \"F\" when {parts}")
  verdict = report_on(rules, yes_to_first(64)).verdicts[0]
  expect verdict is :needed(reason) and reason.answered().list() == [9]
}
