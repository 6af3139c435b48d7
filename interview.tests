import ./src/helpers { given, report_on, with_questions }

// Makes a form of each condition, named f0, f1 and so on.
fn rules_for(conditions: [Str]) -> Rules {
  var text = ""
  for form, condition in conditions { text.add("form f{form} \"F\" when {condition}\n") }
  Rules.parse(with_questions(text))
}

test "questions and forms are found by name" {
  rules = rules_for(["a", "b"])
  expect rules.find_question("c") == 2 and rules.find_question("f0") is none
  expect rules.find_form("f1") == 1 and rules.find_form("a") is none
}

test "a half-finished interview settles some forms" {
  rules = rules_for(["a or b", "not a and b", "f0 and c"])
  expect report_on(rules, given("y")).verdicts
    == [:needed(given("y")), :not_needed(given("y")), :open(QuestionSet { bits: 0b100 })]
}

test "a rule that holds either way is open until its question is answered" {
  rules = rules_for(["a or not a"])
  expect report_on(rules, given("?")).verdicts == [:open(QuestionSet { bits: 0b1 })]
  answers = given(each("y", "n"))
  expect report_on(rules, answers).verdicts == [:needed(answers)]
}

fn verdict_for(condition: Str, letters: Str) -> Verdict {
  report_on(rules_for([condition]), given(letters)).verdicts[0]
}

test "a reason takes the shortest way to the verdict" {
  expect verdict_for("a and b or c", "yyy") == :needed(given("??y"))
  expect verdict_for("a and b and c or c and not d", "yyyn") == :needed(given("??yn"))
  expect verdict_for("at least 2 of (a, b, c, d)", "nyyy") == :needed(given("?yy"))
  expect verdict_for("at least 2 of (a, b, c, d)", "nnnn") == :not_needed(given("nnn"))
}

test "only a question's first mention in a list wins a tie for the reason" {
  expect verdict_for("not a or b or a", "yy") == :needed(given("?y"))
}

test "a question in a settled part of an open rule no longer matters" {
  expect report_on(rules_for(["a and b or c"]), given("n")).remaining.list() == [2]
}

fn next_for(conditions: [Str], letters: Str) -> Suggestion? {
  report_on(rules_for(conditions), given(letters)).next
}

test "the suggested question is the one that would settle most" {
  expect next_for(["a and c", "b and c", "c or d", "a and b or c and d"], "")
    == Suggestion { question: 2, settles_if_yes: 1, settles_if_no: 2, matters_to: 4 }
}

test "a tie goes to the surer gain, then to the wider reach, and then to the first declared" {
  expect next_for(["a and b", "a and c", "d"], "")?.question == 3
  expect next_for(["a and b or c and d", "at least 2 of (b, c, d)"], "")?.question == 1
  expect next_for(["d or c"], "")?.question == 2
}

test "one answer can settle many parts of a rule" {
  expect next_for(["at least 4 of (a or d, b or d, c or d, d, a and b)"], "")
    == Suggestion { question: 3, settles_if_yes: 1, settles_if_no: 0, matters_to: 1 }
}

test "nothing is suggested once every form is settled, though questions are left" {
  expect next_for(["a or b", "not a and c"], "y") is none
}
