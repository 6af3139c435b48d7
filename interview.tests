import ./src/helpers { given, with_questions }

// Makes a form of each condition, named f0, f1 and so on.
fn rules_for(conditions: [Str]) -> Rules {
  var text = ""
  for form, condition in conditions { text.add("form f{form} \"F\" when {condition}\n") }
  Rules.parse(with_questions(text))
}

test "questions and forms are found by name" {
  rules = rules_for(["a", "b"])
  expect rules.find_question("c") == 2 and rules.find_question("f0") is none
  expect rules.find_form("f1") == 1 and rules.find_form("a") is none
}

test "a half-finished interview settles some forms" {
  rules = rules_for(["a or b", "not a and b", "f0 and c"])
  expect rules.assess(given("y")).verdicts
    == [:needed(given("y")), :not_needed(given("y")), :open(QuestionSet { bits: 0b100 })]
}

test "a rule that holds either way is open until its question is answered" {
  rules = rules_for(["a or not a"])
  expect rules.assess(given("?")).verdicts == [:open(QuestionSet { bits: 0b1 })]
  answers = given(each("y", "n"))
  expect rules.assess(answers).verdicts == [:needed(answers)]
}

fn verdict_for(condition: Str, letters: Str) -> Verdict {
  rules_for([condition]).assess(given(letters)).verdicts[0]
}

test "a reason takes the shortest way to the verdict" {
  expect verdict_for("a and b or c", "yyy") == :needed(given("??y"))
  expect verdict_for("a and b and c or c and not d", "yyyn") == :needed(given("??yn"))
  expect verdict_for("at least 2 of (a, b, c, d)", "nyyy") == :needed(given("?yy"))
  expect verdict_for("at least 2 of (a, b, c, d)", "nnnn") == :not_needed(given("nnn"))
}

test "a question in a settled part of an open rule no longer matters" {
  expect rules_for(["a and b or c"]).assess(given("n")).remaining.list() == [2]
}

expect Rules.parse("").assess(given("yn")) == Report { verdicts: [], remaining: QuestionSet {} }
