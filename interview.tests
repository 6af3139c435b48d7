import ./src/helpers { given, with_questions }

// Makes a form of each condition, named f0, f1 and so on.
fn rules_for(conditions: [Str]) -> Rules {
  var text = ""
  for form, condition in conditions { text.add("form f{form} \"F\" when {condition}\n") }
  Rules.parse(with_questions(text))
}

test "questions and forms are found by name" {
  rules = rules_for(["a", "b"])
  expect rules.find_question("c") == 2 and rules.find_question("f0") is none
  expect rules.find_form("f1") == 1 and rules.find_form("a") is none
}

test "a half-finished interview settles some forms" {
  rules = rules_for(["a or b", "not a and b", "f0 and c"])
  expect rules.assess(given("y")).verdicts == [:needed, :not_needed, :open]
}

test "a rule that holds either way is open until its question is answered" {
  rules = rules_for(["a or not a"])
  expect rules.assess(given("?")).verdicts == [:open]
  expect rules.assess(given(each("y", "n"))).verdicts == [:needed]
}

expect Rules.parse("").assess(given("yn")) == Report { verdicts: [] }
