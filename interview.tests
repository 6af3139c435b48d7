import ./src/helpers { given, next_for, report_on, with_questions }

// Makes a form of each condition, named f0, f1 and so on.
fn forms_when(conditions: [Str]) -> Text {
  var text = ""
  for form, condition in conditions { text.add("form f{form} \"F\" when {condition}\n") }
  with_questions(text)
}

fn rules_for(conditions: [Str]) -> Rules { Rules.parse(forms_when(conditions)) }

test "questions and forms are found by name" {
  rules = rules_for(["a", "b"])
  expect rules.find_question("c") == 2 and rules.find_question("f0") is none
  expect rules.find_form("f1") == 1 and rules.find_form("a") is none
}

test "a half-finished interview settles some forms" {
  rules = rules_for(["a or b", "not a and b", "f0 and c"])
  expect report_on(rules, given("y")).verdicts
    == [:needed(given("y")), :not_needed(given("y")), :open(QuestionSet { bits: 0b100 })]
}

test "a rule that holds either way is open until its question is answered" {
  rules = rules_for(["a or not a"])
  expect report_on(rules, given("?")).verdicts == [:open(QuestionSet { bits: 0b1 })]
  answers = given(each("y", "n"))
  expect report_on(rules, answers).verdicts == [:needed(answers)]
}

fn verdict_for(condition: Str, letters: Str) -> Verdict {
  report_on(rules_for([condition]), given(letters)).verdicts[0]
}

test "a reason takes the shortest way to the verdict" {
  expect verdict_for("a and b or c", "yyy") == :needed(given("??y"))
  expect verdict_for("a and b and c or c and not d", "yyyn") == :needed(given("??yn"))
  expect verdict_for("at least 2 of (a, b, c, d)", "nyyy") == :needed(given("?yy"))
  expect verdict_for("at least 2 of (a, b, c, d)", "nnnn") == :not_needed(given("nnn"))
}

test "only a question's first mention in a list wins a tie for the reason" {
  expect verdict_for("not a or b or a", "yy") == :needed(given("?y"))
}

test "a question in a settled part of an open rule no longer matters" {
  expect report_on(rules_for(["a and b or c"]), given("n")).remaining.list() == [2]
}

test "the suggested question is the one that would settle most" {
  expect next_for(forms_when(["a and c", "b and c", "c or d", "a and b or c and d"]), "")
    == [2, 1, 2, 4]
}

test "a tie goes to the surer gain, then to the wider reach, and then to the first declared" {
  expect next_for(forms_when(["a and b", "a and c", "d"]), "") == [3, 1, 1, 1]
  expect next_for(forms_when(["a and b or c and d", "at least 2 of (b, c, d)"]), "") == [1, 0, 0, 2]
  expect next_for(forms_when(["d or c"]), "") == [2, 1, 0, 1]
}

test "one answer can settle many parts of a rule" {
  expect next_for(forms_when(["at least 4 of (a or d, b or d, c or d, d, a and b)"]), "")
    == [3, 1, 0, 1]
}

test "nothing is suggested once every form is settled, though questions are left" {
  expect next_for(forms_when(["a or b", "not a and c"]), "y") is none
}
