// Worked examples of rules that would mislead a preparer, and of others that only look like them.

import interview { ParseError, Rules }
import /src/helpers { given, mistake_in, refusal, report_on, with_questions }
import ./plain_report { outcome }

// Returns whether each form is needed, given a yes to a and a no to c.
fn needs(rules: Str) -> List<Bool?> {
  report_on(Rules.parse(with_questions(rules)), given("y?n")).verdicts.map(outcome)
}

const carries_on = "a declaration can't carry on past a commented-out `form` or `let`"

test "the rest of a form that's commented out doesn't join the one above" {
  ending = each("\n", "\r\n", "\r")
  expect refusal(`form f "F" when a/#form g "G" when b/  and c`, ending) == "7:3 {carries_on}"
  expect refusal(`form f "F" when a/  ## let x = b/# or a//  or c`, ending) == "9:3 {carries_on}"
  expect refusal(`form f "F" when a and/# form g "G" when b and/  c`, ending) == "7:3 {carries_on}"
}

test "a whole form can be commented out" {
  expect needs(`form f "F" when a/#form g "G" when b/#  and c/`) == [true]
  expect needs(`form f "F" when a/#form g "Old" when a/form g "G" when b/  and c`) == [true, false]
}

test "other comments can stand inside a form" {
  expect needs(`form f "F" when a/# form 8829 needs this too/#  and b/  and c`) == [false]
  expect needs(`form f "F" when a # let x = b/  and c`) == [false]
}

test "of carrying on and another mistake, the first is reported" {
  expect refusal(`form f "F" when a/#let x = b/  and x`) == "7:3 {carries_on}"
  expect refusal(`form f "F" when a/#let x = (b/  or c)`) == "7:3 {carries_on}"
  expect refusal(`form f "F" when a/#let x = b/  or c/#let y = b/  or c`) == "7:3 {carries_on}"
  expect refusal(`form f "F" when x/#let x = b/  and c`) == "5:17 `x` isn't declared above"
  expect refusal(`form f "F" when a and/#let x = b/let y = c`) == "7:1 expected a name"
  expect refusal(`form f "F" when a and/#let x = b/`) == "7:1 expected a name"
  expect refusal(`form f "F" when a/#let x =/  b`)
    == "7:3 expected `question`, `fact`, `let` or `form`"
}

const no_form = "the rules declare no form"

test "rules without a form are refused at their end" {
  (text, column) = each(("", 1), ("\u{feff}", 1), ("# To do", 8))
  expect mistake_in(text) == ParseError { message: no_form, offset: text.size, line: 1, column }
  expect refusal("") == "5:1 {no_form}"
  expect refusal("fact b only if a/let x = a/", each("\n", "\r\n", "\r")) == "7:1 {no_form}"
}

test "any other mistake comes before the lack of a form" {
  expect refusal("let x =/") == "6:1 expected a name"
  expect refusal(`let x = a/#form g "G" when b/  and c`) == "7:3 {carries_on}"
}

const has_control = "a prompt or a title can't hold a control character other than a tab"

test "a control character in a prompt or a title is refused where it is" {
  control = each("\u{1b}", "\u{8}", "\u{7f}", "\u{9b}")
  expect refusal("form f \"F{control}\" when a") == "5:10 {has_control}"
  expect refusal("question e \"\"\"ü\"\"{control}[2J{control}\"") == "5:18 {has_control}"
}

test "a quote that isn't closed is reported, and not a control character after it" {
  expect refusal("form f \"F\u{1b} when a") == "5:18 expected a closing quote"
  expect refusal("form f \"F\u{1b}\"\" when a") == "5:20 expected a closing quote"
}

test "of carrying on and a control character, the first is reported" {
  expect refusal("form f/#let x = b/  \"F\u{1b}\" when a") == "7:3 {carries_on}"
  expect refusal("form f \"F\u{1b}\"/#let x = b/  when a") == "5:10 {has_control}"
}

test "a title keeps a tab, or a character outside ASCII" {
  title = "F{each("\t", "\u{a0}", "ü")}"
  expect Rules.parse(with_questions("form f \"{title}\" when a")).forms[0].title == title
}
