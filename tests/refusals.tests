// Worked examples of rules that would mislead a preparer, and of others that only look like them.

import interview { Rules }
import /src/helpers { given, report_on }
import ./plain_report { outcome }

// Declares a, b and c on the three lines before some rules, in which a / stands for a line break.
fn after_questions(rules: Str, line_ending: Str = "\n") -> Text {
  (`question a "A?"/question b "B?"/question c "C?"/` + "{rules}/").replace("/", line_ending)
}

fn refusal_of_text(text: Str) -> Text {
  _ = Rules.parse(text) catch e { return "{e.line}:{e.column} {e.message}" }
  "accepted"
}

fn refusal(rules: Str, line_ending: Str = "\n") -> Text {
  refusal_of_text(after_questions(rules, line_ending))
}

// Returns whether each form is needed, given a yes to a and a no to c.
fn needs(rules: Str) -> List<Bool?> {
  report_on(Rules.parse(after_questions(rules)), given("y?n")).verdicts.map(outcome)
}

const carries_on = "a declaration can't carry on past a commented-out `form` or `let`"

test "the rest of a form that's commented out doesn't join the one above" {
  ending = each("\n", "\r\n", "\r")
  expect refusal(`form f "F" when a/#form g "G" when b/  and c`, ending) == "6:3 {carries_on}"
  expect refusal(`form f "F" when a/  ## let x = b/# or a//  or c`, ending) == "8:3 {carries_on}"
  expect refusal(`form f "F" when a and/# form g "G" when b and/  c`, ending) == "6:3 {carries_on}"
}

test "a whole form can be commented out" {
  expect needs(`form f "F" when a/#form g "G" when b/#  and c`) == [true]
  expect needs(`form f "F" when a/#form g "Old" when a/form g "G" when b/  and c`) == [true, false]
}

test "other comments can stand inside a form" {
  expect needs(`form f "F" when a/# form 8829 needs this too/#  and b/  and c`) == [false]
  expect needs(`form f "F" when a # let x = b/  and c`) == [false]
}

test "of carrying on and another mistake, the first is reported" {
  expect refusal(`form f "F" when a/#let x = b/  and x`) == "6:3 {carries_on}"
  expect refusal(`form f "F" when a/#let x = (b/  or c)`) == "6:3 {carries_on}"
  expect refusal(`form f "F" when a/#let x = b/  or c/#let y = b/  or c`) == "6:3 {carries_on}"
  expect refusal(`form f "F" when x/#let x = b/  and c`) == "4:17 `x` isn't declared above"
  expect refusal(`form f "F" when a and/#let x = b/let y = c`) == "6:1 expected a name"
  expect refusal(`form f "F" when a and/#let x = b`) == "6:1 expected a name"
  expect refusal(`form f "F" when a/#let x =/  b`)
    == "6:3 expected `question`, `fact`, `let` or `form`"
}

const no_form = "the rules declare no form"

test "rules without a form are refused at their end" {
  expect refusal_of_text(each("", "\u{feff}")) == "1:1 {no_form}"
  expect refusal_of_text("# To do") == "1:8 {no_form}"
  expect refusal_of_text(after_questions("").trim_suffix("\n")) == "4:1 {no_form}"
  expect refusal("fact b only if a/let x = a", each("\n", "\r\n", "\r")) == "6:1 {no_form}"
}

test "any other mistake comes before the lack of a form" {
  expect refusal("let x =") == "5:1 expected a name"
  expect refusal(`let x = a/#form g "G" when b/  and c`) == "6:3 {carries_on}"
}

const has_control = "a prompt or a title can't hold a control character other than a tab"

test "a control character in a prompt or a title is refused where it is" {
  control = each("\u{1b}", "\u{8}", "\u{7f}", "\u{9b}")
  expect refusal("form f \"F{control}\" when a") == "4:10 {has_control}"
  expect refusal("question d \"\"\"ü\"\"{control}[2J{control}\"") == "4:18 {has_control}"
}

test "a quote that isn't closed is reported, and not a control character after it" {
  expect refusal("form f \"F\u{1b} when a") == "4:18 expected a closing quote"
  expect refusal("form f \"F\u{1b}\"\" when a") == "4:20 expected a closing quote"
}

test "of carrying on and a control character, the first is reported" {
  (d, title) = (`question d "D?"`, "\"F\u{1b}\"")
  expect refusal("{d}/form f/#let x = b/  {title} when a") == "7:3 {carries_on}"
  expect refusal("{d}/form f {title}/#let x = b/  when a") == "5:10 {has_control}"
}

test "a title keeps a tab, or a character outside ASCII" {
  title = "F{each("\t", "\u{a0}", "ü")}"
  expect Rules.parse(after_questions("form f \"{title}\" when a")).forms[0].title == title
}
