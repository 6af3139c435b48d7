// Worked examples of rules that would mislead a preparer, and of others that only look like them.

import interview { ParseError, Rules }
import /src/helpers { mistake_in, refusal, with_questions }

const no_form = "the rules declare no form"

test "rules without a form are refused at their end" {
  (text, column) = each(("", 1), ("\u{feff}", 1), ("# To do", 8))
  expect mistake_in(text) == ParseError { message: no_form, offset: text.size, line: 1, column }
  expect refusal("") == "5:1 {no_form}"
  expect refusal("fact b only if a/let x = a/", each("\n", "\r\n", "\r")) == "7:1 {no_form}"
}

test "any other mistake comes before the lack of a form" {
  expect refusal("let x =/") == "6:1 expected a name"
}

const has_control = "a prompt or a title can't hold a control character other than a tab"

test "a control character in a prompt or a title is refused where it is" {
  control = each("\u{1b}", "\u{8}", "\u{7f}", "\u{9b}")
  expect refusal("form f \"F{control}\" when a") == "5:10 {has_control}"
  expect refusal("question e \"\"\"ü\"\"{control}[2J{control}\"") == "5:18 {has_control}"
}

test "a quote that isn't closed is reported, and not a control character after it" {
  expect refusal("form f \"F\u{1b} when a") == "5:18 expected a closing quote"
  expect refusal("form f \"F\u{1b}\"\" when a") == "5:20 expected a closing quote"
}

test "a title keeps a tab, or a character outside ASCII" {
  title = "F{each("\t", "\u{a0}", "ü")}"
  expect Rules.parse(with_questions("form f \"{title}\" when a")).forms[0].title == title
}
