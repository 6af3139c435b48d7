// What the grammar refuses, and what only looks like a mistake. The refusals that are about
// comments or quoted text are in comments.tests and quoted_text.tests.

import interview { ParseError }
import /src/helpers { mistake_in, refusal }
import ./sample { intake }

const a_form = `form f "F" when a`

test "a name may begin with a keyword" {
  expect refusal("let notice = a let at-risk = notice let order = at-risk or b {a_form}")
    == "accepted"
}

test "just the eight keywords can't be names" {
  for name in ["question", "let", "form", "when", "and", "or", "not", "at"] {
    expect refusal("let {name} = a") == "5:5 expected a name"
  }

  for name in ["least", "of", "2", "And", "A"] {
    expect refusal("let {name} = a let x = at least 2 of ({name}, b) {a_form}") == "accepted"
  }
}

test "a mistake is reported where it is" {
  expect refusal("let x = e") == "5:9 `e` isn't declared above"
  expect refusal("let x = not x") == "5:13 `x` isn't declared above"
  expect refusal("let a = b") == "5:5 `a` is already declared"
  expect refusal("let or = b") == "5:5 expected a name"
  expect refusal("let x = a and\nlet y = b") == "6:1 expected a name"
  expect refusal("let x = a b") == "5:11 expected `question`, `fact`, `let` or `form`"
  expect refusal("let x = (a, b)") == "5:11 expected `)`"
  expect refusal("let x = at least two of (a, b)") == "5:18 expected a number of conditions"
  expect refusal("let x = at least 3 of (a, b)") == "5:18 expected a number from 1 to 2"
  expect refusal("let x = at least 0 of (a, b)") == "5:18 expected a number from 1 to 2"
  expect refusal(`form f "F" a`) == "5:12 expected `when`"
}

test "there is room for 64 questions and no more" {
  sixty = List.filled_by(60, n => "question q{n} \"Q?\"\n").join("")
  expect refusal(sixty + a_form) == "accepted"
  expect refusal(sixty + `question extra "E?"`) == "65:9 there can be at most 64 questions"
}

test "a mistake in a fact is reported where it is" {
  expect refusal("fact exactly one of (a)") == "5:21 expected at least two questions"
  expect refusal("fact at most one of ()") == "5:22 expected a name"
  expect refusal("fact at most one of (b, a, b)") == "5:28 `b` is already in this fact"
  expect refusal("fact b only if not b") == "5:20 `b` is already in this fact"
  expect refusal("fact a only if b") == "5:16 a lead has to be declared before its follow-up, `a`"
  expect refusal(`fact e only if a question e "E?"`) == "5:6 `e` isn't declared above"
  expect refusal("let x = a\nfact b only if x") == "6:16 `x` isn't a question"
  expect refusal("let x = a or b\nfact exactly one of (c, x)") == "6:25 `x` isn't a question"
  expect refusal("form f \"F\" when b\nfact f only if a") == "6:6 `f` isn't a question"
  expect refusal("fact exactly one of (a, not b)") == "5:25 expected a name"
  expect refusal("fact exactly one of (a or b, c)") == "5:24 expected `)`"
  expect refusal("fact exactly two of (a, b, c)") == "5:14 expected `one`"
  expect refusal("fact at least one of (a, b)") == "5:9 expected `most`"
  expect refusal("fact b if a") == "5:8 expected `only`"
  expect refusal("fact b only if not not a") == "5:20 expected a name"
  expect refusal("fact c only if a or b") == "5:18 expected `question`, `fact`, `let` or `form`"
}

test "a malformed fact is refused with its line and column" {
  (fact, column) = each(
    ("fact exactly one of (single)", 21),
    ("fact at most one of (joint, joint)", 29),
    ("fact tuition only if spouse", 22),
    ("fact tuition only if not tuition", 26),
    ("fact single only if tuition", 21),
  )

  mistake = mistake_in("{intake}\n{fact}")
  expect mistake?.line == 13 and mistake?.column == column
}

const no_form = "the rules declare no form"

test "rules without a form are refused at their end" {
  (text, column) = each(("", 1), ("\u{feff}", 1), ("# To do", 8))
  expect mistake_in(text) == ParseError { message: no_form, offset: text.size, line: 1, column }
  expect refusal("") == "5:1 {no_form}"
  expect refusal("fact b only if a/let x = a/", each("\n", "\r\n", "\r")) == "7:1 {no_form}"
}

test "any other mistake comes before the lack of a form" {
  expect refusal("let x =/") == "6:1 expected a name"
}
