import ./helpers { Truth, refusal, truths, with_questions }

const a_form = `form f "F" when a`

fn truth_of(condition: Str, letters: Str) -> Truth {
  parsed = parse(with_questions("form f \"F\" when {condition}"))
  truths(parsed.circuit, letters)[0]
}

test "every kind of declaration is read" {
  parsed = parse("""
    # A comment.
    question W-2 "Any ""wages"", señor? # Not a comment."
    question tips "Any tips?"
    let idle = not (W-2 or tips)
    form 1040 "Form 1040" when not idle  # Another comment.
    form 4137 "Form 4137" when at least 2 of (
      1040,
      tips and not W-2
    )
    """)

  expect parsed.questions[0]
    == Question { name: "W-2", prompt: `Any "wages", señor? # Not a comment.` }
  expect parsed.forms.map(form => form.title) == ["Form 1040", "Form 4137"]
  expect truths(parsed.circuit, "y?") == [:yes, :no]
}

test "not binds tighter than and, and that tighter than or" {
  expect truth_of("a or b and c", "ynn") == :yes
  expect truth_of("(a or b) and c", "ynn") == :no
  expect truth_of("not a and b", "nn") == :no
  expect truth_of("not (a and b)", "nn") == :yes
  expect truth_of("not not a", "y") == :yes
  expect truth_of("not at least 2 of (a or b, c and d, d)", "yyyn") == :yes
}

test "a name may begin with a keyword" {
  expect refusal("let notice = a let at-risk = notice let order = at-risk or b {a_form}")
    == "accepted"
}

test "just the eight keywords can't be names" {
  for name in ["question", "let", "form", "when", "and", "or", "not", "at"] {
    expect refusal("let {name} = a") == "5:5 expected a name"
  }

  for name in ["least", "of", "2", "And", "A"] {
    expect refusal("let {name} = a let x = at least 2 of ({name}, b) {a_form}") == "accepted"
  }
}

test "quoted text is kept just as it was written" (typed: Text) {
  var line = ""
  for c in typed.chars {
    line.push_char(if "{c}".has_controls() { '\t' } else { c })
  }

  for text in [line, " {line} "] {
    quoted = `"` + text.replace(`"`, `""`) + `"`
    parsed = parse("question a {quoted} form f {quoted} when a")
    expect parsed.questions[0].prompt == text and parsed.forms[0].title == text
  }
}

test "deep nesting needs no stack" {
  expect truth_of("not (b or ".repeat(100_001) + "a" + ")".repeat(100_001), "yn") == :no
}

test "a mistake is reported where it is" {
  expect refusal("let x = e") == "5:9 `e` isn't declared above"
  expect refusal("let x = not x") == "5:13 `x` isn't declared above"
  expect refusal("let a = b") == "5:5 `a` is already declared"
  expect refusal("let or = b") == "5:5 expected a name"
  expect refusal("let x = a and\nlet y = b") == "6:1 expected a name"
  expect refusal("let x = a b") == "5:11 expected `question`, `fact`, `let` or `form`"
  expect refusal("let x = (a, b)") == "5:11 expected `)`"
  expect refusal("let x = at least two of (a, b)") == "5:18 expected a number of conditions"
  expect refusal("let x = at least 3 of (a, b)") == "5:18 expected a number from 1 to 2"
  expect refusal("let x = at least 0 of (a, b)") == "5:18 expected a number from 1 to 2"
  expect refusal(`form f "F" a`) == "5:12 expected `when`"
  expect refusal("form f when a") == "5:8 expected text in double quotes"
  expect refusal("question e \"E?\nquestion f \"F?\"") == "5:15 expected a closing quote"
}

test "there is room for 64 questions and no more" {
  sixty = List.filled_by(60, n => "question q{n} \"Q?\"\n").join("")
  expect refusal(sixty + a_form) == "accepted"
  expect refusal(sixty + `question extra "E?"`) == "65:9 there can be at most 64 questions"
}

test "every kind of fact is read" {
  parsed = parse(with_questions("""
    fact exactly one of (c, a, b)
    fact at most one of (b, d)
    form f "F" when a
    fact d only if a
    fact c only if not b
    """))

  expect parsed.facts == [
    :exactly_one(QuestionSet { bits: 0b0111 }),
    :at_most_one(QuestionSet { bits: 0b1010 }),
    :only_if(FollowUp { question: 3, lead: 0, lead_answer: true }),
    :only_if(FollowUp { question: 2, lead: 1, lead_answer: false }),
  ]
}

test "the words of a fact can still be names, even in a fact" {
  expect refusal(`question fact "F?" question only "O?" form exactly "E" when fact and only`)
    == "accepted"

  words = ["fact", "exactly", "most", "one", "of", "only", "if"]
  (lead, follow_up) = (each(words), each(words))
  if lead == follow_up { return }
  parsed = parse("""
    question {lead} "?" question {follow_up} "?"
    fact {follow_up} only if {lead} fact exactly one of ({lead}, {follow_up})
    form f "F" when {lead}
    """)

  expect parsed.facts == [
    :only_if(FollowUp { question: 1, lead: 0, lead_answer: true }),
    :exactly_one(QuestionSet { bits: 0b11 }),
  ]
}

test "a mistake in a fact is reported where it is" {
  expect refusal("fact exactly one of (a)") == "5:21 expected at least two questions"
  expect refusal("fact at most one of ()") == "5:22 expected a name"
  expect refusal("fact at most one of (b, a, b)") == "5:28 `b` is already in this fact"
  expect refusal("fact b only if not b") == "5:20 `b` is already in this fact"
  expect refusal("fact a only if b") == "5:16 a lead has to be declared before its follow-up, `a`"
  expect refusal(`fact e only if a question e "E?"`) == "5:6 `e` isn't declared above"
  expect refusal("let x = a\nfact b only if x") == "6:16 `x` isn't a question"
  expect refusal("let x = a or b\nfact exactly one of (c, x)") == "6:25 `x` isn't a question"
  expect refusal("form f \"F\" when b\nfact f only if a") == "6:6 `f` isn't a question"
  expect refusal("fact exactly one of (a, not b)") == "5:25 expected a name"
  expect refusal("fact exactly one of (a or b, c)") == "5:24 expected `)`"
  expect refusal("fact exactly two of (a, b, c)") == "5:14 expected `one`"
  expect refusal("fact at least one of (a, b)") == "5:9 expected `most`"
  expect refusal("fact b if a") == "5:8 expected `only`"
  expect refusal("fact b only if not not a") == "5:20 expected a name"
  expect refusal("fact c only if a or b") == "5:18 expected `question`, `fact`, `let` or `form`"
}
