// What the grammar makes of the rules that it accepts. tests/refusals.tests has what it refuses.

import ./helpers { Truth, refusal, truths, with_questions }

fn truth_of(condition: Str, letters: Str) -> Truth {
  parsed = parse(with_questions("form f \"F\" when {condition}"))
  truths(parsed.circuit, letters)[0]
}

test "every kind of declaration is read" {
  parsed = parse("""
    # A comment.
    question W-2 "Any ""wages"", señor? # Not a comment."
    question tips "Any tips?"
    let idle = not (W-2 or tips)
    form 1040 "Form 1040" when not idle  # Another comment.
    form 4137 "Form 4137" when at least 2 of (
      1040,
      tips and not W-2
    )
    """)

  expect parsed.questions[0]
    == Question { name: "W-2", prompt: `Any "wages", señor? # Not a comment.` }
  expect parsed.forms.map(form => form.title) == ["Form 1040", "Form 4137"]
  expect truths(parsed.circuit, "y?") == [:yes, :no]
}

test "not binds tighter than and, and that tighter than or" {
  expect truth_of("a or b and c", "ynn") == :yes
  expect truth_of("(a or b) and c", "ynn") == :no
  expect truth_of("not a and b", "nn") == :no
  expect truth_of("not (a and b)", "nn") == :yes
  expect truth_of("not not a", "y") == :yes
  expect truth_of("not at least 2 of (a or b, c and d, d)", "yyyn") == :yes
}

test "deep nesting needs no stack" {
  expect truth_of("not (b or ".repeat(100_001) + "a" + ")".repeat(100_001), "yn") == :no
}

test "every kind of fact is read" {
  parsed = parse(with_questions("""
    fact exactly one of (c, a, b)
    fact at most one of (b, d)
    form f "F" when a
    fact d only if a
    fact c only if not b
    """))

  expect parsed.facts == [
    :exactly_one(QuestionSet { bits: 0b0111 }),
    :at_most_one(QuestionSet { bits: 0b1010 }),
    :only_if(FollowUp { question: 3, lead: 0, lead_answer: true }),
    :only_if(FollowUp { question: 2, lead: 1, lead_answer: false }),
  ]
}

test "the words of a fact can still be names, even in a fact" {
  expect refusal(`question fact "F?" question only "O?" form exactly "E" when fact and only`)
    == "accepted"

  words = ["fact", "exactly", "most", "one", "of", "only", "if"]
  (lead, follow_up) = (each(words), each(words))
  if lead == follow_up { return }
  parsed = parse("""
    question {lead} "?" question {follow_up} "?"
    fact {follow_up} only if {lead} fact exactly one of ({lead}, {follow_up})
    form f "F" when {lead}
    """)

  expect parsed.facts == [
    :only_if(FollowUp { question: 1, lead: 0, lead_answer: true }),
    :exactly_one(QuestionSet { bits: 0b11 }),
  ]
}
