import ./fact { FollowUp }
import ./helpers { given }

fn only_if(question: QuestionId, lead: QuestionId, lead_answer: Bool = true) -> Fact {
  :only_if(FollowUp { question, lead, lead_answer })
}

test "implied answers imply others, whichever fact comes first" {
  (one, other) = (only_if(2, 1), only_if(1, 0, false))
  expect deduce(each([one, other], [other, one]), given("??y"))?.implied() == [
    ImpliedAnswer { question: 0, answer: false, reason: given("??y") },
    ImpliedAnswer { question: 1, answer: true, reason: given("??y") },
  ]
}

test "a chain through all 64 questions is followed in both directions" {
  facts = List.filled_by(63, n => only_if(n + 1, n))
  expect deduce(facts, given("n"))?.answers == given("n".repeat(64))
  expect deduce(facts, given("?".repeat(63) + "y"))?.answers == given("y".repeat(64))
}

test "a given answer stands for itself, even if others imply it" {
  expect deduce([only_if(2, 1), only_if(1, 0)], given("?yy"))?.implied()
    == [ImpliedAnswer { question: 0, answer: true, reason: given("?y") }]
}

test "nothing is found by cases, so one answer can conflict by itself" {
  facts = [only_if(1, 0), only_if(1, 0, false)]
  expect deduce(facts, given(""))?.answers == given("")
  expect deduce(facts, given("?y")) is none
  expect conflict_in(facts, given(each("?y", "yy", "nyn"))) == given("?y")
}

test "of several conflicts, the one among the earliest questions is given" {
  expect conflict_in([:at_most_one(QuestionSet { bits: 0b1111 })], given("ynyy")) == given("y?y")
}
