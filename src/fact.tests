import ./helpers { given }

const first_three = QuestionSet { bits: 0b111 }

fn implied_for(fact: Fact, letters: Str) -> Answers? { fact.apply(given(letters))?.implied }

test "a yes in a list implies no to the rest, and a second yes breaks it" {
  fact = each(Fact.exactly_one(first_three), Fact.at_most_one(first_three))
  expect implied_for(fact, each("", "n", "???y", "ynn")) == given("")
  expect fact.apply(given("ny"))
    == Inference { implied: given("??n"), grounds: given("?y").answered() }
  expect implied_for(fact, "y?y") is none
}

test "only a list of exactly one needs a yes" {
  expect Fact.exactly_one(first_three).apply(given("n?ny"))
    == Inference { implied: given("?y"), grounds: given("n?n").answered() }
  expect implied_for(:exactly_one(first_three), "nnn") is none
  expect implied_for(:at_most_one(first_three), each("n?n", "nnn")) == given("")
}

test "a yes to a follow-up decides its lead, and the lead's other answer rules it out" {
  (lead_answer, right, wrong) = each((true, "y", "n"), (false, "n", "y"))
  fact = Fact.only_if(FollowUp { question: 1, lead: 0, lead_answer })
  expect implied_for(fact, "?y") == given(right)
  expect implied_for(fact, wrong) == given("?n")
  expect implied_for(fact, "{wrong}y") is none
  for letters in ["", "?n", "{right}", "{right}y", "{right}n", "{wrong}n"] {
    expect implied_for(fact, letters) == given("")
  }
}
