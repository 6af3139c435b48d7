// Worked examples of rules with facts.

import interview { Answers, ImpliedAnswer, QuestionId, Rules }
import /src/helpers { given, next_for, report_on, with_questions }
import ./sample { home_office, intake, joint, self_employed, separate, single, tuition }

test "nothing is implied until a fact leaves no choice" {
  expect report_on(Rules.parse(intake), given(each("", "n"))).implied.is_empty()
}

test "one status rules out the others, until it's taken back" {
  rules = Rules.parse(intake)
  var answers = given("y????y")
  report = report_on(rules, answers)
  expect report.implied == [
    ImpliedAnswer { question: joint, answer: false, reason: given("y") },
    ImpliedAnswer { question: separate, answer: false, reason: given("y") },
  ]

  expect report.verdicts[2..] == [:needed(given("y????y")), :not_needed(given("y"))]
  expect report.remaining.list() == [self_employed, home_office]
  expect answers.known == 0b100001 and answers.yes == 0b100001

  answers.set(single, none)
  after = report_on(rules, answers)
  expect after.implied.is_empty() and after.verdicts.count(verdict => verdict is :open(_)) == 4
}

test "two noes imply the third status, but only if there has to be one" {
  exactly = report_on(Rules.parse(intake), given("n?n"))
  expect exactly.implied == [ImpliedAnswer { question: joint, answer: true, reason: given("n?n") }]
  expect exactly.verdicts[3] == :needed(given("n?n"))

  at_most = report_on(Rules.parse(intake.replace("exactly", "at most")), given("n?n"))
  expect at_most.implied.is_empty() and at_most.verdicts[3] is :open(_)
}

test "a follow-up and its lead settle each other's forms" {
  (rules, office, employee) = (Rules.parse(intake), given("????y"), given("???n"))
  expect report_on(rules, office).verdicts[..2] == [:needed(office), :needed(office)]
  expect report_on(rules, employee).verdicts[..2] == [:not_needed(employee), :not_needed(employee)]
}

test "two statuses conflict in any order, can be saved, and can be corrected" {
  rules = Rules.parse(intake)
  var answers = Answers.new(), unasked: List<QuestionId> = [single, joint, tuition]
  while not unasked.is_empty() { answers.set(unasked.remove(each(0..unasked.size)), true) }
  expect rules.assess(answers) == :conflict(given("yy"))
  expect Answers.from_words(answers.known, answers.yes) == given("yy???y")

  answers.set(single, false)
  expect report_on(rules, answers).verdicts[2..] is [:needed(_), :needed(_)]
}

test "noes to all three statuses conflict" {
  expect Rules.parse(intake).assess(given(each("nnn", "nnnyyy"))) == :conflict(given("nnn"))
}

test "a reason is traced back through several facts" {
  rules = Rules.parse(with_questions(`fact c only if b fact b only if not a form f "F" when a`))
  report = report_on(rules, given("??y"))
  expect report.implied.map(implied => (implied.question, implied.answer))
    == [(0, false), (1, true)]
  expect report.verdicts == [:not_needed(given("??y"))]
}

test "an implied answer gets its reason from the first fact that implies it" {
  (first, second, reason) = each(("b", "a", given("?n")), ("a", "b", given("n")))
  rules = with_questions("fact c only if {first} fact c only if {second} form f \"F\" when c")
  report = report_on(Rules.parse(rules), given("nn"))
  expect report.implied == [ImpliedAnswer { question: 2, answer: false, reason }]
  expect report.verdicts == [:not_needed(reason)]
}

test "an implied answer counts as one while a reason is chosen" {
  rules = Rules.parse(with_questions(`fact exactly one of (a, b, c) form f "F" when c or d`))
  expect report_on(rules, given("nn?y")).verdicts == [:needed(given("nn"))]
}

test "a suggestion counts the forms that its implied answers would settle" {
  expect next_for(intake, "") == [self_employed, 1, 2, 1]
  expect next_for(intake, "n") == [joint, 1, 2, 1]
  expect next_for(intake, each("????y", "???n")) == [joint, 1, 1, 1]
}

test "a follow-up is passed over only while its lead matters" {
  start = `question abroad "?" question large "?" fact large only if abroad form f "F" when`
  expect next_for("{start} abroad and large", "") == [0, 0, 1, 1]
  expect report_on(Rules.parse("{start} abroad and large"), given("")).remaining.list() == [0, 1]
  expect next_for("{start} large", "") == [1, 1, 1, 1]
}

test "a follow-up waits for each of its leads, even one that's put off" {
  rules = with_questions("""
    fact c only if a
    fact c only if b
    form f "F" when a and b and c
    form g "G" when c
    """)

  expect next_for(rules, "") == [0, 0, 2, 1]
  expect next_for(rules, "y") == [1, 0, 2, 1]
  expect next_for(rules, "y", put_off: [1]) == [1, 0, 2, 1]
  expect next_for(rules, "yy") == [2, 2, 2, 2]
}

test "a follow-up isn't passed over for its lead's lead" {
  rules = with_questions(`fact c only if b fact b only if a form f "F" when a and c`)
  expect next_for(rules, "") == [2, 1, 1, 1]
}

test "a question that's only in a fact isn't suggested, even if it would settle most" {
  rules =
    with_questions(`fact b only if a fact c only if a form f "F" when b or c form g "G" when f`)
  expect next_for(rules, "") == [1, 2, 0, 2]
}

test "an answer that would conflict settles nothing" {
  rules = with_questions(`fact b only if a fact b only if not a form f "F" when b`)
  expect report_on(Rules.parse(rules), given("")).implied.is_empty()
  expect next_for(rules, "") == [1, 0, 1, 1]
  expect Rules.parse(rules).assess(given("?y")) == :conflict(given("?y"))
}

test "facts that are true of no client are accepted, and either answer conflicts" {
  rules = with_questions("""
    fact exactly one of (a, b)
    fact exactly one of (b, c)
    fact exactly one of (a, c)
    form f "F" when a
    """)

  expect next_for(rules, "") == [0, 0, 0, 1]
  answers = given(each("y", "n"))
  expect Rules.parse(rules).assess(answers) == :conflict(answers)
}

test "an interview can finish on an answer that no truthful client could give" {
  rules = Rules.parse(with_questions("""
    fact exactly one of (a, b, d)
    fact exactly one of (b, c)
    fact exactly one of (a, c)
    form f "F" when d
    """))

  report = report_on(rules, given("???n"))
  expect report.verdicts == [:not_needed(given("???n"))] and report.next is none
  expect rules.assess(given("y??n")) == :conflict(given("y"))
  expect rules.assess(given("n??n")) == :conflict(given("n??n"))
}
