// Worked examples of putting questions off.

import interview { Answers, ImpliedAnswer, QuestionSet, Rules }
import /src/helpers { given, next_for, report_on, set_of }
import ./sample { home_office, intake, joint, self_employed, separate, single, tuition }

fn without_facts(rules: Str) -> Text {
  rules.lines().filter(line => not line.starts_with("fact ")).join("\n")
}

test "a lead that's put off is passed over, and still holds back its follow-up" {
  expect next_for(intake, "") == [self_employed, 1, 2, 1]
  expect next_for(intake, "", put_off: [self_employed]) == [joint, 1, 1, 1]
}

test "a question that's put off still matters, and comes back when it no longer is" {
  (rules, answers) = (Rules.parse(intake), Answers.new())
  var put_off = QuestionSet.new()
  put_off.add(self_employed)
  expect rules.assess(answers, put_off) is :report(report)
    and report.verdicts[0] == :open(set_of([self_employed]))
    and report.remaining.list() == [joint, separate, self_employed, home_office, tuition]

  put_off.remove(self_employed)
  expect rules.assess(answers, put_off) == rules.assess(answers)
}

test "what a question that's put off would settle by being implied still counts" {
  put_off = each([self_employed, joint], [joint, self_employed])
  expect next_for(intake, "", put_off) == [separate, 2, 0, 1]
}

test "a question that's put off can be implied, and the interview finished" {
  expect next_for(intake, "???n", put_off: [joint]) == [separate, 2, 0, 1]

  report = report_on(Rules.parse(intake), given("??yn"), put_off: [joint])
  expect report.implied.has(ImpliedAnswer { question: joint, answer: false, reason: given("??y") })
  expect report.verdicts.count(verdict => verdict is :not_needed(_)) == 4
  expect report.next is none
}

test "putting off one that doesn't matter, or wouldn't be suggested, changes nothing" {
  (rules, start, office) = (Rules.parse(intake), given(""), given("????y"))
  expect report_on(rules, start, put_off: [single, tuition, 63]) == report_on(rules, start)

  known = each(self_employed, home_office)
  expect report_on(rules, office, put_off: [known]) == report_on(rules, office)
}

test "an answer to a question that's put off can conflict" {
  expect Rules.parse(intake).assess(given("yy"), set_of([joint])) == :conflict(given("yy"))
}

test "questions can be put off in rules without facts" {
  rules = without_facts(intake)
  expect next_for(rules, "") == [joint, 1, 1, 1]
  expect next_for(rules, "", put_off: [joint]) == [self_employed, 1, 1, 1]
  expect next_for(rules, "", put_off: [joint, self_employed]) == [home_office, 1, 1, 1]
}

test "once all that matter are put off, the best of them is suggested" {
  put_off = [joint, separate, self_employed, home_office, tuition]
  expect next_for(intake, "", put_off) == [self_employed, 1, 2, 1]
  expect next_for(without_facts(intake), "", put_off) == [joint, 1, 1, 1]
}

test "a lead that's put off is suggested if only its follow-up is left" {
  expect next_for(intake, "??y", put_off: [self_employed]) == [self_employed, 1, 2, 1]
}
