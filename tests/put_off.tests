// Putting questions off, in worked examples and then on random firms.

import interview { Answers, ImpliedAnswer, QuestionSet, Report, Rules }
import random
import /src/helpers { given, next_for, report_on, set_of }
import ./cases { Case, Scale, case_with_facts }
import ./model { Firm, random_answers }
import ./plain_report { outcome, packed, plain_assessment }
import ./sample { home_office, intake, joint, self_employed, separate, single, tuition }

fn without_facts(rules: Str) -> Text {
  rules.lines().filter(line => not line.starts_with("fact ")).join("\n")
}

test "a lead that's put off is passed over, and still holds back its follow-up" {
  expect next_for(intake, "") == [self_employed, 1, 2, 1]
  expect next_for(intake, "", put_off: [self_employed]) == [joint, 1, 1, 1]
}

test "a question that's put off still matters, and comes back when it no longer is" {
  (rules, answers) = (Rules.parse(intake), Answers.new())
  var put_off = QuestionSet.new()
  put_off.add(self_employed)
  expect rules.assess(answers, put_off) is :report(report)
    and report.verdicts[0] == :open(set_of([self_employed]))
    and report.remaining.list() == [joint, separate, self_employed, home_office, tuition]

  put_off.remove(self_employed)
  expect rules.assess(answers, put_off) == rules.assess(answers)
}

test "what a question that's put off would settle by being implied still counts" {
  put_off = each([self_employed, joint], [joint, self_employed])
  expect next_for(intake, "", put_off) == [separate, 2, 0, 1]
}

test "a question that's put off can be implied, and the interview finished" {
  expect next_for(intake, "???n", put_off: [joint]) == [separate, 2, 0, 1]

  report = report_on(Rules.parse(intake), given("??yn"), put_off: [joint])
  expect report.implied.has(ImpliedAnswer { question: joint, answer: false, reason: given("??y") })
  expect report.verdicts.count(verdict => verdict is :not_needed(_)) == 4
  expect report.next is none
}

test "putting off one that doesn't matter, or wouldn't be suggested, changes nothing" {
  (rules, start, office) = (Rules.parse(intake), given(""), given("????y"))
  expect report_on(rules, start, put_off: [single, tuition, 63]) == report_on(rules, start)

  known = each(self_employed, home_office)
  expect report_on(rules, office, put_off: [known]) == report_on(rules, office)
}

test "an answer to a question that's put off can conflict" {
  expect Rules.parse(intake).assess(given("yy"), set_of([joint])) == :conflict(given("yy"))
}

test "questions can be put off in rules without facts" {
  rules = without_facts(intake)
  expect next_for(rules, "") == [joint, 1, 1, 1]
  expect next_for(rules, "", put_off: [joint]) == [self_employed, 1, 1, 1]
  expect next_for(rules, "", put_off: [joint, self_employed]) == [home_office, 1, 1, 1]
}

test "once all that matter are put off, the best of them is suggested" {
  put_off = [joint, separate, self_employed, home_office, tuition]
  expect next_for(intake, "", put_off) == [self_employed, 1, 2, 1]
  expect next_for(without_facts(intake), "", put_off) == [joint, 1, 1, 1]
}

test "a lead that's put off is suggested if only its follow-up is left" {
  expect next_for(intake, "??y", put_off: [self_employed]) == [self_employed, 1, 2, 1]
}

// Random questions would seldom include the best, so the first few suggestions are put off too.
test "with questions put off, each report and conflict is the plain version's" {
  (scale, has_facts) = (each(Scale.all), each(true, false))
  for seed in 0..scale.firms_with_facts / 2 {
    var rng = random.new(u32(seed))
    case = case_with_facts(edit rng, scale)
    firm = if has_facts { case.firm } else { Firm { ..case.firm, facts: [] } }
    rules = Rules.parse(firm.source())
    for answers in [case.answers, random_answers(edit rng, scale.question_count)] {
      var put_off = List<Int>.filled_by(rng.below(32), _ => rng.below(64))
      for _ in 0..4 {
        assessment = rules.assess(packed(answers), set_of(put_off))
        expect assessment == plain_assessment(firm, answers, put_off)

        :report(report) = assessment else break
        next = report.next else break
        put_off.push(next.question)
      }
    }
  }
}

test "a client who keeps putting questions off still gets just the right forms" (
  seed: u32,
  scale: Scale,
) {
  var rng = random.new(seed), answers = Answers.new(), put_off = QuestionSet.new()
  Case { firm, rules, client, .. } = case_with_facts(edit rng, scale)
  while rules.assess(answers, put_off) is :report(report) and report.next is some(next) {
    expect report == Report { ..report_on(rules, answers), next }
    if rng.below(4) == 0 {
      answers.set(next.question, client[next.question])
    } else {
      put_off.add(next.question)
    }
  }

  expect rules.assess(answers, put_off) is :report(last)
    and last.verdicts.map(outcome) == firm.needs(client).map(is_needed => some(is_needed))
}
