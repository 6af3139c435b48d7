// Tries random rules with facts. Each firm is made up around a client of whom its facts are true.

import interview { Answers, Rules }
import random
import /src/helpers { report_on }
import ./cases { Case, Scale, case_with_facts }
import ./model { random_answers, random_fact, random_firm }
import ./plain_report { outcome, packed, plain_assessment }

test "each report and conflict is exactly the plain version's" {
  scale = each(Scale.all)
  for seed in 0..scale.firms_with_facts {
    var rng = random.new(u32(seed))
    case = case_with_facts(edit rng, scale)
    for answers in [case.answers, random_answers(edit rng, scale.question_count)] {
      expected = plain_assessment(case.firm, answers)
      expect case.rules.assess(packed(answers)) == expected

      // Answers to undeclared questions make no difference.
      strays = random_answers(edit rng, 64 - answers.size)
      expect case.rules.assess(packed(answers + strays)) == expected
    }
  }
}

test "every way to answer four questions matches too, even if the facts are true of nobody" {
  var rng = random.new(u32(each(0..60)))
  var firm = random_firm(edit rng, 4)
  for _ in 0..=rng.below(8) { firm.facts.push(random_fact(edit rng, 4)) }

  rules = Rules.parse(firm.source())
  replies: List<Bool?> = [none, true, false]
  for way in 0..81 {
    answers = List.filled_by(4, question => replies[way / 3.pow(question) % 3])
    expect rules.assess(packed(answers)) == plain_assessment(firm, answers)
  }
}

test "a truthful client who follows the suggestions is told only the truth" (
  seed: u32,
  scale: Scale,
) {
  var rng = random.new(seed), answers = Answers.new()
  Case { firm, rules, client, .. } = case_with_facts(edit rng, scale)
  needs = firm.needs(client)
  loop {
    report = report_on(rules, answers)
    expect report.implied.all(implied => implied.answer == client[implied.question])
    for form, verdict in report.verdicts { expect outcome(verdict) != (not needs[form]) }

    next = report.next else break
    expect answers.get(next.question) is none
    expect report.implied.all(implied => implied.question != next.question)
    answers.set(next.question, client[next.question])
  }

  expect report_on(rules, answers).verdicts.all(verdict => verdict is not :open(_))
}

test "a reason has only given answers, which are enough" (seed: u32, scale: Scale) {
  var rng = random.new(seed)
  case = case_with_facts(edit rng, scale)
  (answers, report) = (packed(case.answers), case.report)
  for form, verdict in report.verdicts {
    if verdict is :needed(reason) | :not_needed(reason) {
      expect answers.only(reason.answered()) == reason
      expect outcome(report_on(case.rules, reason).verdicts[form]) == outcome(verdict)
    }
  }

  for implied in report.implied {
    expect answers.only(implied.reason.answered()) == implied.reason
    expect report_on(case.rules, implied.reason).implied
      .any(again => again.question == implied.question and again.answer == implied.answer)
  }
}

test "more answers keep each verdict, or bring a conflict with none to spare" (
  seed: u32,
  scale: Scale,
) {
  var rng = random.new(seed), answers = Answers.new()
  Case { rules, client, .. } = case_with_facts(edit rng, scale)
  var order = List.filled_by(client.size, question => question)
  rng.shuffle(edit order)
  for question in order {
    before = report_on(rules, answers).verdicts.map(outcome)
    is_slip = rng.below(4) == 0
    answers.set(question, client[question] != is_slip)
    if rules.assess(answers) is :conflict(conflict) {
      expect answers.only(conflict.answered()) == conflict
      expect rules.assess(conflict) == :conflict(conflict)
      for spared in conflict.answered().iter() {
        var fewer = copy conflict
        fewer.set(spared, none)
        expect rules.assess(fewer) is :report(_)
      }

      return
    }

    for form, verdict in report_on(rules, answers).verdicts {
      expect before[form] is none or outcome(verdict) == before[form]
    }
  }
}
