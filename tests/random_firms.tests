// Compares the package with the plain version, on random rules and answers.

import interview { Answers, QuestionSet, Report, Rules, Suggestion, Verdict }
import random
import ./model { Firm, Rule, random_answers, random_firm }

// With few questions, rules repeat and share them. With 64, every bit and lane is in use.
table Scale | question_count: Size {
  tiny      | 3
  small     | 10
  full      | 64
}

data Case { firm: Firm, answers: List<Bool?>, rules: Rules, report: Report }

fn random_case(seed: u32, scale: Scale) -> Case {
  var rng = random.new(seed)
  firm = random_firm(edit rng, scale.question_count)
  answers = random_answers(edit rng, scale.question_count)
  rules = Rules.parse(firm.source())
  Case { firm, answers, rules, report: rules.assess(packed(answers)) }
}

fn packed(list: [Bool?]) -> Answers {
  var answers = Answers.new()
  for question, answer in list { answers.set(question, answer) }
  answers
}

fn outcome(verdict: Verdict) -> Bool? {
  match verdict {
    :needed(_) => true
    :not_needed(_) => false
    :open(_) => none
  }
}

test "each verdict is the one that the rule gives" (seed: u32, scale: Scale) {
  Case { firm, answers, report, .. } = random_case(seed, scale)
  expect report.verdicts.map(outcome) == firm.forms.map(rule => firm.value(rule, answers))
}

test "a settled form stays so however the rest is answered" (seed: u32, scale: Scale, rest: u32) {
  Case { firm, answers, rules, report } = random_case(seed, scale)
  var rng = random.new(rest)
  for _ in 0..8 {
    finished = answers.map(answer => answer else (rng.below(2) == 0))
    final = rules.assess(packed(finished.map(answer => some(answer))))
    for form, rule in firm.forms {
      is_needed = firm.holds(rule, finished)
      expect outcome(final.verdicts[form]) == is_needed
      if outcome(report.verdicts[form]) is some(declared) { expect declared == is_needed }
    }
  }
}

test "order and corrections leave no trace" (seed: u32, scale: Scale, shuffle: u32) {
  Case { answers, rules, report, .. } = random_case(seed, scale)
  var rng = random.new(shuffle), order = List.filled_by(answers.size, question => question)
  rng.shuffle(edit order)
  var corrected = packed(random_answers(edit rng, answers.size))
  for question in order { corrected.set(question, answers[question]) }
  expect rules.assess(corrected) == report
}

test "a reason is made of given answers, and settles its form" (seed: u32, scale: Scale) {
  Case { firm, answers, report, .. } = random_case(seed, scale)
  for form, verdict in report.verdicts {
    reason = match verdict {
      :needed(reason) | :not_needed(reason) => reason
      :open(_) => continue
    }

    expect reason.answered().iter().all(question => reason.get(question) == answers[question])
    alone = List.filled_by(answers.size, question => reason.get(question))
    expect firm.value(firm.forms[form], alone) == outcome(verdict)
  }
}

fn members(set: QuestionSet) -> Set<Int> { Set.of(set.iter().map(question => Int(question))) }

test "the questions that matter are those in open parts of rules" (seed: u32, scale: Scale) {
  Case { firm, answers, report, .. } = random_case(seed, scale)
  for form, rule in firm.forms {
    if report.verdicts[form] is :open(waiting_on) {
      expect members(waiting_on) == Set.of(firm.open_mentions(rule, answers))
    }
  }

  expect members(report.remaining)
    == Set.of(firm.forms.flat_map(rule => firm.open_mentions(rule, answers)))
}

fn plain_verdict(firm: Firm, rule: Rule, answers: [Bool?]) -> Verdict {
  is_needed = firm.value(rule, answers) else return :open(set_of(firm.open_mentions(rule, answers)))
  reason = packed(answers).only(set_of(firm.reason(rule, answers).keys()))
  if is_needed { :needed(reason) } else { :not_needed(reason) }
}

fn set_of(questions: [Int]) -> QuestionSet {
  var set = QuestionSet {}
  for question in questions { set.bits |= u64(1) << question }
  set
}

test "each reason is exactly the plain version's, for thousands of different firms" {
  scale = each(Scale.all)
  for seed in 0..1_000 {
    Case { firm, answers, report, .. } = random_case(u32(seed), scale)
    expect report.verdicts == firm.forms.map(rule => plain_verdict(firm, rule, answers))
  }
}

fn plain_suggestion(firm: Firm, answers: [Bool?]) -> Suggestion? {
  mentions = firm.forms.map(rule => firm.open_mentions(rule, answers))
  var options = List.filled_by(answers.size, question => Suggestion {
    question,
    settles_if_yes: firm.settled_by(answers, question, true),
    settles_if_no: firm.settled_by(answers, question, false),
    matters_to: mentions.count(questions => questions.has(question)),
  })

  options.retain(option => option.settles_if_yes + option.settles_if_no + option.matters_to > 0)
  options.sort_by(option => {
    (yes, no) = (option.settles_if_yes, option.settles_if_no)
    (-(yes + no), -min(yes, no), -option.matters_to)
  })

  options.first()
}

test "the suggestion is the best of trying each question in turn" (seed: u32, scale: Scale) {
  Case { firm, answers, report, .. } = random_case(seed, scale)
  expect report.next == plain_suggestion(firm, answers)
}

// Generated seeds lean toward the same few numbers, so they can miss a case that's rare.
test "verdicts and suggestions are right for thousands of different firms" {
  scale = each(Scale.all)
  for seed in 0..3_000 {
    Case { firm, answers, report, .. } = random_case(u32(seed), scale)
    expect report.verdicts.map(outcome) == firm.forms.map(rule => firm.value(rule, answers))
    expect report.next == plain_suggestion(firm, answers)
  }
}

// This fills blocks, and takes several batches to tally. A form that's named is still an earlier
// one.
test "verdicts and suggestions are right for a firm with hundreds of forms" {
  question_count = each(Scale.all).question_count
  var rng = random.new(1), firm = Firm { question_count, forms: [] }
  while firm.forms.size < 260 {
    firm.forms.append(random_firm(edit rng, question_count).forms)
  }

  answered = each(1, 2) * question_count / 3
  answers = List.filled_by(question_count, n => if n < answered { some(n % 3 == 0) } else { none })
  report = Rules.parse(firm.source()).assess(packed(answers))
  expect report.verdicts == firm.forms.map(rule => plain_verdict(firm, rule, answers))
  expect report.next == plain_suggestion(firm, answers)
}

test "an answered question isn't suggested, even if changing it would settle most" {
  Case { firm, answers, report, .. } = random_case(1684238665, :full)
  expect report.next == plain_suggestion(firm, answers) and report.next?.question == 3
}

test "following the suggestions settles every form" (seed: u32, scale: Scale, replies: u32) {
  Case { firm, rules, .. } = random_case(seed, scale)
  var rng = random.new(replies), answers = List<Bool?>.filled(firm.question_count, none)
  while rules.assess(packed(answers)).next is some(next) {
    expect answers[next.question] is none
    expect firm.forms.any(rule => firm.open_mentions(rule, answers).has(next.question))
    answers[next.question] = rng.below(2) == 0
  }

  expect firm.forms.all(rule => firm.value(rule, answers) is not none)
}
