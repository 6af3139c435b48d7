// Compares the package with the plain version, on random rules and answers.

import interview { QuestionSet, Rules }
import random
import /src/helpers { report_on }
import ./cases { Case, Scale, case_without_facts }
import ./model { Firm, random_answers, random_firm }
import ./plain_report { outcome, packed, plain_suggestion, plain_verdicts }

test "each verdict is the one that the rule gives" (seed: u32, scale: Scale) {
  Case { firm, answers, report, .. } = case_without_facts(seed, scale)
  expect report.verdicts.map(outcome) == firm.values(answers)
}

test "a settled form stays so however the rest is answered" (seed: u32, scale: Scale, rest: u32) {
  Case { firm, answers, rules, report, .. } = case_without_facts(seed, scale)
  var rng = random.new(rest)
  for _ in 0..8 {
    finished = answers.map(answer => answer else (rng.below(2) == 0))
    final = report_on(rules, packed(finished.map(answer => some(answer))))
    for form, is_needed in firm.needs(finished) {
      expect outcome(final.verdicts[form]) == is_needed
      if outcome(report.verdicts[form]) is some(declared) { expect declared == is_needed }
    }
  }
}

test "order and corrections leave no trace" (seed: u32, scale: Scale, shuffle: u32) {
  Case { answers, rules, report, .. } = case_without_facts(seed, scale)
  var rng = random.new(shuffle), order = List.filled_by(answers.size, question => question)
  rng.shuffle(edit order)
  var corrected = packed(random_answers(edit rng, answers.size))
  for question in order { corrected.set(question, answers[question]) }
  expect report_on(rules, corrected) == report
}

// A caller looks up a reason's questions in `rules.questions`, so a stray one would panic there.
test "answers to undeclared questions leave no trace" (seed: u32, scale: Scale, strays: u32) {
  Case { answers, rules, report, .. } = case_without_facts(seed, scale)
  var rng = random.new(strays)
  expect report_on(rules, packed(answers + random_answers(edit rng, 64 - answers.size))) == report
}

test "a reason is made of given answers, and settles its form" (seed: u32, scale: Scale) {
  Case { firm, answers, report, .. } = case_without_facts(seed, scale)
  for form, verdict in report.verdicts {
    reason = match verdict {
      :needed(reason) | :not_needed(reason) => reason
      :open(_) => continue
    }

    expect reason.answered().iter().all(question => reason.get(question) == answers[question])
    alone = List.filled_by(answers.size, question => reason.get(question))
    expect firm.values(alone)[form] == outcome(verdict)
  }
}

fn members(set: QuestionSet) -> Set<Int> { Set.of(set.iter().map(question => Int(question))) }

test "the questions that matter are those in open parts of rules" (seed: u32, scale: Scale) {
  Case { firm, answers, report, .. } = case_without_facts(seed, scale)
  mentions = firm.open_mentions(answers)
  for form, questions in mentions {
    if report.verdicts[form] is :open(waiting_on) { expect members(waiting_on) == questions }
  }

  expect members(report.remaining) == Set.of(mentions.flat_map(questions => questions.keys()))
}

test "each reason is exactly the plain version's, for thousands of different firms" {
  scale = each(Scale.all)
  for seed in 0..1_000 {
    Case { firm, answers, report, .. } = case_without_facts(u32(seed), scale)
    expect report.verdicts == plain_verdicts(firm, answers)
  }
}

test "the suggestion is the best of trying each question in turn" (seed: u32, scale: Scale) {
  Case { firm, answers, report, .. } = case_without_facts(seed, scale)
  expect report.next == plain_suggestion(firm, answers)
}

// Generated seeds lean toward the same few numbers, so they can miss a case that's rare.
test "verdicts and suggestions are right for thousands of different firms" {
  scale = each(Scale.all)
  for seed in 0..3_000 {
    Case { firm, answers, report, .. } = case_without_facts(u32(seed), scale)
    expect report.verdicts.map(outcome) == firm.values(answers)
    expect report.next == plain_suggestion(firm, answers)
  }
}

// This fills blocks, and takes several batches to tally. A form that's named is still an earlier
// one.
test "verdicts and suggestions are right for a firm with hundreds of forms" {
  question_count = each(Scale.all).question_count
  var rng = random.new(1), firm = Firm { question_count }
  while firm.named.size < 260 {
    firm.named.append(random_firm(edit rng, question_count).named)
  }

  answered = each(1, 2) * question_count / 3
  answers = List.filled_by(question_count, n => if n < answered { some(n % 3 == 0) } else { none })
  report = report_on(Rules.parse(firm.source()), packed(answers))
  expect report.verdicts == plain_verdicts(firm, answers)
  expect report.next == plain_suggestion(firm, answers)
}

test "an answered question isn't suggested, even if changing it would settle most" {
  Case { firm, answers, report, .. } = case_without_facts(1684238665, :full)
  expect report.next == plain_suggestion(firm, answers) and report.next?.question == 3
}

test "following the suggestions settles every form" (seed: u32, scale: Scale, replies: u32) {
  Case { firm, rules, .. } = case_without_facts(seed, scale)
  var rng = random.new(replies), answers = List<Bool?>.filled(firm.question_count, none)
  while report_on(rules, packed(answers)).next is some(next) {
    expect answers[next.question] is none
    expect firm.open_mentions(answers).any(questions => questions.has(next.question))
    answers[next.question] = rng.below(2) == 0
  }

  expect firm.values(answers).all(value => value is not none)
}

test "leaving out the parentheses that precedence implies changes nothing" {
  scale = each(Scale.all)
  for seed in 0..1_000 {
    Case { firm, answers, report, .. } = case_without_facts(u32(seed), scale)
    expect report_on(Rules.parse(firm.source(:where_needed)), packed(answers)) == report
  }
}
