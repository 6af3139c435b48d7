// Times a large firm's season: 5,000 interviews on 300 forms, with the whole report read after each
// answer and correction. An argument says how many seasons to run.

import interview { Answers, QuestionId, Report, Rules }
import random
import ./firm

const client_count = 5_000

// A checksum of all that the reports said, by which two builds can be compared.
data Digest { reports: Int = 0, sum: u64 = 0 }

fn Digest.read(edit self, report: Report) {
  var sum = report.remaining.bits
  for verdict in report.verdicts {
    sum = sum.rotate_left(1) +% match verdict {
      :needed(reason) => reason.known +% reason.yes +% 1
      :not_needed(reason) => reason.known +% reason.yes +% 2
      :open(questions) => questions.bits
    }
  }

  if report.next is some(next) {
    for number in [Int(next.question), next.settles_if_yes, next.settles_if_no, next.matters_to] {
      sum = sum *% 31 +% u64(number)
    }
  }

  @reports += 1
  @sum = @sum *% 31 +% sum
}

// About one step in eleven corrects an earlier answer or takes it back. The rest follow the
// suggestion.
fn next_step(edit rng: random.Rng, answers: Answers, suggested: QuestionId) -> (QuestionId, Bool?) {
  answered = answers.answered()
  if answered.count() == 0 or rng.below(11) > 0 { return (suggested, rng.below(10) >= 7) }

  question = answered.iter().get(rng.below(answered.count())) else panic("it's below the count")
  (question, if rng.below(2) == 0 { none } else { answers.get(question) == false })
}

fn hold_interview(rules: Rules, edit rng: random.Rng, edit digest: Digest) {
  var answers = Answers.new()
  loop {
    :report(report) = rules.assess(answers) else panic("these rules have no facts")
    digest.read(report)
    next = report.next else return
    (question, answer) = next_step(edit rng, answers, next.question)
    answers.set(question, answer)
  }
}

fn main() {
  seasons = Env.args().first()?.to_int() else 1
  text = firm.rules_text(seed: 1, form_count: 300)
  var rng = random.new(2), digest = Digest {}

  start = Clock.monotonic()
  rules = Rules.parse(text)
  for _ in 0..seasons * client_count { hold_interview(rules, edit rng, edit digest) }
  elapsed = Clock.monotonic() - start

  Console.print("{digest.reports} reports, checksum {digest.sum.hex(16)}")
  Log.line("{elapsed.ms() / seasons} ms a season")
}
