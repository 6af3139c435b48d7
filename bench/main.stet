// Times reading rules and making one report, for firms of several sizes and rules of odd shapes.

import interview { Answers, Rules }
import random
import extra/timing
import ./firm

data Sample { name: Text, text: Text, has_facts: Bool = false }

fn samples() -> List<Sample> {
  var all: List<Sample> = [Sample { name: "1 question", text: `question a "?" form f "F" when a` }]
  for form_count in [3, 30, 300, 10_000] {
    all.push(Sample { name: "{form_count} forms", text: firm.rules_text(seed: 1, form_count) })
  }

  all.push(with_facts("mixed", mixed_fact))

  // These are the slowest kinds: nearly every answer implies another, or it takes many passes.
  all.push(with_facts("paired", n => "exactly one of (q{2 * n}, q{2 * n + 1})"))
  all.push(with_facts("chained", n => "exactly one of (q{n}, q{n + 1})"))

  all.push(one_form("or of 64", mentions(64).join(" or ")))
  all.push(one_form("6 of 12", "at least 6 of ({mentions(12).join(", ")})"))
  all.push(one_form("32 of 64", "at least 32 of ({mentions(64).join(", ")})"))
  all.push(one_form("3,200 of 6,400", "at least 3200 of ({mentions(6_400).join(", ")})"))
  all.push(one_form("chain of 5,000", "c5000", lets: chain(5_000)))
  all
}

fn with_facts(kind: Str, fact: fn(Int) -> Text) -> Sample {
  var text = firm.rules_text(seed: 1, form_count: 300)
  for n in 0..30 { text.add("fact {fact(n)}\n") }
  Sample { name: "300 forms, 30 {kind} facts", text, has_facts: true }
}

fn mixed_fact(n: Int) -> Text {
  list = "(q{2 * n}, q{2 * n + 1}, q{2 * n + 2})"
  match n % 5 {
    0 => "exactly one of {list}"
    1 => "at most one of {list}"
    else => "q{2 * n + 1} only if q{n}"
  }
}

fn one_form(name: Str, condition: Str, lets: Str = "") -> Sample {
  Sample { name, text: "{firm.questions_text()}{lets}form f \"F\" when {condition}" }
}

fn mentions(count: Size) -> List<Text> { List.filled_by(count, n => "q{n % 64}") }

fn chain(length: Size) -> Text {
  var text = "let c0 = q0\n"
  for n in 1..=length { text.add("let c{n} = not (c{n - 1} or q{n % 64})\n") }
  text
}

// Returns the answers at every stage of several interviews.
fn random_stages(edit rng: random.Rng) -> List<Answers> {
  var stages = List<Answers>()
  for _ in 0..16 {
    var answers = Answers.new()
    for question in 0..64 {
      answers.set(question, rng.below(2) == 0)
      stages.push(answers)
    }
  }

  // In order, the processor would learn each one's branches from the last.
  rng.shuffle(edit stages)
  stages
}

fn main() {
  var rng = random.new(1)
  stages = timing.inputs(random_stages(edit rng))
  start = timing.inputs([Answers.new()])
  firms = samples().map(sample => (sample, Rules.parse(sample.text)))
  report = timing.run((edit bench) => {
    for (sample, rules) in firms {
      bench.time("parse {sample.name}", timing.inputs([sample.text]), source => {
        Rules.parse(source).forms.size
      })

      // Random answers would break the facts, and the first report has the most answers to try.
      inputs = if sample.has_facts { start } else { stages }
      bench.time("assess {sample.name}", inputs, answers => rules.assess(answers))
    }
  })

  Console.print(report.text())
}
