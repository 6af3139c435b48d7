// Times a whole report, for firms with 64 questions and more and more forms.

import interview { Answers, Rules }
import random
import extra/timing

// Returns a condition that mentions three questions at depth 1, and about seven at depth 2.
fn random_condition(edit rng: random.Rng, depth: Int) -> Text {
  var parts = List<Text>()
  for _ in 0..3 {
    is_nested = depth > 1 and rng.below(3) > 0

    // allow(may-not-terminate): each call is one level shallower than the last.
    part = if is_nested { random_condition(edit rng, depth - 1) } else { "q{rng.below(64)}" }
    parts.push(if rng.below(4) == 0 { "not {part}" } else { part })
  }

  match rng.below(3) {
    0 => "({parts.join(" and ")})"
    1 => "({parts.join(" or ")})"
    else => "at least 2 of ({parts.join(", ")})"
  }
}

fn random_rules(edit rng: random.Rng, form_count: Size) -> Text {
  var text = ""
  for question in 0..64 { text.add("question q{question} \"?\"\n") }
  for form in 0..form_count {
    text.add("form f{form} \"F\" when {random_condition(edit rng, depth: 2)}\n")
  }

  text
}

// Returns the answers at every stage of several interviews.
fn random_stages(edit rng: random.Rng) -> List<Answers> {
  var stages = List<Answers>()
  for _ in 0..16 {
    var answers = Answers.new()
    for question in 0..64 {
      answers.set(question, rng.below(2) == 0)
      stages.push(answers)
    }
  }

  // In order, the processor would learn each one's branches from the last.
  rng.shuffle(edit stages)
  stages
}

fn main() {
  var rng = random.new(1)
  stages = timing.inputs(random_stages(edit rng))
  report = timing.run((edit bench) => {
    for form_count in [100, 1_000, 10_000] {
      text = random_rules(edit rng, form_count)
      rules = Rules.parse(text)
      bench.time("parse {form_count} forms", timing.inputs([text]), source => {
        Rules.parse(source).forms.size
      })

      bench.time("assess {form_count} forms", stages, answers => rules.assess(answers))
    }
  })

  Console.print(report.text())
}
