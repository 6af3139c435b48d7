// Makes up a firm and a half-finished interview, for the random tests.

import interview { Report, Rules }
import random
import /src/helpers { report_on }
import ./model { Firm, random_answers, random_fact, random_firm }
import ./plain_report { packed }

// With few questions, rules repeat and share them. With 64, every bit and lane is in use. Facts
// make the plain version slow, so a test tries just `firms_with_facts` of those.
pub table Scale | question_count: Size | fact_draws: Size | firms_with_facts: Size {
  tiny          | 3                    | 6                | 1_000
  small         | 10                   | 20               | 1_000
  full          | 64                   | 120              | 100
}

pub data Case {
  firm: Firm,
  rules: Rules,
  client: List<Bool>,    // These are the true answers, and the firm's facts are true of them.
  answers: List<Bool?>,  // These are those that the client has given so far.
  report: Report,
}

pub fn case_without_facts(seed: u32, scale: Scale) -> Case {
  var rng = random.new(seed)
  firm = random_firm(edit rng, scale.question_count)
  answers = random_answers(edit rng, scale.question_count)
  Case.new(firm, answers.map(answer => answer else (rng.below(2) == 0)), answers)
}

// The client comes first, so that facts that aren't true of them can be left out.
pub fn case_with_facts(edit rng: random.Rng, scale: Scale) -> Case {
  client = List.filled_by(scale.question_count, _ => rng.below(3) == 0)
  var firm = random_firm(edit rng, scale.question_count)
  for _ in 0..=rng.below(scale.fact_draws) {
    fact = random_fact(edit rng, scale.question_count)
    if fact.is_true_of(client) { firm.facts.push(fact) }
  }

  eighths_asked = rng.below(9)
  answers = client.map(answer => if rng.below(8) < eighths_asked { some(answer) } else { none })
  Case.new(firm, client, answers)
}

fn Case.new(take firm: Firm, take client: List<Bool>, take answers: List<Bool?>) -> Case {
  rules = Rules.parse(firm.source())
  report = report_on(rules, packed(answers))
  Case { firm, rules, client, answers, report }
}
