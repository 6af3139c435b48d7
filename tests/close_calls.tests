// Compares the package with the plain version on large firms, with lets, wide lists and long chains
// of names. Random answers would settle such rules at once, so each firm is made up around one
// client, for whom every list is within two parts of going the other way.

import interview { Rules }
import random
import /src/helpers { report_on }
import ./model { Firm, Named, Rule, holds }
import ./plain_report { packed, plain_suggestion, plain_verdicts }

// The package splits an `or` into eights, and counts in batches of 127.
table Shape | name_count: Size | width: Size | depth: Int {
  chained   | 400              | 3           | 1
  nested    | 40               | 5           | 3
  wide      | 12               | 24          | 2
  wider     | 8                | 300         | 1
  widest    | 3                | 1_200       | 1
}

type Author { rng: random.Rng, client: List<Bool>, width: Size, named: List<Bool> = [] }

fn Author.firm(edit self, shape: Shape) -> Firm {
  var firm = Firm { question_count: @client.size }
  for name in 1..=shape.name_count {
    rule = @list(shape.depth)
    @named.push(holds(rule, @client, @named))
    firm.named.push(Named { rule, is_form: name == shape.name_count or @rng.below(2) == 0 })
  }

  firm
}

fn Author.list(edit self, depth: Int) -> Rule {
  size = 1 + @rng.below(@width)
  needed = [1, size, 1 + @rng.below(size)][@rng.below(3)]
  holding = needed - 2 + @rng.below(4)
  var parts = List<Rule>()
  for at in 0..size {
    part = if depth > 1 and @rng.below(3) > 0 { @list(depth - 1) } else { @mention() }
    is_as_wanted = holds(part, @client, @named) == (at < holding)
    parts.push(if is_as_wanted { part } else { :negation(part) })
  }

  @rng.shuffle(edit parts)
  if needed == 1 { return :any_of(parts) }
  if needed == size { :all_of(parts) } else { :at_least(needed, parts) }
}

fn Author.mention(edit self) -> Rule {
  if @named.is_empty() or @rng.below(3) == 0 { return :question(@rng.below(@client.size)) }
  :name(if @rng.below(2) == 0 { @named.size - 1 } else { @rng.below(@named.size) })
}

// Takes the client's answers back in a random order, and compares the reports along the way.
fn compare_reports(seed: u32, shape: Shape, question_count: Size) {
  var rng = random.new(seed), order = List.filled_by(question_count, question => question)
  rng.shuffle(edit order)
  client = List.filled_by(question_count, _ => rng.below(2) == 0)
  var author = Author { rng, client, width: shape.width }
  firm = author.firm(shape)
  rules = Rules.parse(firm.source(:where_needed))

  var answers = client.map(answer => some(answer))
  for unasked in [0, 1, 2, 4, 12, 64] {
    if unasked > question_count { break }
    for question in order[..unasked] { answers[question] = none }

    report = report_on(rules, packed(answers))
    expect report.verdicts == plain_verdicts(firm, answers)
    expect report.next == plain_suggestion(firm, answers)
  }
}

test "a large firm's reports are the plain version's" {
  compare_reports(u32(each(0..8)), each(Shape.all), question_count: each(4, 64))
}
