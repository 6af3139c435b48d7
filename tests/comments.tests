// Where a comment ends, and that no declaration carries on past a commented-out start.

import interview { Rules }
import random
import /src/helpers { given, mistake_in, refusal, report_on, with_questions }
import ./model { Firm, random_answers, random_fact, random_firm }
import ./page { laid_out, on_its_own, question_count }
import ./plain_report { outcome, packed }

test "a comment ends with its line in a file from an old Mac" {
  expect Rules.parse("# Our rules.\rquestion a \"A?\"\rform f \"F\" when a\r").forms.size == 1
}

// The last of Unicode's line breaks is U+2029.
test "a comment hides nothing that an editor may show on the next line" {
  for code in 0..0x2100 {
    character = Char.of(u32(code)) else panic("the surrogates come later")
    text = "question a \"A?\" # Note{character}form f \"F\" when a\nform g \"G\" when a"
    match character {
      '\n' | '\r' | '\u{c}' => expect Rules.parse(text).forms.size == 2
      '\u{b}' | '\u{85}' | '\u{2028}' | '\u{2029}' => expect mistake_in(text)?.column == 23
      else => expect Rules.parse(text).forms.map(form => form.name) == ["g"]
    }
  }
}

const carries_on = "a declaration can't carry on past a commented-out `form` or `let`"

test "the rest of a form that's commented out doesn't join the one above" {
  ending = each("\n", "\r\n", "\r")
  expect refusal(`form f "F" when a/#form g "G" when b/  and c`, ending) == "7:3 {carries_on}"
  expect refusal(`form f "F" when a/  ## let x = b/# or a//  or c`, ending) == "9:3 {carries_on}"
  expect refusal(`form f "F" when a and/# form g "G" when b and/  c`, ending) == "7:3 {carries_on}"
}

// Returns whether each form is needed, given a yes to a and a no to c.
fn needs(rules: Str) -> List<Bool?> {
  report_on(Rules.parse(with_questions(rules)), given("y?n")).verdicts.map(outcome)
}

test "a whole form can be commented out" {
  expect needs(`form f "F" when a/#form g "G" when b/#  and c/`) == [true]
  expect needs(`form f "F" when a/#form g "Old" when a/form g "G" when b/  and c`) == [true, false]
}

test "other comments can stand inside a form" {
  expect needs(`form f "F" when a/# form 8829 needs this too/#  and b/  and c`) == [false]
  expect needs(`form f "F" when a # let x = b/  and c`) == [false]
}

test "of carrying on and another mistake, the first is reported" {
  expect refusal(`form f "F" when a/#let x = b/  and x`) == "7:3 {carries_on}"
  expect refusal(`form f "F" when a/#let x = (b/  or c)`) == "7:3 {carries_on}"
  expect refusal(`form f "F" when a/#let x = b/  or c/#let y = b/  or c`) == "7:3 {carries_on}"
  expect refusal(`form f "F" when x/#let x = b/  and c`) == "5:17 `x` isn't declared above"
  expect refusal(`form f "F" when a and/#let x = b/let y = c`) == "7:1 expected a name"
  expect refusal(`form f "F" when a and/#let x = b/`) == "7:1 expected a name"
  expect refusal(`form f "F" when a/#let x =/  b`)
    == "7:3 expected `question`, `fact`, `let` or `form`"
}

test "of carrying on and a control character, the first is reported" {
  expect refusal("form f/#let x = b/  \"F\u{1b}\" when a") == "7:3 {carries_on}"
  expect refusal("form f \"F\u{1b}\"/#let x = b/  when a")
    == "5:10 a prompt or a title can't hold a control character other than a tab"
}

test "carrying on comes before the lack of a form" {
  expect refusal(`let x = a/#form g "G" when b/  and c`) == "7:3 {carries_on}"
}

const commented_out_starts: List<Text> = [
  `#form g "G" when q0`,
  `# form 8829"`,
  "\t## #\tform \t W-2_x\t\"Señor",
  "#let x=",
  "  # let fact = q0 or",
  "\u{c}# let order = q0\u{c} ",
]

const lookalikes: List<Text> = [
  "# form 8829 needs this too",
  `# form "G"`,
  `# form when "G"`,
  `# form g h "G"`,
  `# formg "G"`,
  `# Form g "G"`,
  `# see form g "G"`,
  "# form g = q0",
  "# form g\n# \"G\"",
  `# let x "X"`,
  "# let = q0",
  "# let not = q0",
  "# letter = q0",
  "# let señor = q0",
  "# let # x = q0",
  "# let\u{c}# x = q0",
  `# question q "Q?"`,
  "# fact q1 only if q0",
]

fn firm_with_lets_and_facts(edit rng: random.Rng) -> Firm {
  var firm = random_firm(edit rng, question_count)
  for name in 1..firm.named.size { firm.named[name].is_form = rng.below(2) == 0 }
  for _ in 0..rng.below(4) { firm.facts.push(random_fact(edit rng, question_count)) }
  firm
}

test "a commented-out start can stand between declarations, and nowhere inside one" (seed: u32) {
  var rng = random.new(seed)
  page = laid_out(firm_with_lets_and_facts(edit rng), edit rng)
  for place in page.places {
    lines = on_its_own(commented_out_starts[rng.below(commented_out_starts.size)], edit rng)
    expect mistake_in(page.with_inserted(place, lines))?.offset
      == if page.declarations.has(place) { none } else { place.offset + lines.size }
  }
}

test "a lookalike, or a start that shares a line with the rules, changes nothing" (seed: u32) {
  var rng = random.new(seed)
  page = laid_out(firm_with_lets_and_facts(edit rng), edit rng)
  answers = packed(random_answers(edit rng, question_count))
  expected = Rules.parse(page.text).assess(answers)
  for line in lookalikes {
    text = page.with_inserted(page.places[rng.below(page.places.size)], on_its_own(line, edit rng))
    expect Rules.parse(text).assess(answers) == expected
  }

  // A form feed ends a comment, but not its line.
  for start in commented_out_starts {
    place = page.places[rng.below(page.places.size)]
    text = page.with_inserted(place, start + if place.column == 1 { "\u{c}" } else { "\n" })
    expect Rules.parse(text).assess(answers) == expected
  }
}

test "commenting out a declaration's first lines never changes another form" (seed: u32) {
  var rng = random.new(seed)
  source = firm_with_lets_and_facts(edit rng).source(:where_needed)
  text = source.replace(" and ", "\n  and ").replace(" or ", "\n  or ")
  whole = Rules.parse(text)
  lines = text.lines()
  for first, line in lines {
    if not (line.starts_with("form ") or line.starts_with("let ")) { continue }
    var edited = lines.map(each_line => "{each_line}")
    for last in first..lines.size {
      if last > first and not lines[last].starts_with(" ") { break }
      edited[last] = "#{lines[last]}"
      rest = Rules.parse(edited.join("\n")) catch _ { continue }
      for _ in 0..8 {
        answers = packed(random_answers(edit rng, question_count))
        :report(before) = whole.assess(answers) else continue
        for form, verdict in report_on(rest, answers).verdicts {
          expect whole.find_form(rest.forms[form].name) is some(same)
            and verdict == before.verdicts[same]
        }
      }
    }
  }
}
