// Lays random rules out as different people and editors would, with spaces, comments and line
// endings between any two tokens.

import interview { Rules }
import random
import /src/helpers { mistake_in, report_on }
import ./model { Firm, random_answers, random_fact, random_firm }
import ./plain_report { packed, plain_verdicts }

const question_count = 6
const line_endings: List<Text> = ["\n", "\r\n", "\r"]
const comments: List<Text> = [" ", "#", " # or q0", `# Señor's "rule (`]

// Where a token starts.
data Place { offset: Size, line: Int, column: Int }

data Page {
  text: Text = "",
  line: Int = 1,
  column: Int = 1,
  places: List<Place> = [],
  declarations: List<Place> = [],
}

fn Page.write(edit self, words: Str) {
  @text.add(words)
  @column += words.char_count()
}

fn laid_out(firm: Firm, edit rng: random.Rng) -> Page {
  byte_order_mark = if rng.below(2) == 0 { "\u{feff}" } else { "" }
  var page = Page { text: byte_order_mark }, spaced = firm.source()
  for symbol in ["(", ")", ","] { spaced = spaced.replace(symbol, " {symbol} ") }
  for token in spaced.words() {
    while rng.below(3) == 0 {
      page.text.add(comments[rng.below(comments.size)] + line_endings[rng.below(line_endings.size)])
      (page.line, page.column) = (page.line + 1, 1)
    }

    place = Place { offset: page.text.size, line: page.line, column: page.column }
    page.places.push(place)
    if token is "question" | "fact" | "let" | "form" { page.declarations.push(place) }
    page.write(token)
    page.write(if rng.below(4) == 0 { "\t" } else { " " })
  }

  page
}

test "layout changes no rule" (seed: u32) {
  var rng = random.new(seed)
  firm = random_firm(edit rng, question_count)
  rules = Rules.parse(laid_out(firm, edit rng).text)
  for _ in 0..8 {
    answers = random_answers(edit rng, question_count)
    expect report_on(rules, packed(answers)).verdicts == plain_verdicts(firm, answers)
  }
}

test "a stray character is reported where it is" (seed: u32) {
  var rng = random.new(seed)
  firm = random_firm(edit rng, question_count)
  Page { text, places, .. } = laid_out(firm, edit rng)
  place = places[rng.below(places.size)]
  expect mistake_in("{text[..place.offset]}§{text[place.offset..]}") is some(mistake)
    and Place { offset: mistake.offset, line: mistake.line, column: mistake.column } == place
}

const commented_out_starts: List<Text> = [
  `#form g "G" when q0`,
  `# form 8829"`,
  "\t## #\tform \t W-2_x\t\"Señor",
  "#let x=",
  "  # let fact = q0 or",
  "\u{c}# let order = q0\u{c} ",
]

const lookalikes: List<Text> = [
  "# form 8829 needs this too",
  `# form "G"`,
  `# form when "G"`,
  `# form g h "G"`,
  `# formg "G"`,
  `# Form g "G"`,
  `# see form g "G"`,
  "# form g = q0",
  "# form g\n# \"G\"",
  `# let x "X"`,
  "# let = q0",
  "# let not = q0",
  "# letter = q0",
  "# let señor = q0",
  "# let # x = q0",
  "# let\u{c}# x = q0",
  `# question q "Q?"`,
  "# fact q1 only if q0",
]

fn firm_with_lets_and_facts(edit rng: random.Rng) -> Firm {
  var firm = random_firm(edit rng, question_count)
  for name in 1..firm.named.size { firm.named[name].is_form = rng.below(2) == 0 }
  for _ in 0..rng.below(4) { firm.facts.push(random_fact(edit rng, question_count)) }
  firm
}

// Ends the current line, and puts this one among a few that are blank or other comments.
fn on_its_own(line: Str, edit rng: random.Rng) -> Text {
  var lines = List.filled_by(rng.below(3), _ => comments[rng.below(comments.size)])
  lines.insert(rng.below(lines.size + 1), line)
  ending = line_endings[rng.below(line_endings.size)]
  "{ending}{lines.join(ending)}{ending}"
}

fn Page.with_inserted(self, place: Place, inserted: Str) -> Text {
  "{@text[..place.offset]}{inserted}{@text[place.offset..]}"
}

test "a commented-out start can stand between declarations, and nowhere inside one" (seed: u32) {
  var rng = random.new(seed)
  page = laid_out(firm_with_lets_and_facts(edit rng), edit rng)
  for place in page.places {
    lines = on_its_own(commented_out_starts[rng.below(commented_out_starts.size)], edit rng)
    expect mistake_in(page.with_inserted(place, lines))?.offset
      == if page.declarations.has(place) { none } else { place.offset + lines.size }
  }
}

test "a lookalike, or a start that shares a line with the rules, changes nothing" (seed: u32) {
  var rng = random.new(seed)
  page = laid_out(firm_with_lets_and_facts(edit rng), edit rng)
  answers = packed(random_answers(edit rng, question_count))
  expected = Rules.parse(page.text).assess(answers)
  for line in lookalikes {
    text = page.with_inserted(page.places[rng.below(page.places.size)], on_its_own(line, edit rng))
    expect Rules.parse(text).assess(answers) == expected
  }

  // A form feed ends a comment, but not its line.
  for start in commented_out_starts {
    place = page.places[rng.below(page.places.size)]
    text = page.with_inserted(place, start + if place.column == 1 { "\u{c}" } else { "\n" })
    expect Rules.parse(text).assess(answers) == expected
  }
}

test "commenting out a declaration's first lines never changes another form" (seed: u32) {
  var rng = random.new(seed)
  source = firm_with_lets_and_facts(edit rng).source(:where_needed)
  text = source.replace(" and ", "\n  and ").replace(" or ", "\n  or ")
  whole = Rules.parse(text)
  lines = text.lines()
  for first, line in lines {
    if not (line.starts_with("form ") or line.starts_with("let ")) { continue }
    var edited = lines.map(each_line => "{each_line}")
    for last in first..lines.size {
      if last > first and not lines[last].starts_with(" ") { break }
      edited[last] = "#{lines[last]}"
      rest = Rules.parse(edited.join("\n")) catch _ { continue }
      for _ in 0..8 {
        answers = packed(random_answers(edit rng, question_count))
        :report(before) = whole.assess(answers) else continue
        for form, verdict in report_on(rest, answers).verdicts {
          expect whole.find_form(rest.forms[form].name) is some(same)
            and verdict == before.verdicts[same]
        }
      }
    }
  }
}

// The last of Unicode's line breaks is U+2029.
test "a comment hides nothing that an editor may show on the next line" {
  for code in 0..0x2100 {
    character = Char.of(u32(code)) else panic("the surrogates come later")
    text = "question a \"A?\" # Note{character}form f \"F\" when a\nform g \"G\" when a"
    match character {
      '\n' | '\r' | '\u{c}' => expect Rules.parse(text).forms.size == 2
      '\u{b}' | '\u{85}' | '\u{2028}' | '\u{2029}' => expect mistake_in(text)?.column == 23
      else => expect Rules.parse(text).forms.map(form => form.name) == ["g"]
    }
  }
}

test "quoted text can't run past the end of its line" {
  expect mistake_in("question a \"A?{each(line_endings)}\"")?.column == 15
}

test "quoted text can hold a tab, and any character that isn't a control" {
  (before, after) =
    each((`question a "A`, `?" form f "F" when a`), (`question a "A?" form f "F`, `" when a`))

  for code in 0..0x2100 {
    character = Char.of(u32(code)) else panic("the surrogates come later")
    if character == '"' { continue }
    is_refused = character != '\t' and "{character}".has_controls()
    expect mistake_in("{before}{character}{after}")?.offset
      == if is_refused { before.size } else { none }
  }
}
