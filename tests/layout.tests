// Lays random rules out as different people and editors would, with spaces, comments and line
// endings between any two tokens.

import interview { Rules }
import random
import /src/helpers { report_on }
import ./model { Firm, random_answers, random_firm }
import ./plain_report { packed, plain_verdicts }

const question_count = 6
const line_endings: List<Text> = ["\n", "\r\n", "\r"]
const comments: List<Text> = [" ", "#", " # or q0", `# Señor's "rule (`]

// Where a token starts.
data Place { offset: Size, line: Int, column: Int }

data Page { text: Text = "", line: Int = 1, column: Int = 1, places: List<Place> = [] }

fn Page.write(edit self, words: Str) {
  @text.add(words)
  @column += words.char_count()
}

fn laid_out(firm: Firm, edit rng: random.Rng) -> Page {
  byte_order_mark = if rng.below(2) == 0 { "\u{feff}" } else { "" }
  var page = Page { text: byte_order_mark }, spaced = firm.source()
  for symbol in ["(", ")", ","] { spaced = spaced.replace(symbol, " {symbol} ") }
  for token in spaced.words() {
    while rng.below(3) == 0 {
      page.text.add(comments[rng.below(comments.size)] + line_endings[rng.below(line_endings.size)])
      (page.line, page.column) = (page.line + 1, 1)
    }

    page.places.push(Place { offset: page.text.size, line: page.line, column: page.column })
    page.write(token)
    page.write(if rng.below(4) == 0 { "\t" } else { " " })
  }

  page
}

test "layout changes no rule" (seed: u32) {
  var rng = random.new(seed)
  firm = random_firm(edit rng, question_count)
  rules = Rules.parse(laid_out(firm, edit rng).text)
  for _ in 0..8 {
    answers = random_answers(edit rng, question_count)
    expect report_on(rules, packed(answers)).verdicts == plain_verdicts(firm, answers)
  }
}

fn refused_at(text: Str) -> Place? {
  _ = Rules.parse(text) catch e {
    return Place { offset: e.offset, line: e.line, column: e.column }
  }

  none
}

test "a stray character is reported where it is" (seed: u32) {
  var rng = random.new(seed)
  firm = random_firm(edit rng, question_count)
  Page { text, places, .. } = laid_out(firm, edit rng)
  place = places[rng.below(places.size)]
  expect refused_at("{text[..place.offset]}§{text[place.offset..]}") == place
}

// The last of Unicode's line breaks is U+2029.
test "a comment hides nothing that an editor may show on the next line" {
  for code in 0..0x2100 {
    character = Char.of(u32(code)) else panic("the surrogates come later")
    text = "question a \"A?\" # Note{character}form f \"F\" when a"
    match character {
      '\n' | '\r' | '\u{c}' => expect Rules.parse(text).forms.size == 1
      '\u{b}' | '\u{85}' | '\u{2028}' | '\u{2029}' => expect refused_at(text)?.column == 23
      else => expect Rules.parse(text).forms.is_empty()
    }
  }
}

test "quoted text can't run past the end of its line" {
  expect refused_at("question a \"A?{each(line_endings)}\"")?.column == 15
}
