// Lays random rules out as different people and editors would, with spaces, comments and line
// endings between any two tokens.

import random
import ./model { Firm }

pub const question_count = 6
pub const line_endings: List<Text> = ["\n", "\r\n", "\r"]
const comments: List<Text> = [" ", "#", " # or q0", `# Señor's "rule (`]

// Where a token starts.
pub data Place { offset: Size, line: Int, column: Int }

pub data Page {
  text: Text = "",
  line: Int = 1,
  column: Int = 1,
  places: List<Place> = [],
  declarations: List<Place> = [],
}

fn Page.write(edit self, words: Str) {
  @text.add(words)
  @column += words.char_count()
}

pub fn laid_out(firm: Firm, edit rng: random.Rng) -> Page {
  byte_order_mark = if rng.below(2) == 0 { "\u{feff}" } else { "" }
  var page = Page { text: byte_order_mark }, spaced = firm.source()
  for symbol in ["(", ")", ","] { spaced = spaced.replace(symbol, " {symbol} ") }
  for token in spaced.words() {
    while rng.below(3) == 0 {
      page.text.add(comments[rng.below(comments.size)] + line_endings[rng.below(line_endings.size)])
      (page.line, page.column) = (page.line + 1, 1)
    }

    place = Place { offset: page.text.size, line: page.line, column: page.column }
    page.places.push(place)
    if token is "question" | "fact" | "let" | "form" { page.declarations.push(place) }
    page.write(token)
    page.write(if rng.below(4) == 0 { "\t" } else { " " })
  }

  page
}

pub fn Page.with_inserted(self, place: Place, inserted: Str) -> Text {
  "{@text[..place.offset]}{inserted}{@text[place.offset..]}"
}

// Ends the current line, and puts this one among a few that are blank or other comments.
pub fn on_its_own(line: Str, edit rng: random.Rng) -> Text {
  var lines = List.filled_by(rng.below(3), _ => comments[rng.below(comments.size)])
  lines.insert(rng.below(lines.size + 1), line)
  ending = line_endings[rng.below(line_endings.size)]
  "{ending}{lines.join(ending)}{ending}"
}
