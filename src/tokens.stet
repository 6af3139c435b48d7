// Reads the text of a firm's rules a token at a time, for the grammar in parser.stet.

import scan { ParseError, Scanner }
import ./lines { byte_order_mark, is_line_end, line_ends }

part comments, quoted_text

must only panic explicitly

const name_characters = ascii_set_where(c => c is 'a'..='z' | 'A'..='Z' | '0'..='9' | '_' | '-')
const keywords: List<Text> = ["question", "let", "form", "when", "and", "or", "not", "at"]

pub type Tokens {
  input: Scanner,
  cutoff: Size? = none,  // Only comments.stet uses this, and explains it.
}

pub fn Tokens.new(text: Str) -> Tokens {
  var input = scan.new(text)
  _ = input.eat(byte_order_mark)
  Tokens { input }
}

// These two count the bytes that have been read, and those that haven't.
pub inline fn Tokens.offset(self) -> Size { @input.offset() }
pub inline fn Tokens.remaining(self) -> Size { @input.remaining() }

// Skips to the next token, and returns where it starts.
pub fn Tokens.next_offset(edit self) -> Size {
  claim @remaining() <= old @remaining()

  @skip_blanks()
  @input.offset()
}

pub fn Tokens.eat_symbol(edit self, symbol: Str) -> Bool {
  claim @remaining() <= old @remaining() - if result { symbol.size } else { 0 }

  @skip_blanks()
  @input.eat(symbol)
}

pub fn Tokens.expect_symbol(edit self, symbol: Str) {
  claim @remaining() <= old @remaining()

  if not @eat_symbol(symbol) { fail @mistake_here("expected `{symbol}`") }
}

pub fn Tokens.eat_keyword(edit self, keyword: Str) -> Bool {
  claim @remaining() <= old @remaining() - if result { keyword.size } else { 0 }

  @skip_blanks()
  @input.eat_keyword(keyword, name_characters)
}

pub fn Tokens.expect_keyword(edit self, keyword: Str) {
  claim @remaining() <= old @remaining()

  if not @eat_keyword(keyword) { fail @mistake_here("expected `{keyword}`") }
}

pub fn Tokens.read_name(edit self) -> Text {
  claim if succeeds { @remaining() < old @remaining() }

  offset = @next_offset()
  name: Text = @input.eat_word(name_characters)
  if not is_name(name) { fail @mistake_at(offset, "expected a name") }
  name
}

inline fn is_name(word: Str) -> Bool { not word.is_empty() and not keywords.has(word) }

// Reads a word, and returns none if it isn't a number.
pub fn Tokens.read_number(edit self) -> Int? {
  claim @remaining() <= old @remaining()

  @skip_blanks()
  @input.eat_word(name_characters).to_int()
}

// Skips spaces and comments. It runs several times for each token, so it's kept small.
inline fn Tokens.skip_blanks(edit self) {
  claim @remaining() <= old @remaining()

  token_end = @input.offset()
  if @input.skip_to_token() == '#' { @skip_comments_and_set_cutoff(token_end) }
}

pub fn Tokens.mistake_here(self, message: Str) -> ParseError { @mistake_at(@offset(), message) }

pub fn Tokens.mistake_at(self, offset: Size, message: Str) -> ParseError {
  lines.mistake_at(@input.text, offset, message)
}
