// Reads a prompt or a title.

part of tokens

const quote_or_line_end = ascii_set_where(c => c == '"' or line_ends.has(c))

// Reads text in double quotes, in which two quotes stand for one. It has to end on its own line,
// or a forgotten quote could swallow the declarations that follow.
pub fn Tokens.read_quoted(edit self) -> Text {
  claim if succeeds { is_printable(result) }
  claim @remaining() <= old @remaining()

  if not @eat_symbol("\"") { fail @mistake_here("expected text in double quotes") }

  var text = "", from_start = copy @input
  loop {
    text.add(@input.eat_until_one_of(quote_or_line_end))
    if not @input.eat("\"") { fail @mistake_here("expected a closing quote") }
    if not @input.eat("\"") { break }
    text.push('"')
  }

  // The first test only saves time.
  if text.has_controls() and text.chars.any(is_barred_control) {
    _ = from_start.eat_chars_while(c => not is_barred_control(c))
    fail @mistake_at(
      from_start.offset(),
      "a prompt or a title can't hold a control character other than a tab",
    )
  }

  prove every c in text.char_list() { not is_barred_control(c) }
  text
}

// Printed in a terminal, these could clear the screen or overwrite a verdict.
fn is_barred_control(c: Char) -> Bool {
  c != '\t' and c is '\u{0}'..='\u{1f}' | '\u{7f}'..='\u{9f}'
}

// This is only for claims. It's kept apart from `is_barred_control`, in order to check that.
pub spec fn is_printable(text: Str) -> Bool {
  every code in utf8_chars(text) { code == 0x09 or 0x20 <= code <= 0x7e or code >= 0xa0 }
}
