// Skips comments, and refuses a declaration that carries on past a commented-out start.
//
// What follows such a comment may be the rest of that form or `let`, which would silently change
// the declaration above it. So the first token after it is the cutoff, and the declaration that's
// being read has to end before that.

part of tokens

const comment_padding = ascii_set("# \t")

// Skips to the next declaration, which has no cutoff yet. Returns false at the end of the text.
pub fn Tokens.start_declaration(edit self) -> Bool {
  claim @remaining() <= old @remaining()

  @skip_blanks()
  @cutoff = none
  not @input.is_at_end()
}

// Takes the offset at which the declaration ended, or else that of a mistake in it, and fails if
// that's past the cutoff. So of carrying on and another mistake, the first is reported.
pub fn Tokens.end_declaration(self, offset: Size) {
  if @cutoff is some(cutoff) and cutoff < offset {
    fail @mistake_at(cutoff, "a declaration can't carry on past a commented-out `form` or `let`")
  }
}

// The scanner's own comments won't do, since only LF ends them.
fn Tokens.skip_comments_and_set_cutoff(edit self, token_end: Size) {
  claim @remaining() <= old @remaining()

  while @input.eat_token("#") { _ = @input.eat_chars_while(c => not ends_comment(c)) }
  if @cutoff is none and has_commented_out_start(@input.text_since(token_end)) {
    @cutoff = @input.offset()
  }
}

// Editors disagree on whether the last four start a new line. They aren't spaces, so they're
// refused after a comment just as between two words.
fn ends_comment(c: Char) -> Bool {
  is_line_end(c) or c is '\u{c}' | '\u{b}' | '\u{85}' | '\u{2028}' | '\u{2029}'
}

// Takes all that lies between two tokens. Its first and last lines don't count, since they hold
// those tokens too.
fn has_commented_out_start(blanks: Str) -> Bool {
  var rest = blanks.cut_in(line_ends).1 else return false
  while rest.cut_in(line_ends) is (line, some(after)) {
    if is_commented_out_start(line) { return true }
    rest = after
  }

  false
}

// Takes a line that has no token.
fn is_commented_out_start(line: Str) -> Bool {
  var comment = scan.new(line.trim_start().trim_start_chars(comment_padding))
  symbol = match comment.eat_while(name_characters) {
    "form" => "\""
    "let" => "="
    else => return false
  }

  is_name(comment.eat_word(name_characters)) and comment.eat_token(symbol)
}
