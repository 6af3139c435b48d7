// What ends a line of a firm's rules, and so which line and column a mistake is at.

import scan { ParseError }

must only panic explicitly

// A line ends in LF or CR, and the pair CR LF ends just one.
pub inline fn is_line_end(c: Char) -> Bool { c is '\n' | '\r' }
pub const line_ends = ascii_set_where(byte => is_line_end(Char(byte)))
const paired_line_end = "\r\n"

// Some Windows editors begin a file with this, and don't show it.
pub const byte_order_mark = "\u{feff}"

// Gives a mistake the line and column that an editor would. The scanner's own errors won't do,
// since they count lines by LF alone, and give a byte order mark a column.
pub fn mistake_at(text: Str, offset: Size, message: Str) -> ParseError {
  before = text.first_bytes(offset).trim_prefix(byte_order_mark)
  ended = before.bytes.count(byte => line_ends.has(byte)) - before.count(paired_line_end)
  last_end = before.bytes.find_last_where(byte => line_ends.has(byte)) else -1
  last_line = before.last_bytes(before.size - last_end - 1)
  ParseError { message, offset, line: ended + 1, column: last_line.char_count() + 1 }
}
