// Which separators count in a value, and where.
import ./nesting { is_at }
import ./spans { Span, insides_of, piece_end, pieces_of }

const digits = ascii_set("0123456789")

// The size of the web address that starts a text. It may have parentheses of its own, but one that
// it didn't open ends it. So does a bar, which in a value is always a template's or a link's.
fn address_size(text: Str) -> Int {
  var at = 0, size = 0, unclosed = 0
  for c in text.chars {
    if c == '(' { unclosed += 1 }
    if c == ')' { unclosed -= 1 }
    if unclosed < 0 or c.is_space() or c is '[' | ']' | '{' | '}' | '<' | '>' | '|' { break }
    at += c.utf8_size()
    if c is not (',' | '.' | ';') { size = at }
  }

  size
}

// An address isn't a piece, since a parenthesis or emphasis may open or close in it.
fn addresses_in(text: Str) -> List<Span> {
  var addresses = List<Span>(), at = 0
  while at < text.size {
    if nesting.is_at_in_any_case(text, at, "http://")
        or nesting.is_at_in_any_case(text, at, "https://") {
      end = at + address_size(text[at..])
      addresses.push(Span { start: at, end })
      at = end
    } else {
      at += 1
    }
  }

  addresses
}

// For each byte, how many things it's inside: an opener and its closer, or a web address.
fn depths_of(text: Str) -> List<Int> {
  var depths = List.filled(text.size + 1, 0)
  for inside in insides_of(text, pieces_of(text)) + addresses_in(text) {
    depths[inside.start] += 1
    depths[inside.end] -= 1
  }

  for at in 1..depths.size { depths[at] += depths[at - 1] }

  depths
}

fn is_thousands_comma(text: Str, at: Int) -> Bool {
  text[at] == ','
    and at > 0
    and text[at - 1].is_digit()
    and text.bytes.skip(at + 1, digits) == at + 4
}

fn is_whole_pieces(text: Str, start: Int, end: Int) -> Bool {
  var at = start
  while at < end { at = piece_end(text, at) }

  at == end
}

// These count as one another, in either case.
pub const line_breaks: List<Text> = ["<br>", "<br/>", "<br />"]

pub fn is_line_break(separator: [u8]) -> Bool {
  line_breaks.any(spelling => separator.equals_no_case_ascii(spelling))
}

// The characters that any of those is spelled with.
pub spec fn is_in_line_breaks(c: u8) -> Bool { c is '<' | 'b' | 'B' | 'r' | 'R' | ' ' | '/' | '>' }

pub spec fn without_line_breaks(text: [u8]) -> [u8] { text.filter(c => not is_in_line_breaks(c)) }

fn separator_end(text: Str, at: Int, separator: Str, is_break: Bool) -> Int? {
  require 0 <= at < text.size
  claim if result is some(end) {
    at <= end <= text.size
      and if is_break {
        without_line_breaks(text.bytes[at..end]).is_empty()
      } else {
        text.bytes[at..end] == separator.bytes
      }
  }

  if not is_break {
    return if is_at(text, at, separator) { at + separator.size } else { none }
  }

  at + (try line_breaks.first_where(it => nesting.is_at_in_any_case(text, at, it))).size
}

fn is_between_spaces(text: Str, start: Int, end: Int) -> Bool {
  var before = text[..start], after = text[end..]
  before.next_back() is some(left)
    and left.is_space()
    and after.next_char() is some(right)
    and right.is_space()
}

// Splits at each separator that isn't inside something. A parenthesis or a tag isn't inside itself,
// so it can be the separator. `after` is the rest of the value, which may close what `text` opens.
// With `needs_spaces`, a separator only counts between two spaces, which stay with the parts.
pub fn split(text: Str, separator: Str, after: Str, needs_spaces: Bool = false) -> List<Text> {
  claim not result.is_empty()
  claim is_line_break(separator) or result.join(separator) == text
  claim if is_line_break(separator) {
    without_line_breaks(result.join("")) == without_line_breaks(text)
  }

  is_break = is_line_break(separator)
  if separator.is_empty() or not text.contains(if is_break { "<" } else { separator }) {
    return [text]
  }

  depths = depths_of(text + after)
  var parts = List<Text>(), start = 0, at = 0
  while at < text.size {
    invariant 0 <= start <= at and start <= text.size
    invariant if is_break {
      without_line_breaks(parts.join("")) == without_line_breaks(text.bytes[..start])
    } else {
      parts.is_empty() and start == 0
        or not parts.is_empty()
          and parts.join(separator).bytes + separator.bytes == text.bytes[..start]
    }

    if separator_end(text, at, separator, is_break) is some(end)
        and (not needs_spaces or is_between_spaces(text, at, end))
        and depths[at] == 0
        and not is_thousands_comma(text, at)
        and is_whole_pieces(text, at, end) {
      parts.push(text[start..at])
      at = end
      start = at
    } else {
      at = piece_end(text, at)
    }
  }

  parts.push(text[start..])
  parts
}

// Whether taking `before` and `after` from around these parts would leave one end of something in
// a part, as taking the outer parentheses from "(A), (B)" would.
pub fn strands_an_end(before: Str, parts: [Text], separator: Str, after: Str) -> Bool {
  if before.is_empty() and after.is_empty() { return false }

  text = before + parts.join(separator) + after
  (start, end) = (before.size, text.size - after.size)
  if [start, end].any(at => at > 0 and is_at(text, at - 1, "''")) { return true }

  var is_in_part = List.filled(text.size, false), at = start
  for part in parts {
    is_in_part[at..at + part.size].fill(true)
    at += part.size + separator.size
  }

  insides_of(text, pieces_of(text)).any(inside => {
    (opener, closer) = (inside.start - 1, inside.end)
    (opener < start and is_in_part[closer]) or (closer >= end and is_in_part[opener])
  })
}
