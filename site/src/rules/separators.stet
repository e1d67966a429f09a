// Which separators count in a value, and where.
import ./nesting { is_at }
import ./spans { Span, insides_of, piece_end, pieces_of }

type Kind =
  // Nothing but letters and spaces, as in " and ". It counts just as it's typed, spaces and all.
  | word
  // Any other, such as ", ". It counts with or without the spaces around it.
  | sign
  // A sign that's typed with a space at both ends, as in " - ". It only counts between spaces.
  | spaced_sign
  // These count as those two do, but in any spelling of <br>.
  | line_break
  | spaced_line_break

// `text` is what's looked for, which for all but a word leaves out the spaces at its ends.
pub type Separator { kind: Kind, pub readonly text: Text }
  claim (@kind is :line_break | :spaced_line_break) == is_line_break(@text)

// `between` is what a pattern has between its parts.
pub fn Separator.new(between: Str) -> Separator {
  if between.bytes.all(c => c is 'a'..='z' | 'A'..='Z' | ' ') {
    return Separator { kind: :word, text: between }
  }

  text = between.trim()
  kind: Kind = if between.starts_with(" ") and between.ends_with(" ") {
    if is_line_break(text) { :spaced_line_break } else { :spaced_sign }
  } else {
    if is_line_break(text) { :line_break } else { :sign }
  }

  Separator { kind, text }
}

fn Separator.has_spellings(self) -> Bool { @kind is :line_break | :spaced_line_break }

// Whether a footnote can come straight after it, with no space between.
pub fn Separator.can_touch_footnote(self) -> Bool { not @text.ends_with(" ") }

// Returns its end, if it starts here in a way that its kind allows.
fn Separator.end_at(self, text: Str, at: Int) -> Int? {
  require 0 <= at < text.size
  claim if result is some(end) {
    at <= end <= text.size
      and if @has_spellings() {
        without_line_breaks(text.bytes[at..end]).is_empty()
      } else {
        text.bytes[at..end] == @text.bytes
      }
  }

  match @kind {
    :word | :sign => typed_end(text, at, @text)
    :spaced_sign => if_between_spaces(text, at, try typed_end(text, at, @text))
    :line_break => line_break_end(text, at)
    :spaced_line_break => if_between_spaces(text, at, try line_break_end(text, at))
  }
}

fn typed_end(text: Str, at: Int, typed: Str) -> Int? {
  if is_at(text, at, typed) { at + typed.size } else { none }
}

fn line_break_end(text: Str, at: Int) -> Int? {
  at + (try line_breaks.first_where(it => nesting.is_at_in_any_case(text, at, it))).size
}

// Gives `end` back, if there's a space of any kind just before `start` and just after `end`.
fn if_between_spaces(text: Str, start: Int, end: Int) -> Int? {
  var before = text[..start], after = text[end..]
  if (try before.next_back()).is_space() and (try after.next_char()).is_space() {
    end
  } else {
    none
  }
}

// These count as one another, in either case.
pub const line_breaks: List<Text> = ["<br>", "<br/>", "<br />"]

pub fn is_line_break(separator: [u8]) -> Bool {
  line_breaks.any(spelling => separator.equals_no_case_ascii(spelling))
}

// The characters that any of those is spelled with.
pub spec fn is_in_line_breaks(c: u8) -> Bool { c is '<' | 'b' | 'B' | 'r' | 'R' | ' ' | '/' | '>' }

pub spec fn without_line_breaks(text: [u8]) -> [u8] { text.filter(c => not is_in_line_breaks(c)) }

// Splits at each separator that isn't inside something. A parenthesis or a tag isn't inside itself,
// so it can be the separator. `after` is the rest of the value, which may close what `text` opens.
// Any spaces around a sign or a line break stay with the parts.
pub fn split(text: Str, separator: Separator, after: Str) -> List<Text> {
  claim not result.is_empty()
  claim is_line_break(separator.text) or result.join(separator.text) == text
  claim if is_line_break(separator.text) {
    without_line_breaks(result.join("")) == without_line_breaks(text)
  }

  // A value that has no separator needn't be searched for what could hide one.
  sought = if separator.has_spellings() { "<" } else { separator.text[..] }
  if sought.is_empty() or not text.contains(sought) { return [text] }

  depths = depths_of(text + after)
  var parts = List<Text>(), start = 0, at = 0
  while at < text.size {
    invariant 0 <= start <= at and start <= text.size
    invariant if separator.has_spellings() {
      without_line_breaks(parts.join("")) == without_line_breaks(text.bytes[..start])
    } else {
      parts.is_empty() and start == 0
        or not parts.is_empty()
          and parts.join(separator.text).bytes + separator.text.bytes == text.bytes[..start]
    }

    if separator.end_at(text, at) is some(end)
        and depths[at] == 0
        and not is_thousands_comma(text, at)
        and is_whole_pieces(text, at, end) {
      parts.push(text[start..at])
      at = end
      start = at
    } else {
      at = piece_end(text, at)
    }
  }

  parts.push(text[start..])
  parts
}

// The size of the web address that starts a text. It may have parentheses of its own, but one that
// it didn't open ends it. So does a bar, which in a value is always a template's or a link's.
fn address_size(text: Str) -> Int {
  var at = 0, size = 0, unclosed = 0
  for c in text.chars {
    if c == '(' { unclosed += 1 }
    if c == ')' { unclosed -= 1 }
    if unclosed < 0 or c.is_space() or c is '[' | ']' | '{' | '}' | '<' | '>' | '|' { break }
    at += c.utf8_size()
    if c is not (',' | '.' | ';') { size = at }
  }

  size
}

// An address isn't a piece, since a parenthesis or emphasis may open or close in it.
fn addresses_in(text: Str) -> List<Span> {
  var addresses = List<Span>(), at = 0
  while at < text.size {
    if nesting.is_at_in_any_case(text, at, "http://")
        or nesting.is_at_in_any_case(text, at, "https://") {
      end = at + address_size(text[at..])
      addresses.push(Span { start: at, end })
      at = end
    } else {
      at += 1
    }
  }

  addresses
}

// For each byte, how many things it's inside: an opener and its closer, or a web address.
fn depths_of(text: Str) -> List<Int> {
  var depths = List.filled(text.size + 1, 0)
  for inside in insides_of(text, pieces_of(text)) + addresses_in(text) {
    depths[inside.start] += 1
    depths[inside.end] -= 1
  }

  for at in 1..depths.size { depths[at] += depths[at - 1] }

  depths
}

const digits = ascii_set("0123456789")

fn is_thousands_comma(text: Str, at: Int) -> Bool {
  text[at] == ','
    and at > 0
    and text[at - 1].is_digit()
    and text.bytes.skip(at + 1, digits) == at + 4
}

fn is_whole_pieces(text: Str, start: Int, end: Int) -> Bool {
  var at = start
  while at < end { at = piece_end(text, at) }

  at == end
}

// Whether taking `before` and `after` from around these parts would leave one end of something in
// a part, as taking the outer parentheses from "(A), (B)" would.
pub fn strands_an_end(before: Str, parts: [Text], separator: Str, after: Str) -> Bool {
  if before.is_empty() and after.is_empty() { return false }

  text = before + parts.join(separator) + after
  (start, end) = (before.size, text.size - after.size)
  if [start, end].any(at => at > 0 and is_at(text, at - 1, "''")) { return true }

  var is_in_part = List.filled(text.size, false), at = start
  for part in parts {
    is_in_part[at..at + part.size].fill(true)
    at += part.size + separator.size
  }

  insides_of(text, pieces_of(text)).any(inside => {
    (opener, closer) = (inside.start - 1, inside.end)
    (opener < start and is_in_part[closer]) or (closer >= end and is_in_part[opener])
  })
}
