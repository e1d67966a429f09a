// Where a split or a rewrite's hole may cut a value. More things belong together for a reader than
// hide a bar from MediaWiki, so this goes further than `nesting.split`, which finds a call's
// fields.
import ./nesting { is_at }

const digits = ascii_set("0123456789")
const apostrophes = ascii_set("'")
const name_characters = ascii_set_where(c => c is 'a'..='z' | 'A'..='Z' | '0'..='9' | '-')
const entity_characters = ascii_set_where(c => c is 'a'..='z' | 'A'..='Z' | '0'..='9' | '#')

// One opening, closing or empty tag, without what it encloses.
data Tag { name: Text, is_closing: Bool, is_empty: Bool, end: Int }

fn tag_at(text: Str, start: Int) -> Tag? {
  if text[start] != '<' { return none }
  is_closing = is_at(text, start, "</")
  name_start = start + if is_closing { 2 } else { 1 }
  if text.get(name_start) is not some('a'..='z' | 'A'..='Z') { return none }

  var at = text.bytes.skip(name_start, name_characters)
  name = text[name_start..at].lower_ascii()
  if not nesting.is_tag_name_at(text, name_start, name) { return none }
  while (try text.get(at)) != '>' {
    if text[at] == '<' and nesting.sealed_end(text, at) is none { return none }
    at = nesting.next_at_top(text, at)
  }

  Tag { name, is_closing, is_empty: text[at - 1] == '/', end: at + 1 }
}

// No entity's name is a single letter, so "R&D;" isn't one.
fn entity_end(text: Str, start: Int) -> Int? {
  if text[start] != '&' { return none }
  end = text.bytes.skip(start + 1, entity_characters)
  if end - start > 2 and text.get(end) == ';' { end + 1 } else { none }
}

// A piece is never cut. It's a link, a template, a comment, a footnote or other sealed tag, a tag
// by itself, an entity such as &nbsp;, a run of apostrophes, or else one byte.
fn piece_end(text: Str, at: Int) -> Int {
  if text[at] == '\'' { return text.bytes.skip(at, apostrophes) }
  nesting.sealed_end(text, at)
    else nesting.group_end(text, at)
    else tag_at(text, at)?.end
    else entity_end(text, at)
    else (at + 1)
}

data Span { start: Int, end: Int }

fn pieces_of(text: Str) -> List<Span> {
  var pieces = List<Span>(), start = 0
  while start < text.size {
    end = piece_end(text, start)
    pieces.push(Span { start, end })
    start = end
  }

  pieces
}

type Opener = round | square | grid | tag(name: Text)

// What's between the two ends of each bracket, table or tag. Each kind is matched by itself, so a
// stray one of another kind makes no difference.
fn bracketed(text: Str, pieces: [Span]) -> List<Span> {
  var insides = List<Span>(), unclosed = Map<Opener, List<Int>>()
  for piece in pieces {
    bytes = text.bytes[piece.start..piece.end]
    (opener, change): (Opener, Int) = match bytes[0] {
      '(' => (:round, 1)
      ')' => (:round, -1)
      // A piece such as "[[[Bled]]" leaves a bracket open.
      '[' | ']' => (:square, bytes.count(c => c == '[') - bytes.count(c => c == ']'))
      '{' if bytes.size == 1 and is_at(text, piece.end, `{{!}}`) => (:grid, 1)
      '}' if text.bytes[..piece.start].ends_with(`{{!}}`) => (:grid, -1)
      else => {
        tag = tag_at(text, piece.start) else continue
        if tag.is_empty or tag.end != piece.end { continue }
        (:tag(tag.name), if tag.is_closing { -1 } else { 1 })
      }
    }

    edit starts = unclosed.get_or_insert(opener, [])
    for _ in 0..change { starts.push(piece.end) }
    if change < 0 and starts.pop() is some(start) { insides.push(Span { start, end: piece.start }) }
  }

  insides
}

// What's in italics or in bold. Two apostrophes switch the one, three the other and five both.
fn emphasized(text: Str, pieces: [Span]) -> List<Span> {
  runs = pieces.filter(piece => text[piece.start] == '\'')
  var italics = runs.filter(run => run.end - run.start is not (1 | 3 | 4))
  var bold = runs.filter(run => run.end - run.start >= 3)

  // With one of each left over, MediaWiki reads three as an apostrophe and two: ''Titanic'''s.
  if italics.size % 2 == 1
      and bold.size % 2 == 1
      and bold.find_where(run => run.end - run.start < 5) is some(odd) {
    italics.push(bold.remove(odd))
    italics.sort_by(run => run.start)
  }

  between_pairs(italics) + between_pairs(bold)
}

fn between_pairs(runs: [Span]) -> List<Span> {
  List.filled_by(runs.size / 2, i => Span { start: runs[2 * i].end, end: runs[2 * i + 1].start })
}

fn insides_of(text: Str) -> List<Span> {
  pieces = pieces_of(text)
  bracketed(text, pieces) + emphasized(text, pieces)
}

// The size of the web address that starts a text. It may have parentheses of its own, but one that
// it didn't open ends it. So does a bar, which in a value is always a template's or a link's.
fn address_size(text: Str) -> Int {
  var at = 0, size = 0, unclosed = 0
  for c in text.chars {
    if c == '(' { unclosed += 1 }
    if c == ')' { unclosed -= 1 }
    if unclosed < 0 or c.is_space() or c is '[' | ']' | '{' | '}' | '<' | '>' | '|' { break }
    at += c.utf8_size()
    if c is not (',' | '.' | ';') { size = at }
  }

  size
}

// An address isn't a piece, since a parenthesis or emphasis may open or close in it.
fn addresses_in(text: Str) -> List<Span> {
  var addresses = List<Span>(), at = 0
  while at < text.size {
    if nesting.is_at_in_any_case(text, at, "http://")
        or nesting.is_at_in_any_case(text, at, "https://") {
      end = at + address_size(text[at..])
      addresses.push(Span { start: at, end })
      at = end
    } else {
      at += 1
    }
  }

  addresses
}

// For each byte, how many things it's inside: an opener and its closer, or a web address.
fn depths_of(text: Str) -> List<Int> {
  var depths = List.filled(text.size + 1, 0)
  for inside in insides_of(text) + addresses_in(text) {
    depths[inside.start] += 1
    depths[inside.end] -= 1
  }

  for at in 1..depths.size { depths[at] += depths[at - 1] }

  depths
}

fn is_thousands_comma(text: Str, at: Int) -> Bool {
  text[at] == ','
    and at > 0
    and text[at - 1].is_digit()
    and text.bytes.skip(at + 1, digits) == at + 4
}

fn is_whole_pieces(text: Str, start: Int, end: Int) -> Bool {
  var at = start
  while at < end { at = piece_end(text, at) }

  at == end
}

// These count as one another, in either case.
pub const line_breaks: List<Text> = ["<br>", "<br/>", "<br />"]

pub fn is_line_break(separator: [u8]) -> Bool {
  line_breaks.any(spelling => separator.equals_no_case_ascii(spelling))
}

// The characters that any of those is spelled with.
pub spec fn is_in_line_breaks(c: u8) -> Bool { c is '<' | 'b' | 'B' | 'r' | 'R' | ' ' | '/' | '>' }

pub spec fn without_line_breaks(text: [u8]) -> [u8] { text.filter(c => not is_in_line_breaks(c)) }

fn separator_end(text: Str, at: Int, separator: Str, is_break: Bool) -> Int? {
  require 0 <= at < text.size
  claim if result is some(end) {
    at <= end <= text.size
      and if is_break {
        without_line_breaks(text.bytes[at..end]).is_empty()
      } else {
        text.bytes[at..end] == separator.bytes
      }
  }

  if not is_break {
    return if is_at(text, at, separator) { at + separator.size } else { none }
  }

  at + (try line_breaks.first_where(it => nesting.is_at_in_any_case(text, at, it))).size
}

fn is_between_spaces(text: Str, start: Int, end: Int) -> Bool {
  var before = text[..start], after = text[end..]
  before.next_back() is some(left)
    and left.is_space()
    and after.next_char() is some(right)
    and right.is_space()
}

// Splits at each separator that isn't inside something. A parenthesis or a tag isn't inside itself,
// so it can be the separator. `after` is the rest of the value, which may close what `text` opens.
// With `needs_spaces`, a separator only counts between two spaces, which stay with the parts.
pub fn split(text: Str, separator: Str, after: Str, needs_spaces: Bool = false) -> List<Text> {
  claim not result.is_empty()
  claim is_line_break(separator) or result.join(separator) == text
  claim if is_line_break(separator) {
    without_line_breaks(result.join("")) == without_line_breaks(text)
  }

  is_break = is_line_break(separator)
  if separator.is_empty() or not text.contains(if is_break { "<" } else { separator }) {
    return [text]
  }

  depths = depths_of(text + after)
  var parts = List<Text>(), start = 0, at = 0
  while at < text.size {
    invariant 0 <= start <= at and start <= text.size
    invariant if is_break {
      without_line_breaks(parts.join("")) == without_line_breaks(text.bytes[..start])
    } else {
      parts.is_empty() and start == 0
        or not parts.is_empty()
          and parts.join(separator).bytes + separator.bytes == text.bytes[..start]
    }

    if separator_end(text, at, separator, is_break) is some(end)
        and (not needs_spaces or is_between_spaces(text, at, end))
        and depths[at] == 0
        and not is_thousands_comma(text, at)
        and is_whole_pieces(text, at, end) {
      parts.push(text[start..at])
      at = end
      start = at
    } else {
      at = piece_end(text, at)
    }
  }

  parts.push(text[start..])
  parts
}

// Whether taking `before` and `after` from around these parts would leave one end of something in
// a part, as taking the outer parentheses from "(A), (B)" would.
pub fn strands_an_end(before: Str, parts: [Text], separator: Str, after: Str) -> Bool {
  if before.is_empty() and after.is_empty() { return false }

  text = before + parts.join(separator) + after
  (start, end) = (before.size, text.size - after.size)
  if [start, end].any(at => at > 0 and is_at(text, at - 1, "''")) { return true }

  var is_in_part = List.filled(text.size, false), at = start
  for part in parts {
    is_in_part[at..at + part.size].fill(true)
    at += part.size + separator.size
  }

  insides_of(text).any(inside => {
    (opener, closer) = (inside.start - 1, inside.end)
    (opener < start and is_in_part[closer]) or (closer >= end and is_in_part[opener])
  })
}

// The stretches of a piece that hold text of their own, which leaves out its brackets.
fn contents_of(text: Str, piece: Span) -> List<Span> {
  source = text.bytes[piece.start..piece.end]
  if source.size == 1 or source[0] == '\'' { return [] }

  (start, end) = (piece.start, piece.end)
  if source.starts_with("<!--") {
    // One that's never closed ends at a place that belongs to the text around it.
    if not source[4..].ends_with("-->") { return [] }
    return [Span { start: start + 4, end: end - 3 }]
  }

  if source[0] == '<' and nesting.sealed_end(text, start) is not none {
    opened = start + (source.find('>') else panic("a tag has an end")) + 1
    closing = start + (source.find_last('<') else panic("a tag has a start"))
    if opened <= closing {
      return [
        Span { start: start + 1, end: opened - 1 },
        Span { start: opened, end: closing },
        Span { start: closing + 1, end: end - 1 },
      ]
    }
  }

  // A template whose name starts with another has three braces in a row too.
  is_parameter = source.starts_with(`{{{`) and nesting.group_end(text, start + 2) is none
  width = if is_parameter { 3 } else if source[0] is '{' | '[' { 2 } else { 1 }
  [Span { start: start + width, end: end - width }]
}

// What a place in a value is inside. `opened_at` is where the inside of the latest of those things
// starts. Nothing opens again once it has closed, so that and their number tell which they all are.
pub data Context { opened_at: Int, depth: Int }

// Gives each place in a text its context, from before the first byte to after the last. Two places
// have the same one just if the text between them has both ends of each thing, or neither. A place
// in the middle of an end, such as "[[", has none.
pub fn contexts_of(text: Str) -> List<Context?> {
  claim result.size == text.size + 1

  var contexts = List<Context?>.filled(text.size + 1, none)
  var scopes: List<Span> = [Span { start: 0, end: text.size }]
  while scopes.pop() is some(scope) {
    // Nothing in a piece pairs up with what's outside it.
    part = text[scope.start..scope.end]
    pieces = pieces_of(part)
    insides = (bracketed(part, pieces) + emphasized(part, pieces)).sorted_by(it => it.start)
    ends = insides.map(it => it.end).sorted()
    var open = List<Span>(), opened = 0, closed = 0
    for at in pieces.map(piece => piece.start) + [part.size] {
      while insides.get(opened) is some(inside) and inside.start <= at {
        open.push(inside)
        opened += 1
      }

      while ends.get(closed) is some(end) and end < at { closed += 1 }
      while open.last() is some(latest) and latest.end < at { _ = open.pop() }

      opened_at = scope.start + (open.last()?.start else 0)
      contexts[scope.start + at] = Context { opened_at, depth: opened - closed }
    }

    for inner in pieces.flat_map(piece => contents_of(part, piece)) {
      scopes.push(Span { start: scope.start + inner.start, end: scope.start + inner.end })
    }
  }

  contexts
}
