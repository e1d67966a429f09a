// What belongs together in a value. More things do for a reader than hide a bar from MediaWiki, so
// this goes further than nesting.stet, which finds a call's fields.
import ./nesting { is_at }

const apostrophes = ascii_set("'")
const name_characters = ascii_set_where(c => c is 'a'..='z' | 'A'..='Z' | '0'..='9' | '-')
const entity_characters = ascii_set_where(c => c is 'a'..='z' | 'A'..='Z' | '0'..='9' | '#')

// One opening, closing or empty tag, without what it encloses.
data Tag { name: Text, is_closing: Bool, is_empty: Bool, end: Int }

fn tag_at(text: Str, start: Int) -> Tag? {
  if text[start] != '<' { return none }
  is_closing = is_at(text, start, "</")
  name_start = start + if is_closing { 2 } else { 1 }
  if text.get(name_start) is not some('a'..='z' | 'A'..='Z') { return none }

  var at = text.bytes.skip(name_start, name_characters)
  name = text[name_start..at].lower_ascii()
  if not nesting.is_tag_name_at(text, name_start, name) { return none }
  while (try text.get(at)) != '>' {
    if text[at] == '<' and nesting.sealed_end(text, at) is none { return none }
    at = nesting.next_at_top(text, at)
  }

  Tag { name, is_closing, is_empty: text[at - 1] == '/', end: at + 1 }
}

// No entity's name is a single letter, so "R&D;" isn't one.
fn entity_end(text: Str, start: Int) -> Int? {
  if text[start] != '&' { return none }
  end = text.bytes.skip(start + 1, entity_characters)
  if end - start > 2 and text.get(end) == ';' { end + 1 } else { none }
}

// A piece is never cut. It's a link, a template, a comment, a footnote or other sealed tag, a tag
// by itself, an entity such as &nbsp;, a run of apostrophes, or else one byte.
pub fn piece_end(text: Str, at: Int) -> Int {
  if text[at] == '\'' { return text.bytes.skip(at, apostrophes) }
  nesting.sealed_end(text, at)
    else nesting.group_end(text, at)
    else tag_at(text, at)?.end
    else entity_end(text, at)
    else (at + 1)
}

pub data Span { start: Int, end: Int }

pub fn pieces_of(text: Str) -> List<Span> {
  var pieces = List<Span>(), start = 0
  while start < text.size {
    end = piece_end(text, start)
    pieces.push(Span { start, end })
    start = end
  }

  pieces
}

type Bracket = round | square | grid | tag(name: Text)

// What's between the two ends of each bracket, table or tag. Each kind is matched by itself, so a
// stray one of another kind makes no difference.
fn bracketed(text: Str, pieces: [Span]) -> List<Span> {
  var insides = List<Span>(), unclosed = Map<Bracket, List<Int>>()
  for piece in pieces {
    bytes = text.bytes[piece.start..piece.end]
    (bracket, change): (Bracket, Int) = match bytes[0] {
      '(' => (:round, 1)
      ')' => (:round, -1)
      // A piece such as "[[[Bled]]" leaves a bracket open.
      '[' | ']' => (:square, bytes.count(c => c == '[') - bytes.count(c => c == ']'))
      '{' if bytes.size == 1 and is_at(text, piece.end, `{{!}}`) => (:grid, 1)
      '}' if text.bytes[..piece.start].ends_with(`{{!}}`) => (:grid, -1)
      else => {
        tag = tag_at(text, piece.start) else continue
        if tag.is_empty or tag.end != piece.end { continue }
        (:tag(tag.name), if tag.is_closing { -1 } else { 1 })
      }
    }

    edit starts = unclosed.get_or_insert(bracket, [])
    for _ in 0..change { starts.push(piece.end) }
    if change < 0 and starts.pop() is some(start) { insides.push(Span { start, end: piece.start }) }
  }

  insides
}

// What's in italics or in bold. Two apostrophes switch the one, three the other and five both.
fn emphasized(text: Str, pieces: [Span]) -> List<Span> {
  runs = pieces.filter(piece => text[piece.start] == '\'')
  var italics = runs.filter(run => run.end - run.start is not (1 | 3 | 4))
  var bold = runs.filter(run => run.end - run.start >= 3)

  // With one of each left over, MediaWiki reads three as an apostrophe and two: ''Titanic'''s.
  if italics.size % 2 == 1
      and bold.size % 2 == 1
      and bold.find_where(run => run.end - run.start < 5) is some(odd) {
    italics.push(bold.remove(odd))
    italics.sort_by(run => run.start)
  }

  between_pairs(italics) + between_pairs(bold)
}

fn between_pairs(runs: [Span]) -> List<Span> {
  List.filled_by(runs.size / 2, i => Span { start: runs[2 * i].end, end: runs[2 * i + 1].start })
}

// What's between the two ends of each pair among these pieces of a text.
pub fn insides_of(text: Str, pieces: [Span]) -> List<Span> {
  bracketed(text, pieces) + emphasized(text, pieces)
}
