// How wikitext nests. A bar or a comma that's inside a link, a template, a comment or a footnote
// belongs to that, and not to the text around it.
import ./markup
import ./scanning

// MediaWiki doesn't look for bars or braces inside these tags. All but the last are extension tags,
// and these are the ones that Wikipedia has.
pub const sealed_tags: List<Text> = [
  "ref", "references", "nowiki", "pre", "math", "chem", "gallery", "imagemap", "mapframe",
  "maplink", "poem", "score", "source", "syntaxhighlight", "templatedata", "timeline",
  "categorytree", "ce", "charinsert", "graph", "hiero", "indicator", "inputbox", "langconvert",
  "page-collection", "phonos", "section", "templatestyles", "includeonly",
]

// This text would close any sealed tag that's open before it, even one that lacks its own `>`.
pub const every_closing_tag: Text = ">" + sealed_tags.map(name => "</{name}>").join("")

pub fn is_at(text: Str, at: Int, part: Str) -> Bool { text.bytes[at..].starts_with(part) }

pub fn is_at_in_any_case(text: Str, at: Int, part: Str) -> Bool {
  part.size <= text.size - at and text.bytes[at..at + part.size].equals_no_case_ascii(part)
}

// Returns the position just past the next `part`.
fn past(text: Str, from: Int, part: Str) -> Int? {
  require 0 <= from <= text.size
  claim result == scanning.past(text, from, part)

  from + (try text.bytes[from..].find_bytes(part)) + part.size
}

// A comment that's never closed runs to the end of the text, as it does in MediaWiki.
pub fn comment_end(text: Str, at: Int) -> Int? {
  require 0 <= at < text.size
  claim result == scanning.comment_end(text, at)
  claim if result is some(end) { at + 4 <= end <= text.size and text.is_boundary(end) }

  if not is_at(text, at, "<!--") { return none }
  past(text, at + 4, "-->") else text.size
}

pub fn is_tag_name_at(text: Str, at: Int, name: Str) -> Bool {
  is_at_in_any_case(text, at, name)
    and text.get(at + name.size) is some(' ' | '\t' | '\r' | '\n' | '/' | '>')
}

pub fn tag_end(text: Str, at: Int, name: Str) -> Int? {
  require 0 <= at < text.size
  claim result == scanning.tag_end(text, at, name)
  claim if result is some(end) { at < end <= text.size and text.is_boundary(end) }
  claim never panics
  claim terminates

  if text[at] != '<' or not is_tag_name_at(text, at + 1, name) { return none }
  var end = try past(text, at, ">")
  if text[end - 2] == '/' { return end }

  loop {
    invariant at < end <= text.size
    invariant scanning.closing_tag_end(text, end, name) == scanning.tag_end(text, at, name)

    end = try past(text, end, "</")
    if is_tag_name_at(text, end, name) { return past(text, end, ">") }
  }
}

// Returns the end of the comment or sealed tag that starts here, if one does.
pub fn sealed_end(text: Str, at: Int) -> Int? {
  require 0 <= at < text.size
  claim if result is some(end) { at < end <= text.size and text.is_boundary(end) }
  claim result == scanning.sealed_end(text, at)
  claim result is none or markup.opens_quote(text, at)
  claim never panics
  claim terminates

  if text[at] != '<' { return none }
  for index, name in sealed_tags {
    invariant scanning.sealed_end_from(text, at, index) == scanning.sealed_end(text, at)

    if tag_end(text, at, name) is some(end) { return end }
  }

  comment_end(text, at)
}

const open_braces = ascii_set(`{`)

// The brackets of a link, or those of a run of braces that are still open.
data Opener { closer: u8, count: Int } where count >= 2

fn opener_at(text: Str, at: Int) -> Opener? {
  require 0 <= at < text.size
  claim (result is none) == (scanning.opener_at(text, at) is none)
  claim if result is some(opener) {
    scanning.opener_at(text, at) == (opener.closer, opener.count)
  }

  claim never panics
  claim terminates

  if text[at] is not ('{' | '[') or text.get(at + 1) != text[at] { return none }
  if text[at] == '[' { return Opener { closer: ']', count: 2 } }
  Opener { closer: '}', count: text.bytes.skip(at, open_braces) - at }
}

spec fn as_pairs(openers: [Opener]) -> [(u8, Int)] {
  openers.map(opener => (opener.closer, opener.count))
}

// Returns the end of the template or link that starts here, if one does and it's closed. As in
// MediaWiki, a run of braces is closed from its end, by three for a parameter or else by two, and
// one that's left over is just text. So {{{!}} is a lone brace and then a template.
pub fn group_end(text: Str, start: Int) -> Int? {
  require 0 <= start < text.size
  claim result == scanning.group_end(text, start)
  claim if result is some(end) { start + 4 <= end <= text.size and text.is_boundary(end) }
  claim if result is some(end) and text[start] == '{' { appears_at(text, `}}`, end - 2) }
  claim never panics
  claim terminates

  first = try opener_at(text, start)
  var unclosed: List<Opener> = [first], at = start + first.count
  while unclosed.last() is some(Opener { closer, count }) {
    invariant if unclosed.is_empty() {
      start + 4 <= at and appears_at(text, [first.closer, first.closer], at - 2)
    } else {
      unclosed[0].closer == first.closer
    }

    invariant scanning.closed_at(text, at, as_pairs(unclosed)) == scanning.group_end(text, start)

    if at >= text.size { return none }
    if text[at] == closer and text.get(at + 1) == closer {
      width = if count > 2 and is_at(text, at, `}}}`) { 3 } else { 2 }
      at += width
      _ = unclosed.pop()
      if count - width >= 2 { unclosed.push(Opener { closer, count: count - width }) }
      if count - width == 1 and unclosed.is_empty() { return none }
    } else if opener_at(text, at) is some(opener) {
      at += opener.count
      unclosed.push(opener)
    } else {
      at = sealed_end(text, at) else (at + 1)
    }
  }

  at
}

pub fn next_at_top(text: Str, at: Int) -> Int {
  sealed_end(text, at) else group_end(text, at) else (at + 1)
}

// Splits at each separator that isn't nested in anything.
pub fn split(text: Str, separator: Str) -> List<Text> {
  claim not result.is_empty() and result.join(separator) == text
  claim separator.is_empty()
    or result.map(part => part.bytes) == scanning.parts_from(text, 0, separator)
  claim never panics
  claim terminates

  var parts = List<Text>(), start = 0, at = 0
  while at < text.size and not separator.is_empty() {
    invariant 0 <= start <= at <= text.size and text.is_boundary(start)
    invariant separator.is_empty()
      or (scanning.next_bare(text, start, separator) == scanning.next_bare(text, at, separator)
        and parts.map(part => part.bytes) + scanning.parts_from(text, start, separator)
          == scanning.parts_from(text, 0, separator))

    if is_at(text, at, separator) {
      parts.push(text[start..at])
      at += separator.size
      start = at
    } else {
      at = next_at_top(text, at)
    }
  }

  parts.push(text[start..])
  parts
}

// Returns the text without its comments, and what each of them says.
pub fn take_comments(text: Str) -> (Text, List<Text>) {
  claim result.0.bytes == scanning.without_comments(text, 0)
  claim markup.keeps_what_shows(result.0, text, text.size)
  claim every comment in result.1 { markup.fits_in_comment(comment) }
  claim never panics
  claim terminates

  var rest = "", comments = List<Text>(), start = 0, at = 0
  while at < text.size {
    invariant rest.bytes + text.bytes[start..at] + scanning.without_comments(text, at)
      == scanning.without_comments(text, 0)
    invariant markup.keeps_what_shows(rest, text, start)

    if comment_end(text, at) is some(end) {
      proof markup.adding_keeps_what_shows(rest, text, start, at)
      rest.add(text[start..at])
      comments.push(text[at + 4..end].trim_suffix("-->").trim())
      start = end
      at = end
    } else {
      at = sealed_end(text, at) else (at + 1)
    }
  }

  proof markup.adding_keeps_what_shows(rest, text, start, text.size)
  rest.add(text[start..])
  (rest, comments)
}
