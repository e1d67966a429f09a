// The rules of nesting.stet as plain functions on bytes, which proofs can unfold. That module is
// proved to agree with these, and these are never run.
import ./nesting

// The position just past the next `part`.
pub spec fn past(text: [u8], from: Int, part: [u8]) -> Int? {
  decreases text.size - from
  claim if result is some(end) {
    from <= end - part.size
      and appears_at(text, part, end - part.size)
      and every at in from..end - part.size { not appears_at(text, part, at) }
  }

  claim result is not none or every at in from..=text.size { not appears_at(text, part, at) }

  if from > text.size { return none }
  if appears_at(text, part, from) { from + part.size } else { past(text, from + 1, part) }
}

pub spec fn is_tag_name_at(text: [u8], at: Int, name: [u8]) -> Bool {
  0 <= at
    and at + name.size < text.size
    and text[at..at + name.size].equals_no_case_ascii(name)
    and text[at + name.size] is ' ' | '\t' | '\r' | '\n' | '/' | '>'
}

pub spec fn closing_tag_end(text: [u8], from: Int, name: [u8]) -> Int? {
  decreases text.size - from
  claim if result is some(end) { from < end <= text.size }

  at = past(text, from, "</") else return none
  if is_tag_name_at(text, at, name) { past(text, at, ">") } else { closing_tag_end(text, at, name) }
}

pub spec fn tag_end(text: [u8], at: Int, name: [u8]) -> Int? {
  claim if result is some(end) { at < end <= text.size }

  if not appears_at(text, "<", at) or not is_tag_name_at(text, at + 1, name) { return none }
  end = past(text, at, ">") else return none
  if appears_at(text, "/", end - 2) { end } else { closing_tag_end(text, end, name) }
}

pub spec fn comment_end(text: [u8], at: Int) -> Int? {
  claim if result is some(end) { at < end <= text.size }

  if not appears_at(text, "<!--", at) { return none }
  past(text, at + 4, "-->") else text.size
}

// Tries the sealed tags from the one at `index` on.
pub spec fn sealed_end_from(text: [u8], at: Int, index: Int) -> Int? {
  decreases nesting.sealed_tags.size - index
  claim if result is some(end) { at < end <= text.size and text[at] == '<' }

  name = nesting.sealed_tags.get(index) else return comment_end(text, at)
  if tag_end(text, at, name) is some(end) { end } else { sealed_end_from(text, at, index + 1) }
}

pub spec fn sealed_end(text: [u8], at: Int) -> Int? { sealed_end_from(text, at, 0) }

// What closes the bracket that opens here, if one does. It's as long as its opener.
pub spec fn closer_for(text: [u8], at: Int) -> [u8] {
  if appears_at(text, `{{{`, at) { return `}}}` }
  if appears_at(text, `{{`, at) { return `}}` }
  if appears_at(text, "[[", at) { "]]" } else { "" }
}

// Where all these closers have been met, from the last to the first.
pub spec fn closed_at(text: [u8], at: Int, closers: [[u8]]) -> Int? {
  decreases (text.size - at, closers.size)
  claim if result is some(end) { at <= end and (closers.is_empty() or end <= text.size) }

  innermost = closers.last() else return at
  if at >= text.size { return none }
  if appears_at(text, innermost, at) {
    return closed_at(text, at + innermost.size, closers[..closers.size - 1])
  }

  closer = closer_for(text, at)
  if not closer.is_empty() { return closed_at(text, at + closer.size, closers + [closer]) }
  closed_at(text, sealed_end(text, at) else (at + 1), closers)
}

pub spec fn group_end(text: [u8], start: Int) -> Int? {
  closer = closer_for(text, start)
  if closer.is_empty() { none } else { closed_at(text, start + closer.size, [closer]) }
}

// Where the next separator is that isn't nested in anything, or else the end of the text.
pub spec fn next_bare(text: [u8], at: Int, separator: [u8]) -> Int {
  require 0 <= at <= text.size
  decreases text.size - at
  claim at <= result <= text.size and (result == text.size or appears_at(text, separator, result))

  if at == text.size or appears_at(text, separator, at) { return at }
  next_bare(text, sealed_end(text, at) else group_end(text, at) else (at + 1), separator)
}

pub spec fn parts_from(text: [u8], start: Int, separator: [u8]) -> [[u8]] {
  require 0 <= start <= text.size, not separator.is_empty()
  decreases text.size - start
  claim not result.is_empty()

  end = next_bare(text, start, separator)
  if end == text.size { return [text[start..]] }
  [text[start..end]] + parts_from(text, end + separator.size, separator)
}

pub spec fn without_comments(text: [u8], at: Int) -> [u8] {
  require 0 <= at <= text.size
  decreases text.size - at

  if at == text.size { return [] }
  if comment_end(text, at) is some(end) { return without_comments(text, end) }
  next = sealed_end(text, at) else (at + 1)
  text[at..next] + without_comments(text, next)
}

// What's between a call's braces, cut at its own bars.
pub spec fn call_parts(source: [u8]) -> [[u8]] {
  claim not result.is_empty()

  parts_from(if source.size < 4 { [] } else { source[2..source.size - 2] }, 0, "|")
}
