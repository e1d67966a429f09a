// The rules of nesting.stet as plain functions on bytes, which proofs can unfold. That module is
// proved to agree with these, and these are never run.
import ./nesting

// The position just past the next `part`.
pub spec fn past(text: [u8], from: Int, part: [u8]) -> Int? {
  decreases text.size - from
  claim if result is some(end) {
    from <= end - part.size
      and appears_at(text, part, end - part.size)
      and every at in from..end - part.size { not appears_at(text, part, at) }
  }

  claim result is not none or every at in from..=text.size { not appears_at(text, part, at) }

  if from > text.size { return none }
  if appears_at(text, part, from) { from + part.size } else { past(text, from + 1, part) }
}

pub spec fn is_tag_name_at(text: [u8], at: Int, name: [u8]) -> Bool {
  0 <= at
    and at + name.size < text.size
    and text[at..at + name.size].equals_no_case_ascii(name)
    and text[at + name.size] is ' ' | '\t' | '\r' | '\n' | '/' | '>'
}

pub spec fn closing_tag_end(text: [u8], from: Int, name: [u8]) -> Int? {
  decreases text.size - from
  claim if result is some(end) { from < end <= text.size }

  at = past(text, from, "</") else return none
  if is_tag_name_at(text, at, name) { past(text, at, ">") } else { closing_tag_end(text, at, name) }
}

pub spec fn tag_end(text: [u8], at: Int, name: [u8]) -> Int? {
  claim if result is some(end) { at < end <= text.size }

  if not appears_at(text, "<", at) or not is_tag_name_at(text, at + 1, name) { return none }
  end = past(text, at, ">") else return none
  if appears_at(text, "/", end - 2) { end } else { closing_tag_end(text, end, name) }
}

pub spec fn comment_end(text: [u8], at: Int) -> Int? {
  claim if result is some(end) { at < end <= text.size }

  if not appears_at(text, "<!--", at) { return none }
  past(text, at + 4, "-->") else text.size
}

// Tries the sealed tags from the one at `index` on.
pub spec fn sealed_end_from(text: [u8], at: Int, index: Int) -> Int? {
  decreases nesting.sealed_tags.size - index
  claim if result is some(end) { at < end <= text.size and text[at] == '<' }

  name = nesting.sealed_tags.get(index) else return comment_end(text, at)
  if tag_end(text, at, name) is some(end) { end } else { sealed_end_from(text, at, index + 1) }
}

pub spec fn sealed_end(text: [u8], at: Int) -> Int? { sealed_end_from(text, at, 0) }

// Where the opening braces that start here stop.
spec fn braces_end(text: [u8], at: Int) -> Int {
  decreases text.size - at
  claim at <= result and not appears_at(text, `{`, result)
  claim every brace in at..result { appears_at(text, `{`, brace) }

  if appears_at(text, `{`, at) { braces_end(text, at + 1) } else { at }
}

// The byte that closes the brackets that open here, if any do, and how many of them there are.
pub spec fn opener_at(text: [u8], at: Int) -> (u8, Int)? {
  claim if result is some((_, count)) { 2 <= count <= text.size - at }

  if appears_at(text, `{{`, at) { return ('}', braces_end(text, at) - at) }
  if appears_at(text, "[[", at) { (']', 2) } else { none }
}

// Where all these openers have been closed, from the last to the first. It's none if the first
// leaves a lone brace over.
pub spec fn closed_at(text: [u8], at: Int, openers: [(u8, Int)]) -> Int? {
  decreases text.size - at
  claim if result is some(end) { at <= end and (openers.is_empty() or end <= text.size) }

  (closer, count) = openers.last() else return at
  if at >= text.size { return none }
  if appears_at(text, [closer, closer], at) {
    width = if count > 2 and appears_at(text, `}}}`, at) { 3 } else { 2 }
    (outer, left) = (openers[..openers.size - 1], count - width)
    if left >= 2 { return closed_at(text, at + width, outer + [(closer, left)]) }
    return if left == 1 and outer.is_empty() { none } else { closed_at(text, at + width, outer) }
  }

  if opener_at(text, at) is some(opener) {
    return closed_at(text, at + opener.1, openers + [opener])
  }

  closed_at(text, sealed_end(text, at) else (at + 1), openers)
}

pub spec fn group_end(text: [u8], start: Int) -> Int? {
  opener = opener_at(text, start) else return none
  closed_at(text, start + opener.1, [opener])
}

// Where the next separator is that isn't nested in anything, or else the end of the text.
pub spec fn next_bare(text: [u8], at: Int, separator: [u8]) -> Int {
  require 0 <= at <= text.size
  decreases text.size - at
  claim at <= result <= text.size and (result == text.size or appears_at(text, separator, result))

  if at == text.size or appears_at(text, separator, at) { return at }
  next_bare(text, sealed_end(text, at) else group_end(text, at) else (at + 1), separator)
}

pub spec fn parts_from(text: [u8], start: Int, separator: [u8]) -> [[u8]] {
  require 0 <= start <= text.size, not separator.is_empty()
  decreases text.size - start
  claim not result.is_empty()

  end = next_bare(text, start, separator)
  if end == text.size { return [text[start..]] }
  [text[start..end]] + parts_from(text, end + separator.size, separator)
}

pub spec fn without_comments(text: [u8], at: Int) -> [u8] {
  require 0 <= at <= text.size
  decreases text.size - at

  if at == text.size { return [] }
  if comment_end(text, at) is some(end) { return without_comments(text, end) }
  next = sealed_end(text, at) else (at + 1)
  text[at..next] + without_comments(text, next)
}

// What's between a call's braces, cut at its own bars.
pub spec fn call_parts(source: [u8]) -> [[u8]] {
  claim not result.is_empty()

  parts_from(if source.size < 4 { [] } else { source[2..source.size - 2] }, 0, "|")
}
