// The spaces and comments with which a new call is laid out don't change how it's read.
part of markup

pub spec fn is_spaces(text: [u8]) -> Bool {
  every c in text { c.is_space() }
}

proof fn still_shows(before: [u8], text: [u8], after: [u8], at: Int) {
  require is_spaces(before), is_spaces(after), shows_at(text, at)
  claim shows_at(before + text + after, before.size + at)

  (whole, offset) = (before + text + after, before.size)
  prove every start in 0..=offset + at {
    if appears_at(whole, "<!--", start) {
      any close in start + 4..offset + at - 2 { appears_at(whole, "-->", close) }
    }
  } by {
    prove every close in 0..text.size {
      if appears_at(text, "-->", close) { appears_at(whole, "-->", close + offset) }
    }
  }
}

// `gaps` go before and after the name, and then before and after the value.
pub spec fn spaced_part(name: [u8], value: [u8], gaps: ([u8], [u8], [u8], [u8])) -> [u8] {
  gaps.0 + name + gaps.1 + "=" + gaps.2 + value + gaps.3
}

pub proof fn spaced_part_is_read(name: [u8], value: [u8], gaps: ([u8], [u8], [u8], [u8])) {
  require is_plain_name(name), is_well_formed_value(value)
  require is_spaces(gaps.0), is_spaces(gaps.1), is_spaces(gaps.2), is_spaces(gaps.3)
  claim is_well_formed(spaced_part(name, value, gaps), '|')
  claim spells(spaced_part(name, value, gaps), name, value)

  (label, written) = (gaps.0 + name + gaps.1, gaps.2 + value + gaps.3)
  prove is_plain(label + "=" + gaps.2, '|')
  piece_is_well_formed(gaps.3, '|')
  both_are_well_formed(label + "=" + gaps.2, value, '|')

  prove every at in 0..value.size {
    if shows_at(value, at) { shows_something(written) }
  } by {
    still_shows(gaps.2, value, gaps.3, at)
  }
}

pub spec fn as_comments(notes: [Text], gap: [u8]) -> [u8] {
  notes.flat_map(note => "<!-- " + note.bytes + " -->" + gap)
}

proof fn plain_is_kept(text: [u8], from: Int, to: Int) {
  require 0 <= from <= to <= text.size, every at in from..to { text[at] != '<' }
  decreases to - from
  claim scanning.without_comments(text, from)
    == text[from..to] + scanning.without_comments(text, to)

  if from < to { plain_is_kept(text, from + 1, to) }
}

proof fn comments_are_skipped(text: [u8], from: Int, notes: [Text], gap: [u8]) {
  require 0 <= from <= text.size, text[from..] == as_comments(notes, gap)
  require is_spaces(gap), every note in notes { fits_in_comment(note) }
  decreases notes.size
  claim is_spaces(scanning.without_comments(text, from))
  claim is_well_formed(as_comments(notes, gap), '|')

  if notes.is_empty() { return }
  (comment, rest) = ("<!-- " + notes[0].bytes + " -->", as_comments(notes[1..], gap))
  (end, next) = (from + comment.size, from + comment.size + gap.size)
  prove text[from..] == comment + gap + rest
  prove text[from..end] == comment and text[end..next] == gap and text[next..] == rest
  comment_is_sealed(text, from, end)
  plain_is_kept(text, end, next)
  comments_are_skipped(text, next, notes[1..], gap)

  piece_is_well_formed(comment, '|')
  piece_is_well_formed(gap, '|')
  both_are_well_formed(comment, gap, '|')
}

pub proof fn head_is_read(name: [u8], notes: [Text], gap: [u8]) {
  require is_plain_name(name), is_spaces(gap), every note in notes { fits_in_comment(note) }
  claim is_well_formed_call(name + gap + as_comments(notes, gap), [])
  claim scanning.without_comments(name + gap + as_comments(notes, gap), 0).trim() == name

  (head, end) = (name + gap + as_comments(notes, gap), name.size + gap.size)
  plain_is_kept(head, 0, end)
  comments_are_skipped(head, end, notes, gap)
}
