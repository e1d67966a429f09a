// The spaces and comments with which a new call is laid out don't change how it's read.
part of markup

pub spec fn is_spaces(text: [u8]) -> Bool {
  every c in text { c.is_space() }
}

proof fn trims_to(before: [u8], text: [u8], after: [u8]) {
  require is_spaces(before), is_spaces(after), text.trim() == text
  claim (before + text + after).trim() == text

  whole = before + text + after
  if text.is_empty() {
    prove is_spaces(whole)
    prove spaces_from(whole, 0) == whole.size
  } else {
    (start, end) = (before.size, before.size + text.size)
    prove not whole[start].is_space() and not whole[end - 1].is_space()
    prove every at in 0..=start { spaces_from(whole, start - at) == start }
    prove every at in end..=whole.size { spaces_back(whole, start, at) == end }
    prove spaces_from(whole, start - start) == start
      and spaces_back(whole, start, whole.size) == end
    prove whole[start..end] == text
  }
}

proof fn still_shows(before: [u8], text: [u8], after: [u8], at: Int) {
  require is_spaces(before), is_spaces(after), shows_at(text, at)
  claim shows_at(before + text + after, before.size + at)

  (whole, offset) = (before + text + after, before.size)
  prove every i in 0..text.size { whole[offset + i] == text[i] }
  prove utf8_whole(whole, offset + at) and utf8_point(whole, offset + at) == utf8_point(text, at)
  prove every start in 0..=offset + at {
    if appears_at(whole, "<!--", start) {
      any close in start + 4..offset + at - 2 { appears_at(whole, "-->", close) }
    }
  } by {
    prove whole[start] == '<' and whole[start + 3] == '-'
    prove offset <= start and start + 4 <= offset + text.size
    prove appears_at(text, "<!--", start - offset)
    prove every close in 0..text.size {
      if appears_at(text, "-->", close) { appears_at(whole, "-->", close + offset) }
    }
  }
}

// `gaps` go before and after the name, and then before and after the value.
pub spec fn spaced_part(name: [u8], value: [u8], gaps: ([u8], [u8], [u8], [u8])) -> [u8] {
  gaps.0 + name + gaps.1 + "=" + gaps.2 + value + gaps.3
}

pub proof fn spaced_part_is_read(name: [u8], value: [u8], gaps: ([u8], [u8], [u8], [u8])) {
  require is_plain_name(name), is_well_formed_value(value)
  require is_spaces(gaps.0), is_spaces(gaps.1), is_spaces(gaps.2), is_spaces(gaps.3)
  claim is_well_formed(spaced_part(name, value, gaps), '|')
  claim spells(spaced_part(name, value, gaps), name, value)

  (label, written) = (gaps.0 + name + gaps.1, gaps.2 + value + gaps.3)
  part = spaced_part(name, value, gaps)
  prove is_plain(label, '|') and is_plain(label, '=')
  prove is_plain(label + "=" + gaps.2, '|')
  piece_is_well_formed(label + "=" + gaps.2, '|')
  piece_is_well_formed(gaps.3, '|')
  both_are_well_formed(label + "=" + gaps.2, value, '|')
  both_are_well_formed(label + "=" + gaps.2 + value, gaps.3, '|')

  prove part[..label.size] == label
    and part[label.size] == '='
    and part[label.size + 1..] == written
  prove part.find('=') == label.size
  trims_to(gaps.0, name, gaps.1)
  trims_to(gaps.2, value, gaps.3)
  prove every at in 0..value.size {
    if shows_at(value, at) { shows_something(written) }
  } by {
    still_shows(gaps.2, value, gaps.3, at)
  }
}

pub spec fn as_comments(notes: [Text], gap: [u8]) -> [u8] {
  notes.flat_map(note => "<!-- " + note.bytes + " -->" + gap)
}

proof fn note_is_a_comment(note: [u8]) {
  require fits_in_comment(note)
  claim is_comment("<!-- " + note + " -->")

  comment = "<!-- " + note + " -->"
  prove every at in 4..comment.size - 3 {
    if appears_at(comment, "-->", at) { appears_at(note, "-->", at - 5) }
  } by {
    prove comment[at] == '-' and comment[at + 1] == '-' and comment[at + 2] == '>'
    prove comment[4] == ' ' and comment[5 + note.size] == ' '
    prove 5 <= at and at + 3 <= 5 + note.size
  }
}

proof fn plain_is_kept(text: [u8], from: Int, to: Int) {
  require 0 <= from <= to <= text.size, every at in from..to { text[at] != '<' }
  decreases to - from
  claim scanning.without_comments(text, from)
    == text[from..to] + scanning.without_comments(text, to)

  if from < to { plain_is_kept(text, from + 1, to) }
}

proof fn comments_are_skipped(text: [u8], from: Int, notes: [Text], gap: [u8]) {
  require 0 <= from <= text.size, text[from..] == as_comments(notes, gap)
  require is_spaces(gap), every note in notes { fits_in_comment(note) }
  decreases notes.size
  claim is_spaces(scanning.without_comments(text, from))
  claim is_well_formed(as_comments(notes, gap), '|')

  if notes.is_empty() { return }
  (comment, rest) = ("<!-- " + notes[0].bytes + " -->", as_comments(notes[1..], gap))
  (end, next) = (from + comment.size, from + comment.size + gap.size)
  prove text[from..] == comment + gap + rest
  prove text[from..end] == comment and text[end..next] == gap and text[next..] == rest
  note_is_a_comment(notes[0])
  comment_is_sealed(text, from, end)
  prove every at in end..next { text[at] == gap[at - end] }
  plain_is_kept(text, end, next)
  comments_are_skipped(text, next, notes[1..], gap)
  prove scanning.without_comments(text, from) == gap + scanning.without_comments(text, next)

  piece_is_well_formed(comment, '|')
  piece_is_well_formed(gap, '|')
  both_are_well_formed(comment, gap, '|')
  both_are_well_formed(comment + gap, rest, '|')
}

pub proof fn head_is_read(name: [u8], notes: [Text], gap: [u8]) {
  require is_plain_name(name), is_spaces(gap), every note in notes { fits_in_comment(note) }
  claim is_well_formed_call(name + gap + as_comments(notes, gap), [])
  claim scanning.without_comments(name + gap + as_comments(notes, gap), 0).trim() == name

  (head, end) = (name + gap + as_comments(notes, gap), name.size + gap.size)
  prove head[..end] == name + gap and is_plain(name + gap, '|')
  plain_is_kept(head, 0, end)
  comments_are_skipped(head, end, notes, gap)
  prove scanning.without_comments(head, 0)
    == [] + name + (gap + scanning.without_comments(head, end))
  trims_to([], name, gap + scanning.without_comments(head, end))
  piece_is_well_formed(name + gap, '|')
  both_are_well_formed(name + gap, as_comments(notes, gap), '|')
}

pub proof fn part_of_note_fits(note: [u8], from: Int, to: Int) {
  require 0 <= from <= to <= note.size, every at in from..to - 2 { not appears_at(note, "-->", at) }
  claim fits_in_comment(note[from..to])

  prove every at in 0..=to - from {
    if appears_at(note[from..to], "-->", at) { appears_at(note, "-->", from + at) }
  }
}

// What a comment says has no closer in it, even if the comment is never closed.
pub proof fn comment_fits(text: [u8], start: Int, end: Int, said: [u8]) {
  require 0 <= start, start + 4 <= end <= text.size, scanning.comment_end(text, start) == end
  require said == (text[start + 4..end].strip_suffix("-->") else text[start + 4..end])
  claim fits_in_comment(said.trim())

  prove said == text[start + 4..start + 4 + said.size]

  if scanning.past(text, start + 4, "-->") is not none {
    prove text[start + 4..end].ends_with("-->")
  }

  part_of_note_fits(text, start + 4, start + 4 + said.size)
  from = spaces_from(said, 0)
  part_of_note_fits(said, from, spaces_back(said, from, said.size))
}

pub proof fn labeled_note_fits(label: [u8], note: [u8]) {
  require not label.has('>'), fits_in_comment(note)
  claim fits_in_comment(label + ": " + note)

  whole = label + ": " + note
  prove every at in 0..=whole.size {
    if appears_at(whole, "-->", at) { appears_at(note, "-->", at - label.size - 2) }
  } by {
    prove whole[at] == '-' and whole[at + 1] == '-' and whole[at + 2] == '>'
    prove at >= label.size + 2
  }
}
