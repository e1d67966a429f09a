// Taking out comments, trimming and cutting leave whatever shows in a text.
part of markup

// A text has each character that starts in it.
proof fn has_character(text: [u8], at: Int) {
  require is_utf8(text), 0 <= at < text.size, text.is_boundary(at)
  claim utf8_chars(text).has(utf8_point(text, at))

  utf8_chars_cut(text, at)
}

// `kept` isn't blank if it has some of the text before `end` that shows.
pub spec fn keeps_what_shows(kept: [u8], text: [u8], end: Int) -> Bool {
  every at in 0..end {
    if shows_at(text, at) { utf8_chars(kept).has(utf8_point(text, at)) }
  }
}

pub proof fn adding_keeps_what_shows(kept: [u8], text: [u8], start: Int, end: Int) {
  require is_utf8(kept), is_utf8(text), 0 <= start <= end <= text.size
  require text.is_boundary(start), text.is_boundary(end), keeps_what_shows(kept, text, start)
  claim keeps_what_shows(kept + text[start..end], text, end)

  prove every at in start..end {
    if text.is_boundary(at) { utf8_chars(text[start..end]).has(utf8_point(text, at)) }
  } by {
    has_character(text[start..end], at - start)
  }
}

pub proof fn trimming_leaves_what_shows(text: [u8]) {
  claim if shows_something(text) { not text.trim().is_empty() }
}

pub proof fn join_from_front(texts: [[u8]], between: [u8]) {
  claim if texts.size > 1 {
    texts.join(between) == texts[0] + between + texts[1..].join(between)
  }

  if texts.size > 2 { join_from_front(texts[..texts.size - 1], between) }
}
