// The scanner steps over well-formed text as a whole, whatever is around it.
part of markup

spec fn is_inert(text: [u8], at: Int) -> Bool {
  scanning.sealed_end(text, at) is none and scanning.opener_at(text, at) is none
}

proof fn inline_is_inert(text: [u8], from: Int, to: Int, banned: u8) {
  require 0 <= from < to <= text.size, is_inline(text[from..to], banned)
  claim every at in from..to {
    is_inert(text, at) and text[at] != banned and text[at] != '}'
  }

  if text[from] == '<' {
    prove every name in nesting.sealed_tags { not scanning.is_tag_name_at(text, from + 1, name) }
  }
}

proof fn comment_is_sealed(text: [u8], from: Int, to: Int) {
  require 0 <= from < to <= text.size, is_comment(text[from..to])
  claim scanning.comment_end(text, from) == to and scanning.sealed_end(text, from) == to

  prove every at in from + 4..to - 3 {
    appears_at(text, "-->", at) == appears_at(text[from..to], "-->", at - from)
  }
}

proof fn footnote_is_sealed(text: [u8], from: Int, to: Int) {
  require 0 <= from < to <= text.size, is_footnote(text[from..to])
  claim scanning.sealed_end(text, from) == to

  piece = text[from..to]
  open = piece.find('>') else return
  prove appears_at(text, ">", from + open)

  if not appears_at(piece, "/", open - 1) {
    prove every at in from + open..to - 6 {
      appears_at(text, "</r", at) == appears_at(piece, "</r", at - from)
        and appears_at(text, "</R", at) == appears_at(piece, "</R", at - from)
    }

    footnote_closes(text, from + open + 1, to)
  }
}

proof fn footnote_closes(text: [u8], from: Int, to: Int) {
  require 0 <= from <= to - 6, appears_at(text, "</ref>", to - 6)
  require every at in from..to - 6 {
    not appears_at(text, "</r", at) and not appears_at(text, "</R", at)
  }

  decreases to - from
  claim scanning.closing_tag_end(text, from, "ref") == to

  name = scanning.past(text, from, "</") else return
  if name == to - 4 {} else {
    prove not appears_at(text, "</r", name - 2) and not appears_at(text, "</R", name - 2)
    footnote_closes(text, name, to)
  }
}

spec fn starts_with_piece(text: [u8], size: Int, banned: u8) -> Bool {
  0 < size <= text.size and is_piece(text[..size], banned) and is_well_formed(text[size..], banned)
}

// Where the first piece ends.
spec fn first_piece_end(text: [u8], from: Int, to: Int, banned: u8) -> Int {
  require 0 <= from < to <= text.size, is_well_formed(text[from..to], banned)
  claim from < result <= to
  claim is_piece(text[from..result], banned) and is_well_formed(text[result..to], banned)

  whole = text[from..to]
  sizes = range_list(0, whole.size + 1)
  prove every n in 0..=whole.size { sizes[n] == n }
  size = sizes.find_where(n => starts_with_piece(whole, n, banned)) else 0
  prove every n in 0..=whole.size {
    if starts_with_piece(whole, sizes[n], banned) { size > 0 }
  }

  prove starts_with_piece(whole, size, banned)
  prove whole[..size] == text[from..from + size] and whole[size..] == text[from + size..to]
  from + size
}

// The innermost closer can't be met in text that bans this byte.
spec fn is_awaiting(openers: [(u8, Int)], banned: u8) -> Bool {
  openers.last() is some((closer, _)) and (closer == '}' or (closer == ']' and banned == ']'))
}

proof fn stays_open(text: [u8], from: Int, to: Int, banned: u8, openers: [(u8, Int)]) {
  require 0 <= from <= to <= text.size, is_well_formed(text[from..to], banned)
  require is_awaiting(openers, banned)
  decreases (to - from, 1)
  claim scanning.closed_at(text, from, openers) == scanning.closed_at(text, to, openers)

  if from == to { return }
  end = first_piece_end(text, from, to, banned)
  stays_open(text, end, to, banned, openers)
  if is_inline(text[from..end], banned) {
    inline_is_inert(text, from, end, banned)
    inert_stays_open(text, from, end, banned, openers)
  } else if is_comment(text[from..end]) {
    comment_is_sealed(text, from, end)
  } else if is_footnote(text[from..end]) {
    footnote_is_sealed(text, from, end)
  } else if is_table_edge(text[from..end], banned) {
    table_edge_stays_open(text, from, banned, openers)
  } else {
    group_closes(text, from, end, openers)
  }
}

proof fn table_edge_stays_open(text: [u8], from: Int, banned: u8, openers: [(u8, Int)]) {
  require 0 <= from <= text.size - 7, is_table_edge(text[from..from + 7], banned)
  require is_awaiting(openers, banned)
  claim scanning.closed_at(text, from, openers) == scanning.closed_at(text, from + 7, openers)
}

proof fn inert_stays_open(text: [u8], from: Int, to: Int, banned: u8, openers: [(u8, Int)]) {
  require 0 <= from <= to <= text.size, is_awaiting(openers, banned)
  require every at in from..to {
    is_inert(text, at) and text[at] != banned and text[at] != '}'
  }

  decreases to - from
  claim scanning.closed_at(text, from, openers) == scanning.closed_at(text, to, openers)

  if from < to { inert_stays_open(text, from + 1, to, banned, openers) }
}

proof fn group_closes(text: [u8], from: Int, to: Int, openers: [(u8, Int)]) {
  require 0 <= from <= to <= text.size, is_group(text[from..to])
  decreases (to - from, 0)
  claim from < to and text[from] is '[' | '{'
  claim scanning.opener_at(text, from) == (text[to - 1], 2)
  claim scanning.closed_at(text, from + 2, openers + [(text[to - 1], 2)])
    == scanning.closed_at(text, to, openers)

  stays_open(text, from + 2, to - 2, text[to - 1], openers + [(text[to - 1], 2)])
}

pub proof fn group_ends(text: [u8], from: Int, to: Int) {
  require 0 <= from <= to <= text.size, is_group(text[from..to])
  claim from < to and text[from] is '[' | '{' and scanning.group_end(text, from) == to

  group_closes(text, from, to, [])
}

pub proof fn has_no_bare(text: [u8], from: Int, to: Int, separator: u8) {
  require 0 <= from <= to <= text.size, is_well_formed(text[from..to], separator)
  require separator is '|' | '='
  decreases to - from
  claim scanning.next_bare(text, from, [separator]) == scanning.next_bare(text, to, [separator])

  if from == to { return }
  end = first_piece_end(text, from, to, separator)
  has_no_bare(text, end, to, separator)
  if is_inline(text[from..end], separator) {
    inline_is_inert(text, from, end, separator)
  } else if is_comment(text[from..end]) {
    comment_is_sealed(text, from, end)
  } else if is_footnote(text[from..end]) {
    footnote_is_sealed(text, from, end)
  } else if is_table_edge(text[from..end], separator) {
    table_edge_has_no_bare(text, from, separator)
  } else {
    group_ends(text, from, end)
  }
}

proof fn table_edge_has_no_bare(text: [u8], from: Int, separator: u8) {
  require 0 <= from <= text.size - 7, is_table_edge(text[from..from + 7], separator)
  require separator is '|' | '='
  claim scanning.next_bare(text, from, [separator])
    == scanning.next_bare(text, from + 7, [separator])
}

proof fn piece_is_well_formed(text: [u8], banned: u8) {
  require is_piece(text, banned)
  claim is_well_formed(text, banned)
}

pub proof fn both_are_well_formed(first: [u8], second: [u8], banned: u8) {
  require is_well_formed(first, banned), is_well_formed(second, banned)
  decreases first.size
  claim is_well_formed(first + second, banned)

  if first.is_empty() { return }
  end = first_piece_end(first, 0, first.size, banned)
  both_are_well_formed(first[end..], second, banned)
  prove (first + second)[..end] == first[0..end]
    and (first + second)[end..] == first[end..] + second
}

proof fn may_have_bars(text: [u8]) {
  require is_well_formed(text, '|')
  decreases text.size
  claim is_well_formed(text, '}')

  if text.is_empty() { return }
  end = first_piece_end(text, 0, text.size, '|')
  may_have_bars(text[end..])
}

spec fn barred(parts: [[u8]]) -> [u8] { parts.flat_map(part => "|" + part) }

proof fn parts_are_well_formed(parts: [[u8]]) {
  require every part in parts { is_well_formed(part, '|') }
  claim is_well_formed(barred(parts), '}') and (parts.is_empty() or barred(parts)[0] == '|')

  if parts.is_empty() { return }
  parts_are_well_formed(parts[1..])
  may_have_bars(parts[0])
  both_are_well_formed("|", parts[0], '}')
}

proof fn parts_are_found(text: [u8], from: Int, first: [u8], others: [[u8]]) {
  require 0 <= from <= text.size, text[from..] == first + barred(others)
  require is_well_formed(first, '|'), every part in others { is_well_formed(part, '|') }
  decreases others.size
  claim scanning.parts_from(text, from, "|") == [first] + others

  end = from + first.size
  has_no_bare(text, from, end, '|')
  if others.is_empty() { return }
  prove barred(others) == "|" + others[0] + barred(others[1..])
  parts_are_found(text, end + 1, others[0], others[1..])
}

// A well-formed call ends at its own braces, and is cut into just the parts that it was made of.
pub proof fn call_is_read(head: [u8], parts: [[u8]]) {
  require is_well_formed_call(head, parts)
  claim is_group(call_text(head, parts))
  claim scanning.call_parts(call_text(head, parts)) == [head] + parts

  (source, inside) = (call_text(head, parts), head + barred(parts))
  parts_are_found(inside, 0, head, parts)
  may_have_bars(head)
  parts_are_well_formed(parts)
  both_are_well_formed(head, barred(parts), '}')
}

pub proof fn plain_has_no_comments(text: [u8], at: Int) {
  require 0 <= at <= text.size, not text.has('<')
  decreases text.size - at
  claim scanning.without_comments(text, at) == text[at..]

  if at < text.size { plain_has_no_comments(text, at + 1) }
}

// Plain words end at the first separator after them.
pub proof fn plain_is_cut(text: [u8], end: Int, separator: u8) {
  require 0 <= end <= text.size, is_plain(text[..end], separator), separator is '|' | '='
  require end == text.size or text[end] == separator
  claim scanning.next_bare(text, 0, [separator]) == end
  claim scanning.without_comments(text[..end], 0) == text[..end]

  has_no_bare(text, 0, end, separator)
  plain_has_no_comments(text[..end], 0)
}

proof fn one_more_piece(text: [u8], piece: [u8]) {
  require is_well_formed(text, '|'), is_piece(piece, '|')
  claim is_well_formed(text + piece, '|')

  both_are_well_formed(text, piece, '|')
}

proof fn usual_pieces_are_well_formed(words: [u8], inside: [u8]) {
  require is_plain(words, '|'), is_plain(inside, ']'), not inside.is_empty()
  claim is_well_formed(
    words + "[[" + inside + "]]<br>" + `{{` + inside + `}}` + "<ref>a|b</ref><!-- | -->",
    '|',
  )

  (link, template) = ("[[" + inside + "]]", `{{` + inside + `}}`)
  piece_is_well_formed(inside, ']')
  piece_is_well_formed(inside, '}')
  one_more_piece(words, link)
  one_more_piece(words + link + "<br>", template)
}
