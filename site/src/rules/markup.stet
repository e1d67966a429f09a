// What the reader's claims mean by wikitext. It shares only the list of sealed tags with the
// reader, and is never run.
import ./nesting
import ./scanning

part proofs/markup
part proofs/grammar
part proofs/layout

// Whether a comment opens at or before this byte, and hasn't closed.
pub spec fn is_in_comment(text: [u8], at: Int) -> Bool {
  any start in 0..=at {
    appears_at(text, "<!--", start)
      and every close in start + 4..at - 2 { not appears_at(text, "-->", close) }
  }
}

// Whether a character starts here that's neither a space of any kind nor in a comment.
pub spec fn shows_at(text: [u8], at: Int) -> Bool {
  0 <= at < text.size
    and text.is_boundary(at)
    and utf8_whole(text, at)
    and not is_blank_char(utf8_point(text, at))
    and not is_in_comment(text, at)
}

pub spec fn shows_something(text: [u8]) -> Bool {
  any at in 0..text.size { shows_at(text, at) }
}

// Whether the text starts with this name, and not with a longer one, as <center> does with <ce>.
spec fn starts_with_name(text: [u8], name: [u8]) -> Bool {
  text.starts_with_no_case_ascii(name) and text.get(name.size) is not some('a'..='z' | 'A'..='Z')
}

// Whether a comment or a tag such as <nowiki> opens here.
pub spec fn opens_quote(text: [u8], at: Int) -> Bool {
  0 <= at < text.size
    and text[at] == '<'
    and (appears_at(text, "<!--", at)
      or any name in nesting.sealed_tags { starts_with_name(text[at + 1..], name) })
}

// From here on, this is a grammar of well-formed wikitext. `banned` is a byte that would end the
// text where it stands, such as a bar in a value, and so may only be nested in something.

pub spec fn is_plain(text: [u8], banned: u8) -> Bool {
  every c in text { c is not ('{' | '}' | '[' | '<') and c != banned }
}

pub spec fn is_well_formed(text: [u8], banned: u8) -> Bool {
  decreases (text.size, 2)

  text.is_empty() or any size in 1..=text.size {
    is_piece(text[..size], banned) and is_well_formed(text[size..], banned)
  }
}

spec fn is_piece(text: [u8], banned: u8) -> Bool {
  decreases (text.size, 1)

  is_inline(text, banned)
    or is_comment(text)
    or is_footnote(text)
    or is_table_edge(text, banned)
    or is_group(text)
}

// Plain words, the start of an external link, or a tag such as <br> or </small>.
spec fn is_inline(text: [u8], banned: u8) -> Bool {
  if is_plain(text, banned) { return true }
  text.size >= 2
    and text[0] != banned
    and is_plain(text[1..], banned)
    and (text[0] == '['
      or (text[0] == '<' and text[text.size - 1] == '>' and not opens_quote(text, 0)))
}

spec fn is_between(text: [u8], open: [u8], close: [u8]) -> Bool {
  text.size >= open.size + close.size
    and appears_at(text, open, 0)
    and appears_at(text, close, text.size - close.size)
}

pub spec fn is_comment(text: [u8]) -> Bool {
  is_between(text, "<!--", "-->")
    and every at in 4..text.size - 3 { not appears_at(text, "-->", at) }
}

// <ref name=a/>, or <ref>…</ref> around anything but another closing tag that starts with an r.
spec fn is_footnote(text: [u8]) -> Bool {
  if not (appears_at(text, "<ref>", 0) or appears_at(text, "<ref ", 0)) { return false }
  open = text.find('>') else return false
  if appears_at(text, "/", open - 1) { return open == text.size - 1 }
  open < text.size - 6
    and appears_at(text, "</ref>", text.size - 6)
    and every at in open..text.size - 6 {
      not appears_at(text, "</r", at) and not appears_at(text, "</R", at)
    }
}

// The start or the end of a table, and the byte that keeps it apart from any braces that follow.
spec fn is_table_edge(text: [u8], banned: u8) -> Bool {
  text.size == 7
    and (appears_at(text, `{{{!}}`, 0) or appears_at(text, `{{!}}}`, 0))
    and is_plain(text[6..], banned)
}

// A link or a template, with anything that's well formed inside it.
pub spec fn is_group(text: [u8]) -> Bool {
  decreases (text.size, 0)

  if is_between(text, "[[", "]]") { return is_well_formed(text[2..text.size - 2], ']') }
  is_between(text, `{{`, `}}`) and text[2] != '{' and is_well_formed(text[2..text.size - 2], '}')
}

// A call that's made of these parts, after the one that has the template's name.
pub spec fn call_text(head: [u8], parts: [[u8]]) -> [u8] {
  `{{` + head + parts.flat_map(part => "|" + part) + `}}`
}

pub spec fn is_well_formed_call(head: [u8], parts: [[u8]]) -> Bool {
  not appears_at(head, `{`, 0)
    and is_well_formed(head, '|')
    and every part in parts { is_well_formed(part, '|') }
}

// Whether a part gives this value to the field with this name, with any spaces around the two.
pub spec fn spells(part: [u8], name: [u8], value: [u8]) -> Bool {
  equals = part.find('=') else return false
  is_plain(part[..equals], '=')
    and part[..equals].trim() == name
    and shows_something(part[equals + 1..])
    and part[equals + 1..].trim() == value
}

// A name of a template or a field that has no markup in it, and no spaces around it.
pub spec fn is_plain_name(name: [u8]) -> Bool {
  is_plain(name, '|') and not name.has('=') and name.trim() == name
}

pub spec fn is_well_formed_value(value: [u8]) -> Bool {
  is_well_formed(value, '|') and shows_something(value) and value.trim() == value
}

pub spec fn fits_in_comment(note: [u8]) -> Bool { not note.contains("-->") }

// The grammar takes in what infoboxes usually hold, so the claims that ask for it aren't empty.
pub proof fn usual_values_are_well_formed(words: [u8], inside: [u8]) {
  require is_plain(words, '|'), is_plain(inside, ']'), not inside.is_empty()
  claim is_well_formed(
    words + "[[" + inside + "]]<br>" + `{{` + inside + `}}` + "<ref>a|b</ref><!-- | -->",
    '|',
  )

  claim is_plain_name("max depth") and is_well_formed_value("5 m") and spells("a = 5", "a", "5")

  usual_pieces_are_well_formed(words, inside)
}
