// What the reader's claims mean by wikitext. It calls none of the reader's code, and is never run.
import ./nesting

part proofs/markup

// Whether a comment opens at or before this byte, and hasn't closed.
pub spec fn is_in_comment(text: [u8], at: Int) -> Bool {
  any start in 0..=at {
    appears_at(text, "<!--", start)
      and every close in start + 4..at - 2 { not appears_at(text, "-->", close) }
  }
}

// Whether a character starts here that's neither a space of any kind nor in a comment.
pub spec fn shows_at(text: [u8], at: Int) -> Bool {
  0 <= at < text.size
    and text.is_boundary(at)
    and utf8_whole(text, at)
    and not is_blank_char(utf8_point(text, at))
    and not is_in_comment(text, at)
}

pub spec fn shows_something(text: [u8]) -> Bool {
  any at in 0..text.size { shows_at(text, at) }
}

// Whether a comment or a tag such as <nowiki> opens here.
pub spec fn opens_quote(text: [u8], at: Int) -> Bool {
  0 <= at < text.size
    and text[at] == '<'
    and (appears_at(text, "<!--", at)
      or any name in nesting.sealed_tags { text[at + 1..].starts_with_no_case_ascii(name) })
}
