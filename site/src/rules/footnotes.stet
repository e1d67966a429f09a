// What counts as a footnote, where a value has them, and which named ones an article needs.
import ./calls
import ./nesting { comment_end, group_end, is_tag_name_at, next_at_top, sealed_end, tag_end }

// These are written as `calls.name_key` gives them.
const footnote_templates: List<Text> = [
  "sfn", "sfnp", "efn", "refn", "r", "rp", "cn", "citation needed",
]

// Returns the end of the <ref> tag or the call of a footnote template that starts here, if one
// does.
fn footnote_end(text: Str, at: Int) -> Int? {
  require 0 <= at < text.size
  claim if result is some(end) { at < end <= text.size and text.is_boundary(end) }
  claim never panics
  claim terminates

  if text[at] != '{' { return tag_end(text, at, "ref") }
  end = try group_end(text, at)
  if footnote_templates.has(calls.name_key(calls.name_of(text[at..end]))) { end } else { none }
}

// Separates a value from the footnotes and comments that follow it.
pub fn cut_footnotes(value: Str) -> (Text, Text) {
  claim result.0 + result.1 == value
  claim never panics
  claim terminates

  var body_end = 0, at = 0
  while at < value.size {
    invariant body_end == at or (value.is_boundary(body_end) and value.is_boundary(at))

    if (comment_end(value, at) else footnote_end(value, at)) is some(end) {
      at = end
    } else if value[at].is_space() {
      at += 1
    } else {
      at = next_at_top(value, at)
      body_end = at
    }
  }

  (value[..body_end], value[body_end..])
}

// Returns the end of the footnotes that start a text, with nothing but comments before or between.
pub fn leading_footnotes_end(text: Str) -> Int {
  claim never panics
  claim terminates

  var footnotes_end = 0, at = 0
  while at < text.size {
    if footnote_end(text, at) is some(end) {
      at = end
      footnotes_end = end
    } else {
      at = comment_end(text, at) else break
    }
  }

  footnotes_end
}

// What's in these sealed tags is shown as wikitext, so a footnote there is still one.
const wikitext_tags: List<Text> = [
  "gallery", "imagemap", "indicator", "langconvert", "poem", "references",
]

// Steps over a comment or a sealed tag, unless what's in it is shown as wikitext.
fn next_shown(text: Str, at: Int) -> Int {
  is_wikitext = text[at] == '<' and wikitext_tags.any(name => is_tag_name_at(text, at + 1, name))
  if is_wikitext { at + 1 } else { sealed_end(text, at) else (at + 1) }
}

// Every footnote in a value, even one that's inside a link or a template.
pub fn footnotes_in(value: Str) -> List<Text> {
  var footnotes = List<Text>(), at = 0
  while at < value.size {
    if footnote_end(value, at) is some(end) { footnotes.push(value[at..end]) }
    at = next_shown(value, at)
  }

  footnotes
}

// Each of the value's footnotes is there word for word, and just as often.
pub spec fn has_footnotes_of(value: Str, became: Str) -> Bool {
  every footnote in footnotes_in(value) {
    footnotes_in(became).count(it => it == footnote)
      == footnotes_in(value).count(it => it == footnote)
  }
}

pub fn keeps_footnotes(value: Str, became: Str) -> Bool {
  (before, after) = (footnotes_in(value), footnotes_in(became))
  before.all(footnote => after.count(it => it == footnote) == before.count(it => it == footnote))
}

// From here on, it's about named <ref> tags. One is defined in one place, and can be reused
// anywhere in its article.

// Each group of footnotes has its own names.
pub data RefName { name: Text, group: Text }

// Just the footnotes that are <ref> tags, which is quick enough for a whole article.
fn refs_in(text: Str) -> List<Str> {
  claim never panics
  claim terminates

  var refs = List<Str>(), at = 0
  while text.bytes[at..].find('<') is some(offset) {
    at += offset
    if tag_end(text, at, "ref") is some(end) { refs.push(text[at..end]) }
    at = next_shown(text, at)
  }

  refs
}

const spaces = ascii_set(" \t\r\n")

// Cuts an attribute's value from what follows it. One with no quotes runs up to the next
// attribute's name, so that its quotes make no difference.
fn cut_value(text: Str) -> (Str, Str) {
  from text
  claim result.1.size <= text.size
  claim never panics
  claim terminates

  if text.get(0) is some(quote) and quote is '"' | '\'' {
    (value, rest) = text[1..].cut(quote)
    return (value, rest else "")
  }

  (first, others) = text.cut_in(spaces)
  (before_equals, some(_)) = (others else "").cut('=') else return (text, "")
  var end = first.size + 1 + before_equals.trim_end().size
  while end > first.size and not spaces.has(text[end - 1]) { end -= 1 }

  (text[..end], text[end..])
}

fn ref_name_of(attributes: Str) -> RefName? {
  claim never panics
  claim terminates

  var found = RefName { name: "", group: "" }, rest = attributes
  while rest.cut('=') is (before, some(after)) {
    key = before.words().list().last() else ""
    (value, others) = cut_value(after.trim_start())
    if key.equals_no_case_ascii("name") { found.name = value.trim() }
    if key.equals_no_case_ascii("group") { found.group = value.trim() }
    rest = others
  }

  if found.name.is_empty() { none } else { found }
}

// A tag with nothing in it reuses a footnote, and any other defines one.
fn names_in(text: Str, are_reuses: Bool) -> List<RefName> {
  refs_in(text).filter_map(tag => {
    (opener, rest) = tag.cut('>')
    if (rest else "").cut_last('<').0.is_blank() != are_reuses { return none }
    ref_name_of(opener.trim_suffix("/"))
  })
}

fn defined_in(text: Str) -> List<RefName> { names_in(text, false) }

// Has a name once for each time that it's reused.
pub fn reused_in(text: Str) -> List<RefName> {
  claim never panics
  claim terminates

  names_in(text, true)
}

// `reuses` are all of the article's, which include the value's own.
pub spec fn is_needed(value: Str, name: Str, reuses: [RefName]) -> Bool {
  any defined in defined_in(value) {
    defined.name == name
      and reuses.count(it => it == defined) > reused_in(value).count(it => it == defined)
  }
}

// The first footnote that the value defines, and that its article reuses outside it.
pub fn first_needed(value: Str, reuses: [RefName]) -> Text? {
  claim if result is some(name) { is_needed(value, name, reuses) }
  claim result is not none or every name: Text { not is_needed(value, name, reuses) }

  own = reused_in(value)
  needed = try defined_in(value)
    .first_where(defined => reuses.count(it => it == defined) > own.count(it => it == defined))
  needed.name
}
