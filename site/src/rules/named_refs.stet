// A named <ref> is defined in one place, and can be reused anywhere in its article.
import ./nesting

// Each group of footnotes has its own names.
pub data RefName { name: Text, group: Text }

const spaces = ascii_set(" \t\r\n")

// Cuts an attribute's value from what follows it. One with no quotes runs up to the next
// attribute's name, so that its quotes make no difference.
fn cut_value(text: Str) -> (Str, Str) {
  from text
  claim result.1.size <= text.size
  claim never panics
  claim terminates

  if text.get(0) is some(quote) and quote is '"' | '\'' {
    (value, rest) = text[1..].cut(quote)
    return (value, rest else "")
  }

  (first, others) = text.cut_in(spaces)
  (before_equals, some(_)) = (others else "").cut('=') else return (text, "")
  var end = first.size + 1 + before_equals.trim_end().size
  while end > first.size and not spaces.has(text[end - 1]) { end -= 1 }

  (text[..end], text[end..])
}

fn name_in(attributes: Str) -> RefName? {
  claim never panics
  claim terminates

  var found = RefName { name: "", group: "" }, rest = attributes
  while rest.cut('=') is (before, some(after)) {
    key = before.words().list().last() else ""
    (value, others) = cut_value(after.trim_start())
    if key.equals_no_case_ascii("name") { found.name = value.trim() }
    if key.equals_no_case_ascii("group") { found.group = value.trim() }
    rest = others
  }

  if found.name.is_empty() { none } else { found }
}

// A tag with nothing in it reuses a footnote, and any other defines one.
fn names_in(text: Str, are_reuses: Bool) -> List<RefName> {
  nesting.refs_in(text).filter_map(tag => {
    (opener, rest) = tag.cut('>')
    if (rest else "").cut_last('<').0.is_blank() != are_reuses { return none }
    name_in(opener.trim_suffix("/"))
  })
}

pub fn defined_in(text: Str) -> List<RefName> { names_in(text, false) }

// Has a name once for each time that it's reused.
pub fn reused_in(text: Str) -> List<RefName> {
  claim never panics
  claim terminates

  names_in(text, true)
}

// `reuses` are all of the article's, which include the value's own.
pub spec fn is_needed(value: Str, name: Str, reuses: [RefName]) -> Bool {
  any defined in defined_in(value) {
    defined.name == name
      and reuses.count(it => it == defined) > reused_in(value).count(it => it == defined)
  }
}

// The first footnote that the value defines, and that its article reuses outside it.
pub fn first_needed(value: Str, reuses: [RefName]) -> Text? {
  claim if result is some(name) { is_needed(value, name, reuses) }
  claim result is not none or every name: Text { not is_needed(value, name, reuses) }

  own = reused_in(value)
  needed = try defined_in(value)
    .first_where(defined => reuses.count(it => it == defined) > own.count(it => it == defined))
  needed.name
}

test name_in {
  "<ref name=a=b group = c d" => RefName { name: "a=b", group: "c d" }
  `<ref name="a'b=c d"`       => RefName { name: "a'b=c d", group: "" }
  `<ref name="é`              => RefName { name: "é", group: "" }
  `<ref title="name=a"`       => none
  "<ref nickname=a"           => none
  "<ref name="                => none
}
