// Where a split cuts a value. Which spellings of a separator count is in separators.tests, and
// where footnotes go is in footnotes.tests.
import ./calls
import ./fates { Fate, headed_for }
import ./fixtures { commas, coord, written }
import ./pairings { Pairing }
import ./patterns { Pattern }

pub fn split_in_two(value: Str, pattern: Pattern) -> Fate {
  Pairing.split("from", ["a", "b"], pattern).fate_of(value, [], [])
}

pub fn split_into(count: Int, value: Str, pattern: Pattern) -> Fate {
  Pairing.split("from", List.filled_by(count, i => "{i}"), pattern).fate_of(value, [], [])
}

pub fn expect_parts(value: Str, pattern: Pattern, parts: [Text]) {
  for count in max(1, parts.size - 1)..=parts.size + 1 {
    fate = split_into(count, value, pattern)
    if count == parts.size {
      expect fate is :carried(_)
      expect fate.headed().map(write => write.value) == parts
    } else {
      expect fate is :listed(:wrong_parts(_), _)
      expect fate.headed().all(write => write.value == value)
    }
  }
}

expect written(split_in_two("[[Salem, Oregon]],US<ref>x, y</ref>", commas))
  == ["a=[[Salem, Oregon]]", "b=US<ref>x, y</ref>"]

expect written(split_in_two(`{{coord|1.5|-2}}`, coord)) == ["a=1.5", "b=-2"]

expect written(split_in_two("Finland and Iceland", Pattern { between: " and " }))
  == ["a=Finland", "b=Iceland"]

test "a value with the wrong number of parts is listed whole" {
  expect split_in_two(each("Oregon", "a, b, c", "a, "), commas) is :listed(:wrong_parts(2), _)
  expect split_in_two(each(`{{coord|1|N|2|W}}`, "1|2"), coord) is :listed(:wrong_parts(2), _)
}

// From here on, a separator is hidden by what it's inside.

test "a value whose only separator is inside something is listed whole" {
  value = each(
    "Lake District (Cumbria, England)",
    "1,200 km north of Perth",
    "''Bled, Slovenia''",
    "<small>Bled, Slovenia</small>",
    "[https://maps.example/?q=46,14 Bled]",
  )
  expect split_in_two(value, commas) == :listed(:wrong_parts(2), headed_for(["a", "b"], value))
}

test "the separators that remain decide the parts" {
  expect written(split_in_two("Lakes (north, west), England", commas))
    == ["a=Lakes (north, west)", "b=England"]
  expect written(split_in_two("1,200 km north of Perth, Australia", commas))
    == ["a=1,200 km north of Perth", "b=Australia"]
}

test "a lone apostrophe or an opener that's never closed hides nothing" {
  expect written(split_in_two("Hawai'i, Côte d'Ivoire", commas)) == ["a=Hawai'i", "b=Côte d'Ivoire"]
  expect written(split_in_two("Bled (north, Slovenia", commas)) == ["a=Bled (north", "b=Slovenia"]
}

test "a separator may itself be a parenthesis or a tag" {
  (brackets, breaks) = (Pattern { between: " (", after: ")" }, Pattern { between: "<br>" })
  expect written(split_in_two("Bled (Slovenia)", brackets)) == ["a=Bled", "b=Slovenia"]
  expect written(split_in_two("Bled<br>Slovenia", breaks)) == ["a=Bled", "b=Slovenia"]
  expect split_in_two("<small>Bled<br>Slovenia</small>", breaks) is :listed(:wrong_parts(2), _)
}

test "a split at semicolons doesn't cut a character that's written as an entity" {
  semicolons = Pattern { between: "; " }
  expect split_in_two(each("Lake&nbsp;Bled", "Trinidad &amp; Tobago"), semicolons)
    is :listed(:wrong_parts(2), _)
  expect written(split_in_two("Lake&nbsp;Bled; Slovenia", semicolons))
    == ["a=Lake&nbsp;Bled", "b=Slovenia"]
}

test "a comma only holds a number together between a digit and exactly three more" {
  (before, digits, after) = (each("x", "1", "1 ", "1234"), each(1..=5), each("", " km", ".5"))
  rest = "0".repeat(digits) + after
  value = "{before},{rest}"
  is_number = before is "1" | "1234" and digits == 3
  expect_parts(value, commas, if is_number { [value] } else { [before.trim(), rest] })
}

table Between | text: Str {
  comma       | ", "
  tight_comma | ","
  semicolon   | "; "
  slash       | " / "
  word        | " and "
  line_break  | "<br>"
}

table Wrapper | open: Str                  | close: Str {
  round       | "("                        | ")"
  square      | "[https://a.example "      | "]"
  italics     | "''"                       | "''"
  bold        | "'''"                      | "'''"
  small       | "<small>"                  | "</small>"
  span        | `<SPAN title="a, b; c/d">` | "</span >"
  link        | "[[a|"                     | "]]"
  template    | `{{nowrap|`                | `}}`
  grid        | `{{{!}} `                  | ` {{!}}}`
}

pub table Word | text: Str {
  name         | "Bled"
  apostrophe   | "Côte d'Ivoire"
  thousands    | "km 1,200"
  millions     | "area 12,345,678.5"
  broken_line  | "north<br />shore"
  named        | "Lake&nbsp;Bled &amp; km&sup2;"
  numbered     | "May&#8211;June&#x2F;July"
  ampersand    | "R & D &"
}

// A line break is only part of a fact if the separator isn't one too.
pub fn Word.beside(self, separator: Str) -> Text {
  if separator == "<br>" { @text.replace("<br />", "<hr />") } else { @text }
}

// Something that belongs together, however many separators are inside it.
type Fact = word(Word) | wrapped(Wrapper, List<Fact>)

fn Fact.text(self, separator: Between, around: [Wrapper]) -> Text {
  match self {
    :word(word) if around.is_empty() => word.beside(separator.text)
    :word(word) => word.text
    // Emphasis can't be inside itself, since its opener would close it.
    :wrapped(wrapper, _) if wrapper is :italics | :bold and around.has(wrapper) => "Bled"
    :wrapped(wrapper, facts) => {
      inner = facts.map(fact => fact.text(separator, around + [wrapper]))
      "{wrapper.open}{inner.join(separator.text)}{separator.text}Alps{wrapper.close}"
    }
  }
}

test "a split gives back whole the facts that a value was made of, or else lists it" (
  first: Fact,
  others: List<Fact>,
  separator: Between,
) {
  facts = ([first] + others).map(fact => fact.text(separator, []))
  expect_parts(facts.join(separator.text), Pattern { between: separator.text }, facts)
}

table Mark     | text: Str {
  comma        | ","
  open_round   | "("
  close_round  | ")"
  open_square  | "["
  close_square | "]"
  open_tag     | "<small>"
  close_tag    | "</small>"
  italics      | "''"
  apostrophe   | "'"
}

// A plain model: some opener before this place has yet to meet its closer, and later does.
fn is_inside(marks: [Mark], at: Int, open: Mark, close: Mark) -> Bool {
  for start in 0..at {
    if marks[start] != open { continue }
    var depth = 0
    for end in start..marks.size {
      if marks[end] == open { depth += 1 }
      if marks[end] == close { depth -= 1 }
      if depth == 0 and end > at { return true }
      if depth == 0 { break }
    }
  }

  false
}

test "a split matches a plain model where markup is unclosed, stray or crossed" (
  marks: List<Mark>,
) {
  var parts: List<Text> = ["x"]
  for at, mark in marks {
    is_hidden = is_inside(marks, at, :open_round, :close_round)
      or is_inside(marks, at, :open_square, :close_square)
      or is_inside(marks, at, :open_tag, :close_tag)
      or (marks[..at].count(it => it == :italics) % 2 == 1 and marks[at..].has(:italics))
    if mark == :comma and not is_hidden {
      parts.push("x")
    } else {
      parts[parts.size - 1].add("{mark.text}x")
    }
  }

  expect_parts("x" + marks.map(mark => "{mark.text}x").join(""), commas, parts)
}

// From here on, a value has a bare web address.

test "a split doesn't cut a bare web address" {
  address = "https://maps.example/?q=46,14"
  expect split_in_two(address, commas) == :listed(:wrong_parts(2), headed_for(["a", "b"], address))
  expect written(split_in_two("Bled {address}, Slovenia", commas))
    == ["a=Bled {address}", "b=Slovenia"]
}

table Crumb   | text: Str {
  word        | "é4"
  comma       | ","
  point       | "."
  semicolon   | ";"
  slash       | "/"
  query       | "?q=46&r="
  parentheses | "_(lake)"
  archived    | "/http://b"
}

// What follows an address, and isn't part of it.
table Stop   | text: Str {
  space      | " x"
  line       | "\nx"
  wide_space | "\u{a0}x"
  link       | "[[x]]"
  bracket    | "]"
  template   | `{{x}}`
  brace      | `}`
  tag        | "<b>x</b>"
  footnote   | "<ref>x</ref>"
  comment    | "<!-- x -->"
}

test "a separator counts just before and after a web address, and never inside it" (
  crumbs: List<Crumb>,
  stop: Stop,
) {
  (scheme, between) = (each("http://", "https://", "HTTPS://"), each(",", ".", ";", "/"))
  address = scheme + crumbs.map(crumb => crumb.text).join("") + "z"
  pattern = Pattern { between }
  expect_parts(address, pattern, [address])
  expect_parts("A{between}{address}", pattern, ["A", address])
  expect_parts("({address}){between}B", pattern, ["({address})", "B"])
  expect_parts("{address} {between}B", pattern, [address, "B"])
  expect_parts("{address}{stop.text}{between}B", pattern, [address + stop.text, "B"])

  // Only punctuation is left off its end.
  ended = "{address}{between} B"
  expect_parts(ended, pattern, if between == "/" { [ended] } else { [address, "B"] })
}

test "a web address doesn't hide either end of what's around it" (wrapper: Wrapper) {
  fact = "{wrapper.open}a, https://a.example/1,2{wrapper.close}"
  expect_parts("{fact}, B", commas, [fact, "B"])
  expect_parts("https://a.example/(a, b), B", commas, ["https://a.example/(a, b)", "B"])
}

test "all the punctuation at an address's end is outside it, even before a footnote" {
  expect_parts("http://a,b;., B", Pattern { between: ";" }, ["http://a,b", "., B"])
  expect_parts(`http://a,b,<ref>x</ref>{{rp|4}} B`, commas, [`http://a,b<ref>x</ref>{{rp|4}}`, "B"])
}

test "a pattern's own markup still cuts beside an address" {
  expect_parts("http://a,b<br>B", Pattern { between: "<br>" }, ["http://a,b", "B"])
  expect_parts(`{{coord|http://a,b|B}}`, coord, ["http://a,b", "B"])
  expect_parts("http://a/?q=46,14", Pattern { before: "http://a/?q=", between: "," }, ["46", "14"])
}

// From here on, a pattern has something before and after its parts.

test "a pattern's own opener and closer aren't taken from two different parts" {
  expect split_in_two("(A), (B)", Pattern { before: "(", between: ", ", after: ")" })
    is :listed(:wrong_parts(2), _)
  small = Pattern { before: "<small>", between: ", ", after: "</small>" }
  expect split_in_two("<small>A</small>, <small>B</small>", small) is :listed(:wrong_parts(2), _)
  expect split_in_two("'''A, B'''", Pattern { before: "''", between: ", ", after: "''" })
    is :listed(:wrong_parts(2), _)
}

test "a split only takes off an opener and a closer that are around all of the parts" (
  wrapper: Wrapper,
  first: Fact,
  second: Fact,
) {
  // Unless the template's place has a name, a fact's equals sign would give it one.
  (open, close) = (if wrapper == :template { `{{nowrap|1=` } else { wrapper.open }, wrapper.close)
  pattern = Pattern { before: open, between: ", ", after: close }
  (a, b) = (first.text(:comma, [wrapper]), second.text(:comma, [wrapper]))
  expect_parts("{open}x {a} y, {b} z{close}", pattern, ["x {a} y", "{b} z"])

  // Half of a link or a template is listed later, when it's found that it can't be written.
  apart = each("{a} y{close}, {open}x {b}", "{a} y, x{close} and {open}x {b}")
  fate = split_in_two("{open}x {apart} z{close}", pattern)
  expect fate is :listed(_, _) or fate.headed().any(write => not calls.is_writable(write.value))
}
