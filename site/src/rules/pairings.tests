import ./fixtures { commas, coord, feet_to_meters }
import ./ledger

fn written(fate: Fate) -> List<Text> {
  :carried(writes) = fate else return []
  writes.map(write => "{write.name}={write.value}")
}

fn split(value: Str, pattern: Pattern) -> Fate {
  Pairing.split("from", ["a", "b"], pattern).fate_of(value, [])
}

expect written(split("[[Salem, Oregon]],US<ref>x, y</ref>", commas))
  == ["a=[[Salem, Oregon]]", "b=US<ref>x, y</ref>"]

expect written(split(`{{coord|1.5|-2}}`, coord)) == ["a=1.5", "b=-2"]

expect written(split("Finland and Iceland", Pattern { between: " and " }))
  == ["a=Finland", "b=Iceland"]

test "a value with the wrong number of parts is listed whole" {
  expect split(each("Oregon", "a, b, c", "a, "), commas) is :listed(:wrong_parts(2), _)
  expect split(each(`{{coord|1|N|2|W}}`, "1|2"), coord) is :listed(:wrong_parts(2), _)
}

test "a join follows its own order, and only skips an empty part if it may" {
  fields = [Field { name: "b", value: "2" }, Field { name: "a", value: "1" }]
  strict = Pairing.join(["a", "b"], "to", coord, true)
  expect written(strict.fate_of("2", fields)) == [`to={{coord|1|2}}`]
  expect strict.fate_of("2", fields[..1]) is :listed(:missing_part("a"), _)
  expect written(Pairing.join(["a", "b"], "to", commas, false).fate_of("2", fields[..1]))
    == ["to=2"]
}

test "a converted value keeps its footnotes, and one that can't be converted is listed" {
  pairing = Pairing.convert("ft", "m", feet_to_meters)
  expect written(pairing.fate_of("100<ref>Survey</ref>", [])) == ["m=30.5<ref>Survey</ref>"]
  expect pairing.fate_of("deep", []) is :listed(:unconvertible(:not_a_measure), _)
}

test "a value whose only separator is inside something is listed whole" {
  value = each(
    "Lake District (Cumbria, England)",
    "1,200 km north of Perth",
    "''Bled, Slovenia''",
    "<small>Bled, Slovenia</small>",
    "[https://maps.example/?q=46,14 Bled]",
  )
  expect split(value, commas) == :listed(:wrong_parts(2), headed_for(["a", "b"], value))
}

test "the separators that remain decide the parts" {
  expect written(split("Lakes (north, west), England", commas))
    == ["a=Lakes (north, west)", "b=England"]
  expect written(split("1,200 km north of Perth, Australia", commas))
    == ["a=1,200 km north of Perth", "b=Australia"]
}

test "a lone apostrophe or an opener that's never closed hides nothing" {
  expect written(split("Hawai'i, Côte d'Ivoire", commas)) == ["a=Hawai'i", "b=Côte d'Ivoire"]
  expect written(split("Bled (north, Slovenia", commas)) == ["a=Bled (north", "b=Slovenia"]
}

test "a separator may itself be a parenthesis or a tag" {
  (brackets, breaks) = (Pattern { between: " (", after: ")" }, Pattern { between: "<br>" })
  expect written(split("Bled (Slovenia)", brackets)) == ["a=Bled", "b=Slovenia"]
  expect written(split("Bled<br>Slovenia", breaks)) == ["a=Bled", "b=Slovenia"]
  expect split("<small>Bled<br>Slovenia</small>", breaks) is :listed(:wrong_parts(2), _)
}

table Separator | text: Str {
  comma         | ", "
  tight_comma   | ","
  semicolon     | "; "
  slash         | " / "
  word          | " and "
  line_break    | "<br>"
}

table Wrapper | open: Str                  | close: Str {
  round       | "("                        | ")"
  square      | "[https://a.example "      | "]"
  italics     | "''"                       | "''"
  bold        | "'''"                      | "'''"
  small       | "<small>"                  | "</small>"
  span        | `<SPAN title="a, b; c/d">` | "</span >"
  link        | "[[a|"                     | "]]"
  template    | `{{nowrap|`                | `}}`
  grid        | `{{{!}} `                  | ` {{!}}}`
}

table Word    | text: Str {
  name        | "Bled"
  apostrophe  | "Côte d'Ivoire"
  thousands   | "km 1,200"
  millions    | "area 12,345,678.5"
  broken_line | "north<br />shore"
  named       | "Lake&nbsp;Bled &amp; km&sup2;"
  numbered    | "May&#8211;June&#x2F;July"
  ampersand   | "R & D &"
}

// A line break is only part of a fact if the separator isn't one too.
fn Word.beside(self, separator: Str) -> Text {
  if separator == "<br>" { @text.replace("<br />", "<hr />") } else { @text }
}

// Something that belongs together, however many separators are inside it.
type Fact = word(Word) | wrapped(Wrapper, List<Fact>)

fn Fact.text(self, separator: Separator, around: [Wrapper]) -> Text {
  match self {
    :word(word) if around.is_empty() => word.beside(separator.text)
    :word(word) => word.text
    // Emphasis can't be inside itself, since its opener would close it.
    :wrapped(wrapper, _) if wrapper is :italics | :bold and around.has(wrapper) => "Bled"
    :wrapped(wrapper, facts) => {
      inner = facts.map(fact => fact.text(separator, around + [wrapper]))
      "{wrapper.open}{inner.join(separator.text)}{separator.text}Alps{wrapper.close}"
    }
  }
}

fn split_into(count: Int, value: Str, pattern: Pattern) -> Fate {
  Pairing.split("from", List.filled_by(count, i => "{i}"), pattern).fate_of(value, [])
}

fn expect_parts(value: Str, pattern: Pattern, parts: [Text]) {
  for count in max(1, parts.size - 1)..=parts.size + 1 {
    fate = split_into(count, value, pattern)
    if count == parts.size {
      expect fate is :carried(_)
      expect fate.headed().map(write => write.value) == parts
    } else {
      expect fate is :listed(:wrong_parts(_), _)
      expect fate.headed().all(write => write.value == value)
    }
  }
}

test "a split gives back whole the facts that a value was made of, or else lists it" (
  first: Fact,
  others: List<Fact>,
  separator: Separator,
) {
  facts = ([first] + others).map(fact => fact.text(separator, []))
  expect_parts(facts.join(separator.text), Pattern { between: separator.text }, facts)
}

table Mark     | text: Str {
  comma        | ","
  open_round   | "("
  close_round  | ")"
  open_square  | "["
  close_square | "]"
  open_tag     | "<small>"
  close_tag    | "</small>"
  italics      | "''"
  apostrophe   | "'"
}

// A plain model: some opener before this place has yet to meet its closer, and later does.
fn is_inside(marks: [Mark], at: Int, open: Mark, close: Mark) -> Bool {
  for start in 0..at {
    if marks[start] != open { continue }
    var depth = 0
    for end in start..marks.size {
      if marks[end] == open { depth += 1 }
      if marks[end] == close { depth -= 1 }
      if depth == 0 and end > at { return true }
      if depth == 0 { break }
    }
  }

  false
}

test "a split matches a plain model where markup is unclosed, stray or crossed" (
  marks: List<Mark>,
) {
  var parts: List<Text> = ["x"]
  for at, mark in marks {
    is_hidden = is_inside(marks, at, :open_round, :close_round)
      or is_inside(marks, at, :open_square, :close_square)
      or is_inside(marks, at, :open_tag, :close_tag)
      or (marks[..at].count(it => it == :italics) % 2 == 1 and marks[at..].has(:italics))
    if mark == :comma and not is_hidden {
      parts.push("x")
    } else {
      parts[parts.size - 1].add("{mark.text}x")
    }
  }

  expect_parts("x" + marks.map(mark => "{mark.text}x").join(""), commas, parts)
}

test "a comma only holds a number together between a digit and exactly three more" {
  (before, digits, after) = (each("x", "1", "1 ", "1234"), each(1..=5), each("", " km", ".5"))
  rest = "0".repeat(digits) + after
  value = "{before},{rest}"
  is_number = before is "1" | "1234" and digits == 3
  expect_parts(value, commas, if is_number { [value] } else { [before.trim(), rest] })
}

test "a footnote that directly follows a separator goes with the part before it" {
  expect written(split("[[Cumbria]],<ref>Survey</ref> England<ref name=b/>", commas))
    == ["a=[[Cumbria]]<ref>Survey</ref>", "b=England<ref name=b/>"]
}

type Footnote = full | reused | commented | short | explained
type Footnotes = List<Footnote> where it.size <= 3

// Each has its own label, so one that's lost, repeated or out of order shows.
fn cite(footnotes: [Footnote], label: Str) -> Text {
  texts = List.filled_by(footnotes.size, i => match footnotes[i] {
    :full => "<ref>Survey {label}{i}, pp. 1; 2 (a/b and c</ref>"
    :reused => "<REF name={label}{i} />"
    :commented => "<!-- check, please --><ref>\{\{cite|{label}{i}}}</ref>"
    :short => "\{\{sfn|{label}{i}|p=1, 2}}"
    :explained => "\{\{Efn|See {label}{i}; [[a|b]]<ref>c, d</ref>\{\{rp|4}}}}"
  })

  texts.join("")
}

// A fact's footnotes may be written on either side of the punctuation that ends it.
data Cited { word: Word, early: Footnotes, late: Footnotes }

test "a split leaves each footnote with the fact that it was written for" (
  first: Cited,
  others: List<Cited>,
  gap: Bool,
) {
  between = each(",", ";", "<br>")
  facts = [first] + others
  var value = "", parts = List<Text>()
  for i, fact in facts {
    (early, late) = (cite(fact.early, "e{i}-"), cite(fact.late, "l{i}-"))
    is_last = i == facts.size - 1
    value.add(fact.word.beside(between) + early + (if is_last { "" } else { between }) + late)
    if gap and not is_last { value.add(" ") }
    parts.push(fact.word.beside(between) + early + late)
  }

  expect_parts(value, Pattern { between: "{between} " }, parts)
}

test "what follows a space, and a comment with no footnote, stay with the part after" {
  expect_parts("A, <ref>x</ref> B", commas, ["A", "<ref>x</ref> B"])
  expect_parts("A and <ref>x</ref>B", Pattern { between: " and " }, ["A", "<ref>x</ref>B"])
  expect_parts("A,<!-- x --> B", commas, ["A", "<!-- x --> B"])
  expect_parts("A ,<ref>x</ref> <ref>y</ref> B", commas, ["A<ref>x</ref>", "<ref>y</ref> B"])
}

test "a footnote that follows a separator doesn't fill in an empty part" {
  expect split(each(",<ref>x</ref> B", "A,<ref>x</ref>"), commas) is :listed(:wrong_parts(2), _)
  expect split_into(3, "A,<ref>x</ref>, C", commas) is :listed(:wrong_parts(3), _)
}

fn join(values: [Text], pattern: Pattern, needs_all: Bool = true) -> Fate {
  fields = List.filled_by(values.size, i => Field { name: "{i}", value: values[i] })
  Pairing.join(fields.map(field => field.name), "to", pattern, needs_all).fate_of(values[0], fields)
}

test "a join puts footnotes after a template, and otherwise keeps them beside their parts" {
  expect written(join(["46.36<ref>A</ref>", "14.09<ref name=b/>"], coord))
    == [`to={{coord|46.36|14.09}}<ref>A</ref><ref name=b/>`]
  expect written(join(["Bled<ref>A</ref>", "Slovenia"], commas))
    == ["to=Bled<ref>A</ref>, Slovenia"]
}

table Frame    | before: Str         | between: Str | after: Str       | is_template: Bool {
  coord        | `{{coord|`          | "|"          | `}}`             | true
  with_options | `near {{coord|`     | "|N|"        | `|E}} (roughly)` | true
  nested       | `<b>{{a|{{b}}|{{c|` | "|"          | `}}}}</b>`       | true
  one_each     | `{{a|`              | `}} to {{a|` | `}}`             | true
  list         | ""                  | ", "         | ""               | false
  parentheses  | "("                 | "; "         | ")"              | false
  beside       | `{{flag|SI}} `      | `{{dot}}`    | ` {{efn|a}}`     | false
  grid         | `{{{!}} `           | ` {{!}} `    | ` {{!}}}`        | false
  commented    | `<!-- {{ -->`       | "<br>"       | `<!-- }} -->`    | false
}

test "a join keeps its parts' footnotes in order, and out of any template that it writes" (
  first: (Word, Footnotes),
  others: List<(Word, Footnotes)>,
  frame: Frame,
) {
  parts = [first] + others
  footnotes = List.filled_by(parts.size, i => cite(parts[i].1, "{i}-"))
  values = List.filled_by(parts.size, i => parts[i].0.text + footnotes[i])
  expected = if frame.is_template {
    frame.before
      + parts.map(part => part.0.text).join(frame.between)
      + frame.after
      + footnotes.join("")
  } else {
    frame.before + values.join(frame.between) + frame.after
  }

  pattern = Pattern { before: frame.before, between: frame.between, after: frame.after }
  expect written(join(values, pattern)) == ["to={expected}"]
}

test "a template that opens between the parts counts too" {
  small = Pattern { between: ` {{small|`, after: `}}` }
  expect written(join(["A<ref>x</ref>", "B<ref>y</ref>"], small))
    == [`to=A {{small|B}}<ref>x</ref><ref>y</ref>`]
}

test "a comment stays in a template, unless it's among the footnotes" {
  expect written(join(["1<!-- a -->", "2 <ref>x</ref><!-- b -->"], coord))
    == [`to={{coord|1<!-- a -->|2}} <ref>x</ref><!-- b -->`]
}

test "a part that's only a footnote is missing from a template that needs them all" {
  expect join(["<ref>x</ref>", "2"], coord) is :listed(:missing_part("0"), _)
  expect written(join(["<ref>x</ref>", "2"], coord, needs_all: false))
    == [`to={{coord||2}}<ref>x</ref>`]
}

test "a part with an equals sign isn't joined into a template, which would take it for a name" {
  list = Pattern { before: `{{ubl|`, between: "|", after: `}}` }
  expect join(["[https://a.example/?id=5 Map]", "Guide"], list) is :listed(:equals_sign("0"), _)
}

test "a template's named options aren't split off as if they were its parts" {
  expect split(each(`{{coord|qid=Q5|display=title}}`, `{{coord|2=14|1=46}}`), coord)
    is :listed(:wrong_parts(2), _)
}

table Part | text: Str {
  word     | "Bled"
  address  | "[https://a.example/?id=5 Map]"
  styled   | `<span style="a">Bled</span>`
  option   | "display=title"
  linked   | "[[E=mc2]]"
  nested   | `{{lang|sl|text=Bled}}`
  remark   | "Bled<!-- a=b -->"
  cited    | "Bled<ref name=a/> shore"
}

// `first` and `second` are the names by which the template knows the two parts.
table Host | before: Str        | between: Str  | after: Str | first: Str | second: Str {
  unnamed  | `{{t|`             | "|"           | `}}`       | "1"        | "2"
  named    | `{{t|a=`           | "|b="         | `}}`       | "a"        | "b"
  mixed    | `{{t|a=`           | "|"           | `}}`       | "a"        | "1"
  options  | `{{t|c={{u|d=1}}|` | `|{{u|d=1}}|` | `|e=1}}`   | "1"        | "3"
}

test "parts go into a template, and come out of one, just when it reads them as they are" (
  first: Part,
  second: Part,
  host: Host,
) {
  pattern = Pattern { before: host.before, between: host.between, after: host.after }
  whole = host.before + first.text + host.between + second.text + host.after
  seen = calls.filled_fields(whole)
  is_read = seen.has(Field { name: host.first, value: first.text })
    and seen.has(Field { name: host.second, value: second.text })

  expect written(join([first.text, second.text], pattern))
    == if is_read { ["to={whole}"] } else { [] }
  expect written(split(whole, pattern))
    == if is_read { ["a={first.text}", "b={second.text}"] } else { [] }
}

test "outside a template, an equals sign is like any other text" (first: Part, second: Part) {
  whole = "{first.text}, {second.text}"
  expect written(join([first.text, second.text], commas)) == ["to={whole}"]
  expect written(split(whole, commas)) == ["a={first.text}", "b={second.text}"]
}

test "a split at semicolons doesn't cut a character that's written as an entity" {
  semicolons = Pattern { between: "; " }
  expect split(each("Lake&nbsp;Bled", "Trinidad &amp; Tobago"), semicolons)
    is :listed(:wrong_parts(2), _)
  expect written(split("Lake&nbsp;Bled; Slovenia", semicolons))
    == ["a=Lake&nbsp;Bled", "b=Slovenia"]
}

test "a pattern's own opener and closer aren't taken from two different parts" {
  expect split("(A), (B)", Pattern { before: "(", between: ", ", after: ")" })
    is :listed(:wrong_parts(2), _)
  small = Pattern { before: "<small>", between: ", ", after: "</small>" }
  expect split("<small>A</small>, <small>B</small>", small) is :listed(:wrong_parts(2), _)
  expect split("'''A, B'''", Pattern { before: "''", between: ", ", after: "''" })
    is :listed(:wrong_parts(2), _)
}

test "a split only takes off an opener and a closer that are around all of the parts" (
  wrapper: Wrapper,
  first: Fact,
  second: Fact,
) {
  // Unless the template's place has a name, a fact's equals sign would give it one.
  (open, close) = (if wrapper == :template { `{{nowrap|1=` } else { wrapper.open }, wrapper.close)
  pattern = Pattern { before: open, between: ", ", after: close }
  (a, b) = (first.text(:comma, [wrapper]), second.text(:comma, [wrapper]))
  expect_parts("{open}x {a} y, {b} z{close}", pattern, ["x {a} y", "{b} z"])

  // Half of a link or a template is listed later, when it's found that it can't be written.
  apart = each("{a} y{close}, {open}x {b}", "{a} y, x{close} and {open}x {b}")
  fate = split("{open}x {apart} z{close}", pattern)
  expect fate is :listed(_, _) or fate.headed().any(write => not calls.is_writable(write.value))
}

test "a part that's missing from a join into a template leaves its place empty" {
  pairing = Pairing.join(["d", "m", "s", "ns"], "to", coord, false)
  (d, m, ns) = (
    Field { name: "d", value: "54" },
    Field { name: "m", value: "3" },
    Field { name: "ns", value: "N" },
  )
  expect written(pairing.fate_of("3", [d, m, ns])) == [`to={{coord|54|3||N}}`]
  expect written(pairing.fate_of("3", [m])) == [`to={{coord||3||}}`]
}

// `seen` is what a template should find in the part's place. No tag may reach from one to the next.
table Filling | value: Str?     | seen: Str    | is_broken: Bool {
  missing     | none            | ""           | false
  word        | "w"             | "w"          | false
  cited       | "c<ref>x</ref>" | "c"          | false
  footnote    | "<ref name=y/>" | ""           | false
  equals      | "a=b"           | "a=b"        | false
  opens       | "o<nowiki>"     | ""           | true
  closes      | "z</nowiki>"    | "z</nowiki>" | false
}

type Fillings = List<Filling> where 2 <= it.size <= 5

fn join_fillings(fillings: [Filling], pattern: Pattern, needs_all: Bool) -> Fate {
  sources = List.filled_by(fillings.size, i => "{i}")
  fields = List
    .filled_by(fillings.size, i => i)
    .filter_map(i => Field { name: "{i}", value: try fillings[i].value })
  Pairing.join(sources, "to", pattern, needs_all).fate_of(fields.first()?.value else "", fields)
}

test "a template finds each joined part in its own place, whichever others are missing" (
  fillings: Fillings,
  is_first_named: Bool,
  needs_all: Bool,
) {
  pattern = Pattern { ..coord, before: if is_first_named { `{{t|0=` } else { `{{t|` } }
  fate = join_fillings(fillings, pattern, needs_all)
  first = if is_first_named { 0 } else { 1 }
  is_sound = not fillings.any(it => it.is_broken) and not fillings[1 - first..].has(:equals)
  is_whole = fillings.all(it => not it.seen.is_empty())
  expect (fate is :carried(_)) == (is_sound and (is_whole or not needs_all))

  // What's listed is offered for placing by hand, so it has to be right too.
  if not is_sound { return }
  call = nesting.cut_footnotes(fate.headed()[0].value).0
  expect calls.all_fields(call)
    == List.filled_by(fillings.size, i => Field { name: "{first + i}", value: fillings[i].seen })
}

test "a join only skips a missing part if it writes no template" (frame: Frame, filled: [Bool; 3]) {
  pattern = Pattern { before: frame.before, between: frame.between, after: frame.after }
  fillings = filled.map(it => if it { Filling.word } else { Filling.missing })
  parts = fillings.filter(it => frame.is_template or it == :word).map(it => it.seen)
  expect written(join_fillings(fillings, pattern, false))
    == ["to={frame.before}{parts.join(frame.between)}{frame.after}"]
}

test "a missing part at either end leaves no space there, which a call couldn't hold" {
  (flag, small) =
    (Pattern { before: `{{flag|`, between: `}} ` }, Pattern { between: ` {{small|`, after: `}}` })
  expect written(join_fillings([:word, :missing], flag, false)) == [`to={{flag|w}}`]
  expect written(join_fillings([:missing, :word], small, false)) == [`to={{small|w}}`]
}

test "a footnote template stays with its fact in a split" {
  expect written(split(`Bled,<ref>A</ref>{{rp|4}} Slovenia{{Efn|x, y}}`, commas))
    == [`a=Bled<ref>A</ref>{{rp|4}}`, `b=Slovenia{{Efn|x, y}}`]
  expect written(split(`Bled,{{flag|Slovenia}}`, commas)) == ["a=Bled", `b={{flag|Slovenia}}`]
}

test "a footnote template comes after a joined template" {
  expect written(join([`46.36{{sfn|A|1}}`, `14.09{{citation needed|date=May 2020}}`], coord))
    == [`to={{coord|46.36|14.09}}{{sfn|A|1}}{{citation needed|date=May 2020}}`]
}

const to_meters = Pairing.convert("ft", "m", feet_to_meters)

test "a footnote template follows a converted figure" {
  expect written(to_meters.fate_of(`100{{sfn|A|1}}`, [])) == [`m=30.5{{sfn|A|1}}`]
  expect to_meters.fate_of(`100{{sfnx|A|1}}`, []) is :listed(:unconvertible(:not_a_measure), _)
}

// Tries a call wherever a footnote is treated differently from part of a fact.
fn expect_footnote(call: Str, is_footnote: Bool) {
  expect written(split("A,{call} B", commas))
    == if is_footnote { ["a=A{call}", "b=B"] } else { ["a=A", "b={call} B"] }
  whole = Field { name: "from", value: "\{\{coord|1|2}}{call}" }
  expect written(ledger.paired_fate(whole, [], :split("from", ["a", "b"], coord), ["a", "b"]))
    == if is_footnote { ["a=1", "b=2{call}"] } else { [] }
  expect written(join(["1{call}", "2"], coord))
    == if is_footnote { ["to=\{\{coord|1|2}}{call}"] } else { ["to=\{\{coord|1{call}|2}}"] }
  expect written(join(["A{call}", "B"], commas)) == ["to=A{call}, B"]
  expect (join([call, "2"], coord) is :listed(:missing_part("0"), _)) == is_footnote
  expect written(to_meters.fate_of("100{call}", []))
    == if is_footnote { ["m=30.5{call}"] } else { [] }
}

test "each footnote template is one under any spelling of its name, and no other template is" {
  name = each("sfn", "sfnp", "efn", "refn", "r", "rp", "cn", "citation needed")
  capital = name[..1].upper_ascii() + name[1..]
  rest = each("", "|A, B|p=1")
  for spelling in [
    "{name}", capital, " {name}\n", "{name.replace(" ", "_")}_", name.replace(" ", " \u{a0}"),
    "Template:{name}", ":template : {capital}", "<!-- a|b -->{name}\u{200e}",
  ] {
    expect_footnote(`{{` + spelling + rest + `}}`, true)
  }

  for spelling in [
    "{name}x", "x{name}", "{name}/doc", ":{name}", "User:{name}", "msg:{name}", "nowrap|{name}",
    name + `{{x}}`, "{name[..name.size - 1]}X",
  ] {
    expect_footnote(`{{` + spelling + rest + `}}`, false)
  }

  expect_footnote(`{{` + name.upper_ascii() + rest + `}}`, name == "r")
  expect_footnote("[[{name}{rest}]]", false)
}

test "a split doesn't cut a bare web address" {
  address = "https://maps.example/?q=46,14"
  expect split(address, commas) == :listed(:wrong_parts(2), headed_for(["a", "b"], address))
  expect written(split("Bled {address}, Slovenia", commas)) == ["a=Bled {address}", "b=Slovenia"]
}

table Crumb   | text: Str {
  word        | "é4"
  comma       | ","
  point       | "."
  semicolon   | ";"
  slash       | "/"
  query       | "?q=46&r="
  parentheses | "_(lake)"
  archived    | "/http://b"
}

// What follows an address, and isn't part of it.
table Stop   | text: Str {
  space      | " x"
  line       | "\nx"
  wide_space | "\u{a0}x"
  link       | "[[x]]"
  bracket    | "]"
  template   | `{{x}}`
  brace      | `}`
  tag        | "<b>x</b>"
  footnote   | "<ref>x</ref>"
  comment    | "<!-- x -->"
}

test "a separator counts just before and after a web address, and never inside it" (
  crumbs: List<Crumb>,
  stop: Stop,
) {
  (scheme, between) = (each("http://", "https://", "HTTPS://"), each(",", ".", ";", "/"))
  address = scheme + crumbs.map(crumb => crumb.text).join("") + "z"
  pattern = Pattern { between }
  expect_parts(address, pattern, [address])
  expect_parts("A{between}{address}", pattern, ["A", address])
  expect_parts("({address}){between}B", pattern, ["({address})", "B"])
  expect_parts("{address} {between}B", pattern, [address, "B"])
  expect_parts("{address}{stop.text}{between}B", pattern, [address + stop.text, "B"])

  // Only punctuation is left off its end.
  ended = "{address}{between} B"
  expect_parts(ended, pattern, if between == "/" { [ended] } else { [address, "B"] })
}

test "a web address doesn't hide either end of what's around it" (wrapper: Wrapper) {
  fact = "{wrapper.open}a, https://a.example/1,2{wrapper.close}"
  expect_parts("{fact}, B", commas, [fact, "B"])
  expect_parts("https://a.example/(a, b), B", commas, ["https://a.example/(a, b)", "B"])
}

test "all the punctuation at an address's end is outside it, even before a footnote" {
  expect_parts("http://a,b;., B", Pattern { between: ";" }, ["http://a,b", "., B"])
  expect_parts(`http://a,b,<ref>x</ref>{{rp|4}} B`, commas, [`http://a,b<ref>x</ref>{{rp|4}}`, "B"])
}

test "a pattern's own markup still cuts beside an address" {
  expect_parts("http://a,b<br>B", Pattern { between: "<br>" }, ["http://a,b", "B"])
  expect_parts(`{{coord|http://a,b|B}}`, coord, ["http://a,b", "B"])
  expect_parts("http://a/?q=46,14", Pattern { before: "http://a/?q=", between: "," }, ["46", "14"])
}

test "a table isn't joined into a template, which could take its last brace for one of its own" {
  grid = `{{{!}} a {{!}}}` + each("", "<ref>x</ref>")
  expect join(["A", grid], coord) is :listed(:unwritable, _)
  expect written(join(["A", grid], commas)) == ["to=A, {grid}"]
}

// Two signs count as one another if they have the same kind.
table Sign    | text: Str | kind: Str {
  dash        | "-"       | "dash"
  slash       | "/"       | "slash"
  times       | "×"       | "times"
  br          | "<br>"    | "break"
  br_closed   | "<br/>"   | "break"
  br_spaced   | "<br />"  | "break"
  br_shouted  | "<BR />"  | "break"
  br_mixed    | "<Br>"    | "break"
  rule        | "<hr>"    | "rule"
  rule_closed | "<hr/>"   | "closed rule"
}

table Gap | text: Str {
  tight   | ""
  space   | " "
  wide    | "  "
  line    | "\n"
}

test "a split cuts at just the signs that its separator stands for, and a join writes it as typed" (
  joints: List<(Gap, Sign, Gap)>,
  sign: Sign,
) {
  (lead, trail) = (each("", " "), each("", " "))
  needs_spaces = lead == " " and trail == " "
  var value = "é", parts: List<Text> = ["é"]
  for (before, found, after) in joints {
    joint = "{before.text}{found.text}{after.text}é"
    value.add(joint)
    if found.kind == sign.kind and not (needs_spaces and [before, after].has(:tight)) {
      parts.push("é")
    } else {
      parts[parts.size - 1].add(joint)
    }
  }

  pattern = Pattern { between: "{lead}{sign.text}{trail}" }
  expect_parts(value, pattern, parts)
  expect written(join(["A", "B"], pattern)) == ["to=A{pattern.between}B"]
}
