fn read_lakes(text: Str) -> Reading { read_article(text, ["Infobox lake", "Lakebox"]) }

fn spell(fields: [Field]) -> List<Text> { fields.map(field => "{field.name}={field.value}") }

test "a call is found however its name is spelled" {
  name = each("Infobox lake", " infobox_lake\n", "Template: Infobox  lake", "Lakebox<!-- | -->")
  reading = read_lakes(`a {{` + name + `|depth=5}} b`)
  expect reading.calls.map(call => call.lead) == ["a "] and reading.tail == " b"
  expect spell(reading.calls[0].fields) == ["depth=5"]
}

test "a name may hold the marks and spaces that MediaWiki ignores" {
  name = each(
    "Lakebox\u{200e}",
    "\u{202a}Infobox\u{a0}lake\u{202c}",
    ":Template:Lakebox",
    "Template_:_lakebox",
  )
  expect spell(read_lakes(`{{` + name + `|depth=5}}`).calls[0].fields) == ["depth=5"]
}

test "other templates and calls that are only quoted are left alone" {
  text = each(
    `{{Infobox lakes|a=1}}`,
    `{{Infobox Lake|a=1}}`,
    `<!-- {{Lakebox|a=1}} -->`,
    `<nowiki>{{Lakebox}}</nowiki>`,
    `{{tl|Lakebox}}`,
    `{{:Lakebox}}`,
    "",
    `{{`,
  )
  expect read_lakes(text) == Reading { calls: [], tail: text, is_tangled: false }
}

// The claims take any opener for a real one, and so say nothing of these.
test "a comment or a tag that opens inside another hides no call, and no value" {
  quoted = each("<!-- <ref> -->", "<nowiki><!--</nowiki>")
  reading = read_lakes("{quoted}\{\{Lakebox|a={quoted}1}}</ref>")
  expect reading.calls.map(call => spell(call.fields)) == [["a={quoted}1"]]
}

test "a call inside another template is found" {
  reading = read_lakes(`{{Park|module={{Lakebox|a=1}}}}`)
  expect reading.calls.map(call => call.source) == [`{{Lakebox|a=1}}`] and not reading.is_tangled
}

expect read_lakes(`{{Lakebox|a=[[b}}`).is_tangled
expect read_lakes(`{{Lakebox|a={{Lakebox|b=1}}}}`).is_tangled

test "a call whose name runs on, or that may be a parameter, is left for an editor" {
  text = each(`{{Lakebox {{coord|1|2}} |a=1}}`, `{{Lakebox} 200 ft |a=1}}`, `{{{Lakebox|a=1}}}`)
  expect read_lakes(text) == Reading { calls: [], tail: text, is_tangled: true }
}

test "fields are read as MediaWiki reads them, but a repeated one keeps both values" {
  source = `{{t| a = x=y |first|b=|c=<!-- hint -->|<!-- n -->d=[[e|f]]|a=2|{{g|h=i}}|}}`
  expect spell(filled_fields(source)) == ["a=x=y", "1=first", "d=[[e|f]]", "a=2", `2={{g|h=i}}`]
}

fn replacement(source: Str) -> Text {
  call = read_lakes(source).calls[0]
  write_call("Water", call.fields, call)
}

test "a new call keeps the old one's layout, line endings and loose comments" {
  expect replacement(`{{Lakebox | a = 1 | bb = 2}}`) == `{{Water|a=1|bb=2}}`
  expect replacement("\{\{Lakebox\r\n|a=1\r\n|bb=2}}") == "\{\{Water\r\n| a  = 1\r\n| bb = 2\r\n}}"
  expect replacement(`{{Lakebox<!--top-->|a=<!-- 4? -->}}`) == `{{Water<!-- top --><!-- a: 4? -->}}`
}

expect is_writable(each("[[a|b]]", "a=b", `{{c|d}}`, "9<ref>|</ref>"))
expect not is_writable(each("a|b", `a}}`, `{{a`, "[[a", "a<!--", "", "<!-- -->"))
expect not is_writable(each("a<ref>b", "a<ref name=b", "<NOWIKI>", "[[a|<math>]]"))

type Scrap = open_lake | open | close | bar | equals | comment | end_comment | link | other(Text)

fn Scrap.spelling(self) -> Text {
  match self {
    :open_lake => `{{Lakebox`
    :open => `{{`
    :close => `}}`
    :bar => "|"
    :equals => "="
    :comment => "<!--"
    :end_comment => "-->"
    :link => "[[é|"
    :other(text) => text
  }
}

test "any jumble of markup is cut into pieces that make it up again" (scraps: List<Scrap>) {
  text = scraps.map(scrap => scrap.spelling()).join("")
  reading = read_lakes(text)
  expect reading.calls.map(call => call.lead + call.source).join("") + reading.tail == text
}

// From here on, articles are built from calls and values that are known, so that what the reader
// should find is worked out without it.

table Word   | text: Str {
  name       | "Léman"
  figure     | "1,200 m"
  line_break | "<br />"
  small      | "<small>est.</small>"
  less_than  | "< 5"
  address    | "[https://a.example map]"
  braced     | `{x} y`
  reused     | "<ref name=a/>"
  grid       | `{{{!}} a {{!}}} b`
}

// Nothing between one of these and its closer is markup.
table Quote | open: Str           | close: Str {
  comment   | "<!--"              | "-->"
  footnote  | `<ref name="a">`    | "</ref>"
  shouted   | "<REF>"             | "</Ref >"
  nowiki    | "<nowiki>"          | "</nowiki>"
  math      | "<math>"            | "</math>"
  gallery   | "<gallery\nmode=a>" | "</gallery>"
}

table Junk | text: Str {
  bar      | "|"
  equals   | "="
  open     | `{{`
  close    | `}}`
  link     | "[["
  tag      | "</b>"
  call     | `{{Lakebox|a=1}}`
}

table Group | open: Str     | close: Str {
  link      | "[[Bled"      | "]]"
  template  | `{{Lakeboxes` | `}}`
  parameter | `{{{1`        | `}}}`
}

type Markup = word(Word) | quoted(Quote, List<Junk>) | group(Group, List<Markup>)

fn Markup.text(self) -> Text {
  match self {
    :word(word) => word.text
    :quoted(quote, junk) => quote.open + junk.map(it => it.text).join("") + quote.close
    :group(group, inside) => group.open + inside.map(it => "|k={it.text()}").join("") + group.close
  }
}

fn spell_out(pieces: [Markup]) -> Text { pieces.map(piece => piece.text()).join(" ") }

table Gap | text: Str {
  tight   | ""
  space   | " "
  line    | "\r\n\t"
}

table Label | written: Str?             | name: Str? {
  unnamed   | none                      | none
  depth     | "depth"                   | "depth"
  spaced    | "max depth"               | "max depth"
  number    | "1"                       | "1"
  commented | "<!-- a=|b -->île<!---->" | "île"
}

data KnownField { label: Label, gap: Gap, value: List<Markup>, has_equals: Bool }

table Spelling | text: Str {
  plain        | "Infobox lake"
  loose        | " infobox_lake\n"
  namespaced   | "TEMPLATE : Infobox  lake"
  redirect     | "Lakebox<!-- | }} -->"
  pasted       | "Infobox\u{a0}lake\u{200e}"
}

data KnownCall { prose: List<Markup>, is_embedded: Bool, name: Spelling, fields: List<KnownField> }

// Returns the call as it's written, and the values that are filled in there.
fn KnownCall.written(self) -> (Text, List<Field>) {
  var source = `{{` + @name.text, filled = List<Field>(), unnamed = 0
  for field in @fields {
    gap = field.gap.text
    label = field.label.written.map(it => "{gap}{it}{gap}=") else ""
    has_equals = field.has_equals and field.label != :unnamed
    value = (if has_equals { "x==" } else { "" }) + spell_out(field.value)
    source.add("|{label}{gap}{value}{gap}")
    if field.label == :unnamed { unnamed += 1 }
    if has_equals or field.value.any(piece => piece is not :quoted(:comment, _)) {
      filled.push(Field { name: field.label.name else "{unnamed}", value })
    }
  }

  (source + `}}`, filled)
}

test "every call that an article was built from is found, with every filled-in value" (
  known: List<KnownCall>,
  ending: List<Markup>,
) {
  var text = "", expected = List<(Text, Text, List<Field>)>(), closer = ""
  for call in known {
    lead = closer + spell_out(call.prose) + if call.is_embedded { `{{Park|module=` } else { "" }
    (source, filled) = call.written()
    text.add(lead + source)
    expected.push((lead, source, filled))
    closer = if call.is_embedded { `}}` } else { "" }
  }

  tail = closer + spell_out(ending)
  reading = read_lakes(text + tail)
  expect reading.calls.map(call => (call.lead, call.source, call.fields)) == expected
  expect reading.tail == tail and not reading.is_tangled
}

test "a call that loses its closing braces is never passed over" (call: KnownCall) {
  expect read_lakes(spell_out(call.prose) + call.written().0.trim_suffix(`}}`)).is_tangled
}

test "whatever values were read can be written, and read back in either layout" (known: KnownCall) {
  (source, filled) = known.written()
  original = read_lakes(source).calls[0]
  expect filled.all(field => is_writable(field.value))
  rewritten = read_article(write_call("Water", filled, original), ["Water"])
  expect rewritten.calls.map(call => call.fields) == [filled]
  expect rewritten.calls[0].lead + rewritten.tail == "" and not rewritten.is_tangled
}

// The extension tags that Wikipedia has, and the one whose contents an article leaves out. The
// claims take their tags from the reader's own list, so this one is kept apart from it.
const wikipedia_tags = """
  categorytree ce charinsert chem gallery graph hiero imagemap indicator inputbox langconvert
  mapframe maplink math nowiki page-collection phonos poem pre ref references score section source
  syntaxhighlight templatedata templatestyles timeline includeonly
  """

test "a value keeps all that's inside any of Wikipedia's tags, and can't leave one open" (
  junk: List<Junk>,
) {
  tag = each(wikipedia_tags.words().list())
  value = "<{tag}>|{junk.map(it => it.text).join("")}</{tag}>"
  reading = read_lakes("\{\{Lakebox|a={value}|b=1}}")
  expect reading.calls.map(call => spell(call.fields)) == [["a={value}", "b=1"]]
  expect is_writable(value) and not is_writable("<{tag}>x")
}

test "a tag of HTML's hides no bar, even if its name starts as one of those does" {
  tag = each("center", "small", "p", "span")
  expect spell(filled_fields("\{\{t|a=<{tag}>x|b=y</{tag}>}}")) == ["a=<{tag}>x", "b=y</{tag}>"]
}
