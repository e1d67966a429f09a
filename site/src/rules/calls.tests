fn read_lakes(text: Str) -> Reading { read_article(text, ["Infobox lake", "Lakebox"]) }

fn spell(fields: [Field]) -> List<Text> { fields.map(field => "{field.name}={field.value}") }

test "a call is found however its name is spelled" {
  name = each("Infobox lake", " infobox_lake\n", "Template: Infobox  lake", "Lakebox<!-- | -->")
  reading = read_lakes(`a {{` + name + `|depth=5}} b`)
  expect reading.calls.map(call => call.lead) == ["a "] and reading.tail == " b"
  expect spell(reading.calls[0].fields) == ["depth=5"]
}

test "other templates and calls that are only quoted are left alone" {
  text = each(
    `{{Infobox lakes|a=1}}`,
    `{{Infobox Lake|a=1}}`,
    `<!-- {{Lakebox|a=1}} -->`,
    `<nowiki>{{Lakebox}}</nowiki>`,
    `{{tl|Lakebox}}`,
    "",
    `{{`,
  )
  expect read_lakes(text) == Reading { calls: [], tail: text, is_tangled: false }
}

test "a call inside another template is found" {
  reading = read_lakes(`{{Park|module={{Lakebox|a=1}}}}`)
  expect reading.calls.map(call => call.source) == [`{{Lakebox|a=1}}`] and not reading.is_tangled
}

expect read_lakes(`{{Lakebox|a=[[b}}`).is_tangled
expect read_lakes(`{{Lakebox|a={{Lakebox|b=1}}}}`).is_tangled

test "fields are read as MediaWiki reads them, but a repeated one keeps both values" {
  source = `{{t| a = x=y |first|b=|c=<!-- hint -->|<!-- n -->d=[[e|f]]|a=2|{{g|h=i}}|}}`
  expect spell(filled_fields(source)) == ["a=x=y", "1=first", "d=[[e|f]]", "a=2", `2={{g|h=i}}`]
}

fn rewrite(source: Str) -> Text {
  call = read_lakes(source).calls[0]
  write_call("Water", call.fields, call)
}

test "a new call keeps the old one's layout, line endings and loose comments" {
  expect rewrite(`{{Lakebox | a = 1 | bb = 2}}`) == `{{Water|a=1|bb=2}}`
  expect rewrite("\{\{Lakebox\r\n|a=1\r\n|bb=2}}") == "\{\{Water\r\n| a  = 1\r\n| bb = 2\r\n}}"
  expect rewrite(`{{Lakebox<!--top-->|a=<!-- 4? -->}}`) == `{{Water<!-- top --><!-- a: 4? -->}}`
}

expect is_writable(each("[[a|b]]", "a=b", `{{c|d}}`, "9<ref>|</ref>"))
expect not is_writable(each("a|b", `a}}`, `{{a`, "[[a", "a<!--", "", "<!-- -->"))

type Scrap = open_lake | open | close | bar | equals | comment | end_comment | link | other(Text)

fn Scrap.spelling(self) -> Text {
  match self {
    :open_lake => `{{Lakebox`
    :open => `{{`
    :close => `}}`
    :bar => "|"
    :equals => "="
    :comment => "<!--"
    :end_comment => "-->"
    :link => "[[é|"
    :other(text) => text
  }
}

test "any jumble of markup is cut into pieces that make it up again" (scraps: List<Scrap>) {
  text = scraps.map(scrap => scrap.spelling()).join("")
  reading = read_lakes(text)
  expect reading.calls.map(call => call.lead + call.source).join("") + reading.tail == text
}
