table Scrap | text: Str          | escaped: Str {
  word      | "Léman"            | "L&#xe9;man"
  footnote  | "<ref>"            | "&lt;ref&gt;"
  entity    | "&lt;"             | "&amp;lt;"
  quotes    | "\"''"             | "&quot;&apos;&#39;"
  stray     | "& &x;"            | "& &x;"
  closer    | "</text><page>"    | "&lt;/text&gt;&lt;page&gt;"
  comment   | "<!-- article -->" | "&lt;!-- article --&gt;"
  spaces    | " \t"              | " \t"
  line      | "\n"               | "\n"
  windows   | "\r\n"             | "&#13;\n"
}

fn spell(scraps: [Scrap]) -> Text { scraps.map(scrap => "{scrap.text}").join("") }

test "an export gives back each article's text exactly" (
  articles: List<(List<Scrap>, List<Scrap>)>,
) {
  var xml = "<mediawiki>", expected = List<Page>()
  for i, (start, end) in articles {
    scraps = start + [Scrap.word] + end
    escaped = scraps.map(scrap => "{scrap.escaped}").join("")
    xml.add(
      "<page><title>{i}</title><revision><text bytes=\"9\">{escaped}</text></revision></page>\n"
    )
    expected.push(Page { title: "{i}", text: spell(scraps), is_title_known: true })
  }

  expect read_pages(xml + "</mediawiki>", "") == expected
}

test "a paste gives back exactly what's between its markers" (
  articles: List<(List<Scrap>, List<Scrap>)>,
) {
  var paste = "", expected = List<Page>()
  for i, (start, end) in articles {
    text = spell(start + [Scrap.word] + end + [Scrap.line])
    paste.add("<!-- article: {i} -->\n{text}")
    expected.push(Page { title: "{i}", text, is_title_known: true })
  }

  expect read_pages(paste, "") == expected
}

test "wherever an export is cut, it gives just the pages that are whole" {
  revisions = "<revision><text>old</text></revision><revision><text>new</text></revision>"
  pages = ["A", "B"].map(title => "<page><title>{title}</title>{revisions}</page>")
  xml = "<mediawiki>{pages.join("")}</mediawiki>"
  start = xml[..each("<mediawiki".size..=xml.size)]
  whole = ["A", "B"][..pages.count(page => start.contains(page))]
  expect read_pages(start, "")
    == whole.map(title => Page { title, text: "new", is_title_known: true })
  expect is_cut_short(start) == (start != xml)
}

// `opens` is whether it starts a marker, however that's spelled.
table Token | text: Str                | opens: Bool {
  marker    | "<!-- article: T -->"    | true
  unclosed  | "<!-- article: "         | true
  shouted   | "<!--\t ARTICLE: T -->"  | true
  tight     | "<!--article:T-->"       | true
  wide      | "<!--\u{a0}Article:T-->" | true
  comment   | "<!-- an article: é -->" | false
  call      | `{{Old|a=1}}`            | false
  space     | " "                      | false
  carriage  | "\r"                     | false
}

type Line = List<Token> where it.size <= 3

fn is_just_a_marker(line: Line) -> Bool {
  line.filter(token => token is not (:space | :carriage)) == [:marker]
}

test "a paste is cut at each of its markers with nothing else lost, or else it's refused" (
  lines: List<Line>,
) {
  var paste = "", expected: List<(Text, Text)> = [("Typed", "")]
  for line in lines {
    written = line.map(token => token.text).join("") + "\n"
    paste.add(written)
    if is_just_a_marker(line) {
      expected.push(("T", ""))
    } else {
      expected[expected.size - 1].1.add(written)
    }
  }

  stray = lines.find_where(line => line.any(token => token.opens) and not is_just_a_marker(line))
  pages = read_pages(paste, "Typed") catch refusal {
    expect stray == refusal.line_number - 1
    return
  }

  expect stray is none
  expect pages.map(page => (page.title, page.text)) == expected.filter(it => not it.1.is_blank())
}
