table Scrap | text: Str          | escaped: Str {
  word      | "Léman"            | "L&#xe9;man"
  footnote  | "<ref>"            | "&lt;ref&gt;"
  entity    | "&lt;"             | "&amp;lt;"
  quotes    | "\"''"             | "&quot;&apos;&#39;"
  stray     | "& &x;"            | "& &x;"
  closer    | "</text><page>"    | "&lt;/text&gt;&lt;page&gt;"
  comment   | "<!-- article -->" | "&lt;!-- article --&gt;"
  spaces    | " \t"              | " \t"
  line      | "\n"               | "\n"
  windows   | "\r\n"             | "&#13;\n"
}

fn spell(scraps: [Scrap]) -> Text { scraps.map(scrap => "{scrap.text}").join("") }

test "an export gives back each article's text exactly" (
  articles: List<(List<Scrap>, List<Scrap>)>,
) {
  var xml = "<mediawiki>", expected = List<Page>()
  for i, (start, end) in articles {
    scraps = start + [Scrap.word] + end
    escaped = scraps.map(scrap => "{scrap.escaped}").join("")
    xml.add(
      "<page><title>{i}</title><revision><text bytes=\"9\">{escaped}</text></revision></page>\n"
    )
    expected.push(Page { title: "{i}", text: spell(scraps), is_title_known: true })
  }

  expect read_pages(xml + "</mediawiki>", "") == expected
}

test "a paste gives back exactly what's between its markers" (
  articles: List<(List<Scrap>, List<Scrap>)>,
) {
  var paste = "", expected = List<Page>()
  for i, (start, end) in articles {
    text = spell(start + [Scrap.word] + end + [Scrap.line])
    paste.add("<!-- article: {i} -->\n{text}")
    expected.push(Page { title: "{i}", text, is_title_known: true })
  }

  expect read_pages(paste, "") == expected
}

test "wherever an export is cut, it gives just the pages that are whole" {
  revisions = "<revision><text>old</text></revision><revision><text>new</text></revision>"
  pages = ["A", "B"].map(title => "<page><title>{title}</title>{revisions}</page>")
  xml = "<mediawiki>{pages.join("")}</mediawiki>"
  start = xml[..each("<mediawiki".size..=xml.size)]
  whole = ["A", "B"][..pages.count(page => start.contains(page))]
  expect read_pages(start, "")
    == whole.map(title => Page { title, text: "new", is_title_known: true })
  expect is_cut_short(start) == (start != xml)
}
