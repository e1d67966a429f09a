// Reads the articles in a paste or a file.
import unicode
import ./markup

// The title is empty if nothing gives one. It's known if an export, a marker or an editor gave it.
pub data Page { title: Text, text: Text, is_title_known: Bool = false }

// A marker that's misspelled, or shares its line. Lines count from 1.
pub data StrayMarker { line_number: Int }

fn between(text: Str, open: Str, close: Str) -> Str? {
  from text

  (inside, after) = (try text.cut_text(open).1).cut_text(close)
  if after is none { none } else { inside }
}

fn entity_text(name: Str) -> Text? {
  match name {
    "lt" => "<"
    "gt" => ">"
    "amp" => "&"
    "quot" => "\""
    "apos" => "'"
    else => {
      digits = try name.strip_prefix("#")
      code = try if digits.strip_prefix("x") is some(hex) {
        hex.parse_digits(16)
      } else {
        digits.parse_digits(10)
      }

      "{try Char.of(code)}"
    }
  }
}

fn unescape(xml: Str) -> Text {
  parts = xml.split('&').list()
  var text = "{parts[0]}"
  for part in parts[1..] {
    if part.cut(';') is (name, some(rest)) and entity_text(name) is some(meaning) {
      text.add(meaning + rest)
    } else {
      text.add("&{part}")
    }
  }

  text
}

// An export lists a page's revisions from the oldest to the newest.
fn exported_page(xml: Str) -> Page {
  element = xml.cut_last_text("<text").1 else ""
  Page {
    title: unescape(between(xml, "<title>", "</title>") else ""),
    text: unescape(between(element, ">", "</text>") else ""),
    is_title_known: true,
  }
}

fn marker_title(line: Str) -> Str? {
  // A marker's line has nothing else on it that could be lost.
  claim result is none or markup.is_comment(line.trim())

  (title, some("")) =
    (try line.trim().strip_prefix("<!-- article:")).cut_text("-->") else return none
  if title.contains("<!--") { none } else { title.trim() }
}

// Taking such a comment for an article's text would join two articles under the first one's title.
fn first_stray_marker(text: Str) -> StrayMarker? {
  var rest = text
  while rest.cut_text("<!--").1 is some(comment) {
    rest = comment
    if not unicode.trim(comment).bytes.starts_with_no_case_ascii("article:") { continue }
    before = text[..text.size - comment.size]
    line = (before.cut_last('\n').1 else before) + comment.cut('\n').0
    if marker_title(line) is none { return StrayMarker { line_number: before.count("\n") + 1 } }
  }

  none
}

fn marked_pages(text: Str, title: Str, is_typed: Bool) -> List<Page> {
  // Every line but the markers is in one of the pages, in order.
  claim result.flat_map(page => page.text.bytes)
    == text.split_inclusive('\n').filter(line => marker_title(line) is none).join("")

  var pages: List<Page> = [Page { title, text: "", is_title_known: is_typed }]
  for line in text.split_inclusive('\n') {
    if marker_title(line) is some(next_title) {
      pages.push(Page { title: next_title, text: "", is_title_known: true })
    } else {
      pages[pages.size - 1].text.add(line)
    }
  }

  pages
}

fn is_export(text: Str) -> Bool {
  text.trim().starts_with("<mediawiki") or text.starts_with("<?xml")
}

pub fn is_cut_short(text: Str) -> Bool { is_export(text) and not text.contains("</mediawiki>") }

// The text is one article, several that each follow a line such as <!-- article: Loch Ness -->, or
// the XML from a wiki's Special:Export. An article with no title is named by its first bold words.
// `title` is for what comes before any such line, and is only a guess unless an editor typed it.
// Unless it's an export, a text that has a stray marker is refused whole.
pub fn read_pages(text: Str, title: Str, is_typed: Bool = false) -> List<Page> {
  var pages = if is_export(text) {
    // A page that's cut short may lack its newest revision.
    whole = text.split_text("<page>")[1..].filter(xml => xml.contains("</page>"))
    whole.map(xml => exported_page(xml))
  } else {
    if first_stray_marker(text) is some(stray) { fail stray }
    marked_pages(text, title.trim(), is_typed)
  }

  pages.retain(page => not page.text.is_blank())
  for edit page in pages {
    if not page.title.is_empty() { continue }
    page.title = copy (between(page.text, "'''", "'''") else "")
    page.is_title_known = false
  }

  pages
}

expect read_pages(" a\r\n\r\n", "T") == [Page { title: "T", text: " a\r\n\r\n" }]
expect read_pages("The '''Dead Sea''' is", "")[0].title == "Dead Sea"
expect read_pages(" \n", "T").is_empty()

expect read_pages("<!-- article: A -->\r\none\n<!-- article: B -->\ntwo", "") == [
  Page { title: "A", text: "one\n", is_title_known: true },
  Page { title: "B", text: "two", is_title_known: true },
]

expect read_pages("a\n<!--\n  article: B\n-->", "") fails StrayMarker { line_number: 2 }

test "an export gives the newest text of each page" {
  xml = """
    <mediawiki><page><title>A &amp; B</title><text>old</text>
    <text bytes="9">&lt;ref&gt;&amp;nbsp;&#39;&#xe9;</text></page>
    <page><title>Empty</title><text bytes="0" /></page></mediawiki>
    """
  expect read_pages(xml, "")
    == [Page { title: "A & B", text: "<ref>&nbsp;'é", is_title_known: true }]
}
