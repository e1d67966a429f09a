import ./fixtures { converted, merge_of }
import ./importing { Page }
import ./nesting

table Scrap | text: Str {
  word      | "Bled"
  colon     | "File:"
  comment   | "<!--"
  nowiki    | "</nowiki>"
  template  | `{{lang|fr`
  link      | "]]"
  line      | "\n"
  signature | "~~~~"
}

// The text that's outside <nowiki>, where the wiki acts on it.
fn unquoted(text: Str) -> Text {
  var rest = "", at = 0
  while at < text.size {
    if nesting.is_at(text, at, "<nowiki>") and nesting.sealed_end(text, at) is some(end) {
      at = end
    } else {
      rest.push(text[at])
      at += 1
    }
  }

  rest
}

test "whatever an article's title, the copied list has just its own markup" (scraps: List<Scrap>) {
  title = "A" + scraps.map(scrap => scrap.text).join("") + "z"
  is_title_known = each(true, false)
  var given = merge_of("a, b", "z", [])
  _ = given.add_articles([
    Page { title, is_title_known, text: `{{Old|a=<!--x-->1|b={{c}}</nowiki>}}` },
  ])
  given.plan.approve(:drop("b"))

  // A colon in front makes a plain link of a category or a file.
  link = if scraps.any(scrap => scrap is not (:word | :colon)) {
    ""
  } else if scraps.has(:colon) {
    "[[:{title}]]"
  } else {
    "[[{title}]]"
  }

  mark = if is_title_known { "" } else { " (title guessed)" }
  expect unquoted(as_wikitext(converted(given))).lines() == [
    "== Needs hand repair ==",
    "* {link}{mark} (left out of the new call): <code></code> ",
    "",
    "== Dropped on purpose ==",
    "* {link}{mark}: <code></code>",
  ]
}
