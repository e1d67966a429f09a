import test_tabs { css, open_tab }
import ../helpers { own_merge, paste_articles, tally }

with test_tabs

const two_lakes = """
  <!-- article: A -->
  \{\{Old|depth_ft=100}}
  <!-- article: B -->
  \{\{New|depth_m=5}}
  """

test "pasted templates and articles lead to a proposal" {
  tab = own_merge("depth_ft, ice", "depth_m", two_lakes)
  expect tab.texts(css(".columns .badge")) == ["2 fields", "1 field"]
  expect tab.texts(css("tbody td:nth-child(2)")) == ["To convert", "Example of the kept template"]
  tab.click("See the pairings")
  expect tab.texts(css(".field-value")) == ["depth_ft = 100", "depth_m = 30.5"]
}

test "an empty merge says what it needs" {
  tab = open_tab("/")
  tab.click("Start your own merge")
  expect tab.is_disabled("See the pairings")
  tab.click("Pair")
  expect tab.is_visible("The retiring template needs a name and some fields.")
}

test "articles can be pasted twice, edited and removed" {
  tab = own_merge("depth_ft", "depth_m", two_lakes)
  paste_articles(tab, two_lakes)
  expect tab.is_visible("Added 0 articles. Skipped 2 already here.")
  tab.click("Edit B")
  tab.type("Wikitext", `{{Old|depth_ft=1|ice=2}}`)
  tab.click("Save")
  tab.click("Remove A")
  tab.click("Pair")
  expect tab.texts(css(".tally p")) == ["2 values in 1 article"]
}

test "a dropped file is named for itself, and one that isn't text is refused" {
  set_time_limit(120s)
  tab = own_merge("a", "a", "plain")
  tab.add_file("Loch Awe.wiki", "text/plain", `{{Old|a=1}}`.bytes)
  tab.add_file("map.png", "image/png", [0xff, 0xfe, 0x80])
  tab.drop_files(css(".drop-zone"), ["Loch Awe.wiki", "map.png"])
  expect tab.texts(css("tbody td:first-child")) == ["Untitled", "Loch Awe"]
  expect tab.is_visible("map.png isn't UTF-8 text.")
}

test "a burst of typing is one step to undo" {
  tab = own_merge("a", "a", "plain")
  tab.type("Fields of the kept template", "ab")
  tab.type("Fields of the kept template", "abc")
  tab.click("Undo")
  expect tab.value("Fields of the kept template") == "a"
}

test "starting over asks before it discards work" {
  tab = open_tab("/")
  tab.click("Approve")
  tab.click("Start your own merge")
  tab.click("Cancel")
  expect tally(tab) == "11 0 1 0 119"
  tab.click("Start your own merge")
  tab.click("Discard")
  tab.click("Open the example")
  expect tally(tab) == "0 0 0 0 131"
}

test "removing a kept field sends its approved values to repair" {
  tab = own_merge("depth_ft", "depth_m", two_lakes)
  tab.click("Pair")
  tab.click("Approve")
  tab.click("Paste")
  tab.type("Fields of the kept template", "name")
  tab.click("Pair")
  expect tally(tab) == "0 0 1 0 0"
}

test "an edit isn't lost if another tab removes its article meanwhile" {
  first = own_merge("a", "a", "<!-- article: A -->\n\{\{Old|a=1")
  first.click("Edit A")
  first.type("Wikitext", `{{Old|a=1}}`)
  second = open_tab("/")
  second.click("Paste")
  second.click("Remove A")
  first.click("Save")
  expect first.texts(css("tbody td:first-child")) == ["A"]
  expect first.is_visible("Another tab changed that article, so your edit is added as a new one.")
}

type Meanwhile = nothing | removed | edited | added | started_over

fn text_of(tab: test_tabs.BrowserTab, title: Str) -> Text {
  tab.click("Edit {title}")
  text = tab.value("Wikitext")
  tab.click("Cancel")
  text
}

test "whatever another tab does during an edit, what was typed in both is kept" {
  set_time_limit(120s)
  first = own_merge("a", "a", "<!-- article: A -->\noriginal")
  first.click("Edit A")
  first.type("Wikitext", "ours")
  second = open_tab("/")
  second.click("Paste")
  meanwhile = each(Meanwhile.all)
  match meanwhile {
    :nothing => {}
    :removed => second.click("Remove A")
    :edited => {
      second.click("Edit A")
      second.type("Wikitext", "theirs")
      second.click("Save")
    }
    :added => paste_articles(second, "theirs")
    :started_over => {
      second.click("Start over")
      second.click("Discard")
      paste_articles(second, "theirs")
    }
  }

  first.click("Save")
  texts = first.texts(css("tbody td:first-child")).map(title => text_of(first, title))
  expect texts.sorted()
    == if meanwhile is :nothing | :removed { ["ours"] } else { ["ours", "theirs"] }
}

test "an export that's cut short says so, and doesn't give an old revision as the newest" {
  tab = own_merge(
    "a",
    "a",
    """
      <mediawiki><page><title>A</title><revision><text>whole</text></revision></page>
      <page><title>B</title><revision><text>old</text></revision><revision><id>7
      """,
  )
  expect tab.texts(css("tbody td:first-child")) == ["A"]
  expect tab.is_visible("That export is cut short, so some of its articles may be missing.")
}

fn lakes_around(line: Str) -> Text {
  ["<!-- article: Ness -->", `{{Old|name=Ness}}`, line, `{{Old|name=Bled}}`].join("\n")
}

fn titles(tab: test_tabs.BrowserTab) -> List<Text> { tab.texts(css("tbody td:first-child")) }

const line_3_refused =
  "Line 3 has to be just one marker, spelled as in <!-- article: Loch Ness -->, or have none."

test "a paste with a marker that's misspelled or shares its line stays in its form" {
  set_time_limit(120s)
  tab = own_merge("name", "name", "plain")
  tab.click("Paste articles")
  for line in [
    `<!-- article: Bled --> {{Old|name=Bled}} <!-- check -->`,
    "<!-- article: Bled --><!-- Use British English -->",
    "<!-- article: Bled -->Text.",
    "Text.<!-- article: Bled -->",
    "<!-- Article: Bled -->",
    "<!--article:Bled-->",
  ] {
    tab.type("Wikitext", lakes_around(line))
    expect tab.count(css("dialog .alert")) == 0
    tab.click("Save")
    expect tab.texts(css("dialog .alert")) == ["Nothing was added. {line_3_refused}"]
    expect tab.value("Wikitext") == lakes_around(line)
  }

  tab.type("Wikitext", lakes_around("  <!-- article: Bled -->  "))
  tab.click("Save")
  expect tab.is_visible("Added 2 articles.") and titles(tab) == ["Untitled", "Ness", "Bled"]
}

test "a comment that only mentions an article stays in its text" {
  set_time_limit(120s)
  tab = own_merge("name", "name", lakes_around("<!-- see the article: Bled -->"))
  expect titles(tab) == ["Ness"]
  expect text_of(tab, "Ness").lines()[1] == "<!-- see the article: Bled -->"
}

test "a file with such a marker is refused by name, and one that's opened with it is added" {
  set_time_limit(120s)
  tab = own_merge("name", "name", "plain")
  tab.add_file("lakes.wiki", "text/plain", lakes_around("Text.<!-- article: Bled -->").bytes)
  tab.add_file("Awe.wiki", "text/plain", `{{Old|name=Awe}}`.bytes)
  tab.drop_files(css(".drop-zone"), ["lakes.wiki", "Awe.wiki"])
  expect titles(tab) == ["Untitled", "Awe"]
  expect tab.is_visible("Nothing in lakes.wiki was added. {line_3_refused}")
}

test "an export and an edit aren't checked for markers" {
  set_time_limit(120s)
  page = "<page><title>A</title><text>a&lt;!-- article: B --&gt;</text></page>"
  tab = own_merge("name", "name", "<mediawiki><!--article:A-->{page}</mediawiki>")
  expect text_of(tab, "A") == "a<!-- article: B -->"
  tab.click("Edit A")
  tab.type("Wikitext", "a<!-- Article: C -->")
  tab.click("Save")
  expect titles(tab) == ["A"] and text_of(tab, "A") == "a<!-- Article: C -->"
}
