// Which titles are guessed, on each screen and in all that's handed over.
import json { Json }
import test_tabs { BrowserTab, css }
import ../helpers { downloaded, own_merge }

with test_tabs

// What a bot reads to choose the page that it saves.
data Addressed { title: Text, title_guessed: Bool, status: Text }

Addressed is Json

fn addressed(tab: BrowserTab) -> List<Addressed> {
  text = downloaded(tab)
  tab.click("Paste")
  json.decode<List<Addressed>>(text)
}

fn titles(tab: BrowserTab) -> List<(Text, Bool)> {
  addressed(tab).map(it => (it.title, it.title_guessed))
}

fn revise(tab: BrowserTab, title: Str, field: Str, typed: Str) {
  tab.click("Edit {title}")
  tab.type(field, typed)
  tab.click("Save")
}

test "a title from bold words is guessed until it's changed" {
  set_time_limit(120s)
  tab = own_merge("name", "name", `{{Old|name=A}} '''Bled''' is a lake.`)
  expect titles(tab) == [("Bled", true)]
  revise(tab, "Bled", "Wikitext", `{{Old|name=B}} '''Bled''' is a lake.`)
  expect titles(tab) == [("Bled", true)]
  tab.reload()
  expect titles(tab) == [("Bled", true)]
  revise(tab, "Bled", "Title", "Lake Bled")
  expect titles(tab) == [("Lake Bled", false)]
  tab.click("Undo")
  expect titles(tab) == [("Bled", true)]
}

table Origin   | title: Str | is_guessed: Bool {
  export       | "Ness"     | false
  marker       | "Ness"     | false
  typed        | "Ness"     | false
  marked_file  | "Ness"     | false
  file         | "Awe"      | true
  bold         | "Bled"     | true
  blank_marker | "Bled"     | true
  blank_export | "Bled"     | true
  nothing      | "Untitled" | true
}

fn add_from(tab: BrowserTab, origin: Origin, call: Str) {
  text = "{call} '''Bled'''"
  given = match origin {
    :export => "<mediawiki><page><title>Ness</title><text>{text}</text></page></mediawiki>"
    :blank_export => "<mediawiki><page><text>{text}</text></page></mediawiki>"
    :marker | :marked_file => "<!-- article: Ness -->\n{text}"
    :blank_marker => "<!-- article: -->\n{text}"
    :typed | :file | :bold => text
    :nothing => "{call}"
  }

  if origin is :file | :marked_file {
    tab.add_file("Awe.txt", "text/plain", given.bytes)
    tab.drop_files(css(".drop-zone"), ["Awe.txt"])
  } else {
    tab.click("Paste articles")
    tab.type("Wikitext", given)
    tab.type("Title", if origin == :typed { " Ness " } else { " " })
    tab.click("Save")
  }
}

test "wherever a title came from, it's only known if it was given and has no number added" {
  set_time_limit(240s)
  tab = own_merge("a", "a", "<!-- article: Other -->\nplain")
  origin = each(Origin.all)
  add_from(tab, origin, `{{Old|a=1}}`)
  add_from(tab, origin, `{{Old|a=2}}`)
  expect titles(tab) == [("{origin.title}", origin.is_guessed), ("{origin.title} (2)", true)]
}

test "an edit only makes a title known if it gives a new one that can be used as it is" {
  set_time_limit(240s)
  tab = own_merge("a", "a", "<!-- article: Other -->\nplain")
  origin = each(Origin.marker, :bold)
  add_from(tab, origin, `{{Old|a=1}}`)
  for (field, typed, title, is_guessed) in [
    ("Wikitext", `{{Old|a=2}}`, "{origin.title}", origin.is_guessed),
    ("Title", " {origin.title} ", "{origin.title}", origin.is_guessed),
    ("Title", "Other", "Other (2)", true),
    ("Title", " ", "Untitled", true),
    ("Title", "Bled (lake)", "Bled (lake)", false),
  ] {
    revise(tab, origin.title, field, typed)
    expect titles(tab) == [(title, is_guessed)]
    if field == "Title" and title != origin.title { tab.click("Undo") }
  }
}

test "a guessed title with a line break isn't changed by the form, whose field can't hold one" {
  set_time_limit(120s)
  tab = own_merge("a", "a", "\{\{Old|a=1}} '''Lake\nBled'''")
  tab.click(css("tbody button", text: "Edit"))
  tab.type("Wikitext", `{{Old|a=2}}`)
  tab.click("Title")
  tab.click("Save")
  expect titles(tab) == [("Lake\nBled", true)]
}

test "both screens mark just the guessed titles, and either can confirm one" {
  set_time_limit(120s)
  marker = "<!-- article: Ness -->\n"
  tab = own_merge("a", "a", "{marker}\{\{Old|a=1}}\n{marker}\{\{Old|a=2}}\n{marker}\{\{Old|a=")
  marks = css("tbody td:nth-child(3)")
  expect tab.texts(marks).map(text => text.contains("Title guessed")) == [false, true, true]
  before = addressed(tab)
  tab.double_click("Confirm the title Ness (2)")
  expect tab.texts(marks).map(text => text.contains("Title guessed")) == [false, false, true]

  tab.click("Collect")
  expect tab.count(css(".guessed")) == 1
  expect tab.count(css("[aria-label='Ness (3): Stopped'] .guessed")) == 1
  tab.click("Ness (3): Stopped")
  tab.click("Confirm the title Ness (3)")
  expect tab.count(css(".guessed")) == 0
  expect addressed(tab) == before.map(it => Addressed { ..it, title_guessed: false })

  tab.click("Undo")
  tab.click("Undo")
  tab.click("Collect")
  tab.click("Ness (2): Needs repair")
  expect tab.count(css(".rewritten .guessed")) == 1
  expect addressed(tab) == before
}

test "the copied list marks a guessed title until it's confirmed" {
  set_time_limit(120s)
  tab = own_merge("name", "z", `{{Old|name=A}} '''Bled''' is a lake.`)
  tab.click("Repair")
  tab.click("Copy the list as wikitext")
  expect (tab.copied() else "").lines()[1]
    .starts_with("* [[Bled]] (title guessed) (left out of the new call):")
  tab.click("Paste")
  tab.click("Confirm the title Bled")
  tab.click("Repair")
  tab.click("Copy the list as wikitext")
  expect (tab.copied() else "").lines()[1].starts_with("* [[Bled]] (left out of the new call):")
}
