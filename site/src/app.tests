import test_tabs { css, open_tab }
import ./helpers { example_with, own_merge, tally }

with test_tabs

test "the keys undo and redo" {
  tab = open_tab("/")
  tab.click("Approve")
  tab.press("ctrl+z")
  expect tally(tab) == "0 0 0 0 131"
  tab.press("ctrl+shift+z")
  expect tally(tab) == "11 0 1 0 119"
}

test "every screen fits a phone, where picking a pairing brings its buttons into view" {
  set_time_limit(120s)
  tab = open_tab("/")
  tab.resize(390, 800)
  tab.click("lake_name, proposed")
  expect 0.0 < tab.bounding_box("Approve").y < 760.0
  for screen in Step.all {
    tab.click(screen.label)
    expect not tab.overflows_horizontally(css("html"))
  }
}

test "the background fills a window that's taller than the page" {
  set_time_limit(120s)
  tab = own_merge("a", "a", `{{Old|a=1}}`)
  tab.resize(1280, 1400)
  tab.click("Collect")
  expect tab.bounding_box(css(".app")).height < 1000.0
  expect tab.bounding_box(css("body")).height == 1400.0
}

test "nothing that's clicked or typed at random breaks the page" {
  set_time_limit(120s)
  open_tab("/").run_random_steps(80)
}

test "a value that can't be split is marked, listed and left out of its new call" {
  set_time_limit(120s)
  tab = example_with("location=Lake District (Cumbria, England)")
  expect tab.texts(css(".verdicts li")) == ["Needs repair: 2", "Nothing lost: 11"]
  expect tab.count(css(".board-line:nth-of-type(3) .mark.verdict-lost:nth-child(13)")) == 1
  tab.click("Approve")
  tab.click("Repair")
  expect tab.texts(css(".repairs .field-value")).has("location = Lake District (Cumbria, England)")
  expect tab.count(css(".repairs td", text: "It doesn't split into 2 parts.")) == 2
  tab.click("Collect")
  tab.click("Added: Needs repair")
  tab.click("Copy the article")
  expect tab.copied() == `{{Infobox body of water}}`
}

test "the trials and the new call have each footnote after what it vouches for" {
  set_time_limit(120s)
  tab = example_with(
    "location=[[Cumbria]],<ref>Survey</ref> England|lat=46.36<ref>A</ref>|long=14.09<ref name=b/>"
  )
  expect tab.texts(css(".trials .field-value")).has("region = [[Cumbria]]<ref>Survey</ref>")
  tab.click("Approve")
  coordinates = `{{coord|46.36|14.09}}<ref>A</ref><ref name=b/>`
  expect tab.texts(css(".trials .field-value")).has("coordinates = {coordinates}")
  tab.click("Approve")
  tab.click("Collect")
  tab.click("Added: Ready")
  tab.click("Copy the article")
  expect tab.copied()
    == `{{Infobox body of water|region=[[Cumbria]]<ref>Survey</ref>|country=England`
      + "|coordinates={coordinates}}}"
}
