import test_tabs { BrowserTab, css, role }
import ../helpers { own_merge, tally }

with test_tabs

fn open_form(old_fields: Str, new_fields: Str, article: Str) -> BrowserTab {
  tab = own_merge(old_fields, new_fields, article)
  tab.click("Pair")
  tab.click("Pair it…")
  tab
}

fn tried(tab: BrowserTab) -> List<Text> { tab.texts(css("dialog .field-value")) }

fn pick(tab: BrowserTab, picker: Str, name: Str) {
  tab.type(role(:field, picker), name)
  tab.click(css("[role=option]", text: name))
}

test "a conversion is tried as it's set up, with a warning while its unit is wrong" {
  tab = open_form("sounding_ft", "depth_m", `{{Old|sounding_ft=100}}`)
  expect tab.is_disabled("Approve this pairing") and tab.is_visible("Choose a kept field.")
  tab.type("Kept field", "depth_m")
  expect tab.texts(css(".alert")) == ["This writes ft, but the name depth_m asks for m."]
  tab.click("Convert units")
  tab.type("Write it as", "A number and its unit")
  expect tried(tab) == ["sounding_ft = 100", "depth_m = 30.5 m"] and tab.count(css(".alert")) == 0
  tab.click("Approve this pairing")
  expect tally(tab) == "1 0 0 0 0" and tab.is_visible("Convert sounding_ft to m for depth_m")
}

test "a split fills its fields in the order that they were picked" {
  tab = open_form("ice", "first, last", `{{Old|ice=May/December}}`)
  tab.click("Split")
  pick(tab, "Kept fields", "last")
  expect tab.is_disabled("Approve this pairing")
  pick(tab, "Kept fields", "first")
  expect tab.texts(css("dialog .problem")) == ["It doesn't split into 2 parts."]
  tab.type("Between them", "/")
  expect tried(tab) == ["ice = May/December", "last = May", "first = December"]
}

test "a join whose separator would break the call is caught in its trial" {
  tab = open_form("pike, perch", "fish", `{{Old|perch=few|pike=many}}`)
  tab.click("Join")
  pick(tab, "Retiring fields", "perch")
  tab.type("Kept field", "fish")
  tab.type("Between them", "|")
  expect tab.texts(css("dialog .verdicts li")) == ["Needs repair: 1"]
  tab.type("Between them", "; ")
  expect tried(tab) == ["perch = few", "pike = many", "fish = many; few"]
  tab.click("Approve this pairing")
  expect tab.is_visible("1 of 1 pairings decided")
}

test "a form that's abandoned changes nothing, and starts afresh" {
  tab = open_form("a", "b", `{{Old|a=1}}`)
  tab.type("Kept field", "b")
  tab.press("escape")
  expect tally(tab) == "0 0 0 0 1"
  tab.click("Pair it…")
  expect tab.is_disabled("Approve this pairing")
}

test "a new join needs every part, and without that each keeps its place in a template" {
  set_time_limit(120s)
  tab = open_form("d, m, s, ns", "at", `{{Old|d=54|m=3|ns=N}} {{Old|m=3|s=<!-- no -->}} {{Old|d=}}`)
  tab.click("Join")
  for name in ["m", "s", "ns"] { pick(tab, "Retiring fields", name) }

  tab.type("Kept field", "at")
  tab.type("Before the parts", `{{coord|`)
  tab.type("Between them", "|")
  tab.type("After them", `}}`)
  expect tab.is_checked("Every part has to be filled in")
  expect tried(tab) == ["d = 54", "m = 3", "ns = N", "m = 3"]
  expect tab.texts(css("dialog .problem"))
    == ["It can't be joined without s.", "It can't be joined without d."]
  tab.click("Every part has to be filled in")
  tab.click("Approve this pairing")
  tab.click("Collect")
  tab.click("Copy the article")
  expect tab.copied()
    == `{{New|at={{coord|54|3||N}}}} {{New<!-- s: no -->|at={{coord||3||}}}} {{New}}`
}
