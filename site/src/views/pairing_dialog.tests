import test_tabs { BrowserTab, css, role }
import ../helpers { own_merge, tally }

with test_tabs

fn open_form(old_fields: Str, new_fields: Str, article: Str) -> BrowserTab {
  tab = own_merge(old_fields, new_fields, article)
  tab.click("Pair")
  tab.click("Pair it…")
  tab
}

fn tried(tab: BrowserTab) -> List<Text> { tab.texts(css("dialog .field-value")) }

fn pick(tab: BrowserTab, picker: Str, name: Str) {
  tab.type(role(:field, picker), name)
  tab.click(css("[role=option]", text: name))
}

test "a conversion is tried as it's set up, with a warning while its unit is wrong" {
  tab = open_form("sounding_ft", "depth_m", `{{Old|sounding_ft=100}}`)
  expect tab.is_disabled("Approve this pairing") and tab.is_visible("Choose a kept field.")
  tab.type("Kept field", "depth_m")
  expect tab.texts(css(".alert")) == ["This writes ft, but the name depth_m asks for m."]
  tab.click("Convert units")
  tab.type("Write it as", "A number and its unit")
  expect tried(tab) == ["sounding_ft = 100", "depth_m = 30.5 m"] and tab.count(css(".alert")) == 0
  tab.click("Approve this pairing")
  expect tally(tab) == "1 0 0 0 0" and tab.is_visible("Convert sounding_ft to m for depth_m")
}

test "a split fills its fields in the order that they were picked" {
  tab = open_form("ice", "first, last", `{{Old|ice=May/December}}`)
  tab.click("Split")
  pick(tab, "Kept fields", "last")
  expect tab.is_disabled("Approve this pairing")
  pick(tab, "Kept fields", "first")
  expect tab.texts(css("dialog .problem")) == ["It doesn't split into 2 parts."]
  tab.type("Between them", "/")
  expect tried(tab) == ["ice = May/December", "last = May", "first = December"]
}

test "a join whose separator would break the call is caught in its trial" {
  tab = open_form("pike, perch", "fish", `{{Old|perch=few|pike=many}}`)
  tab.click("Join")
  pick(tab, "Retiring fields", "perch")
  tab.type("Kept field", "fish")
  tab.type("Between them", "|")
  expect tab.texts(css("dialog .verdicts li")) == ["Needs repair: 1"]
  tab.type("Between them", "; ")
  expect tried(tab) == ["perch = few", "pike = many", "fish = many; few"]
  tab.click("Approve this pairing")
  expect tab.is_visible("1 of 1 pairings decided")
}

test "a form that's abandoned changes nothing, and starts afresh" {
  tab = open_form("a", "b", `{{Old|a=1}}`)
  tab.type("Kept field", "b")
  tab.press("escape")
  expect tally(tab) == "0 0 0 0 1"
  tab.click("Pair it…")
  expect tab.is_disabled("Approve this pairing")
}

test "a new join needs every part, and without that each keeps its place in a template" {
  set_time_limit(120s)
  tab = open_form("d, m, s, ns", "at", `{{Old|d=54|m=3|ns=N}} {{Old|m=3|s=<!-- no -->}} {{Old|d=}}`)
  tab.click("Join")
  for name in ["m", "s", "ns"] { pick(tab, "Retiring fields", name) }

  tab.type("Kept field", "at")
  tab.type("Before the parts", `{{coord|`)
  tab.type("Between them", "|")
  tab.type("After them", `}}`)
  expect tab.is_checked("Every part has to be filled in")
  expect tried(tab) == ["d = 54", "m = 3", "ns = N", "m = 3"]
  expect tab.texts(css("dialog .problem"))
    == ["It can't be joined without s.", "It can't be joined without d."]
  tab.click("Every part has to be filled in")
  tab.click("Approve this pairing")
  tab.click("Collect")
  tab.click("Copy the article")
  expect tab.copied()
    == `{{New|at={{coord|54|3||N}}}} {{New<!-- s: no -->|at={{coord||3||}}}} {{New}}`
}

fn add_rewrite(tab: BrowserTab, looks_like: Str, becomes: Str) {
  tab.click("Add a rewrite")
  number = tab.count(css(".rewrite"))
  expect tab.is_focused("Looks like {number}")
  tab.type("Looks like {number}", looks_like)
  tab.type("Becomes {number}", becomes)
}

fn notes(tab: BrowserTab) -> List<Text> { tab.texts(css(".rewrite > p")) }

test "rewrites are added, ordered and removed while the trial and their counts follow" {
  set_time_limit(120s)
  values = ["90 ft (30 m)<ref>A</ref>", "approx. 100 ft", "approx. 90 ft (30 m)"]
  tab = open_form("sounding", "depth_m", values.map(it => "\{\{Old|sounding={it}}}").join(""))
  add_rewrite(tab, "$1 ($2)", "$1")
  add_rewrite(tab, " approx. $1 ", "$1")
  expect notes(tab) == ["Applies to 2 values", "Applies to 1 value"]
  tab.type("Kept field", "depth_m")
  tab.click("Convert units")
  expect tried(tab)[3..] == ["depth_m = 27.4<ref>A</ref>", "depth_m = 30.5"]
  expect tab.texts(css("dialog .rewrite-note p"))
    == ["Rewritten to 90 ft<ref>A</ref>", "Left out: 30 m", "Rewritten to 100 ft"]

  tab.press_in(css(".rewrites li:nth-child(2) > button"), "space")
  tab.press("up")
  tab.press("space")
  expect tab.value("Looks like 2") == "$1 ($2)"
  expect notes(tab) == ["Applies to 2 values", "Applies to 1 value"]
  tab.double_click("Remove rewrite 1")
  expect notes(tab) == ["Applies to 2 values"] and tried(tab)[3..] == ["depth_m = 27.4<ref>A</ref>"]

  tab.click("Approve this pairing")
  expect tally(tab) == "1 0 2 0 0"
  expect tab.texts(css(".approved-rewrites li")) == ["$1 ($2) → $1 Applies to 2 values"]
}

test "rewrites stay when the kind is changed, and go when the approval is withdrawn" {
  set_time_limit(120s)
  tab = open_form("at", "region, country", `{{Old|at=Bled in Slovenia}}`)
  tab.type("Kept field", "region")
  add_rewrite(tab, "$1 in $2", "$1, $2")
  tab.click("Approve this pairing")
  tab.click("Change…")
  tab.click("Split")
  pick(tab, "Kept fields", "country")
  tab.click("Approve this pairing")
  tab.reload()
  expect tab.texts(css(".trials .field-value"))[1..] == ["region = Bled", "country = Slovenia"]
  tab.click("Withdraw approval")
  tab.click("Pair it…")
  expect notes(tab).is_empty()
}

test "the form refuses a faulty rewrite, and says why" {
  set_time_limit(120s)
  tab = open_form("cost", "z", `{{Old|cost=US$5}}`)
  tab.type("Kept field", "z")
  tab.click("Add a rewrite")
  for (looks_like, becomes, why) in [
    ("$1$2", "$1", "“Looks like” needs something between $1 and $2."),
    ("$1 and $1", "$1", "$1 can't be in the same box twice."),
    ("$1 m", "$2", "“Becomes” has $2, but “Looks like” doesn't."),
    ("$1 m", "$1 $1", "$1 can't be in the same box twice."),
    (" ", "a", "“Looks like” can't be empty."),
  ] {
    tab.type("Looks like 1", looks_like)
    tab.type("Becomes 1", becomes)
    expect notes(tab) == [why] and tab.is_disabled("Approve this pairing")
  }

  tab.type("Looks like 1", "US$$$1")
  tab.type("Becomes 1", "$1")
  expect tried(tab) == ["cost = US$5", "z = 5"] and tab.is_enabled("Approve this pairing")
}

test "nine holes that can't match a long value are counted as applying to nothing" {
  set_time_limit(120s)
  tab = open_form("a", "z", "\{\{Old|a={"word ".repeat(300)}}}")
  tab.type("Kept field", "z")
  add_rewrite(tab, "$1 $2 $3 $4 $5 $6 $7 $8!$9", "$9")
  expect notes(tab) == ["Applies to 0 values"]
  expect tab.texts(css("dialog .verdicts li")) == ["Nothing lost: 1"]
}
