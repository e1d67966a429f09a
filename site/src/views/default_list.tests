import test_tabs { BrowserTab, css }
import ../helpers { saved_merge, tally }
import ../rules/fixtures { to_meters }
import ../rules/plan { Plan }

with test_tabs

// Each article is a call of Old with these fields. No field has a default yet.
fn lakes(articles: [Str]) -> BrowserTab {
  var plan = Plan()
  plan.approve(:carry("name", "name"))
  plan.approve(:carry("type", "type"))
  plan.approve(:convert("depth", "depth_m", to_meters))
  saved_merge("name, type, depth_m, country", articles, plan)
}

fn add_default(tab: BrowserTab, name: Str, value: Str) {
  tab.click("Add a default…")
  tab.type("Kept field", name)
  tab.type("Default value", value)
  tab.click("Save the default")
}

// Each default's field, its value and where it's written.
fn shown(tab: BrowserTab) -> Text { tab.texts(css(".defaults td:not(:last-child)")).join(" ¦ ") }

fn first_new_text(tab: BrowserTab) -> Text? {
  tab.click("Collect")
  tab.click("Copy the article")
  tab.click("Pair")
  tab.copied()
}

fn list_kept_fields(tab: BrowserTab, listing: Str) {
  tab.click("Paste")
  tab.type("Fields of the kept template", listing)
  tab.click("Pair")
}

test "Pair counts the articles that get a default, and the tally has only values" {
  set_time_limit(120s)
  tab = lakes([
    "name=Bled|depth=100 ft",
    "name=Bled|type=|depth=100 ft",
    "name=Kielder|type=Reservoir",
    "type=Lake",
  ])
  expect shown(tab) == ""
  add_default(tab, "type", "Lake")
  expect shown(tab) == "type ¦ Lake ¦ 2 articles"
  expect tab.is_visible("7 values") and tally(tab) == "7 0 0 0 0"
  tab.click("Collect")
  expect tab.is_visible("4 of 4 ready")
}

test "an article counts once however many calls get a default, and not at all if it's stopped" {
  set_time_limit(120s)
  tab = lakes([
    `name=A}} {{Old|type=Tarn}} {{Old|name=B}} {{New|name=C`,
    "name=A|owner=B",
    `name=A}} {{Old|name=[[A`,
    "name=A|name=B",
  ])
  add_default(tab, "type", "Lake")
  expect shown(tab) == "type ¦ Lake ¦ 2 articles"
}

test "defaults lose the spaces at their ends, and are shown in the kept template's order" {
  set_time_limit(120s)
  tab = lakes([""])
  add_default(tab, "country", " [[United Kingdom|UK]] ")
  add_default(tab, "type", "Lake")
  expect shown(tab) == "type ¦ Lake ¦ 1 article ¦ country ¦ [[United Kingdom|UK]] ¦ 1 article"
  expect first_new_text(tab) == `{{New|type=Lake|country=[[United Kingdom|UK]]}}`

  tab.click("Add a default…")
  expect tab.texts(css("dialog option")) == ["Choose…", "name", "depth_m"]
  tab.click("Cancel")
  tab.double_click("Remove the default for type")
  expect first_new_text(tab) == `{{New|country=[[United Kingdom|UK]]}}`
}

test "the form refuses a default that's empty, only a comment or would spill, and says why" {
  set_time_limit(120s)
  tab = lakes(["name=Ness"])
  tab.click("Add a default…")
  tab.type("Default value", "Lake")
  expect tab.is_visible("Choose a kept field.") and tab.is_disabled("Save the default")
  tab.type("Kept field", "type")
  spills = "It would spill out of its field, by a stray bar, bracket, tag or comment."
  for (typed, why) in [
    ("", "A default can't be empty."),
    (" \n", "A default can't be empty."),
    ("<!-- ask -->", "A default can't be only a comment."),
    ("Lake|Loch", spills),
    (`Lake}}`, spills),
    ("[[Lake", spills),
  ] {
    tab.type("Default value", typed)
    expect tab.is_visible(why) and tab.is_disabled("Save the default")
  }

  tab.type("Default value", `{{abbr|L.|Lake}}`)
  tab.click("Save the default")
  expect first_new_text(tab) == `{{New|name=Ness|type={{abbr|L.|Lake}}}}`
}

test "a default is changed, undone and saved, and waits while its field is off the list" {
  set_time_limit(120s)
  tab = lakes(["name=Ness"])
  add_default(tab, "type", "Lake")
  tab.click("Change the default for type")
  expect tab.value("Default value") == "Lake"
  tab.type("Default value", "Loch")
  tab.click("Save the default")
  expect first_new_text(tab) == `{{New|name=Ness|type=Loch}}`
  tab.click("Undo")
  expect first_new_text(tab) == `{{New|name=Ness|type=Lake}}`
  tab.reload()
  expect first_new_text(tab) == `{{New|name=Ness|type=Lake}}`

  list_kept_fields(tab, "name, depth_m, country")
  expect shown(tab) == "type ¦ Lake ¦ None, since the kept template lacks this field"
  expect first_new_text(tab) == `{{New|name=Ness}}`
  list_kept_fields(tab, "name, type, depth_m, country")
  expect first_new_text(tab) == `{{New|name=Ness|type=Lake}}`

  tab.click("Remove the default for type")
  expect shown(tab) == "" and first_new_text(tab) == `{{New|name=Ness}}`
  tab.click("Undo")
  expect shown(tab) == "type ¦ Lake ¦ 1 article"
}

test "a new default can't replace one that another tab gave its field while the form was open" {
  set_time_limit(120s)
  tab = lakes(["name=Ness"])
  tab.click("Add a default…")
  tab.type("Kept field", "type")
  tab.type("Default value", "Lake")
  add_default(test_tabs.open_tab("/"), "type", "Loch")
  expect tab.is_visible("Choose a kept field.") and tab.is_disabled("Save the default")
  tab.type("Kept field", "country")
  tab.click("Save the default")
  expect shown(tab) == "type ¦ Loch ¦ 1 article ¦ country ¦ Lake ¦ 1 article"
}
