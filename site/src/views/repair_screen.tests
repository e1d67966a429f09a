import test_tabs { css }
import ../helpers {
  decided_example, example_with, own_merge, paste_articles, saved_merge, tally, usual_merge,
}
import ../rules/fixtures { to_meters, usual_plan }
import ../rules/patterns { Pattern }
import ../rules/plan { Plan }
import ../rules/rewrites { Rewrite }

with test_tabs

test "the list has every value that isn't carried or dropped, with the clashes first" {
  tab = decided_example()
  tab.click("Repair")
  expect tab.texts(css(".repairs .field-value")) == [
    "max_depth = 755 ft",
    "max_depth_m = 227",
    "altitude = 6,383 ft",
    "altitude = 6,379 ft",
    "location = [[California]], [[Nevada]], United States",
    "freezes = January to March",
    "surface_area = 950–3,300 sq mi",
    "avg_depth = about 16 ft in a wet year",
    "freezes = November to June",
    "lat = 46.36",
  ]
  expect tab.count(css(".badge", text: "Article stopped")) == 4

  // Loch Ness has 11 other values, and Mono Lake has 10.
  expect tally(tab) == "97 3 10 21 0"
}

test "dropping one side of a clash frees its article, until that's reverted" {
  tab = decided_example()
  tab.click("Repair")
  tab.double_click("Drop max_depth = 755 ft from Loch Ness")
  expect tally(tab) == "109 4 8 10 0"
  tab.click("Revert max_depth in Loch Ness")
  expect tally(tab) == "97 3 10 21 0"
}

test "a value is split by hand, once the form's mistakes are mended" {
  tab = decided_example()
  tab.click("Repair")
  tab.click("Place location = [[California]], [[Nevada]], United States in Lake Tahoe")
  tab.type("Value 1", "California|Nevada")
  expect tab.is_disabled("Place it")
  tab.type("Value 1", "California and Nevada ")
  tab.type("Value 2", "United States")
  tab.type("Kept field 2", "region")
  expect tab.is_visible("Use each kept field once.")
  tab.type("Kept field 2", "country")
  tab.click("Add a field")
  tab.click("Place it")
  expect tab.texts(css(".repaired .field-value"))[1..]
    == ["region = California and Nevada", "country = United States"]
  expect tally(tab) == "98 3 9 21 0"
}

test "the copied list quotes each value, and names broken articles and drops too" {
  tab = own_merge(
    "a, b",
    "z",
    "<!-- article: A -->\n\{\{Old|a=1<ref>x</ref>|b=2}}\n<!-- article: B -->\n\{\{Old|a=",
  )
  tab.click("Repair")
  tab.click("Drop b = 2 from A")
  tab.click("Copy the list as wikitext")
  expect tab.copied() == """
    == Needs hand repair ==
    * [[B]] (not converted): <nowiki>A call is unclosed, nested or broken, so edit the article itself.</nowiki>
    * [[A]] (left out of the new call): <code><nowiki>a = 1&lt;ref>x&lt;/ref></nowiki></code> <nowiki>Its field has no approved pairing yet.</nowiki>

    == Dropped on purpose ==
    * [[A]]: <code><nowiki>b = 2</nowiki></code>

    """
}

test "a placed value reaches just its own field, call and article" {
  set_time_limit(120s)
  twice = `{{Old|a=1}} {{Old|a=2}} Deep.<ref>Survey</ref>`
  tab = own_merge("a", "x, y", "<!-- article: A -->\n{twice}\n<!-- article: B -->\n{twice}")
  tab.click("Repair")
  tab.click("Place a = 2 in B")
  tab.type("Kept field 1", "y")
  tab.type("Value 1", "two<ref>Log")
  expect tab.is_visible("A stray bar, bracket, tag or comment would break the call.")
  expect tab.is_disabled("Place it")
  tab.type("Value 1", "two<ref>Log</ref>")
  tab.click("Place it")
  tab.reload()
  tab.click("Collect")
  tab.click("Copy the article")
  expect tab.copied() == `{{New}} {{New}} Deep.<ref>Survey</ref>` + "\n"
  tab.click("B: Needs repair")
  tab.click("Copy the article")
  expect tab.copied() == `{{New}} {{New|y=two<ref>Log</ref>}} Deep.<ref>Survey</ref>`
  expect tab.texts(css(".problems .field-value")) == ["a = 1"]
}

test "a call that lacks the bar after its name is listed, and can't be taken" {
  set_time_limit(120s)
  tab = own_merge("a", "a", "<!-- article: A -->\n\{\{Old \{\{coord|1|2}} |a=1}}")
  tab.click("Repair")
  expect tab.count(css(".badge", text: "Article stopped")) == 1
  tab.click("Collect")
  expect tab.texts(css(".alert"))
    == ["A call is unclosed, nested or broken, so edit the article itself."]
  expect not tab.is_visible("Copy the article")
}

test "an article's title doesn't take effect as markup in the copied list" {
  tab = own_merge("a", "z", `{{Old|a=1}} '''Bled<!-- not '''Bohinj''' -->'''`)
  paste_articles(tab, "<!-- article: Category:Lakes -->\n\{\{Old|a=2}}")
  tab.click("Repair")
  tab.click("Copy the list as wikitext")
  lines = (tab.copied() else "").lines()
  expect lines[1].starts_with("* <nowiki>Bled&lt;!-- not</nowiki> (title guessed) (left out")
  expect lines[2].starts_with("* [[:Category:Lakes]] (left out")
}

test "a value that didn't split is offered for its first field alone" {
  set_time_limit(120s)
  tab = example_with("location=Cumbria")
  tab.click("Approve")
  tab.click("Repair")
  tab.type("Search", "Added")
  tab.click("Place location = Cumbria in Added")
  expect ["Kept field 1", "Value 1", "Kept field 2", "Value 2"].map(label => tab.value(label))
    == ["region", "Cumbria", "country", ""]
  tab.click("Place it")
  tab.click("Collect")
  tab.click("Added: Ready")
  tab.click("Copy the article")
  expect tab.copied() == `{{Infobox body of water|region=Cumbria}}`
}

fn new_depths(tab: test_tabs.BrowserTab) -> List<Text> {
  tab.click("Collect")
  ["L1", "L2", "L3"].map(title => {
    tab.click("{title}: Ready")
    tab.click("Copy the article")
    (tab.copied() else "").replace(`{{New|depth_m=`, "").replace(`}}`, "")
  })
}

test "all the values like a listed one are rewritten at once, but for one that's placed by hand" {
  set_time_limit(120s)
  var plan = Plan()
  plan.approve(:convert("depth", "depth_m", to_meters))
  values = ["1,200 ft (365.8 m)<ref>A</ref>", "90 ft (30 m)", "88 ft (27 m)"]
  tab = saved_merge(
    "depth_m",
    ["depth={values[0]}", "depth={values[1]}", "depth={values[2]}"],
    plan,
  )
  tab.click("Repair")
  tab.click("Place depth = {values[2]} in L3")
  tab.type("Value 1", "26.8")
  tab.click("Place it")
  tab.click("Rewrite all like this… depth = {values[0]} in L1")
  expect tab.value("Looks like 1") == "$1 ft ($2 m)" and tab.value("Becomes 1") == "$1 ft ($2 m)"
  expect tab.is_visible("Applies to 2 values")
  tab.type("Becomes 1", "$2 m")
  tab.click("Approve this pairing")
  expect tally(tab) == "3 0 0 0 0"

  tab.click("Undo")
  expect tab.texts(css(".repairs .field-value")) == ["depth = {values[0]}", "depth = {values[1]}"]
  tab.click("Redo")
  tab.reload()
  expect tab.texts(css(".approved-rewrites code")) == ["$1 ft ($2 m)", "$2 m"]
  expect new_depths(tab) == ["365.8<ref>A</ref>", "30", "26.8"]
}

test "a new rewrite goes before its pairing's others, and is only offered where it can be had" {
  set_time_limit(120s)
  var plan = Plan()
  plan.approve(:by_hand("c"))
  plan.approve(:join(["a", "b"], "z", Pattern { between: ", " }, true), rewrites: [
    Rewrite { looks_like: "$1 m", becomes: "$1" },
  ])
  tab = saved_merge("z", ["b=4 m|c=1|d=1"], plan)
  tab.click("Repair")
  expect tab.count(css(".repairs button", text: "Rewrite all like this…")) == 1
  tab.click("Rewrite all like this… b = 4 m in L1")
  expect ["Becomes 1", "Becomes 2"].map(label => tab.value(label)) == ["$1 m", "$1"]
  tab.click("Cancel")
  expect tab.is_disabled("Undo")

  tab.click("Rewrite all like this… b = 4 m in L1")
  tab.type("Becomes 1", "")
  tab.click("Approve this pairing")
  expect tally(tab) == "0 1 1 0 1"
}

test "a drop that would break a footnote names it in the trial and the list, until it's repaired" {
  set_time_limit(120s)
  owner = "owner = B<ref name=s>Smith 2001</ref>"
  tab = own_merge("owner", "name", "<!-- article: A -->\n\{\{Old|{owner}}} Deep.<ref name=s/>")
  tab.click("Pair")
  tab.click("Drop owner")
  problem = "It defines the footnote “s”, which the article reuses elsewhere."
  expect tab.texts(css(".trials .problem")) == [problem] and tally(tab) == "0 0 1 0 0"
  tab.click("Repair")
  expect tab.is_visible(problem)
  tab.click("Drop {owner} from A")
  expect tally(tab) == "0 1 0 0 0"
}

test "a dropped value that's listed for its footnote is repaired like one that's headed nowhere" {
  set_time_limit(120s)
  value = "B<ref name=s>S</ref>"
  tab = usual_merge(usual_plan(), "<!-- article: A -->\n\{\{Old|owner={value}}} Deep.<ref name=s/>")
  tab.click("Repair")
  expect tab.texts(css(".repairs tbody button")) == ["Place…", "Drop"]
  tab.click("Place owner = {value} in A")
  expect tab.count(css("dialog .placing")) == 1
  expect tab.value("Kept field 1") == "" and tab.value("Value 1") == value
  tab.click("Cancel")

  quoted = "<code><nowiki>owner = B&lt;ref name=s>S&lt;/ref></nowiki></code>"
  problem = "<nowiki>It defines the footnote “s”, which the article reuses elsewhere.</nowiki>"
  tab.click("Copy the list as wikitext")
  expect tab.copied() == """
    == Needs hand repair ==
    * [[A]] (left out of the new call): {quoted} {problem}

    == Dropped on purpose ==

    """
  tab.click("Drop owner = {value} from A")
  tab.click("Copy the list as wikitext")
  expect tab.copied() == """
    == Needs hand repair ==

    == Dropped on purpose ==
    * [[A]]: {quoted}

    """
}
