// A double click on Approve, Drop, Confirm or a default's Remove is tested with its screen.
import test_tabs { BrowserTab, css }
import ../helpers { usual_merge }
import ../rules/fixtures { usual_plan }

with test_tabs

const titles = ["A", "B", "C"]

// Each article's owner is unpaired, and has been dropped by hand.
fn three_repaired() -> BrowserTab {
  var plan = usual_plan()
  plan.withdraw(:drop("owner"))
  articles = titles.map(title => "<!-- article: {title} -->\n\{\{Old|name=N|owner=X}}\n")
  tab = usual_merge(plan, articles.join(""))
  tab.click("Repair")
  for title in titles { tab.click("Drop owner = X from {title}") }

  tab
}

test "a double click reverts one repair" {
  set_time_limit(120s)
  tab = three_repaired()
  tab.double_click("Revert owner in A")
  expect tab.texts(css(".repairs tbody td:first-child")) == ["A"]
  tab.click("Collect")
  for choice in ["A: Needs repair", "B: Ready", "C: Ready"] { expect tab.is_visible(choice) }
}

test "a double click withdraws an approval, and doesn't give it again" {
  set_time_limit(120s)
  tab = three_repaired()
  tab.click("Pair")
  tab.click("name, approved")
  tab.double_click("Withdraw approval")
  expect tab.is_visible("name, proposed")
}

test "a double click removes one article" {
  set_time_limit(120s)
  tab = three_repaired()
  tab.click("Paste")
  tab.double_click("Remove A")
  expect tab.texts(css("tbody td:first-child")) == ["B", "C"]
}
