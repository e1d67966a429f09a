import json
import test_tabs { BrowserTab, css }
import ./rules/importing { Page }
import ./rules/merge { Merge }
import ./rules/plan { Plan }
import ./rules/templates { Pasted }

// The counts of values that are carried, dropped, to repair, held and not paired.
pub fn tally(tab: BrowserTab) -> Text { tab.texts(css(".tally li b")).join(" ") }

pub fn paste_articles(tab: BrowserTab, text: Str) {
  tab.click("Paste articles")
  tab.type("Wikitext", text)
  tab.click("Save")
}

// Pastes a merge of Old into New, and stays on that screen.
pub fn own_merge(old_fields: Str, new_fields: Str, articles: Str) -> BrowserTab {
  tab = test_tabs.open_tab("/")
  tab.click("Start your own merge")
  tab.type("Name of the retiring template", "Old")
  tab.type("Fields of the retiring template", old_fields)
  tab.type("Name of the kept template", "New")
  tab.type("Fields of the kept template", new_fields)
  paste_articles(tab, articles)
  tab
}

// Opens a merge that was saved with these articles and this plan, whose templates are Old and New.
pub fn saved_merge(kept_fields: Str, calls: [Str], plan: Plan) -> BrowserTab {
  var merge = Merge {
    retiring: Pasted {
      names: "Old",
      listing: plan.pairings.flat_map(it => it.sources()).join(", "),
    },
    kept: Pasted { names: "New", listing: kept_fields },
    plan,
  }

  for i, fields in calls {
    _ = merge.add_articles([
      Page { title: "L{i + 1}", is_title_known: true, text: "\{\{Old|{fields}}}" },
    ])
  }

  tab = test_tabs.open_tab("/")
  tab.store(:local, "merge", json.encode(merge))
  tab.reload()
  tab
}

// Opens the example, approves its 13 proposals, leaves freezes for repair and drops border_color.
pub fn decided_example() -> BrowserTab {
  tab = test_tabs.open_tab("/")
  tab.click("Approve 6 with no losses")
  for _ in 0..7 { tab.click("Approve") }

  tab.click("Leave for repair")
  tab.click("Drop border_color")
  tab
}

// Adds a lake called Added to the example, and stops on the board with nothing approved.
pub fn example_with(fields: Str) -> BrowserTab {
  tab = test_tabs.open_tab("/")
  tab.click("Paste")
  paste_articles(tab, "<!-- article: Added -->\n\{\{Infobox lake|{fields}}}")
  tab.click("Pair")
  tab
}
