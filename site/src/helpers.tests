import json
import test_tabs { BrowserTab, css }
import ./rules/fixtures { merge_of, usual_new_fields, usual_old_fields }
import ./rules/plan { Plan }

// The counts of values that are carried, dropped, to repair, held and not paired.
pub fn tally(tab: BrowserTab) -> Text { tab.texts(css(".tally li b")).join(" ") }

pub fn paste_articles(tab: BrowserTab, text: Str) {
  tab.click("Paste articles")
  tab.type("Wikitext", text)
  tab.click("Save")
}

// Pastes a merge of Old into New, and stays on that screen.
pub fn own_merge(old_fields: Str, new_fields: Str, articles: Str) -> BrowserTab {
  tab = test_tabs.open_tab("/")
  tab.click("Start your own merge")
  tab.type("Name of the retiring template", "Old")
  tab.type("Fields of the retiring template", old_fields)
  tab.type("Name of the kept template", "New")
  tab.type("Fields of the kept template", new_fields)
  paste_articles(tab, articles)
  tab
}

// Opens the page with this in the browser's storage.
pub fn open_save(saved: Str) -> BrowserTab {
  tab = test_tabs.open_tab("/")
  tab.store(:local, "merge", saved)
  tab.reload()
  tab
}

// Opens a merge that was saved with this plan. Each article is a call of Old with these fields.
pub fn saved_merge(kept_fields: Str, calls: [Str], plan: Plan) -> BrowserTab {
  paired_fields = plan.pairings.flat_map(it => it.sources()).join(", ")
  texts = calls.map(fields => "\{\{Old|{fields}}}")
  open_save(json.encode(merge_of(paired_fields, kept_fields, texts, plan: plan)))
}

// Opens a merge of the usual templates that was saved with this plan, and pastes these articles.
pub fn usual_merge(plan: Plan, articles: Str) -> BrowserTab {
  tab = open_save(json.encode(merge_of(usual_old_fields, usual_new_fields, [], plan: plan)))
  paste_articles(tab, articles)
  tab
}

// Opens the example, approves its 13 proposals, leaves freezes for repair and drops border_color.
pub fn decided_example() -> BrowserTab {
  tab = test_tabs.open_tab("/")
  tab.click("Approve 6 with no losses")
  for _ in 0..7 { tab.click("Approve") }

  tab.click("Leave for repair")
  tab.click("Drop border_color")
  tab
}

// Adds a lake called Added to the example, and stops on the board with nothing approved.
pub fn example_with(fields: Str) -> BrowserTab {
  tab = test_tabs.open_tab("/")
  tab.click("Paste")
  paste_articles(tab, "<!-- article: Added -->\n\{\{Infobox lake|{fields}}}")
  tab.click("Pair")
  tab
}

// Goes to Collect, and returns the JSON for a bot.
pub fn downloaded(tab: BrowserTab) -> Text {
  tab.click("Collect")
  tab.click("Download all as JSON")
  files = tab.downloads()
  files[files.size - 1].text()
}
