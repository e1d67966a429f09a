import test_tabs { css, open_tab }
import ./helpers { paste_articles }

const readme: Str = embed "../../README.md"

test "README.md's small merge runs just as it's shown" with test_tabs {
  set_time_limit(120s)
  [retiring, kept, article, new_text] = readme.split_text("```wikitext\n")
      .list()[1..]
      .map(block => block.cut_text("\n```").0)
    else panic("the example has four blocks of wikitext")
  tab = open_tab("/")
  tab.click("Start your own merge")
  tab.type("Fields of the retiring template", retiring)
  tab.type("Fields of the kept template", kept)
  paste_articles(tab, article)

  tab.click("See the pairings")
  expect tab.count(css(".stage-proposed")) == 3 and tab.is_visible("color, unmatched")
  tab.click("Approve 1 with no losses")
  for (heading, button) in [
    ("No kept field looks like color", "Leave for repair"),
    ("Convert depth_ft to m for depth_m", "Approve"),
    ("Split location into region and country", "Approve"),
  ] {
    expect tab.is_visible(heading)
    tab.click(button)
  }

  tab.click("Go on to the repairs")
  tab.click("Drop color = blue from Lake Bled")
  tab.click("Collect")
  expect tab.is_visible("Lake Bled: Ready")
  tab.click("Copy the article")
  expect tab.copied() == new_text
}
