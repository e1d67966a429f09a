import test_tabs { BrowserTab, css }

// The counts of values that are carried, dropped, to repair, held and not paired.
pub fn tally(tab: BrowserTab) -> Text { tab.texts(css(".tally li b")).join(" ") }
