// Saves that older builds wrote, and saves that are damaged.
import test_tabs { open_tab }
import ./helpers { downloaded, open_save, tally }

with test_tabs

// This is what the page saved before it knew where a title came from.
const old_save: Text = `{"retiring":{"names":"Old","listing":"name, a"},`
  + `"kept":{"names":"New","listing":"name"},`
  + `"articles":[{"id":1,"title":"Bled","text":"{{Old|name=A|a=1}}"}],`
  + `"plan":{"pairings":[{"carry":["name","name"]}]},`
  + `"fixes":[{"article":1,"fix":{"call":0,"field":{"name":"a","value":"1"},"remedy":"drop"},`
  + `"source":"{{Old|name=A|a=1}}"}],"next_id":2,"is_example":false}`

test "an older save opens with its pairings and repairs, and its titles are guessed" {
  set_time_limit(120s)
  tab = open_save(old_save)
  expect downloaded(tab).starts_with(`[{"title":"Bled","title_guessed":true,"status":"ready",`)
  tab.click("Copy the article")
  expect tab.copied() == `{{New|name=A}}`
}

test "a save from before there were rewrites or defaults reports none" {
  set_time_limit(120s)
  expect downloaded(open_save(old_save))
    == `[{"title":"Bled","title_guessed":true,"status":"ready","text":"{{New|name=A}}",`
      + `"repairs":[],"rewritten":[],"defaulted":[]}]`
}

// This is what the page saved when it had rewrites, but no defaults.
const save_with_rewrites: Text = `{"retiring":{"names":"Old","listing":"type"},`
  + `"kept":{"names":"New","listing":"name, type"},`
  + `"articles":[{"id":1,"title":"L1","text":"{{Old|type=unknown|owner=B}}","is_title_known":true}],`
  + `"plan":{"pairings":[{"carry":["type","type"]}],`
  + `"rewrites":[[{"carry":["type","type"]},[{"looks_like":"unknown","becomes":""}]]]},`
  + `"fixes":[],"next_id":2,"is_example":false}`

test "a save with rewrites opens with the same new texts and repairs, and no defaults" {
  set_time_limit(120s)
  expect downloaded(open_save(save_with_rewrites))
    == `[{"title":"L1","title_guessed":false,"status":"incomplete","text":"{{New}}",`
      + `"repairs":[{"field":"owner","value":"B",`
      + `"problem":"Its field has no approved pairing yet."}],`
      + `"rewritten":[{"field":"type","value":"unknown","became":""}],"defaulted":[]}]`
}

const notice = "The saved merge couldn't be read, so this is the example. The next change will replace what was saved."

test "a save that can't be read is announced, and stays until something is changed" {
  expect not open_tab("/").is_visible(notice)
  tab = open_save(`{"retiring":`)
  expect tab.is_visible(notice) and tally(tab) == "0 0 0 0 131"
  expect tab.stored(:local, "merge") == `{"retiring":`
  tab.click("Approve")
  expect not tab.is_visible(notice)
  tab.reload()
  expect not tab.is_visible(notice) and tally(tab) == "11 0 1 0 119"
}

test "however a save is damaged, each screen says so, and looking around doesn't replace it" {
  set_time_limit(120s)
  damaged = each(
    "",
    "null",
    "[]",
    `{"next_id":1`,
    `{"articles":[{"id":1}]}`,
    `{"plan":{"pairings":[{"swap":["a","b"]}]}}`,
    `{"plan":{"pairings":[{"drop":"a"},{"drop":"a"}]}}`,
  )
  tab = open_save(damaged)
  for screen in ["Repair", "Pair", "Paste"] {
    tab.click(screen)
    expect tab.is_visible(notice)
  }

  // Neither of these changes anything.
  tab.click("Edit Windermere")
  tab.click("Save")
  tab.press("ctrl+z")
  expect tab.is_visible(notice) and tab.stored(:local, "merge") == damaged
}
