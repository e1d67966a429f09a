import json
import test_tabs { css }
import ../helpers { decided_example, downloaded, own_merge, saved_merge, tally }
import ../rules/fixtures { to_meters }
import ../rules/handover { Handed }
import ../rules/plan { Plan }
import ../rules/rewrites { Rewrite }

with test_tabs

test "the example ends with a rewritten article, in which only the call has changed" {
  set_time_limit(120s)
  tab = decided_example()
  tab.click("Go on to the repairs")
  tab.click("Collect")
  expect tab.texts(css("h2")) == ["5 of 12 ready", "Crater Lake"]
  tab.click("Copy the article")
  expect tab.copied() == """
    \{\{Short description|Caldera lake in Oregon}}
    \{\{Infobox body of water
    <!-- outlet: it has none -->
    | name         = Crater Lake
    | image        = Crater Lake in winter.jpg
    | region       = [[Oregon]]
    | country      = United States
    | coordinates  = \{\{coord|42.94|-122.11}}
    | origin       = [[Volcanic]]
    | area_km2     = 53.4
    | max_depth_m  = 594<ref>\{\{cite web|title=Sonar survey|year=2000}}</ref>
    | mean_depth_m = 350
    | elevation_m  = 1883
    }}
    '''Crater Lake''' fills the [[caldera]] that was left when [[Mount Mazama]] collapsed.

    [[Category:Lakes of Oregon]]

    """
}

test "an incomplete article says what it leaves out, and a stopped one can't be taken" {
  set_time_limit(120s)
  tab = decided_example()
  tab.click("Collect")
  tab.click("Lake Bled: Needs repair")
  expect tab.texts(css(".alert")) == ["The new call leaves out 1 value, listed for repair."]
  expect tab.texts(css(".problems .field-value")) == ["lat = 46.36"]
  expect tab.has_text(css(".rewritten"), "= 1.45") and tab.is_visible("Copy the article")
  tab.click("Loch Ness: Stopped")
  expect tab.texts(css(".problems .field-value")) == ["max_depth = 755 ft", "max_depth_m = 227"]
  expect not tab.is_visible("Copy the article")
}

test "a file comes back with its own line endings and spaces" {
  set_time_limit(120s)
  tab = own_merge("a", "a", "<!-- article: Twice -->\n\{\{Old|a=1|a=2}}")
  tab.add_file("Awe.txt", "text/plain", " é\t\r\n\{\{Old|a=1}} \r\n\r\n".bytes)
  tab.drop_files(css(".drop-zone"), ["Awe.txt"])
  tab.click("Pair")
  tab.click("Approve")
  tab.click("Collect")
  tab.click("Awe: Ready")
  tab.click("Download")
  tab.click("Download all as JSON")
  texts = tab.downloads().map(file => file.text())
  expect texts[0] == " é\t\r\n\{\{New|a=1}} \r\n\r\n"
  handed = json.decode<List<Handed>>(texts[1])
  expect handed.map(it => it.text) == [none, some(texts[0])]
  expect handed.map(it => it.status) == ["stopped", "ready"]
  expect handed[0].repairs.map(repair => repair.value) == ["1", "2"]
}

test "with nothing to convert, the screen says so" {
  tab = own_merge("a", "a", "plain")
  tab.click("Collect")
  expect tab.is_visible("None of the sample articles uses the retiring template.")
}

test "mending a call on the page leaves the article's line endings as they were" {
  set_time_limit(120s)
  tab = own_merge("a", "a", "plain")
  tab.add_file("Awe.txt", "text/plain", "Loch\r\nAwe\r\n\{\{Old|a=1\r\nis long.\r\n".bytes)
  tab.drop_files(css(".drop-zone"), ["Awe.txt"])
  tab.click("Edit Awe")

  // A browser gives back a text field's line endings as line feeds.
  tab.type("Wikitext", "Loch\nAwe\n\{\{Old|a=1}}\nis long.\n")
  tab.click("Save")
  tab.click("Pair")
  tab.click("Approve")
  tab.click("Collect")
  tab.click("Download")
  expect tab.downloads()[0].text() == "Loch\r\nAwe\r\n\{\{New|a=1}}\r\nis long.\r\n"
}

test "each article reports what rewrites did to its new text, in the JSON and on the screen" {
  set_time_limit(120s)
  var plan = Plan()
  plan.approve(:carry("depth_m", "depth_m"))
  plan.approve(:carry("photo", "image"), rewrites: [
    Rewrite { looks_like: "[[File:$1|$2]]", becomes: "$1" },
  ])
  plan.approve(:convert("depth", "depth_m", to_meters), rewrites: [
    Rewrite { looks_like: "$1 ($2)", becomes: "$1" },
    Rewrite { looks_like: "approx. $1", becomes: "$1" },
    Rewrite { looks_like: "unknown", becomes: "" },
  ])
  photo = "[[File:A.jpg|250px|In [[May|spring]]]]"
  tab = saved_merge(
    "image, depth_m",
    [
      "depth=unknown|photo={photo}|depth_m=30",
      "depth=90 ft (30 m)<ref>A</ref>|photo=B.jpg",
      "depth=approx. 90 ft (30 m)",
      "depth=90 ft (30 m)|depth_m=30|photo={photo}",
    ],
    plan,
  )
  text = downloaded(tab)
  expect text.contains(
    `"rewritten":[{"field":"depth","value":"unknown","became":""},`
      + `{"field":"photo","value":"`
      + photo
      + `","became":"A.jpg"}]`
  )
  handed = json.decode<List<Handed>>(text)
  expect handed.map(it => it.status) == ["ready", "ready", "incomplete", "stopped"]
  expect handed[0].text == `{{New|image=A.jpg|depth_m=30}}`
  expect handed[1..].map(it => it.rewritten.map(change => change.became).join("¦"))
    == ["90 ft<ref>A</ref>", "", ""]
  expect handed[2].repairs.map(repair => repair.value) == ["approx. 90 ft (30 m)"]
  expect tally(tab) == "4 1 3 1 0"

  expect tab.texts(css(".changes .field-value")) == ["depth = unknown", "photo = {photo}"]
  expect tab.texts(css(".changes .became")) == ["Dropped by a rewrite", "Rewritten to A.jpg"]
  for choice in ["L3: Needs repair", "L4: Stopped"] {
    tab.click(choice)
    expect tab.count(css(".changes")) == 0
  }

  tab.click("Repair")
  tab.click("Copy the list as wikitext")
  expect (tab.copied() else "").ends_with(
    "== Dropped on purpose ==\n* [[L1]]: <code><nowiki>depth = unknown</nowiki></code>\n"
  )
}

test "each article reports the fields that got a default, in the JSON and on the screen" {
  set_time_limit(120s)
  var plan = Plan()
  plan.approve(:carry("land", "country"))
  plan.approve(:carry("type", "type"), rewrites: [
    Rewrite { looks_like: "unknown", becomes: "" },
    Rewrite { looks_like: "Lake", becomes: "Loch" },
  ])
  plan.set_default("country", "UK")
  plan.set_default("type", "Lake")
  tab = saved_merge(
    "type, country",
    ["owner=B", "type=unknown|land=Wales", "type=Tarn|land=Wales", "type=A|type=B"],
    plan,
  )
  handed = json.decode<List<Handed>>(downloaded(tab))
  expect handed.map(it => "{it.status} {it.text else "-"} [{it.defaulted.join(", ")}]") == [
    `incomplete {{New|type=Lake|country=UK}} [type, country]`,
    `ready {{New|type=Lake|country=Wales}} [type]`,
    `ready {{New|type=Tarn|country=Wales}} []`,
    "stopped - []",
  ]
  expect handed[0].repairs.map(repair => repair.field) == ["owner"]
  expect handed[1].rewritten == [Change { field: "type", value: "unknown", became: "" }]

  expect tab.is_visible("2 fields got a default.")
  for i, choice in ["L1: Needs repair", "L2: Ready", "L3: Ready", "L4: Stopped"] {
    tab.click(choice)
    expect tab.texts(css(".defaulted li")) == handed[i].defaulted
  }
}
