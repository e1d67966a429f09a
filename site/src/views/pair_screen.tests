import test_tabs { css, open_tab }
import ../helpers { own_merge, paste_articles, saved_merge, tally }
import ../rules/plan { Plan }
import ../rules/rewrites { Rewrite }

with test_tabs

fn marks(tab: test_tabs.BrowserTab, line: Int) -> Text {
  var signs = ""
  for column in 1..=12 {
    class = tab.attribute(css(".board-line:nth-of-type({line}) .mark:nth-child({column})"), "class")
      else ""
    for (verdict, sign) in [
      ("unused", "."), ("kept", "o"), ("dropped", "-"), ("lost", "!"), ("clash", "x"),
    ] {
      if class.contains(verdict) { signs.add(sign) }
    }
  }

  signs
}

test "the page opens on a pairing that would lose something, with nothing yet in effect" {
  tab = open_tab("/")
  expect tab.texts(css("h2"))
    == ["0 of 15 pairings decided", "Split location into region and country", "Defaults"]
  expect tab.texts(css(".tally p")) == ["131 values in 12 articles"]
  expect tally(tab) == "0 0 0 0 131"
  expect tab.texts(css(".verdicts li")) == ["Needs repair: 1", "Nothing lost: 11"]
  expect tab.texts(css(".trials .marked"))[..2] == ["Lake Tahoe", "Crater Lake"]
  expect tab.texts(css(".trials .field-value"))[1..4]
    == ["location = [[Oregon]], United States", "region = [[Oregon]]", "country = United States"]
  expect tab.texts(css(".typical p"))[1]
    == "Elsewhere, country holds Scotland · England · United States"
  expect marks(tab, 3) == "o!oooooooooo"
  expect marks(tab, 12) == "oooo.oooooxo"
}

test "approving moves on, lasts through a reload, and can be withdrawn" {
  tab = open_tab("/")
  tab.click("Approve")
  expect tally(tab) == "11 0 1 0 119"
  expect tab.is_visible("Join lat and long into coordinates")
  tab.reload()
  tab.click("location, approved")
  tab.click("Withdraw approval")
  expect tally(tab) == "0 0 0 0 131"
}

test "a double click approves one pairing" {
  tab = open_tab("/")
  tab.double_click("Approve")
  expect tab.is_visible("1 of 15 pairings decided")
}

test "a second pairing for one field shows its clash before it's approved" {
  tab = open_tab("/")
  tab.click("max_depth, proposed")
  expect marks(tab, 10) == "..oo...o...."
  tab.click("Approve")

  // Windermere's 210 ft is its 64 m, but Loch Ness's 755 ft isn't its 227 m.
  expect marks(tab, 10) == "..xo...o...."
  expect tab.texts(css(".problem")) == ["It clashes with max_depth, which gives max_depth_m = 230"]
  tab.click("Approve")
  expect tally(tab) == "11 0 2 0 118"
}

test "a drop is counted, undone and redone" {
  tab = open_tab("/")
  tab.click("border_color, unmatched")
  tab.click("Drop border_color")
  expect marks(tab, 14) == "-.....-....-" and tally(tab) == "0 3 0 0 128"
  tab.click("Undo")
  expect tally(tab) == "0 0 0 0 131" and tab.is_disabled("Undo")
  tab.click("Redo")
  expect tally(tab) == "0 3 0 0 128"
}

test "approving in bulk leaves out pairings that could clash with each other" {
  tab = open_tab("/")
  tab.click("Approve 6 with no losses")

  // That's 12 names, 9 photos, 11 types, 7 inlets, 6 outlets and an island.
  expect tally(tab) == "46 0 0 0 85"
  expect tab.is_visible("max_depth, proposed") and tab.is_visible("max_depth_m, proposed")
}

test "two tabs add to each other's work, and neither can undo the other's" {
  (first, second) = (open_tab("/"), open_tab("/"))
  first.click("Approve")
  second.click("Approve 6 with no losses")
  expect tally(first) == "57 0 1 0 73" and first.is_disabled("Undo")
}

test "work goes on when the browser's storage is full" {
  tab = open_tab("/")
  tab.set_storage_full(true)
  tab.click("Approve")
  tab.click("Approve")
  expect tab.is_visible("2 of 15 pairings decided")
}

test "the board's columns and wires name what their marks are about" {
  tab = open_tab("/")
  titles = tab.texts(css(".titles > span"))
  expect titles.size == 12 and titles[1] == "Lake Tahoe" and titles[10] == "Mono Lake"
  expect tab.texts(css(".board-line:nth-of-type(4) .retiring-name")) == ["lat", "long"]
  expect tab.texts(css(".board-line:nth-of-type(4) .kept-name")) == ["coordinates"]
  expect tab.texts(css(".board-line:nth-of-type(8) .verb")) == ["to km²"]
}

test "with many articles a line becomes a bar, and its trial has pages" {
  set_time_limit(120s)
  values = List.filled_by(30, i => if i == 29 { "deep" } else if i < 2 { "" } else { "{i}" })
  articles = List.filled_by(30, i => "<!-- article: L{i} -->\n\{\{Old|depth_ft={values[i]}}}\n")
  tab = own_merge("depth_ft", "depth_m", articles.join(""))
  tab.click("Pair")
  for (verdict, count) in [("lost", 1), ("kept", 27), ("unused", 2)] {
    expect tab.attribute(css(".bar .verdict-{verdict}"), "style") == "flex-grow: {count};"
  }

  expect tab.texts(css(".trials .marked"))[..2] == ["L29", "L2"]
  tab.click("Next page")
  expect tab.texts(css(".trials .marked")) == ["L26", "L27", "L28"]
}

test "approving in bulk leaves a split, a conversion and a join to be read" {
  tab = own_merge(
    "name, location, depth_ft, lat, long",
    "name, region, country, depth_m, coordinates",
    `{{Old|name=A|location=Slovenia, Bled|depth_ft=100|lat=46.36|long=14.09}}`,
  )
  paste_articles(
    tab,
    `{{New|name=K|region=Cumbria|country=England|depth_m=9|coordinates={{coord|54.1|-2.9}}}}`,
  )
  tab.click("Pair")
  tab.click("Approve 1 with no losses")
  for line in [
    "name, approved",
    "location, proposed",
    "depth_ft, proposed",
    "lat and long, proposed",
  ] {
    expect tab.is_visible(line)
  }

  expect tally(tab) == "1 0 0 0 4"
}

test "the board and the trial mark a rewritten value, and show what its rewrite left out" {
  var plan = Plan()
  plan.approve(:carry("photo", "image"), rewrites: [
    Rewrite { looks_like: "[[File:$1|$2]]", becomes: "$1" },
    Rewrite { looks_like: "none $1", becomes: "" },
  ])
  tab = saved_merge(
    "image",
    [
      "photo=[[File:A.jpg|250px|In [[May|spring]]]]",
      "photo=B.jpg",
      "photo=[[file:A.jpg|250px]]",
      "photo=[[File:A.jpg|Spring<ref>B</ref>]]",
      "photo=none yet",
    ],
    plan,
  )
  expect List.filled_by(
    5,
    i => tab.attribute(css(".board-line .mark:nth-child({i + 1})"), "data-tip") else "",
  ) == ["L1: Rewritten", "L2: Nothing lost", "L3: Nothing lost", "L4: Needs repair", "L5: Dropped"]
  expect tab.texts(css(".verdicts li"))
    == ["Needs repair: 1", "Dropped: 1", "Rewritten: 1", "Nothing lost: 2"]
  expect tab.texts(css(".trials .field-value"))[..4] == [
    "photo = [[File:A.jpg|Spring<ref>B</ref>]]",
    "photo = none yet",
    "photo = [[File:A.jpg|250px|In [[May|spring]]]]",
    "image = A.jpg",
  ]
  expect tab.texts(css(".problem"))
    == ["A rewrite would lose, change or repeat a footnote in photo."]
  expect tab.texts(css(".rewrite-note p")) == [
    "Dropped by a rewrite",
    "Left out: yet",
    "Rewritten to A.jpg",
    "Left out: 250px|In [[May|spring]]",
  ]
  expect tally(tab) == "3 1 1 0 0"
}
