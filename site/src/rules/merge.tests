import ./fixtures { converted, merge_of }

fn lakes_in(text: Str) -> Merge {
  var made = merge_of("lake, depth", "lake, depth", ["{text}"])
  made.plan.approve(:carry("lake", "lake"))
  made.plan.approve(:carry("depth", "depth"))
  made
}

fn drop_depth(edit given: Merge, call: Int) {
  given.set_fix(1, Fix { call, field: Field { name: "depth", value: "5" }, remedy: :drop })
}

fn revise(edit given: Merge, text: Str) {
  given.revise_article(copy given.articles[0], Page { title: "L1", text })
}

fn new_text(given: Merge) -> Text? { converted(given).first()?.outcome.text }

test "a repair stays with its call when a redirect brings an earlier one to light" {
  var given = lakes_in(`{{Box|lake=Upper|depth=5}}{{Old|lake=Lower|depth=5}}`)
  drop_depth(edit given, 0)
  given.retiring.names = "Old, Box"
  expect new_text(given) == `{{New|lake=Upper|depth=5}}{{New|lake=Lower}}`
}

test "a repair stays with its call when an earlier one is mended" {
  var given = lakes_in(`{{Old {{x}}|lake=Upper|depth=5}}{{Old|lake=Lower|depth=5}}`)
  drop_depth(edit given, 0)
  revise(edit given, `{{Old|lake=Upper|depth=5}}{{Old|lake=Lower|depth=5}}`)
  expect new_text(given) == `{{New|lake=Upper|depth=5}}{{New|lake=Lower}}`
}

// Every lake has the same depth, so only its call tells whose depth was dropped.
data Lake { name: Text, is_redirected: Bool, is_dropped: Bool = false }

type Step =
  | add(u8, Bool)
  | remove(u8)
  | swap(u8, u8)
  | rename(u8)
  | drop(u8)
  | revert(u8)
  | redirect

fn Lake.written(self) -> Text {
  "\{\{{if @is_redirected { "Box" } else { "Old" }}|lake={@name}|depth=5}}"
}

test "however an article and the template's names change, just the dropped values go" (
  steps: List<Step>,
) {
  var lakes: List<Lake> = [
    Lake { name: "a", is_redirected: true },
    Lake { name: "b", is_redirected: false },
  ]
  var given = lakes_in(lakes.map(lake => lake.written()).join("")), knows_redirect = false
  for count, step in steps {
    found =
      List.filled_by(lakes.size, i => i).filter(i => knows_redirect or not lakes[i].is_redirected)
    match step {
      :add(at, is_redirected) =>
        lakes.insert(Int(at) % (lakes.size + 1), Lake { name: "{count}", is_redirected })
      :remove(at) if lakes.size > 1 => _ = lakes.remove(Int(at) % lakes.size)
      :swap(a, b) => lakes.swap(Int(a) % lakes.size, Int(b) % lakes.size)
      :rename(at) if not found.is_empty() => lakes[found[Int(at) % found.size]].name = "{count}"
      :drop(at) if not found.is_empty() => {
        drop_depth(edit given, Int(at) % found.size)
        lakes[found[Int(at) % found.size]].is_dropped = true
      }
      :revert(at) if not found.is_empty() => {
        given.remove_fix(1, Int(at) % found.size, Field { name: "depth", value: "5" })
        lakes[found[Int(at) % found.size]].is_dropped = false
      }
      :redirect => {
        knows_redirect = not knows_redirect
        given.retiring.names = if knows_redirect { "Old, Box" } else { "Old" }
      }
      else => {}
    }

    revise(edit given, lakes.map(lake => lake.written()).join(""))
    expected = lakes.map(lake => {
      if lake.is_redirected and not knows_redirect { return lake.written() }
      "\{\{New|lake={lake.name}{if lake.is_dropped { "" } else { "|depth=5" }}}}"
    })

    expect (new_text(given) else given.articles[0].text) == expected.join("")
  }
}

test "a repair lapses if its call is edited along with another, until that's undone" {
  text = `{{Old|lake=a|depth=5}}{{Old|lake=b|depth=5}}`
  var given = lakes_in(text)
  drop_depth(edit given, 0)
  revise(edit given, `{{Old|lake=B|depth=5}}{{Old|lake=A|depth=5}}`)
  expect new_text(given) == `{{New|lake=B|depth=5}}{{New|lake=A|depth=5}}`
  revise(edit given, text)
  expect new_text(given) == `{{New|lake=a}}{{New|lake=b|depth=5}}`
}

test "calls that are word for word the same have their own repairs" {
  var given = lakes_in(`{{Old|depth=5}}{{Old|depth=5}}`)
  drop_depth(edit given, 1)
  expect new_text(given) == `{{New|depth=5}}{{New}}`
}

test "a repair that was saved without its call's text still applies" {
  var given = lakes_in(`{{Old|lake=a|depth=5}}`)
  drop_depth(edit given, 0)
  given.fixes[0].source = none
  expect new_text(given) == `{{New|lake=a}}`
}

table Ending | text: Str {
  unix       | "\n"
  windows    | "\r\n"
  lone       | "\r"
}

test "an edit leaves the line endings before and after it as they were" (
  above: List<Ending>,
  below: List<Ending>,
  own: Ending,
) {
  (head, tail) = (above.map(it => "a{it.text}").join(""), below.map(it => "z{it.text}").join(""))
  var given = lakes_in("{head}old{own.text}{tail}")

  // The lines that are typed end as the one that they replace did.
  typed = each("new\n", "new\nlines\n", "old\n", "")
  revise(edit given, "a\n".repeat(above.size) + typed + "z\n".repeat(below.size))
  expect given.articles[0].text == head + typed.replace("\n", own.text) + tail
}

test "an edit that's added anew, after another tab removed its article, keeps its title's standing" {
  (is_title_known, title) = (each(true, false), each("A", "B"))
  var given = Merge {}
  _ = given.add_articles([Page { title: "A", text: "1", is_title_known }])
  original = copy given.articles[0]
  given.remove_article(original.id)
  given.revise_article(original, Page { title, text: "2" })
  expect given.articles.map(it => it.is_title_known) == [is_title_known or title == "B"]
}
