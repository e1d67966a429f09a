import ./fixtures {
  commas, coord, feet_to_meters, fix_of, placed_in, run, summary, usual_plan, usually,
}

fn lake_plan() -> Plan {
  var plan = Plan()
  plan.approve(:carry("title", "name"))
  plan.approve(:carry("meters", "depth_m"))
  plan.approve(:convert("feet", "depth_m", feet_to_meters))
  plan.approve(:join(["town", "land"], "region", commas, false))
  plan.approve(:carry("fish", "species"))
  plan.approve(:drop("color"))
  plan
}

test "only the calls change, and their fields follow the kept template's order" {
  outcome = run(
    " é\r\n\{\{Old|feet=100|title=A}}\t\{\{x|feet=1}}\{\{old|land=B|town=C}}\n\n",
    lake_plan(),
  ).outcome
  expect outcome.text
    == " é\r\n\{\{New|name=A|depth_m=30.5}}\t\{\{x|feet=1}}\{\{New|region=C, B}}\n\n"
}

test "each value is carried, dropped or listed" {
  outcome = run(`{{Old|title=A|color=red|ice=May|feet=deep|fish=Pike|town=}}`, lake_plan()).outcome
  expect outcome.text == `{{New|name=A}}`
  expect outcome.replacements[0].entries.map(entry => entry.fate) is [
    :carried(_),
    :dropped,
    :listed(:unpaired, _),
    :listed(:unconvertible(_), _),
    :listed(:unknown_target, _),
  ]
}

test "different values for one field stop the whole article" {
  fields = each(
    "feet=100|meters=31",
    "feet=deep|meters=31",
    "title=A|title=B",
    "town=A|town=B|land=C",
    "feet=100|feet=100.1",
  )
  expect run("\{\{Old|title=Fine}} \{\{Old|{fields}}}", lake_plan()).outcome.text is none
}

test "values that agree are written once" {
  expect run(`{{Old|feet=100|meters=30.5|title=A|title=A}}`, lake_plan()).outcome.text
    == `{{New|name=A|depth_m=30.5}}`
  expect run(`{{Old|town=A|town=A|land=B}}`, lake_plan()).outcome.text == `{{New|region=A, B}}`
}

test "a fix settles a clash, but only for the call and the value that it names" {
  fix = fix_of("feet", "100", :drop)
  expect run(`{{Old|feet=100|meters=31}}{{Old|feet=100}}`, lake_plan(), fixes: [fix]).outcome.text
    == `{{New|depth_m=31}}{{New|depth_m=30.5}}`
  expect run(`{{Old|feet=200|meters=31}}`, lake_plan(), fixes: [fix]).outcome.text is none
}

test "a value that's placed by hand obeys the same rules" {
  clashing = fix_of("ice", "May", placed_in("name", "B"))
  expect run(`{{Old|title=A|ice=May}}`, lake_plan(), fixes: [clashing]).outcome.text is none

  spilling = fix_of("ice", "May", placed_in("region", "a|b"))
  expect run(`{{Old|ice=May}}`, lake_plan(), fixes: [spilling]).items[0].entry.fate
    is :listed(:unwritable, _)
}

test "markup that can't be rewritten safely stops the article" {
  expect run(each(`{{Old|title=A`, `{{Old|title={{Old}}}}`), lake_plan()).outcome.text is none
}

test "a call that wouldn't read back as the kept template's stops the article" {
  (name, field) = each(("New|x", "name"), (`New{{!}}<!-- x -->`, "name"), ("New", "a[[b"))
  var plan = Plan()
  plan.approve(:carry("title", field))
  reading = calls.read_article(`{{Old|title=A}}`, ["Old"])
  expect convert(reading, plan, [], Template { names: [name], fields: [field] }, []).text is none
}

test "a tag that's left open is listed, since it would swallow all up to the next closer" {
  outcome = run(`{{Old|town=b</ref>|title=<ref>a}}`, lake_plan()).outcome
  expect outcome.text == `{{New|region=b</ref>}}`
  expect outcome.replacements[0].entries[1].fate is :listed(:unwritable, _)

  fix = fix_of("ice", "May", placed_in("name", "May<ref>Log"))
  placed = run(`{{Old|ice=May|meters=5}} Deep.<ref>Survey</ref>`, lake_plan(), fixes: [fix]).outcome
  expect placed.text == `{{New|depth_m=5}} Deep.<ref>Survey</ref>`
  expect placed.replacements[0].entries[0].fate is :listed(:unwritable, _)
}

test "a bar inside a formula, or in text that's only for including, doesn't cut its value" {
  expect run(`{{Old|title=<ce>A|B</ce>}} has <ce>NaCl</ce>`, lake_plan()).outcome.text
    == `{{New|name=<ce>A|B</ce>}} has <ce>NaCl</ce>`
  expect run(`{{Old|title=A<includeonly>|color=red</includeonly>}} Deep.`, lake_plan()).outcome.text
    == `{{New|name=A<includeonly>|color=red</includeonly>}} Deep.`
}

test "a last value that ends in a brace doesn't stop its article" {
  expect run(`{{Old|title={x} }}`, lake_plan()).outcome.text == `{{New|name={x} }}`
  expect run(`{{Old|title={{x}} }}`, lake_plan()).outcome.text == `{{New|name={{x}}}}`
}

test "a field's name can't close the comment that's kept for it" {
  expect run(`{{Old|a --> b=<!-- c -->}}`, lake_plan()).outcome.text
    == `{{New<!-- a --&gt; b: c -->}}`
}

fn without_map(text: Str) -> Text { summary(run(text, usual_plan(changes: [:drop("map")]))) }

fn lines(all: [Str]) -> Text { all.join("\n") }

test "a table is carried or dropped like any value" {
  map = lines([`{{{!}} class="wikitable"`, `{{!}} a`, `{{!}}}`])
  article = lines([`{{Old`, "| type = Tarn", "| map = {map}", "| depth = 5 m", `}} text`])
  start = lines([`{{New`, "| type    = Tarn", "| depth_m = 5"])
  expect usually(article) == lines([start, "| map     = {map}", `}} text ¦ Ready`])
  expect without_map(article) == lines([start, `}} text ¦ Ready`])
}

expect usually(`{{Old|type={{{1|Tarn}}}}}`) == `{{New|type={{{1|Tarn}}}}} ¦ Ready`

test "a table is listed whole, even by a split whose separator is in it" {
  name = each("depth", "place")
  article = lines(["\{\{Old|{name}=" + `{{{!}}`, `{{!}} Bled, Slovenia`, `{{!}}}`, `}}`])
  expect usually(article) == lines([`{{New`, "}} ¦ Needs repair {name}"])
}

test "a call with a table takes nothing from the template around it" {
  start = lines([`{{Outer|box={{Old|type=Tarn|map={{{!}}`, `{{!}} a`])
  new_start = lines([`{{Outer|box={{New`, "| type = Tarn"])
  expect without_map(lines([start, `{{!}}}`, `}}|depth=5 m}} text`]))
    == lines([new_start, `}}|depth=5 m}} text ¦ Ready`])

  // Here the wiki takes the table's last brace for one of the call's, and leaves one over.
  expect without_map(lines([start, `{{!}}}}}|depth=5 m}} text`]))
    == lines([new_start, `}}}|depth=5 m}} text ¦ Ready`])
}

type Source = a | b | c | d
type Choice = undecided | drop | to_name | to_region

test "conversion matches a plain model" (choices: [Choice; 4], filled: List<(Source, Bool)>) {
  var plan = Plan()
  for source in Source.all {
    match choices[Int(source)] {
      :undecided => {}
      :drop => plan.approve(:drop(source.name))
      :to_name => plan.approve(:carry(source.name, "name"))
      :to_region => plan.approve(:carry(source.name, "region"))
    }
  }

  var expected = "", is_stopped = false
  for (choice, target) in [(Choice.to_name, "name"), (Choice.to_region, "region")] {
    values = filled.filter(((source, _)) => choices[Int(source)] == choice).map(pair => pair.1)
    if values.has(true) and values.has(false) { is_stopped = true }
    if values.first() is some(value) { expected.add("|{target}={value}") }
  }

  written = filled.map(((source, value)) => "|{source.name}={value}").join("")
  outcome = run("<\{\{Old{written}}}>", plan).outcome
  expect outcome.text == if is_stopped { none } else { some("<\{\{New{expected}}}>") }
}

table Scrap | text: Str {
  word      | "Bled"
  figure    | "200"
  comma     | ","
  space     | " "
  open      | "("
  close     | ")"
  italics   | "''"
  comment   | "<!-- a, b -->"
  footnote  | "<ref>#, p. 1</ref>"
}

type Scraps = List<Scrap> where it.size <= 8

test "each footnote of a split or joined value is in the new call once, or else listed" (
  values: [Scraps; 3],
  needs_all: Bool,
) {
  var written = "", footnotes = List<Text>()
  for i, name in ["where", "lat", "long"] {
    written.add("|{name}=")
    for scrap in values[i] {
      text = scrap.text.replace("#", "{footnotes.size}")
      written.add(text)
      if scrap == :footnote { footnotes.push(text) }
    }
  }

  var plan = Plan()
  plan.approve(:split("where", ["name", "region"], commas))
  plan.approve(:join(["lat", "long"], "depth_m", each(commas, coord), needs_all))
  outcome = run("\{\{Old{written}}}", plan).outcome
  listed = outcome.replacements[0].entries.filter(entry => entry.fate is :listed(_, _))
  new_text = outcome.text else panic("nothing here should stop the article")
  handed_back = new_text + listed.map(entry => entry.field.value).join("")
  expect footnotes.all(footnote => handed_back.split_text(footnote).list().size == 2)
}
