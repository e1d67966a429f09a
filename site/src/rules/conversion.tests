import ./pairings { Pairing, Pattern }
import ./units { Conversion }

const water = Template { names: ["Water"], fields: ["name", "place", "depth_m"] }

fn usual_plan() -> Plan {
  var plan = Plan()
  plan.approve(:carry("title", "name"))
  plan.approve(:carry("meters", "depth_m"))
  plan.approve(:convert("feet", "depth_m", Conversion { from: :ft, to: :m, style: :number }))
  plan.approve(:join(["town", "land"], "place", Pattern { between: ", " }, false))
  plan.approve(:carry("fish", "species"))
  plan.approve(:drop("color"))
  plan
}

fn run(text: Str, fixes: [Fix] = []) -> Outcome {
  convert(calls.read_article(text, ["Lake"]), usual_plan(), fixes, water)
}

test "only the calls change, and their fields follow the kept template's order" {
  outcome = run(" é\r\n\{\{Lake|feet=100|title=A}}\t\{\{x|feet=1}}\{\{lake|land=B|town=C}}\n\n")
  expect outcome.text
    == " é\r\n\{\{Water|name=A|depth_m=30.5}}\t\{\{x|feet=1}}\{\{Water|place=C, B}}\n\n"
}

test "each value is carried, dropped or listed" {
  outcome = run(`{{Lake|title=A|color=red|ice=May|feet=deep|fish=Pike|town=}}`)
  expect outcome.text == `{{Water|name=A}}`
  expect outcome.replacements[0].entries.map(entry => entry.fate) is [
    :carried(_),
    :dropped,
    :listed(:unpaired, _),
    :listed(:unconvertible(_), _),
    :listed(:unknown_target, _),
  ]
}

test "different values for one field stop the whole article" {
  fields = each(
    "feet=100|meters=31",
    "feet=deep|meters=31",
    "title=A|title=B",
    "town=A|town=B|land=C",
    "feet=100|feet=100.1",
  )
  expect run("\{\{Lake|title=Fine}} \{\{Lake|{fields}}}").text is none
}

test "values that agree are written once" {
  expect run(`{{Lake|feet=100|meters=30.5|title=A|title=A}}`).text
    == `{{Water|name=A|depth_m=30.5}}`
  expect run(`{{Lake|town=A|town=A|land=B}}`).text == `{{Water|place=A, B}}`
}

test "a fix settles a clash, but only for the call and the value that it names" {
  fix = Fix { call: 0, field: Field { name: "feet", value: "100" }, remedy: :drop }
  expect run(`{{Lake|feet=100|meters=31}}{{Lake|feet=100}}`, fixes: [fix]).text
    == `{{Water|depth_m=31}}{{Water|depth_m=30.5}}`
  expect run(`{{Lake|feet=200|meters=31}}`, fixes: [fix]).text is none
}

test "a value that's placed by hand obeys the same rules" {
  ice = Field { name: "ice", value: "May" }
  clashing = Fix { call: 0, field: ice, remedy: :place([Field { name: "name", value: "B" }]) }
  expect run(`{{Lake|title=A|ice=May}}`, fixes: [clashing]).text is none

  spilling = Fix { call: 0, field: ice, remedy: :place([Field { name: "place", value: "a|b" }]) }
  expect run(`{{Lake|ice=May}}`, fixes: [spilling]).replacements[0].entries[0].fate
    is :listed(:unwritable, _)
}

test "markup that can't be rewritten safely stops the article" {
  expect run(each(`{{Lake|title=A`, `{{Lake|title={{Lake}}}}`)).text is none
}

test "a call that wouldn't read back as the kept template's stops the article" {
  (name, field) = each(("Water|x", "name"), (`Water{{!}}<!-- x -->`, "name"), ("Water", "a[[b"))
  var plan = Plan()
  plan.approve(:carry("title", field))
  reading = calls.read_article(`{{Lake|title=A}}`, ["Lake"])
  expect convert(reading, plan, [], Template { names: [name], fields: [field] }).text is none
}

test "a tag that's left open is listed, since it would swallow all up to the next closer" {
  outcome = run(`{{Lake|town=b</ref>|title=<ref>a}}`)
  expect outcome.text == `{{Water|place=b</ref>}}`
  expect outcome.replacements[0].entries[1].fate is :listed(:unwritable, _)

  ice = Field { name: "ice", value: "May" }
  fix = Fix { call: 0, field: ice, remedy: :place([Field { name: "name", value: "May<ref>Log" }]) }
  placed = run(`{{Lake|ice=May|meters=5}} Deep.<ref>Survey</ref>`, fixes: [fix])
  expect placed.text == `{{Water|depth_m=5}} Deep.<ref>Survey</ref>`
  expect placed.replacements[0].entries[0].fate is :listed(:unwritable, _)
}

test "a bar inside a formula, or in text that's only for including, doesn't cut its value" {
  expect run(`{{Lake|title=<ce>A|B</ce>}} has <ce>NaCl</ce>`).text
    == `{{Water|name=<ce>A|B</ce>}} has <ce>NaCl</ce>`
  expect run(`{{Lake|title=A<includeonly>|color=red</includeonly>}} Deep.`).text
    == `{{Water|name=A<includeonly>|color=red</includeonly>}} Deep.`
}

test "a last value that ends in a brace doesn't stop its article" {
  expect run(`{{Lake|title={x} }}`).text == `{{Water|name={x} }}`
  expect run(`{{Lake|title={{x}} }}`).text == `{{Water|name={{x}}}}`
}

test "a field's name can't close the comment that's kept for it" {
  expect run(`{{Lake|a --> b=<!-- c -->}}`).text == `{{Water<!-- a --&gt; b: c -->}}`
}

type Source = a | b | c | d
type Choice = undecided | drop | to_name | to_place

test "conversion matches a plain model" (choices: [Choice; 4], filled: List<(Source, Bool)>) {
  var plan = Plan()
  for source in Source.all {
    match choices[Int(source)] {
      :undecided => {}
      :drop => plan.approve(:drop(source.name))
      :to_name => plan.approve(:carry(source.name, "name"))
      :to_place => plan.approve(:carry(source.name, "place"))
    }
  }

  var expected = "", is_stopped = false
  for (choice, target) in [(Choice.to_name, "name"), (Choice.to_place, "place")] {
    values = filled.filter(((source, _)) => choices[Int(source)] == choice).map(pair => pair.1)
    if values.has(true) and values.has(false) { is_stopped = true }
    if values.first() is some(value) { expected.add("|{target}={value}") }
  }

  written = filled.map(((source, value)) => "|{source.name}={value}").join("")
  outcome = convert(calls.read_article("<\{\{Lake{written}}}>", ["Lake"]), plan, [], water)
  expect outcome.text == if is_stopped { none } else { some("<\{\{Water{expected}}}>") }
}

table Scrap | text: Str {
  word      | "Bled"
  figure    | "200"
  comma     | ","
  space     | " "
  open      | "("
  close     | ")"
  italics   | "''"
  comment   | "<!-- a, b -->"
  footnote  | "<ref>#, p. 1</ref>"
}

type Scraps = List<Scrap> where it.size <= 8

test "each footnote of a split or joined value is in the new call once, or else listed" (
  values: [Scraps; 3],
  needs_all: Bool,
) {
  var written = "", footnotes = List<Text>()
  for i, name in ["where", "lat", "long"] {
    written.add("|{name}=")
    for scrap in values[i] {
      text = scrap.text.replace("#", "{footnotes.size}")
      written.add(text)
      if scrap == :footnote { footnotes.push(text) }
    }
  }

  (commas, coord) =
    (Pattern { between: ", " }, Pattern { before: `{{coord|`, between: "|", after: `}}` })
  var plan = Plan()
  plan.approve(:split("where", ["name", "place"], commas))
  plan.approve(:join(["lat", "long"], "depth_m", each(commas, coord), needs_all))
  outcome = convert(calls.read_article("\{\{Lake{written}}}", ["Lake"]), plan, [], water)
  listed = outcome.replacements[0].entries.filter(entry => entry.fate is :listed(_, _))
  new_text = outcome.text else panic("nothing here should stop the article")
  handed_back = new_text + listed.map(entry => entry.field.value).join("")
  expect footnotes.all(footnote => handed_back.split_text(footnote).list().size == 2)
}
