import ./calls { Field }
import ./conversion { Outcome }
import ./ledger { Fix }
import ./plan { Plan }
import ./rewrites { Rewrite }
import ./templates { Template }
import ./units { Conversion }

const kept = Template { names: ["New"], fields: ["name", "type", "depth_m", "country"] }

fn lake_plan() -> Plan {
  var plan = Plan()
  plan.approve(:carry("name", "name"))
  plan.approve(:carry("type", "type"))
  plan.approve(:convert("depth", "depth_m", Conversion { from: none, to: :m, style: :number }))
  plan.set_default("type", "Lake")
  plan
}

fn lake_plan_with(name: Str, value: Str) -> Plan {
  var plan = lake_plan()
  plan.set_default(name, value)
  plan
}

fn run(text: Str, plan: Plan, fixes: [Fix] = []) -> Outcome {
  conversion.convert(calls.read_article(text, ["Old"]), plan, fixes, kept)
}

// The new text, and then the fields that are reported as defaulted.
fn Outcome.summary(self) -> Text { "{@text else "stopped"} [{@defaulted.join(", ")}]" }

fn with_lake(text: Str) -> Text { run(text, lake_plan()).summary() }

test with_lake {
  `{{Old|name=Bled|depth=100 ft}}`             => `{{New|name=Bled|type=Lake|depth_m=30.5}} [type]`
  `{{Old|name=Bled|type=|depth=100 ft}}`       => `{{New|name=Bled|type=Lake|depth_m=30.5}} [type]`
  `{{Old|name=Kielder|type=Reservoir}}`        => `{{New|name=Kielder|type=Reservoir}} []`
  `{{Old|type=Lake}}`                          => `{{New|type=Lake}} []`
  `{{Old|type=<!-- ask -->}}`                  => `{{New<!-- type: ask -->|type=Lake}} [type]`
  `{{Old|name=A|owner=B}}`                     => `{{New|name=A|type=Lake}} [type]`
  `{{Old|name=A`                               => "stopped []"
  `{{Old|name=A}} {{Old|name=B`                => "stopped []"
  `{{Old|name=A}} {{Old|type=Tarn|type=Loch}}` => "stopped []"
}

test "each call is taken by itself, and one of the kept template gets no default" {
  expect with_lake(`{{Old|name=A}} {{Old|type=Tarn}} {{Old|name=B}} {{New|name=C}}`)
    == `{{New|name=A|type=Lake}} {{New|type=Tarn}} {{New|name=B|type=Lake}} {{New|name=C}} [type]`
}

test "defaults are laid out like the call's other fields" {
  plan = lake_plan_with("country", "[[United Kingdom|UK]]")
  expect run(`{{Old}}`, plan).summary()
    == `{{New|type=Lake|country=[[United Kingdom|UK]]}} [type, country]`

  newline = each("\n", "\r\n")
  lines = [
    `{{New`,
    "| name    = Ness",
    "| type    = Lake",
    "| country = [[United Kingdom|UK]]",
    `}}`,
  ]
  expect run([`{{Old`, "| name = Ness", `}}`].join(newline), plan).text == lines.join(newline)
}

test "defaults are reported in the kept template's order, whichever was given or written first" {
  expect run(`{{Old|name=A}} {{Old|type=Tarn}}`, lake_plan_with("name", "?")).summary()
    == `{{New|name=A|type=Lake}} {{New|name=?|type=Tarn}} [name, type]`
}

test "a default fills the field of a value that a rewrite drops, and isn't rewritten or converted" {
  var plan = lake_plan_with("depth_m", "100 ft")
  plan.approve(:carry("type", "type"), rewrites: [
    Rewrite { looks_like: "unknown", becomes: "" },
    Rewrite { looks_like: "Lake", becomes: "Loch" },
  ])
  outcome = run(`{{Old|type=unknown}}`, plan)
  expect outcome.summary() == `{{New|type=Lake|depth_m=100 ft}} [type, depth_m]`
  expect outcome.replacements[0].entries.map(entry => entry.became()) == [some("")]
}

test "a listed value keeps its field's default out, and so does placing it there" {
  plan = lake_plan_with("depth_m", "0")
  outcome = run(`{{Old|depth=deep}}`, plan)
  expect outcome.summary() == `{{New|type=Lake}} [type]`
  expect outcome.replacements[0].entries.map(entry => entry.fate) is [:listed(:unconvertible(_), _)]

  field = Field { name: "depth", value: "deep" }
  fix = Fix { call: 0, field, remedy: :place([Field { name: "depth_m", value: "90" }]) }
  expect run(`{{Old|depth=deep}}`, plan, fixes: [fix]).summary()
    == `{{New|type=Lake|depth_m=90}} [type]`
}

table Filling | text: Str          | awaits: Str? {
  carried     | "name=A"           | "name"
  unconverted | "depth=deep"       | "depth_m"
  unwritable  | "type=<ref>"       | "type"
  unpaired    | "country=Slovenia" | "country"
  unknown     | "owner=B"          | none
  empty       | "depth_m="         | none
}

test "a call gets just the defaults of the fields that none of its values is waiting for" (
  fillings: List<Filling>,
) {
  var plan = lake_plan()
  for name in kept.fields { plan.set_default(name, "?") }

  outcome = run("\{\{Old{fillings.map(it => "|{it.text}").join("")}}}", plan)
  free = kept.fields.filter(name => not fillings.any(it => it.awaits == name))
  written = calls.filled_fields(outcome.text else panic("a default stopped the article"))
  expect written.filter(field => field.value == "?").map(field => field.name) == free
  expect outcome.defaulted == free
}

test "a default isn't written if the kept template lacks its field, or the form would refuse it" {
  (name, value) =
    each(("gone", "A"), ("country", ""), ("country", "A|name=B"), ("country", "<ref>"))
  expect run(`{{Old}} Deep.<ref>C</ref>`, lake_plan_with(name, value)).summary()
    == `{{New|type=Lake}} Deep.<ref>C</ref> [type]`
}

const scraps: List<Text> = [
  "a", " ", "\n", "|", "=", `{`, `}`, `{{`, `}}`, "[", "]", "[[", "]]", "<", ">", "<!--", "-->",
  "<ref>", "<ref ", "</ref>", "<nowiki>", "</nowiki>",
]

test "a default that the form takes is written whole beside any other, and stops no article" {
  taken = scraps
    .flat_map(first => scraps.map(second => "{(first + second).trim()}"))
    .filter(value => fault_in(value) is none)
  expect taken.size > 100
  other = each(scraps.filter(value => fault_in(value) is none))
  call = each(`{{Old}}`, "\{\{Old\n}}")
  for value in taken {
    var plan = lake_plan_with("name", other)
    plan.set_default("country", value)
    text = run(call, plan).text else panic("{value} stopped its article")
    expect calls.filled_fields(text).map(field => field.value) == [other, "Lake", value]
  }
}
