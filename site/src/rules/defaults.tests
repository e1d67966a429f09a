import ./fixtures { fix_of, placed_in, run, summary, to_meters, usual_new_fields, usual_plan }
import ./report { Converted }
import ./rewrites { Rewrite }

test fault_in {
  ""                  => :empty
  "\u{a0}"            => :empty
  "<!-- ask -->"      => :only_comment
  "<!-- a --> <!-- b" => :only_comment
  "Lake|Loch"         => :spills
  `Lake}}`            => :spills
  "[[Lake"            => :spills
  "Lake<ref>A"        => :spills
  "Lake<!-- ask"      => :spills
  "Lake"              => none
  "Lake<!-- a|b -->"  => none
  "a=b"               => none
  `{{abbr|L.|Lake}}`  => none
}

fn lake_plan() -> Plan {
  var plan = Plan()
  plan.approve(:carry("name", "name"))
  plan.approve(:carry("type", "type"))
  plan.approve(:convert("depth", "depth_m", to_meters))
  plan.set_default("type", "Lake")
  plan
}

fn lake_plan_with(name: Str, value: Str) -> Plan {
  var plan = lake_plan()
  plan.set_default(name, value)
  plan
}

// The new text, and then the fields that are reported as defaulted.
fn reported(article: Converted) -> Text {
  "{article.outcome.text else "stopped"} [{article.outcome.defaulted.join(", ")}]"
}

fn with_lake(text: Str) -> Text { reported(run(text, lake_plan())) }

test with_lake {
  `{{Old|name=Bled|depth=100 ft}}`             => `{{New|name=Bled|type=Lake|depth_m=30.5}} [type]`
  `{{Old|name=Bled|type=|depth=100 ft}}`       => `{{New|name=Bled|type=Lake|depth_m=30.5}} [type]`
  `{{Old|name=Kielder|type=Reservoir}}`        => `{{New|name=Kielder|type=Reservoir}} []`
  `{{Old|type=Lake}}`                          => `{{New|type=Lake}} []`
  `{{Old|type=<!-- ask -->}}`                  => `{{New<!-- type: ask -->|type=Lake}} [type]`
  `{{Old|name=A|owner=B}}`                     => `{{New|name=A|type=Lake}} [type]`
  `{{Old|name=A`                               => "stopped []"
  `{{Old|name=A}} {{Old|name=B`                => "stopped []"
  `{{Old|name=A}} {{Old|type=Tarn|type=Loch}}` => "stopped []"
}

test "each call is taken by itself, and one of the kept template gets no default" {
  expect with_lake(`{{Old|name=A}} {{Old|type=Tarn}} {{Old|name=B}} {{New|name=C}}`)
    == `{{New|name=A|type=Lake}} {{New|type=Tarn}} {{New|name=B|type=Lake}} {{New|name=C}} [type]`
}

test "defaults are laid out like the call's other fields" {
  plan = lake_plan_with("country", "[[United Kingdom|UK]]")
  expect reported(run(`{{Old}}`, plan))
    == `{{New|type=Lake|country=[[United Kingdom|UK]]}} [type, country]`

  newline = each("\n", "\r\n")
  lines = [
    `{{New`,
    "| name    = Ness",
    "| type    = Lake",
    "| country = [[United Kingdom|UK]]",
    `}}`,
  ]
  expect run([`{{Old`, "| name = Ness", `}}`].join(newline), plan).outcome.text
    == lines.join(newline)
}

test "defaults are reported in the kept template's order, whichever was given or written first" {
  expect reported(run(`{{Old|name=A}} {{Old|type=Tarn}}`, lake_plan_with("name", "?")))
    == `{{New|name=A|type=Lake}} {{New|name=?|type=Tarn}} [name, type]`
}

test "a default fills the field of a value that a rewrite drops, and isn't rewritten or converted" {
  var plan = lake_plan_with("depth_m", "100 ft")
  plan.approve(:carry("type", "type"), rewrites: [
    Rewrite { looks_like: "unknown", becomes: "" },
    Rewrite { looks_like: "Lake", becomes: "Loch" },
  ])
  article = run(`{{Old|type=unknown}}`, plan)
  expect reported(article) == `{{New|type=Lake|depth_m=100 ft}} [type, depth_m]`
  expect article.items.map(item => item.entry.became()) == [some("")]
}

test "a listed value keeps its field's default out, and so does placing it there" {
  plan = lake_plan_with("depth_m", "0")
  article = run(`{{Old|depth=deep}}`, plan)
  expect reported(article) == `{{New|type=Lake}} [type]`
  expect article.items.map(item => item.entry.fate) is [:listed(:unconvertible(_), _)]

  fix = fix_of("depth", "deep", placed_in("depth_m", "90"))
  expect reported(run(`{{Old|depth=deep}}`, plan, fixes: [fix]))
    == `{{New|type=Lake|depth_m=90}} [type]`
}

fn with_defaults(take plan: Plan, defaults: [(Str, Str)]) -> Plan {
  for (name, value) in defaults { plan.set_default(name, value) }

  plan
}

// As `reported`, with the status and the fields that need repair between the two.
fn with_status(article: Converted) -> Text {
  "{summary(article)} [{article.outcome.defaulted.join(", ")}]"
}

test "a field gets no default until the value that's listed for it is dropped or placed elsewhere" {
  plan = with_defaults(usual_plan(), [("type", "Lake"), ("depth_m", "10"), ("country", "UK")])
  article = `{{Old|place=Slovenia}}`
  expect with_status(run(article, plan))
    == `{{New|type=Lake|depth_m=10}} ¦ Needs repair place [type, depth_m]`
  expect summary(run(article, plan, fixes: [fix_of("place", "Slovenia", :drop)]))
    == `{{New|type=Lake|depth_m=10|country=UK}} ¦ Ready`

  placed = fix_of("place", "Slovenia", placed_in("name", "S"))
  expect summary(run(article, plan, fixes: [placed]))
    == `{{New|name=S|type=Lake|depth_m=10|country=UK}} ¦ Ready`
  expect summary(run(`{{Old|depth=about 90 ft}} {{Old|name=B}}`, plan))
    == `{{New|type=Lake|country=UK}} {{New|name=B|type=Lake|depth_m=10|country=UK}}`
      + " ¦ Needs repair depth"
}

test "a listed value that's headed nowhere keeps the default out of the field of its own name" {
  var plan = with_defaults(usual_plan(), [("type", "Lake")])
  if each(true, false) {
    plan.withdraw(:carry("type", "type"))
  } else {
    plan.approve(:by_hand("type"))
  }

  waiting = run(`{{Old|type=Reservoir}}`, plan)
  expect with_status(waiting) == `{{New}} ¦ Needs repair type []`
  expect report.count_defaulted([waiting], "type") == 0
  expect summary(run(`{{Old|Type=Reservoir}}`, plan)) == `{{New|type=Lake}} ¦ Needs repair Type`

  plan.approve(:drop("type"))
  expect summary(run(`{{Old|type=Reservoir}}`, plan)) == `{{New|type=Lake}} ¦ Ready`
  plan.withdraw(:drop("owner"))
  expect summary(run(`{{Old|name=A|owner=B}}`, plan))
    == `{{New|name=A|type=Lake}} ¦ Needs repair owner`
  plan.approve(:carry("type", "gone"))
  expect summary(run(`{{Old|type=Reservoir}}`, plan)) == `{{New|type=Lake}} ¦ Needs repair type`
}

test "a dropped value that's listed for its footnote keeps its field's default out" {
  plan = with_defaults(usual_plan(changes: [:drop("type")]), [("type", "Lake")])
  article = `{{Old|type=Tarn<ref name=s>S</ref>}} Deep.`
  expect with_status(run(article + "<ref name=s/>", plan))
    == `{{New}} Deep.<ref name=s/> ¦ Needs repair type []`
  expect with_status(run(article, plan)) == `{{New|type=Lake}} Deep. ¦ Ready [type]`
}

table Filling | text: Str          | awaits: Str? {
  carried     | "name=A"           | "name"
  unconverted | "depth=deep"       | "depth_m"
  unwritable  | "type=<ref>"       | "type"
  unpaired    | "country=Slovenia" | "country"
  unknown     | "owner=B"          | none
  empty       | "depth_m="         | none
}

test "a call gets just the defaults of the fields that none of its values is waiting for" (
  fillings: List<Filling>,
) {
  kept_fields = usual_new_fields.split_text(", ").list().map(name => copy name)
  var plan = lake_plan()
  for name in kept_fields { plan.set_default(name, "?") }

  article = run("\{\{Old{fillings.map(it => "|{it.text}").join("")}}}", plan)
  free = kept_fields.filter(name => not fillings.any(it => it.awaits == name))
  written = calls.filled_fields(article.outcome.text else panic("a default stopped the article"))
  expect written.filter(field => field.value == "?").map(field => field.name) == free
  expect article.outcome.defaulted == free
}

test "a default isn't written if the kept template lacks its field, or the form would refuse it" {
  (name, value) =
    each(("gone", "A"), ("country", ""), ("country", "A|name=B"), ("country", "<ref>"))
  expect reported(run(`{{Old}} Deep.<ref>C</ref>`, lake_plan_with(name, value)))
    == `{{New|type=Lake}} Deep.<ref>C</ref> [type]`
}

const scraps: List<Text> = [
  "a", " ", "\n", "|", "=", `{`, `}`, `{{`, `}}`, "[", "]", "[[", "]]", "<", ">", "<!--", "-->",
  "<ref>", "<ref ", "</ref>", "<nowiki>", "</nowiki>",
]

test "a default that the form takes is written whole beside any other, and stops no article" {
  taken = scraps
    .flat_map(first => scraps.map(second => "{(first + second).trim()}"))
    .filter(value => fault_in(value) is none)
  expect taken.size > 100
  other = each(scraps.filter(value => fault_in(value) is none))
  call = each(`{{Old}}`, "\{\{Old\n}}")
  for value in taken {
    var plan = lake_plan_with("name", other)
    plan.set_default("country", value)
    text = run(call, plan).outcome.text else panic("{value} stopped its article")
    expect calls.filled_fields(text).map(field => field.value) == [other, "Lake", value]
  }
}
