import ./fixes { Remedy }
import ./fixtures { commas, coord, fix_of, placed_in, run, to_meters }
import ./plan { Plan }

const new_fields = "image, depth_m, region, country, coordinates"

fn plan_with(pairing: Pairing, boxes: [(Str, Str)]) -> Plan {
  var plan = Plan()
  plan.approve(:carry("depth_m", "depth_m"))
  plan.approve(pairing, rewrites: boxes.map(((looks_like, becomes)) => Rewrite {
    looks_like,
    becomes,
  }))

  plan
}

// The new call's fields, and then what became of each value.
fn told(plan: Plan, fields: Str) -> Text {
  outcome = run("\{\{Old|{fields}}}", plan, new_fields: new_fields).outcome
  text = outcome.text else return "stopped"
  endings = outcome.replacements[0].entries.map(entry => match entry.fate {
    :listed(_, _) => "listed"
    :dropped => "dropped to '{entry.became() else "?"}'"
    :carried(_) => entry.became() else "as it is"
  })

  "{text.trim_prefix(`{{New`).trim_suffix(`}}`)} ¦ {endings.join(" ¦ ")}".trim()
}

fn photo(value: Str) -> Text {
  boxes = [("[[File:$1|$2]]", "$1"), ("[[$1]]", "$1"), ("none", "")]
  told(plan_with(:carry("photo", "image"), boxes), "photo={value}")
}

test photo {
  "[[File:A.jpg|250px|In [[May|spring]]]]" => "|image=A.jpg ¦ A.jpg"
  "B.jpg"                                  => "|image=B.jpg ¦ as it is"
  "[[File:A.jpg|Spring<ref>B</ref>]]"      => "¦ listed"
  "[[Bled]]"                               => "|image=Bled ¦ Bled"
  "[[A]] and [[B]]"                        => "|image=[[A]] and [[B]] ¦ as it is"
  "[[A|b]]"                                => "¦ listed"
  "none"                                   => "¦ dropped to ''"
  "none<ref>A</ref>"                       => "¦ listed"
  "[[A]]|photo=[[A]]"                      => "|image=A ¦ A ¦ A"
  "[[A]]|photo=A"                          => "stopped"
}

fn depth_plan() -> Plan {
  pairing = Pairing.convert("depth", "depth_m", to_meters)
  plan_with(pairing, [("$1 ($2)", "$1"), ("approx. $1", "$1"), ("unknown", "")])
}

fn depth(fields: Str) -> Text { told(depth_plan(), "depth={fields}") }

test depth {
  "90 ft (30 m)<ref>A</ref>"  => "|depth_m=27.4<ref>A</ref> ¦ 90 ft<ref>A</ref>"
  "approx. 100 ft"            => "|depth_m=30.5 ¦ 100 ft"
  "approx. 90 ft (30 m)"      => "¦ listed"
  "90 ft (30 m)|depth_m=27.4" => "|depth_m=27.4 ¦ 90 ft ¦ as it is"
  "90 ft (30 m)|depth_m=30"   => "stopped"
  "unknown|depth_m=30"        => "|depth_m=30 ¦ dropped to '' ¦ as it is"
  `unknown{{cn}}|depth_m=30`  => "stopped"
  "unknown|depth=90 ft"       => "stopped"
}

fn coord_plan(needs_all: Bool) -> Plan {
  boxes = [("$1° S", "-$1"), ("$1° E", "$1"), ("unknown", "")]
  plan_with(:join(["lat", "long"], "coordinates", coord, needs_all), boxes)
}

fn place(fields: Str, needs_all: Bool) -> Text { told(coord_plan(needs_all), fields) }

test place {
  "lat=38.8° S<ref>A</ref>|long=175.9° E", true => `|coordinates={{coord|-38.8|175.9}}<ref>A</ref> ¦ -38.8<ref>A</ref> ¦ 175.9`
  "lat=1° S|long=2", true                       => `|coordinates={{coord|-1|2}} ¦ -1 ¦ as it is`
  "lat=unknown|long=14", true                   => "¦ dropped to '' ¦ listed"
  "lat=unknown|long=14", false                  => `|coordinates={{coord||14}} ¦ dropped to '' ¦ as it is`
  "lat=unknown|long=unknown", true              => "¦ dropped to '' ¦ dropped to ''"
  `lat=unknown{{cn}}|long=1° E`, false          => "¦ listed ¦ listed"
  "lat=unknown|lat=1|long=1° E", false          => "stopped"
}

fn split_plan(targets: List<Text>) -> Plan {
  plan_with(:split("location", targets, commas), [("$1 in $2", "$1, $2")])
}

test "a value is split once it's rewritten" {
  expect told(split_plan(["region", "country"]), "location=Bled in Slovenia")
    == "|region=Bled|country=Slovenia ¦ Bled, Slovenia"
}

fn headed(plan: Plan, fields: Str) -> List<Text> {
  items = run("\{\{Old|{fields}}}", plan, new_fields: new_fields).items
  items.flat_map(item => item.entry.headed().map(write => "{write.name}={write.value}"))
}

test "a listed value is headed for its fields in the article's own words" {
  expect headed(depth_plan(), "depth=approx. 90 ft (30 m)") == ["depth_m=approx. 90 ft (30 m)"]
  expect headed(coord_plan(true), "lat=unknown|long=14° E") == [`coordinates={{coord||14° E}}`]
  expect headed(split_plan(["region", "gone"]), "location=A in B")
    == ["region=A in B", "gone=A in B"]
}

test "a value that's placed or dropped by hand isn't rewritten" {
  (remedy, text) = each(
    (Remedy.drop, `{{New}}`),
    (placed_in("depth_m", "26.8 (about)"), `{{New|depth_m=26.8 (about)}}`),
  )
  fix = fix_of("depth", "88 ft (27 m)", remedy)
  article = run(`{{Old|depth=88 ft (27 m)}}`, depth_plan(), fixes: [fix])
  expect article.outcome.text == text and article.items[0].entry.rewriting is none
}

test "a comment that a rewrite leaves open in one part can't hide the next part's footnote" {
  plan = plan_with(:join(["a", "b"], "region", commas, false), [("$1?", "$1<!--")])
  expect told(plan, "a=A?|b=B<ref>C</ref><!-- d -->") == "¦ listed ¦ listed"
}
