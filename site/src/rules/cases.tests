// Whole articles under one plan, with the new text and the repairs that an editor should get.
import ./fixtures { fix_of, placed_in, run, summary, usual_plan, usually }
import ./pairings { Pattern }
import ./plan { Plan }
import ./report { Converted }
import ./trials

fn without_map(text: Str) -> Text { summary(run(text, usual_plan(changes: [:drop("map")]))) }

fn lines(all: [Str]) -> Text { all.join("\n") }

test "a table is carried or dropped like any value" {
  map = lines([`{{{!}} class="wikitable"`, `{{!}} a`, `{{!}}}`])
  article = lines([`{{Old`, "| type = Tarn", "| map = {map}", "| depth = 5 m", `}} text`])
  start = lines([`{{New`, "| type    = Tarn", "| depth_m = 5"])
  expect usually(article) == lines([start, "| map     = {map}", `}} text ¦ Ready`])
  expect without_map(article) == lines([start, `}} text ¦ Ready`])
}

expect usually(`{{Old|type={{{1|Tarn}}}}}`) == `{{New|type={{{1|Tarn}}}}} ¦ Ready`

test "a table is listed whole, even by a split whose separator is in it" {
  name = each("depth", "place")
  article = lines(["\{\{Old|{name}=" + `{{{!}}`, `{{!}} Bled, Slovenia`, `{{!}}}`, `}}`])
  expect usually(article) == lines([`{{New`, "}} ¦ Needs repair {name}"])
}

test "a call with a table takes nothing from the template around it" {
  start = lines([`{{Outer|box={{Old|type=Tarn|map={{{!}}`, `{{!}} a`])
  new_start = lines([`{{Outer|box={{New`, "| type = Tarn"])
  expect without_map(lines([start, `{{!}}}`, `}}|depth=5 m}} text`]))
    == lines([new_start, `}}|depth=5 m}} text ¦ Ready`])

  // Here the wiki takes the table's last brace for one of the call's, and leaves one over.
  expect without_map(lines([start, `{{!}}}}}|depth=5 m}} text`]))
    == lines([new_start, `}}}|depth=5 m}} text ¦ Ready`])
}

fn with_defaults(take plan: Plan, defaults: [(Str, Str)]) -> Plan {
  for (name, value) in defaults { plan.set_default(name, value) }

  plan
}

fn with_defaulted(article: Converted) -> Text {
  "{summary(article)} [{article.outcome.defaulted.join(", ")}]"
}

test "a field gets no default until the value that's listed for it is dropped or placed elsewhere" {
  plan = with_defaults(usual_plan(), [("type", "Lake"), ("depth_m", "10"), ("country", "UK")])
  article = `{{Old|place=Slovenia}}`
  expect with_defaulted(run(article, plan))
    == `{{New|type=Lake|depth_m=10}} ¦ Needs repair place [type, depth_m]`
  expect summary(run(article, plan, fixes: [fix_of("place", "Slovenia", :drop)]))
    == `{{New|type=Lake|depth_m=10|country=UK}} ¦ Ready`

  placed = fix_of("place", "Slovenia", placed_in("name", "S"))
  expect summary(run(article, plan, fixes: [placed]))
    == `{{New|name=S|type=Lake|depth_m=10|country=UK}} ¦ Ready`
  expect summary(run(`{{Old|depth=about 90 ft}} {{Old|name=B}}`, plan))
    == `{{New|type=Lake|country=UK}} {{New|name=B|type=Lake|depth_m=10|country=UK}}`
      + " ¦ Needs repair depth"
}

test "a listed value that's headed nowhere keeps the default out of the field of its own name" {
  var plan = with_defaults(usual_plan(), [("type", "Lake")])
  if each(true, false) {
    plan.withdraw(:carry("type", "type"))
  } else {
    plan.approve(:by_hand("type"))
  }

  waiting = run(`{{Old|type=Reservoir}}`, plan)
  expect with_defaulted(waiting) == `{{New}} ¦ Needs repair type []`
  expect report.count_defaulted([waiting], "type") == 0
  expect summary(run(`{{Old|Type=Reservoir}}`, plan)) == `{{New|type=Lake}} ¦ Needs repair Type`

  plan.approve(:drop("type"))
  expect summary(run(`{{Old|type=Reservoir}}`, plan)) == `{{New|type=Lake}} ¦ Ready`
  plan.withdraw(:drop("owner"))
  expect summary(run(`{{Old|name=A|owner=B}}`, plan))
    == `{{New|name=A|type=Lake}} ¦ Needs repair owner`
  plan.approve(:carry("type", "gone"))
  expect summary(run(`{{Old|type=Reservoir}}`, plan)) == `{{New|type=Lake}} ¦ Needs repair type`
}

const cited_owner = "B<ref name=s>Smith 2001</ref>"

test "a dropped field's value is listed if the article reuses its footnote, until it's repaired" {
  (article, plan) = ("\{\{Old|name=A|owner={cited_owner}}} Deep.<ref name=s/>", usual_plan())
  expect usually(article) == `{{New|name=A}} Deep.<ref name=s/> ¦ Needs repair owner`
  expect summary(run(article, plan, fixes: [fix_of("owner", cited_owner, :drop)]))
    == `{{New|name=A}} Deep.<ref name=s/> ¦ Ready`

  placed = fix_of("owner", cited_owner, placed_in("type", cited_owner))
  expect summary(run(article, plan, fixes: [placed]))
    == "\{\{New|name=A|type={cited_owner}}} Deep.<ref name=s/> ¦ Ready"
  expect usually(`{{Old|name=A<ref name=s />|owner=B<ref name="s">S</ref>}}`)
    == `{{New|name=A<ref name=s />}} ¦ Needs repair owner`
}

test usually {
  `{{Old|owner=B<ref name=s>S</ref>}} Deep.<ref name=t/>` => `{{New}} Deep.<ref name=t/> ¦ Ready`
  `{{Old|owner=B<ref name=s/>}} Deep.<ref name=s>S</ref>` => `{{New}} Deep.<ref name=s>S</ref> ¦ Ready`
  `{{Old|owner=B<ref name=s>S</ref>, C<ref name=s/>}}`    => `{{New}} ¦ Ready`
}

// Each of these is a different footnote.
table Source | name: Str    | group: Str {
  short      | "s"          | ""
  capital    | "S"          | ""
  spaced     | "Smith 2001" | ""
  grouped    | "s"          | " group=note"
}

// The name goes in place of #, and the group in place of @.
table Tag      | spelling: Str                   | is_reuse: Bool {
  bare         | "<ref name=#@>p. 1</ref>"       | false
  quoted       | `<ref@ name="#">name=t</ref>`   | false
  shouted      | "<REF NAME = '#'@ >p. 2</Ref >" | false
  reuse        | "<ref@ name=#/>"                | true
  quoted_reuse | "<ref\nname=\"#\"@ />"          | true
  empty        | "<ref name= # @></ref>"         | true
}

table Setting | open: Str  | close: Str  | is_shown: Bool {
  plain       | ""         | ""          | true
  template    | `{{small|` | `}}`        | true
  poem        | "<poem>"   | "</poem>"   | true
  comment     | "<!--"     | "-->"       | false
  nowiki      | "<nowiki>" | "</nowiki>" | false
}

// `owner` is dropped in both of the article's calls, and `name` is carried.
type Spot = before | name | first_owner | second_owner | after
data Citation { spot: Spot, source: Source, tag: Tag, setting: Setting }

fn text_at(spot: Spot, citations: [Citation]) -> Text {
  written = citations.filter(it => it.spot == spot).map(it => {
    tag = it.tag.spelling.replace("#", it.source.name).replace("@", it.source.group)
    it.setting.open + tag + it.setting.close
  })

  "x" + written.join("")
}

test "a dropped value is listed just when it has the source of a footnote that's used outside it" (
  citations: List<Citation>,
) {
  [before, name, first, second, after] =
    Spot.all.map(spot => text_at(spot, citations)) else panic("there are five spots")
  text = "{before}\{\{Old|name={name}|owner={first}}} \{\{Old|owner={second}}}{after}"
  shown = citations.filter(it => it.setting.is_shown)
  is_needed = [Spot.first_owner, :second_owner].map(spot => {
    defined = shown.filter(it => it.spot == spot and not it.tag.is_reuse).map(it => it.source)
    shown.any(it => it.spot != spot and it.tag.is_reuse and defined.has(it.source))
  })

  article = run(text, usual_plan())
  owners = article.items.filter(item => item.entry.field.name == "owner")
  expect owners.map(item => item.needs_repair()) == is_needed

  undecided = usual_plan(changes: [:by_hand("owner")])
  tried = trials.try_on_all(:drop("owner"), [], [run(text, undecided)], undecided, [])
  expect tried[0].items == owners
}
