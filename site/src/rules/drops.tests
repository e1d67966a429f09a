// A dropped field's value is listed if the article reuses a footnote that it defines.
import ./fixtures { fix_of, placed_in, run, summary, usual_plan, usually }
import ./problems
import ./trials

const cited_owner = "B<ref name=s>Smith 2001</ref>"

test "a dropped field's value is listed if the article reuses its footnote, until it's repaired" {
  (article, plan) = ("\{\{Old|name=A|owner={cited_owner}}} Deep.<ref name=s/>", usual_plan())
  expect usually(article) == `{{New|name=A}} Deep.<ref name=s/> ¦ Needs repair owner`
  expect summary(run(article, plan, fixes: [fix_of("owner", cited_owner, :drop)]))
    == `{{New|name=A}} Deep.<ref name=s/> ¦ Ready`

  placed = fix_of("owner", cited_owner, placed_in("type", cited_owner))
  expect summary(run(article, plan, fixes: [placed]))
    == "\{\{New|name=A|type={cited_owner}}} Deep.<ref name=s/> ¦ Ready"
  expect usually(`{{Old|name=A<ref name=s />|owner=B<ref name="s">S</ref>}}`)
    == `{{New|name=A<ref name=s />}} ¦ Needs repair owner`
}

test usually {
  `{{Old|owner=B<ref name=s>S</ref>}} Deep.<ref name=t/>` => `{{New}} Deep.<ref name=t/> ¦ Ready`
  `{{Old|owner=B<ref name=s/>}} Deep.<ref name=s>S</ref>` => `{{New}} Deep.<ref name=s>S</ref> ¦ Ready`
  `{{Old|owner=B<ref name=s>S</ref>, C<ref name=s/>}}`    => `{{New}} ¦ Ready`
}

test "the reason names the first of the value's footnotes that's reused" {
  owner = "B<ref name=a>A</ref><ref name=b>B</ref><ref name=c>C</ref>"
  article = run("\{\{Old|owner={owner}}} Deep.<ref name=c/><ref name=b/>", usual_plan())
  expect summary(article) == `{{New}} Deep.<ref name=c/><ref name=b/> ¦ Needs repair owner`
  expect problems.problem(article.items[0])
    == "It defines the footnote “b”, which the article reuses elsewhere."
}

// Each of these is a different footnote.
table Source | name: Str    | group: Str {
  short      | "s"          | ""
  capital    | "S"          | ""
  spaced     | "Smith 2001" | ""
  grouped    | "s"          | " group=note"
}

// The name goes in place of #, and the group in place of @.
table Tag      | spelling: Str                   | is_reuse: Bool {
  bare         | "<ref name=#@>p. 1</ref>"       | false
  quoted       | `<ref@ name="#">name=t</ref>`   | false
  shouted      | "<REF NAME = '#'@ >p. 2</Ref >" | false
  reuse        | "<ref@ name=#/>"                | true
  quoted_reuse | "<ref\nname=\"#\"@ />"          | true
  empty        | "<ref name= # @></ref>"         | true
}

table Setting | open: Str  | close: Str  | is_shown: Bool {
  plain       | ""         | ""          | true
  template    | `{{small|` | `}}`        | true
  poem        | "<poem>"   | "</poem>"   | true
  comment     | "<!--"     | "-->"       | false
  nowiki      | "<nowiki>" | "</nowiki>" | false
}

// `owner` is dropped in both of the article's calls, and `name` is carried.
type Spot = before | name | first_owner | second_owner | after
data Citation { spot: Spot, source: Source, tag: Tag, setting: Setting }

fn text_at(spot: Spot, citations: [Citation]) -> Text {
  written = citations.filter(it => it.spot == spot).map(it => {
    tag = it.tag.spelling.replace("#", it.source.name).replace("@", it.source.group)
    it.setting.open + tag + it.setting.close
  })

  "x" + written.join("")
}

test "a dropped value is listed just when it has the source of a footnote that's used outside it" (
  citations: List<Citation>,
) {
  [before, name, first, second, after] =
    Spot.all.map(spot => text_at(spot, citations)) else panic("there are five spots")
  text = "{before}\{\{Old|name={name}|owner={first}}} \{\{Old|owner={second}}}{after}"
  shown = citations.filter(it => it.setting.is_shown)
  is_needed = [Spot.first_owner, :second_owner].map(spot => {
    defined = shown.filter(it => it.spot == spot and not it.tag.is_reuse).map(it => it.source)
    shown.any(it => it.spot != spot and it.tag.is_reuse and defined.has(it.source))
  })

  article = run(text, usual_plan())
  owners = article.items.filter(item => item.entry.field.name == "owner")
  expect owners.map(item => item.needs_repair()) == is_needed

  undecided = usual_plan(changes: [:by_hand("owner")])
  tried = trials.try_on_all(:drop("owner"), [], [run(text, undecided)], undecided, [])
  expect tried[0].items == owners
}
