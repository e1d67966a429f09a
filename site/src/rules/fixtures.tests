// The setup that tests share. In every merge here, Old is retiring and New is kept.
import ./calls { Field }
import ./fates { Fate }
import ./fixes { Fix, Remedy }
import ./importing { Page }
import ./merge { Merge }
import ./pairings { Pairing }
import ./patterns { Pattern }
import ./plan { Plan }
import ./report { Converted, Sample }
import ./templates { Pasted }
import ./units { Conversion }

pub const commas = Pattern { between: ", " }
pub const coord = Pattern { before: `{{coord|`, between: "|", after: `}}` }

// The first of these leaves a bare number alone, and the second takes it for feet.
pub const to_meters = Conversion { from: none, to: :m, style: :number }
pub const feet_to_meters = Conversion { from: :ft, to: :m, style: :number }

// The articles have the known titles L1, L2 and so on, and their ids count from 1 too.
pub fn merge_of(old_fields: Str, new_fields: Str, texts: [Text], plan: Plan = Plan()) -> Merge {
  var made = Merge {
    retiring: Pasted { names: "Old", listing: old_fields },
    kept: Pasted { names: "New", listing: new_fields },
    plan,
  }

  for i, text in texts {
    _ = made.add_articles([Page { title: "L{i + 1}", text, is_title_known: true }])
  }

  made
}

pub fn samples_of(given: Merge) -> List<Sample> {
  report.read_samples(given.articles, given.retiring.template(), given.kept.template())
}

pub fn converted(given: Merge) -> List<Converted> { report.convert_all(samples_of(given), given) }

pub const usual_old_fields = "name, type, depth, owner, place, map"
pub const usual_new_fields = "name, type, depth_m, region, country, map"

// `changes` take the place of the usual pairings for their fields.
pub fn usual_plan(changes: [Pairing] = []) -> Plan {
  var plan = Plan()
  for name in ["name", "type", "map"] { plan.approve(:carry(name, name)) }

  plan.approve(:convert("depth", "depth_m", to_meters))
  plan.approve(:split("place", ["region", "country"], commas))
  plan.approve(:drop("owner"))
  for pairing in changes { plan.approve(pairing) }

  plan
}

// Converts one article.
pub fn run(
  text: Str,
  plan: Plan,
  fixes: [Fix] = [],
  new_fields: Str = usual_new_fields,
) -> Converted {
  var given = merge_of(usual_old_fields, new_fields, ["{text}"], plan: plan)
  for fix in fixes { given.set_fix(1, fix) }

  converted(given)[0]
}

// A repair of a value in an article's first call.
pub fn fix_of(name: Str, value: Str, remedy: Remedy) -> Fix {
  Fix { call: 0, field: Field { name, value }, remedy }
}

pub fn placed_in(name: Str, value: Str) -> Remedy { :place([Field { name, value }]) }

// The new text, and then the status, with the fields whose values need repair.
pub fn summary(article: Converted) -> Text {
  fields = article.repairs().map(item => " {item.entry.field.name}").join("")
  "{article.outcome.text else "-"} ¦ {article.status().label}{fields}"
}

pub fn usually(text: Str) -> Text { summary(run(text, usual_plan())) }

// Each field that a value is carried to, with what it gets. A listed value has none.
pub fn written(fate: Fate) -> List<Text> {
  :carried(writes) = fate else return []
  writes.map(write => "{write.name}={write.value}")
}
