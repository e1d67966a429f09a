// A plain model of a whole merge, from the decisions to the new text and the repairs. It calls
// none of the rules' code: what each value converts, splits and is rewritten to was worked out by
// hand.
import ./calls { Field }
import ./fates { Fate }
import ./fixes { Fix, Remedy }
import ./fixtures { commas, converted, coord, feet_to_meters, merge_of }
import ./merge { Merge }
import ./pairings { Pairing }
import ./rewrites { Rewrite }

type Source = a | b | c

// The kept template has x and y, in that order.
type Target = x | y | gone

table Value | body: Str                   | footnote: Str    | meters: Str? | left: Str?               | right: Str {
  hundred   | "100"                       | ""               | "30.5"       | none                     | ""
  halved    | "30.5"                      | ""               | "9.3"        | none                     | ""
  cited     | "100"                       | "<ref>r|s</ref>" | "30.5"       | none                     | ""
  noted     | "100"                       | `{{sfn|r|p=1}}`  | "30.5"       | none                     | ""
  own_unit  | "30.5 m"                    | ""               | "30.5"       | none                     | ""
  rough     | "c. 100"                    | "<ref>r|s</ref>" | none         | none                     | ""
  pair      | "100, 30.5"                 | ""               | none         | "100"                    | "30.5"
  linked    | "[[A|a, b]],<ref>q</ref> é" | "<ref name=r/>"  | none         | "[[A|a, b]]<ref>q</ref>" | "é"
  triple    | "a, b, c"                   | ""               | none         | none                     | ""
  empty     | ""                          | ""               | none         | none                     | ""
}

fn Value.text(self) -> Text { @body + @footnote }

const some_rewrites: List<Rewrite> = [
  Rewrite { looks_like: "$1 m", becomes: "$1" },
  Rewrite { looks_like: "c. $1", becomes: "$1" },
  Rewrite { looks_like: "a, $1", becomes: "100, 30.5" },
  Rewrite { looks_like: "$1,$2", becomes: "$1" },
  Rewrite { looks_like: "100", becomes: "" },
  Rewrite { looks_like: "$1.$2", becomes: "$1.$2" },
]

// What those make of each value. It's none if a footnote would be lost.
table rewritten(value: Value) -> Value? {
  :own_unit or :halved        => :halved
  :rough                      => :cited
  :triple                     => :pair
  :pair                       => :hundred
  :hundred or :empty          => :empty
  :cited or :noted or :linked => none
}

// A join takes its source and then the next one. A split fills y and then its target.
type Kind = carry | convert | split | join(is_template: Bool, needs_all: Bool) | drop | by_hand
data Decision { source: Source, kind: Kind, target: Target, wants_rewrites: Bool = false }

fn Decision.has_rewrites(self) -> Bool { @wants_rewrites and @kind is not (:drop | :by_hand) }

fn Decision.sources(self) -> List<Source> {
  if @kind is :join(_, _) { [@source, Source.all[(Int(@source) + 1) % 3]] } else { [@source] }
}

fn Decision.targets(self) -> List<Target> {
  match @kind {
    :split => [:y, @target]
    :drop | :by_hand => []
    else => [@target]
  }
}

fn Decision.pairing(self) -> Pairing {
  (source, target) = (@source.name, @target.name)
  match @kind {
    :carry => :carry(source, target)
    :convert => :convert(source, target, feet_to_meters)
    :split => :split(source, ["y", target], commas)
    :join(is_template, needs_all) => :join(
      @sources().map(it => "{it.name}"),
      target,
      if is_template { coord } else { commas },
      needs_all,
    )
    :drop => :drop(source)
    :by_hand => :by_hand(source)
  }
}

// The latest decision about a field stands, unless a later one took over another of its fields.
fn decision_for(source: Source, decisions: [Decision]) -> Decision? {
  at = try decisions.find_last_where(it => it.sources().has(source))
  later = decisions[at + 1..].flat_map(it => it.sources())
  if decisions[at].sources().any(it => later.has(it)) { none } else { decisions[at] }
}

type Repair = untouched | dropped | placed(Target, Value) | spilled(Target)
data Filled { source: Source, value: Value }
type Fields = List<Filled> where it.size <= 4

// An editor may repair the call's first value.
data ModelCall { filled_in: Fields, repair: Repair, has_lines: Bool }

fn ModelCall.repair_of(self, filled: Filled) -> Repair {
  if @filled_in.first() == filled { @repair } else { :untouched }
}

type Ending = carried | dropped | listed
data Course { ending: Ending, headed: List<(Target, Text)>, became: Text? = none }

fn heading(headed: List<(Target, Text)>, fits: Bool) -> Course {
  is_carried = fits and headed.all(((target, _)) => target != :gone)
  Course { ending: if is_carried { :carried } else { :listed }, headed }
}

fn joined(parts: [Value], is_template: Bool) -> Text {
  if not is_template {
    return parts.filter(it => it != :empty).map(it => it.text()).join(", ")
  }

  bodies = parts.map(part => "{part.body}").join("|")
  `{{coord|` + bodies + `}}` + parts.map(part => "{part.footnote}").join("")
}

fn ModelCall.result_of(self, filled: Filled, decisions: [Decision]) -> Course {
  match @repair_of(filled) {
    :untouched => {}
    :dropped => return Course { ending: :dropped, headed: [] }
    :placed(target, value) => return heading([(target, value.text())], value != :empty)
    :spilled(target) => return heading([(target, "a|b")], false)
  }

  value = filled.value
  decision = decision_for(filled.source, decisions) else return heading([], false)
  if decision.kind == :drop { return Course { ending: :dropped, headed: [] } }
  open = @filled_in.filter(it => it.value != :empty and @repair_of(it) == :untouched)
  whole = heading(decision.targets().map(target => (target, value.text())), false)
  if open.any(it => it.source == filled.source and it.value != value) { return whole }

  if not decision.has_rewrites() { return paired(decision, value, open) }

  if rewritten(value) == :empty { return Course { ending: :dropped, headed: [], became: "" } }
  var as_given = List<Filled>(), as_rewritten = List<Filled>(), loses_footnote = false
  for part in open.filter(it => decision.sources().has(it.source)) {
    is_twice = open.any(it => it.source == part.source and it.value != part.value)
    result = if is_twice { some(part.value) } else { rewritten(part.value) }
    if result == :empty { continue }
    as_given.push(part)
    if result is some(new) {
      as_rewritten.push(Filled { ..part, value: new })
    } else {
      loses_footnote = true
    }
  }

  if not loses_footnote and rewritten(value) is some(new) {
    course = paired(decision, new, as_rewritten)
    became = if new == value { none } else { some(new.text()) }
    if course.ending == :carried { return Course { ..course, became } }
  }

  is_join = decision.kind is :join(_, _)
  if not is_join and rewritten(value) == value { return paired(decision, value, open) }
  if is_join { heading(paired(decision, value, as_given).headed, false) } else { whole }
}

fn paired(decision: Decision, value: Value, open: [Filled]) -> Course {
  whole = heading(decision.targets().map(target => (target, value.text())), false)
  match decision.kind {
    :carry => heading(whole.headed, true)
    :convert if value.meters is some(meters) =>
      heading([(decision.target, meters + value.footnote)], true)
    :split if value.left is some(left) =>
      heading([(:y, "{left}"), (decision.target, value.right + value.footnote)], true)
    :join(is_template, needs_all) => {
      parts = decision.sources()
        .map(source => open.first_where(it => it.source == source)?.value else :empty)
      heading(
        [(decision.target, joined(parts, is_template))],
        not (needs_all and parts.has(:empty)),
      )
    }
    else => whole
  }
}

fn ModelCall.spelled(self, name: Str, fields: [(Text, Text)]) -> Text {
  (bar, equals, ending) = if @has_lines { ("| ", " = ", "\n") } else { ("|", "=", "") }
  parts = fields.map(((field, value)) => "{bar}{field}{equals}{value}{ending}")
  `{{` + name + ending + parts.join("") + `}}`
}

fn ModelCall.as_written(self) -> Text {
  @spelled("Old", @filled_in.map(it => ("{it.source.name}", it.value.text())))
}

// An editor gives a kept field a default, or removes its default if the value is empty.
data Default { target: Target, value: Value }

fn default_for(target: Target, defaults: [Default]) -> Text? {
  latest = try defaults.last_where(it => it.target == target)
  if latest.value == :empty { none } else { latest.value.text() }
}

// `values` has each filled-in value's field, its text, how it ends, whether it clashes and what a
// rewrite changed it to.
data Expected {
  new_call: Text?,
  values: List<(Text, Text, Ending, Bool, Text?)>,
  defaulted: List<Target>,
}

fn ModelCall.expected(self, decisions: [Decision], defaults: [Default]) -> Expected {
  filled = @filled_in.filter(it => it.value != :empty)
  results = filled.map(it => @result_of(it, decisions))
  headed = results.flat_map(result => result.headed)
  contested = Target.all.filter(target => Set.of(headed.filter(it => it.0 == target)).size > 1)
  values = List.filled_by(filled.size, i => {
    clashes = results[i].headed.any(it => contested.has(it.0))
    (
      "{filled[i].source.name}",
      filled[i].value.text(),
      results[i].ending,
      clashes,
      results[i].became,
    )
  })

  carried = results.filter(result => result.ending == :carried).flat_map(result => result.headed)
  var written = List<(Target, Text)>(), defaulted = List<Target>()
  for target in [Target.x, :y] {
    if carried.first_where(it => it.0 == target) is some(write) {
      written.push(write)
    } else if not headed.any(it => it.0 == target) and default_for(target, defaults) is some(text) {
      written.push((target, text))
      defaulted.push(target)
    }
  }

  new_call = @spelled("New", written.map(((target, text)) => ("{target.name}", text)))
  Expected { new_call: if contested.is_empty() { new_call } else { none }, values, defaulted }
}

fn ModelCall.fix(self, index: Int) -> Fix? {
  first = try @filled_in.first()
  remedy: Remedy = match @repair {
    :untouched => return none
    :dropped => :drop
    :placed(target, value) => :place([Field { name: target.name, value: value.text() }])
    :spilled(target) => :place([Field { name: target.name, value: "a|b" }])
  }

  Fix { call: index, field: Field { name: first.source.name, value: first.value.text() }, remedy }
}

type Article = List<ModelCall> where 1 <= it.size <= 2

fn article_text(written: [Text]) -> Text {
  " é\r\n" + written.join(`<ref>{{x|a=1}}</ref>`) + "\t\n"
}

fn real_merge(articles: [Article], decisions: [Decision], defaults: [Default]) -> Merge {
  texts = articles.map(article => article_text(article.map(call => call.as_written())))
  var made = merge_of("a, b, c", "x, y", texts)
  for default in defaults {
    if default.value == :empty {
      made.plan.remove_default(default.target.name)
    } else {
      made.plan.set_default(default.target.name, default.value.text())
    }
  }

  for decision in decisions {
    made.plan.approve(
      decision.pairing(),
      rewrites: if decision.has_rewrites() { some_rewrites } else { [] },
    )
  }

  for i, article in articles {
    for index, call in article {
      if call.fix(index) is some(fix) { made.set_fix(made.articles[i].id, fix) }
    }
  }

  made
}

table ending_of(fate: Fate) -> Ending {
  :carried(_)   => :carried
  :dropped      => :dropped
  :listed(_, _) => :listed
}

fn expect_model(articles: [Article], decisions: [Decision], defaults: [Default] = []) {
  all = converted(real_merge(articles, decisions, defaults))
  expect all.size == articles.size
  for i, article in articles {
    expected = article.map(call => call.expected(decisions, defaults))
    new_calls = expected.filter_map(call => call.new_call)
    expect all[i].outcome.text
      == if new_calls.size == article.size { some(article_text(new_calls)) } else { none }

    defaulted = Target.all.filter(target => {
      new_calls.size == article.size and expected.any(call => call.defaulted.has(target))
    })

    expect all[i].outcome.defaulted == defaulted.map(target => "{target.name}")

    values = all[i].items.map(item => {
      (
        item.entry.field.name,
        item.entry.field.value,
        ending_of(item.entry.fate),
        item.clash is not none,
        item.entry.became(),
      )
    })

    expect values == expected.flat_map(call => call.values)
  }
}

test "a merge matches a plain model" (articles: [Article; 2], decisions: List<Decision>) {
  expect_model(articles, decisions)
}

test "a merge with defaults matches the model" (
  articles: [Article; 2],
  decisions: List<Decision>,
  defaults: List<Default>,
) {
  expect_model(articles, decisions, defaults: defaults)
}

// Generated merges seldom line up a pairing, a value that suits it and a repair.
test "any two values match the model, under each kind of pairing and repair for the first" {
  set_time_limit(240s)
  repair = each(Repair.untouched, :dropped, :placed(:x, :halved), :spilled(:y))
  (first, second, target) = (each(Value.all), each(Value.all), each(Target.all))
  kind =
    each(Kind.carry, :convert, :split, :join(each(true, false), each(true, false)), :drop, :by_hand)
  filled_in = [
    Filled { source: :a, value: first },
    Filled { source: each(Source.a, :b), value: second },
  ]
  decisions = [
    Decision { source: :b, kind: :carry, target: :x },
    Decision { source: :a, kind, target, wants_rewrites: each(false, true) },
  ]
  article: Article = [ModelCall { filled_in, repair, has_lines: false }]
  expect_model([article], decisions)
  expect_model([article], decisions, defaults: [
    Default { target: :y, value: :rough },
    Default { target: :x, value: :hundred },
  ])
}
