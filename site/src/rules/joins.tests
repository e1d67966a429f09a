// What a join writes, and when it's listed. Where footnotes go is in footnotes.tests.
import ./calls { Field }
import ./fates { Fate }
import ./fixtures { commas, coord, run, usual_plan, written }
import ./footnotes { cut_footnotes }
import ./pairings { Pairing }
import ./patterns { Pattern }
import ./problems

pub fn join(values: [Text], pattern: Pattern, needs_all: Bool = true) -> Fate {
  fields = List.filled_by(values.size, i => Field { name: "{i}", value: values[i] })
  Pairing.join(fields.map(field => field.name), "to", pattern, needs_all)
    .fate_of(values[0], fields, [])
}

test "a join follows its own order, and only skips an empty part if it may" {
  fields = [Field { name: "b", value: "2" }, Field { name: "a", value: "1" }]
  strict = Pairing.join(["a", "b"], "to", coord, true)
  expect written(strict.fate_of("2", fields, [])) == [`to={{coord|1|2}}`]
  expect strict.fate_of("2", fields[..1], []) is :listed(:missing_part("a"), _)
  expect written(Pairing.join(["a", "b"], "to", commas, false).fate_of("2", fields[..1], []))
    == ["to=2"]
}

test "a part that's missing from a join into a template leaves its place empty" {
  pairing = Pairing.join(["d", "m", "s", "ns"], "to", coord, false)
  (d, m, ns) = (
    Field { name: "d", value: "54" },
    Field { name: "m", value: "3" },
    Field { name: "ns", value: "N" },
  )
  expect written(pairing.fate_of("3", [d, m, ns], [])) == [`to={{coord|54|3||N}}`]
  expect written(pairing.fate_of("3", [m], [])) == [`to={{coord||3||}}`]
}

test "a table isn't joined into a template, which could take its last brace for one of its own" {
  grid = `{{{!}} a {{!}}}` + each("", "<ref>x</ref>")
  expect join(["A", grid], coord) is :listed(:unwritable, _)
  expect written(join(["A", grid], commas)) == ["to=A, {grid}"]
}

test "a missing part is the reason for listing a join, and otherwise the last misread part is" {
  grid = `{{{!}} a {{!}}} `
  (fields, count, reason) = each(
    ("type=a=b|map={grid}", 2, "It would have a stray bar, bracket or tag, which breaks the call."),
    ("type={grid}|map=a=b", 2, "An equals sign in map would hide it in the joined template."),
    ("type=a=b", 1, "It can't be joined without map."),
  )
  list = Pattern { ..coord, before: `{{ubl|` }
  plan = usual_plan(changes: [:join(["type", "map"], "map", list, true)])
  article = run("\{\{Old|{fields}}}", plan)
  expect article.outcome.text == `{{New}}`
  expect article.repairs().filter_map(item => problems.problem(item))
    == List<Text>.filled(count, reason)
}

test "a part that can't be written is listed for that, even if it has an equals sign too" {
  expect join(["A", `a={{{!}} b {{!}}}`], coord) is :listed(:unwritable, _)
}

// `seen` is what a template should find in the part's place. No tag may reach from one to the next.
table Filling | value: Str?     | seen: Str    | is_broken: Bool {
  missing     | none            | ""           | false
  word        | "w"             | "w"          | false
  cited       | "c<ref>x</ref>" | "c"          | false
  footnote    | "<ref name=y/>" | ""           | false
  equals      | "a=b"           | "a=b"        | false
  opens       | "o<nowiki>"     | ""           | true
  closes      | "z</nowiki>"    | "z</nowiki>" | false
}

type Fillings = List<Filling> where 2 <= it.size <= 5

fn join_fillings(fillings: [Filling], pattern: Pattern, needs_all: Bool) -> Fate {
  sources = List.filled_by(fillings.size, i => "{i}")
  fields = List
    .filled_by(fillings.size, i => i)
    .filter_map(i => Field { name: "{i}", value: try fillings[i].value })
  Pairing.join(sources, "to", pattern, needs_all).fate_of(fields.first()?.value else "", fields, [])
}

test "a template finds each joined part in its own place, whichever others are missing" (
  fillings: Fillings,
  is_first_named: Bool,
  needs_all: Bool,
) {
  pattern = Pattern { ..coord, before: if is_first_named { `{{t|0=` } else { `{{t|` } }
  fate = join_fillings(fillings, pattern, needs_all)
  first = if is_first_named { 0 } else { 1 }
  is_sound = not fillings.any(it => it.is_broken) and not fillings[1 - first..].has(:equals)
  is_whole = fillings.all(it => not it.seen.is_empty())
  expect (fate is :carried(_)) == (is_sound and (is_whole or not needs_all))

  // What's listed is offered for placing by hand, so it has to be right too.
  if not is_sound { return }
  call = cut_footnotes(fate.headed()[0].value).0
  expect calls.all_fields(call)
    == List.filled_by(fillings.size, i => Field { name: "{first + i}", value: fillings[i].seen })
}

pub table Frame | before: Str         | between: Str | after: Str       | is_template: Bool {
  coord         | `{{coord|`          | "|"          | `}}`             | true
  with_options  | `near {{coord|`     | "|N|"        | `|E}} (roughly)` | true
  nested        | `<b>{{a|{{b}}|{{c|` | "|"          | `}}}}</b>`       | true
  one_each      | `{{a|`              | `}} to {{a|` | `}}`             | true
  list          | ""                  | ", "         | ""               | false
  parentheses   | "("                 | "; "         | ")"              | false
  beside        | `{{flag|SI}} `      | `{{dot}}`    | ` {{efn|a}}`     | false
  grid          | `{{{!}} `           | ` {{!}} `    | ` {{!}}}`        | false
  commented     | `<!-- {{ -->`       | "<br>"       | `<!-- }} -->`    | false
}

test "a join only skips a missing part if it writes no template" (frame: Frame, filled: [Bool; 3]) {
  pattern = Pattern { before: frame.before, between: frame.between, after: frame.after }
  fillings = filled.map(it => if it { Filling.word } else { Filling.missing })
  parts = fillings.filter(it => frame.is_template or it == :word).map(it => it.seen)
  expect written(join_fillings(fillings, pattern, false))
    == ["to={frame.before}{parts.join(frame.between)}{frame.after}"]
}

test "a missing part at either end leaves no space there, which a call couldn't hold" {
  (flag, small) =
    (Pattern { before: `{{flag|`, between: `}} ` }, Pattern { between: ` {{small|`, after: `}}` })
  expect written(join_fillings([:word, :missing], flag, false)) == [`to={{flag|w}}`]
  expect written(join_fillings([:missing, :word], small, false)) == [`to={{small|w}}`]
}
