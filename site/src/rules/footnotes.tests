// What counts as a footnote, and where a split, a join or a conversion puts it.
import ./calls { Field }
import ./fixtures { commas, coord, feet_to_meters, written }
import ./joins { Frame, join }
import ./pairings { Pairing }
import ./patterns { Pattern }
import ./splits { Word, expect_parts, split_in_two, split_into }

const in_meters = Pairing.convert("ft", "m", feet_to_meters)

// Tries a call wherever a footnote is treated differently from part of a fact.
fn expect_footnote(call: Str, is_footnote: Bool) {
  expect written(split_in_two("A,{call} B", commas))
    == if is_footnote { ["a=A{call}", "b=B"] } else { ["a=A", "b={call} B"] }
  whole = Field { name: "from", value: "\{\{coord|1|2}}{call}" }
  expect written(Pairing.split("from", ["a", "b"], coord).vetted_fate_of(whole, [], ["a", "b"], []))
    == if is_footnote { ["a=1", "b=2{call}"] } else { [] }
  expect written(join(["1{call}", "2"], coord))
    == if is_footnote { ["to=\{\{coord|1|2}}{call}"] } else { ["to=\{\{coord|1{call}|2}}"] }
  expect written(join(["A{call}", "B"], commas)) == ["to=A{call}, B"]
  expect (join([call, "2"], coord) is :listed(:missing_part("0"), _)) == is_footnote
  expect written(in_meters.fate_of("100{call}", [], []))
    == if is_footnote { ["m=30.5{call}"] } else { [] }
}

test "each footnote template is one under any spelling of its name, and no other template is" {
  name = each("sfn", "sfnp", "efn", "refn", "r", "rp", "cn", "citation needed")
  capital = name[..1].upper_ascii() + name[1..]
  rest = each("", "|A, B|p=1")
  for spelling in [
    "{name}", capital, " {name}\n", "{name.replace(" ", "_")}_", name.replace(" ", " \u{a0}"),
    "Template:{name}", ":template : {capital}", "<!-- a|b -->{name}\u{200e}",
  ] {
    expect_footnote(`{{` + spelling + rest + `}}`, true)
  }

  for spelling in [
    "{name}x", "x{name}", "{name}/doc", ":{name}", "User:{name}", "msg:{name}", "nowrap|{name}",
    name + `{{x}}`, "{name[..name.size - 1]}X",
  ] {
    expect_footnote(`{{` + spelling + rest + `}}`, false)
  }

  expect_footnote(`{{` + name.upper_ascii() + rest + `}}`, name == "r")
  expect_footnote("[[{name}{rest}]]", false)
}

test "a footnote template follows a converted figure" {
  expect written(in_meters.fate_of(`100{{sfn|A|1}}`, [], [])) == [`m=30.5{{sfn|A|1}}`]
  expect in_meters.fate_of(`100{{sfnx|A|1}}`, [], []) is :listed(:unconvertible(:not_a_measure), _)
}

expect cut_footnotes("9 ft <ref>a</ref><!-- b -->") == ("9 ft", " <ref>a</ref><!-- b -->")
expect cut_footnotes("9<ref>a</ref> ft") == ("9<ref>a</ref> ft", "")
expect cut_footnotes("voilà") == ("voilà", "")

test "a footnote template that's never closed, or is a parameter, isn't a footnote" {
  value = each(`9{{sfn|a`, `9{{{r}}}`, `9{{{r|a}}}`)
  expect cut_footnotes(value).1 == "" and leading_footnotes_end(value[1..]) == 0
}

type Footnote = full | reused | commented | short | explained
type Footnotes = List<Footnote> where it.size <= 3

// Each has its own label, so one that's lost, repeated or out of order shows.
fn cite(footnotes: [Footnote], label: Str) -> Text {
  texts = List.filled_by(footnotes.size, i => match footnotes[i] {
    :full => "<ref>Survey {label}{i}, pp. 1; 2 (a/b and c</ref>"
    :reused => "<REF name={label}{i} />"
    :commented => "<!-- check, please --><ref>\{\{cite|{label}{i}}}</ref>"
    :short => "\{\{sfn|{label}{i}|p=1, 2}}"
    :explained => "\{\{Efn|See {label}{i}; [[a|b]]<ref>c, d</ref>\{\{rp|4}}}}"
  })

  texts.join("")
}

// From here on, a value is split.

test "a footnote that directly follows a separator goes with the part before it" {
  expect written(split_in_two("[[Cumbria]],<ref>Survey</ref> England<ref name=b/>", commas))
    == ["a=[[Cumbria]]<ref>Survey</ref>", "b=England<ref name=b/>"]
}

test "a footnote template stays with its fact in a split" {
  expect written(split_in_two(`Bled,<ref>A</ref>{{rp|4}} Slovenia{{Efn|x, y}}`, commas))
    == [`a=Bled<ref>A</ref>{{rp|4}}`, `b=Slovenia{{Efn|x, y}}`]
  expect written(split_in_two(`Bled,{{flag|Slovenia}}`, commas))
    == ["a=Bled", `b={{flag|Slovenia}}`]
}

test "what follows a space, and a comment with no footnote, stay with the part after" {
  expect_parts("A, <ref>x</ref> B", commas, ["A", "<ref>x</ref> B"])
  expect_parts("A and <ref>x</ref>B", Pattern { between: " and " }, ["A", "<ref>x</ref>B"])
  expect_parts("A,<!-- x --> B", commas, ["A", "<!-- x --> B"])
  expect_parts("A ,<ref>x</ref> <ref>y</ref> B", commas, ["A<ref>x</ref>", "<ref>y</ref> B"])
}

test "a footnote that follows a separator doesn't fill in an empty part" {
  expect split_in_two(each(",<ref>x</ref> B", "A,<ref>x</ref>"), commas)
    is :listed(:wrong_parts(2), _)
  expect split_into(3, "A,<ref>x</ref>, C", commas) is :listed(:wrong_parts(3), _)
}

// A fact's footnotes may be written on either side of the punctuation that ends it.
data Cited { word: Word, early: Footnotes, late: Footnotes }

test "a split leaves each footnote with the fact that it was written for" (
  first: Cited,
  others: List<Cited>,
  gap: Bool,
) {
  between = each(",", ";", "<br>")
  facts = [first] + others
  var value = "", parts = List<Text>()
  for i, fact in facts {
    (early, late) = (cite(fact.early, "e{i}-"), cite(fact.late, "l{i}-"))
    is_last = i == facts.size - 1
    value.add(fact.word.beside(between) + early + (if is_last { "" } else { between }) + late)
    if gap and not is_last { value.add(" ") }
    parts.push(fact.word.beside(between) + early + late)
  }

  expect_parts(value, Pattern { between: "{between} " }, parts)
}

// From here on, values are joined.

test "a join puts footnotes after a template, and otherwise keeps them beside their parts" {
  expect written(join(["46.36<ref>A</ref>", "14.09<ref name=b/>"], coord))
    == [`to={{coord|46.36|14.09}}<ref>A</ref><ref name=b/>`]
  expect written(join(["Bled<ref>A</ref>", "Slovenia"], commas))
    == ["to=Bled<ref>A</ref>, Slovenia"]
}

test "a footnote template comes after a joined template" {
  expect written(join([`46.36{{sfn|A|1}}`, `14.09{{citation needed|date=May 2020}}`], coord))
    == [`to={{coord|46.36|14.09}}{{sfn|A|1}}{{citation needed|date=May 2020}}`]
}

test "a template that opens between the parts counts too" {
  small = Pattern { between: ` {{small|`, after: `}}` }
  expect written(join(["A<ref>x</ref>", "B<ref>y</ref>"], small))
    == [`to=A {{small|B}}<ref>x</ref><ref>y</ref>`]
}

test "a comment stays in a template, unless it's among the footnotes" {
  expect written(join(["1<!-- a -->", "2 <ref>x</ref><!-- b -->"], coord))
    == [`to={{coord|1<!-- a -->|2}} <ref>x</ref><!-- b -->`]
}

test "a part that's only a footnote is missing from a template that needs them all" {
  expect join(["<ref>x</ref>", "2"], coord) is :listed(:missing_part("0"), _)
  expect written(join(["<ref>x</ref>", "2"], coord, needs_all: false))
    == [`to={{coord||2}}<ref>x</ref>`]
}

test "a join keeps its parts' footnotes in order, and out of any template that it writes" (
  first: (Word, Footnotes),
  others: List<(Word, Footnotes)>,
  frame: Frame,
) {
  parts = [first] + others
  footnotes = List.filled_by(parts.size, i => cite(parts[i].1, "{i}-"))
  values = List.filled_by(parts.size, i => parts[i].0.text + footnotes[i])
  expected = if frame.is_template {
    frame.before
      + parts.map(part => part.0.text).join(frame.between)
      + frame.after
      + footnotes.join("")
  } else {
    frame.before + values.join(frame.between) + frame.after
  }

  pattern = Pattern { before: frame.before, between: frame.between, after: frame.after }
  expect written(join(values, pattern)) == ["to={expected}"]
}

// From here on, footnotes have names. drops.tests has those that a whole article reuses.

test ref_name_of {
  "<ref name=a=b group = c d" => RefName { name: "a=b", group: "c d" }
  `<ref name="a'b=c d"`       => RefName { name: "a'b=c d", group: "" }
  `<ref name="é`              => RefName { name: "é", group: "" }
  `<ref title="name=a"`       => none
  "<ref nickname=a"           => none
  "<ref name="                => none
}
