table Padding | text: Str {
  tight       | ""
  space       | " \t"
  no_break    | "\u{a0} \u{2003}"
  marks       | "\u{200e}\u{feff} \u{200b}"
  comment     | ` <!-- {{convert|a=1, b}} --> `
}

table Name | text: Str {
  word     | "depth"
  spaced   | "max depth"
  accented | "île"
  number   | "1"
  comma    | "area, total"
}

table Sample | text: Str {
  blank      | ""
  list       | "Bled, Slovenia"
  lines      | "\n* Bled\n* Bohinj"
  template   | `{{convert|5|m|abbr=on}}`
}

data Listed { before: Padding, name: Name, after: Padding, sample: Sample }

fn Listed.label(self) -> Text { @before.text + @name.text + @after.text }

fn names_in(fields: [Listed]) -> List<Text> {
  var names = List<Text>()
  for field in fields {
    if not names.has(field.name.text) { names.push(field.name.text) }
  }

  names
}

test "a blank call gives just the names that it was written with" (
  lead: Padding,
  fields: List<Listed>,
) {
  lines = fields.map(field => "|{field.label()}={field.sample.text}\n")
  listing = lead.text + `{{Lake` + lead.text + "\n" + lines.join("") + `}}`
  expect Pasted { listing }.template() == Template { names: ["Lake"], fields: names_in(fields) }
}

test "a plain list gives just the names that it was written with" (drawn: List<Listed>) {
  // Here a comma is between two names.
  fields = drawn.filter(field => field.name != :comma)
  (bullet, between) = each(("", ","), ("", "\r\n"), ("*", "\n"), ("\u{a0}*", "\n"), ("|", "\n"))
  listing = fields.map(field => bullet + field.label()).join(between)
  expect Pasted { names: "Lake", listing }.template()
    == Template { names: ["Lake"], fields: names_in(fields) }
}
