// Whether a pattern's template would take a part for one of its options.
import ./calls { Field }
import ./fixtures { commas, coord, written }
import ./joins { join }
import ./patterns { Pattern }
import ./splits { split_in_two }

test "a part with an equals sign isn't joined into a template, which would take it for a name" {
  list = Pattern { before: `{{ubl|`, between: "|", after: `}}` }
  expect join(["[https://a.example/?id=5 Map]", "Guide"], list) is :listed(:equals_sign("0"), _)
}

test "a template's named options aren't split off as if they were its parts" {
  expect split_in_two(each(`{{coord|qid=Q5|display=title}}`, `{{coord|2=14|1=46}}`), coord)
    is :listed(:wrong_parts(2), _)
}

table Content | text: Str {
  word        | "Bled"
  address     | "[https://a.example/?id=5 Map]"
  styled      | `<span style="a">Bled</span>`
  option      | "display=title"
  linked      | "[[E=mc2]]"
  nested      | `{{lang|sl|text=Bled}}`
  remark      | "Bled<!-- a=b -->"
  cited       | "Bled<ref name=a/> shore"
}

// `first` and `second` are the names by which the template knows the two parts.
table Host | before: Str        | between: Str  | after: Str | first: Str | second: Str {
  unnamed  | `{{t|`             | "|"           | `}}`       | "1"        | "2"
  named    | `{{t|a=`           | "|b="         | `}}`       | "a"        | "b"
  mixed    | `{{t|a=`           | "|"           | `}}`       | "a"        | "1"
  options  | `{{t|c={{u|d=1}}|` | `|{{u|d=1}}|` | `|e=1}}`   | "1"        | "3"
}

test "parts go into a template, and come out of one, just when it reads them as they are" (
  first: Content,
  second: Content,
  host: Host,
) {
  pattern = Pattern { before: host.before, between: host.between, after: host.after }
  whole = host.before + first.text + host.between + second.text + host.after
  seen = calls.filled_fields(whole)
  is_read = seen.has(Field { name: host.first, value: first.text })
    and seen.has(Field { name: host.second, value: second.text })

  expect written(join([first.text, second.text], pattern))
    == if is_read { ["to={whole}"] } else { [] }
  expect written(split_in_two(whole, pattern))
    == if is_read { ["a={first.text}", "b={second.text}"] } else { [] }
}

test "outside a template, an equals sign is like any other text" (first: Content, second: Content) {
  whole = "{first.text}, {second.text}"
  expect written(join([first.text, second.text], commas)) == ["to={whole}"]
  expect written(split_in_two(whole, commas)) == ["a={first.text}", "b={second.text}"]
}
