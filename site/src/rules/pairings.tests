const commas = Pattern { between: ", " }
const coord = Pattern { before: `{{coord|`, between: "|", after: `}}` }

fn written(fate: Fate) -> List<Text> {
  :carried(writes) = fate else return []
  writes.map(write => "{write.name}={write.value}")
}

fn split(value: Str, pattern: Pattern) -> Fate {
  Pairing.split("from", ["a", "b"], pattern).fate_of(value, [])
}

expect written(split("[[Salem, Oregon]],US<ref>x, y</ref>", commas))
  == ["a=[[Salem, Oregon]]", "b=US<ref>x, y</ref>"]

expect written(split(`{{coord|1.5|-2}}`, coord)) == ["a=1.5", "b=-2"]

expect written(split("Finland and Iceland", Pattern { between: " and " }))
  == ["a=Finland", "b=Iceland"]

test "a value with the wrong number of parts is listed whole" {
  expect split(each("Oregon", "a, b, c", "a, "), commas) is :listed(:wrong_parts(2), _)
  expect split(each(`{{coord|1|N|2|W}}`, "1|2"), coord) is :listed(:wrong_parts(2), _)
}

test "a join follows its own order, and only skips an empty part if it may" {
  fields = [Field { name: "b", value: "2" }, Field { name: "a", value: "1" }]
  strict = Pairing.join(["a", "b"], "to", coord, true)
  expect written(strict.fate_of("2", fields)) == [`to={{coord|1|2}}`]
  expect strict.fate_of("2", fields[..1]) is :listed(:missing_part("a"), _)
  expect written(Pairing.join(["a", "b"], "to", commas, false).fate_of("2", fields[..1]))
    == ["to=2"]
}

test "a converted value keeps its footnotes, and one that can't be converted is listed" {
  pairing = Pairing.convert("ft", "m", Conversion { from: :ft, to: :m, style: :number })
  expect written(pairing.fate_of("100<ref>Survey</ref>", [])) == ["m=30.5<ref>Survey</ref>"]
  expect pairing.fate_of("deep", []) is :listed(:unconvertible(:not_a_measure), _)
}

test "a value whose only separator is inside something is listed whole" {
  value = each(
    "Lake District (Cumbria, England)",
    "1,200 km north of Perth",
    "''Bled, Slovenia''",
    "<small>Bled, Slovenia</small>",
    "[https://maps.example/?q=46,14 Bled]",
  )
  expect split(value, commas) == :listed(:wrong_parts(2), headed_for(["a", "b"], value))
}

test "the separators that remain decide the parts" {
  expect written(split("Lakes (north, west), England", commas))
    == ["a=Lakes (north, west)", "b=England"]
  expect written(split("1,200 km north of Perth, Australia", commas))
    == ["a=1,200 km north of Perth", "b=Australia"]
}

test "a lone apostrophe or an opener that's never closed hides nothing" {
  expect written(split("Hawai'i, Côte d'Ivoire", commas)) == ["a=Hawai'i", "b=Côte d'Ivoire"]
  expect written(split("Bled (north, Slovenia", commas)) == ["a=Bled (north", "b=Slovenia"]
}

test "a separator may itself be a parenthesis or a tag" {
  (brackets, breaks) = (Pattern { between: " (", after: ")" }, Pattern { between: "<br>" })
  expect written(split("Bled (Slovenia)", brackets)) == ["a=Bled", "b=Slovenia"]
  expect written(split("Bled<br>Slovenia", breaks)) == ["a=Bled", "b=Slovenia"]
  expect split("<small>Bled<br>Slovenia</small>", breaks) is :listed(:wrong_parts(2), _)
}
