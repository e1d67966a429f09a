// How articles fill in a field, and how alike two fields look.
import text_search
import ../rules/calls { Call }
import ../rules/footnotes { cut_footnotes }
import ../rules/units { Style, Unit }
import ./names { Meaning }

pub table Shape | plural: Str {
  figure        | "figures"
  picture       | "picture files"
  template      | "templates"
  words         | "words or links"
}

// `values` have lost their footnotes, and `terms` are those that are words, in a form to compare.
// The shape, the unit and the style are those of most values.
pub data Profile {
  name: Text,
  meaning: Meaning,
  values: List<Text>,
  terms: Set<Text>,
  shape: Shape?,
  unit: Unit?,
  style: Style?,
}

fn shape_of(value: Str) -> Shape {
  if units.read_measure(value) is not none { return :figure }
  extension = (value.cut_last('.').1 else "").lower_ascii()
  if extension is "jpg" | "jpeg" | "png" | "svg" | "gif" | "webp" { return :picture }
  if value.starts_with(`{{`) { :template } else { :words }
}

pub fn commonest<T: Key + Copy + Owned>(items: [T]) -> T? {
  var counts = Map<T, Int>()
  for item in items { counts.get_or_insert(item, 0) += 1 }

  items.max_by(item => counts.get(item) else 0)
}

fn term(value: Str) -> Text { text_search.fold(value.replace("[[", "").replace("]]", "")) }

pub fn Profile.new(name: Str, values: [Text]) -> Profile {
  shapes = values.map(value => shape_of(value))
  measures = values.filter_map(value => units.read_measure(value))
  var terms = Set<Text>()
  for i, value in values {
    if shapes[i] != :figure { terms.add(term(value)) }
  }

  Profile {
    name,
    meaning: names.meaning_of(name),
    values,
    terms,
    shape: commonest(shapes),
    unit: commonest(measures.filter_map(measure => measure.unit)),
    style: commonest(measures.map(measure => measure.style)),
  }
}

// Profiles the listed fields, and after them any others that the calls fill in.
pub fn profile_fields(listed: [Text], examples: [Call]) -> List<Profile> {
  var values = Map.of(listed, name => (name, List<Text>()))
  for call in examples {
    for field in call.fields {
      values.get_or_insert(field.name, []).push(cut_footnotes(field.value).0)
    }
  }

  values.map((name, found) => Profile(name, found))
}

pub data Likeness { score: Int, is_same_name: Bool, reasons: List<Text> }

pub const least_score = 65

fn units_conflict(a: Profile, b: Profile) -> Bool {
  if a.meaning.other_unit != b.meaning.other_unit { return true }
  (a.meaning.unit else a.unit) is some(ours)
    and (b.meaning.unit else b.unit) is some(theirs)
    and ours.dimension != theirs.dimension
}

// Either the names or the values can make a match. Their shapes only tip the balance.
pub fn compare(a: Profile, b: Profile) -> Likeness {
  if units_conflict(a, b) {
    return Likeness { score: 0, is_same_name: false, reasons: [] }
  }

  var reasons = List<Text>()
  by_name = a.meaning.likeness(b.meaning)
  if by_name > 0 {
    reasons.push(if by_name == 100 { "The names mean the same" } else { "The names share a word" })
  }

  // One shared value is too often just "yes".
  shared = a.terms.count(it => b.terms.has(it))
  by_values = if shared < 2 { 0 } else { 40 + 50 * shared / min(a.terms.size, b.terms.size) }
  if by_values > 0 { reasons.push("{shared} values appear in both") }

  var score = max(by_name, by_values) + if a.name == b.name { 40 } else { 0 }
  if a.shape is some(shape) and b.shape is not none {
    score += if b.shape == shape { 15 } else { -15 }
    if b.shape == shape { reasons.push("Both hold {shape.plural}") }
  }

  // Where there's a field for each unit, the one that needs no converting is best.
  if a.meaning.unit is not none and a.meaning.unit == b.meaning.unit { score += 5 }
  Likeness { score, is_same_name: by_name == 100, reasons }
}

test "a profile goes by most of the values" {
  profile = Profile("depth", ["deep", "3 m", "5 ft", "6 ft"])
  expect (profile.shape, profile.unit, profile.style)
    == (some(:figure), some(:ft), some(:with_unit))
}

test "fields with different names match by their values, but an area never matches a length" {
  kinds = compare(Profile("sort", ["[[Glacial]]", "Rift"]), Profile("origin", ["glacial", "rift"]))
  expect kinds.score >= least_score and kinds.reasons[0] == "2 values appear in both"
  expect compare(Profile("size", ["5 acres"]), Profile("size_km", [])).score == 0
}
