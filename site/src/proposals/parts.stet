// Finds the fields of one template that make up a single field of the other. Seen from one side
// that's a split, and from the other a join.
import ../rules/patterns { Pattern }
import ../rules/separators
import ../rules/splits
import ./profiles { Profile }

const punctuation: List<Text> = [", ", "; ", " × ", "×", " x ", " / "]

// What the parts of a well-known whole are called.
table usual_parts(whole: Str, count: Int) -> Str {
  "coordinate"          | 2 => "latitude longitude"
  "dimension" or "size" | 2 => "length width"
  "location"            | 2 => "region country"
  "location"            | 3 => "town region country"
  _                     | _ => ""
}

pub data Parts { fields: List<Text>, pattern: Pattern, reasons: List<Text> }

fn likely_patterns(whole: Profile) -> List<Pattern> {
  if whole.shape != :template {
    // Any spelling of a line break splits these values, but a join should write the usual one.
    used = whole.values.flat_map(value => separators.line_breaks.filter(it => value.contains(it)))
    line_break = profiles.commonest(used) else "<br>"
    return (punctuation + [line_break]).map(between => Pattern { between })
  }

  opening = profiles.commonest(whole.values.map(value => "{value.cut('|').0}|")) else ""
  [Pattern { before: opening, between: "|", after: `}}` }]
}

// Cuts the values that fit the pattern into columns, if at least half of them do.
fn columns_of(whole: Profile, pattern: Pattern) -> List<Profile>? {
  rows =
    whole.values.filter_map(value => splits.parts_of(value, pattern)).filter(row => row.size > 1)
  count = try profiles.commonest(rows.map(row => row.size))
  fitting = rows.filter(row => row.size == count)
  if fitting.size * 2 < whole.values.size { return none }

  names = usual_parts(whole.meaning.words.join(" "), count).words().list()
  List.filled_by(count, i => Profile(names.get(i) else "", fitting.map(row => row[i])))
}

fn match_columns(columns: [Profile], candidates: [Profile]) -> List<Text>? {
  // In "6 × 5 mi" the parts share a unit, which a split would take from the first.
  if columns.any(column => column.unit != columns[0].unit) { return none }

  var fields = List<Text>()
  for column in columns {
    free = candidates.filter(it => not fields.has(it.name))
    best = try free.max_by(candidate => profiles.compare(column, candidate).score)
    if profiles.compare(column, best).score < profiles.least_score { return none }
    fields.push(best.name)
  }

  fields
}

pub fn find(whole: Profile, candidates: [Profile]) -> Parts? {
  if whole.shape is some(:figure | :picture) { return none }

  // A split or a join would lose or ignore a unit that's in a field's name.
  if whole.meaning.has_unit() { return none }
  unitless = candidates.filter(it => not it.meaning.has_unit())
  for pattern in likely_patterns(whole) {
    columns = columns_of(whole, pattern) else continue
    fields = match_columns(columns, unitless) else continue
    share = "{columns[0].values.size} of {whole.values.size}"
    reasons: List<Text> = [
      "{share} values of {whole.name} have {columns.size} parts",
      "The parts look like {fields.join(" and ")}",
    ]
    return Parts { fields, pattern, reasons }
  }

  none
}
