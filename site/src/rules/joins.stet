// Joins several of a call's values into one.
import ./calls { Field }
import ./fates { Fate, Reason }
import ./fidelity
import ./footnotes { cut_footnotes }
import ./patterns { Pattern }

part proofs/joins

// One part of a join. `inside` is what's written of its value in the pattern, and `outside` is
// what's written after the whole pattern.
data Place { field: Field, inside: Text, outside: Text }

// `fields` are all of the call's.
pub fn join_values(
  fields: [Field],
  sources: [Text],
  target: Str,
  pattern: Pattern,
  needs_all: Bool,
) -> Fate {
  claim fidelity.is_joined(fields, sources, pattern, needs_all, result)

  is_template = pattern.has_template()
  parts = parts_in_order(fields, sources, is_template)
  places = parts.map(part => place_of(part, is_template))
  proof places_are_the_parts(places, parts, pattern)
  joined: List<Field> = [Field { name: target, value: joined_text(places, pattern, is_template) }]
  if needs_all and first_missing(sources, places) is some(source) {
    return :listed(:missing_part(source), joined)
  }

  if last_misreading(places, pattern, is_template) is some(reason) {
    return :listed(reason, joined)
  }

  :carried(joined)
}

// A template knows its parts by their places, so there a missing one can't be skipped.
fn parts_in_order(fields: [Field], sources: [Text], is_template: Bool) -> List<Field> {
  claim result == fidelity.parts_to_join(fields, sources, is_template)

  var parts = List<Field>()
  for i, source in sources {
    invariant parts == fidelity.parts_to_join(fields, sources[..i], is_template)

    if fields.first_where(field => field.name == source) is some(field) {
      parts.push(field)
    } else if is_template {
      parts.push(Field { name: source, value: "" })
    }
  }

  parts
}

// A template would take a footnote for part of its figure, but it doesn't see a comment.
fn place_of(field: Field, is_template: Bool) -> Place {
  (body, footnotes) = cut_footnotes(field.value)
  if is_template and calls.is_filled_in(footnotes) {
    Place { field, inside: body, outside: footnotes }
  } else {
    Place { field, inside: field.value, outside: "" }
  }
}

fn joined_text(places: [Place], pattern: Pattern, is_template: Bool) -> Text {
  whole = pattern.before + places.map(place => place.inside).join(pattern.between) + pattern.after
  if not is_template { return whole }

  // An empty part at either end may leave a space there, which a field can't hold.
  (whole + places.map(place => place.outside).join("")).trim()
}

fn first_missing(sources: [Text], places: [Place]) -> Text? {
  sources.first_where(source => {
    not places.any(place => place.field.name == source and not place.inside.is_empty())
  })
}

// If several parts would be misread, the last of them gives the reason.
fn last_misreading(places: [Place], pattern: Pattern, is_template: Bool) -> Reason? {
  claim (result is none) == every index, place in places {
    not (is_template and place.would_break_template())
      and not pattern.makes_option_of(index, place.field.value)
  }

  for index, place in reverse places {
    if is_template and place.would_break_template() { return :unwritable }
    if pattern.makes_option_of(index, place.field.value) { return :equals_sign(place.field.name) }
  }

  none
}

// A tag that's left open could be closed by a later part, and hide the bars between them. And the
// template could take a table's last brace for one of its own.
fn Place.would_break_template(self) -> Bool {
  (not @field.value.is_empty() and not calls.is_writable(@field.value))
    or @inside.ends_with(`{{!}}}`)
}
