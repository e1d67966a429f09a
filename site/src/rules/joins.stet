// Joins several of a call's values into one.
import ./calls { Field }
import ./fates { Fate, Reason }
import ./fidelity
import ./footnotes { cut_footnotes }
import ./patterns { Pattern }

pub fn join_values(
  fields: [Field],
  sources: [Text],
  target: Str,
  pattern: Pattern,
  needs_all: Bool,
) -> Fate {
  claim fidelity.is_joined(fields, sources, pattern, needs_all, result)

  is_template = pattern.has_template()
  var parts = List<Field>(), footnotes = "", misread: Reason? = none
  for i, source in sources {
    spec done = fidelity.parts_to_join(fields, sources[..i], pattern)

    invariant parts.size == done.size
    invariant every k, part in parts {
      part.name == done[k].name and part.value.bytes == fidelity.inside(done[k].value, pattern)
    }

    invariant every part in done { cut_footnotes(part.value) returns _ }
    invariant footnotes.bytes == done.flat_map(part => fidelity.outside(part.value, pattern))
    invariant (misread is none) == fidelity.are_read_in_place(done, pattern)

    // A template knows its parts by their places, so a missing one can't be skipped.
    field = fields.first_where(it => it.name == source) else {
      if is_template { parts.push(Field { name: source, value: "" }) }
      continue
    }

    if pattern.makes_option_of(parts.size, field.value) { misread = :equals_sign(source) }

    // A tag that's left open could be closed by a later part, and hide the bars between them.
    if is_template and not field.value.is_empty() and not calls.is_writable(field.value) {
      misread = :unwritable
    }

    (body, tail) = cut_footnotes(field.value)

    // A template would take a footnote for part of its figure, but it doesn't see a comment.
    moves = is_template and calls.is_filled_in(tail)
    written = if moves { body } else { field.value }

    // The template could take a table's last brace for one of its own.
    if is_template and written.ends_with(`{{!}}}`) { misread = :unwritable }
    parts.push(Field { name: source, value: written })
    if moves { footnotes.add(tail) }
  }

  // An empty part at either end may leave a space there, which a field can't hold.
  whole = pattern.before + parts.map(part => part.value).join(pattern.between) + pattern.after
  value: Text = if is_template { (whole + footnotes).trim() } else { whole }
  joined: List<Field> = [Field { name: target, value }]
  missing = sources.first_where(source => {
    not parts.any(part => part.name == source and not part.value.is_empty())
  })

  if needs_all and missing is some(source) { return :listed(:missing_part(source), joined) }
  if misread is some(reason) { return :listed(reason, joined) }
  :carried(joined)
}
