// The steps from the grammar in markup.stet to the fields that are read and the calls that are
// written.
part of calls

proof fn spelled_fields_are_read(part: [u8], found: Field) {
  require is_read_from(found, part)
  claim every field: Field {
    if markup.spells(part, field.name, field.value) {
      found == field and not field.value.is_empty()
    }
  }

  equals = part.find('=') else return
  if markup.is_plain(part[..equals], '=') { markup.plain_is_cut(part, equals, '=') }
}

proof fn call_has_field(
  text: [u8],
  start: Int,
  call: Call,
  head: [u8],
  parts: [[u8]],
  field: Field,
) {
  require markup.is_well_formed_call(head, parts),
    appears_at(text, markup.call_text(head, parts), start)
  require is_read_at(text, start, call)
  require any part in parts { markup.spells(part, field.name, field.value) }
  claim call.source.bytes == markup.call_text(head, parts) and call.fields.has(field)

  source = markup.call_text(head, parts)
  markup.call_is_read(head, parts)
  markup.group_ends(text, start, start + source.size)
}

proof fn plain_name_is_read(text: [u8], start: Int, stop: Int, end: Int) {
  require has_plain_name(text, start, stop, end)
  claim name_in(text[start..end]) == text[start + 2..stop].trim()

  inside = text[start + 2..end - 2]
  markup.plain_is_cut(inside, stop - start - 2, '|')
}

// A call that's laid out in lines has a gap between them, and spaces around its equals signs.
spec fn gaps_for(field: Field, gap: [u8], width: Int) -> ([u8], [u8], [u8], [u8]) {
  if gap.is_empty() { return ([], [], [], []) }
  (" ", repeated_byte(' ', width - field.name.bytes.char_count()) + " ", " ", gap)
}

spec fn laid_out_parts(fields: [Field], gap: [u8], width: Int) -> [[u8]] {
  fields.map(field => markup.spaced_part(field.name, field.value, gaps_for(field, gap, width)))
}

spec fn laid_out(name: [u8], fields: [Field], notes: [Text], gap: [u8], width: Int) -> [u8] {
  markup.call_text(name + gap + markup.as_comments(notes, gap), laid_out_parts(fields, gap, width))
}

proof fn layout_is_read(name: [u8], fields: [Field], notes: [Text], gap: [u8], width: Int) {
  require markup.is_spaces(gap)
  claim if are_well_formed(name, fields, notes) {
    is_call_of(laid_out(name, fields, notes, gap, width), name, fields)
  }

  if not are_well_formed(name, fields, notes) { return }
  (head, parts) = (name + gap + markup.as_comments(notes, gap), laid_out_parts(fields, gap, width))
  markup.head_is_read(name, notes, gap)
  prove every i, field in fields {
    markup.is_well_formed(parts[i], '|') and markup.spells(parts[i], field.name, field.value)
  } by {
    markup.spaced_part_is_read(field.name, field.value, gaps_for(field, gap, width))
  }

  markup.call_is_read(head, parts)
}

proof fn call_is_whole(source: [u8], after: [u8]) {
  claim if markup.is_group(source) { scanning.group_end(source + after, 0) == source.size }

  if markup.is_group(source) { markup.group_ends(source + after, 0, source.size) }
}

// The call in which `is_writable` tries a value.
proof fn trial_is_read(field: Field, source: [u8]) {
  require field.name == "v", source == `{{t|v=` + field.value.bytes + "\n" + `}}`
  claim if markup.is_well_formed_value(field.value) { is_call_of(source, "t", [field]) }

  if not markup.is_well_formed_value(field.value) { return }
  part = markup.spaced_part("v", field.value, ([], [], [], "\n"))
  markup.spaced_part_is_read("v", field.value, ([], [], [], "\n"))
  markup.head_is_read("t", [], [])
  prove "t" + [] + markup.as_comments([], []) == "t"
  markup.call_is_read("t", [part])
}

proof fn lines_are_laid_out(lines: [Text], fields: [Field], notes: [Text], gap: [u8], width: Int) {
  require lines.size == notes.size + fields.size
  require every i, note in notes { lines[i].bytes == "<!-- " + note.bytes + " -->" + gap }
  require every i, part in laid_out_parts(fields, gap, width) {
    lines[notes.size + i].bytes == "|" + part
  }

  claim lines.join("")
    == markup.as_comments(notes, gap)
      + laid_out_parts(fields, gap, width).flat_map(part => "|" + part)

  parts = laid_out_parts(fields, gap, width)
  prove every n in 0..=notes.size { lines[..n].join("") == markup.as_comments(notes[..n], gap) }
  prove every n in 0..=parts.size {
    lines[..notes.size + n].join("")
      == markup.as_comments(notes, gap) + parts[..n].flat_map(part => "|" + part)
  }
}
