part of calls

proof fn spelled_fields_are_read(part: [u8], found: Field) {
  require is_read_from(found, part)
  claim every field: Field {
    if markup.spells(part, field.name, field.value) {
      found == field and not field.value.is_empty()
    }
  }

  equals = part.find('=') else return
  if markup.is_plain(part[..equals], '=') { markup.plain_is_cut(part, equals, '=') }
}

proof fn call_has_field(
  text: [u8],
  start: Int,
  call: Call,
  head: [u8],
  parts: [[u8]],
  field: Field,
) {
  require markup.is_well_formed_call(head, parts),
    appears_at(text, markup.call_text(head, parts), start)
  require is_read_at(text, start, call)
  require any part in parts { markup.spells(part, field.name, field.value) }
  claim call.source.bytes == markup.call_text(head, parts) and call.fields.has(field)

  source = markup.call_text(head, parts)
  markup.call_is_read(head, parts)
  prove text[start..start + source.size] == source
  markup.group_ends(text, start, start + source.size)
  prove call.source.bytes == source
  at = parts.find_where(part => markup.spells(part, field.name, field.value)) else return
  prove scanning.call_parts(source)[at + 1] == parts[at]
}

proof fn plain_name_is_read(text: [u8], start: Int, stop: Int, end: Int) {
  require has_plain_name(text, start, stop, end)
  claim name_in(text[start..end]) == text[start + 2..stop].trim()

  inside = text[start + 2..end - 2]
  prove text[start..end][2..end - start - 2] == inside
  prove inside[..stop - start - 2] == text[start + 2..stop]
  markup.plain_is_cut(inside, stop - start - 2, '|')
  prove scanning.call_parts(text[start..end])[0] == text[start + 2..stop]
}
