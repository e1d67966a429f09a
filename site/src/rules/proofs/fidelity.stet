// What a pairing makes of a value keeps that value's words.
part of fidelity

pub proof fn made_keeps_words(pairing: Pairing, field: Field, fields: [Field], fate: Fate) {
  require pairing.targets().is_empty()
    or every other in fields { other.name != field.name or other.value == field.value }
  claim if fate is :carried(writes) and pairing.covers(field.name) and fields.has(field) {
    if is_made_by(pairing, field.value, fields, fate) { keeps_words(pairing, field.value, writes) }
  }

  :carried(writes) = fate else return
  if not pairing.covers(field.name) or not fields.has(field) { return }
  if not is_made_by(pairing, field.value, fields, fate) { return }
  match pairing {
    :split(_, targets, pattern) => split_keeps_words(field.value, targets.size, pattern, writes)
    :join(sources, _, pattern, needs_all) =>
      join_keeps_words(field, fields, sources, pattern, needs_all, writes)
    else => {}
  }
}

proof fn split_keeps_words(value: Str, count: Int, pattern: Pattern, writes: List<Field>) {
  require is_split(value, count, pattern, :carried(writes))
  claim gist(writes.flat_map(write => write.value.bytes), pattern) == gist(value, pattern)

  (body, footnotes) = nesting.cut_footnotes(value)
  parts = pattern.parts_of(body) else return
  prove every n in 0..count {
    writes[..n].flat_map(write => write.value.bytes) == parts[..n].join("")
  }
}

proof fn join_keeps_words(
  field: Field,
  fields: [Field],
  sources: [Text],
  pattern: Pattern,
  needs_all: Bool,
  writes: List<Field>,
) {
  require is_joined(fields, sources, pattern, needs_all, :carried(writes))
  require sources.has(field.name), fields.has(field)
  require every other in fields { other.name != field.name or other.value == field.value }
  claim writes[0].value.bytes.contains(nesting.cut_footnotes(field.value).0)
  claim writes[0].value.bytes.contains(nesting.cut_footnotes(field.value).1)

  (body, footnotes) = nesting.cut_footnotes(field.value)
  parts = parts_to_join(fields, sources)
  at = parts.find(field) else return
  insides = parts.map(part => inside(part.value, pattern))
  contains_itself(footnotes)

  // The part's footnotes are either beside it or among those that follow the whole value.
  prove insides[at].contains(body)
  if moves_footnotes(field.value, pattern) {
    prove parts == parts[..at] + [field] + parts[at + 1..]
  }
}

proof fn contains_itself(text: [u8]) { claim text.contains(text) }

pub proof fn trimming_keeps_gist(text: [u8], pattern: Pattern) {
  claim gist(text.trim(), pattern) == gist(text, pattern)
}

pub proof fn separator_has_no_gist(raws: [Text], separator: [u8], pattern: Pattern) {
  require gist(separator, pattern).is_empty()
  claim gist(raws.join(separator), pattern) == gist(raws.join(""), pattern)

  if raws.size > 1 {
    separator_has_no_gist(raws[..raws.size - 1], separator, pattern)
  }
}

// One more part is added, and what starts it is moved to the part before.
pub proof fn adding_keeps_gist(earlier: [u8], done: [u8], raw: [u8], start: Int, pattern: Pattern) {
  require 0 <= start <= raw.size, gist(earlier, pattern) == gist(done, pattern)
  claim gist(earlier + raw[..start] + raw[start..].trim(), pattern) == gist(done + raw, pattern)

  trimming_keeps_gist(raw[start..], pattern)
}
