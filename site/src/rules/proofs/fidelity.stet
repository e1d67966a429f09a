part of fidelity

pub proof fn made_keeps_words(pairing: Pairing, field: Field, fields: [Field], fate: Fate) {
  require pairing.targets().is_empty()
    or every other in fields { other.name != field.name or other.value == field.value }
  claim if fate is :carried(writes) and pairing.covers(field.name) and fields.has(field) {
    if is_made_by(pairing, field.value, fields, fate) { keeps_words(pairing, field.value, writes) }
  }

  :carried(writes) = fate else return
  if not pairing.covers(field.name) or not fields.has(field) { return }
  if not is_made_by(pairing, field.value, fields, fate) { return }
  match pairing {
    :split(_, targets, pattern) => split_keeps_words(field.value, targets.size, pattern, writes)
    :join(sources, _, pattern, needs_all) =>
      join_keeps_words(field, fields, sources, pattern, needs_all, writes)
    else => {}
  }
}

proof fn split_keeps_words(value: Str, count: Int, pattern: Pattern, writes: List<Field>) {
  require is_split(value, count, pattern, :carried(writes))
  claim gist(writes.flat_map(write => write.value.bytes), pattern) == gist(value, pattern)

  (body, footnotes) = nesting.cut_footnotes(value)
  parts = pattern.parts_of(body) else return
  prove every n in 0..count {
    writes[..n].flat_map(write => write.value.bytes) == parts[..n].join("")
  }

  prove parts.join("") == parts[..count - 1].join("") + parts[count - 1]
  prove writes.flat_map(write => write.value.bytes)
    == writes[..count - 1].flat_map(write => write.value.bytes) + writes[count - 1].value.bytes
  prove writes.flat_map(write => write.value.bytes) == parts.join("") + footnotes
  prove gist(value, pattern) == gist(body, pattern) + gist(footnotes, pattern)
}

proof fn join_keeps_words(
  field: Field,
  fields: [Field],
  sources: [Text],
  pattern: Pattern,
  needs_all: Bool,
  writes: List<Field>,
) {
  require is_joined(fields, sources, pattern, needs_all, :carried(writes))
  require sources.has(field.name), fields.has(field)
  require every other in fields { other.name != field.name or other.value == field.value }
  claim writes[0].value.bytes.contains(nesting.cut_footnotes(field.value).0)
  claim writes[0].value.bytes.contains(nesting.cut_footnotes(field.value).1)

  (body, footnotes) = nesting.cut_footnotes(field.value)
  parts = parts_to_join(fields, sources)
  prove fields.first_where(other => other.name == field.name) == field
  prove parts.has(field)
  at = parts.find(field) else return
  insides = parts.map(part => inside(part.value, pattern))
  inner = insides.join(pattern.between)
  outer = parts.flat_map(part => outside(part.value, pattern))
  prove body.bytes + footnotes.bytes == field.value.bytes
  contains_itself(body)
  contains_itself(footnotes)
  still_contains([], body, footnotes, body)
  still_contains(body, footnotes, [], footnotes)
  prove insides[at].contains(body)
  joined_contains(insides, pattern.between, at, body)
  still_contains(pattern.before, inner, pattern.after.bytes + outer, body)
  if moves_footnotes(field.value, pattern) {
    (earlier, later) = (
      parts[..at].flat_map(part => outside(part.value, pattern)),
      parts[at + 1..].flat_map(part => outside(part.value, pattern)),
    )
    prove parts == parts[..at] + [field] + parts[at + 1..]
    prove outer == earlier + footnotes + later
    still_contains(
      pattern.before.bytes + inner + pattern.after.bytes + earlier,
      footnotes,
      later,
      footnotes,
    )
  } else {
    joined_contains(insides, pattern.between, at, footnotes)
    still_contains(pattern.before, inner, pattern.after.bytes + outer, footnotes)
  }
}

proof fn contains_itself(text: [u8]) {
  claim text.contains(text)

  prove appears_at(text, text, 0)
}

proof fn still_contains(before: [u8], text: [u8], after: [u8], part: [u8]) {
  require text.contains(part)
  claim (before + text + after).contains(part)

  at = text.find_bytes(part) else return
  prove appears_at(before + text + after, part, before.size + at)
}

proof fn joined_contains(texts: [[u8]], between: [u8], at: Int, part: [u8]) {
  require 0 <= at < texts.size, texts[at].contains(part)
  claim texts.join(between).contains(part)

  last = texts.size - 1
  if last == 0 { return }
  if at == last {
    still_contains(texts[..last].join(between) + between, texts[last], [], part)
  } else {
    joined_contains(texts[..last], between, at, part)
    still_contains([], texts[..last].join(between), between + texts[last], part)
  }
}

pub proof fn trimming_keeps_gist(text: [u8], pattern: Pattern) {
  claim gist(text.trim(), pattern) == gist(text, pattern)
}

pub proof fn separator_has_no_gist(raws: [Text], separator: [u8], pattern: Pattern) {
  require gist(separator, pattern).is_empty()
  claim gist(raws.join(separator), pattern) == gist(raws.join(""), pattern)

  if raws.size > 1 {
    separator_has_no_gist(raws[..raws.size - 1], separator, pattern)
  }
}

// One more part is added, and what starts it is moved to the part before.
pub proof fn adding_keeps_gist(earlier: [u8], done: [u8], raw: [u8], start: Int, pattern: Pattern) {
  require 0 <= start <= raw.size, gist(earlier, pattern) == gist(done, pattern)
  claim gist(earlier + raw[..start] + raw[start..].trim(), pattern) == gist(done + raw, pattern)

  trimming_keeps_gist(raw[start..], pattern)
  prove gist(raw, pattern) == gist(raw[..start], pattern) + gist(raw[start..], pattern)
}
