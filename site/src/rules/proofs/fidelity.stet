// What a pairing makes of a value keeps that value's words.
part of fidelity

pub proof fn made_keeps_words(pairing: Pairing, field: Field, fields: [Field], fate: Fate) {
  claim if fate is :carried(writes)
      and pairing.covers(field.name)
      and fields.has(field)
      and (pairing.targets().is_empty() or not field.is_repeated_in(fields)) {
    if cut_footnotes(field.value) returns _ and is_made_by(pairing, field.value, fields, fate) {
      keeps_words(pairing, field.value, writes)
    }
  }

  :carried(writes) = fate else return
  if not pairing.covers(field.name) or not fields.has(field) { return }
  if not pairing.targets().is_empty() and field.is_repeated_in(fields) { return }
  if not (cut_footnotes(field.value) returns _) { return }
  if not is_made_by(pairing, field.value, fields, fate) { return }
  match pairing {
    :split(_, targets, pattern) => split_keeps_words(field.value, targets.size, pattern, writes)
    :join(sources, _, pattern, needs_all) =>
      join_keeps_words(field, fields, sources, pattern, needs_all, writes)
    else => {}
  }
}

proof fn split_keeps_words(value: Str, count: Int, pattern: Pattern, writes: List<Field>) {
  require is_split(value, count, pattern, :carried(writes))
  claim gist(writes.flat_map(write => write.value.bytes), pattern) == gist(value, pattern)

  (body, footnotes) = cut_footnotes(value)
  parts = splits.parts_of(body, pattern) else return
  prove every n in 0..count {
    writes[..n].flat_map(write => write.value.bytes) == parts[..n].join("")
  }
}

proof fn join_keeps_words(
  field: Field,
  fields: [Field],
  sources: [Text],
  pattern: Pattern,
  needs_all: Bool,
  writes: List<Field>,
) {
  require is_joined(fields, sources, pattern, needs_all, :carried(writes))
  require sources.has(field.name), fields.has(field)
  require every other in fields { other.name != field.name or other.value == field.value }
  claim writes[0].value.bytes.contains(cut_footnotes(field.value).0.trim())
  claim writes[0].value.bytes.contains(cut_footnotes(field.value).1.trim())

  (body, footnotes) = cut_footnotes(field.value)
  parts = parts_to_join(fields, sources, writes_template(pattern))
  at = parts.find(field) else return
  insides = parts.map(part => inside(part.value, pattern))
  contains_itself(footnotes)

  // The part's footnotes are either beside it or among those that follow the whole value.
  prove insides[at].contains(body)
  if moves_footnotes(field.value, pattern) {
    prove parts == parts[..at] + [field] + parts[at + 1..]
  }

  outer = parts.flat_map(part => outside(part.value, pattern))
  whole = pattern.before.bytes + insides.join(pattern.between) + pattern.after.bytes + outer

  // Trimming the joined value takes nothing from inside the part or its footnotes.
  trimming_keeps_inside(whole, body)
  trimming_keeps_inside(whole, footnotes)
}

spec fn leading_spaces(text: [u8]) -> Int {
  claim appears_at(text, text.trim(), result)
  claim every at, c in text { c.is_space() or result <= at < result + text.trim().size }

  text.find_where(c => not c.is_space()) else text.size
}

// A trimmed part starts and ends with something that trimming the whole text won't take.
proof fn trimming_keeps_inside(text: [u8], part: [u8]) {
  require text.contains(part)
  claim text.contains(part.trim()) and text.trim().contains(part.trim())

  core = part.trim()
  if core.is_empty() {
    prove appears_at(text, core, 0) and appears_at(text.trim(), core, 0)
    return
  }

  start = text.find_bytes(part) else return
  at = start + leading_spaces(part)
  prove appears_at(text, core, at)
  prove text[at] == core[0] and text[at + core.size - 1] == core[core.size - 1]
  prove appears_at(text.trim(), core, at - leading_spaces(text))
}

proof fn contains_itself(text: [u8]) { claim text.contains(text) }

pub proof fn trimming_keeps_gist(text: [u8], pattern: Pattern) {
  claim gist(text.trim(), pattern) == gist(text, pattern)
}

proof fn separator_has_no_gist(raws: [Text], separator: [u8], pattern: Pattern) {
  require gist(separator, pattern).is_empty()
  claim gist(raws.join(separator), pattern) == gist(raws.join(""), pattern)

  if raws.size > 1 {
    separator_has_no_gist(raws[..raws.size - 1], separator, pattern)
  }
}

proof fn line_breaks_have_no_gist(text: [u8], pattern: Pattern) {
  decreases text.size
  claim if separators.is_line_break(pattern.between.trim()) {
    gist(separators.without_line_breaks(text), pattern) == gist(text, pattern)
  }

  if not text.is_empty() { line_breaks_have_no_gist(text[..text.size - 1], pattern) }
}

// `raws` are what `separators.split` makes of a text, at the pattern's separator.
pub proof fn cutting_keeps_gist(text: [u8], raws: [Text], separator: [u8], pattern: Pattern) {
  require separator == pattern.between.bytes or separator == pattern.between.bytes.trim()
  require if separators.is_line_break(separator) {
    separators.is_line_break(pattern.between.trim())
      and separators.without_line_breaks(raws.join("")) == separators.without_line_breaks(text)
  } else {
    raws.join(separator) == text
  }

  claim gist(raws.join(""), pattern) == gist(text, pattern)
  claim gist(pattern.before, pattern).is_empty() and gist(pattern.after, pattern).is_empty()

  separator_has_no_gist(raws, separator, pattern)
  line_breaks_have_no_gist(raws.join(""), pattern)
  line_breaks_have_no_gist(text, pattern)
}

// One more part is added, and what starts it is moved to the part before.
pub proof fn adding_keeps_gist(earlier: [u8], done: [u8], raw: [u8], start: Int, pattern: Pattern) {
  require 0 <= start <= raw.size, gist(earlier, pattern) == gist(done, pattern)
  claim gist(earlier + raw[..start] + raw[start..].trim(), pattern) == gist(done + raw, pattern)

  trimming_keeps_gist(raw[start..], pattern)
}
