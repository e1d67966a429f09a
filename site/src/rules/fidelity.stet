// What each kind of pairing has to make of a value. Only claims use this, so it's never run.
import ./calls { Field }
import ./fates { Fate }
import ./footnotes { RefName, cut_footnotes, is_needed }
import ./pairings { Pairing }
import ./patterns { Pattern }
import ./separators
import ./splits
import ./units { Conversion }

part proofs/fidelity

spec fn is_listed_whole(value: Str, fate: Fate) -> Bool {
  fate is :listed(_, headed) and every field in headed { field.value == value }
}

// The figure is converted, and its footnotes follow it unchanged.
pub spec fn is_converted(value: Str, conversion: Conversion, fate: Fate) -> Bool {
  (body, footnotes) = cut_footnotes(value)
  if conversion.apply(body) returns figure {
    fate is :carried([write]) and write.value == figure + footnotes
  } else {
    is_listed_whole(value, fate)
  }
}

// Each field gets its own part, and the last gets the footnotes too.
pub spec fn is_split(value: Str, count: Int, pattern: Pattern, fate: Fate) -> Bool {
  (body, footnotes) = cut_footnotes(value)
  if splits.parts_of(body, pattern) is some(parts) and parts.size == count and count > 0 {
    fate is :carried(writes)
      and writes.size == count
      and (every i in 0..count - 1 { writes[i].value == parts[i] })
      and writes[count - 1].value == parts[count - 1] + footnotes
  } else {
    is_listed_whole(value, fate)
  }
}

spec fn writes_template(pattern: Pattern) -> Bool {
  patterns.leaves_template_open(pattern.before) or patterns.leaves_template_open(pattern.between)
}

spec fn moves_footnotes(part: Str, pattern: Pattern) -> Bool {
  writes_template(pattern) and calls.is_filled_in(cut_footnotes(part).1)
}

// What a join writes of a part inside its pattern.
pub spec fn inside(part: Str, pattern: Pattern) -> [u8] {
  if moves_footnotes(part, pattern) { cut_footnotes(part).0.bytes } else { part.bytes }
}

// What it writes of that part after the whole pattern.
pub spec fn outside(part: Str, pattern: Pattern) -> [u8] {
  if moves_footnotes(part, pattern) { cut_footnotes(part).1.bytes } else { [] }
}

// In a template, each source has a part in its own place, which is empty if it isn't filled in.
pub spec fn parts_to_join(fields: [Field], sources: [Text], is_template: Bool) -> [Field] {
  if is_template {
    sources.map(source => fields.first_where(field => field.name == source)
      else Field { name: source, value: "" })
  } else {
    sources.filter_map(source => fields.first_where(field => field.name == source))
  }
}

// No part would be taken for a template's option, reach into the next part's place, or lose the end
// of its table.
pub spec fn are_read_in_place(parts: [Field], pattern: Pattern) -> Bool {
  every i, part in parts {
    not pattern.makes_option_of(i, part.value)
      and (not writes_template(pattern) or part.value.is_empty() or calls.is_writable(part.value))
      and not (writes_template(pattern) and inside(part.value, pattern).ends_with(`{{!}}}`))
  }
}

// The parts are written in the pairing's order, and inside its pattern.
pub spec fn is_joined(
  fields: [Field],
  sources: [Text],
  pattern: Pattern,
  needs_all: Bool,
  fate: Fate,
) -> Bool {
  parts = parts_to_join(fields, sources, writes_template(pattern))
  inner = parts.map(part => inside(part.value, pattern)).join(pattern.between)
  outer = parts.flat_map(part => outside(part.value, pattern))
  is_complete = every source in sources {
    any part in parts { part.name == source and inside(part.value, pattern).size > 0 }
  }

  whole = pattern.before.bytes + inner + pattern.after.bytes + outer

  // Reading a footnote template's name takes memory, so a proof has to be told that it returned.
  (every part in parts { cut_footnotes(part.value) returns _ })
    and fate.headed() is [write]
    and write.value.bytes == (if writes_template(pattern) { whole.trim() } else { whole })
    and (fate is :carried(_))
      == ((is_complete or not needs_all) and are_read_in_place(parts, pattern))
}

// A dropped field's value is listed just when it defines a footnote that's reused outside it.
pub spec fn is_dropped_unless_needed(value: Str, reuses: [RefName], fate: Fate) -> Bool {
  match fate {
    :dropped => every name: Text { not is_needed(value, name, reuses) }
    :listed(:reused_footnote(name), []) => is_needed(value, name, reuses)
    else => false
  }
}

// Whether this is exactly what the pairing makes of the value. `fields` are all of the call's.
pub spec fn is_made_by(pairing: Pairing, value: Str, fields: [Field], fate: Fate) -> Bool {
  match pairing {
    :carry(_, _) => fate is :carried([write]) and write.value == value
    :convert(_, _, conversion) => is_converted(value, conversion, fate)
    :split(_, targets, pattern) => is_split(value, targets.size, pattern, fate)
    :join(sources, _, pattern, needs_all) => is_joined(fields, sources, pattern, needs_all, fate)
    :drop(_) | :by_hand(_) => fate is not :carried(_)
  }
}

pub spec fn can_be_written(writes: [Field], kept_fields: [Text]) -> Bool {
  not writes.is_empty() and every write in writes {
    kept_fields.has(write.name) and calls.is_writable(write.value)
  }
}

pub spec fn is_vetted(fate: Fate, proposed: Fate, kept_fields: [Text]) -> Bool {
  if proposed is :carried(writes) and not can_be_written(writes, kept_fields) {
    fate is :listed(_, headed) and headed == writes
  } else {
    fate == proposed
  }
}

// What the pairing makes of the value is carried, unless it can't be written.
pub spec fn is_made_and_vetted(
  pairing: Pairing,
  value: Str,
  fields: [Field],
  kept_fields: [Text],
  reuses: [RefName],
  fate: Fate,
) -> Bool {
  made = pairing.fate_of(value, fields, reuses)
  is_made_by(pairing, value, fields, made) and is_vetted(fate, made, kept_fields)
}

// What's left of a text without its spaces, and without the characters of this pattern. A line
// break has those of all its spellings.
pub spec fn gist(text: [u8], pattern: Pattern) -> [u8] {
  text.filter(
    c => not (c.is_space()
      or pattern.before.has(c)
      or pattern.between.has(c)
      or pattern.after.has(c)
      or (separators.is_line_break(pattern.between.trim()) and separators.is_in_line_breaks(c)))
  )
}

// The harm to rule out, whatever the rules above say: some of a carried value's words are gone.
pub spec fn keeps_words(pairing: Pairing, value: Str, writes: [Field]) -> Bool {
  (body, footnotes) = cut_footnotes(value)
  match pairing {
    :carry(_, _) => writes is [write] and write.value == value
    :convert(_, _, _) => writes is [write] and write.value.bytes.ends_with(footnotes)
    :split(_, _, pattern) =>
      gist(writes.flat_map(write => write.value.bytes), pattern) == gist(value, pattern)
    :join(_, _, _, _) => writes is [write]
      and write.value.bytes.contains(body.trim())
      and write.value.bytes.contains(footnotes.trim())
    :drop(_) | :by_hand(_) => false
  }
}
