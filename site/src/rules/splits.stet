// Cuts a value into the parts of a pattern, one for each of several fields.
import ./calls { Field }
import ./fates { Fate, headed_for }
import ./fidelity { gist }
import ./footnotes { cut_footnotes, leading_footnotes_end }
import ./patterns { Pattern }
import ./separators

// Footnotes that follow the whole value stay with the last part.
pub fn split_value(value: Str, targets: [Text], pattern: Pattern) -> Fate {
  claim fidelity.is_split(value, targets.size, pattern, result)

  (body, footnotes) = cut_footnotes(value)
  var parts = parts_of(body, pattern) else []
  if parts.is_empty() or parts.size != targets.size {
    return :listed(:wrong_parts(targets.size), headed_for(targets, value))
  }

  parts[parts.size - 1].add(footnotes)
  :carried(List.filled_by(parts.size, i => Field { name: targets[i], value: parts[i] }))
}

// Returns none unless the value has this pattern, with something in each part. The spaces around
// a separator are optional, unless it's a word or nothing but spaces, or has one at both ends.
pub fn parts_of(value: Str, pattern: Pattern) -> List<Text>? {
  claim if result is some(parts) { gist(parts.join(""), pattern) == gist(value, pattern) }

  inner = try (try value.strip_prefix(pattern.before)).strip_suffix(pattern.after)
  is_word = pattern.between.bytes.all(c => c is 'a'..='z' | 'A'..='Z' | ' ')
  separator = if is_word { pattern.between[..] } else { pattern.between.trim() }
  var parts = List<Text>()
  needs_spaces = not is_word and pattern.between.starts_with(" ") and pattern.between.ends_with(" ")
  raws = separators.split(inner, separator, pattern.after, needs_spaces: needs_spaces)
  if separators.strands_an_end(pattern.before, raws, separator, pattern.after) { return none }
  proof fidelity.separator_has_no_gist(raws, separator, pattern)
  proof fidelity.line_breaks_have_no_gist(raws.join(""), pattern)
  proof fidelity.line_breaks_have_no_gist(inner, pattern)
  prove if separators.is_line_break(separator) { not is_word }
  prove gist(raws.join(""), pattern) == gist(inner, pattern)
  prove gist(pattern.before, pattern).is_empty() and gist(pattern.after, pattern).is_empty()
  for i, raw in raws {
    invariant parts.size == i and gist(parts.join(""), pattern) == gist(raws[..i].join(""), pattern)

    // Editors put a footnote after the punctuation that ends its fact.
    follows_closely = i > 0 and not separator.ends_with(" ")
    start = if follows_closely { leading_footnotes_end(raw) } else { 0 }
    spec earlier = parts.join("")
    if follows_closely { parts[i - 1].add(raw[..start]) }
    prove parts.join("") == earlier + raw[..start]
    if not calls.is_filled_in(raw[start..]) or pattern.makes_option_of(i, raw) { return none }
    parts.push(raw[start..].trim())
    proof fidelity.adding_keeps_gist(earlier, raws[..i].join(""), raw, start, pattern)
  }

  parts
}
