// Cuts a value into the parts of a pattern, one for each of several fields.
import ./calls { Field }
import ./fates { Fate, headed_for }
import ./fidelity { gist }
import ./footnotes { cut_footnotes, leading_footnotes_end }
import ./patterns { Pattern }
import ./separators { Separator }

// Footnotes that follow the whole value stay with the last part.
pub fn split_value(value: Str, targets: [Text], pattern: Pattern) -> Fate {
  claim fidelity.is_split(value, targets.size, pattern, result)

  (body, footnotes) = cut_footnotes(value)
  var parts = parts_of(body, pattern) else []
  if parts.is_empty() or parts.size != targets.size {
    return :listed(:wrong_parts(targets.size), headed_for(targets, value))
  }

  parts[parts.size - 1].add(footnotes)
  :carried(List.filled_by(parts.size, i => Field { name: targets[i], value: parts[i] }))
}

// Returns none unless the value has this pattern, with something in each part.
pub fn parts_of(value: Str, pattern: Pattern) -> List<Text>? {
  claim if result is some(parts) { gist(parts.join(""), pattern) == gist(value, pattern) }

  inner = try (try value.strip_prefix(pattern.before)).strip_suffix(pattern.after)
  separator = Separator(pattern.between)
  raws = separators.split(inner, separator, pattern.after)
  if separators.strands_an_end(pattern.before, raws, separator.text, pattern.after) { return none }

  proof fidelity.cutting_keeps_gist(inner, raws, separator.text, pattern)
  var parts = List<Text>()
  for i, raw in raws {
    invariant parts.size == i and gist(parts.join(""), pattern) == gist(raws[..i].join(""), pattern)

    spec earlier = parts.join("")

    // Editors put a footnote after the punctuation that ends its fact.
    var start = 0
    if i > 0 and separator.can_touch_footnote() {
      start = leading_footnotes_end(raw)
      parts[i - 1].add(raw[..start])
    }

    prove parts.join("") == earlier + raw[..start]
    if not calls.is_filled_in(raw[start..]) or pattern.makes_option_of(i, raw) { return none }
    parts.push(raw[start..].trim())
    proof fidelity.adding_keeps_gist(earlier, raws[..i].join(""), raw, start, pattern)
  }

  parts
}
