// A pairing says where the values of some retiring fields go.
import json { Json }
import ./calls { Field }
import ./fidelity { gist }
import ./footnotes { cut_footnotes, leading_footnotes_end }
import ./nesting
import ./separators
import ./units { Conversion, Unconvertible }

// How several parts are written as one value.
pub data Pattern { before: Text = "", between: Text, after: Text = "" }

pub type Pairing =
  | carry(source: Text, target: Text)
  | convert(source: Text, target: Text, conversion: Conversion)
  | split(source: Text, targets: List<Text>, pattern: Pattern)
  | join(sources: List<Text>, target: Text, pattern: Pattern, needs_all: Bool)
  | drop(source: Text)
  | by_hand(source: Text)

pub Pattern is Json
pub Pairing is Json

// Why a value needs repair.
pub type Reason =
  | unpaired
  | left_by_choice
  | unconvertible(Unconvertible)
  | wrong_parts(wanted: Int)
  | missing_part(source: Text)
  | equals_sign(source: Text)
  | harmed_footnote(source: Text)
  | reused_footnote(name: Text)
  | repeated
  | unknown_target
  | unwritable

// What becomes of one filled-in value. One that's listed for repair remembers where it was headed.
pub type Fate = carried(writes: List<Field>) | dropped | listed(reason: Reason, headed: List<Field>)

pub fn Fate.headed(self) -> [Field] {
  match self {
    :carried(fields) | :listed(_, fields) => fields
    :dropped => []
  }
}

pub fn headed_for(targets: [Text], value: Str) -> List<Field> {
  targets.map(name => Field { name, value })
}

pub fn Pairing.sources(self) -> List<Text> {
  match self {
    :carry(source, _) | :convert(source, _, _) | :split(source, _, _) => [source]
    :drop(source) | :by_hand(source) => [source]
    :join(sources, _, _, _) => sources
  }
}

pub fn Pairing.targets(self) -> List<Text> {
  match self {
    :carry(_, target) | :convert(_, target, _) | :join(_, target, _, _) => [target]
    :split(_, targets, _) => targets
    :drop(_) | :by_hand(_) => []
  }
}

pub fn Pairing.covers(self, name: Str) -> Bool {
  match self {
    :carry(source, _) | :convert(source, _, _) | :split(source, _, _) => source == name
    :drop(source) | :by_hand(source) => source == name
    :join(sources, _, _, _) => sources.any(source => source == name)
  }
}

pub fn Pairing.can_have_rewrites(self) -> Bool { self is not (:drop(_) | :by_hand(_)) }

pub fn Pairing.overlaps(self, other: Pairing) -> Bool {
  @sources().any(source => other.covers(source))
}

// Whether the part in this place has an equals sign that makes it a named option of the pattern's
// template, as display=title is in {{coord|46|display=title}}.
pub fn Pattern.makes_option_of(self, index: Int, part: Str) -> Bool {
  nesting.split(part, "=").size > 1
    and nesting.leaves_part_unnamed(@before + @between.repeat(index))
}

// Returns none unless the value has this pattern, with something in each part. The spaces around
// a separator are optional, unless it's a word or nothing but spaces, or has one at both ends.
pub fn Pattern.parts_of(self, value: Str) -> List<Text>? {
  claim if result is some(parts) { gist(parts.join(""), self) == gist(value, self) }

  inner = try (try value.strip_prefix(@before)).strip_suffix(@after)
  is_word = @between.bytes.all(c => c is 'a'..='z' | 'A'..='Z' | ' ')
  separator = if is_word { @between[..] } else { @between.trim() }
  var parts = List<Text>()
  needs_spaces = not is_word and @between.starts_with(" ") and @between.ends_with(" ")
  raws = separators.split(inner, separator, @after, needs_spaces: needs_spaces)
  if separators.strands_an_end(@before, raws, separator, @after) { return none }
  proof fidelity.separator_has_no_gist(raws, separator, self)
  proof fidelity.line_breaks_have_no_gist(raws.join(""), self)
  proof fidelity.line_breaks_have_no_gist(inner, self)
  prove if separators.is_line_break(separator) { not is_word }
  prove gist(raws.join(""), self) == gist(inner, self)
  prove gist(@before, self).is_empty() and gist(@after, self).is_empty()
  for i, raw in raws {
    invariant parts.size == i and gist(parts.join(""), self) == gist(raws[..i].join(""), self)

    // Editors put a footnote after the punctuation that ends its fact.
    follows_closely = i > 0 and not separator.ends_with(" ")
    start = if follows_closely { leading_footnotes_end(raw) } else { 0 }
    spec earlier = parts.join("")
    if follows_closely { parts[i - 1].add(raw[..start]) }
    prove parts.join("") == earlier + raw[..start]
    if not calls.is_filled_in(raw[start..]) or @makes_option_of(i, raw) { return none }
    parts.push(raw[start..].trim())
    proof fidelity.adding_keeps_gist(earlier, raws[..i].join(""), raw, start, self)
  }

  parts
}

fn convert_value(value: Str, target: Str, conversion: Conversion) -> Fate {
  claim fidelity.is_converted(value, conversion, result)

  (body, footnotes) = cut_footnotes(value)
  converted = conversion.apply(body) catch why {
    return :listed(:unconvertible(why), [Field { name: target, value }])
  }

  :carried([Field { name: target, value: converted + footnotes }])
}

// Footnotes that follow the whole value stay with the last part.
fn split_value(value: Str, targets: [Text], pattern: Pattern) -> Fate {
  claim fidelity.is_split(value, targets.size, pattern, result)

  (body, footnotes) = cut_footnotes(value)
  var parts = pattern.parts_of(body) else []
  if parts.is_empty() or parts.size != targets.size {
    return :listed(:wrong_parts(targets.size), headed_for(targets, value))
  }

  parts[parts.size - 1].add(footnotes)
  :carried(List.filled_by(parts.size, i => Field { name: targets[i], value: parts[i] }))
}

fn join_values(
  fields: [Field],
  sources: [Text],
  target: Str,
  pattern: Pattern,
  needs_all: Bool,
) -> Fate {
  claim fidelity.is_joined(fields, sources, pattern, needs_all, result)

  is_template =
    nesting.leaves_template_open(pattern.before) or nesting.leaves_template_open(pattern.between)
  var parts = List<Field>(), footnotes = "", misread: Reason? = none
  for i, source in sources {
    spec done = fidelity.parts_to_join(fields, sources[..i], pattern)

    invariant parts.size == done.size
    invariant every k, part in parts {
      part.name == done[k].name and part.value.bytes == fidelity.inside(done[k].value, pattern)
    }

    invariant every part in done { cut_footnotes(part.value) returns _ }
    invariant footnotes.bytes == done.flat_map(part => fidelity.outside(part.value, pattern))
    invariant (misread is none) == fidelity.are_read_in_place(done, pattern)

    // A template knows its parts by their places, so a missing one can't be skipped.
    field = fields.first_where(it => it.name == source) else {
      if is_template { parts.push(Field { name: source, value: "" }) }
      continue
    }

    if pattern.makes_option_of(parts.size, field.value) { misread = :equals_sign(source) }

    // A tag that's left open could be closed by a later part, and hide the bars between them.
    if is_template and not field.value.is_empty() and not calls.is_writable(field.value) {
      misread = :unwritable
    }

    (body, tail) = cut_footnotes(field.value)

    // A template would take a footnote for part of its figure, but it doesn't see a comment.
    moves = is_template and calls.is_filled_in(tail)
    written = if moves { body } else { field.value }

    // The template could take a table's last brace for one of its own.
    if is_template and written.ends_with(`{{!}}}`) { misread = :unwritable }
    parts.push(Field { name: source, value: written })
    if moves { footnotes.add(tail) }
  }

  // An empty part at either end may leave a space there, which a field can't hold.
  whole = pattern.before + parts.map(part => part.value).join(pattern.between) + pattern.after
  value: Text = if is_template { (whole + footnotes).trim() } else { whole }
  joined: List<Field> = [Field { name: target, value }]
  missing = sources.first_where(source => {
    not parts.any(part => part.name == source and not part.value.is_empty())
  })

  if needs_all and missing is some(source) { return :listed(:missing_part(source), joined) }
  if misread is some(reason) { return :listed(reason, joined) }
  :carried(joined)
}

// A value is headed for each of its pairing's targets, even if it needs repair. A plain carry
// doesn't change it.
pub spec fn Pairing.is_followed_by(self, value: Str, fate: Fate) -> Bool {
  headed = fate.headed()
  match self {
    :carry(_, target) => headed.size == 1 and headed[0].name == target and headed[0].value == value
    :convert(_, target, _) | :join(_, target, _, _) => headed.size == 1 and headed[0].name == target
    :split(_, targets, _) => headed.size == targets.size
      and every i, target in targets { headed[i].name == target }
    :drop(_) => fate is :dropped
    :by_hand(_) => fate is :listed(_, _)
  }
}

// `fields` are all of the call's, in which a join finds its other parts.
pub fn Pairing.fate_of(self, value: Str, fields: [Field]) -> Fate {
  claim @is_followed_by(value, result)
  claim fidelity.is_made_by(self, value, fields, result)
  claim (result is :dropped) == (self is :drop(_))
  claim if result is :carried(writes) { not writes.is_empty() }
  claim if self is :carry(_, target) {
    result is :carried([write]) and write.name == target and write.value == value
  }

  match self {
    :carry(_, target) => :carried([Field { name: target, value }])
    :convert(_, target, conversion) => convert_value(value, target, conversion)
    :split(_, targets, pattern) => split_value(value, targets, pattern)
    :join(sources, target, pattern, needs_all) =>
      join_values(fields, sources, target, pattern, needs_all)
    :drop(_) => :dropped
    :by_hand(_) => :listed(:left_by_choice, [])
  }
}
