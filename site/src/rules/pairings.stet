// A pairing says where the values of some retiring fields go.
import json { Json }
import ./calls { Field }
import ./fates { Fate, vetted }
import ./fidelity
import ./footnotes { RefName, cut_footnotes, first_needed }
import ./joins { join_values }
import ./patterns { Pattern }
import ./splits { split_value }
import ./units { Conversion }

pub type Pairing =
  | carry(source: Text, target: Text)
  | convert(source: Text, target: Text, conversion: Conversion)
  | split(source: Text, targets: List<Text>, pattern: Pattern)
  | join(sources: List<Text>, target: Text, pattern: Pattern, needs_all: Bool)
  | drop(source: Text)
  | by_hand(source: Text)

pub Pairing is Json

pub fn Pairing.sources(self) -> List<Text> {
  match self {
    :carry(source, _) | :convert(source, _, _) | :split(source, _, _) => [source]
    :drop(source) | :by_hand(source) => [source]
    :join(sources, _, _, _) => sources
  }
}

pub fn Pairing.targets(self) -> List<Text> {
  match self {
    :carry(_, target) | :convert(_, target, _) | :join(_, target, _, _) => [target]
    :split(_, targets, _) => targets
    :drop(_) | :by_hand(_) => []
  }
}

pub fn Pairing.covers(self, name: Str) -> Bool {
  match self {
    :carry(source, _) | :convert(source, _, _) | :split(source, _, _) => source == name
    :drop(source) | :by_hand(source) => source == name
    :join(sources, _, _, _) => sources.any(source => source == name)
  }
}

pub fn Pairing.can_have_rewrites(self) -> Bool { self is not (:drop(_) | :by_hand(_)) }

pub fn Pairing.overlaps(self, other: Pairing) -> Bool {
  @sources().any(source => other.covers(source))
}

fn convert_value(value: Str, target: Str, conversion: Conversion) -> Fate {
  claim fidelity.is_converted(value, conversion, result)

  (body, footnotes) = cut_footnotes(value)
  converted = conversion.apply(body) catch why {
    return :listed(:unconvertible(why), [Field { name: target, value }])
  }

  :carried([Field { name: target, value: converted + footnotes }])
}

// Dropping a footnote's definition would break each reuse of it.
fn drop_value(value: Str, reuses: [RefName]) -> Fate {
  if first_needed(value, reuses) is some(name) {
    :listed(:reused_footnote(name), [])
  } else {
    :dropped
  }
}

// A value is headed for each of its pairing's targets, even if it needs repair. A plain carry
// doesn't change it.
pub spec fn Pairing.is_followed_by(self, value: Str, fate: Fate) -> Bool {
  headed = fate.headed()
  match self {
    :carry(_, target) => headed.size == 1 and headed[0].name == target and headed[0].value == value
    :convert(_, target, _) | :join(_, target, _, _) => headed.size == 1 and headed[0].name == target
    :split(_, targets, _) => headed.size == targets.size
      and every i, target in targets { headed[i].name == target }
    :drop(_) => fate is :dropped | :listed(:reused_footnote(_), [])
    :by_hand(_) => fate is :listed(_, _)
  }
}

// `fields` are all of the call's, in which a join finds its other parts. `reuses` are the article's
// reuses of named footnotes, which a drop mustn't break.
pub fn Pairing.fate_of(self, value: Str, fields: [Field], reuses: [RefName]) -> Fate {
  claim @is_followed_by(value, result)
  claim fidelity.is_made_by(self, value, fields, result)
  claim if self is :drop(_) {
    fidelity.is_dropped_unless_needed(value, reuses, result)
  } else {
    result is not :dropped
  }

  claim if result is :carried(writes) { not writes.is_empty() }
  claim if self is :carry(_, target) {
    result is :carried([write]) and write.name == target and write.value == value
  }

  match self {
    :carry(_, target) => :carried([Field { name: target, value }])
    :convert(_, target, conversion) => convert_value(value, target, conversion)
    :split(_, targets, pattern) => split_value(value, targets, pattern)
    :join(sources, target, pattern, needs_all) =>
      join_values(fields, sources, target, pattern, needs_all)
    :drop(_) => drop_value(value, reuses)
    :by_hand(_) => :listed(:left_by_choice, [])
  }
}

// As `fate_of`, but what can't be written in the kept template is listed.
pub fn Pairing.vetted_fate_of(
  self,
  field: Field,
  fields: [Field],
  kept_fields: [Text],
  reuses: [RefName],
) -> Fate {
  claim @is_followed_by(field.value, result)
  claim fidelity.is_made_and_vetted(self, field.value, fields, kept_fields, reuses, result)
  claim if result is :carried(writes)
      and fields.has(field)
      and @covers(field.name)
      and (@targets().is_empty() or not field.is_repeated_in(fields)) {
    fidelity.keeps_words(self, field.value, writes)
  }

  claim if result is :dropped { self is :drop(_) }
  claim if result is :carried(writes) {
    not writes.is_empty() and every write in writes { kept_fields.has(write.name) }
  }

  made = @fate_of(field.value, fields, reuses)
  proof fidelity.made_keeps_words(self, field, fields, made)
  vetted(made, kept_fields)
}
