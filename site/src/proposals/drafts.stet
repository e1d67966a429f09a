// A pairing while it's being edited. It keeps every kind's settings, so that switching between
// kinds loses nothing that was typed.
import ../rules/pairings { Pairing }
import ../rules/patterns { Pattern }
import ../rules/rewrites { Rewrite }
import ../rules/units { Conversion }
import ./names

pub table Kind | label: Str {
  carry        | "Carry over"
  convert      | "Convert units"
  split        | "Split"
  join         | "Join"
}

// The id keeps a rewrite's boxes with it when it's moved.
pub data RewriteRow { key id: Int, rewrite: Rewrite }

// `field` is the retiring field that's being paired. A join uses `sources` in its place, and a
// split uses `targets` in place of `target`.
pub data Draft {
  field: Text,
  kind: Kind = :carry,
  sources: List<Text>,
  target: Text,
  targets: List<Text>,
  conversion: Conversion,
  pattern: Pattern = Pattern { between: ", " },
  needs_all: Bool = true,
  rows: List<RewriteRow>,
}

pub fn Draft.new(field: Str, pairing: Pairing, rewrites: [Rewrite]) -> Draft {
  targets = pairing.targets()
  target = targets.first() else ""
  from = names.meaning_of(field).unit
  conversion = Conversion {
    from,
    to: names.meaning_of(target).unit else from else :m,
    style: :number,
  }

  rows = List.filled_by(rewrites.size, id => RewriteRow { id, rewrite: rewrites[id] })
  plain = Draft { field, sources: pairing.sources(), target, targets, conversion, rows }

  match pairing {
    :carry(_, _) | :drop(_) | :by_hand(_) => plain
    :convert(_, _, chosen) => Draft { ..plain, kind: :convert, conversion: chosen }
    :split(_, _, pattern) => Draft { ..plain, kind: :split, pattern }
    :join(_, _, pattern, needs_all) => Draft { ..plain, kind: :join, pattern, needs_all }
  }
}

// The unit to convert to follows the target's name, if that has one.
pub fn Draft.aim_at(edit self, target: Str) {
  @target = target
  if names.meaning_of(target).unit is some(unit) { @conversion.to = unit }
}

pub fn Draft.rewrites(self) -> List<Rewrite> { @rows.map(row => row.rewrite) }

// Says what has to be put right before this can be approved.
pub fn Draft.gap(self) -> Str? {
  match @kind {
    :carry | :convert if @target.is_empty() => "Choose a kept field."
    :split if @targets.size < 2 => "Choose two or more kept fields, in the order of the parts."
    :join if @sources.size < 2 => "Choose two or more retiring fields, in the order to join them."
    :join if @target.is_empty() => "Choose a kept field."
    :split | :join if @pattern.between.is_empty() => "Say what goes between the parts."
    _ if @rows.any(row => row.rewrite.fault() is not none) => "Mend or remove the marked rewrite."
    else => none
  }
}

// Feet that land in a field for meters would look fine in a trial, so they're pointed out.
pub fn Draft.unit_warning(self) -> Text? {
  written = try match @kind {
    :carry => names.meaning_of(@field).unit
    :convert => some(@conversion.to)
    :split | :join => none
  }

  wanted = try names.meaning_of(@target).unit
  if written == wanted { return none }
  "This writes {written.symbol}, but the name {@target} asks for {wanted.symbol}."
}

pub fn Draft.pairing(self) -> Pairing {
  match @kind {
    :carry => :carry(@field, @target)
    :convert => :convert(@field, @target, @conversion)
    :split => :split(@field, @targets, @pattern)
    :join => :join(@sources, @target, @pattern, @needs_all)
  }
}

test "a draft that's left alone gives back its pairing" (
  pairing: Pairing,
  rewrites: List<Rewrite>,
) {
  if pairing is :drop(_) | :by_hand(_) { return }
  draft = Draft(pairing.sources().first() else "", pairing, rewrites)
  expect draft.pairing() == pairing and draft.rewrites() == rewrites
}
