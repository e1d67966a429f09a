// Accounts for each filled-in value of a call, and finds those that compete for one field.
import json { Json }
import ./calls { Field }
import ./fates { Fate, Reason, headed_for }
import ./fidelity
import ./footnotes { RefName }
import ./pairings { Pairing }
import ./plan { Plan }
import ./rewrites { Effect, Rewrite, Rewriting }

pub type Remedy = place(List<Field>) | drop

// An editor's decision about one value in one of an article's calls. It names the value as well as
// the field, so it lapses if the article changes.
pub data Fix { call: Int, field: Field, remedy: Remedy }

pub Remedy is Json
pub Fix is Json

// `field` is as the article has it, whatever a rewrite did.
pub data Entry { field: Field, fate: Fate, rewriting: Rewriting? = none }

pub fn Entry.headed(self) -> [Field] { @fate.headed() }

// What a rewrite changed the value to, which is empty if it dropped it. A listed value isn't
// changed.
pub fn Entry.became(self) -> Text? {
  if @fate is :listed(_, _) { return none }
  match try @rewriting?.effect {
    :changed(became) => became
    :emptied => ""
    :unchanged | :harms_footnote => none
  }
}

pub fn fix_for(fixes: [Fix], call: Int, field: Field) -> read Fix? {
  claim (result is none) == every fix in fixes { fix.call != call or fix.field != field }
  claim if result is some(fix) { fixes.has(fix) and fix.call == call and fix.field == field }

  fixes.first_where(fix => fix.call == call and fix.field == field)
}

// The value that its pairing goes by.
spec fn Entry.paired_value(self) -> Text { @became() else @field.value }

// An editor dropped its field or that very value, or approved a rewrite that leaves nothing of it.
pub spec fn is_told_to_drop(entry: Entry, call: Int, plan: Plan, fixes: [Fix]) -> Bool {
  field = entry.field
  plan.pairings.has(:drop(field.name))
    or fixes.has(Fix { call, field, remedy: :drop })
    or (entry.became() == ""
      and plan.pairing_for(field.name) is some(pairing)
      and entry.rewriting == rewrites.apply_first(plan.rewrites_of(pairing), field.value))
}

// Its field is dropped, but it's listed for a footnote. `follows_drop` says when that happens.
spec fn is_spared(entry: Entry, pairing: Pairing) -> Bool {
  pairing is :drop(_) and entry.fate is :listed(:reused_footnote(_), []) and entry.rewriting is none
}

spec fn is_dropped_unless_needed(entry: Entry, reuses: [RefName]) -> Bool {
  match entry.fate {
    :dropped => every name: Text { not footnotes.is_needed(entry.field.value, name, reuses) }
    :listed(:reused_footnote(name), []) => footnotes.is_needed(entry.field.value, name, reuses)
    else => false
  }
}

// A dropped field's value is listed just when it defines a footnote that's reused outside it.
pub spec fn follows_drop(
  entry: Entry,
  call: Int,
  plan: Plan,
  fixes: [Fix],
  reuses: [RefName],
) -> Bool {
  fix_for(fixes, call, entry.field) is not none
    or plan.pairing_for(entry.field.name) is not some(:drop(_))
    or is_dropped_unless_needed(entry, reuses)
}

spec fn follows_pairing(entry: Entry, pairing: Pairing) -> Bool {
  if entry.became() == "" { return entry.fate is :dropped }
  is_spared(entry, pairing) or pairing.is_followed_by(entry.paired_value(), entry.fate)
}

// A value that a rewrite changed or dropped has lost and repeated none of its footnotes.
pub spec fn keeps_footnotes(entry: Entry) -> Bool {
  if entry.became() is some(became) { footnotes.has_footnotes_of(entry.field.value, became) }
}

pub spec fn follows_plan(entry: Entry, call: Int, plan: Plan, fixes: [Fix]) -> Bool {
  if fix_for(fixes, call, entry.field) is not none { return true }
  pairing = plan.pairing_for(entry.field.name) else return entry.fate is :listed(:unpaired, _)
  follows_pairing(entry, pairing)
}

pub spec fn can_be_written(writes: [Field], kept_fields: [Text]) -> Bool {
  not writes.is_empty() and every write in writes {
    kept_fields.has(write.name) and calls.is_writable(write.value)
  }
}

// An editor's decision outranks any pairing. What's placed goes just there, in just those words.
pub spec fn follows_fix(entry: Entry, call: Int, fixes: [Fix], kept_fields: [Text]) -> Bool {
  fix = fix_for(fixes, call, entry.field) else return true
  entry.rewriting is none and match fix.remedy {
    :drop => entry.fate is :dropped
    :place(writes) if can_be_written(writes, kept_fields) => entry.fate == :carried(writes)
    :place(writes) => entry.fate is :listed(_, headed) and headed == writes
  }
}

spec fn is_vetted(fate: Fate, proposed: Fate, kept_fields: [Text]) -> Bool {
  if proposed is :carried(writes) and not can_be_written(writes, kept_fields) {
    fate is :listed(_, headed) and headed == writes
  } else {
    fate == proposed
  }
}

// What the pairing makes of the value is carried, unless it can't be written, or the value's field
// is filled in again with another.
spec fn is_paired_by(
  entry: Entry,
  unfixed: [Field],
  pairing: Pairing,
  kept_fields: [Text],
) -> Bool {
  (name, value) = (entry.field.name, entry.field.value)
  if not pairing.targets().is_empty()
      and any other in unfixed { other.name == name and other.value != value } {
    return entry.fate is :listed(:repeated, headed)
      and every field in headed { field.value == value }
  }

  made = pairing.fate_of(value, unfixed)
  fidelity.is_made_by(pairing, value, unfixed, made) and is_vetted(entry.fate, made, kept_fields)
}

// The value goes through its pairing as if the article had what the rewrites make of `parts`. If it
// can't, it's listed in the article's own words.
spec fn is_rewritten_among(
  fate: Fate,
  own: Part,
  parts: [Part],
  pairing: Pairing,
  kept_fields: [Text],
) -> Bool {
  if own.effect == :emptied { return fate is :dropped }
  left = parts.filter(part => part.effect != :emptied)
  if (every part in left { part.obstacle(pairing) is none })
      and paired_fate(own.rewritten(), left.map(part => part.rewritten()), pairing, kept_fields)
        is :carried(writes) {
    return fate == :carried(writes)
  }

  fate is :listed(_, headed)
    and (pairing is :join(_, _, _, _) or every field in headed { field.value == own.field.value })
}

// Unless a rewrite does something to one of the pairing's values, it's as if there were none.
spec fn is_entered_by(
  entry: Entry,
  unfixed: [Field],
  pairing: Pairing,
  list: [Rewrite],
  kept_fields: [Text],
) -> Bool {
  if is_spared(entry, pairing) { return true }
  if list.is_empty() or is_repeated(entry.field, unfixed) {
    return entry.rewriting is none and is_paired_by(entry, unfixed, pairing, kept_fields)
  }

  parts = parts_for(pairing, unfixed, list)
  own = Part { field: entry.field, effect: entry.rewriting?.effect else :unchanged }
  entry.rewriting == rewrites.apply_first(list, entry.field.value)
    and if every part in parts { part.effect == :unchanged } {
      is_paired_by(entry, unfixed, pairing, kept_fields)
    } else {
      is_rewritten_among(entry.fate, own, parts, pairing, kept_fields)
    }
}

// `fields` are all of the call's.
pub spec fn has_paired_value(
  entry: Entry,
  fields: [Field],
  call: Int,
  plan: Plan,
  fixes: [Fix],
  kept_fields: [Text],
) -> Bool {
  if fix_for(fixes, call, entry.field) is not none { return true }
  pairing = plan.pairing_for(entry.field.name) else return entry.headed().is_empty()
  unfixed = unfixed_fields(fields, call, fixes)
  is_entered_by(entry, unfixed, pairing, plan.rewrites_of(pairing), kept_fields)
    and if entry.fate is :carried(writes) {
      fidelity.keeps_words(pairing, entry.paired_value(), writes)
    }
}

// A value that's written to a field which the kept template lacks would never be shown.
fn vetted(take fate: Fate, kept_fields: [Text]) -> Fate {
  claim is_vetted(result, old fate, kept_fields)

  :carried(writes) = fate else return fate
  if not writes.all(write => kept_fields.has(write.name)) {
    return :listed(:unknown_target, writes)
  }

  if writes.is_empty() or not writes.all(write => calls.is_writable(write.value)) {
    return :listed(:unwritable, writes)
  }

  fate
}

fn is_repeated(field: Field, fields: [Field]) -> Bool {
  fields.any(other => other.name == field.name and other.value != field.value)
}

// `unfixed` has the call's values that nobody has dealt with by hand.
pub fn paired_fate(field: Field, unfixed: [Field], pairing: Pairing, kept_fields: [Text]) -> Fate {
  claim pairing.is_followed_by(field.value, result)
  claim is_paired_by(Entry { field, fate: result }, unfixed, pairing, kept_fields)
  claim if result is :carried(writes) and unfixed.has(field) and pairing.covers(field.name) {
    fidelity.keeps_words(pairing, field.value, writes)
  }

  claim if result is :dropped { pairing is :drop(_) }
  claim if result is :carried(writes) {
    not writes.is_empty() and every write in writes { kept_fields.has(write.name) }
  }

  if is_repeated(field, unfixed) and not pairing.targets().is_empty() {
    return :listed(:repeated, headed_for(pairing.targets(), field.value))
  }

  made = pairing.fate_of(field.value, unfixed)
  proof fidelity.made_keeps_words(pairing, field, unfixed, made)
  vetted(made, kept_fields)
}

// A field that's filled in twice with different values isn't rewritten.
fn rewriting_of(field: Field, unfixed: [Field], list: [Rewrite]) -> Rewriting? {
  if list.is_empty() or is_repeated(field, unfixed) { return none }
  rewrites.apply_first(list, field.value)
}

// One of a pairing's values in a call, and what its rewrites do to it.
data Part { field: Field, effect: Effect }

fn Part.rewritten(self) -> Field {
  if @effect is :changed(became) { Field { name: @field.name, value: became } } else { @field }
}

fn parts_for(pairing: Pairing, unfixed: [Field], list: [Rewrite]) -> List<Part> {
  unfixed.filter(field => pairing.covers(field.name)).map(field => Part {
    field,
    effect: rewriting_of(field, unfixed, list)?.effect else :unchanged,
  })
}

// Why a rewrite of one part keeps them all from going through their pairing.
fn Part.obstacle(self, pairing: Pairing) -> Reason? {
  match @effect {
    :harms_footnote => :harmed_footnote(@field.name)
    // A comment that's left open could be closed by a later part, and hide its footnotes.
    :changed(became) if pairing is :join(_, _, _, _) and not calls.is_writable(became) =>
      :unwritable
    else => none
  }
}

// Where a listed value is headed, in the article's own words.
fn headed_unchanged(field: Field, parts: [Part], pairing: Pairing) -> List<Field> {
  if pairing is :join(_, _, _, _) {
    return pairing.fate_of(field.value, parts.map(part => part.field)).headed()
  }

  headed_for(pairing.targets(), field.value)
}

// `own` goes through the pairing as if the article had what the rewrites make of `parts`.
fn rewritten_fate(own: Part, parts: [Part], pairing: Pairing, kept_fields: [Text]) -> Fate {
  require parts.has(own), pairing.covers(own.field.name), pairing.can_have_rewrites()
  claim is_rewritten_among(result, own, parts, pairing, kept_fields)
  claim (result is :dropped) == (own.effect == :emptied)
  claim if result is :listed(_, _) { pairing.is_followed_by(own.field.value, result) }
  claim if result is :carried(writes) {
    own.effect != :harms_footnote
      and pairing.is_followed_by(own.rewritten().value, result)
      and fidelity.keeps_words(pairing, own.rewritten().value, writes)
      and not writes.is_empty()
      and every write in writes { kept_fields.has(write.name) }
  }

  if own.effect == :emptied { return :dropped }

  left = parts.filter(part => part.effect != :emptied)
  if left.filter_map(part => part.obstacle(pairing)).first() is some(reason) {
    return :listed(reason, headed_unchanged(own.field, left, pairing))
  }

  fate = paired_fate(own.rewritten(), left.map(part => part.rewritten()), pairing, kept_fields)
  :listed(reason, _) = fate else return fate
  :listed(reason, headed_unchanged(own.field, left, pairing))
}

// `list` has the pairing's rewrites, and `reuses` the article's reuses of named footnotes.
pub fn paired_entry(
  field: Field,
  unfixed: [Field],
  pairing: Pairing,
  list: [Rewrite],
  kept_fields: [Text],
  reuses: [RefName],
) -> Entry {
  require unfixed.has(field), pairing.covers(field.name)
  require list.is_empty() or pairing.can_have_rewrites()
  claim result.field == field and follows_pairing(result, pairing) and keeps_footnotes(result)
  claim is_entered_by(result, unfixed, pairing, list, kept_fields)
  claim if pairing is :drop(_) { is_dropped_unless_needed(result, reuses) }
  claim if result.fate is :dropped {
    pairing is :drop(_)
      or (result.became() == "" and result.rewriting == rewrites.apply_first(list, field.value))
  }

  claim if result.fate is :carried(writes) {
    fidelity.keeps_words(pairing, result.paired_value(), writes)
      and not writes.is_empty()
      and every write in writes { kept_fields.has(write.name) }
  }

  if pairing is :drop(_) and footnotes.first_needed(field.value, reuses) is some(name) {
    return Entry { field, fate: :listed(:reused_footnote(name), []) }
  }

  rewriting = rewriting_of(field, unfixed, list)
  if not list.is_empty() and not is_repeated(field, unfixed) {
    parts = parts_for(pairing, unfixed, list)
    if parts.any(part => part.effect != :unchanged) {
      own = Part { field, effect: rewriting?.effect else :unchanged }
      return Entry { field, fate: rewritten_fate(own, parts, pairing, kept_fields), rewriting }
    }
  }

  Entry { field, fate: paired_fate(field, unfixed, pairing, kept_fields), rewriting }
}

pub fn unfixed_fields(fields: [Field], call: Int, fixes: [Fix]) -> List<Field> {
  claim result
    == fields.filter(field => not fixes.any(fix => fix.call == call and fix.field == field))

  fields.filter(field => fix_for(fixes, call, field) is none)
}

pub fn account(
  fields: [Field],
  call: Int,
  plan: Plan,
  fixes: [Fix],
  kept_fields: [Text],
  reuses: [RefName],
) -> List<Entry> {
  claim result.map(entry => entry.field) == fields
  claim every entry in result { follows_plan(entry, call, plan, fixes) }
  claim every entry in result {
    has_paired_value(entry, fields, call, plan, fixes, kept_fields)
  }

  claim every entry in result { follows_fix(entry, call, fixes, kept_fields) }
  claim every entry in result { follows_drop(entry, call, plan, fixes, reuses) }
  claim every entry in result {
    if entry.fate is :dropped { is_told_to_drop(entry, call, plan, fixes) }
  }

  claim every entry in result { keeps_footnotes(entry) }
  claim every entry in result {
    if entry.fate is :carried(writes) {
      not writes.is_empty() and every write in writes { kept_fields.has(write.name) }
    }
  }

  unfixed = unfixed_fields(fields, call, fixes)
  var entries = List<Entry>()
  for field in fields {
    entry = if fix_for(fixes, call, field) is some(fix) {
      match fix.remedy {
        :place(writes) => Entry { field, fate: vetted(:carried(writes), kept_fields) }
        :drop => Entry { field, fate: :dropped }
      }
    } else if plan.pairing_for(field.name) is some(pairing) {
      paired_entry(field, unfixed, pairing, plan.rewrites_of(pairing), kept_fields, reuses)
    } else {
      Entry { field, fate: :listed(:unpaired, []) }
    }

    entries.push(entry)
  }

  entries
}

// A different `value`, from the retiring field `source`, is headed for `target` too.
pub data Clash { target: Text, source: Text, value: Text }

pub fn clash_of(entry: Entry, entries: [Entry]) -> Clash? {
  claim (result is none) == every other in entries { agree(entry, other) }

  for other in entries {
    for theirs in other.headed() {
      if entry.headed().any(ours => ours.name == theirs.name and ours.value != theirs.value) {
        return Clash { target: theirs.name, source: other.field.name, value: theirs.value }
      }
    }
  }

  none
}

// Wherever these two are headed for the same field, they have the same value.
pub spec fn agree(a: Entry, b: Entry) -> Bool {
  every theirs in b.headed() {
    every ours in a.headed() { ours.name != theirs.name or ours.value == theirs.value }
  }
}
