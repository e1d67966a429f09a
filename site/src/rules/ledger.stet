// Accounts for each filled-in value of a call.
import ./accounting
import ./calls { Field }
import ./fates { Fate, Reason, headed_for }
import ./fidelity
import ./fixes { Fix, fix_for, unfixed_fields }
import ./footnotes { RefName }
import ./pairings { Pairing }
import ./plan { Plan }
import ./rewrites { Effect, Rewrite, Rewriting }

// `field` is as the article has it, whatever a rewrite did.
pub data Entry { field: Field, fate: Fate, rewriting: Rewriting? = none }

pub fn Entry.headed(self) -> [Field] { @fate.headed() }

// What a rewrite changed the value to, which is empty if it dropped it. A listed value isn't
// changed.
pub fn Entry.became(self) -> Text? {
  if @fate is :listed(_, _) { return none }
  match try @rewriting?.effect {
    :changed(became) => became
    :emptied => ""
    :unchanged | :harms_footnote => none
  }
}

pub fn account(
  fields: [Field],
  call: Int,
  plan: Plan,
  fixes: [Fix],
  kept_fields: [Text],
  reuses: [RefName],
) -> List<Entry> {
  claim result.map(entry => entry.field) == fields
  claim every entry in result { accounting.follows_plan(entry, call, plan, fixes) }
  claim every entry in result {
    accounting.has_paired_value(entry, fields, call, plan, fixes, kept_fields, reuses)
  }

  claim every entry in result { accounting.follows_fix(entry, call, fixes, kept_fields) }
  claim every entry in result { accounting.follows_drop(entry, call, plan, fixes, reuses) }
  claim every entry in result {
    if entry.fate is :dropped { accounting.is_told_to_drop(entry, call, plan, fixes) }
  }

  claim every entry in result { accounting.keeps_footnotes(entry) }
  claim every entry in result {
    if entry.fate is :carried(writes) {
      not writes.is_empty() and every write in writes { kept_fields.has(write.name) }
    }
  }

  unfixed = unfixed_fields(fields, call, fixes)
  var entries = List<Entry>()
  for field in fields {
    entry = if fix_for(fixes, call, field) is some(fix) {
      match fix.remedy {
        :place(writes) => Entry { field, fate: vetted(:carried(writes), kept_fields) }
        :drop => Entry { field, fate: :dropped }
      }
    } else if plan.pairing_for(field.name) is some(pairing) {
      paired_entry(field, unfixed, pairing, plan.rewrites_of(pairing), kept_fields, reuses)
    } else {
      Entry { field, fate: :listed(:unpaired, []) }
    }

    entries.push(entry)
  }

  entries
}

// `list` has the pairing's rewrites, and `reuses` the article's reuses of named footnotes.
pub fn paired_entry(
  field: Field,
  unfixed: [Field],
  pairing: Pairing,
  list: [Rewrite],
  kept_fields: [Text],
  reuses: [RefName],
) -> Entry {
  require unfixed.has(field), pairing.covers(field.name)
  require list.is_empty() or pairing.can_have_rewrites()
  claim result.field == field
    and accounting.follows_pairing(result, pairing)
    and accounting.keeps_footnotes(result)
  claim accounting.is_entered_by(result, unfixed, pairing, list, kept_fields, reuses)
  claim if pairing is :drop(_) {
    fidelity.is_dropped_unless_needed(field.value, reuses, result.fate)
  }

  claim if result.fate is :dropped {
    pairing is :drop(_)
      or (result.became() == "" and result.rewriting == rewrites.apply_first(list, field.value))
  }

  claim if result.fate is :carried(writes) {
    fidelity.keeps_words(pairing, accounting.paired_value(result), writes)
      and not writes.is_empty()
      and every write in writes { kept_fields.has(write.name) }
  }

  rewriting = rewriting_of(field, unfixed, list)
  if not list.is_empty() and not is_repeated(field, unfixed) {
    parts = parts_for(pairing, unfixed, list)
    if parts.any(part => part.effect != :unchanged) {
      own = Part { field, effect: rewriting?.effect else :unchanged }
      return Entry { field, fate: rewritten_fate(own, parts, pairing, kept_fields), rewriting }
    }
  }

  Entry { field, fate: paired_fate(field, unfixed, pairing, kept_fields, reuses), rewriting }
}

// A value that's written to a field which the kept template lacks would never be shown.
fn vetted(take fate: Fate, kept_fields: [Text]) -> Fate {
  claim accounting.is_vetted(result, old fate, kept_fields)

  :carried(writes) = fate else return fate
  if not writes.all(write => kept_fields.has(write.name)) {
    return :listed(:unknown_target, writes)
  }

  if writes.is_empty() or not writes.all(write => calls.is_writable(write.value)) {
    return :listed(:unwritable, writes)
  }

  fate
}

pub fn is_repeated(field: Field, fields: [Field]) -> Bool {
  fields.any(other => other.name == field.name and other.value != field.value)
}

// `unfixed` has the call's values that nobody has dealt with by hand.
pub fn paired_fate(
  field: Field,
  unfixed: [Field],
  pairing: Pairing,
  kept_fields: [Text],
  reuses: [RefName],
) -> Fate {
  claim pairing.is_followed_by(field.value, result)
  claim accounting.is_paired_by(
    Entry { field, fate: result },
    unfixed,
    pairing,
    kept_fields,
    reuses,
  )
  claim if result is :carried(writes) and unfixed.has(field) and pairing.covers(field.name) {
    fidelity.keeps_words(pairing, field.value, writes)
  }

  claim if result is :dropped { pairing is :drop(_) }
  claim if result is :carried(writes) {
    not writes.is_empty() and every write in writes { kept_fields.has(write.name) }
  }

  if is_repeated(field, unfixed) and not pairing.targets().is_empty() {
    return :listed(:repeated, headed_for(pairing.targets(), field.value))
  }

  made = pairing.fate_of(field.value, unfixed, reuses)
  proof fidelity.made_keeps_words(pairing, field, unfixed, made)
  vetted(made, kept_fields)
}

// A field that's filled in twice with different values isn't rewritten.
fn rewriting_of(field: Field, unfixed: [Field], list: [Rewrite]) -> Rewriting? {
  if list.is_empty() or is_repeated(field, unfixed) { return none }
  rewrites.apply_first(list, field.value)
}

// One of a pairing's values in a call, and what its rewrites do to it.
pub data Part { field: Field, effect: Effect }

pub fn Part.rewritten(self) -> Field {
  if @effect is :changed(became) { Field { name: @field.name, value: became } } else { @field }
}

pub fn parts_for(pairing: Pairing, unfixed: [Field], list: [Rewrite]) -> List<Part> {
  unfixed.filter(field => pairing.covers(field.name)).map(field => Part {
    field,
    effect: rewriting_of(field, unfixed, list)?.effect else :unchanged,
  })
}

// Why a rewrite of one part keeps them all from going through their pairing.
pub fn Part.obstacle(self, pairing: Pairing) -> Reason? {
  match @effect {
    :harms_footnote => :harmed_footnote(@field.name)
    // A comment that's left open could be closed by a later part, and hide its footnotes.
    :changed(became) if pairing is :join(_, _, _, _) and not calls.is_writable(became) =>
      :unwritable
    else => none
  }
}

// Where a listed value is headed, in the article's own words.
fn headed_unchanged(field: Field, parts: [Part], pairing: Pairing) -> List<Field> {
  if pairing is :join(_, _, _, _) {
    return pairing.fate_of(field.value, parts.map(part => part.field), []).headed()
  }

  headed_for(pairing.targets(), field.value)
}

// `own` goes through the pairing as if the article had what the rewrites make of `parts`.
fn rewritten_fate(own: Part, parts: [Part], pairing: Pairing, kept_fields: [Text]) -> Fate {
  require parts.has(own), pairing.covers(own.field.name), pairing.can_have_rewrites()
  claim accounting.is_rewritten_among(result, own, parts, pairing, kept_fields)
  claim (result is :dropped) == (own.effect == :emptied)
  claim if result is :listed(_, _) { pairing.is_followed_by(own.field.value, result) }
  claim if result is :carried(writes) {
    own.effect != :harms_footnote
      and pairing.is_followed_by(own.rewritten().value, result)
      and fidelity.keeps_words(pairing, own.rewritten().value, writes)
      and not writes.is_empty()
      and every write in writes { kept_fields.has(write.name) }
  }

  if own.effect == :emptied { return :dropped }

  left = parts.filter(part => part.effect != :emptied)
  if left.filter_map(part => part.obstacle(pairing)).first() is some(reason) {
    return :listed(reason, headed_unchanged(own.field, left, pairing))
  }

  fate = paired_fate(own.rewritten(), left.map(part => part.rewritten()), pairing, kept_fields, [])
  :listed(reason, _) = fate else return fate
  :listed(reason, headed_unchanged(own.field, left, pairing))
}
