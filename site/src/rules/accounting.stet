// What the ledger's entries have to say. Only claims use this, so it's never run.
import ./calls { Field }
import ./fates { Fate }
import ./fidelity
import ./fixes { Fix, fix_for, unfixed_fields }
import ./footnotes { RefName }
import ./ledger { Entry }
import ./pairings { Pairing }
import ./plan { Plan }
import ./rewrites { Rewrite }
import ./rewritten_values { Input, inputs_of }

// The value that its pairing goes by.
pub spec fn paired_value(entry: Entry) -> Text { entry.became() else entry.field.value }

// An editor dropped its field or that very value, or approved a rewrite that leaves nothing of it.
pub spec fn is_told_to_drop(entry: Entry, call: Int, plan: Plan, fixes: [Fix]) -> Bool {
  field = entry.field
  plan.pairings.has(:drop(field.name))
    or fixes.has(Fix { call, field, remedy: :drop })
    or (entry.became() == ""
      and plan.pairing_for(field.name) is some(pairing)
      and entry.rewriting == rewrites.apply_first(plan.rewrites_of(pairing), field.value))
}

// A dropped field's value goes unless its footnote is needed, or it was dealt with by hand.
pub spec fn follows_drop(
  entry: Entry,
  call: Int,
  plan: Plan,
  fixes: [Fix],
  reuses: [RefName],
) -> Bool {
  fix_for(fixes, call, entry.field) is not none
    or plan.pairing_for(entry.field.name) is not some(:drop(_))
    or fidelity.is_dropped_unless_needed(entry.field.value, reuses, entry.fate)
}

pub spec fn follows_pairing(entry: Entry, pairing: Pairing) -> Bool {
  if entry.became() == "" { return entry.fate is :dropped }
  pairing.is_followed_by(paired_value(entry), entry.fate)
}

// A value that a rewrite changed or dropped has lost and repeated none of its footnotes.
pub spec fn keeps_footnotes(entry: Entry) -> Bool {
  if entry.became() is some(became) { footnotes.has_footnotes_of(entry.field.value, became) }
}

pub spec fn follows_plan(entry: Entry, call: Int, plan: Plan, fixes: [Fix]) -> Bool {
  if fix_for(fixes, call, entry.field) is not none { return true }
  pairing = plan.pairing_for(entry.field.name) else return entry.fate is :listed(:unpaired, _)
  follows_pairing(entry, pairing)
}

// An editor's decision outranks any pairing. What's placed goes just there, in just those words.
pub spec fn follows_fix(entry: Entry, call: Int, fixes: [Fix], kept_fields: [Text]) -> Bool {
  fix = fix_for(fixes, call, entry.field) else return true
  entry.rewriting is none and match fix.remedy {
    :drop => entry.fate is :dropped
    :place(writes) if fidelity.can_be_written(writes, kept_fields) => entry.fate == :carried(writes)
    :place(writes) => entry.fate is :listed(_, headed) and headed == writes
  }
}

// What the pairing makes of the value is carried, unless it can't be written, or the value's field
// is filled in again with another.
spec fn is_paired_by(
  entry: Entry,
  unfixed: [Field],
  pairing: Pairing,
  kept_fields: [Text],
  reuses: [RefName],
) -> Bool {
  (name, value) = (entry.field.name, entry.field.value)
  if not pairing.targets().is_empty()
      and any other in unfixed { other.name == name and other.value != value } {
    return entry.fate is :listed(:repeated, headed)
      and every field in headed { field.value == value }
  }

  fidelity.is_made_and_vetted(pairing, value, unfixed, kept_fields, reuses, entry.fate)
}

// The value goes through its pairing as if the article had what the rewrites make of `inputs`. If
// it can't, it's listed in the article's own words.
pub spec fn is_rewritten_among(
  fate: Fate,
  own: Input,
  inputs: [Input],
  pairing: Pairing,
  kept_fields: [Text],
) -> Bool {
  if own.effect() == :emptied { return fate is :dropped }
  left = inputs.filter(input => input.effect() != :emptied)
  if (every input in left { input.obstacle(pairing) is none })
      and pairing.vetted_fate_of(
        own.rewritten(),
        left.map(input => input.rewritten()),
        kept_fields,
        [],
      ) is :carried(writes) {
    return fate == :carried(writes)
  }

  fate is :listed(_, headed)
    and (pairing is :join(_, _, _, _) or every field in headed { field.value == own.field.value })
}

// Unless a rewrite does something to one of the pairing's values, it's as if there were none.
pub spec fn is_entered_by(
  entry: Entry,
  unfixed: [Field],
  pairing: Pairing,
  list: [Rewrite],
  kept_fields: [Text],
  reuses: [RefName],
) -> Bool {
  if list.is_empty() or entry.field.is_repeated_in(unfixed) {
    return entry.rewriting is none and is_paired_by(entry, unfixed, pairing, kept_fields, reuses)
  }

  inputs = inputs_of(pairing, unfixed, list)
  own = Input { field: entry.field, rewriting: entry.rewriting }
  entry.rewriting == rewrites.apply_first(list, entry.field.value)
    and if every input in inputs { input.effect() == :unchanged } {
      is_paired_by(entry, unfixed, pairing, kept_fields, reuses)
    } else {
      is_rewritten_among(entry.fate, own, inputs, pairing, kept_fields)
    }
}

// `fields` are all of the call's.
pub spec fn has_paired_value(
  entry: Entry,
  fields: [Field],
  call: Int,
  plan: Plan,
  fixes: [Fix],
  kept_fields: [Text],
  reuses: [RefName],
) -> Bool {
  if fix_for(fixes, call, entry.field) is not none { return true }
  pairing = plan.pairing_for(entry.field.name) else return entry.headed().is_empty()
  unfixed = unfixed_fields(fields, call, fixes)
  is_entered_by(entry, unfixed, pairing, plan.rewrites_of(pairing), kept_fields, reuses)
    and if entry.fate is :carried(writes) {
      fidelity.keeps_words(pairing, paired_value(entry), writes)
    }
}
