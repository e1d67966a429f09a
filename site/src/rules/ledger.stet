// Accounts for each filled-in value of a call.
import ./accounting
import ./calls { Field }
import ./fates { Fate, headed_for, vetted }
import ./fidelity
import ./fixes { Fix, fix_for, unfixed_fields }
import ./footnotes { RefName }
import ./pairings { Pairing }
import ./plan { Plan }
import ./rewrites { Rewrite, Rewriting }
import ./rewritten_values { inputs_of, rewritten_fate }

// `field` is as the article has it, whatever a rewrite did.
pub data Entry { field: Field, fate: Fate, rewriting: Rewriting? = none }

pub fn Entry.headed(self) -> [Field] { @fate.headed() }

// What a rewrite changed the value to, which is empty if it dropped it. A listed value isn't
// changed.
pub fn Entry.became(self) -> Text? {
  if @fate is :listed(_, _) { return none }
  match try @rewriting?.effect {
    :changed(became) => became
    :emptied => ""
    :unchanged | :harms_footnote => none
  }
}

// `fields` are the filled-in ones of the article's call at this position. `reuses` has each reuse
// of a named footnote in the article.
pub fn account(
  fields: [Field],
  call: Int,
  plan: Plan,
  fixes: [Fix],
  kept_fields: [Text],
  reuses: [RefName],
) -> List<Entry> {
  // Each value has an entry. It's only dropped if an editor said so, and only carried to kept
  // fields.
  claim result.map(entry => entry.field) == fields
  claim every entry in result {
    if entry.fate is :dropped { accounting.is_told_to_drop(entry, call, plan, fixes) }
  }

  claim every entry in result {
    if entry.fate is :carried(writes) {
      not writes.is_empty() and every write in writes { kept_fields.has(write.name) }
    }
  }

  // A value that was dealt with by hand goes where the editor said.
  claim every entry in result { accounting.follows_fix(entry, call, fixes, kept_fields) }

  // Any other is headed where its approved pairing says.
  claim every entry in result { accounting.follows_plan(entry, call, plan, fixes) }

  // What's written there is what the pairing makes of it, or of what its entry says a rewrite made
  // of it, and has lost none of those words.
  claim every entry in result {
    accounting.has_paired_value(entry, fields, call, plan, fixes, kept_fields, reuses)
  }

  // A rewrite never loses or repeats a footnote.
  claim every entry in result { accounting.keeps_footnotes(entry) }

  // Dropping a field never takes away the source of a footnote that's used elsewhere.
  claim every entry in result { accounting.follows_drop(entry, call, plan, fixes, reuses) }

  unfixed = unfixed_fields(fields, call, fixes)
  var entries = List<Entry>()
  for field in fields {
    entry = if fix_for(fixes, call, field) is some(fix) {
      match fix.remedy {
        :place(writes) => Entry { field, fate: vetted(:carried(writes), kept_fields) }
        :drop => Entry { field, fate: :dropped }
      }
    } else if plan.pairing_for(field.name) is some(pairing) {
      paired_entry(field, unfixed, pairing, plan.rewrites_of(pairing), kept_fields, reuses)
    } else {
      Entry { field, fate: :listed(:unpaired, []) }
    }

    entries.push(entry)
  }

  entries
}

// `unfixed` has the call's values that nobody has dealt with by hand, and `list` has the pairing's
// rewrites.
pub fn paired_entry(
  field: Field,
  unfixed: [Field],
  pairing: Pairing,
  list: [Rewrite],
  kept_fields: [Text],
  reuses: [RefName],
) -> Entry {
  require unfixed.has(field), pairing.covers(field.name)
  require list.is_empty() or pairing.can_have_rewrites()
  claim result.field == field
    and accounting.follows_pairing(result, pairing)
    and accounting.keeps_footnotes(result)
  claim accounting.is_entered_by(result, unfixed, pairing, list, kept_fields, reuses)
  claim if pairing is :drop(_) {
    fidelity.is_dropped_unless_needed(field.value, reuses, result.fate)
  }

  claim if result.fate is :dropped {
    pairing is :drop(_)
      or (result.became() == "" and result.rewriting == rewrites.apply_first(list, field.value))
  }

  claim if result.fate is :carried(writes) {
    fidelity.keeps_words(pairing, accounting.paired_value(result), writes)
      and not writes.is_empty()
      and every write in writes { kept_fields.has(write.name) }
  }

  if field.is_repeated_in(unfixed) and not pairing.targets().is_empty() {
    return Entry { field, fate: :listed(:repeated, headed_for(pairing.targets(), field.value)) }
  }

  if list.is_empty() {
    return Entry { field, fate: pairing.vetted_fate_of(field, unfixed, kept_fields, reuses) }
  }

  inputs = inputs_of(pairing, unfixed, list)
  own = inputs.first_where(input => input.field == field) else panic("its pairing covers it")
  fate = if inputs.all(input => input.effect() == :unchanged) {
    pairing.vetted_fate_of(field, unfixed, kept_fields, reuses)
  } else {
    rewritten_fate(own, inputs, pairing, kept_fields)
  }

  Entry { field, fate, rewriting: own.rewriting }
}
