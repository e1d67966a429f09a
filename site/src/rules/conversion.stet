// Converts an article. The claims here are the three rules of SPEC.md.
import ./accounting
import ./calls { Call, Field, Reading }
import ./clashes
import ./fixes { Fix }
import ./footnotes { RefName }
import ./ledger { Entry }
import ./markup
import ./plan { Plan }
import ./templates { Template }

part proofs/conversion

// `text` is the new call, or none if it can't be written. `defaults` are those that it gets.
pub data Replacement { entries: List<Entry>, defaults: List<Field>, text: Text? }

// `text` is the new article, or none if its conversion is stopped. `defaulted` names the fields
// that have a default in that text.
pub data Outcome { replacements: List<Replacement>, text: Text?, defaulted: List<Text> }

spec fn is_carried(field: Field, entries: [Entry]) -> Bool {
  any entry in entries { entry.fate is :carried(writes) and writes.has(field) }
}

spec fn has_carried_value(name: Str, entries: [Entry]) -> Bool {
  any entry in entries {
    entry.fate is :carried(writes) and any write in writes { write.name == name }
  }
}

// Each field is written once, in the kept template's order.
fn fields_to_write(entries: [Entry], defaults: [Field], kept_fields: [Text]) -> List<Field> {
  claim every field in result {
    kept_fields.has(field.name)
      and (is_carried(field, entries)
        or (defaults.has(field) and not has_carried_value(field.name, entries)))
  }

  claim every entry in entries {
    if entry.fate is :carried(writes) and every other in entries { clashes.agree(entry, other) } {
      every write in writes {
        if kept_fields.has(write.name) { result.has(write) }
      }
    }
  }

  kept_fields.filter_map(
    name => carried_to(name, entries) else defaults.first_where(it => it.name == name)
  )
}

fn carried_to(name: Str, entries: [Entry]) -> Field? {
  claim if result is some(field) { field.name == name and is_carried(field, entries) }
  claim result is not none or every entry in entries {
    if entry.fate is :carried(writes) {
      every write in writes { write.name != name }
    }
  }

  for entry in entries {
    :carried(writes) = entry.fate else continue
    if writes.first_where(write => write.name == name) is some(write) { return write }
  }

  none
}

// Whether a listed value may yet be placed in this kept field. One that's headed nowhere is taken
// to be meant for the field of its own name.
fn is_awaited(name: Str, entries: [Entry]) -> Bool {
  entries.any(entry => match entry.fate {
    :listed(_, []) => entry.field.name == name
    :listed(_, headed) => headed.any(field => field.name == name)
    :carried(_) | :dropped => false
  })
}

// Whether this is the default of a kept field that no value is carried to or listed for, and can be
// written.
spec fn is_due(default: Field, entries: [Entry], plan: Plan, kept_fields: [Text]) -> Bool {
  plan.defaults.get(default.name) == default.value
    and kept_fields.has(default.name)
    and not has_carried_value(default.name, entries)
    and contradicts_nothing([default], entries)
    and calls.is_writable(default.value)
}

fn defaults_for(entries: [Entry], plan: Plan, kept_fields: [Text]) -> List<Field> {
  claim every field: Field {
    result.has(field) == is_due(field, entries, plan, kept_fields)
  }

  claim if plan.defaults.is_empty() { result.is_empty() }

  kept_fields.filter_map(name => {
    value = try plan.defaults.get(name)
    if carried_to(name, entries) is not none or is_awaited(name, entries) { return none }

    // The form refuses one that can't be written, but a save may have been edited by hand.
    if not calls.is_writable(value) { return none }
    Field { name, value }
  })
}

fn new_call(call: Call, entries: [Entry], defaults: [Field], kept: Template) -> Text? {
  if entries.any(entry => clashes.clash_of(entry, entries) is not none) { return none }
  fields = fields_to_write(entries, defaults, kept.fields)
  text = calls.write_call(kept.name(), fields, call)

  // The values were only tried one by one, and the kept template's names not at all. So the call is
  // read back before it's trusted.
  if not calls.reads_back(text, kept.name(), fields) { return none }
  text
}

// Each filled-in value has an entry. It's only dropped if an editor said so, and if it's carried,
// it can be read back from the new call.
pub spec fn is_accounted_for(
  replacement: Replacement,
  call: Call,
  index: Int,
  plan: Plan,
  fixes: [Fix],
) -> Bool {
  replacement.entries.map(entry => entry.field) == call.fields
    and every entry in replacement.entries {
      match entry.fate {
        :dropped => accounting.is_told_to_drop(entry, index, plan, fixes)
        :carried(writes) => not writes.is_empty() and every write in writes {
          if replacement.text is some(text) { calls.filled_fields(text).has(write) }
        }
        :listed(_, _) => true
      }
    }
}

spec fn has_paired_values(
  replacement: Replacement,
  call: Call,
  index: Int,
  plan: Plan,
  fixes: [Fix],
  kept: Template,
  reuses: [RefName],
) -> Bool {
  every entry in replacement.entries {
    accounting.has_paired_value(entry, call.fields, index, plan, fixes, kept.fields, reuses)
  }
}

pub spec fn has_no_clash(entries: [Entry]) -> Bool {
  every a in entries {
    every b in entries { clashes.agree(a, b) }
  }
}

// The new call has just the defaults that are due to it, and each can be read back from it.
pub spec fn has_its_defaults(replacement: Replacement, plan: Plan, kept: Template) -> Bool {
  (every field: Field {
    replacement.defaults.has(field) == is_due(field, replacement.entries, plan, kept.fields)
  })
    and if replacement.text is some(text) {
      every default in replacement.defaults { calls.filled_fields(text).has(default) }
    }
}

// A field that a value is carried to has nothing else in the new call, not even further on.
pub spec fn replaces_nothing(replacement: Replacement) -> Bool {
  if replacement.text is some(text) {
    every field in calls.filled_fields(text) {
      if has_carried_value(field.name, replacement.entries) {
        is_carried(field, replacement.entries)
      }
    }
  }
}

// No default is in a field for which a value is headed, or that has the name of a listed value
// which is headed nowhere.
spec fn contradicts_nothing(defaults: [Field], entries: [Entry]) -> Bool {
  every default in defaults {
    every entry in entries {
      (every field in entry.headed() { field.name != default.name })
        and not (entry.fate is :listed(_, []) and entry.field.name == default.name)
    }
  }
}

// The new call is the kept template's, and has no value but its defaults and those that were
// carried.
pub spec fn invents_nothing(replacement: Replacement, kept: Template) -> Bool {
  if replacement.text is some(text) {
    calls.name_of(text) == kept.name() and every field in calls.filled_fields(text) {
      is_carried(field, replacement.entries) or replacement.defaults.has(field)
    }
  }
}

// No values clash, and there's no broken markup in what has to be written.
pub spec fn has_no_cause_to_stop(replacement: Replacement, kept: Template) -> Bool {
  has_no_clash(replacement.entries)
    and markup.is_plain_name(kept.name())
    and are_well_formed(replacement.defaults)
    and every entry in replacement.entries {
      if entry.fate is :carried(writes) { are_well_formed(writes) }
    }
}

spec fn are_well_formed(writes: [Field]) -> Bool {
  every write in writes {
    markup.is_plain_name(write.name) and markup.is_well_formed_value(write.value)
  }
}

fn replace_call(
  call: Call,
  index: Int,
  plan: Plan,
  fixes: [Fix],
  kept: Template,
  reuses: [RefName],
) -> Replacement {
  claim is_accounted_for(result, call, index, plan, fixes)
  claim every entry in result.entries { accounting.follows_plan(entry, index, plan, fixes) }
  claim every entry in result.entries { accounting.follows_fix(entry, index, fixes, kept.fields) }
  claim has_paired_values(result, call, index, plan, fixes, kept, reuses)
  claim every entry in result.entries { accounting.keeps_footnotes(entry) }
  claim every entry in result.entries { accounting.follows_drop(entry, index, plan, fixes, reuses) }
  claim invents_nothing(result, kept)
  claim has_its_defaults(result, plan, kept)
  claim replaces_nothing(result)
  claim if plan.defaults.is_empty() { result.defaults.is_empty() }
  claim contradicts_nothing(result.defaults, result.entries)
  claim result.text is none or has_no_clash(result.entries)
  claim if has_no_cause_to_stop(result, kept) { result.text is not none }

  entries = ledger.account(call.fields, index, plan, fixes, kept.fields, reuses)
  defaults = defaults_for(entries, plan, kept.fields)
  Replacement { text: new_call(call, entries, defaults, kept), entries, defaults }
}

// The article, with other text in place of each call.
pub spec fn with_new_calls(reading: Reading, replacements: [Replacement]) -> [u8] {
  pieces = range_list(0, replacements.size).flat_map(i => {
    reading.calls[i].lead.bytes + (replacements[i].text else "").bytes
  })

  pieces + reading.tail.bytes
}

fn assemble(reading: Reading, replacements: [Replacement]) -> Text? {
  require replacements.size == reading.calls.size
  claim (result is not none) == every replacement in replacements { replacement.text is not none }
  claim if result is some(text) { text.bytes == with_new_calls(reading, replacements) }

  var text = ""
  for i, replacement in replacements {
    text.add(reading.calls[i].lead)
    text.add(try replacement.text)
  }

  text + reading.tail
}

fn defaulted_in(replacements: [Replacement], kept_fields: [Text]) -> List<Text> {
  claim every replacement in replacements {
    every default in replacement.defaults {
      if kept_fields.has(default.name) { result.has(default.name) }
    }
  }

  kept_fields.filter(name => replacements.any(it => it.defaults.any(field => field.name == name)))
}

// `reuses` has each reuse of a named footnote in the article.
pub fn convert(
  reading: Reading,
  plan: Plan,
  fixes: [Fix],
  kept: Template,
  reuses: [RefName],
) -> Outcome {
  // No filled-in value disappears silently.
  claim result.replacements.size == reading.calls.size
  claim every i, replacement in result.replacements {
    is_accounted_for(replacement, reading.calls[i], i, plan, fixes)
  }

  // Each is headed where its approved pairing says, unless it was dealt with by hand.
  claim every i, replacement in result.replacements {
    every entry in replacement.entries { accounting.follows_plan(entry, i, plan, fixes) }
  }

  // What's written there is what the pairing makes of it, or of what its entry says a rewrite made
  // of it, and has lost none of those words.
  claim every i, replacement in result.replacements {
    has_paired_values(replacement, reading.calls[i], i, plan, fixes, kept, reuses)
  }

  // A rewrite never loses or repeats a footnote.
  claim every replacement in result.replacements {
    every entry in replacement.entries { accounting.keeps_footnotes(entry) }
  }

  // Dropping a field never takes away the source of a footnote that's used elsewhere.
  claim every i, replacement in result.replacements {
    every entry in replacement.entries { accounting.follows_drop(entry, i, plan, fixes, reuses) }
  }

  // A value that was dealt with by hand goes where the editor said.
  claim every i, replacement in result.replacements {
    every entry in replacement.entries { accounting.follows_fix(entry, i, fixes, kept.fields) }
  }

  // Two different values that are headed for one field stop the whole article.
  claim every replacement in result.replacements {
    result.text is none or (has_no_clash(replacement.entries) and replacement.text is not none)
  }

  claim if reading.is_tangled { result.text is none }

  // No article is stopped without cause.
  claim if result.text is none {
    reading.is_tangled
      or any replacement in result.replacements { not has_no_cause_to_stop(replacement, kept) }
  }

  claim every replacement in result.replacements { invents_nothing(replacement, kept) }

  // Each call gets a kept field's default just where none of its values is meant for that field.
  claim every replacement in result.replacements { has_its_defaults(replacement, plan, kept) }

  // A default never replaces a value that's carried to its field.
  claim every replacement in result.replacements { replaces_nothing(replacement) }

  // Nor does it stand in for one that awaits repair.
  claim every replacement in result.replacements {
    contradicts_nothing(replacement.defaults, replacement.entries)
  }

  // The fields that got a default are reported in the kept template's order.
  claim if result.text is none {
    result.defaulted.is_empty()
  } else {
    result.defaulted == kept.fields.filter(name => any replacement in result.replacements {
      any default in replacement.defaults { default.name == name }
    })
  }

  // Whatever the new text has in a field, that was carried there, or else the field is reported.
  claim result.text is none or every replacement in result.replacements {
    every field in calls.filled_fields(replacement.text else "") {
      is_carried(field, replacement.entries) or result.defaulted.has(field.name)
    }
  }

  // Without defaults, nothing is reported, and so all that's written was carried.
  claim if plan.defaults.is_empty() { result.defaulted.is_empty() }

  // Text outside the calls stays exactly as it was.
  claim if result.text is some(text) { text.bytes == with_new_calls(reading, result.replacements) }

  var replacements = List<Replacement>()
  for i, call in reading.calls {
    invariant replacements.size == i
    invariant every k, done in replacements {
      every entry in done.entries { accounting.follows_fix(entry, k, fixes, kept.fields) }
    }

    replacement = replace_call(call, i, plan, fixes, kept, reuses)
    replacements.push(replacement)
    prove has_paired_values(replacements[i], reading.calls[i], i, plan, fixes, kept, reuses)
    prove every k, done in replacements {
      has_paired_values(done, reading.calls[k], k, plan, fixes, kept, reuses)
    } by {
      if k == i {
        paired_at_same_place(replacements, reading.calls, i, k, plan, fixes, kept, reuses)
      }
    }
  }

  text = if reading.is_tangled { none } else { assemble(reading, replacements) }
  defaulted = if text is none { [] } else { defaulted_in(replacements, kept.fields) }
  Outcome { replacements, text, defaulted }
}
