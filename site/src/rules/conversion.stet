// Converts an article. The first claims of `convert` are the three rules of SPEC.md.
import ./accounting
import ./calls { Call, Field, Reading }
import ./clashes
import ./defaults { defaults_for }
import ./fixes { Fix }
import ./footnotes { RefName }
import ./ledger { Entry }
import ./markup
import ./plan { Plan }
import ./templates { Template }

// `text` is the new call, or none if it can't be written. `defaults` are those that it gets.
pub data Replacement { entries: List<Entry>, defaults: List<Field>, text: Text? }

// `text` is the new article, or none if its conversion is stopped. `defaulted` names the fields
// that have a default in that text.
pub data Outcome { replacements: List<Replacement>, text: Text?, defaulted: List<Text> }

// `reuses` has each reuse of a named footnote in the article.
pub fn convert(
  reading: Reading,
  plan: Plan,
  fixes: [Fix],
  kept: Template,
  reuses: [RefName],
) -> Outcome {
  // Rule 1. No filled-in value disappears silently.
  claim result.replacements.size == reading.calls.size
  claim every i, replacement in result.replacements {
    is_accounted_for(replacement, reading.calls[i], i, plan, fixes)
  }

  // Rule 2. Two different values that are headed for one field stop the whole article.
  claim every replacement in result.replacements {
    result.text is none or (has_no_clash(replacement.entries) and replacement.text is not none)
  }

  // Rule 3. Text outside the calls stays exactly as it was.
  claim if result.text is some(text) { text.bytes == with_new_calls(reading, result.replacements) }

  // All that `replace_call` claims holds for each call.
  claim every i, replacement in result.replacements {
    replacement == replace_call(reading.calls[i], i, plan, fixes, kept, reuses)
  }

  // A tangled article is stopped, and no other is without cause.
  claim if reading.is_tangled { result.text is none }
  claim if result.text is none {
    reading.is_tangled
      or any replacement in result.replacements { not has_no_cause_to_stop(replacement, kept) }
  }

  // The fields that got a default are reported in the kept template's order, so the new text has
  // nothing that's neither carried nor reported.
  claim if result.text is none {
    result.defaulted.is_empty()
  } else {
    result.defaulted == kept.fields.filter(name => any replacement in result.replacements {
      any default in replacement.defaults { default.name == name }
    })
  }

  claim result.text is none or every replacement in result.replacements {
    every field in calls.filled_fields(replacement.text else "") {
      is_carried(field, replacement.entries) or result.defaulted.has(field.name)
    }
  }

  var replacements = List<Replacement>()
  for i, call in reading.calls {
    replacements.push(replace_call(call, i, plan, fixes, kept, reuses))
  }

  text = if reading.is_tangled { none } else { assemble(reading, replacements) }
  defaulted = if text is none { [] } else { defaulted_in(replacements, kept.fields) }
  Outcome { replacements, text, defaulted }
}

fn replace_call(
  call: Call,
  index: Int,
  plan: Plan,
  fixes: [Fix],
  kept: Template,
  reuses: [RefName],
) -> Replacement {
  // `account` claims what becomes of each value, and `defaults_for` which defaults are due.
  claim result.entries == ledger.account(call.fields, index, plan, fixes, kept.fields, reuses)
  claim result.defaults == defaults_for(result.entries, plan, kept.fields)

  // The new call has each of its defaults, and nothing else that wasn't carried.
  claim if result.text is some(text) {
    every default in result.defaults { calls.filled_fields(text).has(default) }
  }

  claim invents_nothing(result, kept)

  // These are one call's share of what `convert` claims.
  claim is_accounted_for(result, call, index, plan, fixes)
  claim result.text is none or has_no_clash(result.entries)
  claim if has_no_cause_to_stop(result, kept) { result.text is not none }

  entries = ledger.account(call.fields, index, plan, fixes, kept.fields, reuses)
  defaults = defaults_for(entries, plan, kept.fields)
  prove every default in defaults { carried_to(default.name, entries) is none }
  prove every default in defaults { fields_to_write(entries, defaults, kept.fields).has(default) }
  Replacement { text: new_call(call, entries, defaults, kept), entries, defaults }
}

fn new_call(call: Call, entries: [Entry], defaults: [Field], kept: Template) -> Text? {
  if entries.any(entry => clashes.clash_of(entry, entries) is not none) { return none }
  fields = fields_to_write(entries, defaults, kept.fields)
  text = calls.write_call(kept.name(), fields, call)

  // The values were only tried one by one, and the kept template's names not at all. So the call is
  // read back before it's trusted.
  if not calls.reads_back(text, kept.name(), fields) { return none }
  text
}

// Each field is written once, in the kept template's order.
fn fields_to_write(entries: [Entry], defaults: [Field], kept_fields: [Text]) -> List<Field> {
  claim every field in result {
    kept_fields.has(field.name) and (is_carried(field, entries) or defaults.has(field))
  }

  claim every entry in entries {
    if entry.fate is :carried(writes) and every other in entries { clashes.agree(entry, other) } {
      every write in writes {
        if kept_fields.has(write.name) { result.has(write) }
      }
    }
  }

  kept_fields.filter_map(
    name => carried_to(name, entries) else defaults.first_where(it => it.name == name)
  )
}

fn carried_to(name: Str, entries: [Entry]) -> Field? {
  claim if result is some(field) { field.name == name and is_carried(field, entries) }
  claim result is not none or every entry in entries {
    if entry.fate is :carried(writes) {
      every write in writes { write.name != name }
    }
  }

  for entry in entries {
    :carried(writes) = entry.fate else continue
    if writes.first_where(write => write.name == name) is some(write) { return write }
  }

  none
}

fn assemble(reading: Reading, replacements: [Replacement]) -> Text? {
  require replacements.size == reading.calls.size
  claim (result is not none) == every replacement in replacements { replacement.text is not none }
  claim if result is some(text) { text.bytes == with_new_calls(reading, replacements) }

  var text = ""
  for i, replacement in replacements {
    text.add(reading.calls[i].lead)
    text.add(try replacement.text)
  }

  text + reading.tail
}

fn defaulted_in(replacements: [Replacement], kept_fields: [Text]) -> List<Text> {
  claim every replacement in replacements {
    every default in replacement.defaults {
      if kept_fields.has(default.name) { result.has(default.name) }
    }
  }

  kept_fields.filter(name => replacements.any(it => it.defaults.any(field => field.name == name)))
}

// From here on, this is what the claims mean. It's never run.

// Each filled-in value has an entry. It's only dropped if an editor said so, and if it's carried,
// it can be read back from the new call.
spec fn is_accounted_for(
  replacement: Replacement,
  call: Call,
  index: Int,
  plan: Plan,
  fixes: [Fix],
) -> Bool {
  replacement.entries.map(entry => entry.field) == call.fields
    and every entry in replacement.entries {
      match entry.fate {
        :dropped => accounting.is_told_to_drop(entry, index, plan, fixes)
        :carried(writes) => not writes.is_empty() and every write in writes {
          if replacement.text is some(text) { calls.filled_fields(text).has(write) }
        }
        :listed(_, _) => true
      }
    }
}

spec fn has_no_clash(entries: [Entry]) -> Bool {
  every a in entries {
    every b in entries { clashes.agree(a, b) }
  }
}

// The article, with other text in place of each call.
spec fn with_new_calls(reading: Reading, replacements: [Replacement]) -> [u8] {
  pieces = range_list(0, replacements.size).flat_map(i => {
    reading.calls[i].lead.bytes + (replacements[i].text else "").bytes
  })

  pieces + reading.tail.bytes
}

spec fn is_carried(field: Field, entries: [Entry]) -> Bool {
  any entry in entries { entry.fate is :carried(writes) and writes.has(field) }
}

// The new call is the kept template's, and has no value but its defaults and those that were
// carried.
spec fn invents_nothing(replacement: Replacement, kept: Template) -> Bool {
  if replacement.text is some(text) {
    calls.name_of(text) == kept.name() and every field in calls.filled_fields(text) {
      is_carried(field, replacement.entries) or replacement.defaults.has(field)
    }
  }
}

// No values clash, and there's no broken markup in what has to be written.
spec fn has_no_cause_to_stop(replacement: Replacement, kept: Template) -> Bool {
  has_no_clash(replacement.entries)
    and markup.is_plain_name(kept.name())
    and are_well_formed(replacement.defaults)
    and every entry in replacement.entries {
      if entry.fate is :carried(writes) { are_well_formed(writes) }
    }
}

spec fn are_well_formed(writes: [Field]) -> Bool {
  every write in writes {
    markup.is_plain_name(write.name) and markup.is_well_formed_value(write.value)
  }
}
