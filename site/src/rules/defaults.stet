// A default is what a kept field gets in a new call that has no value for it, carried or listed.
import ./calls { Field }
import ./ledger { Entry }
import ./markup
import ./plan { Plan }

// The defaults that a call with these entries gets, in the kept template's order.
pub fn defaults_for(entries: [Entry], plan: Plan, kept_fields: [Text]) -> List<Field> {
  // Each is one that the editors gave, word for word.
  claim every default in result { is_usable(default, plan, kept_fields) }

  // None replaces a value that's carried, or stands in for one that awaits repair.
  claim every default in result { contradicts_nothing(default, entries) }

  // None is left out for any other reason.
  claim every default: Field {
    if is_usable(default, plan, kept_fields) and contradicts_nothing(default, entries) {
      result.has(default)
    }
  }

  kept_fields.filter_map(name => {
    value = try plan.defaults.get(name)
    if is_spoken_for(name, entries) { return none }

    // The form refuses one that can't be written, but a save may have been edited by hand.
    if not calls.is_writable(value) { return none }
    Field { name, value }
  })
}

// Whether a value is carried to this kept field, or may yet be placed there. A listed one that's
// headed nowhere is taken to be meant for the field of its own name.
fn is_spoken_for(name: Str, entries: [Entry]) -> Bool {
  entries.any(entry => match entry.fate {
    :listed(_, []) => entry.field.name == name
    :listed(_, headed) | :carried(headed) => headed.any(field => field.name == name)
    :dropped => false
  })
}

// It's the default of a kept field, and can be written.
spec fn is_usable(default: Field, plan: Plan, kept_fields: [Text]) -> Bool {
  plan.defaults.get(default.name) == default.value
    and kept_fields.has(default.name)
    and calls.is_writable(default.value)
}

// No value is headed for its field, and no listed value that's headed nowhere has that field's
// name.
spec fn contradicts_nothing(default: Field, entries: [Entry]) -> Bool {
  every entry in entries {
    (every field in entry.headed() { field.name != default.name })
      and not (entry.fate is :listed(_, []) and entry.field.name == default.name)
  }
}

// Why a default can't be used.
pub type Fault = empty | only_comment | spills

pub fn fault_in(value: Str) -> Fault? {
  // The form takes just those that a conversion will write, which include all well-formed ones.
  claim (result is none) == calls.is_writable(value)
  claim if markup.is_well_formed_value(value) { result is none }

  if calls.is_writable(value) { return none }
  if value.is_blank() { return :empty }
  if calls.is_filled_in(value) { :spills } else { :only_comment }
}
