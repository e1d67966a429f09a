// What the form for placing a value by hand starts with, and what it takes.
import ./calls { Field }
import ./ledger { Entry }

pub fn first_writes(entry: Entry) -> List<Field> {
  headed = entry.headed()
  if headed.is_empty() { return [Field { name: "", value: entry.field.value }] }
  if not is_headed_whole(entry) { return headed }

  // A value that wasn't split should still be written just once.
  [headed[0]] + headed[1..].map(write => Field { ..write, value: "" })
}

// Whether each of a split's fields is waiting for all of the value, and not for a part of it.
fn is_headed_whole(entry: Entry) -> Bool {
  :listed(reason, _) = entry.fate else return false

  // Once a rewrite has touched a value, it's listed in the article's own words. So it's whole even
  // if what it became did split, and the reason is only that a part can't be written.
  entry.rewriting?.effect is some(:changed(_) | :harms_footnote)
    or reason is :wrong_parts(_) | :repeated
}

// Says what has to be put right before these can be placed.
pub fn gap_in(writes: [Field], kept_fields: [Text]) -> Text? {
  if writes.is_empty() {
    return "Write a value. To be rid of this one, cancel and drop it."
  }

  if writes.any(write => not kept_fields.has(write.name)) {
    return "Choose a kept field for each value."
  }

  if Set.of(writes.map(write => write.name)).size < writes.size {
    return "Use each kept field once."
  }

  if writes.any(write => not calls.is_writable(write.value)) {
    return "A stray bar, bracket, tag or comment would break the call."
  }

  none
}
