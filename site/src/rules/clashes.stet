// Finds the values of a call that compete for one field.
import ./ledger { Entry }

// A different `value`, from the retiring field `source`, is headed for `target` too.
pub data Clash { target: Text, source: Text, value: Text }

pub fn clash_of(entry: Entry, entries: [Entry]) -> Clash? {
  claim (result is none) == every other in entries { agree(entry, other) }

  for other in entries {
    for theirs in other.headed() {
      if entry.headed().any(ours => ours.name == theirs.name and ours.value != theirs.value) {
        return Clash { target: theirs.name, source: other.field.name, value: theirs.value }
      }
    }
  }

  none
}

// Wherever these two are headed for the same field, they have the same value.
pub spec fn agree(a: Entry, b: Entry) -> Bool {
  every theirs in b.headed() {
    every ours in a.headed() { ours.name != theirs.name or ours.value == theirs.value }
  }
}
