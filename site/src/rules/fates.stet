// What can become of one filled-in value.
import ./calls { Field }
import ./fidelity
import ./units { Unconvertible }

// Why a value needs repair.
pub type Reason =
  | unpaired
  | left_by_choice
  | unconvertible(Unconvertible)
  | wrong_parts(wanted: Int)
  | missing_part(source: Text)
  | equals_sign(source: Text)
  | harmed_footnote(source: Text)
  | reused_footnote(name: Text)
  | repeated
  | unknown_target
  | unwritable

// A value that's listed for repair remembers where it was headed.
pub type Fate = carried(writes: List<Field>) | dropped | listed(reason: Reason, headed: List<Field>)

pub fn Fate.headed(self) -> [Field] {
  match self {
    :carried(fields) | :listed(_, fields) => fields
    :dropped => []
  }
}

pub fn headed_for(targets: [Text], value: Str) -> List<Field> {
  targets.map(name => Field { name, value })
}

// A value that's written to a field which the kept template lacks would never be shown.
pub fn vetted(take fate: Fate, kept_fields: [Text]) -> Fate {
  claim fidelity.is_vetted(result, old fate, kept_fields)

  :carried(writes) = fate else return fate
  if not writes.all(write => kept_fields.has(write.name)) {
    return :listed(:unknown_target, writes)
  }

  if writes.is_empty() or not writes.all(write => calls.is_writable(write.value)) {
    return :listed(:unwritable, writes)
  }

  fate
}
