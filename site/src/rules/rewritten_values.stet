// Takes a call's values through their pairing as if the article had what its rewrites make of them.
import ./accounting
import ./calls { Field }
import ./fates { Fate, Reason, headed_for }
import ./fidelity
import ./pairings { Pairing }
import ./rewrites { Effect, Rewrite, Rewriting }

// One of the values that go into a pairing, and what the first rewrite that matches it does.
pub data Input { field: Field, rewriting: Rewriting? }

pub fn Input.effect(self) -> Effect { @rewriting?.effect else :unchanged }

pub fn Input.rewritten(self) -> Field {
  if @effect() is :changed(became) { Field { name: @field.name, value: became } } else { @field }
}

// Why a rewrite of one input keeps them all from going through their pairing.
pub fn Input.obstacle(self, pairing: Pairing) -> Reason? {
  match @effect() {
    :harms_footnote => :harmed_footnote(@field.name)
    // A comment that's left open could be closed by a later part, and hide its footnotes.
    :changed(became) if pairing is :join(_, _, _, _) and not calls.is_writable(became) =>
      :unwritable
    else => none
  }
}

// A field that's filled in twice with different values isn't rewritten.
pub fn inputs_of(pairing: Pairing, unfixed: [Field], list: [Rewrite]) -> List<Input> {
  unfixed.filter(field => pairing.covers(field.name)).map(field => Input {
    field,
    rewriting: if field.is_repeated_in(unfixed) {
      none
    } else {
      rewrites.apply_first(list, field.value)
    },
  })
}

// What becomes of `own`, which is one of the inputs. A pairing that has rewrites is never a drop,
// so the article's reuses of footnotes don't matter here.
pub fn rewritten_fate(own: Input, inputs: [Input], pairing: Pairing, kept_fields: [Text]) -> Fate {
  proved require inputs.has(own), pairing.covers(own.field.name), pairing.can_have_rewrites()
  proved require pairing.targets().is_empty()
    or every other in inputs { other.field.name != own.field.name or other == own }
  claim accounting.is_rewritten_among(result, own, inputs, pairing, kept_fields)
  claim (result is :dropped) == (own.effect() == :emptied)
  claim if result is :listed(_, _) { pairing.is_followed_by(own.field.value, result) }
  claim if result is :carried(writes) {
    own.effect() != :harms_footnote
      and pairing.is_followed_by(own.rewritten().value, result)
      and fidelity.keeps_words(pairing, own.rewritten().value, writes)
      and not writes.is_empty()
      and every write in writes { kept_fields.has(write.name) }
  }

  if own.effect() == :emptied { return :dropped }

  left = inputs.filter(input => input.effect() != :emptied)
  if left.filter_map(input => input.obstacle(pairing)).first() is some(reason) {
    return :listed(reason, headed_unchanged(own.field, left, pairing))
  }

  fields = left.map(input => input.rewritten())
  fate = pairing.vetted_fate_of(own.rewritten(), fields, kept_fields, [])
  :listed(reason, _) = fate else return fate
  :listed(reason, headed_unchanged(own.field, left, pairing))
}

// Where a listed value is headed, in the article's own words.
fn headed_unchanged(field: Field, inputs: [Input], pairing: Pairing) -> List<Field> {
  if pairing is :join(_, _, _, _) {
    return pairing.fate_of(field.value, inputs.map(input => input.field), []).headed()
  }

  headed_for(pairing.targets(), field.value)
}
