// The form in which an editor says where one value goes, and how it's written there.
import widgets/dialog
import ../rules/calls { Field }
import ../rules/report { Item }
import ../session
import ./values { FieldValue }

fn first_writes(item: Item) -> List<Field> {
  headed = item.entry.headed()
  if headed.is_empty() { return [Field { name: "", value: item.entry.field.value }] }

  // A value that wasn't split is headed whole for each field, but should be written just once.
  is_rewritten = item.entry.rewriting?.effect is some(:changed(_) | :harms_footnote)
  if item.entry.fate is :listed(reason, _)
      and (is_rewritten or reason is :wrong_parts(_) | :repeated) {
    return [headed[0]] + headed[1..].map(write => Field { ..write, value: "" })
  }

  headed
}

fn gap_in(writes: [Field], kept_fields: [Text]) -> Text? {
  if writes.is_empty() {
    return "Write a value. To be rid of this one, cancel and drop it."
  }

  if writes.any(write => not kept_fields.has(write.name)) {
    return "Choose a kept field for each value."
  }

  if Set.of(writes.map(write => write.name)).size < writes.size {
    return "Use each kept field once."
  }

  if writes.any(write => not calls.is_writable(write.value)) {
    return "A stray bar, bracket, tag or comment would break the call."
  }

  none
}

pub view PlaceDialog(title: Str, item: Item, on.place: List<Field>, on.close) {
  var typed = first_writes(item)

  live writes = @typed
    .filter(write => not write.value.is_blank())
    .map(write => Field { name: write.name, value: write.value.trim() })
  live gap = gap_in(@writes, session.kept.fields)

  <dialog.AlertDialog class="roomy" aria-label="Place a value" on.close={on.close()}>
    <form on.submit={on.place(@writes)}>
      <h2>"Place a value in {title}"</h2>
      <FieldValue field={item.entry.field}/>
      for i in 0..@typed.size {
        <div class="placing">
          <select aria-label="Kept field {i + 1}" value={edit @typed[i].name}>
            <option value="">"Choose a kept field…"</option>
            for name in session.kept.fields { <option value={name}>{name}</option> }
          </select>
          <textarea aria-label="Value {i + 1}" rows="1" value={edit @typed[i].value}></textarea>
        </div>
      }
      <p class="muted" role="status">{@gap else "A row with no value is left out."}</p>
      <footer>
        <button type="button" class="ghost" on.click={@typed.push(Field { name: "", value: "" })}>
          "Add a field"
        </button>
        <button type="button" on.click={on.close()}>"Cancel"</button>
        <button class="primary" disabled={@gap is not none}>"Place it"</button>
      </footer>
    </form>
  </dialog.AlertDialog>
}
