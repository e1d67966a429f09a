// The form in which an editor says where one value goes, and how it's written there.
import widgets/dialog
import ../rules/calls { Field }
import ../rules/placing
import ../rules/report { Item }
import ../session
import ./values { FieldValue }

pub view PlaceDialog(title: Str, item: Item, on.place: List<Field>, on.close) {
  var typed = placing.first_writes(item.entry)

  live writes = @typed
    .filter(write => not write.value.is_blank())
    .map(write => Field { name: write.name, value: write.value.trim() })
  live gap = placing.gap_in(@writes, session.kept.fields)

  <dialog.AlertDialog class="roomy" aria-label="Place a value" on.close={on.close()}>
    <form on.submit={on.place(@writes)}>
      <h2>"Place a value in {title}"</h2>
      <FieldValue field={item.entry.field}/>
      for i in 0..@typed.size {
        <div class="placing">
          <select aria-label="Kept field {i + 1}" value={edit @typed[i].name}>
            <option value="">"Choose a kept field…"</option>
            for name in session.kept.fields { <option value={name}>{name}</option> }
          </select>
          <textarea aria-label="Value {i + 1}" rows="1" value={edit @typed[i].value}></textarea>
        </div>
      }
      <p class="muted" role="status">{@gap else "A row with no value is left out."}</p>
      <footer>
        <button type="button" class="ghost" on.click={@typed.push(Field { name: "", value: "" })}>
          "Add a field"
        </button>
        <button type="button" on.click={on.close()}>"Cancel"</button>
        <button class="primary" disabled={@gap is not none}>"Place it"</button>
      </footer>
    </form>
  </dialog.AlertDialog>
}
