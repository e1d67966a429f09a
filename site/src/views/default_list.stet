// The kept fields' defaults, and the form in which an editor gives or changes one.
import fields
import icons { Icon }
import extra/data_table
import widgets/dialog
import ../rules/calls { Field }
import ../rules/defaults
import ../rules/report
import ../session
import ./single_click { SingleClickButton }
import ./wording

data DefaultRow { name: Text, value: Text, reach: Text }

DefaultRow is fields.Fields

fn reach(name: Str) -> Text {
  if not session.kept.fields.has(name) { return "None, since the kept template lacks this field" }
  report.count_defaulted(session.converted, name).with_noun("article", "articles")
}

live open_fields = session.kept.fields.filter(name => not session.current.plan.defaults.has(name))

pub view DefaultList() {
  var editing: Field? = none

  live rows = session.current.plan.defaults
    .map((name, value) => DefaultRow { name, value, reach: reach(name) })
    .sorted_by(row => session.kept.fields.find(row.name) else session.kept.fields.size)
  live columns = [
    data_table.column("name", "Kept field", sortable: false, cell_class: "wrap"),
    data_table.column("value", "Default", sortable: false, cell_class: "wrap"),
    data_table.column("reach", "Written in", sortable: false, cell_class: "wrap"),
    data_table.actions_column("Actions", width: 180),
  ]
  live table = data_table.table(@rows, row => row.name, @columns, is_paged: false)

  <section class="card stack defaults" tabindex="-1" aria-label="Defaults">
    <header class="row">
      <hgroup>
        <h2>"Defaults"</h2>
        <p class="muted">
          "A new call gets one where no value is carried to that field, or awaits repair for it."
        </p>
      </hgroup>
      <button
        class="small end"
        disabled={@open_fields.is_empty()}
        on.click={@editing = Field { name: "", value: "" }}
      >
        <Icon name={icons.plus}/>"Add a default…"
      </button>
    </header>
    if not @rows.is_empty() {
      <data_table.Table table={@table} label="Defaults">
        view cell(row, field) {
          <DefaultCell
            row={row}
            column={field}
            on.revise={@editing = Field { name: row.name, value: row.value }}
          />
        }
      </data_table.Table>
    }
    if @editing is some(initial) {
      <DefaultDialog
        initial={initial}
        on.close={@editing = none}
        on.save={
          @editing = none
          session.set_default(value.name, value.value)
        }
      />
    }
  </section>
}

view DefaultCell(row: DefaultRow, column: Str, on.revise) {
  match column {
    "name" => <code class="kept-name">{row.name}</code>
    "value" => <code class="field-value">{row.value}</code>
    "reach" => "{row.reach}"
    else => {
      <button
        class="ghost small"
        aria-label="Change the default for {row.name}"
        on.click={on.revise()}
      >
        "Change…"
      </button>
      <SingleClickButton
        class="ghost small"
        aria-label="Remove the default for {row.name}"
        on.press={session.remove_default(row.name)}
      >
        "Remove"
      </SingleClickButton>
    }
  }
}

// `initial` has no name if the default is a new one.
view DefaultDialog(initial: Field, on.save: Field, on.close) {
  var typed = initial

  live is_new = initial.name.is_empty()
  live default = Field { name: @typed.name, value: @typed.value.trim() }
  live gap: Str? = if @is_new and not @open_fields.has(@default.name) {
    "Choose a kept field."
  } else {
    defaults.fault_in(@default.value).map(fault => wording.default_refusal(fault))
  }

  <dialog.AlertDialog aria-label="A field's default" on.close={on.close()}>
    <form on.submit={on.save(@default)}>
      if @is_new {
        <h2>"Add a default"</h2>
        <label>
          "Kept field"
          <select value={edit @typed.name}>
            <option value="">"Choose…"</option>
            for name in @open_fields { <option value={name}>{name}</option> }
          </select>
        </label>
      } else {
        <h2>"Change the default for " <span class="kept-name">{initial.name}</span></h2>
      }
      <label>
        "Default value"
        <textarea rows="1" spellcheck="false" value={edit @typed.value}></textarea>
      </label>
      <p class="muted" role="status">
        {@gap else "It's written as typed, less spaces at its ends."}
      </p>
      <footer>
        <button type="button" on.click={on.close()}>"Cancel"</button>
        <button class="primary" disabled={@gap is not none}>"Save the default"</button>
      </footer>
    </form>
  </dialog.AlertDialog>
}
