// The screen that lists what needs hand repair, and lets editors do it on the spot.
import fields
import icons { Icon }
import extra/data_table
import ../proposals/drafts { Draft }
import ../rules/calls { Field }
import ../rules/fixes { Fix, Remedy }
import ../rules/repair_list { Repair }
import ../rules/rewrites
import ../session
import ./clipboard
import ./pairing_dialog { PairingDialog }
import ./place_dialog { PlaceDialog }
import ./single_click { SingleClickButton }
import ./values { FateOf, FieldValue }

data RepairRow { position: Int, title: Text, effect: Text, value: Text, problem: Text }

RepairRow is fields.Fields

live repairs = repair_list.gather(session.converted)

fn row_for(position: Int, repair: Repair) -> RepairRow {
  RepairRow {
    position,
    title: repair.title,
    effect: if repair.is_stopped { "Article stopped" } else { "Value left out" },
    value: repair.item.map(item => "{item.entry.field.name} = {item.entry.field.value}") else "",
    problem: repair.problem,
  }
}

fn mend(repair: Repair, remedy: Remedy) {
  item = repair.item else return
  session.set_fix(repair.article, Fix { call: item.call, field: item.entry.field, remedy })
}

// The approved pairing of this value, with a new first rewrite, if it's one that can have any.
fn draft_for_all_like(field: Field) -> Draft? {
  pairing = try session.current.plan.pairing_for(field.name)
  if not pairing.can_have_rewrites() { return none }
  Draft(
    field.name,
    pairing,
    [rewrites.like(field.value)] + session.current.plan.rewrites_of(pairing),
  )
}

pub view RepairScreen() {
  var placing: Repair? = none
  var rewriting: Draft? = none

  live rows = List.filled_by(@repairs.size, position => row_for(position, @repairs[position]))
  live columns = [
    data_table.column("title", "Article"),
    data_table.column("effect", "Effect", filter: true),
    data_table.column("value", "Value", cell_class: "wrap"),
    data_table.column("problem", "Problem", cell_class: "wrap"),
    data_table.actions_column("Actions", width: 310),
  ]
  live table = data_table.table(@rows, row => "{row.position}", @columns)

  <section class="card stack repairs" tabindex="-1">
    <header class="row">
      <hgroup>
        <h2>"Needs hand repair"</h2>
        <p class="muted">
          "Place or drop each value here, or take the list to the wiki and share out the work."
        </p>
      </hgroup>
      <button
        class="end"
        on.click={clipboard.copy_text(repair_list.as_wikitext(session.converted))}
      >
        <Icon name={icons.clipboard_list}/>"Copy the list as wikitext"
      </button>
    </header>
    <data_table.DataTable
      table={@table}
      label="Repairs"
      empty="Nothing needs repair. Every value is carried over or dropped on purpose."
    >
      view cell(row, field) {
        if @repairs.get(row.position) is some(repair) {
          <RepairCell
            repair={repair}
            row={row}
            column={field}
            on.place={@placing = repair}
            on.rewrite={@rewriting = value}
          />
        }
      }
    </data_table.DataTable>
  </section>
  <Repaired/>
  if @placing is some(repair) and repair.item is some(item) {
    <PlaceDialog
      key={repair.article}
      title={repair.title}
      item={item}
      on.close={@placing = none}
      on.place={
        mend(repair, :place(value))
        @placing = none
      }
    />
  }
  if @rewriting is some(draft) {
    <PairingDialog
      initial={draft}
      on.close={@rewriting = none}
      on.approve={
        @rewriting = none
        session.approve(value.pairing(), value.rewrites())
      }
    />
  }
}

view RepairCell(repair: Repair, row: RepairRow, column: Str, on.place, on.rewrite: Draft) {
  match column {
    "title" => "{row.title}"
    "effect" => <span
      class="badge"
      class.danger={repair.is_stopped}
      class.warning={not repair.is_stopped}
    >
      {row.effect}
    </span>
    "value" => if repair.item is some(item) { <FieldValue field={item.entry.field}/> }
    "problem" => "{row.problem}"
    else => if repair.item is some(item) {
      if draft_for_all_like(item.entry.field) is some(draft) {
        <button
          class="ghost small"
          aria-label="Rewrite all like this… {row.value} in {row.title}"
          on.click={on.rewrite(draft)}
        >
          "Rewrite all like this…"
        </button>
      }
      <button class="small" aria-label="Place {row.value} in {row.title}" on.click={on.place()}>
        "Place…"
      </button>
      <SingleClickButton
        class="ghost small"
        aria-label="Drop {row.value} from {row.title}"
        on.press={mend(repair, :drop)}
      >
        "Drop"
      </SingleClickButton>
    }
  }
}

view Repaired() {
  if not session.converted.any(article => article.items.any(item => article.is_fixed(item))) {
    return
  }

  <section class="card stack">
    <h2>"Repaired here"</h2>
    <ul class="list repaired">
      for article in session.converted {
        for i, item in article.items key i {
          if not article.is_fixed(item) { continue }
          <li>
            <span>{article.title}</span>
            <FieldValue field={item.entry.field}/>
            <div><FateOf item={item}/></div>
            <SingleClickButton
              class="ghost small"
              aria-label="Revert {item.entry.field.name} in {article.title}"
              on.press={session.remove_fix(article.id, item)}
            >
              "Revert"
            </SingleClickButton>
          </li>
        }
      }
    </ul>
  </section>
}
