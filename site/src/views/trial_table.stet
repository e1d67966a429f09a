// What one pairing does to each article, with the worst first.
import fields
import extra/data_table
import ../rules/ledger { Entry }
import ../rules/trials { Trial, Verdict }
import ./values { Became, FateOf, FieldValue, Mark }

data TrialRow { position: Int, title: Text }

TrialRow is fields.Fields

pub view TrialTable(tried: List<Trial>) {
  live shown =
    tried.filter(trial => trial.verdict != :unused).sorted_by(trial => -Int(trial.verdict))
  live rows =
    List.filled_by(@shown.size, position => TrialRow { position, title: @shown[position].title })
  live columns = [
    data_table.column("title", "Article", sortable: false, cell_class: "wrap"),
    data_table.column("before", "Now", cell_class: "wrap", has_data: false),
    data_table.column("after", "Becomes", cell_class: "wrap", has_data: false),
  ]
  live table = data_table.table(@rows, row => "{row.position}", @columns)

  <ul class="legend verdicts" aria-label="Articles by verdict">
    for verdict in Verdict.all.reversed() {
      count = tried.count(trial => trial.verdict == verdict)
      if count > 0 {
        <li><Mark verdict={verdict}/>"{verdict.label}: " <b>"{count}"</b></li>
      }
    }
  </ul>
  <data_table.Table
    table={@table}
    label="Trial on each article"
    class="trials"
    empty="No sample article fills this in."
  >
    view cell(row, field) {
      if @shown.get(row.position) is some(trial) { <TrialCell trial={trial} column={field}/> }
    }
  </data_table.Table>
  if @rows.size > data_table.Query {}.page_size { <data_table.Footer table={@table}/> }
}

view TrialCell(trial: Trial, column: Str) {
  match column {
    "title" => <span class="marked"><Mark verdict={trial.verdict}/>{trial.title}</span>
    "before" => <div>
      for i, item in trial.items key i { <FieldValue field={item.entry.field}/> }
    </div>
    else => <div>
      for i, item in trial.items key i {
        // The parts of a join share one result.
        if i == 0
            or trial.items[i - 1].entry.fate != item.entry.fate
            or trial.items[i - 1].call != item.call {
          <FateOf item={item}/>
        }
        <RewriteNote entry={item.entry}/>
      }
    </div>
  }
}

// What a rewrite made of a value before its pairing had it, and what its unused holes took.
view RewriteNote(entry: Entry) {
  became = entry.became() else return

  <div class="rewrite-note">
    <Became text={became}/>
    for i, taken in entry.rewriting?.left_out else [] key i {
      <p class="left-out">"Left out: " <code>{taken}</code></p>
    }
  </div>
}
