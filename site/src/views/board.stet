// Every pairing against every article, at a glance.
import icons { Icon }
import ../proposals/agenda { Line }
import ../rules/pairings { Pairing }
import ../rules/trials { Trial, Verdict }
import ../session
import ./values { Mark }
import ./wording

// With more articles than this, each line has one bar in place of a mark for each.
const max_columns = 14

pub view Board(selected: Str, on.select: Text) {
  <div class="board">
    <div class="board-head" aria-hidden="true">
      <div class="wire">
        <span class="retiring-name">"Retiring"</span>
        <span></span>
        <span class="kept-name">"Kept"</span>
      </div>
      if session.converted.size <= max_columns {
        <div class="marks titles">
          for article in session.converted { <span><span>{article.title}</span></span> }
        </div>
      } else {
        <div>"{session.converted.size.with_commas()} articles"</div>
      }
    </div>
    for line in session.lines key line.row.field {
      <BoardLine
        line={line}
        is_selected={line.row.field == selected}
        on.select={on.select(line.row.field)}
      />
    }
  </div>
  <ul class="legend" aria-hidden="true">
    for verdict in Verdict.all { <li><Mark verdict={verdict}/>{verdict.label}</li> }
  </ul>
}

view BoardLine(line: Line, is_selected: Bool, on.select) {
  <button
    class="plain board-line stage-{line.row.stage.name}"
    aria-label="{line.row.pairing.sources().join(" and ")}, {line.row.stage.name}"
    aria-current={if is_selected { "true" } else { "false" }}
    on.click={on.select()}
  >
    <Wire pairing={line.row.pairing} is_unmatched={line.row.stage == :unmatched}/>
    <Marks tried={line.trials}/>
    <span class="stage">
      <Icon
        name={if line.row.stage == :approved { icons.circle_check } else { icons.circle_dashed }}
      />
    </span>
  </button>
}

view Wire(pairing: Pairing, is_unmatched: Bool) {
  <span class="wire">
    <span class="ends">
      for name in pairing.sources() { <code class="retiring-name">{name}</code> }
    </span>
    <span class="verb" class.is-dead-end={pairing.targets().is_empty()}>
      if is_unmatched { "no match" } else { {wording.verb(pairing)} }
    </span>
    <span class="ends">
      for name in pairing.targets() { <code class="kept-name">{name}</code> }
    </span>
  </span>
}

view Marks(tried: [Trial]) {
  if tried.size <= max_columns {
    <span class="marks">
      for trial in tried {
        <Mark verdict={trial.verdict} data-tip="{trial.title}: {trial.verdict.label}"/>
      }
    </span>
  } else {
    <span class="bar">
      for verdict in Verdict.all.reversed() {
        count = tried.count(trial => trial.verdict == verdict)
        if count > 0 {
          <span
            class="verdict-{verdict.name}"
            style.flex-grow="{count}"
            data-tip="{verdict.label}: {count}"
          ></span>
        }
      }
    </span>
  }
}
