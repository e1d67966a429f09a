// The screen on which editors review each pairing.
import icons { Icon }
import ../proposals/agenda { Line, Row }
import ../proposals/drafts { Draft }
import ../rules/pairings { Pairing }
import ../rules/rewrites { Rewrite }
import ../rules/trials
import ../session
import ./board { Board }
import ./default_list { DefaultList }
import ./pairing_dialog { PairingDialog }
import ./rewrite_list { ApprovedRewrites }
import ./single_click { SingleClickButton }
import ./trial_table { TrialTable }

var chosen_field: Text? = none

// Until someone chooses, the first pairing that would lose something is the one to look at.
live selected: Line? = session.lines.first_where(
  line => @chosen_field is some(name) and line.row.pairing.covers(name)
)
  else session.lines.first_where(
    line => line.row.stage != :approved and not trials.is_lossless(line.trials)
  )
  else session.lines.first()

// On a narrow screen the details are below the board, and the focus brings them into view.
fn select(field: Str) {
  @chosen_field = field
  Window.focus("detail")
}

// Approves a pairing, and moves on to the next one that's undecided.
fn decide(take pairing: Pairing, rewrites: [Rewrite] = []) {
  session.approve(pairing, rewrites)
  at = session.lines.find_where(line => line.row.pairing == pairing) else return
  next = session.lines[at..].first_where(line => line.row.stage != :approved)
    else session.lines.first_where(line => line.row.stage != :approved)
    else session.lines[at]
  @chosen_field = next.row.field
}

pub view PairScreen(on.done) {
  live decided = session.lines.count(line => line.row.stage == :approved)

  <div class="pair-screen">
    <section class="card stack">
      <header class="row">
        <hgroup>
          <h2>"{@decided} of {session.lines.size} pairings decided"</h2>
          <p class="muted">"Each is tried on every article. Pick one to see what it would do."</p>
        </hgroup>
        if @decided == session.lines.size {
          <button class="primary small end" on.click={on.done()}>"Go on to the repairs"</button>
        } else if not session.harmless.is_empty() {
          <button class="small end" on.click={session.approve_harmless()}>
            "Approve {session.harmless.size} with no losses"
          </button>
        }
      </header>
      <Board selected={@selected?.row.field else ""} on.select={select(value)}/>
    </section>
    if @selected is some(line) { <Detail line={line}/> }
    <DefaultList/>
  </div>
}

fn heading(row: Row) -> Text {
  (sources, targets) = (row.pairing.sources().join(" and "), row.pairing.targets().join(" and "))
  match row.pairing {
    :carry(_, _) => "Carry {sources} over to {targets}"
    :convert(_, _, conversion) => "Convert {sources} to {conversion.to.symbol} for {targets}"
    :split(_, _, _) => "Split {sources} into {targets}"
    :join(_, _, _, _) => "Join {sources} into {targets}"
    :drop(_) => "Drop {sources}"
    :by_hand(_) if row.stage == :unmatched => "No kept field looks like {sources}"
    :by_hand(_) => "Leave {sources} for hand repair"
  }
}

fn grounds(row: Row) -> Text {
  if row.stage == :unmatched {
    return "To give it a field of its own, add that to the kept template under Paste."
  }

  row.reasons.map(reason => "{reason}.").join(" ")
}

// How articles that already use the kept template fill in these fields.
view TypicalValues(targets: [Text]) {
  live profiles =
    session.study.targets.filter(it => targets.has(it.name) and not it.values.is_empty())

  if @profiles.is_empty() { return }
  <div class="typical">
    for profile in @profiles key profile.name {
      <p>
        <span class="muted">
          "Elsewhere, " <code class="kept-name">{profile.name}</code> " holds "
        </span>
        <code>{profile.values[..min(3, profile.values.size)].join(" · ")}</code>
      </p>
    }
  </div>
}

view Detail(line: Line) {
  <section class="card stack detail" tabindex="-1" aria-label="The selected pairing">
    <hgroup aria-live="polite">
      <p class="eyebrow">{line.row.stage.name}</p>
      <h2 id="detail" tabindex="-1">{heading(line.row)}</h2>
      <p class="muted reasons">{grounds(line.row)}</p>
    </hgroup>
    <Decisions row={line.row}/>
    <ApprovedRewrites rewrites={line.row.rewrites} tried={line.trials}/>
    <TypicalValues targets={line.row.pairing.targets()}/>
    <TrialTable key={line.row.field} tried={line.trials}/>
  </section>
}

view Decisions(row: Row) {
  var editing: Draft? = none

  fn withdraw() {
    @chosen_field = row.field
    session.withdraw(row.pairing)
  }

  <div class="row">
    match row.stage {
      :proposed => <SingleClickButton class="primary" on.press={decide(row.pairing)}>
        <Icon name={icons.check}/>"Approve"
      </SingleClickButton>
      :approved => <SingleClickButton on.press={withdraw()}>"Withdraw approval"</SingleClickButton>
      :unmatched => {}
    }
    <button on.click={@editing = Draft(row.field, row.pairing, row.rewrites)}>
      <Icon name={icons.pencil}/>
      if row.pairing.targets().is_empty() { "Pair it…" } else { "Change…" }
    </button>
    if row.stage != :approved {
      <SingleClickButton class="ghost" on.press={decide(:by_hand(row.field))}>
        <Icon name={icons.wrench}/>"Leave for repair"
      </SingleClickButton>
      <SingleClickButton class="ghost" on.press={decide(:drop(row.field))}>
        <Icon name={icons.trash_2}/>"Drop {row.field}"
      </SingleClickButton>
    }
  </div>
  if @editing is some(edited) {
    <PairingDialog
      key={edited.field}
      initial={edited}
      on.close={@editing = none}
      on.approve={
        @editing = none
        decide(value.pairing(), rewrites: value.rewrites())
      }
    />
  }
}
