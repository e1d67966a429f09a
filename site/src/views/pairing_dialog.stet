// The form for a pairing of one's own, which is tried on the articles as it's filled in.
import text_search
import widgets/combobox
import widgets/dialog
import ../proposals/drafts { Draft, Kind }
import ../rules/patterns { Pattern }
import ../rules/units { Conversion, Style, Unit }
import ../session
import ./rewrite_list { RewriteFields }
import ./trial_table { TrialTable }

pub view PairingDialog(initial: Draft, on.approve: Draft, on.close) {
  var draft = initial

  live tried = session.try_pairing(@draft.pairing(), @draft.rewrites())

  <dialog.AlertDialog class="roomy pinned" aria-label="Pair {initial.field}" on.close={on.close()}>
    <div class="stack">
      <header class="row">
        <h2>"Pair " <span class="retiring-name">{initial.field}</span></h2>
        <button class="end" on.click={on.close()}>"Cancel"</button>
        <button class="primary" disabled={@draft.gap() is not none} on.click={on.approve(@draft)}>
          "Approve this pairing"
        </button>
      </header>
      <div class="segmented" role="group" aria-label="Kind of pairing">
        for kind in Kind.all {
          <button aria-pressed={@draft.kind == kind} on.click={@draft.kind = kind}>
            {kind.label}
          </button>
        }
      </div>
      <DraftFields draft={edit @draft}/>
      if @draft.unit_warning() is some(warning) {
        <p class="alert warning" role="alert">{warning}</p>
      }
      <RewriteFields rows={edit @draft.rows} tried={@tried}/>
      if @draft.gap() is some(gap) {
        <p class="empty">{gap}</p>
      } else {
        <TrialTable tried={@tried}/>
      }
    </div>
  </dialog.AlertDialog>
}

view DraftFields(edit draft: Draft) {
  <div class="form-row">
    if @draft.kind == :join {
      <FieldsPicker
        label="Retiring fields"
        names={session.source_fields}
        chosen={edit @draft.sources}
      />
    }
    if @draft.kind == :split {
      <FieldsPicker label="Kept fields" names={session.kept.fields} chosen={edit @draft.targets}/>
    } else {
      <label>
        "Kept field"
        <select value={@draft.target} on.change={@draft.aim_at(value)}>
          <option value="">"Choose…"</option>
          for name in session.kept.fields { <option value={name}>{name}</option> }
        </select>
      </label>
    }
    if @draft.kind == :convert { <ConversionFields conversion={edit @draft.conversion}/> }
  </div>
  if @draft.kind is :split | :join { <PatternFields pattern={edit @draft.pattern}/> }
  if @draft.kind == :join {
    <label>
      <input type="checkbox" checked={edit @draft.needs_all}/>"Every part has to be filled in"
    </label>
  }
}

view FieldsPicker(label: Str, names: [Text], edit chosen: List<Text>) {
  var typed = ""

  <div class="picker">
    <span aria-hidden="true">{label}</span>
    <combobox.MultiSelect
      aria-label={label}
      chosen={options(@chosen)}
      options={options(names.filter(name => text_search.contains(name, @typed)))}
      on.search={@typed = value}
      on.change={@chosen = value.map(option => option.value)}
    />
  </div>
}

fn options(names: [Text]) -> List<combobox.Option> {
  names.map(name => combobox.Option { value: name, label: name })
}

view ConversionFields(edit conversion: Conversion) {
  <label>
    "A bare number is in"
    <select value={edit @conversion.from}>
      <option value="">"An unknown unit"</option>
      for unit in Unit.all { <option value={unit.name}>{unit.symbol}</option> }
    </select>
  </label>
  <label>
    "Convert to"
    <select value={edit @conversion.to}>
      for unit in Unit.all { <option value={unit.name}>{unit.symbol}</option> }
    </select>
  </label>
  <label>
    "Write it as"
    <select value={edit @conversion.style}>
      for style in Style.all { <option value={style.name}>{style.label}</option> }
    </select>
  </label>
}

view PatternFields(edit pattern: Pattern) {
  <div class="form-row pattern">
    <label>"Before the parts" <input value={edit @pattern.before}/></label>
    <label>"Between them" <input value={edit @pattern.between}/></label>
    <label>"After them" <input value={edit @pattern.after}/></label>
  </div>
}
