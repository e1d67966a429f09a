// A pairing's rewrites, each with the number of values that it applies to.
import icons { Icon }
import extra/sortable { Sortable }
import ../proposals/drafts { RewriteRow }
import ../rules/rewrites { Rewrite }
import ../rules/trials { Trial }
import ./wording

fn reach(tried: [Trial], index: Int) -> Text {
  "Applies to {trials.count_matches(tried, index).with_noun("value", "values")}"
}

pub view RewriteFields(edit rows: List<RewriteRow>, tried: [Trial]) {
  fn add() {
    id = (@rows.map(row => row.id).max() else 0) + 1
    @rows.push(RewriteRow { id, rewrite: Rewrite { looks_like: "", becomes: "" } })
    Window.focus("looks-like-{id}")
  }

  <section class="stack rewrites" aria-label="Rewrites" tabindex="-1">
    <header class="row">
      <hgroup>
        <h3>"Rewrites"</h3>
        <p class="muted">
          "The first that matches a value changes it. $1 to $9 are holes, $$ is a dollar sign, and an empty result drops the value."
        </p>
      </hgroup>
      <button class="small end" on.click={add()}><Icon name={icons.plus}/>"Add a rewrite"</button>
    </header>
    if not @rows.is_empty() {
      <Sortable
        items={@rows}
        id={row => row.id}
        name={row => "rewrite of {row.rewrite.looks_like}"}
        label="Rewrites, in the order that they're tried"
        by_handle_only={true}
        on.move={value.apply(edit @rows, row => row.id)}
      >
        view row(shown) {
          if @rows.find_where(row => row.id == shown.id) is some(index) {
            <RewriteBoxes
              row={edit @rows[index]}
              index={index}
              tried={tried}
              on.remove={@rows.retain(row => row.id != shown.id)}
            />
          }
        }
      </Sortable>
    }
  </section>
}

view RewriteBoxes(edit row: RewriteRow, index: Int, tried: [Trial], on.remove) {
  <div class="rewrite">
    // A value may have line breaks, which an input can't hold.
    <label>
      "Looks like"
      <textarea
        id="looks-like-{@row.id}"
        aria-label="Looks like {index + 1}"
        rows="1"
        spellcheck="false"
        value={edit @row.rewrite.looks_like}
      ></textarea>
    </label>
    <label>
      "Becomes"
      <textarea
        aria-label="Becomes {index + 1}"
        rows="1"
        spellcheck="false"
        value={edit @row.rewrite.becomes}
      ></textarea>
    </label>
    <button class="ghost icon" aria-label="Remove rewrite {index + 1}" on.click={on.remove()}>
      <Icon name={icons.x}/>
    </button>
    fault = @row.rewrite.fault()
    <p class={if fault is none { "muted" } else { "danger" }} role="status">
      {fault.map(it => wording.rewrite_refusal(it)) else reach(tried, index)}
    </p>
  </div>
}

pub view ApprovedRewrites(rewrites: [Rewrite], tried: [Trial]) {
  if rewrites.is_empty() { return }
  <ol class="approved-rewrites" aria-label="Rewrites">
    for index, rewrite in rewrites key index {
      <li>
        <code>{rewrite.looks_like}</code>
        " → "
        if rewrite.becomes.is_blank() { <i>"nothing"</i> } else { <code>{rewrite.becomes}</code> }
        " "
        <span class="badge">{reach(tried, index)}</span>
      </li>
    }
  </ol>
}
