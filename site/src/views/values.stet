// How a field, a value and its fate are drawn, on every screen.
import ../rules/calls { Field }
import ../rules/problems
import ../rules/report { Item }
import ../rules/trials { Verdict }

pub view FieldValue(field: Field, is_kept: Bool = false) {
  <div class="field-value">
    <code class={if is_kept { "kept-name" } else { "retiring-name" }}>
      {field.name}
    </code>
    <span class="muted">" = "</span>
    <code>{field.value}</code>
  </div>
}

pub view FateOf(item: Item) {
  match item.entry.fate {
    :carried(writes) => for i, write in writes key i { <FieldValue field={write} is_kept={true}/> }
    :dropped => if item.entry.rewriting is none { <div class="muted">"Dropped"</div> }
    :listed(_, _) => {}
  }
  if problems.problem(item) is some(problem) {
    <div class="problem" class.is-clash={item.clash is not none}>{problem}</div>
  }
}

// What a rewrite made of a value, which is empty if it dropped it.
pub view Became(text: Str) {
  <p class="became">
    if text.is_empty() {
      "Dropped by a rewrite"
    } else {
      <span class="badge primary">"Rewritten"</span>
      " to "
      <code>{text}</code>
    }
  </p>
}

// The style sheet gives each verdict a sign as well as a color.
pub view Mark(verdict: Verdict, ...span) {
  <span class="mark verdict-{verdict.name}" aria-hidden="true" ...></span>
}
