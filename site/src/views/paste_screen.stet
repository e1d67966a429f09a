// The screen on which editors paste the two templates and their sample articles.
import ../rules/templates { Pasted, Template }
import ../session { Side }
import ./article_list { ArticleList }

pub view PasteScreen(on.done) {
  <div class="row">
    <p class="muted" role="status">
      {
        session.current.obstacle()
          else "Both templates are read. Nothing that you paste leaves this browser."
      }
    </p>
    <button
      class="primary end"
      disabled={session.current.obstacle() is not none}
      on.click={on.done()}
    >
      "See the pairings"
    </button>
  </div>
  <div class="columns">
    <TemplateForm side={:retiring} pasted={session.current.retiring} template={session.retiring}/>
    <TemplateForm side={:kept} pasted={session.current.kept} template={session.kept}/>
  </div>
  <ArticleList/>
}

view TemplateForm(side: Side, pasted: Pasted, template: Template) {
  <section class="card stack">
    <header class="row">
      <h2 class="{side.name}-name">"The {side.name} template"</h2>
      <span class="badge end">{template.fields.size.with_noun("field", "fields")}</span>
    </header>
    <label>
      "Fields"
      <textarea
        class="wikitext"
        aria-label="Fields of the {side.name} template"
        spellcheck="false"
        placeholder="\{\{Infobox lake\n| name =\n| depth_ft =\n}}"
        value={pasted.listing}
        on.input={session.set_template(side, Pasted { ..pasted, listing: value })}
      ></textarea>
      <small>"Paste the blank call from its documentation, or a plain list."</small>
    </label>
    <label>
      "Name"
      <input
        aria-label="Name of the {side.name} template"
        placeholder={template.name()}
        value={pasted.names}
        on.input={session.set_template(side, Pasted { ..pasted, names: value })}
      />
      <small>
        "A blank call gives this already. Add any redirects too, with commas between them."
      </small>
    </label>
  </section>
}
