// The sample articles, and the ways to add, edit and remove them.
import fields
import icons { Icon }
import uploads
import extra/data_table
import widgets/dialog
import widgets/toasts
import ../rules/importing { Page }
import ../rules/merge { Article }
import ../rules/report { Sample }
import ../session
import ./guessed_title { ConfirmTitle, GuessedBadge }
import ./single_click { SingleClickButton }
import ./wording

data ArticleRow { id: Int, title: Text, role: Text, is_title_known: Bool }

ArticleRow is fields.Fields

fn role_of(sample: Sample) -> Str {
  if sample.uses_retiring() { return "To convert" }
  if sample.kept_calls.is_empty() {
    "Uses neither template"
  } else {
    "Example of the kept template"
  }
}

fn add_pages(text: Str, title: Str, is_typed: Bool = false) {
  pages = importing.read_pages(text, title, is_typed: is_typed)
  added = session.add_articles(pages)
  skipped = if added < pages.size { " Skipped {pages.size - added} already here." } else { "" }
  toasts.show("Added {added.with_noun("article", "articles")}.{skipped}")
  if importing.is_cut_short(text) {
    toasts.show("That export is cut short, so some of its articles may be missing.", kind: :error)
  }
}

action open_file(file: File) {
  queue if running

  name = Files.name(file)
  if await Files.read_text(file) is some(text) {
    add_pages(text, name.cut_last('.').0) catch stray {
      // This stays until it's dismissed, since the line has to be looked up in the file.
      message = "Nothing in {name} was added. {wording.marker_refusal(stray)}"
      toasts.show(message, kind: :error, duration: 0s)
    }
  } else {
    toasts.show("{name} isn't UTF-8 text.", kind: :error)
  }
}

pub view ArticleList() {
  var is_pasting = false
  var editing: Article? = none

  live rows = session.samples.map(sample => ArticleRow {
    id: sample.id,
    title: sample.title,
    role: role_of(sample),
    is_title_known: sample.is_title_known,
  })

  live columns = [
    data_table.column("title", "Article"),
    data_table.column("role", "Role", filter: true),
    data_table.column("check", "To check", has_data: false),
    data_table.actions_column("Actions", width: 160),
  ]
  live table = data_table.table(@rows, row => "{row.id}", @columns)

  <uploads.DropZone class="card stack" on.files={for file in value { open_file(file) }}>
    <header class="row">
      <hgroup>
        <h2>"Sample articles"</h2>
        <p class="muted">
          "Include some that use the kept template, so that its typical values can be seen."
        </p>
      </hgroup>
      <button class="end" on.click={@is_pasting = true}>
        <Icon name={icons.clipboard_paste}/>"Paste articles"
      </button>
      <uploads.FileButton on.files={for file in value { open_file(file) }}>
        <Icon name={icons.folder_open}/>"Open files"
      </uploads.FileButton>
    </header>
    <data_table.DataTable
      table={@table}
      label="Sample articles"
      empty="Paste some wikitext, or drop text files or a Special:Export file here."
    >
      view cell(row, field) {
        if field is "title" | "role" {
          "{@table.cell_text(row, field)}"
        } else if field == "check" {
          if not row.is_title_known {
            <div class="row"><GuessedBadge/><ConfirmTitle id={row.id} title={row.title}/></div>
          }
        } else {
          <button
            class="ghost small"
            aria-label="Edit {row.title}"
            on.click={@editing = session.articles.first_where(it => it.id == row.id)}
          >
            "Edit"
          </button>
          <SingleClickButton
            class="ghost small"
            aria-label="Remove {row.title}"
            on.press={session.remove_article(row.id)}
          >
            "Remove"
          </SingleClickButton>
        }
      }
    </data_table.DataTable>
  </uploads.DropZone>
  if @is_pasting {
    <ArticleDialog key="new" article={none} on.close={@is_pasting = false}/>
  }
  if @editing is some(article) {
    <ArticleDialog key={article.id} article={article} on.close={@editing = none}/>
  }
}

// Edits an article, or adds new ones if there's none.
view ArticleDialog(article: Article?, on.close) {
  var title: Text = article?.title else ""
  var text: Text = article?.text else ""
  var refusal: Text? = none

  live heading = if article is none { "New articles" } else { "Edit the article" }

  fn save() {
    if article is some(original) {
      if not session.articles.has(original) {
        toasts.show("Another tab changed that article, so your edit is added as a new one.")
      }

      session.revise_article(original, Page { title: @title, text: @text })
    } else {
      add_pages(@text, @title, is_typed: true) catch stray {
        @refusal = "Nothing was added. {wording.marker_refusal(stray)}"
        return
      }
    }

    on.close()
  }

  <dialog.AlertDialog class="roomy" aria-label={@heading} on.close={on.close()}>
    <form on.submit={save()}>
      <h2>{@heading}</h2>
      <label>
        "Wikitext"
        <textarea
          class="wikitext"
          aria-label="Wikitext"
          autofocus
          spellcheck="false"
          value={edit @text}
          on.input={@refusal = none}
        ></textarea>
        if article is none {
          <small>
            "To paste several, put a line such as "
            <code>"<!-- article: Loch Ness -->"</code>
            " above each, or paste the XML from Special:Export."
          </small>
        }
      </label>
      if @refusal is some(refusal) { <p class="alert danger" role="alert">{refusal}</p> }
      <label>"Title" <input placeholder="Optional" value={edit @title}/></label>
      <footer>
        <button type="button" on.click={on.close()}>"Cancel"</button>
        <button class="primary" disabled={@text.is_blank()}>"Save"</button>
      </footer>
    </form>
  </dialog.AlertDialog>
}
