// The screen on which editors take away the rewritten calls and articles.
import browser
import icons { Icon }
import extra/code_view
import extra/diff_view
import ../rules/calls { Field }
import ../rules/handover
import ../rules/problems
import ../rules/report { Change, Converted, Status }
import ../session
import ./clipboard
import ./guessed_title { ConfirmTitle, GuessedBadge }
import ./values { Became, FieldValue }

fn download_all() {
  Files.download(File([handover.as_json(session.converted)], "rewritten-articles.json"))
}

table tone(status: Status) -> Literal {
  :ready      => "success"
  :incomplete => "warning"
  :stopped    => "danger"
}

var chosen_id: Int? = none

live shown: Converted? =
  session.converted.first_where(article => article.id == @chosen_id) else session.converted.first()

fn select(id: Int) {
  @chosen_id = id
  Window.focus("rewritten")
}

pub view CollectScreen() {
  <div class="collect-screen">
    <section class="card stack">
      ready = session.converted.count(article => article.status() == :ready)
      <h2>"{ready} of {session.converted.size} ready"</h2>
      <div class="article-choices">
        for article in session.converted row_height 36 {
          <button
            class="plain"
            aria-label="{article.title}: {article.status().label}"
            aria-current={if article.id == @shown?.id { "true" } else { "false" }}
            on.click={select(article.id)}
          >
            <span class="titled">
              <span>{article.title}</span>
              if not article.is_title_known { <GuessedBadge/> }
            </span>
            <span class="badge {tone(article.status())}">{article.status().label}</span>
          </button>
        }
      </div>
      <button on.click={download_all()}><Icon name={icons.download}/>"Download all as JSON"</button>
    </section>
    <section class="card stack rewritten" aria-label="The selected article">
      if @shown is some(article) {
        if article.outcome.text is some(text) {
          <Rewritten article={article} text={text}/>
        } else {
          <Stopped article={article}/>
        }
      }
    </section>
  </div>
}

view TitleCheck(article: Converted) {
  if article.is_title_known { return }
  <div class="row">
    <GuessedBadge/>
    <p class="muted">
      "Check that it's this article's title on the wiki, or change it under Paste."
    </p>
    <ConfirmTitle id={article.id} title={article.title}/>
  </div>
}

view Stopped(article: Converted) {
  <h2 id="rewritten" tabindex="-1">{article.title}</h2>
  <TitleCheck article={article}/>
  <p class="alert danger">
    if article.is_garbled() {
      {problems.garbled}
    } else {
      "Different values are headed for one field, so this article stays as it is. Settle that under Repair."
    }
  </p>
  <Problems article={article}/>
}

view Rewritten(article: Converted, text: Str) {
  live original: Text = session.articles.first_where(it => it.id == article.id)?.text else ""
  live left_out = article.repairs().size

  <header class="row">
    <h2 id="rewritten" tabindex="-1">{article.title}</h2>
    <button class="ghost end" on.click={Files.download(File([text], "{article.title}.wiki"))}>
      <Icon name={icons.download}/>"Download"
    </button>
    <button class="primary" on.click={clipboard.copy_text(text)}>
      <Icon name={icons.clipboard_copy}/>"Copy the article"
    </button>
  </header>
  <TitleCheck article={article}/>
  if @left_out > 0 {
    <p class="alert warning">
      "The new call leaves out {@left_out.with_noun("value", "values")}, listed for repair."
    </p>
    <Problems article={article}/>
  }
  <Changes changes={article.changes()}/>
  <Defaulted names={article.outcome.defaulted}/>
  for i, replacement in article.outcome.replacements key i {
    if replacement.text is some(call) {
      <code_view.Code text={call} title="The new call" line_numbers={false} wrap={true}/>
    }
  }
  <diff_view.Diff path="Changes to the whole article" before={@original} after={text}/>
}

view Changes(changes: [Change]) {
  if changes.is_empty() { return }
  <p class="alert">"Rewrites changed or dropped {changes.size.with_noun("value", "values")}."</p>
  <ul class="changes" aria-label="Rewritten values">
    for i, change in changes key i {
      <li>
        <FieldValue field={Field { name: change.field, value: change.value }}/>
        <Became text={change.became}/>
      </li>
    }
  </ul>
}

view Defaulted(names: [Text]) {
  if names.is_empty() { return }
  <p class="alert">"{names.size.with_noun("field", "fields")} got a default."</p>
  <ul class="defaulted" aria-label="Fields that got a default">
    for name in names { <li><code class="kept-name">{name}</code></li> }
  </ul>
}

view Problems(article: Converted) {
  <ul class="problems">
    for i, item in article.repairs() key i {
      <li>
        <FieldValue field={item.entry.field}/>
        <span class="muted">{problems.problem(item) else ""}</span>
      </li>
    }
  </ul>
}
