// The page's state: the saved merge, what follows from it, and the ways to change it.
import storage
import extra/undo
import ./example/example
import ./proposals/proposals
import ./proposals/agenda { Line }
import ./rules/fixes { Fix }
import ./rules/importing { Page }
import ./rules/pairings { Pairing }
import ./rules/templates { Pasted }
import ./rules/merge { Article, Merge }
import ./rules/report { Item }
import ./rules/rewrites { Rewrite }
import ./rules/trials { Trial }

pub type Side = retiring | kept

var history = undo.History<Merge>.new(max_steps: 100)

// The template that the latest step typed into. More typing there joins that step.
var typing_in: Side? = none

live saved = storage.slot("merge", example.lakes(), on.outside_change: @history.clear())

pub live current = @saved.value
pub live is_save_unreadable = @saved.is_unreadable

// Each of these is only worked out again when what it reads has changed. So approving a pairing
// doesn't parse the articles again.
pub live articles = @current.articles
pub live retiring = @current.retiring.template()
pub live kept = @current.kept.template()
pub live samples = report.read_samples(@articles, @retiring, @kept)
pub live study = proposals.study(@samples, @retiring, @kept)
pub live source_fields = @study.sources.map(profile => profile.name)
live proposed = @study.propose()
pub live converted = report.convert_all(@samples, @current)

pub live lines = agenda.rows(@source_fields, @proposed, @current.plan)
  .map(row => Line { row, trials: try_pairing(row.pairing, row.rewrites) })

pub live harmless = agenda.harmless(@lines)

pub live can_undo = @history.can_undo()
pub live can_redo = @history.can_redo()

pub fn try_pairing(pairing: Pairing, rewrites: [Rewrite]) -> List<Trial> {
  trials.try_on_all(pairing, rewrites, @converted, @current.plan, @kept.fields)
}

fn change(make_change: fn(edit Merge)) {
  @typing_in = none
  var next = copy @current
  @history.change(edit next, make_change)
  @saved.set(next)
}

pub fn step_back() {
  @typing_in = none
  var next = copy @current
  if @history.undo(edit next) { @saved.set(next) }
}

pub fn step_forward() {
  @typing_in = none
  var next = copy @current
  if @history.redo(edit next) { @saved.set(next) }
}

pub fn approve(pairing: Pairing, rewrites: [Rewrite]) {
  change(it => it.plan.approve(pairing, rewrites: rewrites))
}

pub fn withdraw(pairing: Pairing) { change(it => it.plan.withdraw(pairing)) }

pub fn approve_harmless() {
  pairings = copy @harmless
  change(it => {
    for pairing in pairings { it.plan.approve(pairing) }
  })
}

pub fn set_default(name: Str, value: Str) { change(it => it.plan.set_default(name, value)) }

pub fn remove_default(name: Str) { change(it => it.plan.remove_default(name)) }

pub fn set_template(side: Side, pasted: Pasted) {
  if @typing_in != side { @history.record(@current) }
  @typing_in = side
  @saved.set(match side {
    :retiring => Merge { ..@current, retiring: pasted, is_example: false }
    :kept => Merge { ..@current, kept: pasted, is_example: false }
  })
}

// Returns how many of them were new.
pub fn add_articles(pages: [Page]) -> Int {
  var added = 0
  change(it => added = it.add_articles(pages))
  added
}

pub fn revise_article(original: Article, page: Page) {
  change(it => it.revise_article(original, page))
}

pub fn confirm_title(id: Int) { change(it => it.confirm_title(id)) }

pub fn remove_article(id: Int) { change(it => it.remove_article(id)) }

pub fn start_over(fresh: Merge) { change(it => it = fresh) }

pub fn set_fix(article: Int, fix: Fix) { change(it => it.set_fix(article, fix)) }

pub fn remove_fix(article: Int, item: Item) {
  change(it => it.remove_fix(article, item.call, item.entry.field))
}
