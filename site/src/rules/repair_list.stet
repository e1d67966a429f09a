// The list of what needs hand repair, for the screen and for a talk page.
import ./merge
import ./problems
import ./report { Converted, Item }

// A repair with no item is for the article's markup as a whole.
pub data Repair {
  article: Int,
  title: Text,
  is_title_known: Bool,
  is_stopped: Bool,
  item: Item?,
  problem: Text,
}

// What stops an article comes first, and what only awaits a pairing comes last.
fn Repair.rank(self) -> Int {
  item = @item else return 0
  if item.clash is not none { 0 } else if item.entry.fate is :listed(:unpaired, _) { 2 } else { 1 }
}

// The list has each of the article's values that needs repair, and names it if it's stopped.
spec fn covers(repairs: [Repair], article: Converted) -> Bool {
  (every item in article.items {
    if item.entry.fate is :listed(_, _) or item.clash is not none {
      any repair in repairs { repair.article == article.id and repair.item == item }
    }
  })
    and if article.outcome.text is none {
      any repair in repairs { repair.article == article.id and repair.is_stopped }
    }
}

pub fn gather(all: [Converted]) -> List<Repair> {
  claim every article in all { covers(result, article) }

  all.flat_map(article => repairs_of(article)).sorted_by(repair => repair.rank())
}

fn repairs_of(article: Converted) -> List<Repair> {
  claim covers(result, article)

  whole = Repair {
    article: article.id,
    title: article.title,
    is_title_known: article.is_title_known,
    is_stopped: article.is_stopped(),
    item: none,
    problem: problems.garbled,
  }

  var repairs =
    article.repairs().map(item => Repair { ..whole, item, problem: problems.problem(item) else "" })
  if article.is_garbled() { repairs.push(whole) }
  repairs
}

// Keeps a value's own markup from taking effect on the talk page.
fn quoted(text: Str) -> Text {
  "<nowiki>{text.replace("&", "&amp;").replace("<", "&lt;").replace("\n", "&#10;")}</nowiki>"
}

// A title that was guessed from bold words may be one that no link can hold. Without a colon in
// front, a link to a category or a file would put that on the talk page.
fn link_to(title: Str) -> Text {
  if merge.has_markup(title) or title.has('\n') or title.contains("~~~") { return quoted(title) }
  if title.has(':') { "[[:{title}]]" } else { "[[{title}]]" }
}

fn marked_link(title: Str, is_known: Bool) -> Text {
  if is_known { link_to(title) } else { "{link_to(title)} (title guessed)" }
}

fn quoted_field(item: Item) -> Text {
  "<code>{quoted("{item.entry.field.name} = {item.entry.field.value}")}</code>"
}

pub fn as_wikitext(all: [Converted]) -> Text {
  var text = "== Needs hand repair ==\n"
  for repair in gather(all) {
    state = if repair.is_stopped { "not converted" } else { "left out of the new call" }
    value = if repair.item is some(item) { "{quoted_field(item)} " } else { "" }
    link = marked_link(repair.title, repair.is_title_known)
    text.add("* {link} ({state}): {value}{quoted(repair.problem)}\n")
  }

  text.add("\n== Dropped on purpose ==\n")
  for article in all {
    for item in article.items {
      if item.entry.fate is :dropped {
        text.add("* {marked_link(article.title, article.is_title_known)}: {quoted_field(item)}\n")
      }
    }
  }

  text
}
