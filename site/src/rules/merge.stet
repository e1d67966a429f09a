// All that the editors have pasted and decided. Everything else is worked out from this.
import json { Json }
import ./calls { Field }
import ./fixes { Fix, fix_for }
import ./importing { Page }
import ./line_endings
import ./markup
import ./plan { Plan }
import ./templates { Pasted }

// A title that isn't known is only guessed, and may be another page's. So are all that an older
// build saved.
pub data Article { key id: Int, title: Text, text: Text, is_title_known: Bool = false }

// `source` is the text of the call that the repair is for, since its position changes when others
// come or go. One that was saved by an older build has none, and goes by position alone.
pub data ArticleFix { article: Int, fix: Fix, source: Text? = none }

pub data Merge {
  retiring: Pasted = Pasted {},
  kept: Pasted = Pasted {},
  articles: List<Article> = [],
  plan: Plan = Plan(),
  fixes: List<ArticleFix> = [],
  next_id: Int = 1,
  is_example: Bool = false,
}

pub Article is Json
pub ArticleFix is Json
pub Merge is Json

// No title on a wiki has any of these.
pub fn has_markup(title: Str) -> Bool {
  title.bytes.any(c => c is '|' | '{' | '}' | '[' | ']' | '<' | '>')
}

// Says what has to be pasted or changed before there's anything to pair.
pub fn Merge.obstacle(self) -> Str? {
  // No call is looked for or written under a name that has markup in it.
  claim result is not none or every name in @retiring.template().names + @kept.template().names {
    markup.is_plain(name, '|')
  }

  (retiring, kept) = (@retiring.template(), @kept.template())
  if not retiring.is_complete() { return "The retiring template needs a name and some fields." }
  if not kept.is_complete() { return "The kept template needs a name and some fields." }
  if (retiring.names + kept.names).any(name => has_markup(name)) {
    return "A template's name can't have a bar, a brace or a square or angle bracket."
  }

  kept_keys = kept.names.map(name => calls.name_key(name))
  if retiring.names.any(name => kept_keys.has(calls.name_key(name))) {
    return "The two templates need different names."
  }

  none
}

// Returns how many were added. An article that's already here, word for word, is skipped.
pub fn Merge.add_articles(edit self, pages: [Page]) -> Int {
  // No title becomes known here unless it came as a known one.
  claim every article in @articles {
    (old @articles).has(article)
      or not article.is_title_known
      or any page in pages { page.is_title_known and article.title == page.title.trim() }
  }

  before = @articles.size
  for page in pages {
    is_here = @articles.any(article => {
      has_title = article.title == page.title or article.title.starts_with("{page.title} (")
      article.text == page.text and (has_title or page.title.is_empty())
    })

    if is_here { continue }
    @articles.push(@article_of(page, @next_id))
    @next_id += 1
  }

  @articles.size - before
}

// A title that had to be numbered or made up isn't the one that was given.
fn Merge.article_of(self, page: Page, id: Int) -> Article {
  title = @free_title(page.title, id)
  is_title_known = page.is_title_known and title == page.title.trim()
  Article { id, title, text: page.text, is_title_known }
}

// Titles are kept apart by a number, since the repair list names articles by them.
fn Merge.free_title(self, wanted: Str, id: Int) -> Text {
  base = if wanted.is_blank() { "Untitled" } else { wanted.trim() }
  var title = "{base}", number = 1
  while @articles.any(article => article.title == title and article.id != id) {
    number += 1
    title = "{base} ({number})"
  }

  title
}

// If another tab has changed or removed the original, the edit is added as an article of its own.
pub fn Merge.revise_article(edit self, original: Article, page: Page) {
  // An edit only makes a title known by changing it, and then it's just what was typed.
  claim every article in @articles {
    (old @articles).has(article)
      or not article.is_title_known
      or (article.title == page.title.trim()
        and (original.is_title_known or article.title != original.title))
  }

  revised = Page {
    title: page.title,
    text: line_endings.restore(page.text, original.text),
    is_title_known: original.is_title_known or page.title.trim() != original.title,
  }

  at = @articles.find(original) else {
    _ = @add_articles([revised])
    return
  }

  before = @sources_in(original.id)
  @articles[at] = @article_of(revised, original.id)
  @follow_edited_call(original.id, before)
}

// If just one of an article's calls is different, that's the same call as edited, and it keeps its
// repairs.
fn Merge.follow_edited_call(edit self, id: Int, before: [Text]) {
  after = @sources_in(id)
  if before.size != after.size { return }
  [edited] = List.filled_by(after.size, i => i).filter(i => before[i] != after[i]) else return
  for edit saved in @fixes {
    if saved.article == id and saved.call_among(before) == edited {
      saved.fix.call = edited
      saved.source = after[edited]
    }
  }
}

pub fn Merge.confirm_title(edit self, id: Int) {
  claim @articles.size == old @articles.size
  claim every i, article in old @articles {
    @articles[i]
      == Article { ..article, is_title_known: article.is_title_known or article.id == id }
  }

  for edit article in @articles {
    if article.id == id { article.is_title_known = true }
  }
}

pub fn Merge.remove_article(edit self, id: Int) {
  @articles.retain(article => article.id != id)
  @fixes.retain(saved => saved.article != id)
}

// The text of each of an article's calls of the retiring template.
fn Merge.sources_in(self, id: Int) -> List<Text> {
  article = @articles.first_where(it => it.id == id) else return []
  calls.read_article(article.text, @retiring.template().names).calls.map(call => call.source)
}

// Where its call is now, unless that's gone or can't be told from another.
fn ArticleFix.call_among(self, sources: [Text]) -> Int? {
  // A repair never reaches a call that differs from its own.
  claim if result is some(call) and @source is some(source) { sources.get(call) == source }

  source = @source else return @fix.call
  if sources.get(@fix.call) == source { return @fix.call }
  if sources.count(it => it == source) == 1 { sources.find(source) } else { none }
}

spec fn ArticleFix.is_for(self, article: Int, call: Int, field: Field, sources: [Text]) -> Bool {
  @article == article and @call_among(sources) == call and @fix.field == field
}

// An article's repairs, each with the position that its call has now.
pub fn Merge.fixes_for(self, article: Int) -> List<Fix> {
  spec sources = @sources_in(article)
  claim every fix in result {
    any saved in @fixes {
      saved.is_for(article, fix.call, fix.field, sources) and saved.fix.remedy == fix.remedy
    }
  }

  claim every saved in @fixes {
    if saved.article == article and saved.call_among(sources) is some(call) {
      result.has(Fix { ..saved.fix, call })
    }
  }

  // Most articles have none, and needn't be read again.
  own = @fixes.filter(saved => saved.article == article)
  if own.is_empty() { return [] }
  found = @sources_in(article)
  own.filter_map(saved => Fix { ..saved.fix, call: try saved.call_among(found) })
}

pub fn Merge.remove_fix(edit self, article: Int, call: Int, field: Field) {
  claim @fixes
    == (old @fixes).filter(saved => not saved.is_for(article, call, field, @sources_in(article)))
  claim identical(self, Merge { ..old self, fixes: @fixes })

  sources = @sources_in(article)
  @fixes.retain(
    saved => saved.article != article
      or saved.call_among(sources) != call
      or saved.fix.field != field
  )
}

pub fn Merge.set_fix(edit self, article: Int, take fix: Fix) {
  // It's the one that a conversion will find for that value, and the other values keep theirs.
  spec given = old fix
  spec sources = old @sources_in(article)
  claim fix_for(@fixes_for(article), given.call, given.field) == given
  claim @fixes
    == (old @fixes).filter(saved => not saved.is_for(article, given.call, given.field, sources))
      + [ArticleFix { article, fix: given, source: sources.get(given.call) }]
  claim identical(self, Merge { ..old self, fixes: @fixes })

  @remove_fix(article, fix.call, fix.field)
  source: Text? = @sources_in(article).get(fix.call)
  @fixes.push(ArticleFix { article, fix, source })
}

test "a repeated paste is skipped, and another article with the same title is numbered" {
  var merge = Merge {}
  pages = [
    Page { title: "A", text: "1" },
    Page { title: "A", text: "2" },
    Page { title: "", text: "3" },
  ]
  expect merge.add_articles(pages) == 3
  expect merge.add_articles(pages) == 0
  expect merge.articles.map(article => article.title) == ["A", "A (2)", "Untitled"]
  expect merge.add_articles([Page { title: "Un", text: "3" }]) == 1
}

test "a template can't be merged into itself" {
  merge = Merge {
    retiring: Pasted { listing: `{{Lake|a=}}` },
    kept: Pasted { listing: `{{lake|b=}}` },
  }

  expect merge.obstacle() == "The two templates need different names."
}

test "a name that's pasted as a link, or with other markup, has to be put right" {
  (good, bad) = (
    Pasted { names: "Old", listing: "a" },
    Pasted { names: each("[[Template:New]]", `{{tl|New}}`, "<code>New</code>"), listing: "a" },
  )

  problem = "A template's name can't have a bar, a brace or a square or angle bracket."
  expect Merge { retiring: good, kept: bad }.obstacle() == problem
  expect Merge { retiring: bad, kept: good }.obstacle() == problem
}
