// All that the editors have pasted and decided. Everything else is worked out from this.
import json { Json }
import ./calls { Field }
import ./importing { Page }
import ./ledger { Fix }
import ./markup
import ./plan { Plan }
import ./templates { Pasted }

pub data Article { key id: Int, title: Text, text: Text }

pub data ArticleFix { article: Int, fix: Fix }

pub data Merge {
  retiring: Pasted = Pasted {},
  kept: Pasted = Pasted {},
  articles: List<Article> = [],
  plan: Plan = Plan(),
  fixes: List<ArticleFix> = [],
  next_id: Int = 1,
  is_example: Bool = false,
}

pub Article is Json
pub ArticleFix is Json
pub Merge is Json

// No title on a wiki has any of these.
pub fn has_markup(title: Str) -> Bool {
  title.bytes.any(c => c is '|' | '{' | '}' | '[' | ']' | '<' | '>')
}

// Says what has to be pasted or changed before there's anything to pair.
pub fn Merge.obstacle(self) -> Str? {
  // No call is looked for or written under a name that has markup in it.
  claim result is not none or every name in @retiring.template().names + @kept.template().names {
    markup.is_plain(name, '|')
  }

  (retiring, kept) = (@retiring.template(), @kept.template())
  if not retiring.is_complete() { return "The retiring template needs a name and some fields." }
  if not kept.is_complete() { return "The kept template needs a name and some fields." }
  if (retiring.names + kept.names).any(name => has_markup(name)) {
    return "A template's name can't have a bar, a brace or a square or angle bracket."
  }

  kept_keys = kept.names.map(name => calls.name_key(name))
  if retiring.names.any(name => kept_keys.has(calls.name_key(name))) {
    return "The two templates need different names."
  }

  none
}

// Returns how many were added. An article that's already here, word for word, is skipped.
pub fn Merge.add_articles(edit self, pages: [Page]) -> Int {
  before = @articles.size
  for page in pages {
    is_here = @articles.any(article => {
      has_title = article.title == page.title or article.title.starts_with("{page.title} (")
      article.text == page.text and (has_title or page.title.is_empty())
    })

    if is_here { continue }
    @articles.push(Article {
      id: @next_id,
      title: @free_title(page.title, @next_id),
      text: page.text,
    })

    @next_id += 1
  }

  @articles.size - before
}

// Titles are kept apart by a number, since the repair list names articles by them.
fn Merge.free_title(self, wanted: Str, id: Int) -> Text {
  base = if wanted.is_blank() { "Untitled" } else { wanted.trim() }
  var title = "{base}", number = 1
  while @articles.any(article => article.title == title and article.id != id) {
    number += 1
    title = "{base} ({number})"
  }

  title
}

pub fn Merge.revise_article(edit self, id: Int, page: Page) {
  at = @articles.find_where(article => article.id == id) else return
  @articles[at] = Article { id, title: @free_title(page.title, id), text: page.text }
}

pub fn Merge.remove_article(edit self, id: Int) {
  @articles.retain(article => article.id != id)
  @fixes.retain(saved => saved.article != id)
}

pub fn Merge.fixes_for(self, article: Int) -> List<Fix> {
  claim every fix in result { @fixes.has(ArticleFix { article, fix }) }
  claim every saved in @fixes { saved.article != article or result.has(saved.fix) }

  @fixes.filter(saved => saved.article == article).map(saved => saved.fix)
}

spec fn ArticleFix.is_for(self, article: Int, call: Int, field: Field) -> Bool {
  @article == article and @fix.call == call and @fix.field == field
}

pub fn Merge.remove_fix(edit self, article: Int, call: Int, field: Field) {
  claim @fixes == (old @fixes).filter(saved => not saved.is_for(article, call, field))
  claim identical(self, Merge { ..old self, fixes: @fixes })

  @fixes.retain(
    saved => saved.article != article or saved.fix.call != call or saved.fix.field != field
  )
}

pub fn Merge.set_fix(edit self, article: Int, take fix: Fix) {
  // It's the one that a conversion will find for that value, and the other values keep theirs.
  spec given = old fix
  claim ledger.fix_for(@fixes_for(article), given.call, given.field) == given
  claim @fixes
    == (old @fixes).filter(saved => not saved.is_for(article, given.call, given.field))
      + [ArticleFix { article, fix: given }]
  claim identical(self, Merge { ..old self, fixes: @fixes })

  @remove_fix(article, fix.call, fix.field)
  @fixes.push(ArticleFix { article, fix })
}

test "a repeated paste is skipped, and another article with the same title is numbered" {
  var merge = Merge {}
  pages = [
    Page { title: "A", text: "1" },
    Page { title: "A", text: "2" },
    Page { title: "", text: "3" },
  ]
  expect merge.add_articles(pages) == 3
  expect merge.add_articles(pages) == 0
  expect merge.articles.map(article => article.title) == ["A", "A (2)", "Untitled"]
  expect merge.add_articles([Page { title: "Un", text: "3" }]) == 1
}

test "a template can't be merged into itself" {
  merge = Merge {
    retiring: Pasted { listing: `{{Lake|a=}}` },
    kept: Pasted { listing: `{{lake|b=}}` },
  }

  expect merge.obstacle() == "The two templates need different names."
}

test "a name that's pasted as a link, or with other markup, has to be put right" {
  (good, bad) = (
    Pasted { names: "Old", listing: "a" },
    Pasted { names: each("[[Template:New]]", `{{tl|New}}`, "<code>New</code>"), listing: "a" },
  )

  problem = "A template's name can't have a bar, a brace or a square or angle bracket."
  expect Merge { retiring: good, kept: bad }.obstacle() == problem
  expect Merge { retiring: bad, kept: good }.obstacle() == problem
}
