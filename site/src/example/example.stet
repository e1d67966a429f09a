// The merge that the page opens with. Its lakes are real, but their figures are only illustrative.
import ../rules/importing
import ../rules/merge { Merge }
import ../rules/templates { Pasted }

const retiring: Str = embed "retiring.wiki"
const kept: Str = embed "kept.wiki"
const articles: Str = embed "articles.wiki"

pub fn lakes() -> Merge {
  var example = Merge {
    retiring: Pasted { listing: retiring },
    kept: Pasted { listing: kept },
    is_example: true,
  }

  pages = importing.read_pages(articles, "") catch _ { panic("the example has a stray marker") }
  _ = example.add_articles(pages)
  example
}

expect lakes().articles.size == 16
expect lakes().obstacle() is none
