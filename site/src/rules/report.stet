// What a merge does to its sample articles, value by value.
import json { Json }
import ./calls { Call, Reading }
import ./clashes { Clash }
import ./conversion { Outcome, Replacement }
import ./fixes { Fix, fix_for }
import ./footnotes { RefName }
import ./ledger { Entry }
import ./merge { Article, Merge }
import ./templates { Template }

// `reading` is cut at the retiring template's calls. The kept one's only serve as examples.
// `reuses` has each reuse of a named footnote, if there are any calls to convert.
pub data Sample {
  key id: Int,
  title: Text,
  is_title_known: Bool,
  reading: Reading,
  reuses: List<RefName>,
  kept_calls: List<Call>,
}

pub fn Sample.uses_retiring(self) -> Bool { not @reading.calls.is_empty() or @reading.is_tangled }

pub fn read_samples(articles: [Article], retiring: Template, kept: Template) -> List<Sample> {
  claim result.size == articles.size
  claim every i, article in articles {
    result[i].id == article.id
      and result[i].title == article.title
      and result[i].is_title_known == article.is_title_known
      and result[i].reading == calls.read_article(article.text, retiring.names)
      and (result[i].reading.calls.is_empty()
        or result[i].reuses == footnotes.reused_in(article.text))
  }

  articles.map(article => {
    reading = calls.read_article(article.text, retiring.names)
    Sample {
      id: article.id,
      title: article.title,
      is_title_known: article.is_title_known,
      reuses: if reading.calls.is_empty() { [] } else { footnotes.reused_in(article.text) },
      reading,
      kept_calls: calls.read_article(article.text, kept.names).calls,
    }
  })
}

// One filled-in value of an article. `call` counts from 0.
pub data Item { call: Int, entry: Entry, clash: Clash? }

pub fn Item.needs_repair(self) -> Bool { @clash is not none or @entry.fate is :listed(_, _) }

// An item names the call that it's from, so a repair that's made from it finds its value. It has a
// clash just when another value there disagrees with it.
spec fn Item.is_from(self, replacements: [Replacement]) -> Bool {
  replacement = replacements.get(@call) else return false
  replacement.entries.has(@entry)
    and (@clash is none) == every other in replacement.entries { clashes.agree(@entry, other) }
}

fn call_items(call: Int, entries: [Entry]) -> List<Item> {
  claim result.map(item => item.entry) == entries
  claim every item in result {
    item.call == call
      and entries.has(item.entry)
      and (item.clash is none) == every other in entries { clashes.agree(item.entry, other) }
  }

  entries.map(entry => Item { call, entry, clash: clashes.clash_of(entry, entries) })
}

fn items_of(outcome: Outcome) -> List<Item> {
  claim result.map(item => item.entry)
    == outcome.replacements.flat_map(replacement => replacement.entries)
  claim every item in result { item.is_from(outcome.replacements) }

  var items = List<Item>()
  for call, replacement in outcome.replacements {
    items.append(call_items(call, replacement.entries))
  }

  items
}

pub type Converted {
  pub readonly key id: Int,
  pub readonly title: Text,
  pub readonly is_title_known: Bool,
  pub readonly outcome: Outcome,
  pub readonly items: List<Item>,
  pub readonly fixes: List<Fix>,
  pub readonly reuses: List<RefName>,
}
  // The page is told of every value that the conversion accounted for.
  claim @items.map(item => item.entry)
    == @outcome.replacements.flat_map(replacement => replacement.entries)
  claim every item in @items { item.is_from(@outcome.replacements) }

pub fn convert_all(samples: [Sample], merge: Merge) -> List<Converted> {
  // Each article that uses the retiring template is converted, with its own repairs.
  spec used = samples.filter(sample => sample.reading.is_tangled or sample.reading.calls.size > 0)
  claim result.size == used.size
  claim every i, sample in used {
    result[i].id == sample.id
      and result[i].title == sample.title
      and result[i].is_title_known == sample.is_title_known
      and result[i].fixes == merge.fixes_for(sample.id)
      and result[i].outcome == conversion.convert(
        sample.reading,
        merge.plan,
        result[i].fixes,
        merge.kept.template(),
        sample.reuses,
      )
  }

  kept = merge.kept.template()
  var all = List<Converted>()
  for sample in samples {
    if not sample.uses_retiring() { continue }
    fixes = merge.fixes_for(sample.id)
    outcome = conversion.convert(sample.reading, merge.plan, fixes, kept, sample.reuses)
    all.push(Converted {
      id: sample.id,
      title: sample.title,
      is_title_known: sample.is_title_known,
      items: items_of(outcome),
      outcome,
      fixes,
      reuses: sample.reuses,
    })
  }

  all
}

pub fn Converted.repairs(self) -> List<Item> {
  claim every item in @items {
    result.has(item) == (item.entry.fate is :listed(_, _) or item.clash is not none)
  }

  @items.filter(item => item.needs_repair())
}

// A value that a rewrite changed, or dropped if `became` is empty.
pub data Change { field: Text, value: Text, became: Text }

pub Change is Json

pub fn Change.of(entry: Entry) -> Change? {
  Change { field: entry.field.name, value: entry.field.value, became: try entry.became() }
}

// What rewrites did to the values of its new text, in the article's order.
pub fn Converted.changes(self) -> List<Change> {
  claim if @outcome.text is none {
    result.is_empty()
  } else {
    result == @outcome.replacements.flat_map(it => it.entries).filter_map(entry => Change.of(entry))
  }

  if @is_stopped() {
    []
  } else {
    @items.map(item => item.entry).filter_map(entry => Change.of(entry))
  }
}

pub fn Converted.is_stopped(self) -> Bool { @outcome.text is none }

// Whether it's stopped by its markup, which no decision about a value is sure to mend.
pub fn Converted.is_garbled(self) -> Bool {
  @is_stopped() and @items.all(item => item.clash is none)
}

pub fn Converted.is_fixed(self, item: Item) -> Bool {
  fix_for(@fixes, item.call, item.entry.field) is not none
}

pub table Status | label: Str {
  ready          | "Ready"
  incomplete     | "Needs repair"
  stopped        | "Stopped"
}

pub fn Converted.status(self) -> Status {
  claim (result == :stopped) == (@outcome.text is none)

  // An article is never called ready while its new text leaves out a listed value.
  claim if result == :ready {
    every replacement in @outcome.replacements {
      every entry in replacement.entries { entry.fate is not :listed(_, _) }
    }
  }

  if @is_stopped() { return :stopped }
  if @items.any(item => item.needs_repair()) { :incomplete } else { :ready }
}

// A value is held if nothing is wrong with it, but its article is stopped.
pub table Standing | label: Str {
  carried          | "Carried over"
  dropped          | "Dropped"
  listed           | "To repair"
  held             | "Held by a stop"
  waiting          | "Not paired yet"
}

pub fn Converted.standing(self, item: Item) -> Standing {
  claim (result is :listed | :waiting) == item.needs_repair()

  if item.clash is not none { return :listed }
  match item.entry.fate {
    :listed(:unpaired, _) => :waiting
    :listed(_, _) => :listed
    :carried(_) | :dropped if @is_stopped() => :held
    :carried(_) => :carried
    :dropped => :dropped
  }
}

pub fn count_values(all: [Converted], standing: Standing) -> Int {
  all.sum(article => article.items.count(item => article.standing(item) == standing))
}

// How many of the articles have this field's default in their new text.
pub fn count_defaulted(all: [Converted], name: Str) -> Int {
  all.count(article => article.outcome.defaulted.has(name))
}
