// Tries a pairing on an article, as if it had been approved beside the others.
import ./calls { Field }
import ./clashes
import ./fixes { fix_for }
import ./ledger { Entry }
import ./pairings { Pairing }
import ./plan { Plan }
import ./report { Converted, Item }
import ./rewrites { Rewrite }

// These run from the best to the worst.
pub table Verdict | label: Str {
  unused          | "Not filled in"
  kept            | "Nothing lost"
  rewritten       | "Rewritten"
  dropped         | "Dropped"
  lost            | "Needs repair"
  clash           | "Clash"
}

pub data Trial { key id: Int, title: Text, items: List<Item>, verdict: Verdict }

fn verdict_on(items: [Item]) -> Verdict {
  // A value that a rewrite changed or dropped is never marked "Nothing lost".
  claim if result is :kept | :unused {
    every item in items { item.entry.became() is none }
  }

  if items.is_empty() { return :unused }
  if items.any(item => item.clash is not none) { return :clash }
  if items.any(item => item.needs_repair()) { return :lost }
  if items.any(item => item.entry.fate is :dropped) { return :dropped }
  if items.any(item => item.entry.became() is not none) { :rewritten } else { :kept }
}

// `displaced` has the fields whose approved pairings this one would replace.
data Candidate {
  pairing: Pairing,
  rewrites: List<Rewrite>,
  displaced: List<Text>,
  kept_fields: List<Text>,
}

// Only the pairing's own values are worked out again, which is far quicker than converting.
fn Candidate.try_call(self, article: Converted, call: Int) -> List<Item> {
  entries = article.outcome.replacements[call].entries
  var own = List<Entry>(), open = List<Field>(), rivals = List<Entry>()
  targets = @pairing.targets()
  for entry in entries {
    is_fixed = fix_for(article.fixes, call, entry.field) is not none
    if @pairing.covers(entry.field.name) {
      if is_fixed { own.push(entry) } else { open.push(entry.field) }
    } else if is_fixed or not @displaced.has(entry.field.name) {
      // A value that's placed by hand may be headed anywhere.
      if not article.fixes.is_empty() or entry.headed().any(write => targets.has(write.name)) {
        rivals.push(entry)
      }
    }
  }

  for field in open {
    own.push(ledger.paired_entry(field, open, @pairing, @rewrites, @kept_fields, article.reuses))
  }

  rivals.extend(own)
  own.map(entry => Item { call, entry, clash: clashes.clash_of(entry, rivals) })
}

// Returns a trial for each article, in order.
pub fn try_on_all(
  pairing: Pairing,
  rewrites: [Rewrite],
  all: [Converted],
  plan: Plan,
  kept_fields: [Text],
) -> List<Trial> {
  replaced = plan.pairings.filter(other => pairing.overlaps(other))
  candidate = Candidate {
    pairing,
    rewrites,
    displaced: replaced.flat_map(other => other.sources()),
    kept_fields,
  }

  all.map(article => {
    var items = List<Item>()
    for call in 0..article.outcome.replacements.size {
      items.append(candidate.try_call(article, call))
    }

    Trial { id: article.id, title: article.title, verdict: verdict_on(items), items }
  })
}

// How many values the rewrite at this place in the list applies to, whatever then becomes of them.
pub fn count_matches(trials: [Trial], index: Int) -> Int {
  trials.sum(trial => trial.items.count(item => item.entry.rewriting?.index == index))
}

pub fn is_lossless(trials: [Trial]) -> Bool {
  trials.all(trial => trial.verdict is :unused | :kept)
}
