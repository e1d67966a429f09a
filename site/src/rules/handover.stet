// The JSON that's handed over to a bot.
import json { Json }
import ./problems
import ./report { Change, Converted }

// An article in the file for a bot. A stopped one has no text.
pub data Handed {
  title: Text,
  title_guessed: Bool,
  status: Text,
  text: Text?,
  repairs: List<HandedRepair>,
  rewritten: List<Change>,
  defaulted: List<Text>,
}

pub data HandedRepair { field: Text, value: Text, problem: Text }

pub Handed is Json
pub HandedRepair is Json

pub fn as_json(all: [Converted]) -> Text { json.encode(all.map(article => hand_over(article))) }

fn hand_over(article: Converted) -> Handed {
  // A guessed title is never handed over as a known one.
  claim result.title == article.title and result.title_guessed == not article.is_title_known

  // No new text has a value changed or dropped by a rewrite unless its article reports that.
  claim result.text is none or every replacement in article.outcome.replacements {
    every entry in replacement.entries {
      if entry.became() is some(became) {
        result.rewritten.has(Change { field: entry.field.name, value: entry.field.value, became })
      }
    }
  }

  // No new text has a default unless its article reports that.
  claim result.text == article.outcome.text and result.defaulted == article.outcome.defaulted

  repairs = article.repairs().map(item => HandedRepair {
    field: item.entry.field.name,
    value: item.entry.field.value,
    problem: problems.problem(item) else "",
  })

  Handed {
    title: article.title,
    title_guessed: not article.is_title_known,
    status: article.status().name,
    text: article.outcome.text,
    repairs,
    rewritten: article.changes(),
    defaulted: article.outcome.defaulted,
  }
}
