// The sentences in which the page explains what happens to a value.
import ../rules/defaults
import ../rules/fates { Reason }
import ../rules/importing { StrayMarker }
import ../rules/pairings { Pairing }
import ../rules/report { Item }
import ../rules/rewrites { Fault }

pub const garbled = "A call is unclosed, nested or broken, so edit the article itself."

pub fn verb(pairing: Pairing) -> Text {
  match pairing {
    :carry(_, _) => "carry"
    :convert(_, _, conversion) => "to {conversion.to.symbol}"
    :split(_, _, _) => "split"
    :join(_, _, _, _) => "join"
    :drop(_) => "drop"
    :by_hand(_) => "by hand"
  }
}

fn explain(reason: Reason) -> Text {
  match reason {
    :unpaired => "Its field has no approved pairing yet."
    :left_by_choice => "Its field isn't paired with a kept one."
    :unconvertible(:not_a_measure) => "It isn't one plain figure in a known unit."
    :unconvertible(:no_unit) => "It doesn't say what unit it's in."
    :unconvertible(:wrong_dimension) => "Its unit measures something else."
    :wrong_parts(wanted) => "It doesn't split into {wanted} parts."
    :missing_part(source) => "It can't be joined without {source}."
    :equals_sign(source) => "An equals sign in {source} would hide it in the joined template."
    :harmed_footnote(source) => "A rewrite would lose, change or repeat a footnote in {source}."
    :reused_footnote(name) =>
      "It defines the footnote “{name}”, which the article reuses elsewhere."
    :repeated => "Its field is filled in again, with a different value."
    :unknown_target => "It's headed for a field that the kept template lacks."
    :unwritable => "It would have a stray bar, bracket or tag, which breaks the call."
  }
}

pub fn refusal(fault: Fault) -> Text {
  match fault {
    :empty => "“Looks like” can't be empty."
    :side_by_side(first, second) => "“Looks like” needs something between ${first} and ${second}."
    :twice(number) => "${number} can't be in the same box twice."
    :unknown(number) => "“Becomes” has ${number}, but “Looks like” doesn't."
  }
}

pub table default_refusal(fault: defaults.Fault) -> Str {
  :empty        => "A default can't be empty."
  :only_comment => "A default can't be only a comment."
  :spills       => "It would spill out of its field, by a stray bar, bracket, tag or comment."
}

pub fn marker_refusal(stray: StrayMarker) -> Text {
  "Line {stray.line_number} has to be just one marker, spelled as in <!-- article: Loch Ness -->, "
    + "or have none."
}

pub fn problem(item: Item) -> Text? {
  if item.clash is some(clash) and item.entry.fate is not :listed(:repeated, _) {
    return "It clashes with {clash.source}, which gives {clash.target} = {clash.value}"
  }

  if item.entry.fate is :listed(reason, _) { explain(reason) } else { none }
}
