// Why a value needs repair, in the words that the screens, the copied list and the JSON all use.
import ./fates { Reason }
import ./report { Item }

pub const garbled = "A call is unclosed, nested or broken, so edit the article itself."

pub fn problem(item: Item) -> Text? {
  if item.clash is some(clash) and item.entry.fate is not :listed(:repeated, _) {
    return "It clashes with {clash.source}, which gives {clash.target} = {clash.value}"
  }

  if item.entry.fate is :listed(reason, _) { explain(reason) } else { none }
}

fn explain(reason: Reason) -> Text {
  match reason {
    :unpaired => "Its field has no approved pairing yet."
    :left_by_choice => "Its field isn't paired with a kept one."
    :unconvertible(:not_a_measure) => "It isn't one plain figure in a known unit."
    :unconvertible(:no_unit) => "It doesn't say what unit it's in."
    :unconvertible(:wrong_dimension) => "Its unit measures something else."
    :wrong_parts(wanted) => "It doesn't split into {wanted} parts."
    :missing_part(source) => "It can't be joined without {source}."
    :equals_sign(source) => "An equals sign in {source} would hide it in the joined template."
    :harmed_footnote(source) => "A rewrite would lose, change or repeat a footnote in {source}."
    :reused_footnote(name) =>
      "It defines the footnote “{name}”, which the article reuses elsewhere."
    :repeated => "Its field is filled in again, with a different value."
    :unknown_target => "It's headed for a field that the kept template lacks."
    :unwritable => "It would have a stray bar, bracket or tag, which breaks the call."
  }
}
