// The words in which the page names a pairing, and refuses a rewrite, a default or a paste.
import ../rules/defaults
import ../rules/importing { StrayMarker }
import ../rules/pairings { Pairing }
import ../rules/rewrites

pub fn verb(pairing: Pairing) -> Text {
  match pairing {
    :carry(_, _) => "carry"
    :convert(_, _, conversion) => "to {conversion.to.symbol}"
    :split(_, _, _) => "split"
    :join(_, _, _, _) => "join"
    :drop(_) => "drop"
    :by_hand(_) => "by hand"
  }
}

pub fn rewrite_refusal(fault: rewrites.Fault) -> Text {
  match fault {
    :empty => "“Looks like” can't be empty."
    :side_by_side(first, second) => "“Looks like” needs something between ${first} and ${second}."
    :twice(number) => "${number} can't be in the same box twice."
    :unknown(number) => "“Becomes” has ${number}, but “Looks like” doesn't."
  }
}

pub table default_refusal(fault: defaults.Fault) -> Str {
  :empty        => "A default can't be empty."
  :only_comment => "A default can't be only a comment."
  :spills       => "It would spill out of its field, by a stray bar, bracket, tag or comment."
}

pub fn marker_refusal(stray: StrayMarker) -> Text {
  "Line {stray.line_number} has to be just one marker, spelled as in <!-- article: Loch Ness -->, "
    + "or have none."
}
