// A default is what a kept field gets in a new call that has no value for it, carried or listed.
import ./calls
import ./markup

// Why a default can't be used.
pub type Fault = empty | only_comment | spills

pub fn fault_in(value: Str) -> Fault? {
  // The form takes just those that a conversion will write, which include all well-formed ones.
  claim (result is none) == calls.is_writable(value)
  claim if markup.is_well_formed_value(value) { result is none }

  if calls.is_writable(value) { return none }
  if value.is_blank() { return :empty }
  if calls.is_filled_in(value) { :spills } else { :only_comment }
}

test fault_in {
  ""                  => :empty
  "\u{a0}"            => :empty
  "<!-- ask -->"      => :only_comment
  "<!-- a --> <!-- b" => :only_comment
  "Lake|Loch"         => :spills
  `Lake}}`            => :spills
  "[[Lake"            => :spills
  "Lake<ref>A"        => :spills
  "Lake<!-- ask"      => :spills
  "Lake"              => none
  "Lake<!-- a|b -->"  => none
  "a=b"               => none
  `{{abbr|L.|Lake}}`  => none
}
