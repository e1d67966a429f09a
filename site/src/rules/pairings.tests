// Splits, joins and drops have their own files of tests.
import ./fixtures { feet_to_meters, usually, written }

test "a converted value keeps its footnotes, and one that can't be converted is listed" {
  pairing = Pairing.convert("ft", "m", feet_to_meters)
  expect written(pairing.fate_of("100<ref>Survey</ref>", [], [])) == ["m=30.5<ref>Survey</ref>"]
  expect pairing.fate_of("deep", [], []) is :listed(:unconvertible(:not_a_measure), _)
}

test usually {
  `{{Old|depth={{cvt|100|ft}}}}`      => `{{New|depth_m=30.5}} ¦ Ready`
  `{{Old|depth=100 ft.<ref>A</ref>}}` => `{{New|depth_m=30.5<ref>A</ref>}} ¦ Ready`
}
