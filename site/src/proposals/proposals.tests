import ../example/example
import ../rules/fixtures { commas, coord, feet_to_meters, merge_of, samples_of, to_meters }
import ../rules/merge { Merge }
import ../rules/patterns { Pattern }
import ../rules/units { Unit }

fn propose_for(given: Merge) -> List<Pairing> {
  found = study(samples_of(given), given.retiring.template(), given.kept.template())
  found.propose().map(proposal => proposal.pairing)
}

fn propose(old_fields: Str, new_fields: Str, text: Str = "") -> List<Pairing> {
  propose_for(merge_of(old_fields, new_fields, ["{text}"]))
}

test "the example's fields are paired as an editor would pair them" {
  expected: List<Pairing> = [
    :carry("lake_name", "name"),
    :carry("photo", "image"),
    :split("location", ["region", "country"], commas),
    :join(["lat", "long"], "coordinates", coord, true),
    :carry("lake_type", "origin"),
    :carry("inlets", "inflow"),
    :carry("outlet", "outflow"),
    :convert("surface_area", "area_km2", Conversion { from: none, to: :km2, style: :number }),
    :convert("max_depth", "max_depth_m", to_meters),
    :carry("max_depth_m", "max_depth_m"),
    :convert("avg_depth", "mean_depth_m", to_meters),
    :convert("altitude", "elevation_m", to_meters),
    :carry("island", "islands"),
  ]
  proposed = propose_for(example.lakes())
  expect expected.filter(pairing => not proposed.has(pairing)) == []
  expect proposed.size == expected.size
}

test "merging the other way turns the split into a join, and the join into a split" {
  lakes = example.lakes()
  proposed = propose_for(Merge { ..lakes, retiring: lakes.kept, kept: lakes.retiring })
  expect proposed.has(:join(["region", "country"], "location", commas, false))
  expect proposed.has(:split("coordinates", ["lat", "long"], coord))
  expect proposed.has(:convert("elevation_m", "altitude", Conversion {
    from: :m,
    to: :ft,
    style: :with_unit,
  }))
}

test "names alone are enough, and a field in the same unit is preferred" {
  expect propose("depth_ft", "depth_m") == [:convert("depth_ft", "depth_m", feet_to_meters)]
  expect propose("depth_feet", "depth_m, depth_ft") == [:carry("depth_feet", "depth_ft")]
}

test "nothing is proposed that would change what a value means" {
  expect propose("max_depth", "mean_depth") == []
  expect propose("area, catchment_area", "area") == [:carry("area", "area")]
  expect propose("size", "length, width", text: `{{Old|size=6 × 5 mi}}`) == []
}

test "a join of figures needs them all, even with a comma between them" {
  expect propose("lat, long", "coords", text: `{{Old|lat=1|long=2}}{{New|coords=3.5, 4.5}}`)
    == [:join(["lat", "long"], "coords", commas, true)]
}

test "a proposed separator is spelled as the values have it" {
  between = each("<br>", "<br/>", "<br />", " / ", " × ", "×")
  (whole, parts) = ("location=Bled{between}Slovenia", "region=Bled|country=Slovenia")
  expect propose("region, country", "location", text: "\{\{Old|{parts}}}\{\{New|{whole}}}")
    == [:join(["region", "country"], "location", Pattern { between }, true)]
  expect propose("location", "region, country", text: `{{Old|location=N/A}}`) == []
}

test "a name's unit isn't mistaken for another, or passed over" {
  expect propose("volume_cu_ft", "volume_cu_m") == []
  expect propose("area_sq_ft", "area") == []
  expect propose("water_temp_f", "water_temp_c") == []
  expect propose("size_mi", "length, width", text: `{{Old|size_mi=6 × 5}}`) == []
  expect propose("max depth (ft)", "max depth (m)")
    == [:convert("max depth (ft)", "max depth (m)", feet_to_meters)]
}

// Two spellings are the same unit if they have the same meaning. `unit` is none if the page can't
// convert it.
table Spelling | text: Str       | meaning: Str   | unit: Unit? {
  feet         | "ft"            | "ft"           | :ft
  in_feet      | "in feet"       | "ft"           | :ft
  meters       | "m"             | "m"            | :m
  square_miles | "sq mi"         | "sq mi"        | :sqmi
  square_km    | "km 2"          | "km2"          | :km2
  acre_feet    | "acre ft"       | "acre-ft"      | :acreft
  cubic_meters | "m3"            | "m3"           | :m3
  square_feet  | "sq ft"         | "sq ft"        | none
  square_yards | "sqyd"          | "sq yd"        | none
  cubic_feet   | "cubic feet"    | "cu ft"        | none
  millions     | "million m3"    | "million m3"   | none
  thousands    | "1000 acre ft"  | "1000 acre-ft" | none
  density      | "per km2"       | "per km2"      | none
  flow         | "m3/s"          | "m3/s"         | none
  nautical     | "nautical mile" | "nmi"          | none
  inches       | "inches"        | "in"           | none
  centimeters  | "cm"            | "cm"           | none
  fahrenheit   | "°F"            | "F"            | none
  celsius      | "c"             | "C"            | none
}

test "a proposal only carries a figure to the same unit, and converts it from the right one" {
  (old_unit, new_unit) = (each(Spelling.all), each(Spelling.all))
  form = each("max_figure_#", "max figure (#)", "figure-#-max")
  (source, target) = (form.replace("#", old_unit.text), form.replace("#", new_unit.text))
  expected: List<Pairing> = if old_unit.meaning == new_unit.meaning {
    [:carry(source, target)]
  } else if old_unit.unit is some(from)
      and new_unit.unit is some(to)
      and from.dimension == to.dimension {
    [:convert(source, target, Conversion { from, to, style: :number })]
  } else {
    []
  }

  expect propose(source, target) == expected
}

test "a bare number never goes to a field with no unit in its name without its own" {
  spelling = each(Spelling.all)
  source = "max_figure_{spelling.text}"
  expected: List<Pairing> = match spelling.unit {
    some(unit) => [
      :convert(source, "max_figure", Conversion { from: unit, to: unit, style: :with_unit }),
    ]
    none => []
  }

  expect propose(source, "max_figure") == expected
  whole = "size_{spelling.text}"
  expect propose(whole, "length, width", text: "\{\{Old|{whole}=6 × 5}}") == []
}
