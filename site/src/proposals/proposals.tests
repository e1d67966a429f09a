import ../example/example
import ../rules/importing { Page }
import ../rules/merge { Merge }
import ../rules/pairings { Pattern }
import ../rules/templates { Pasted }

const commas = Pattern { between: ", " }
const coord = Pattern { before: `{{coord|`, between: "|", after: `}}` }

fn propose_for(given: Merge) -> List<Pairing> {
  (retiring, kept) = (given.retiring.template(), given.kept.template())
  found = study(report.read_samples(given.articles, retiring, kept), retiring, kept)
  found.propose().map(proposal => proposal.pairing)
}

fn propose(old_fields: Str, new_fields: Str, text: Str = "") -> List<Pairing> {
  var given = Merge {
    retiring: Pasted { names: "Old", listing: old_fields },
    kept: Pasted { names: "New", listing: new_fields },
  }

  _ = given.add_articles([Page { title: "A", text }])
  propose_for(given)
}

test "the example's fields are paired as an editor would pair them" {
  to_meters = Conversion { from: none, to: :m, style: :number }
  expected: List<Pairing> = [
    :carry("lake_name", "name"),
    :carry("photo", "image"),
    :split("location", ["region", "country"], commas),
    :join(["lat", "long"], "coordinates", coord, true),
    :carry("lake_type", "origin"),
    :carry("inlets", "inflow"),
    :carry("outlet", "outflow"),
    :convert("surface_area", "area_km2", Conversion { from: none, to: :km2, style: :number }),
    :convert("max_depth", "max_depth_m", to_meters),
    :carry("max_depth_m", "max_depth_m"),
    :convert("avg_depth", "mean_depth_m", to_meters),
    :convert("altitude", "elevation_m", to_meters),
    :carry("island", "islands"),
  ]
  proposed = propose_for(example.lakes())
  expect expected.filter(pairing => not proposed.has(pairing)) == []
  expect proposed.size == expected.size
}

test "merging the other way turns the split into a join, and the join into a split" {
  lakes = example.lakes()
  proposed = propose_for(Merge { ..lakes, retiring: lakes.kept, kept: lakes.retiring })
  expect proposed.has(:join(["region", "country"], "location", commas, false))
  expect proposed.has(:split("coordinates", ["lat", "long"], coord))
  expect proposed.has(:convert("elevation_m", "altitude", Conversion {
    from: :m,
    to: :ft,
    style: :with_unit,
  }))
}

test "names alone are enough, and a field in the same unit is preferred" {
  expect propose("depth_ft", "depth_m")
    == [:convert("depth_ft", "depth_m", Conversion { from: :ft, to: :m, style: :number })]
  expect propose("depth_feet", "depth_m, depth_ft") == [:carry("depth_feet", "depth_ft")]
}

test "nothing is proposed that would change what a value means" {
  expect propose("max_depth", "mean_depth") == []
  expect propose("area, catchment_area", "area") == [:carry("area", "area")]
  expect propose("size", "length, width", text: `{{Old|size=6 × 5 mi}}`) == []
}

test "a join of figures needs them all, even with a comma between them" {
  expect propose("lat, long", "coords", text: `{{Old|lat=1|long=2}}{{New|coords=3.5, 4.5}}`)
    == [:join(["lat", "long"], "coords", commas, true)]
}

test "a name's unit isn't mistaken for another, or passed over" {
  expect propose("volume_cu_ft", "volume_cu_m") == []
  expect propose("area_sq_ft", "area") == []
  expect propose("water_temp_f", "water_temp_c") == []
  expect propose("size_mi", "length, width", text: `{{Old|size_mi=6 × 5}}`) == []
  expect propose("max depth (ft)", "max depth (m)") == [
    :convert("max depth (ft)", "max depth (m)", Conversion { from: :ft, to: :m, style: :number }),
  ]
}
