fn convert(text: Str, to: Unit, from: Unit? = none, style: Style = :number) -> Text {
  Conversion { from, to, style }.apply(text)
}

// These were worked out by hand from each unit's definition.
expect convert("1,949", :m, from: :ft) == "594"
expect convert("100 feet", :m) == "30.5"
expect convert("1 mi", :km) == "1.6"
expect convert("1,000 yd", :m) == "914"
expect convert("126 fathoms", :ft) == "756"
expect convert("20.6 sq mi", :km2) == "53.4"
expect convert("640 acres", :sqmi) == "1"
expect convert("61 acres", :km2) == "0.247"
expect convert("2.5&nbsp;km<sup>2</sup>", :ha) == "250"
expect convert("3 ha", :m2) == "30000"
expect convert("36 cu mi", :km3) == "150"
expect convert("1,000 acre-ft", :m3) == "1233482"
expect convert("−236 ft", :m) == "-72"
expect convert("0 ft", :m) == "0"

test "a value's own unit outranks the one that's assumed, and keeps its decimals" {
  expect convert("1,012.50 m", :m, from: :ft) == "1012.50"
}

expect convert(`{{Convert|100|ft|m|1|abbr=on}}`, :m, style: :with_unit) == "30.5 m"
expect convert("250 ha", :km2, style: :template) == `{{convert|2.5|km2}}`

expect convert("12", :m) fails Unconvertible.no_unit
expect convert("12 acres", :m) fails Unconvertible.wrong_dimension

test "a value that says more than one figure isn't trimmed down to one" {
  text = each(
    "about 90 ft",
    "90 ft (est.)",
    "210–230 ft",
    "210-230",
    "1,5 m",
    "0,125 m",
    "1 500 m",
    "5 ft 6 in",
    `{{convert|5|ft|6|in}}`,
    `{{convert|1|mi|200|yd}}`,
    `{{convert|5|to|6|ft}}`,
    `{{convert|5|ft}} in May`,
    `{{other|5|ft}}`,
    `{{convert|5|ft|m|disp=x| at most}}`,
    `{{convert|5|ft|m<ref>Survey</ref>}}`,
    "1234567890123",
    "-",
    "",
  )
  expect convert(text, :m, from: :ft) fails Unconvertible.not_a_measure
}

test "every style that's written can be read" {
  (unit, style) = (each(Unit.all), each(Style.with_unit, Style.template))
  expect convert(convert("7", unit, from: unit, style: style), unit) == "7"
}

test "meters convert back to the feet that were written" (feet: u16) {
  // A foot is exactly 304,800 micrometers, so this check needs no floats.
  (whole, fraction) = convert("{feet} ft", :m).cut('.')
  micrometers = (whole + (fraction else "").pad_end(6, '0')).to_int() else panic("not a number")
  expect (micrometers - Int(feet) * 304_800).abs() <= min(152_400, Int(feet) * 3048)
}
