fn convert(text: Str, to: Unit, from: Unit? = none, style: Style = :number) -> Text {
  Conversion { from, to, style }.apply(text)
}

// These were worked out by hand from each unit's definition.
expect convert("1,949", :m, from: :ft) == "594"
expect convert("100 feet", :m) == "30.5"
expect convert("1 mi", :km) == "1.6"
expect convert("1,000 yd", :m) == "914"
expect convert("126 fathoms", :ft) == "756"
expect convert("20.6 sq mi", :km2) == "53.4"
expect convert("640 acres", :sqmi) == "1"
expect convert("61 acres", :km2) == "0.247"
expect convert("2.5&nbsp;km<sup>2</sup>", :ha) == "250"
expect convert("3 ha", :m2) == "30000"
expect convert("36 cu mi", :km3) == "150"
expect convert("1,000 acre-ft", :m3) == "1233482"
expect convert("−236 ft", :m) == "-72"
expect convert("0 ft", :m) == "0"

test "a value's own unit outranks the one that's assumed, and keeps its decimals" {
  expect convert("1,012.50 m", :m, from: :ft) == "1012.50"
}

expect convert(`{{Convert|100|ft|m|1|abbr=on}}`, :m, style: :with_unit) == "30.5 m"
expect convert("250 ha", :km2, style: :template) == `{{convert|2.5|km2}}`

expect convert("12", :m) fails Unconvertible.no_unit
expect convert("12 acres", :m) fails Unconvertible.wrong_dimension

test "a value that says more than one figure isn't trimmed down to one" {
  text = each(
    "about 90 ft",
    "90 ft (est.)",
    "210–230 ft",
    "210-230",
    "1,5 m",
    "0,125 m",
    "1 500 m",
    "5 ft 6 in",
    `{{convert|5|ft|6|in}}`,
    `{{convert|1|mi|200|yd}}`,
    `{{convert|5|to|6|ft}}`,
    `{{convert|5|ft}} in May`,
    `{{other|5|ft}}`,
    `{{convert|5|ft|m|disp=x| at most}}`,
    `{{convert|5|ft|m<ref>Survey</ref>}}`,
    `{{convert|5|ft|adj=mid| at most}}`,
    `{{convert|5|ft|disp=x| at most}}`,
    `{{convert|5|ft|{{efn|in May}}}}`,
    `{{convert|5|ft|1=20}}`,
    `{{convert|5|ft|6 in}}`,
    `{{convert|5|ft|in May}}`,
    `{{convert|5}}`,
    "1234567890123",
    "-",
    "",
  )
  expect convert(text, :m, from: :ft) fails Unconvertible.not_a_measure
}

test "every style that's written can be read" {
  (unit, style) = (each(Unit.all), each(Style.with_unit, Style.template))
  expect convert(convert("7", unit, from: unit, style: style), unit) == "7"
}

test "meters convert back to the feet that were written" (feet: u16) {
  // A foot is exactly 304,800 micrometers, so this check needs no floats.
  (whole, fraction) = convert("{feet} ft", :m).cut('.')
  micrometers = (whole + (fraction else "").pad_end(6, '0')).to_int() else panic("not a number")
  expect (micrometers - Int(feet) * 304_800).abs() <= min(152_400, Int(feet) * 3048)
}

// Each unit in tenths of a millimeter, squared or cubed, from its definition and not from `size`.
fn exact_size(unit: Unit) -> i128 {
  (meter, foot): (i128, i128) = (10_000, 3048)
  (kilometer, mile, acre) = (1000 * meter, 5280 * foot, 43_560 * foot * foot)
  match unit {
    :m => meter
    :km => kilometer
    :ft => foot
    :yd => 3 * foot
    :fathom => 6 * foot
    :mi => mile
    :m2 => meter * meter
    :ha => 10_000 * meter * meter
    :km2 => kilometer * kilometer
    :acre => acre
    :sqmi => mile * mile
    :m3 => meter * meter * meter
    :km3 => kilometer * kilometer * kilometer
    :acreft => acre * foot
    :cumi => mile * mile * mile
  }
}

fn scale(decimals: Int) -> i128 { i128(10.pow(decimals)) }

test "between any two units, a figure is within 1% and converts back" (digits: i16) {
  set_time_limit(120s)
  (from, to, decimals) = (each(Unit.all), each(Unit.all), each(0, 2))
  text = (F64(digits) / F64(10.pow(decimals))).to_fixed(decimals)
  if from.dimension != to.dimension {
    expect convert(text, to, from: from) fails Unconvertible.wrong_dimension
    return
  }

  // Twelve decimals are enough, unless the original's last place is under 50 of the twelfth.
  converted = convert(text, to, from: from) catch why {
    expect why == :not_a_measure
    expect exact_size(from) * scale(12) < 50 * exact_size(to) * scale(decimals)
    return
  }

  places = converted.cut('.').1?.size else 0
  new_digits = converted.replace(".", "").to_int() else panic("not a number")

  // Both measures are multiplied by both powers of ten, which leaves whole numbers.
  last_place = exact_size(from) * scale(places)
  before = i128(digits) * last_place
  error = (i128(new_digits) * exact_size(to) * scale(decimals) - before).abs()
  expect error <= before.abs() / 100 and error <= last_place / 2
}

test "a figure that's too large or too small to write in the new unit is refused" {
  expect convert("999,999,999 km3", :m3) fails Unconvertible.not_a_measure
  expect convert("0.00001 m3", :km3) fails Unconvertible.not_a_measure
}

table Extra | text: Str    | is_unit: Bool | is_rounding: Bool {
  empty     | ""           | true          | false
  known     | "m"          | true          | false
  several   | "m yd"       | true          | false
  other     | "ftin"       | true          | false
  scaled    | "e3m"        | true          | false
  decimals  | "1"          | false         | true
  tens      | "-1"         | false         | true
  inches    | "6 in"       | false         | false
  remark    | "in May"     | false         | false
  word      | "estimated"  | false         | false
  link      | "[[Survey]]" | false         | false
}

type Extras = List<Extra> where it.size <= 3

test "after its figure, a convert template may only say which units to show and how to round" (
  extras: Extras,
) {
  text = `{{convert|100|ft` + extras.map(extra => "|{extra.text}").join("") + `}}`
  says_no_more = match extras {
    [] => true
    [only] => only.is_unit or only.is_rounding
    [unit, rounding] => unit.is_unit and rounding.is_rounding
    else => false
  }

  if says_no_more {
    expect convert(text, :m) == "30.5"
  } else {
    expect convert(text, :m) fails Unconvertible.not_a_measure
  }
}
