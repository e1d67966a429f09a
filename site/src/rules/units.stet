// Reading measurements as editors write them, and converting them.
import json { Json }
import ./calls { Field }
import ./nesting

pub type Dimension = length | area | volume

// `code` is what the convert template calls a unit, and `size` is in meters, square meters or cubic
// meters. The spellings have been through `squeeze`.
pub table Unit | code: Str | symbol: Str | dimension: Dimension | size: F64          | spellings: Str {
  m            | "m"       | "m"         | :length              | 1.0                | "m meter meters metre metres"
  km           | "km"      | "km"        | :length              | 1000.0             | "km kilometer kilometers kilometre kilometres"
  ft           | "ft"      | "ft"        | :length              | 0.3048             | "ft foot feet"
  yd           | "yd"      | "yd"        | :length              | 0.9144             | "yd yard yards"
  fathom       | "fathom"  | "fathoms"   | :length              | 1.8288             | "fathom fathoms"
  mi           | "mi"      | "mi"        | :length              | 1609.344           | "mi mile miles"
  m2           | "m2"      | "m²"        | :area                | 1.0                | "m2 sqm squaremeters squaremetres"
  ha           | "ha"      | "ha"        | :area                | 1.0e4              | "ha hectare hectares"
  km2          | "km2"     | "km²"       | :area                | 1.0e6              | "km2 sqkm squarekilometers squarekilometres"
  acre         | "acre"    | "acres"     | :area                | 4046.8564224       | "acre acres"
  sqmi         | "sqmi"    | "sq mi"     | :area                | 2589988.110336     | "mi2 sqmi squaremile squaremiles"
  m3           | "m3"      | "m³"        | :volume              | 1.0                | "m3 cubicmeters cubicmetres"
  km3          | "km3"     | "km³"       | :volume              | 1.0e9              | "km3 cubickilometers cubickilometres"
  acreft       | "acre.ft" | "acre-ft"   | :volume              | 1233.48183754752   | "acreft acrefeet"
  cumi         | "cumi"    | "cu mi"     | :volume              | 4168181825.4405794 | "mi3 cumi cubicmile cubicmiles"
}

pub table Style | label: Str {
  number        | "A bare number"
  with_unit     | "A number and its unit"
  template      | "A convert template"
}

// `from` is the unit of a number that's written without one. If it's none, those aren't guessed at.
pub data Conversion { from: Unit?, to: Unit, style: Style }

pub Unit is Json
pub Style is Json
pub Conversion is Json

// An F64 holds this many digits with room to spare, so no figure is changed by being read.
const max_digits = 12
const max_whole_number = 1.0e15

const figure_characters = ascii_set("0123456789,.-")

fn squeeze(spelling: Str) -> Text {
  var text = spelling.lower_ascii().replace("²", "2").replace("³", "3")
  for noise in ["<sup>", "</sup>", " ", ".", "-", "·"] { text = text.replace(noise, "") }

  text
}

pub fn read_unit(spelling: Str) -> Unit? {
  word = squeeze(spelling)
  Unit.all.first_where(unit => " {unit.spellings} ".contains(" {word} "))
}

pub data Figure { value: F64, decimals: Int }

fn is_digits(text: Str) -> Bool { not text.is_empty() and text.bytes.all(c => c.is_digit()) }

// A comma is only accepted between thousands, since "1,5" may well mean one and a half.
fn is_whole_number(text: Str) -> Bool {
  groups = text.split(',').list()
  if groups.size == 1 { return is_digits(text) }
  groups.all(group => is_digits(group))
    and groups[1..].all(group => group.size == 3)
    and groups[0].size <= 3
    and not text.starts_with("0")
}

fn read_figure(text: Str) -> Figure? {
  signed = text.replace("−", "-")
  (whole, fraction) = signed.trim_prefix("-").cut('.')
  if not is_whole_number(whole) or not is_digits(fraction else "0") { return none }
  if signed.bytes.count(c => c.is_digit()) > max_digits { return none }
  Figure { value: try signed.replace(",", "").to_float(), decimals: fraction?.size else 0 }
}

pub data Measure { figure: Figure, unit: Unit?, style: Style }

// These options make the convert template show one of its parts as words beside the figure.
fn adds_words(option: Field) -> Bool {
  "{option.name}={option.value}" is "adj=mid" | "adj=pre" | "disp=x" | "disp=preunit"
}

// The convert template can show these, though the page can't read them.
const other_codes: List<Text> = [
  "mm", "cm", "in", "ftin", "nmi", "sqft", "sqyd", "sqnmi", "cuft", "cuyd", "L", "ML", "GL",
  "USgal", "impgal",
]

// Whether a part only names the units to show, as "km mi" and "e6acre.ft" do.
fn names_units(part: Str) -> Bool {
  part.words().list().all(word => {
    code = word.trim_prefix("e3").trim_prefix("e6").trim_prefix("e9")
    read_unit(code) is not none or other_codes.has(code)
  })
}

// Reads a convert template that has one figure, and so not a range, or feet and inches.
fn read_convert_template(source: Str) -> Measure? {
  // A footnote, a comment or another template inside it would have nowhere to go.
  if nesting.group_end(source, 0) != source.size { return none }
  if source.has('<') or source[2..].has('{') { return none }
  if calls.name_key(calls.name_at(source, 0)) is not ("convert" | "cvt") { return none }
  fields = calls.all_fields(source)
  if fields.any(field => adds_words(field)) { return none }

  var parts = List<Text>()
  for field in fields {
    if not is_digits(field.name) { continue }
    if field.name != "{parts.size + 1}" { return none }
    parts.push(field.value)
  }

  // After the figure and its unit, it may only say which units to show and how to round.
  says_no_more = match parts {
    [_, _] => true
    [_, _, last] => names_units(last) or last.to_int() is not none
    [_, _, shown, rounding] => names_units(shown) and rounding.to_int() is not none
    else => false
  }

  if not says_no_more { return none }
  Measure { figure: try read_figure(parts[0]), unit: try read_unit(parts[1]), style: :template }
}

// Returns none if there's anything in the text besides one figure and its unit.
pub fn read_measure(text: Str) -> Measure? {
  if text.starts_with(`{{`) { return read_convert_template(text) }
  plain = text.replace("&nbsp;", " ").replace("\u{a0}", " ").replace("−", "-")
  end = plain.bytes.skip(0, figure_characters)
  figure = try read_figure(plain[..end])
  if end == plain.size { return Measure { figure, unit: none, style: :number } }
  Measure { figure, unit: try read_unit(plain[end..]), style: :with_unit }
}

// Whether a number in one unit is within 1% of a figure in another, and converts back to it.
spec fn says_the_same(number: Str, to: Unit, figure: Figure, from: Unit) -> Bool {
  written = figure.value.to_fixed(figure.decimals)
  if from == to { return number == written }
  value = number.to_float() else return false
  exact = figure.value * from.size / to.size
  (value - exact).abs() <= exact.abs() / 100.0
    and (value * to.size / from.size).to_fixed(figure.decimals) == written
}

// Uses the fewest decimals that are within 1% and convert back to the figure as it was written.
fn convert_figure(figure: Figure, from: Unit, to: Unit) -> Text? {
  claim if result is some(number) { says_the_same(number, to, figure, from) }

  written = figure.value.to_fixed(figure.decimals)
  if from == to { return written }
  exact = figure.value * from.size / to.size
  if exact.abs() >= max_whole_number { return none }

  for decimals in 0..=max_digits {
    text = exact.to_fixed(decimals)
    rounded = try text.to_float()
    back = (rounded * to.size / from.size).to_fixed(figure.decimals)
    if back == written and (rounded - exact).abs() <= exact.abs() / 100.0 { return text }
  }

  none
}

pub type Unconvertible = not_a_measure | no_unit | wrong_dimension

// The figure that's read is converted from its own unit, or else from the one that an editor gave.
spec fn Conversion.gives(self, text: Str, converted: Str) -> Bool {
  measure = read_measure(text) else return false
  unit = (if measure.unit is none { @from } else { measure.unit }) else return false
  number = convert_figure(measure.figure, unit, @to) else return false
  unit.dimension == @to.dimension
    and says_the_same(number, @to, measure.figure, unit)
    and match @style {
      :number => converted == number
      :with_unit => converted == number + " " + @to.symbol
      :template => converted == `{{convert|` + number + "|" + @to.code + `}}`
    }
}

pub fn Conversion.apply(self, text: Str) -> Text fails Unconvertible {
  claim if succeeds { @gives(text, result) }

  measure = read_measure(text) else fail Unconvertible.not_a_measure
  unit = measure.unit else @from else fail Unconvertible.no_unit
  if unit.dimension != @to.dimension { fail Unconvertible.wrong_dimension }
  number = convert_figure(measure.figure, unit, @to) else fail Unconvertible.not_a_measure

  match @style {
    :number => number
    :with_unit => "{number} {@to.symbol}"
    :template => "\{\{convert|{number}|{@to.code}}}"
  }
}
