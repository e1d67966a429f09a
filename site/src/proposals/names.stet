// What a field's name says about its meaning and its unit.
import ../rules/units { Unit }

// The first word of each row stands for them all.
const synonyms: List<Text> = [
  "name title", "image photo picture img", "caption legend", "type kind class",
  "elevation altitude elev", "max maximum greatest", "min minimum", "mean avg average",
  "inflow inlet tributaries", "outflow outlet", "catchment watershed drainage",
  "latitude lat", "longitude long lon lng", "coordinate coord position", "location place",
  "country countries nation", "region state province", "town city cities settlement",
  "frozen freeze ice", "shore shoreline", "width breadth", "website url homepage", "reference ref",
]

// These say nothing that sets one field apart, unless they're all that there is.
const filler: List<Text> = ["lake", "of", "the", "in", "surface", "primary", "main", "total"]

const qualifiers: List<Text> = ["max", "min", "mean"]

// Units and scales that the page can't convert.
const other_units: List<Text> = [
  "mm", "cm", "inch", "inches", "nmi", "sqft", "ft2", "sqyd", "yd2", "cuft", "ft3", "cuyd", "yd3",
  "l", "liters", "litres", "gal", "gallons", "cfs", "cumecs", "kg", "lb", "tons", "tonnes",
  "c", "f", "°c", "°f", "celsius", "fahrenheit", "kelvin", "days", "months", "years",
  "thousand", "thousands", "million", "millions", "billion", "billions",
]

// In a name that has a unit, these words and any numbers are part of it.
const unit_modifiers: List<Text> = [
  "sq", "square", "cu", "cubic", "nautical", "per", "s", "sec", "second", "day", "yr", "year",
]

// `other_unit` spells the name's unit if that isn't one that the page knows.
pub data Meaning { words: List<Text>, unit: Unit?, other_unit: Text? = none }

pub fn Meaning.has_unit(self) -> Bool { @unit is not none or @other_unit is not none }

fn split_words(name: Str) -> List<Text> {
  var spaced = "", follows_lower_case = false
  for c in name.chars {
    if follows_lower_case and c is 'A'..='Z' { spaced.push(' ') }
    if c is '_' | '-' | '(' | ')' { spaced.push(' ') } else { spaced.push_char(c) }
    follows_lower_case = c is 'a'..='z'
  }

  spaced.replace("/", " per ").lower_ascii().words().list().map(word => "{word}")
}

fn usual_word(word: Str) -> Text {
  singular = if word.size > 3 { word.trim_suffix("s") } else { word }
  row = synonyms.first_where(row => row.words().list().any(it => it == word or it == singular))
  (row else singular).cut(' ').0
}

fn is_unit(word: Str) -> Bool { units.read_unit(word) is not none or other_units.has(word) }

// A unit may take several words, and is read from all of them, so sq_ft is never taken for feet.
fn unit_words(words: [Text]) -> List<Text> {
  if not words.any(word => is_unit(word)) {
    return if words.last() == "in" { ["in"] } else { [] }
  }

  words.filter(word => is_unit(word) or unit_modifiers.has(word) or word.to_int() is not none)
}

pub fn meaning_of(name: Str) -> Meaning {
  var words = split_words(name), unit: Unit? = none, other_unit: Text? = none
  spelling = unit_words(words)
  if 0 < spelling.size < words.size {
    words.retain(word => not spelling.has(word))
    unit = units.read_unit(spelling.join(""))
    if unit is none { other_unit = spelling.join(" ") }
  }

  if words.any(word => not filler.has(word)) { words.retain(word => not filler.has(word)) }
  Meaning { words: words.map(word => usual_word(word)), unit, other_unit }
}

// The percentage of their words that two names share.
pub fn Meaning.likeness(self, other: Meaning) -> Int {
  ours = @words.first_where(word => qualifiers.has(word))
  theirs = other.words.first_where(word => qualifiers.has(word))
  if @words.is_empty() or (ours is not none and theirs is not none and ours != theirs) { return 0 }
  shared = @words.count(word => other.words.has(word)) + other.words.count(word => @words.has(word))
  100 * shared / (@words.size + other.words.size)
}

expect meaning_of("surfaceArea_sq_mi") == Meaning { words: ["area"], unit: :sqmi }
expect meaning_of("rain_in") == Meaning { words: ["rain"], unit: none, other_unit: "in" }
expect meaning_of("image_2") == Meaning { words: ["image", "2"], unit: none }
expect meaning_of("Lake") == Meaning { words: ["lake"], unit: none }
expect meaning_of("depth-avg").likeness(meaning_of("mean_depth_m")) == 100
expect meaning_of("depth").likeness(meaning_of("max depth")) == 66
expect meaning_of("max_depth").likeness(meaning_of("mean_depth")) == 0
