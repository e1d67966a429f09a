// A rewrite says what the values of one shape become, before they go through their pairing.
import json { Json }
import ./calls
import ./footnotes { cut_footnotes, has_footnotes_of, keeps_footnotes }
import ./shapes { Shape }

pub data Rewrite { looks_like: Text, becomes: Text }

pub Rewrite is Json

// Why a rewrite can't be used. A hole is known by its number.
pub type Fault = empty | side_by_side(Int, Int) | twice(Int) | unknown(Int)

fn repeated_hole(shape: Shape) -> Int? {
  numbers = shape.numbers()
  numbers.first_where(number => numbers.count(it => it == number) > 1)
}

fn fault_in(from: Shape, to: Shape) -> Fault? {
  if from.lead.is_empty() and from.holes.is_empty() { return :empty }
  for i in 1..from.holes.size {
    if from.holes[i - 1].then.is_empty() {
      return :side_by_side(from.holes[i - 1].number, from.holes[i].number)
    }
  }

  if (repeated_hole(from) else repeated_hole(to)) is some(number) { return :twice(number) }
  :unknown(try to.numbers().first_where(number => not from.numbers().has(number)))
}

pub fn Rewrite.fault(self) -> Fault? { fault_in(shapes.read(@looks_like), shapes.read(@becomes)) }

// `left_out` is what the holes took that "Becomes" doesn't use.
data Filled { text: Text, left_out: List<Text> }

// One that has a fault matches nothing.
fn Rewrite.fill_from(self, text: Str) -> Filled? {
  (from, to) = (shapes.read(@looks_like), shapes.read(@becomes))
  if fault_in(from, to) is not none { return none }

  taken = try from.take_from(text)
  var left_out = List<Text>()
  for i, hole in from.holes {
    if not to.numbers().has(hole.number) { left_out.push(taken[i]) }
  }

  used = to.holes.map(hole => {
    taken[from.numbers().find(hole.number) else panic("an unknown hole is a fault")]
  })

  Filled { text: to.filled_with(used).trim(), left_out }
}

pub type Effect = unchanged | changed(became: Text) | emptied | harms_footnote

// What the first rewrite that matches a value does to it. `index` is its place in the list.
pub data Rewriting { index: Int, effect: Effect, left_out: List<Text> }

fn effect_of(value: Str, filled: Str, ending: Str) -> Effect {
  // As in an article, a value that has nothing but comments is empty.
  became: Text = if calls.is_filled_in(filled) { filled + ending } else { "" }
  if became == value { return :unchanged }
  if not keeps_footnotes(value, became) { return :harms_footnote }
  if became.is_empty() { :emptied } else { :changed(became) }
}

pub fn apply_first(rewrites: [Rewrite], value: Str) -> Rewriting? {
  claim if result is some(done) { 0 <= done.index < rewrites.size }

  // A rewrite never loses or repeats a footnote.
  claim if result?.effect is some(:changed(became)) {
    became != value and not became.is_empty() and has_footnotes_of(value, became)
  }

  claim if result?.effect is some(:emptied) { has_footnotes_of(value, "") }

  // What ended the value still ends it.
  claim if result?.effect is some(:changed(became)) { became.ends_with(cut_footnotes(value).1) }

  if rewrites.is_empty() { return none }

  (body, ending) = cut_footnotes(value)
  for index, rewrite in rewrites {
    filled = rewrite.fill_from(body) else continue
    effect = effect_of(value, filled.text, ending)
    return Rewriting { index, effect, left_out: filled.left_out }
  }

  none
}

const number_characters = ascii_set("0123456789,.")

// A rewrite to start from, which matches the values that differ from this one only in their first
// nine numbers, and leaves them as they are.
pub fn like(value: Str) -> Rewrite {
  body = cut_footnotes(value).0
  var box = "", rest = body[..]
  for number in 1..=9 {
    start = rest.bytes.find_where(c => c.is_digit()) else break
    var end = rest.bytes.skip(start, number_characters)
    while not rest[end - 1].is_digit() { end -= 1 }

    box.add("{escaped(rest[..start])}${number}")
    rest = rest[end..]
  }

  box.add(escaped(rest))
  Rewrite { looks_like: box, becomes: box }
}

fn escaped(text: Str) -> Text { text.replace("$", "$$") }
