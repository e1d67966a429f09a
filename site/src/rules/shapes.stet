// A shape is a text with holes in it, such as "$1 ft ($2 m)", which a value can be matched against.
import ./contexts { Context, contexts_of }
import ./nesting { is_at }

// `then` is the text from this hole to the next, or to the end.
pub data Hole { number: Int, then: Text }

pub data Shape { lead: Text, holes: List<Hole> }

// $1 to $9 are holes, $$ is a dollar sign, and all else stands for itself.
pub fn read(box: Str) -> Shape {
  var shape = Shape { lead: "", holes: [] }, rest = box.trim()
  while not rest.is_empty() {
    if rest[0] == '$' and rest.get(1) is some(digit) and digit is '1'..='9' {
      shape.holes.push(Hole { number: Int(digit - '0'), then: "" })
      rest = rest[2..]
      continue
    }

    character = rest.first_chars(1)
    if edit shape.holes.last() is some(hole) {
      hole.then.add(character)
    } else {
      shape.lead.add(character)
    }

    rest = rest[if rest.starts_with("$$") { 2 } else { character.size }..]
  }

  shape
}

pub fn Shape.numbers(self) -> List<Int> { @holes.map(hole => hole.number) }

// As much of the shape as these fill, with each in its hole, in order.
spec fn Shape.spelled_with(self, taken: [Text]) -> [u8] {
  require taken.size <= @holes.size

  if taken.is_empty() { return @lead.bytes }
  last = taken.size - 1
  @spelled_with(taken[..last]) + taken[last].bytes + @holes[last].then.bytes
}

pub fn Shape.filled_with(self, taken: [Text]) -> Text {
  require taken.size == @holes.size
  claim result.bytes == @spelled_with(taken)

  var text = @lead
  for i, part in taken { text.add(part + @holes[i].then) }

  text
}

// Whether the holes from `hole` on can match the text from `at` on, as `result[hole][at]`. Working
// back from the end keeps a value that doesn't match from being tried in every possible way.
fn Shape.fits_in(self, text: Str, contexts: [Context?]) -> List<List<Bool>> {
  var fits = List.filled(@holes.size + 1, List.filled(text.size + 1, false))
  fits[@holes.size][text.size] = true
  for i, hole in reverse @holes {
    // The contexts of the later places at which this hole could end.
    var endings = Set<Context>()
    for at in reverse 0..=text.size {
      context = contexts[at] else continue
      fits[i][at] = endings.has(context)
      if is_at(text, at, hole.then) and fits[i + 1][at + hole.then.size] { endings.add(context) }
    }
  }

  fits
}

// What each hole takes, if the shape matches all of the text. Earlier holes take as little as they
// can, and none takes one end of something without the other.
pub fn Shape.take_from(self, text: Str) -> List<Text>? {
  require every i in 1..@holes.size { not @holes[i - 1].then.is_empty() }

  // Nothing is lost or made up in matching.
  claim if result is some(taken) {
    taken.size == @holes.size
      and (every part in taken { not part.is_empty() })
      and @spelled_with(taken) == text.bytes
  }

  if not text.starts_with(@lead) or not @holes.all(hole => text.contains(hole.then)) { return none }

  contexts = contexts_of(text)
  fits = @fits_in(text, contexts)
  var taken = List<Text>(), start = @lead.size
  for i, hole in @holes {
    invariant 0 <= start <= text.size and @spelled_with(taken) == text.bytes[..start]

    if not fits[i][start] { return none }

    var end = start + 1
    while not (contexts[end] == contexts[start]
        and is_at(text, end, hole.then)
        and fits[i + 1][end + hole.then.size]) {
      end += 1
    }

    taken.push(text[start..end])
    start = end + hole.then.size
  }

  if start == text.size { taken } else { none }
}
