// Where a rewrite's hole may start and end, so that it never takes just one end of something.
import ./nesting
import ./spans { Span, insides_of, pieces_of }

// The stretches of a piece that hold text of their own, which leaves out its brackets.
fn contents_of(text: Str, piece: Span) -> List<Span> {
  source = text.bytes[piece.start..piece.end]
  if source.size == 1 or source[0] == '\'' { return [] }

  (start, end) = (piece.start, piece.end)
  if source.starts_with("<!--") {
    // One that's never closed ends at a place that belongs to the text around it.
    if not source[4..].ends_with("-->") { return [] }
    return [Span { start: start + 4, end: end - 3 }]
  }

  if source[0] == '<' and nesting.sealed_end(text, start) is not none {
    opened = start + (source.find('>') else panic("a tag has an end")) + 1
    closing = start + (source.find_last('<') else panic("a tag has a start"))
    if opened <= closing {
      return [
        Span { start: start + 1, end: opened - 1 },
        Span { start: opened, end: closing },
        Span { start: closing + 1, end: end - 1 },
      ]
    }
  }

  // A template whose name starts with another has three braces in a row too.
  is_parameter = source.starts_with(`{{{`) and nesting.group_end(text, start + 2) is none
  width = if is_parameter { 3 } else if source[0] is '{' | '[' { 2 } else { 1 }
  [Span { start: start + width, end: end - width }]
}

// What a place in a value is inside. `opened_at` is where the inside of the latest of those things
// starts. Nothing opens again once it has closed, so that and their number tell which they all are.
pub data Context { opened_at: Int, depth: Int }

// Gives each place in a text its context, from before the first byte to after the last. Two places
// have the same one just if the text between them has both ends of each thing, or neither. A place
// in the middle of an end, such as "[[", has none.
pub fn contexts_of(text: Str) -> List<Context?> {
  claim result.size == text.size + 1

  var contexts = List<Context?>.filled(text.size + 1, none)
  var scopes: List<Span> = [Span { start: 0, end: text.size }]
  while scopes.pop() is some(scope) {
    // Nothing in a piece pairs up with what's outside it.
    part = text[scope.start..scope.end]
    pieces = pieces_of(part)
    insides = insides_of(part, pieces).sorted_by(it => it.start)
    ends = insides.map(it => it.end).sorted()
    var open = List<Span>(), opened = 0, closed = 0
    for at in pieces.map(piece => piece.start) + [part.size] {
      while insides.get(opened) is some(inside) and inside.start <= at {
        open.push(inside)
        opened += 1
      }

      while ends.get(closed) is some(end) and end < at { closed += 1 }
      while open.last() is some(latest) and latest.end < at { _ = open.pop() }

      opened_at = scope.start + (open.last()?.start else 0)
      contexts[scope.start + at] = Context { opened_at, depth: opened - closed }
    }

    for inner in pieces.flat_map(piece => contents_of(part, piece)) {
      scopes.push(Span { start: scope.start + inner.start, end: scope.start + inner.end })
    }
  }

  contexts
}
