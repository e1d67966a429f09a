expect split("a, b,c", ",") == ["a", " b", "c"]
expect split("6 × 5", "×") == ["6 ", " 5"]
expect split("a,b", "") == ["a,b"]

test "a bar that's nested in something doesn't split" {
  nested = each(
    "[[Erie|the lake]]",
    `{{convert|{{a|b}}|ft}}`,
    `{{{1|}}}`,
    "<!-- a | b -->",
    "<ref name=a>x|y</ref>",
    "<NOWIKI>|</nowiki >",
    "[[File:a.jpg|[[b|c]]]]",
  )
  expect split("x|{nested}|y", "|") == ["x", nested, "y"]
}

test "a tag that's closed at once, never closed or unknown hides nothing" {
  expect split("<ref name=a/>|<ref>b</ref>", "|").size == 2
  expect split("<ref>a|b", "|").size == 2
  expect split("<reform>a|b</reform>", "|").size == 2
}

expect group_end(`{{a|{{b}}}} c`, 0) == 11
expect group_end(`{{a|<!-- }} -->`, 0) is none
expect group_end(`{{a|[[b}}`, 0) is none

expect take_comments("a<!-- one -->b<!--two") == ("ab", ["one", "two"])
expect take_comments("<nowiki><!-- a --></nowiki>").1.is_empty()

test "splitting loses nothing" (text: Text, separator: Text) {
  expect split(text, separator).join(separator) == text
}

table Token | text: Str {
  open      | `{`
  open_two  | `{{`
  close     | `}`
  close_two | `}}`
  bar       | "|"
  word      | "!"
}

// A plain model of the wiki, a brace at a time. Two or three closing braces in a row pair up with
// as many of the latest that are open, if those are in a row too. Gives where each pair starts and
// ends.
fn paired_braces(text: Str) -> List<(Int, Int)> {
  var open = List<Int>(), pairs = List<(Int, Int)>(), at = 0
  while at < text.size {
    if text[at] == '{' { open.push(at) }

    // A brace that's left by itself is just text.
    while text[at] == '}' and open.last() is some(last) and not open.has(last - 1) {
      _ = open.pop()
    }

    if text[at..].starts_with(`}}`) and open.last() is some(last) {
      width = if text[at..].starts_with(`}}}`) and open.has(last - 2) { 3 } else { 2 }
      open.truncate(open.size - width)
      at += width
      pairs.push((last + 1 - width, at))
    } else {
      at += 1
    }
  }

  pairs
}

test "in any jumble of braces, a call ends and its bars count as they do on the wiki" (
  tokens: List<Token>,
) {
  inside = tokens.map(token => token.text).join("")
  text = `{{t` + inside + `}}}}}`
  expect group_end(text, 0) == paired_braces(text).first_where(pair => pair.0 == 0)?.1

  pairs = paired_braces(inside)
  var parts: List<Text> = [""]
  for at, c in inside.bytes {
    if c == '|' and not pairs.any(((start, end)) => start < at < end) {
      parts.push("")
    } else {
      parts[parts.size - 1].add(inside[at..at + 1])
    }
  }

  expect split(inside, "|") == parts
}
