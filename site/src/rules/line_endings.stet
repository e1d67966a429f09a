// A browser's text field turns every line ending into a line feed. This puts an article's own back.

// Only the last line has no ending.
data Line { text: Text, ending: Text }

fn lines_of(text: Str) -> List<Line> {
  var lines = List<Line>(), start = 0
  for at, c in text.bytes {
    if c == '\n' or (c == '\r' and text.get(at + 1) != '\n') {
      end = if c == '\n' and at > start and text[at - 1] == '\r' { at - 1 } else { at }
      lines.push(Line { text: text[start..end], ending: text[end..at + 1] })
      start = at + 1
    }
  }

  lines + [Line { text: text[start..], ending: "" }]
}

fn count_shared(ours: [Line], theirs: [Line]) -> Int {
  var count = 0
  while count < min(ours.size, theirs.size) and ours[count].text == theirs[count].text {
    count += 1
  }

  count
}

// The lines before and after what was edited keep their endings, and the others end as the first
// that was edited did.
pub fn restore(edited: Str, original: Str) -> Text {
  (lines, before) = (lines_of(edited), lines_of(original))
  head = count_shared(lines, before)
  tail = count_shared(lines[head..].reversed(), before[head..].reversed())

  var text = ""
  for i, line in lines[..lines.size - 1] {
    was_at = if i >= lines.size - tail { i + before.size - lines.size } else { min(i, head) }
    ending = if before.size == 1 { "\n" } else { before[min(was_at, before.size - 2)].ending }
    text.add(line.text + ending)
  }

  text + lines[lines.size - 1].text
}

test "nothing but line endings is changed" (edited: Text, original: Text) {
  expect restore(original.replace("\r\n", "\n").replace("\r", "\n"), original) == original
  expect restore(edited, original).replace("\r", "").replace("\n", "")
    == edited.replace("\r", "").replace("\n", "")
}
