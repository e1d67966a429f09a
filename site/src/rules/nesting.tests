expect split("a, b,c", ",") == ["a", " b", "c"]
expect split("6 × 5", "×") == ["6 ", " 5"]
expect split("a,b", "") == ["a,b"]

test "a bar that's nested in something doesn't split" {
  nested = each(
    "[[Erie|the lake]]",
    `{{convert|{{a|b}}|ft}}`,
    `{{{1|}}}`,
    "<!-- a | b -->",
    "<ref name=a>x|y</ref>",
    "<NOWIKI>|</nowiki >",
    "[[File:a.jpg|[[b|c]]]]",
  )
  expect split("x|{nested}|y", "|") == ["x", nested, "y"]
}

test "a tag that's closed at once, never closed or unknown hides nothing" {
  expect split("<ref name=a/>|<ref>b</ref>", "|").size == 2
  expect split("<ref>a|b", "|").size == 2
  expect split("<reform>a|b</reform>", "|").size == 2
}

expect group_end(`{{a|{{b}}}} c`, 0) == 11
expect group_end(`{{a|<!-- }} -->`, 0) is none
expect group_end(`{{a|[[b}}`, 0) is none

expect take_comments("a<!-- one -->b<!--two") == ("ab", ["one", "two"])
expect take_comments("<nowiki><!-- a --></nowiki>").1.is_empty()

expect cut_footnotes("9 ft <ref>a</ref><!-- b -->") == ("9 ft", " <ref>a</ref><!-- b -->")
expect cut_footnotes("9<ref>a</ref> ft") == ("9<ref>a</ref> ft", "")
expect cut_footnotes("voilà") == ("voilà", "")

test "splitting loses nothing" (text: Text, separator: Text) {
  expect split(text, separator).join(separator) == text
}

test "a footnote template that's never closed, or is a parameter, isn't a footnote" {
  value = each(`9{{sfn|a`, `9{{{r}}}`, `9{{{r|a}}}`)
  expect cut_footnotes(value).1 == "" and leading_footnotes_end(value[1..]) == 0
}
