test split {
  "'''''a'', b''', c", ",", ""          => ["'''''a'', b'''", " c"]
  "''a, b'''s c, d", ",", ""            => ["''a, b'''s c", " d"]
  "'''a, b'''', c", ",", ""             => ["'''a, b''''", " c"]
  "[[[a]], b], c", ",", ""              => ["[[[a]], b]", " c"]
  "(a [[b)]], c), d", ",", ""           => ["(a [[b)]], c)", " d"]
  "a<!-- ( -->, b<ref>)</ref>", ",", "" => ["a<!-- ( -->", " b<ref>)</ref>"]
  "<b>a, b</big>", ",", ""              => ["<b>a", " b</big>"]
  "<b/>a, b</b>", ",", ""               => ["<b/>a", " b</b>"]
  "<5 m, >3 m", ",", ""                 => ["<5 m", " >3 m"]
  "<b id=a,b<!---->>c, d", ",", ""      => ["<b id=a,b<!---->>c", " d"]
  "R&D; a&lt;b", ";", ""                => ["R&D", " a&lt;b"]
  "1;200", ";", ""                      => ["1", "200"]
}

test "a separator may be markup, or hold some, but can't be part of a piece" {
  separator = each("(", ")", "<br />", "</small>", `{{!}}`, "''or''", "), (")
  expect split("a{separator}b", separator, "") == ["a", "b"]
  expect split("a<br />b", each("<br", "/", " "), "").size == 1
}

test "what follows the parts can close an opener that's among them" {
  expect split("Bled (Slovenia (EU)", "(", ")") == ["Bled ", "Slovenia (EU)"]
  expect split("Bled (north, Slovenia", ",", ")").size == 1
  expect split(`Bled {{small|Slovenia`, `{{small|`, `}}`) == ["Bled ", "Slovenia"]
}

test "splitting a value loses nothing" (text: Text, separator: Text, after: Text) {
  expect split(text, separator, after).join(separator) == text
}
