fn fault(looks_like: Str, becomes: Str) -> Fault? { Rewrite { looks_like, becomes }.fault() }

test fault {
  "$1$2", "$1"      => :side_by_side(1, 2)
  "$1 and $1", "$1" => :twice(1)
  "$1 m", "$2"      => :unknown(2)
  "$1 m", "$1 $1"   => :twice(1)
  "", "a"           => :empty
  " \n", ""         => :empty
  "$2 $1", "$1$2"   => none
  "$1$$2", "$$2"    => none
  "$1", ""          => none
}

fn effect(looks_like: Str, becomes: Str, value: Str) -> Effect? {
  apply_first([Rewrite { looks_like, becomes }], value)?.effect
}

test "a value's ending is set aside, and its result is trimmed before that's put back" {
  expect effect("$1, $2", "$2: $1", `A<ref>x, y</ref>, B{{sfn|C}}`)
    == :changed(`B: A<ref>x, y</ref>{{sfn|C}}`)
  expect effect(" $1($2) ", " $1 ", "90 ft (30 m)<ref>A</ref> <!-- c -->")
    == :changed("90 ft<ref>A</ref> <!-- c -->")
  expect effect("$1 m", "$1", `5 m {{cn}}`) == :changed(`5 {{cn}}`)
  expect effect("$1<ref>A</ref>", "$1", "5<ref>A</ref>") is none
  expect effect("$1", "x", "<ref>A</ref>") is none
}

test effect {
  "$1, $2", "$2: $1", "A, B, C"                              => :changed("B, C: A")
  "$1, $2", "$2: $1", "[[A, B]], C"                          => :changed("C: [[A, B]]")
  "US$$$1", "$1", "US$5"                                     => :changed("5")
  "$1", "$$$1", "$2"                                         => :changed("$$2")
  "$1 m", "$1 m", "5 m<ref>A</ref>"                          => :unchanged
  "$1$2", "$1", "ab"                                         => none
  "unknown", "", "unknown"                                   => :emptied
  "unknown", "", "unknown<!-- ask -->"                       => :emptied
  "unknown", "<!-- ? -->", "unknown"                         => :emptied
  "a$1b", "$1", "a b"                                        => :emptied
  "unknown", "", `unknown{{cn}}`                             => :harms_footnote
  "[[File:$1|$2]]", "$1", "[[File:A.jpg|Spring<ref>B</ref>]]" => :harms_footnote
  "$1 ($2)", "$1", `a ({{small|b{{Sfn|c}}}})`                => :harms_footnote
  "$1 ($2)", "$1", `a{{cn}} (b{{cn}})`                       => :harms_footnote
  "$1 ($2)", "$1", "a (<poem>b<ref>c</ref></poem>)"          => :harms_footnote
  "$1 ($2)", "$1", "a (b<!-- <ref>c</ref> -->)"              => :changed("a")
  "$1 ($2)", "$1", `a (<nowiki>{{cn}}</nowiki>)`             => :changed("a")
  "$1<ref>$2</ref> m", "$1<ref>see $2</ref>", "5<ref>A</ref> m" => :harms_footnote
  "$1 ($2)", "$1<!-- $2 -->", "a (b<ref>c</ref>)"            => :harms_footnote
  "$1 ($2)", "$1 <nowiki>$2</nowiki>", "a (b<ref>c</ref>)"   => :harms_footnote
  "$1 m", "<includeonly>$1</includeonly>", "a<ref>c</ref> m" => :harms_footnote
  "$1", "$1 <!--", "a<ref>c</ref>"                           => :harms_footnote
  "$1", `$1{{cn}}`, `a{{cn}}`                                => :harms_footnote
  "$1?", `$1{{cn}}`, "a?"                                    => :changed(`a{{cn}}`)
}

test "only the first rewrite that matches applies, once, and says what it left out" {
  list = [
    Rewrite { looks_like: "$1 ($2)", becomes: "$1" },
    Rewrite { looks_like: "approx. $1", becomes: "$1" },
  ]
  expect apply_first(list, "approx. 90 ft (30 m)")
    == Rewriting { index: 0, effect: :changed("approx. 90 ft"), left_out: ["30 m"] }
  expect apply_first(list, "approx. approx. 1")
    == Rewriting { index: 1, effect: :changed("approx. 1"), left_out: [] }
  expect apply_first(list, "Approx. 1") is none
}

// Each # becomes a number of its own, by which a footnote is found without reading any markup.
table Scrap | text: Str {
  word      | "a"
  comma     | ", "
  tag       | "<ref>@#, b@</ref>"
  template  | `{{efn|@#, b@}}`
  linked    | "[[c|d<ref>@#, b@</ref>]]"
  comment   | "<!-- e, f -->"
}

type Scraps = List<Scrap> where it.size <= 8

test "whatever a rewrite makes of a value has each of its footnotes once" (scraps: Scraps) {
  value = List.filled_by(scraps.size, i => scraps[i].text.replace("#", "{i}")).join("").trim()
  looks_like = each("$1, $2", "$1a$2", "$1[[c|$2]]", "$1<ref>$2, b@</ref>a")
  becomes = each("", "$1", "$2", "$2 $1", "$1 <ref>$2</ref>")
  became = match effect(looks_like, becomes, value) {
    some(:changed(text)) => text
    some(:emptied) => ""
    else => return
  }

  for i, scrap in scraps {
    if scrap.text.has('#') { expect became.split_text("@{i}, b@").list().size == 2 }
  }
}

fn box_like(value: Str) -> Text { like(value).looks_like }

test box_like {
  "1,200 ft (365.8 m)<ref>A 1</ref> <!-- 2 -->" => "$1 ft ($2 m)"
  "c. 5, or .6."                                => "c. $1, or .$2."
  "US$5 or $"                                   => "US$$$1 or $$"
  "1 2 3 4 5 6 7 8 9 10 $1"                     => "$1 $2 $3 $4 $5 $6 $7 $8 $9 10 $$1"
  "unknown"                                     => "unknown"
}

table Token | text: Str {
  number    | "1,200"
  digit     | "5"
  point     | "."
  dollar    | "$"
  word      | " é\n"
  entity    | "&#160;"
  heading   | "<h2>3</h2>"
  template  | `{{convert|9|ft}}`
  footnote  | "<ref name=a1>p. 2</ref>"
  comment   | "<!-- 4 -->"
  round     | "("
  unround   | ")"
  italics   | "''"
}

test "a rewrite that's made from a value matches it, and changes nothing" (tokens: List<Token>) {
  value = ("a" + tokens.map(token => token.text).join("")).trim()
  expect apply_first([like(value)], value)
    == Rewriting { index: 0, effect: :unchanged, left_out: [] }
}
