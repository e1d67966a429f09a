import ./fixtures { run, summary, usual_plan, written }
import ./joins { join }
import ./patterns { Pattern }
import ./splits { expect_parts }

fn kind_of(between: Str) -> Kind { Separator(between).kind }

test kind_of {
  " and "    => :word
  "x"        => :word
  "  "       => :word
  ", "       => :sign
  " ("       => :sign
  ",<br>"    => :sign
  " - "      => :spaced_sign
  " and/or " => :spaced_sign
  "<BR/> "   => :line_break
  " <br> "   => :spaced_line_break
}

fn cut(text: Str, between: Str, after: Str) -> List<Text> { split(text, Separator(between), after) }

test cut {
  "'''''a'', b''', c", ",", ""          => ["'''''a'', b'''", " c"]
  "''a, b'''s c, d", ",", ""            => ["''a, b'''s c", " d"]
  "'''a, b'''', c", ",", ""             => ["'''a, b''''", " c"]
  "[[[a]], b], c", ",", ""              => ["[[[a]], b]", " c"]
  "(a [[b)]], c), d", ",", ""           => ["(a [[b)]], c)", " d"]
  "a<!-- ( -->, b<ref>)</ref>", ",", "" => ["a<!-- ( -->", " b<ref>)</ref>"]
  "<b>a, b</big>", ",", ""              => ["<b>a", " b</big>"]
  "<b/>a, b</b>", ",", ""               => ["<b/>a", " b</b>"]
  "<5 m, >3 m", ",", ""                 => ["<5 m", " >3 m"]
  "<b id=a,b<!---->>c, d", ",", ""      => ["<b id=a,b<!---->>c", " d"]
  "R&D; a&lt;b", ";", ""                => ["R&D", " a&lt;b"]
  "1;200", ";", ""                      => ["1", "200"]
}

test "a separator may be markup, or hold some, but can't be part of a piece" {
  separator = each("(", ")", "<br />", "</small>", `{{!}}`, "''or''", "), (")
  expect cut("a{separator}b", separator, "") == ["a", "b"]
  expect cut("a<br />b", each("<br", "/", " "), "").size == 1
}

test "what follows the parts can close an opener that's among them" {
  expect cut("Bled (Slovenia (EU)", "(", ")") == ["Bled ", "Slovenia (EU)"]
  expect cut("Bled (north, Slovenia", ",", ")").size == 1
  expect cut(`Bled {{small|Slovenia`, `{{small|`, `}}`) == ["Bled ", "Slovenia"]
}

fn respelled(text: Str) -> Text {
  text.lower_ascii().replace("<br/>", "<br>").replace("<br />", "<br>")
}

test "splitting a value loses nothing" (text: Text, between: Text, after: Text) {
  separator = Separator(between).text
  joined = cut(text, between, after).join(separator)
  expect if respelled(separator) == "<br>" {
    respelled(joined) == respelled(text)
  } else {
    joined == text
  }
}

fn split_at(between: Str, place: Str) -> Text {
  plan = usual_plan(changes: [:split("place", ["region", "country"], Pattern { between })])
  summary(run("\{\{Old|place={place}}}", plan))
}

test split_at {
  " - ", "Baden-Württemberg"               => `{{New}} ¦ Needs repair place`
  " - ", "Baden-Württemberg - Germany"     => `{{New|region=Baden-Württemberg|country=Germany}} ¦ Ready`
  " / ", "N/A"                             => `{{New}} ¦ Needs repair place`
  " / ", "Bled / Slovenia"                 => `{{New|region=Bled|country=Slovenia}} ¦ Ready`
  "/", "Bled/Slovenia"                     => `{{New|region=Bled|country=Slovenia}} ¦ Ready`
  ", ", "Bled,Slovenia"                    => `{{New|region=Bled|country=Slovenia}} ¦ Ready`
  " - ", "Bled<ref>A</ref> - Slovenia"     => `{{New|region=Bled<ref>A</ref>|country=Slovenia}} ¦ Ready`
  " - ", "Bled -<ref>A</ref> Slovenia"     => `{{New}} ¦ Needs repair place`
  " - ", "Bled&nbsp;- Slovenia"            => `{{New}} ¦ Needs repair place`
  " and ", "Bled  and  Slovenia"           => `{{New|region=Bled|country=Slovenia}} ¦ Ready`
  " and ", "Bled\nand  Slovenia"           => "\{\{New\n}} ¦ Needs repair place"
  "<br>", "Bled<BR/><ref>A</ref> Slovenia" => `{{New|region=Bled<ref>A</ref>|country=Slovenia}} ¦ Ready`
  ",<br>", "Bled,<br>Slovenia"             => `{{New|region=Bled|country=Slovenia}} ¦ Ready`
  ",<br>", "Bled,<br />Slovenia"           => `{{New}} ¦ Needs repair place`
}

test "a split at a line break cuts at each spelling of one" {
  between = each("<br>", "<br />")
  expect split_at(between, "Bled{each("<br>", "<br/>", "<BR />")}Slovenia")
    == `{{New|region=Bled|country=Slovenia}} ¦ Ready`

  three = "Bled<br>Slovenia<br />EU"
  expect split_at(between, three) == `{{New}} ¦ Needs repair place`
  expect splits.parts_of(three, Pattern { between }) == ["Bled", "Slovenia", "EU"]
}

// Two signs count as one another if they have the same kind.
table Sign    | text: Str | kind: Str {
  dash        | "-"       | "dash"
  slash       | "/"       | "slash"
  times       | "×"       | "times"
  br          | "<br>"    | "break"
  br_closed   | "<br/>"   | "break"
  br_spaced   | "<br />"  | "break"
  br_shouted  | "<BR />"  | "break"
  br_mixed    | "<Br>"    | "break"
  rule        | "<hr>"    | "rule"
  rule_closed | "<hr/>"   | "closed rule"
}

table Gap | text: Str {
  tight   | ""
  space   | " "
  wide    | "  "
  line    | "\n"
}

test "a split cuts at just the signs that its separator stands for, and a join writes it as typed" (
  joints: List<(Gap, Sign, Gap)>,
  sign: Sign,
) {
  (lead, trail) = (each("", " "), each("", " "))
  needs_spaces = lead == " " and trail == " "
  var value = "é", parts: List<Text> = ["é"]
  for (before, found, after) in joints {
    joint = "{before.text}{found.text}{after.text}é"
    value.add(joint)
    if found.kind == sign.kind and not (needs_spaces and [before, after].has(:tight)) {
      parts.push("é")
    } else {
      parts[parts.size - 1].add(joint)
    }
  }

  pattern = Pattern { between: "{lead}{sign.text}{trail}" }
  expect_parts(value, pattern, parts)
  expect written(join(["A", "B"], pattern)) == ["to=A{pattern.between}B"]
}
