fn spelled(box: Str) -> Text {
  shape = read(box)
  shape.filled_with(shape.numbers().map(number => "<{number}>"))
}

test spelled {
  "  $1 ft ($2 m) " => "<1> ft (<2> m)"
  "US$$$1"          => "US$<1>"
  "$$1"             => "$1"
  "$0 $x é$"        => "$0 $x é$"
  "$90"             => "<9>0"
}

fn holes(box: Str, text: Str) -> Text? { (try read(box).take_from(text)).join("¦") }

test holes {
  "$1, $2", "A, B, C"                                => "A¦B, C"
  "$1, $2", "[[A, B]], C"                            => "[[A, B]]¦C"
  "$1, $2", "A<ref>x, y</ref>, B"                    => "A<ref>x, y</ref>¦B"
  "$1, $2", "''A, B''"                               => none
  "$1,$2", ",A,"                                     => none
  "$1,$2", ",,,"                                     => ",¦,"
  "$1,$2", "1,200"                                   => "1¦200"
  "$1 m", "1 m m"                                    => "1 m"
  "$1 m", "1 M"                                      => none
  "$1 m", "1 mi"                                     => none
  "$1é$2", "ééé"                                     => "é¦é"
  "[[$1]]", "[[Bled]]"                               => "Bled"
  "[[$1]]", "[[A]] and [[B]]"                        => none
  "[[File:$1|$2]]", "[[File:A.jpg|1|In [[May|me]]]]" => "A.jpg¦1|In [[May|me]]"
  "$1 ($2)", "a (b) (c)"                             => "a (b)¦c"
  "unknown", "unknown"                               => ""
  "unknown", "unknown yet"                           => none
}

test "nine holes give up at once on a long value, however late it goes wrong" {
  shape = read("$1 $2 $3 $4 $5 $6 $7 $8!$9")
  words = "word ".repeat(3000)
  expect shape.take_from(each("{words}end", "{words}end!", "{words}(a!b)")) is none
  expect shape.take_from("{words}end!z")?.last() == "z"
}

// A value is built of things whose ends are known, so the model needn't read any markup.
table Wrapper | opener: Str | closer: Str {
  round       | "("         | ")"
  square      | "[x"        | "x]"
  link        | "[[x"       | "x]]"
  template    | `{{x`       | `x}}`
  comment     | "<!--"      | "-->"
  tag         | "<s>"       | "</s>"
  footnote    | "<ref>"     | "</ref>"
  italics     | "''x"       | "x''"
}

type Step = letter | comma | open(Wrapper) | close
type Steps = List<Step> where it.size <= 14

// Each token has the change that it makes in how deep the text is.
fn tokens_of(steps: [Step]) -> List<(Text, Int)> {
  var tokens = List<(Text, Int)>(), open = List<Wrapper>()
  for step in steps + List.filled(steps.size, Step.close) {
    match step {
      :letter => tokens.push(("é", 0))
      :comma => tokens.push((",", 0))
      :close => if open.pop() is some(wrapper) { tokens.push((wrapper.closer, -1)) }
      :open(wrapper) => {
        // These can't be put inside themselves.
        if wrapper is :comment | :footnote | :italics and open.has(wrapper) { continue }
        open.push(wrapper)
        tokens.push((wrapper.opener, 1))
      }
    }
  }

  tokens
}

fn text_of(tokens: [(Text, Int)]) -> Text { tokens.map(token => token.0).join("") }

fn can_be_taken(tokens: [(Text, Int)]) -> Bool {
  var depth = 0
  for (_, change) in tokens {
    depth += change
    if depth < 0 { return false }
  }

  depth == 0 and not tokens.is_empty()
}

// Tries every way to cut the tokens at commas, the shortest first.
fn plain_match(tokens: [(Text, Int)], count: Int) -> List<Text>? {
  if count == 1 {
    return if can_be_taken(tokens) { [text_of(tokens)] } else { none }
  }

  for at, token in tokens {
    if token.0 == ","
        and can_be_taken(tokens[..at])
        and plain_match(tokens[at + 1..], count - 1) is some(rest) {
      return [text_of(tokens[..at])] + rest
    }
  }

  none
}

test "holes take what a plain search gives them, at the top or inside something" (
  steps: Steps,
  outer: Wrapper?,
) {
  count = each(1..=3)
  inner = tokens_of(steps)
  box = List.filled_by(count, i => "${i + 1}").join(",")
  (before, after) = match outer {
    some(wrapper) if not steps.has(:open(wrapper)) => (wrapper.opener, wrapper.closer)
    else => ("", "")
  }

  expect read(before + box + after).take_from(before + text_of(inner) + after)
    == plain_match(inner, count)
}
