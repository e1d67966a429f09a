// Whether the text between ‹ and › has both ends of each thing, or neither.
fn is_balanced(marked: Str) -> Bool {
  start = marked.bytes.find_bytes("‹") else panic("no start")
  end = marked.replace("‹", "").bytes.find_bytes("›") else panic("no end")
  contexts = contexts_of(marked.replace("‹", "").replace("›", ""))
  contexts[start] is not none and contexts[start] == contexts[end]
}

test is_balanced {
  "‹[[A, B]]›, C"                  => true
  "[[File:A|‹1|In [[B|c]]›]]"      => true
  "[[‹A]] and [[B›]]"              => false
  "[‹[A]›]"                        => false
  `{{a|‹{{b|c}}›|d}}`              => true
  `{{a|‹{{b›|c}}|d}}`              => false
  `{{{‹1|a›}}}`                    => true
  `{{‹{{a}}|é›}}`                  => true
  `{{{!}}‹ a ›{{!}}}`              => true
  `‹{{{!}} a› {{!}}}`              => false
  "a<!--‹ b ›-->"                  => true
  "‹a<!-- b› -->"                  => false
  "‹a<!-- ( -->›)"                 => true
  "‹a<!-- b›"                      => true
  "‹a&nbsp›;b"                     => false
  "a&#‹160›;b"                     => true
  "‹R&D›;"                         => true
  "‹(a›, b)"                       => false
  "‹(a›, b"                        => true
  "(‹a) (b›)"                      => false
  "(a ‹[b) c›]"                    => false
  "(a [‹b) c›]"                    => false
  "‹(a [b) c]›"                    => true
  "''‹a›''"                        => true
  "‹''a›, b''"                     => false
  "''‹'a'›''"                      => false
  "'''''‹a''' b›''"                => false
  "<small>‹a›</small>"             => true
  "‹<small>a›</small>"             => false
  "<b id=‹a>b›</b>"                => false
  "‹a<br›/>b"                      => false
  "‹a<br>›b"                       => true
  "a<ref name=‹b›>c</ref>"         => true
  "a<ref>‹[[b]]›</ref>"            => true
  "a<ref>‹[[b›]]</ref>"            => false
  "<ref>‹a</ref><ref>b›</ref>"     => false
  "‹1›,200 at https://a.example/b" => true
}

table Scrap | text: Str {
  word      | "é"
  link      | "[["
  unlink    | "]]"
  brace     | `{`
  template  | `{{`
  close     | `}}`
  comment   | "<!--"
  arrow     | "-->"
  angle     | ">"
  ref       | "<ref"
  unref     | "</ref "
  tag       | "<b>"
  untag     | "</b>"
  entity    | "&lt;"
  italics   | "''"
  bold      | "'''"
  round     | "("
  unround   | ")"
}

test "however a text is garbled, the whole of it is balanced" (scraps: List<Scrap>) {
  expect is_balanced("‹{scraps.map(scrap => scrap.text).join("")}›")
}
