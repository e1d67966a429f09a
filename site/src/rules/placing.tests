import ./fates { headed_for }
import ./fixes { Fix }
import ./fixtures { commas, feet_to_meters }
import ./ledger { Entry }
import ./pairings { Pairing }
import ./plan { Plan }
import ./rewrites { Rewrite }

type Kind = carry | convert | split_in_two | split_in_three | join | by_hand

fn Kind.pairing(self) -> Pairing {
  match self {
    :carry => :carry("a", "x")
    :convert => :convert("a", "x", feet_to_meters)
    :split_in_two => :split("a", ["x", "y"], commas)
    :split_in_three => :split("a", ["z", "x", "y"], commas)
    :join => :join(["b", "a"], "x", commas, true)
    :by_hand => :by_hand("a")
  }
}

fn offered(fields: [Field], pairing: Pairing, fixes: [Fix], kept: [Text]) -> List<Field> {
  var plan = Plan()
  plan.approve(pairing)
  entry = ledger.account(fields, 0, plan, fixes, kept, [])[0]
  first_writes(entry)
}

test "whatever became of a value, the form offers its pairing's fields, and each of its words once" {
  (pairing, count) = (each(Kind.all).pairing(), each(1..=4))
  (is_repeated, kept) = (each(true, false), each("x y z", "x").words().list())
  words = ["P", "Q", "R", "S"][..count]
  value = words.join(", ") + "<ref>N</ref>"
  var fields: List<Field> = [Field { name: "a", value }]
  if is_repeated { fields.push(Field { name: "a", value: "other" }) }

  rows = offered(fields, pairing, [], kept.map(name => "{name}"))
  expect rows.map(row => row.name) == if pairing is :by_hand(_) { [""] } else { pairing.targets() }
  for word in words + ["N"] { expect rows.count(row => row.value.contains(word)) == 1 }

  expect rows[1..].all(row => row.value != value)
}

test "parts that are alike, and what an editor placed twice on purpose, are offered as they are" {
  field = Field { name: "a", value: "Bled" }
  twice = headed_for(["x", "y"], "Bled")
  split = Kind.split_in_two.pairing()
  expect offered([Field { name: "a", value: "Bled, Bled" }], split, [], ["x", "y"]) == twice
  expect offered([field], split, [Fix { call: 0, field, remedy: :place(twice) }], ["x"]) == twice
}

test "a value that's listed after a rewrite is offered once, as the article has it" {
  field = Field { name: "a", value: "P<ref>N</ref> in Q" }

  // These give too few parts, lose the footnote and leave a stray bar.
  becomes = each("$1 $2", "$2, R", "$1, $2|")
  var plan = Plan()
  plan.approve(Kind.split_in_two.pairing(), rewrites: [Rewrite { looks_like: "$1 in $2", becomes }])
  entry = ledger.account([field], 0, plan, [], ["x", "y"], [])[0]
  expect first_writes(entry)
    == [Field { name: "x", value: field.value }, Field { name: "y", value: "" }]
}
