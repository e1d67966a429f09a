import ./fixtures { converted, fix_of, merge_of, placed_in }
import ./patterns { Pattern }

const fields = "a, b, c"

test "a trial gives each article's verdict" {
  var given = merge_of(fields, fields, [
    `{{Old|c=1}}`,
    `{{Old|a=1,2|b=2}}`,
    `{{Old|a=1}}`,
    `{{Old|a=1,2|b=3}}`,
  ])
  given.plan.approve(:carry("b", "b"))
  pairing = Pairing.split("a", ["a", "b"], Pattern { between: "," })
  trials = try_on_all(pairing, [], converted(given), given.plan, ["a", "b"])
  expect trials.map(trial => trial.verdict) == [:unused, :kept, :lost, :clash]
}

test "a changed value is never marked as losing nothing, and each rewrite counts its own" {
  values = ["1", "1 m", "2 m", "1 km", "?", `?{{cn}}`, "1 m|a=2 m", "3 m"]
  var given = merge_of(fields, fields, values.map(value => "\{\{Old|a={value}}}"))
  given.set_fix(8, fix_of("a", "3 m", :drop))
  list = [
    Rewrite { looks_like: "$1 m", becomes: "$1" },
    Rewrite { looks_like: "$1m", becomes: "$1m" },
    Rewrite { looks_like: "?", becomes: "" },
    Rewrite { looks_like: "1 m", becomes: "" },
  ]
  trials = try_on_all(:carry("a", "a"), list, converted(given), given.plan, ["a"])
  expect trials.map(trial => trial.verdict)
    == [:kept, :rewritten, :rewritten, :kept, :dropped, :lost, :clash, :dropped]
  expect List.filled_by(4, index => count_matches(trials, index)) == [2, 1, 2, 0]
}

type Name = a | b | c
type Step = carry(Name, Name) | split(Name) | join(Name, Name, Name, Bool) | drop(Name)

table Value | text: Str {
  one       | "1"
  two       | "2"
  pair      | "1,2"
}

fn Step.pairing(self) -> Pairing {
  commas = Pattern { between: "," }
  match self {
    :carry(from, to) => :carry(from.name, to.name)
    :split(from) => :split(from.name, ["a", "b"], commas)
    :join(first, second, to, needs_all) =>
      :join([first.name, second.name], to.name, commas, needs_all)
    :drop(from) => :drop(from.name)
  }
}

fn rewrites_for(step: Step, is_wanted: Bool) -> List<Rewrite> {
  if step is :drop(_) or not is_wanted { return [] }
  [Rewrite { looks_like: "$1,$2", becomes: "$2" }, Rewrite { looks_like: "2", becomes: "" }]
}

test "a trial foretells what approving does" (
  filled: List<(Name, Value)>,
  approved: List<(Step, Bool)>,
  tried: Step,
  placed: (Name, Name)?,
) {
  written = filled.map(((name, value)) => "|{name.name}={value.text}").join("")
  var given = merge_of(fields, fields, ["\{\{Old{written}}}"])
  for (step, is_wanted) in approved {
    given.plan.approve(step.pairing(), rewrites: rewrites_for(step, is_wanted))
  }

  if placed is some((from, to)) {
    given.set_fix(1, fix_of(from.name, "1", placed_in(to.name, "2")))
  }

  (pairing, rewrites) = (tried.pairing(), rewrites_for(tried, each(false, true)))
  foretold = try_on_all(pairing, rewrites, converted(given), given.plan, ["a", "b", "c"])[0].items
  given.plan.approve(pairing, rewrites: rewrites)
  real = converted(given)[0].items.filter(item => pairing.covers(item.entry.field.name))
  expect foretold.size == real.size
  for item in real {
    expect foretold.any(
      told => told.entry == item.entry and (told.clash is none) == (item.clash is none)
    )
  }
}
