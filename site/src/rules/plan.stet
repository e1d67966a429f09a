// The pairings that the editors have approved, and the defaults that they've given kept fields.
import json { Json }
import ./pairings { Pairing }
import ./patterns { Pattern }
import ./rewrites { Rewrite }

pub type Plan {
  pub readonly pairings: List<Pairing>,
  rewrites: Map<Pairing, List<Rewrite>> = Map(),
  pub readonly defaults: Map<Text, Text> = Map(),
}
  // No retiring field has two pairings, so none is ever ignored in favor of another.
  // allow(slow-guard): A template has a few hundred fields at most.
  claim every later in 0..@pairings.size {
    every earlier in 0..later { not @pairings[later].overlaps(@pairings[earlier]) }
  }
  // Rewrites come and go with their pairing.
  // allow(slow-guard): As above.
  claim every pairing, _ in @rewrites { @pairings.has(pairing) and pairing.can_have_rewrites() }

pub Plan is Json

pub fn Plan.new() -> Plan { Plan { pairings: [] } }

pub fn Plan.pairing_for(self, name: Str) -> read Pairing? {
  claim every pairing in @pairings {
    if pairing.sources().has(name) { result == pairing }
  }

  claim if result is some(pairing) { @pairings.has(pairing) and pairing.sources().has(name) }

  @pairings.first_where(pairing => pairing.covers(name))
}

pub fn Plan.rewrites_of(self, pairing: Pairing) -> List<Rewrite> {
  claim result.is_empty() or pairing.can_have_rewrites()

  @rewrites.get(pairing) else []
}

// Takes the place of any pairings for the same fields.
pub fn Plan.approve(edit self, take pairing: Pairing, rewrites: [Rewrite] = []) {
  require rewrites.is_empty() or pairing.can_have_rewrites()
  claim @pairings.has(old pairing) and @rewrites_of(old pairing) == rewrites
  claim every other in @pairings {
    other == old pairing or @rewrites_of(other) == (old self).rewrites_of(other)
  }

  claim every other in old @pairings { (old pairing).overlaps(other) or @pairings.has(other) }
  claim every other in @pairings { other == old pairing or (old @pairings).has(other) }

  @pairings.retain(other => not pairing.overlaps(other))
  @rewrites.retain((other, _) => other != pairing and not pairing.overlaps(other))
  if not rewrites.is_empty() { @rewrites[pairing] = rewrites }
  @pairings.push(pairing)
}

pub fn Plan.withdraw(edit self, pairing: Pairing) {
  @pairings.retain(other => other != pairing)
  @rewrites.retain((other, _) => other != pairing)
}

// Takes the place of any default that the field has.
pub fn Plan.set_default(edit self, name: Str, value: Str) {
  claim @defaults.get(name) == value
  claim every other: Text {
    other == name or @defaults.get(other) == (old @defaults).get(other)
  }

  claim identical(self, Plan { ..old self, defaults: @defaults })

  @defaults[name] = value
}

pub fn Plan.remove_default(edit self, name: Str) {
  claim not @defaults.has(name)
  claim every other: Text {
    other == name or @defaults.get(other) == (old @defaults).get(other)
  }

  claim identical(self, Plan { ..old self, defaults: @defaults })

  @defaults.retain((other, _) => other != name)
}

test "approving a pairing replaces those that share a field with it, and no others" {
  var plan = Plan()
  plan.approve(:join(["a", "b"], "ab", Pattern { between: "," }, false))
  plan.approve(:carry("c", "x"))
  plan.approve(:drop("b"))
  expect plan.pairings == [:carry("c", "x"), :drop("b")]
  expect plan.pairing_for("a") is none
  plan.withdraw(:drop("b"))
  expect plan.pairings == [:carry("c", "x")]
}

test "rewrites are saved with their pairing, and go when it's replaced or withdrawn" {
  (first, second) = (Pairing.carry("a", "x"), Pairing.carry("b", "y"))
  list: List<Rewrite> = [Rewrite { looks_like: "$1 m", becomes: "$1" }]
  var plan = Plan()
  plan.approve(first, rewrites: list)
  plan.approve(second, rewrites: list)
  expect json.decode<Plan>(json.encode(plan)).rewrites_of(first) == list
  if each(true, false) { plan.withdraw(first) } else { plan.approve(each(first, :drop("a"))) }

  expect plan.rewrites_of(first).is_empty() and plan.rewrites_of(second) == list
}

test "a field has one default, which is saved, and stays as pairings come and go" {
  var plan = Plan()
  plan.set_default("x", "Lake")
  plan.set_default("y", "UK")
  plan.set_default("x", "Loch")
  plan.approve(:carry("x", "x"))
  plan.withdraw(:carry("x", "x"))
  expect json.decode<Plan>(json.encode(plan)).defaults.into_list() == [("x", "Loch"), ("y", "UK")]
  plan.remove_default("x")
  expect plan.defaults.keys() == ["y"]
}
