// The pairings that the editors have approved.
import json { Json }
import ./pairings { Pairing }

pub type Plan { pub readonly pairings: List<Pairing> }
  // No retiring field has two pairings, so none is ever ignored in favor of another.
  // allow(slow-guard): A template has a few hundred fields at most.
  claim every later in 0..@pairings.size {
    every earlier in 0..later { not @pairings[later].overlaps(@pairings[earlier]) }
  }

pub Plan is Json

pub fn Plan.new() -> Plan { Plan { pairings: [] } }

pub fn Plan.pairing_for(self, name: Str) -> read Pairing? {
  claim every pairing in @pairings {
    if pairing.sources().has(name) { result == pairing }
  }

  claim if result is some(pairing) { @pairings.has(pairing) and pairing.sources().has(name) }

  @pairings.first_where(pairing => pairing.covers(name))
}

// Takes the place of any pairings for the same fields.
pub fn Plan.approve(edit self, take pairing: Pairing) {
  claim @pairings.has(old pairing)
  claim every other in old @pairings { (old pairing).overlaps(other) or @pairings.has(other) }
  claim every other in @pairings { other == old pairing or (old @pairings).has(other) }

  @pairings.retain(other => not pairing.overlaps(other))
  @pairings.push(pairing)
}

pub fn Plan.withdraw(edit self, pairing: Pairing) { @pairings.retain(other => other != pairing) }

test "approving a pairing replaces those that share a field with it, and no others" {
  var plan = Plan()
  plan.approve(:join(["a", "b"], "ab", pairings.Pattern { between: "," }, false))
  plan.approve(:carry("c", "x"))
  plan.approve(:drop("b"))
  expect plan.pairings == [:carry("c", "x"), :drop("b")]
  expect plan.pairing_for("a") is none
  plan.withdraw(:drop("b"))
  expect plan.pairings == [:carry("c", "x")]
}
