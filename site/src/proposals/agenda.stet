// What the editors have to decide.
import ../rules/pairings { Pairing }
import ../rules/patterns { Pattern }
import ../rules/plan { Plan }
import ../rules/rewrites { Rewrite }
import ../rules/trials { Trial }
import ./proposals { Proposal }

pub type Stage = unmatched | proposed | approved

// A line of the editors' agenda, which is known by the first retiring field that it covers. Only an
// approved pairing has rewrites.
pub data Row {
  key field: Text,
  pairing: Pairing,
  rewrites: List<Rewrite> = [],
  stage: Stage,
  reasons: List<Text>,
}

// Gives each retiring field its approved pairing, or else its proposal, or else an empty place.
pub fn rows(fields: [Text], proposed: [Proposal], plan: Plan) -> List<Row> {
  open = proposed.filter(it => not plan.pairings.any(approved => it.pairing.overlaps(approved)))
  var made = List<Row>()
  for field in fields {
    if made.any(row => row.pairing.covers(field)) { continue }
    if plan.pairing_for(field) is some(pairing) {
      reasons = proposed.first_where(it => it.pairing == pairing)?.reasons else []
      rewrites = plan.rewrites_of(pairing)
      made.push(Row { field, pairing, rewrites, stage: :approved, reasons })
    } else if open.first_where(it => it.pairing.covers(field)) is some(proposal) {
      made.push(Row {
        field,
        pairing: proposal.pairing,
        stage: :proposed,
        reasons: proposal.reasons,
      })
    } else {
      made.push(Row { field, pairing: :by_hand(field), stage: :unmatched, reasons: [] })
    }
  }

  made
}

pub data Line { row: Row, trials: List<Trial> }

// The plain carries that some article tries out and none suffers from. Those that share a target
// with any other proposal are left out, since they haven't been tried against each other.
pub fn harmless(lines: [Line]) -> List<Pairing> {
  // What's approved unread never changes a value.
  claim every pairing in result { pairing is :carry(_, _) }

  open = lines.filter(line => line.row.stage == :proposed)
  targets = open.flat_map(line => line.row.pairing.targets())
  open
    .filter(line => trials.is_lossless(line.trials) and line.trials.any(it => it.verdict == :kept))
    .map(line => line.row.pairing)
    .filter(pairing => pairing is :carry(_, target) and targets.count(it => it == target) == 1)
}

test "the agenda keeps a field whose proposed partner was decided alone" {
  var plan = Plan()
  plan.approve(:drop("b"))
  join = Proposal { pairing: :join(["a", "b"], "c", Pattern { between: "," }, false), reasons: [] }
  expect rows(["a", "b"], [join], Plan()).map(row => row.stage) == [:proposed]
  expect rows(["a", "b"], [join], plan).map(row => row.stage) == [:unmatched, :approved]
}
