// Proposes pairings. These are only guesses, and none takes effect until it's approved.
import ../rules/pairings { Pairing }
import ../rules/report { Sample }
import ../rules/templates { Template }
import ../rules/units { Conversion }
import ./parts
import ./profiles { Profile }

pub data Study { sources: List<Profile>, targets: List<Profile> }

pub fn study(samples: [Sample], retiring: Template, kept: Template) -> Study {
  Study {
    sources: profiles.profile_fields(retiring.fields, samples.flat_map(it => it.reading.calls)),
    targets: profiles.profile_fields(
      kept.fields,
      samples.flat_map(it => it.kept_calls),
    )[..kept.fields.size],
  }
}

pub data Proposal { pairing: Pairing, reasons: List<Text> }

// Returns none if values can go across as they are. Only a field's name says what a bare number in
// it means.
pub fn needed_conversion(source: Profile, target: Profile) -> Conversion? {
  from = source.meaning.unit
  if from == target.meaning.unit { return none }
  if target.meaning.unit is some(to) { return Conversion { from, to, style: :number } }
  Conversion {
    from,
    to: try (target.unit else from),
    style: if target.style == :template { :template } else { :with_unit },
  }
}

data Match { source: Text, target: Text, likeness: profiles.Likeness, pairing: Pairing }

fn best_matches(sources: [Profile], targets: [Profile]) -> List<Match> {
  var matches = List<Match>()
  for source in sources {
    target = targets.max_by(it => profiles.compare(source, it).score) else continue
    likeness = profiles.compare(source, target)
    if likeness.score < profiles.least_score { continue }
    pairing: Pairing = match needed_conversion(source, target) {
      some(conversion) => :convert(source.name, target.name, conversion)
      none => :carry(source.name, target.name)
    }

    matches.push(Match { source: source.name, target: target.name, likeness, pairing })
  }

  matches.sorted_by(it => -it.likeness.score)
}

fn Study.without(self, made: [Proposal]) -> Study {
  Study {
    sources: @sources.filter(source => not made.any(it => it.pairing.covers(source.name))),
    targets: @targets.filter(target => not made.any(it => it.pairing.targets().has(target.name))),
  }
}

fn Study.add_splits_and_joins(self, edit made: List<Proposal>) {
  var free = @without(made)
  for source in copy free.sources {
    found = parts.find(source, free.targets) else continue
    made.push(Proposal {
      pairing: :split(source.name, found.fields, found.pattern),
      reasons: found.reasons,
    })

    free = free.without(made)
  }

  for target in copy free.targets {
    found = parts.find(target, free.sources) else continue

    // A list still makes sense with a part missing, but a pair of coordinates doesn't.
    has_figures = @sources.any(source => found.fields.has(source.name) and source.shape == :figure)
    needs_all = has_figures or found.pattern.between != ", "
    pairing = Pairing.join(found.fields, target.name, found.pattern, needs_all)
    made.push(Proposal { pairing, reasons: found.reasons })
    free = free.without(made)
  }
}

// The surest guesses go first. Only those may share a target, as depth_ft and depth_m do.
pub fn Study.propose(self) -> List<Proposal> {
  var made = best_matches(@sources, @targets)
    .filter(it => it.likeness.is_same_name)
    .map(it => Proposal { pairing: it.pairing, reasons: it.likeness.reasons })
  @add_splits_and_joins(edit made)

  free = @without(made)
  for found in best_matches(free.sources, free.targets) {
    if made.any(it => it.pairing.targets().has(found.target)) { continue }
    made.push(Proposal { pairing: found.pairing, reasons: found.likeness.reasons })
  }

  made
}
