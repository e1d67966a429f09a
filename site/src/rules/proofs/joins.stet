// A step toward the claim of `join_values`.
part of joins

// Places that match their parts one by one match them all together.
proof fn places_are_the_parts(places: [Place], parts: [Field], pattern: Pattern) {
  require places.size == parts.size
  require every i, part in parts {
    places[i].inside.bytes == fidelity.inside(part.value, pattern)
      and places[i].outside.bytes == fidelity.outside(part.value, pattern)
  }

  decreases places.size
  claim places.map(place => place.inside).join(pattern.between).bytes
    == parts.map(part => fidelity.inside(part.value, pattern)).join(pattern.between)
  claim places.map(place => place.outside).join("").bytes
    == parts.flat_map(part => fidelity.outside(part.value, pattern))

  if not places.is_empty() {
    places_are_the_parts(places[..places.size - 1], parts[..parts.size - 1], pattern)
  }
}
