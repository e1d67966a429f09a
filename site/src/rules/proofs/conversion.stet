// A step toward the claims of `convert`.
part of conversion

// The prover is slow to see this for itself, since what a pairing makes of a value is so long.
proof fn paired_at_same_place(
  all: [Replacement],
  found: [Call],
  i: Int,
  k: Int,
  plan: Plan,
  fixes: [Fix],
  kept: Template,
  reuses: [RefName],
) {
  require 0 <= i < all.size, i < found.size, k == i
  require has_paired_values(all[i], found[i], i, plan, fixes, kept, reuses)
  claim has_paired_values(all[k], found[k], k, plan, fixes, kept, reuses)
}
