// The lemmas behind the claims in sizes.stet.
part of sizes

// This is the step that `joined_by` takes, from the members `before` to those `after`.
proof fn stays_to_scale(
  before: [Member],
  after: [Member],
  known: Member,
  near: Figures,
  truth: Truth,
) {
  require truth.bears_out(near) and is_to_scale(before, truth)
  require before.has(known) and known.vessel == near.poured
  require after.size == before.size + 1 and after[before.size].vessel == near.filled
  require after[before.size].size.value() == known.size.value() * near.poured_count.parts
  require every at in 0..before.size {
    after[at].vessel == before[at].vessel
      and after[at].size.value() == before[at].size.value() * near.filled_count.parts
  }

  claim is_to_scale(after, truth)

  (first, holds_first) = (before[0].size.value(), truth.holds(before[0].vessel))
  (poured, filled) = (near.poured_count.parts, near.filled_count.parts)
  follows_link(
    known.size.value(),
    truth.holds(near.poured),
    first,
    holds_first,
    poured,
    filled,
    truth.holds(near.filled),
  )
  prove every at in 0..before.size {
    after[at].size.value() * holds_first == after[0].size.value() * truth.holds(after[at].vessel)
  }
}

// If size : first is as held : first_held, and a × held is b × other, then the same goes for
// a × size : b × first and other : first_held.
proof fn follows_link(
  size: Int,
  held: Int,
  first: Int,
  first_held: Int,
  a: Int,
  b: Int,
  other: Int,
) {
  require size * first_held == first * held and a * held == b * other
  claim (size * a) * first_held == (first * b) * other
}
