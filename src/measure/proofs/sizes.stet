// The lemmas behind the claims in sizes.stet.
part of sizes

// This is the step that `joined_by` takes, from the members `before` to those `after`.
proof fn stays_to_scale(
  before: [Member],
  after: [Member],
  known: Member,
  near: Figures,
  truth: Truth,
) {
  require truth.bears_out(near) and is_to_scale(before, truth)
  require before.has(known) and known.vessel == near.poured
  require after.size == before.size + 1 and after[before.size].vessel == near.filled
  require after[before.size].size.value() == known.size.value() * near.poured_count.parts
  require every at in 0..before.size {
    after[at].vessel == before[at].vessel
      and after[at].size.value() == before[at].size.value() * near.filled_count.parts
  }

  claim is_to_scale(after, truth)

  (first, holds_first) = (before[0].size.value(), truth.holds(before[0].vessel))
  (poured, filled) = (near.poured_count.parts, near.filled_count.parts)
  follows_link(
    known.size.value(),
    truth.holds(near.poured),
    first,
    holds_first,
    poured,
    filled,
    truth.holds(near.filled),
  )
  prove every at in 0..before.size {
    after[at].size.value() * holds_first == after[0].size.value() * truth.holds(after[at].vessel)
  }
}

// If size : first is as held : first_held, and a × held is b × other, then the same goes for
// a × size : b × first and other : first_held.
proof fn follows_link(
  size: Int,
  held: Int,
  first: Int,
  first_held: Int,
  a: Int,
  b: Int,
  other: Int,
) {
  require size * first_held == first * held and a * held == b * other
  claim (size * a) * first_held == (first * b) * other
}

// Figures fit two members' sizes just when they fit what those really hold.
proof fn judges_alike(members: [Member], a: Member, b: Member, figures: Figures, truth: Truth) {
  require is_to_scale(members, truth) and members.has(a) and members.has(b)
  require a.vessel == figures.poured and b.vessel == figures.filled
  claim truth.bears_out(figures) == fits(a, b, figures)
}

// If no family contradicts a link, then the families' own sizes bear out all the links.
proof fn families_give_truth(families: [Family], links: [Link]) {
  require every family in families { fits_all(family, links) }
  require every link in links {
    any family in families { family.has(link.figures.poured) }
  }

  claim any truth: Truth { truth.bears_out_all(links) }

  prove truth_from(families, links).bears_out_all(links)
}

spec fn fits(poured: Member, filled: Member, figures: Figures) -> Bool {
  poured.size.value() * figures.poured_count.parts
    == filled.size.value() * figures.filled_count.parts
}

spec fn fits_all(family: Family, links: [Link]) -> Bool {
  every link in links {
    match (family.member(link.figures.poured), family.member(link.figures.filled)) {
      (some(poured), some(filled)) => fits(poured, filled, link.figures)
      (none, none) => true
      else => false
    }
  }
}

// Each vessel holds what the first family that has it says.
spec fn truth_from(families: [Family], links: [Link]) -> Truth {
  require every family in families { fits_all(family, links) }
  claim every link in links {
    if any family in families { family.has(link.figures.poured) } { result.bears_out(link.figures) }
  }

  first = families.first() else return Truth { sizes: SpecMap<Text, Nat>() }
  with_sizes(truth_from(families[1..], links), first.members)
}

spec fn with_sizes(truth: Truth, members: [Member]) -> Truth {
  claim every vessel: Text {
    result.holds(vessel)
      == if members.first_where(it => it.vessel == vessel) is some(member) {
        member.size.value()
      } else {
        truth.holds(vessel)
      }
  }

  first = members.first() else return truth
  Truth { sizes: with_sizes(truth, members[1..]).sizes.with_entry(first.vessel, first.size) }
}

// ## Which vessels are joined

proof fn link_joins(origin: Text, link: Link, links: [Link]) {
  require links.has(link)
  claim are_joined(origin, link.figures.poured, links)
    == are_joined(origin, link.figures.filled, links)
}

// A family has just the vessels that are joined to any one of its members.
pub proof fn Family.is_all_joined_to(self, vessel: Text, other: Text, links: [Link]) {
  require @follows(links) and @has(vessel)
  claim @has(other) == are_joined(vessel, other, links)
  claim @has(other) == are_joined(other, vessel, links)

  group = @members.map(it => it.vessel)
  prove every id: Text { group.has(id) == @has(id) }
  prove no_link_leaves(group, links)
  prove are_joined(@members[0].vessel, vessel, links)
  if @has(other) { prove are_joined(@members[0].vessel, other, links) }
}

pub proof fn Family.has_true_sizes(self, a: Member, b: Member, links: [Link], truth: Truth) {
  require @follows(links) and truth.bears_out_all(links) and @members.has(a) and @members.has(b)
  claim in_ratio(a.size.value(), truth.holds(a.vessel), b.size.value(), truth.holds(b.vessel))
}
