// Works out how large vessels are, compared with each other. There's no outside unit such as a
// liter, so two vessels can be compared only if a chain of comparisons joins them.
import big { Nat }
import ../../share/figures { Figures }
import ./exact { is_same, nat, times }
import ./ratios { in_ratio }
import ./truth { Truth, are_joined, no_link_leaves }

part proofs/sizes

// A confirmed comparison.
pub data Link { id: Text, figures: Figures }

// `chain` has the ids of the links that lead to this vessel from the first of its family.
pub data Member { vessel: Text, size: Nat, chain: List<Text> } where not size.is_zero()

// The vessels that are joined to each other. Their sizes are in a unit of the family's own, which
// is small enough to make them all whole numbers.
pub type Family { pub readonly members: List<Member> }

pub fn Family.member(self, vessel: Str) -> Member? {
  @members.first_where(member => member.vessel == vessel)
}

pub fn Family.has(self, vessel: Str) -> Bool { @members.any(member => member.vessel == vessel) }

// Returns `origin`, and then every vessel that the links join to it.
pub fn family_of(origin: Str, links: [Link]) -> Family {
  claim result.members.size > 0 and result.members[0].vessel == origin

  // No link is overlooked.
  claim every link in links {
    result.has(link.figures.poured) == result.has(link.figures.filled)
  }

  // It has no vessel that the links don't lead to.
  claim every member in result.members { are_joined(origin, member.vessel, links) }

  // Whatever the vessels really hold, if the links are true of them then so are these sizes. That
  // couldn't be so for a size that was rounded, or guessed without a link.
  claim every truth: Truth {
    if truth.bears_out_all(links) { is_to_scale(result.members, truth) }
  }

  var family = Family { members: [Member { vessel: origin, size: nat(1), chain: [] }] }
  loop {
    // Each newcomer is linked to a member, so the links lead to it too.
    invariant every member in family.members { are_joined(origin, member.vessel, links) }

    // The family starts out to scale, and each true link keeps it so.
    invariant every truth: Truth {
      if truth.bears_out_all(links) { is_to_scale(family.members, truth) }
    }

    link = links.first_where(it => family.has(it.figures.poured) != family.has(it.figures.filled))
      else return family
    proof link_joins(origin, link, links)
    family = family.joined_by(link)
  }
}

// Adds the vessel at the link's far end. The family's unit shrinks so that its size is whole too.
fn Family.joined_by(self, link: Link) -> Family {
  claim if @members.size > 0 {
    result.members.size > 0 and result.members[0].vessel == @members[0].vessel
  }

  claim every member in result.members {
    @has(member.vessel)
      or member.vessel == link.figures.poured
      or member.vessel == link.figures.filled
  }

  claim every truth: Truth {
    if truth.bears_out(link.figures) and is_to_scale(@members, truth) {
      is_to_scale(result.members, truth)
    }
  }

  near = if @has(link.figures.poured) { link.figures } else { reversed(link.figures) }
  known = @member(near.poured) else panic("one end of the link is in the family")
  spec anchor = known  // The proof below needs it after its chain has been moved.
  newcomer = Member {
    vessel: near.filled,
    size: times(known.size, near.poured_count.parts),
    chain: known.chain + [link.id],
  }

  rescaled = @members.map(it => Member { ..it, size: times(it.size, near.filled_count.parts) })
  members = rescaled + [newcomer]
  prove every truth: Truth {
    if truth.bears_out(near) and is_to_scale(@members, truth) { is_to_scale(members, truth) }
  } by {
    if truth.bears_out(near) and is_to_scale(@members, truth) {
      stays_to_scale(@members, members, anchor, near, truth)
    }
  }

  Family { members }
}

fn reversed(figures: Figures) -> Figures {
  Figures {
    poured_count: figures.filled_count,
    poured: figures.filled,
    filled_count: figures.poured_count,
    filled: figures.poured,
  }
}

// Returns each family that has any of these vessels. A vessel with no links is a family by itself.
pub fn families_of(vessels: [Text], links: [Link]) -> List<Family> {
  claim every family in result {
    family.follows(links) and vessels.has(family.members[0].vessel)
  }

  claim every vessel in vessels {
    any family in result { family.has(vessel) }
  }

  var families = List<Family>()
  for vessel in vessels {
    if not families.any(family => family.has(vessel)) { families.push(family_of(vessel, links)) }
  }

  families
}

// The ids of the links that lead from one member to another of the same family.
pub fn chain_between(from: Member, to: Member) -> List<Text> {
  from.chain.filter(id => not to.chain.has(id)).reversed()
    + to.chain.filter(id => not from.chain.has(id))
}

// True if the family has both vessels, and gives them sizes that the figures don't fit.
pub fn Family.contradicts(self, figures: Figures) -> Bool {
  claim every truth: Truth {
    if is_to_scale(@members, truth) {
      result == (@has(figures.poured) and @has(figures.filled) and not truth.bears_out(figures))
    }
  }

  poured = @member(figures.poured) else return false
  filled = @member(figures.filled) else return false
  prove every truth: Truth {
    if is_to_scale(@members, truth) { truth.bears_out(figures) == fits(poured, filled, figures) }
  } by {
    if is_to_scale(@members, truth) { judges_alike(@members, poured, filled, figures, truth) }
  }

  not is_same(
    times(poured.size, figures.poured_count.parts),
    times(filled.size, figures.filled_count.parts),
  )
}

// True if every way from one vessel to another gives the same answer.
pub fn all_agree(links: [Link]) -> Bool {
  // That's so just when real vessels could make them all true at once.
  claim result == any truth: Truth { truth.bears_out_all(links) }

  families = families_of(links.map(link => link.figures.poured), links)
  agree = not families.any(family => links.any(link => family.contradicts(link.figures)))
  proof if agree { families_give_truth(families, links) }
  agree
}

// ## What the claims mean

// Each member's size is to the first one's as what it holds is to what the first one holds.
spec fn is_to_scale(members: [Member], truth: Truth) -> Bool {
  members.size > 0 and every member in members {
    member.size.value() * truth.holds(members[0].vessel)
      == members[0].size.value() * truth.holds(member.vessel)
  }
}

// It has both ends of a link or neither, the links lead to all its members, and its sizes are true
// if the links are.
pub spec fn Family.follows(self, links: [Link]) -> Bool {
  @members.size > 0
    and (every link in links { @has(link.figures.poured) == @has(link.figures.filled) })
    and (every member in @members { are_joined(@members[0].vessel, member.vessel, links) })
    and every truth: Truth {
      if truth.bears_out_all(links) { is_to_scale(@members, truth) }
    }
}
