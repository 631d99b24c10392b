// The vessels that are packed for a trip, and what the confirmed comparisons join them to.
import big { Nat }
import ../../share/amount { parts_in_one }
import ../../share/vessel { place_in_book, Vessel }
import ./ratios { in_ratio }
import ./scale { Scale }
import ./sizes { Family, Link, Member }
import ./truth { Truth, are_joined }
import ./ways { Measure }

part proofs/kit

// `packed` is in the order that the vessels were added to the book, so that a tie goes to the
// first of them. `links` are the comparisons that the families were worked out from.
pub type Kit {
  pub readonly camp: Map<Text, Vessel>,
  pub readonly packed: List<Text>,
  pub readonly links: ProofOnly<List<Link>>,
  families: List<Family>,
}
  claim every id, vessel in @camp { vessel.id == id }
  claim every family in @families { family.follows(@links) }
  claim every id in @packed {
    any family in @families { family.has(id) }
  }
  claim every family in @families { @packed.has(family.members[0].vessel) }

// `camp` has all the vessels, and `ticked` the ids of some of them, in any order.
pub fn Kit.new(camp: [Vessel], ticked: [Text], links: [Link]) -> Kit {
  claim is_permutation(result.packed, ticked) and result.links == links
  claim every _, vessel in result.camp { camp.has(vessel) }
  claim every vessel in camp { result.camp.has(vessel.id) }

  packed = ticked.sorted_by(id => place_in_book(id))
  Kit {
    camp: Map.of(camp, it => (it.id, it)),
    packed: copy packed,
    links: proof_only(links),
    families: sizes.families_of(packed, links),
  }
}

pub fn Kit.vessel(self, id: Str) -> Vessel {
  claim result.id == id and @camp.get(id) == result

  @camp.get(id) else panic("a vessel in use exists")
}

pub fn Kit.pots(self) -> List<Vessel> {
  claim every id: Text {
    @has_pot(id) == any pot in result { pot.id == id }
  }

  @packed.map(id => @vessel(id)).filter(vessel => vessel.details.kind is :pot)
}

// A vessel's size, or none if it can't be converted to `packed`. Sizes are in the same unit only
// if they're asked for beside the same packed vessel.
pub fn Kit.size_beside(self, vessel: Str, packed: Str) -> Nat? {
  claim if @packed.has(packed) { (result is not none) == @can_measure(packed, vessel) }
  claim if @packed.has(packed) and vessel == packed { result is not none }
  claim if result is some(size) { size.value() == @size_of(vessel) and size.value() > 0 }

  proof @shares_family(packed, vessel)
  @families.first_where(family => family.has(packed))?.member(vessel)?.size
}

// The packed vessels that an amount of `vessel` can be converted to, and its size in their unit.
pub fn Kit.measures_for(self, vessel: Str, scale: Scale) -> (List<Measure>, Nat)? {
  claim (result is none) == (every id: Text { not @can_measure(id, vessel) })

  // Nothing is measured with a vessel that was left behind, and none that would do is overlooked.
  claim if result is some((measures, _)) {
    every id: Text {
      @can_measure(id, vessel) == (any measure in measures { measure.vessel == id })
    }
  }

  // Each is at its true size, beside that of `vessel`.
  claim if result is some((measures, size)) {
    size.value() == @size_of(vessel) and size.value() > 0 and every truth: Truth {
      if truth.bears_out_all(@links) { are_true(measures, size, vessel, scale, truth) }
    }
  }

  prove every id: Text {
    @can_measure(id, vessel) == (@packed.has(id) and @family_with(vessel)?.has(id) == true)
  } by {
    @shares_family(id, vessel)
  }

  family = try @families.first_where(it => it.has(vessel))
  source = try family.member(vessel)
  measures = @packed.filter_map(id => {
    family.member(id).map(member => Measure { vessel: id, half: scale.half(member.size) })
  })

  prove every truth: Truth {
    if truth.bears_out_all(@links) { are_true(measures, source.size, vessel, scale, truth) }
  } by {
    if truth.bears_out_all(@links) {
      measures_are_true(measures, family, source, scale, @links, truth)
    }
  }

  (measures, source.size)
}

// ## What the claims mean

// The vessel `id` is packed, and confirmed comparisons lead to it from `source`.
pub spec fn Kit.can_measure(self, id: Str, source: Str) -> Bool {
  @packed.has(id) and are_joined(source, id, @links)
}

pub spec fn Kit.has_pot(self, id: Str) -> Bool {
  @packed.has(id) and @camp.get(id)?.details.kind == :pot
}

// Each measure is to `size` as half of its vessel really is to `source`.
pub spec fn are_true(
  measures: [Measure],
  size: Nat,
  source: Str,
  scale: Scale,
  truth: Truth,
) -> Bool {
  every measure in measures {
    in_ratio(
      measure.half.value(),
      truth.half(measure.vessel, scale.serves.value()),
      size.value(),
      truth.holds(source),
    )
  }
}

// A vessel's size in its family's unit, or 0 if nothing that's packed can measure it.
pub spec fn Kit.size_of(self, vessel: Str) -> Int {
  @family_with(vessel)?.member(vessel)?.size.value() else 0
}

spec fn Kit.family_with(self, vessel: Str) -> Family? {
  @families.first_where(family => family.has(vessel))
}
