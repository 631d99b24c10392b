// The vessels that are packed for a trip, and what the confirmed comparisons join them to.
import big { Nat }
import ../../share/vessel { Vessel }
import ./rounding { Measure }
import ./scale { Scale }
import ./sizes { Family, Link }

pub type Kit { camp: Map<Text, Vessel>, packed: List<Text>, families: List<Family> }

// `camp` has all the vessels, and `packed` the ids of some of them.
pub fn Kit.new(camp: [Vessel], packed: [Text], links: [Link]) -> Kit {
  Kit {
    camp: Map.of(camp, it => (it.id, it)),
    packed: copy packed,
    families: sizes.families_of(packed, links),
  }
}

pub fn Kit.vessel(self, id: Str) -> Vessel { @camp.get(id) else panic("a vessel in use exists") }

pub fn Kit.pots(self) -> List<Vessel> {
  @packed.map(id => @vessel(id)).filter(vessel => vessel.details.kind is :pot)
}

// A vessel's size, or none if it can't be converted to `packed`. Sizes are in the same unit only
// if they're asked for beside the same packed vessel.
pub fn Kit.size_beside(self, vessel: Str, packed: Str) -> Nat? {
  @families.first_where(family => family.has(packed))?.member(vessel)?.size
}

// The packed vessels that an amount of `vessel` can be converted to, and its size in their unit.
pub fn Kit.measures_for(self, vessel: Str, scale: Scale) -> (List<Measure>, Nat)? {
  // Nothing is measured with a vessel that was left behind.
  claim if result is some((measures, _)) {
    every measure in measures { @packed.has(measure.vessel) }
  }

  family = try @families.first_where(it => it.has(vessel))
  measures = @packed.filter_map(id => {
    family.member(id).map(member => Measure { vessel: id, half: scale.half(member.size) })
  })

  (measures, (try family.member(vessel)).size)
}
