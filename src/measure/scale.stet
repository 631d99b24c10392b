// Scales a recipe's amounts to a trip, and counts its potfuls. Nothing here is rounded but that
// count.
//
// An amount is a fraction of a vessel, and the trip needs riders / serves of it. To keep to whole
// numbers, volumes are in a unit so small that every such fraction of every half measure is whole.
import big { Nat }
import ../../share/amount { Amount, parts_in_one }
import ../../share/recipe { Riders }
import ./exact { divide_up, nat, times }

// `serves` is how many riders the written amounts are for.
pub data Scale { riders: Riders, serves: Nat } where not serves.is_zero()

// The scale of one of so many equal batches.
pub fn Scale.split(self, batches: Nat) -> Scale {
  Scale { riders: @riders, serves: @serves.mul(batches) }
}

// The volume that the trip needs, where the recipe asks for `amount` of a vessel of this size.
pub fn Scale.wanted(self, amount: Amount, size: Nat) -> Nat {
  // It's to the vessel's own volume as amount × riders is to serves.
  claim result.value() * @serves.value() * parts_in_one
    == @full(size).value() * amount.parts * @riders
  claim result.value() == 2 * amount.parts * @riders * size.value()

  times(size, 2 * amount.parts * @riders)
}

pub fn Scale.half(self, size: Nat) -> Nat {
  claim 2 * result.value() == @full(size).value()
  claim result.value() == size.value() * @serves.value() * parts_in_one

  times(size.mul(@serves), parts_in_one)
}

pub fn Scale.full(self, size: Nat) -> Nat {
  claim result.value() == 2 * size.value() * @serves.value() * parts_in_one

  times(size.mul(@serves), 2 * parts_in_one)
}

pub fn total(volumes: [Nat]) -> Nat {
  claim result.value() == volumes.sum(volume => volume.value())

  var sum = nat(0)
  for volume in volumes { sum = sum.add(volume) }
  sum
}

pub fn potfuls(volumes: [Nat], pot: Nat) -> Nat {
  require not pot.is_zero()
  spec food = volumes.sum(volume => volume.value())

  // The food fits, and it wouldn't in one potful fewer.
  claim (result.value() - 1) * pot.value() < food <= result.value() * pot.value()

  divide_up(total(volumes), pot)
}

expect potfuls([nat(60), nat(40)], nat(100)) == nat(1)
expect potfuls([nat(60), nat(41)], nat(100)) == nat(2)
