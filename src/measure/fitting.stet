// Works out which packed pots a meal can be cooked in, and how many potfuls it takes in each.
import big { Nat }
import ../../share/amount { parts_in_one }
import ../../share/recipe { Ingredient, RecipeDetails }
import ../../share/vessel { Vessel }
import ./exact { is_less, is_same }
import ./kit { Kit }
import ./lines { cooking }
import ./promise { Cooking, can_count, potted_of }
import ./ratios { in_ratio }
import ./scale { Scale }
import ./truth { Truth }

part proofs/fitting

// The meal in one pot. `food` and `room` are the volumes of the meal and of all those potfuls.
pub data Fit { pot: Vessel, count: Nat, food: Nat, room: Nat }

pub fn goes_in_pot(ingredient: Ingredient) -> Bool {
  ingredient.in_pot and ingredient.vessel is not none
}

// Whether the recipe's card lists this pot, which doesn't depend on the riders.
pub fn can_use(pot: Str, recipe: RecipeDetails, kit: Kit) -> Bool {
  claim result == promise.is_usable(pot, recipe, kit)

  potted = recipe.ingredients.filter(goes_in_pot)
  not potted.is_empty() and kit.pots().any(it => it.id == pot) and potted.all(it => {
    it.amount is not none and it.vessel is some(vessel) and kit.size_beside(vessel, pot) is not none
  })
}

// There's one for each pot that can be used, and the first is the one to cook in.
pub fn all_fits(ingredients: [Ingredient], kit: Kit, whole: Scale, chosen: Text?) -> List<Fit> {
  claim are_all_fits(result, potted_of(ingredients), kit, whole, chosen)

  potted = ingredients.filter(goes_in_pot)
  if potted.is_empty() { return [] }
  var fits = List<Fit>()
  pots = kit.pots()
  for at, pot in pots {
    invariant every it in fits { is_fit(it, potted, kit, whole) }
    invariant every done in pots[..at] {
      if can_count(kit, done.id, potted) {
        any it in fits { it.pot.id == done.id }
      }
    }

    if fit(potted, pot, kit, whole) is some(it) { fits.push(it) }
  }

  in_order(fits, chosen)
}

// Returns none unless every ingredient can be compared with the pot, since a count that left one
// out would be too low.
fn fit(potted: [Ingredient], pot: Vessel, kit: Kit, whole: Scale) -> Fit? {
  proved require kit.has_pot(pot.id)
  claim (result is not none) == can_count(kit, pot.id, potted)
  claim if result is some(it) { it.pot == pot and is_fit(it, potted, kit, whole) }

  var volumes = List<Nat>()
  for at, ingredient in potted {
    invariant volumes.sum(it => it.value()) == counted_food(potted[..at], kit, whole)

    size = try kit.size_beside(try ingredient.vessel, pot.id)
    volumes.push(whole.wanted(try ingredient.amount, size))
  }

  pot_volume = whole.full(try kit.size_beside(pot.id, pot.id))
  count = scale.potfuls(volumes, pot_volume)
  Fit { pot, count, food: scale.total(volumes), room: count.mul(pot_volume) }
}

// The cook's choice comes first. Then come the fewest potfuls, and among those the smallest pot,
// which is quickest to boil.
fn in_order(take fits: List<Fit>, chosen: Text?) -> List<Fit> {
  claim is_permutation(result, old fits)
  claim every it in result { may_come_before(result[0], it, chosen) }

  fits.sort_with((a, b) => if (a.pot.id == chosen) != (b.pot.id == chosen) {
    a.pot.id == chosen
  } else if is_same(a.count, b.count) {
    is_less(a.room, b.room)
  } else {
    is_less(a.count, b.count)
  })

  fits
}
