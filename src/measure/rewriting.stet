// Rewrites a whole recipe for a kit and a number of riders, and says how many potfuls it takes.
import big { Nat }
import ../../share/card { Amounts, Card, PotChoice, Potfuls, PotUse }
import ../../share/recipe { Ingredient, RecipeDetails, Riders }
import ../../share/vessel { Vessel }
import ./exact { is_less, nat }
import ./kit { Kit }
import ./lines
import ./scale { Scale }
import ./wording

// The meal in one pot. `food` and `room` are the volumes of the meal and of all those potfuls.
data Fit { pot: Vessel, count: Nat, food: Nat, room: Nat }

pub fn rewrite(recipe: RecipeDetails, kit: Kit, riders: Riders) -> Card {
  whole = Scale { riders, serves: nat(recipe.serves) }
  potted = recipe.ingredients.filter(goes_in_pot)
  fits = if potted.is_empty() {
    []
  } else {
    best_first(kit.pots().filter_map(pot => fit(potted, pot, kit, whole)))
  }

  best = fits.first()

  // Each potful is rounded from the exact amounts too, and not from the whole meal's. Its unit is
  // smaller by the number of potfuls, which makes one pot's volume the same number as `room`.
  each_potful = if best is some(it) and it.count != nat(1) {
    some(amounts(recipe, kit, whole.split(it.count), it.room))
  } else {
    none
  }

  Card {
    title: recipe.title,
    serves: recipe.serves,
    riders,
    potfuls: describe(fits, potted, kit),
    whole_meal: amounts(recipe, kit, whole, best?.room),
    each_potful,
    method: recipe.method,
  }
}

fn goes_in_pot(ingredient: Ingredient) -> Bool {
  ingredient.in_pot and ingredient.vessel is not none
}

fn amounts(recipe: RecipeDetails, kit: Kit, batch: Scale, room: Nat?) -> Amounts {
  var result = Amounts { lines: [], overflows: false }, volumes = List<Nat>()
  for ingredient in recipe.ingredients {
    rewritten = lines.rewrite(ingredient, kit, batch)
    result.lines.push(rewritten.line)
    if goes_in_pot(ingredient) { volumes.push(rewritten.volume) }
  }

  result.overflows = room is some(limit) and is_less(limit, scale.total(volumes))
  result
}

// Returns none unless every ingredient can be compared with the pot, since a count that left one
// out would be too low.
fn fit(potted: [Ingredient], pot: Vessel, kit: Kit, whole: Scale) -> Fit? {
  var volumes = List<Nat>()
  for ingredient in potted {
    size = try kit.size_beside(try ingredient.vessel, pot.id)
    volumes.push(whole.wanted(try ingredient.amount, size))
  }

  pot_volume = whole.full(try kit.size_beside(pot.id, pot.id))
  count = scale.potfuls(volumes, pot_volume)
  Fit { pot, count, food: scale.total(volumes), room: count.mul(pot_volume) }
}

// The fewest potfuls come first, and among those the smallest pot, which is quickest to boil.
fn best_first(take fits: List<Fit>) -> List<Fit> {
  fits.sort_with((a, b) => if a.count == b.count {
    is_less(a.room, b.room)
  } else {
    is_less(a.count, b.count)
  })

  fits
}

fn describe(fits: [Fit], potted: [Ingredient], kit: Kit) -> Potfuls {
  if potted.is_empty() { return :nothing_in_pot }
  uses = fits.map(it => PotUse {
    pot: it.pot,
    count: "{it.count}",
    fullness: wording.percent(it.food, it.room),
  })

  if uses.first() is some(best) { return :counted(PotChoice { best, others: uses[1..] }) }

  // The pot that's nearest to being usable says best what's left to compare.
  missing =
    kit.pots().map(pot => potted.filter(it => kit.size_beside(it.vessel else "", pot.id) is none))
  fewest = missing.min_by(it => it.size) else return :no_pot
  :unknown(fewest.map(ingredient => Text(ingredient.name)))
}
