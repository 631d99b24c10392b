// Rewrites a whole recipe for a kit and a number of riders, and says how many potfuls it takes.
import big { Nat }
import ../../share/amount { parts_in_one }
import ../../share/card { Amounts, Card, PotChoice, Potfuls, PotUse }
import ../../share/line { Line }
import ../../share/recipe { Ingredient, RecipeDetails, Riders }
import ../../share/vessel { Vessel }
import ./exact { distance, is_less, is_same, larger, nat, times }
import ./kit { Kit }
import ./lines { Rewritten, cooking }
import ./load_promise { most_taken }
import ./promise { Cooking, can_count, count_of, is_card_for, potted_of }
import ./ratios { in_ratio }
import ./scale { Scale }
import ./truth { Truth, are_joined }
import ./wording

part proofs/rewriting

// A pot that's fuller than this has little room to boil.
const roomy_percent = 90

// The meal in one pot. `food` and `room` are the volumes of the meal and of all those potfuls.
data Fit { pot: Vessel, count: Nat, food: Nat, room: Nat }

// `taken` has a volume for each ingredient. It's the whole meal's measure or all the potfuls'
// measures, whichever is more.
pub data Cooked { card: Card, taken: List<Nat> }

// `chosen` is the id of the cook's own choice of pot. If that can't be used, it's ignored.
pub fn rewrite(recipe: RecipeDetails, kit: Kit, riders: Riders, chosen: Text?) -> Card {
  // Whatever the vessels really hold, if the comparisons are true of them then the card is right.
  claim every truth: Truth {
    if truth.bears_out_all(kit.links) { is_card_for(result, recipe, kit, riders, chosen, truth) }
  }

  cook(recipe, kit, riders, chosen).card
}

pub fn cook(recipe: RecipeDetails, kit: Kit, riders: Riders, chosen: Text?) -> Cooked {
  claim every truth: Truth {
    if truth.bears_out_all(kit.links) {
      is_card_for(result.card, recipe, kit, riders, chosen, truth)
    }
  }

  claim result.taken.size == recipe.ingredients.size
  claim every at, volume in result.taken {
    is_taken(volume, recipe.ingredients[at], result.card, at, kit, riders, recipe.serves)
  }

  whole = Scale { riders, serves: nat(recipe.serves) }
  potted = recipe.ingredients.filter(goes_in_pot)
  fits = if potted.is_empty() { [] } else { all_fits(potted, kit, whole, chosen) }
  used = fits.first()

  // Each potful is rounded from the exact amounts too, and not from the whole meal's. Its unit is
  // smaller by the number of potfuls, which makes one pot's volume the same number as `room`.
  var meal = rewrite_lines(recipe, kit, whole), each_potful: Amounts? = none
  var taken = meal.map(it => it.volume)
  spec var each = meal
  spec var batch = whole
  if used is some(it) and not is_same(it.count, nat(1)) {
    share = rewrite_lines(recipe, kit, whole.split(it.count))
    each_potful = amounts(recipe.ingredients, share, it.room)
    taken = List.filled_by(meal.size, at => larger(meal[at].volume, share[at].volume))
    spec each = share
    spec batch = whole.split(it.count)
    spec plain = meal
    meal = with_all_potfuls(meal, share, it.count, kit)
    proof potfuls_are_told(
      meal,
      plain,
      share,
      it.count.value(),
      recipe.ingredients,
      kit,
      whole,
      whole.split(it.count),
    )
  }

  card = Card {
    title: recipe.title,
    serves: recipe.serves,
    riders,
    potfuls: describe(fits, potted, recipe.ingredients, kit),
    whole_meal: amounts(recipe.ingredients, meal, used?.room),
    each_potful,
    method: recipe.method,
  }

  proof card_is_right(card, recipe, fits, kit, whole, chosen)
  prove every at, volume in taken {
    is_taken(volume, recipe.ingredients[at], card, at, kit, riders, recipe.serves)
  } by {
    if card.each_potful is not none {
      more_is_taken(volume, meal[at], each[at], recipe.ingredients[at], card, at, kit, whole, batch)
    } else {
      whole_is_taken(meal[at], recipe.ingredients[at], card, at, kit, whole)
    }
  }

  Cooked { card, taken }
}

// Whether the recipe's card lists this pot, which doesn't depend on the riders.
pub fn can_use(pot: Str, recipe: RecipeDetails, kit: Kit) -> Bool {
  claim result == promise.is_usable(pot, recipe, kit)

  potted = recipe.ingredients.filter(goes_in_pot)
  if potted.is_empty() { return false }
  all_fits(potted, kit, Scale { riders: 1, serves: nat(1) }, none).any(it => it.pot.id == pot)
}

fn goes_in_pot(ingredient: Ingredient) -> Bool {
  ingredient.in_pot and ingredient.vessel is not none
}

fn is_counted(ingredient: Ingredient) -> Bool {
  ingredient.amount is not none and ingredient.vessel is none
}

fn rewrite_lines(recipe: RecipeDetails, kit: Kit, batch: Scale) -> List<Rewritten> {
  claim are_rewritten(result, recipe.ingredients, kit, batch)
  claim every it in result { it.line.all_potfuls is none }

  recipe.ingredients.map(ingredient => lines.rewrite(ingredient, kit, batch))
}

// A cook packs by the whole meal and cooks by the potful, so she's told if that takes more.
fn with_all_potfuls(
  take meal: List<Rewritten>,
  share: [Rewritten],
  potfuls: Nat,
  kit: Kit,
) -> List<Rewritten> {
  proved require meal.size == share.size
  claim result.size == share.size
  claim every at, it in result {
    gains_all_potfuls(it, (old meal)[at], share[at], potfuls.value())
  }

  for at, each in share {
    meal[at].line.all_potfuls = lines.all_potfuls(meal[at], each, potfuls, kit)
  }

  meal
}

fn amounts(ingredients: [Ingredient], rewritten: [Rewritten], room: Nat?) -> Amounts {
  proved require rewritten.size == ingredients.size
  claim result.lines.size == rewritten.size
  claim every at, line in result.lines { identical(line, rewritten[at].line) }
  claim every kit: Kit, batch: Scale {
    if are_rewritten(rewritten, ingredients, kit, batch) {
      lists(result, ingredients, kit, batch, room)
    }
  }

  var listed = List<Line>(), poured = nat(0)
  for at, it in rewritten {
    invariant every kit: Kit, batch: Scale {
      if are_rewritten(rewritten, ingredients, kit, batch) {
        add_up(listed, poured, ingredients[..at], kit, batch)
      }
    }

    spec (earlier, before) = (listed, poured)
    listed.push(it.line)
    if goes_in_pot(ingredients[at]) { poured = poured.add(it.volume) }
    prove every kit: Kit, batch: Scale {
      if are_rewritten(rewritten, ingredients, kit, batch) {
        add_up(listed, poured, ingredients[..at + 1], kit, batch)
      }
    } by {
      if are_rewritten(rewritten, ingredients, kit, batch) {
        line_adds_up(earlier, before, listed, poured, ingredients[..at + 1], it.volume, kit, batch)
      }
    }
  }

  Amounts { lines: listed, overflow: overflow(poured, room) }
}

fn overflow(poured: Nat, room: Nat?) -> Text? {
  claim is_overflow(result, poured, room)

  limit = try room
  if is_less(limit, poured) { some(lines.percent(distance(poured, limit), limit)) } else { none }
}

fn all_fits(potted: [Ingredient], kit: Kit, whole: Scale, chosen: Text?) -> List<Fit> {
  claim are_all_fits(result, potted, kit, whole, chosen)

  var fits = List<Fit>()
  pots = kit.pots()
  for at, pot in pots {
    invariant every it in fits { is_fit(it, potted, kit, whole) }
    invariant every done in pots[..at] {
      if can_count(kit, done.id, potted) {
        any it in fits { it.pot.id == done.id }
      }
    }

    if fit(potted, pot, kit, whole) is some(it) { fits.push(it) }
  }

  in_order(fits, chosen)
}

// Returns none unless every ingredient can be compared with the pot, since a count that left one
// out would be too low.
fn fit(potted: [Ingredient], pot: Vessel, kit: Kit, whole: Scale) -> Fit? {
  proved require kit.has_pot(pot.id)
  claim (result is not none) == can_count(kit, pot.id, potted)
  claim if result is some(it) { it.pot == pot and is_fit(it, potted, kit, whole) }

  var volumes = List<Nat>()
  for at, ingredient in potted {
    invariant volumes.sum(it => it.value()) == counted_food(potted[..at], kit, whole)

    size = try kit.size_beside(try ingredient.vessel, pot.id)
    volumes.push(whole.wanted(try ingredient.amount, size))
  }

  pot_volume = whole.full(try kit.size_beside(pot.id, pot.id))
  count = scale.potfuls(volumes, pot_volume)
  Fit { pot, count, food: scale.total(volumes), room: count.mul(pot_volume) }
}

// The cook's choice comes first. Then come the fewest potfuls, and among those the smallest pot,
// which is quickest to boil.
fn in_order(take fits: List<Fit>, chosen: Text?) -> List<Fit> {
  claim is_permutation(result, old fits)
  claim every it in result { may_come_before(result[0], it, chosen) }

  fits.sort_with((a, b) => if (a.pot.id == chosen) != (b.pot.id == chosen) {
    a.pot.id == chosen
  } else if is_same(a.count, b.count) {
    is_less(a.room, b.room)
  } else {
    is_less(a.count, b.count)
  })

  fits
}

fn describe(fits: [Fit], potted: [Ingredient], ingredients: [Ingredient], kit: Kit) -> Potfuls {
  claim describes(result, fits, potted, kit)
  claim if result is :counted(choice) { notes_room(choice, fits[0], ingredients) }

  if potted.is_empty() { return :nothing_in_pot }
  uses = fits.map(it => PotUse {
    pot: it.pot,
    count: it.count.decimal(),
    fullness: wording.percent(it.food, it.room),
  })

  if fits.first() is some(first) {
    return :counted(PotChoice {
      used: uses[0],
      left_out: ingredients.filter(is_counted).map(it => Text(it.name)),
      has_little_room: is_less(times(first.room, roomy_percent), times(first.food, 100)),
      others: uses[1..],
    })
  }

  why_unknown(potted, kit)
}

// For when no one pot can be compared with all that goes in.
fn why_unknown(potted: [Ingredient], kit: Kit) -> Potfuls {
  claim promise.is_true_reason(result, potted, kit)

  if kit.pots().is_empty() { return :no_pot }
  stranded = potted.filter(it => pot_for(it, kit) is none)
  if not stranded.is_empty() { return :unknown(stranded.map(it => Text(it.name))) }
  :apart(potted[0].name, first_apart(potted, kit) else panic("else its pot would do for all"))
}

// Names the first ingredient that can't be compared with `potted[0]`, going by that one's pot.
fn first_apart(potted: [Ingredient], kit: Kit) -> Text? {
  claim if result is some(name) { promise.first_apart(potted, kit)?.name == name }

  pot = try pot_for(try potted.first(), kit)
  prove every it in potted {
    (kit.size_beside(it.vessel else "", pot) is not none)
      == are_joined(it.vessel else "", potted[0].vessel else "", kit.links)
  }

  Text(try potted.first_where(it => kit.size_beside(it.vessel else "", pot) is none)?.name)
}

// The id of a packed pot that the ingredient can be compared with.
fn pot_for(ingredient: Ingredient, kit: Kit) -> Text? {
  claim (result is not none) == promise.leads_to_a_pot(ingredient, kit)
  claim if result is some(pot) { kit.can_measure(pot, ingredient.vessel else "") }

  kit.pots().first_where(pot => kit.size_beside(ingredient.vessel else "", pot.id) is not none)?.id
}
