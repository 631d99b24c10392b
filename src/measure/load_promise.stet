// What the load has to say, in terms of what the vessels really hold. None of this is ever run. It
// reads the words of the cards and of the load, and shares no arithmetic with the code that it
// judges.
import big { Nat }
import ../../share/card { Card }
import ../../share/line { Count, Measured, Quantity }
import ../../share/load { FoodLine, Part }
import ../../share/recipe { Ingredient }
import ../names
import ./kit { Kit }
import ./loading { Serving }
import ./promise { Cooking, Need, count_of, id_of }
import ./rewriting
import ./truth { Truth }
import ./wording { halves_in }

// Volumes are in the unit of a recipe for `serves`, which every serving's own number goes into.
pub spec data Trek { servings: [Serving], kit: Kit, serves: Int, truth: Truth }

// ## What the servings take

// The card that the cook is shown. promise.stet has what's claimed of that.
pub spec fn card_of(serving: Serving, kit: Kit) -> Card {
  opaque
  rewriting.rewrite(serving.recipe, kit, serving.riders, serving.pot)
}

// The most that a cook takes of the card's line `at`, whether she cooks it whole or by the potful.
pub spec fn most_taken(meal: Cooking, ingredient: Ingredient, card: Card, at: Int) -> Int {
  opaque
  (some(amount), some(line)) = (ingredient.amount, card.whole_meal.lines.get(at)) else return 0
  need = meal.need(amount, ingredient.vessel)
  whole = need.taken_by(line.quantity)
  (:counted(choice), some(each)) = (card.potfuls, card.each_potful) else return whole
  some(:measured(potful)) = each.lines.get(at)?.quantity else return max(whole, need.exact)
  max(whole, count_of(choice.used) * need.poured(potful.counts))
}

pub spec fn food_of(ingredient: Ingredient) -> Text {
  opaque
  names.food_id(ingredient.name)
}

// Both are to taste, or counted, or in one vessel, or in two that the same packed one can measure.
pub spec fn are_alike(a: Ingredient, b: Ingredient, kit: Kit) -> Bool {
  opaque
  if a.amount is none or b.amount is none { return a.amount is none and b.amount is none }
  (some(one), some(other)) = (a.vessel, b.vessel) else return a.vessel == b.vessel
  one == other or any id in kit.packed { kit.can_measure(id, one) and kit.can_measure(id, other) }
}

// What the whole trek takes from the bag that this ingredient comes out of.
pub spec fn Trek.takes(self, wanted: Ingredient) -> Int {
  @servings.sum(
    serving => range_list(0, serving.recipe.ingredients.size)
      .sum(at => line_takes(serving, at, wanted, @kit, @serves, @truth))
  )
}

pub spec fn line_takes(
  serving: Serving,
  at: Int,
  wanted: Ingredient,
  kit: Kit,
  serves: Int,
  truth: Truth,
) -> Int {
  opaque
  ingredient = serving.recipe.ingredients.get(at) else return 0
  if food_of(ingredient) != food_of(wanted) or not are_alike(ingredient, wanted, kit) { return 0 }
  meal = Cooking { kit, riders: serving.riders, serves: serving.recipe.serves, truth }
  serves / meal.serves * most_taken(meal, ingredient, card_of(serving, kit), at)
}

// ## The load

pub spec fn is_load_for(lines: [FoodLine], servings: [Serving], kit: Kit) -> Bool {
  any serves: Nat {
    serves.value() > 0
      and (every serving in servings { serves.value() % serving.recipe.serves == 0 })
      and every truth: Truth {
        if truth.bears_out_all(kit.links) {
          Trek { servings, kit, serves: serves.value(), truth }.is_loaded_by(lines)
        }
      }
  }
}

// Every ingredient of every serving has its part, on the line for its food.
pub spec fn Trek.is_loaded_by(self, lines: [FoodLine]) -> Bool {
  every serving in @servings, ingredient in serving.recipe.ingredients {
    any line in lines {
      line.id == food_of(ingredient) and any part in line.parts { @is_part_for(ingredient, part) }
    }
  }
}

pub spec fn Trek.is_part_for(self, ingredient: Ingredient, part: Part) -> Bool {
  opaque
  if ingredient.amount is none { return part == Part { quantity: :to_taste } }
  own = Need {
    exact: @takes(ingredient),
    usable: [ingredient.vessel else ""],
    serves: @serves,
    truth: @truth,
  }

  vessel = ingredient.vessel else return not part.is_unconverted and is_next_up(own, part, 2)
  usable = @kit.packed.filter(id => @kit.can_measure(id, vessel))
  if usable.is_empty() { return part.is_unconverted and is_next_up(own, part, 1) }
  not part.is_unconverted and covers(part.quantity, Need { ..own, usable })
}

pub spec fn covers(quantity: Quantity, need: Need) -> Bool {
  opaque
  match quantity {
    :measured(measured) =>
      is_enough(need, measured) and is_sparing(need, need.poured(measured.counts))
    :too_little(count) => is_least_share(need, count)
    else => false
  }
}

// This is the harm that mustn't happen: what the words say to load is never less than is taken. Any
// excess is shown as on a card.
pub spec fn is_enough(need: Need, measured: Measured) -> Bool {
  need.poured(measured.counts) >= need.exact
    and need.is_in_halves(measured.counts)
    and need.is_shown(measured.difference, need.poured(measured.counts) - need.exact)
}

// It goes up in steps of so many halves of the one vessel, and only as far as it has to.
pub spec fn is_next_up(need: Need, part: Part, step: Int) -> Bool {
  opaque
  :measured(measured) = part.quantity else return false
  is_enough(need, measured)
    and measured.counts.size == 1
    and halves_in(measured.counts[0].number) % step == 0
    and need.poured(measured.counts) < need.exact + step * need.half(need.usable[0])
}

// It isn't a pinch. It's at most 5% over, or else no halves of one or two vessels that are enough
// come to less.
pub spec fn is_sparing(need: Need, loaded: Int) -> Bool {
  opaque
  (any id in need.usable { need.whole(id) <= 4 * need.exact })
    and (20 * loaded <= 21 * need.exact
      or every a in need.usable, b in need.usable { gives_no_less(need, a, b, loaded) })
}

pub spec fn gives_no_less(need: Need, a: Str, b: Str, loaded: Int) -> Bool {
  every m: Nat, n: Nat {
    volume = m.value() * need.half(a) + n.value() * need.half(b)
    if m.value() > 0 and volume >= need.exact { loaded <= volume }
  }
}

// It's under a quarter of the smallest vessel, and is the least 1/N of that one that's enough. The
// claim stops at the words that wording.stet gives for 1/N.
pub spec fn is_least_share(need: Need, count: Count) -> Bool {
  opaque
  whole = need.whole(id_of(count))
  need.usable.has(id_of(count))
    and (every id in need.usable { whole <= need.whole(id) })
    and 4 * need.exact < whole
    and any one: Nat, n: Nat {
      one.value() == 1
        and promise.is_worded(:pinch, count.number, one, n)
        and n.value() * need.exact <= whole < (n.value() + 1) * need.exact
    }
}
