// Rewrites a whole recipe for a kit and a number of riders, and says how many potfuls it takes.
import big { Nat }
import ../../share/card { Amounts, Card }
import ../../share/line { Line }
import ../../share/recipe { Ingredient, RecipeDetails, Riders }
import ./exact { distance, is_less, is_same, larger, nat, times }
import ./fitting { Fit, all_fits, are_all_fits, counted_room, goes_in_pot }
import ./kit { Kit }
import ./lines { Rewritten, cooking }
import ./load_promise { most_taken }
import ./potfuls { describe, describes, notes_room, potfuls_are_right, room_is_noted }
import ./promise { Cooking, can_count, count_of, is_card_for, potted_of }
import ./ratios { in_ratio }
import ./scale { Scale }
import ./truth { Truth }

part proofs/rewriting

// `taken` has a volume for each ingredient. It's the whole meal's measure or all the potfuls'
// measures, whichever is more.
pub data Cooked { card: Card, taken: List<Nat> }

// `chosen` is the id of the cook's own choice of pot. If that can't be used, it's ignored.
pub fn rewrite(recipe: RecipeDetails, kit: Kit, riders: Riders, chosen: Text?) -> Card {
  // Whatever the vessels really hold, if the comparisons are true of them then the card is right.
  claim every truth: Truth {
    if truth.bears_out_all(kit.links) { is_card_for(result, recipe, kit, riders, chosen, truth) }
  }

  cook(recipe, kit, riders, chosen).card
}

pub fn cook(recipe: RecipeDetails, kit: Kit, riders: Riders, chosen: Text?) -> Cooked {
  claim every truth: Truth {
    if truth.bears_out_all(kit.links) {
      is_card_for(result.card, recipe, kit, riders, chosen, truth)
    }
  }

  claim result.taken.size == recipe.ingredients.size
  claim every at, volume in result.taken {
    is_taken(volume, recipe.ingredients[at], result.card, at, kit, riders, recipe.serves)
  }

  whole = Scale { riders, serves: nat(recipe.serves) }
  fits = all_fits(recipe.ingredients, kit, whole, chosen)
  used = fits.first()

  // Each potful is rounded from the exact amounts too, and not from the whole meal's. Its unit is
  // smaller by the number of potfuls, which makes one pot's volume the same number as `room`.
  var meal = rewrite_lines(recipe, kit, whole), each_potful: Amounts? = none
  var taken = meal.map(it => it.volume)
  spec var each = meal
  spec var batch = whole
  if used is some(it) and not is_same(it.count, nat(1)) {
    share = rewrite_lines(recipe, kit, whole.split(it.count))
    each_potful = amounts(recipe.ingredients, share, it.room)
    taken = List.filled_by(meal.size, at => larger(meal[at].volume, share[at].volume))
    spec each = share
    spec batch = whole.split(it.count)
    spec plain = meal
    meal = with_all_potfuls(meal, share, it.count, kit)
    proof potfuls_are_told(
      meal,
      plain,
      share,
      it.count.value(),
      recipe.ingredients,
      kit,
      whole,
      whole.split(it.count),
    )
  }

  card = Card {
    title: recipe.title,
    serves: recipe.serves,
    riders,
    potfuls: describe(fits, recipe.ingredients, kit),
    whole_meal: amounts(recipe.ingredients, meal, used?.room),
    each_potful,
    method: recipe.method,
  }

  proof card_is_right(card, recipe, fits, kit, whole, chosen)
  prove every at, volume in taken {
    is_taken(volume, recipe.ingredients[at], card, at, kit, riders, recipe.serves)
  } by {
    if card.each_potful is not none {
      more_is_taken(volume, meal[at], each[at], recipe.ingredients[at], card, at, kit, whole, batch)
    } else {
      whole_is_taken(meal[at], recipe.ingredients[at], card, at, kit, whole)
    }
  }

  Cooked { card, taken }
}

fn rewrite_lines(recipe: RecipeDetails, kit: Kit, batch: Scale) -> List<Rewritten> {
  claim are_rewritten(result, recipe.ingredients, kit, batch)
  claim every it in result { it.line.all_potfuls is none }

  recipe.ingredients.map(ingredient => lines.rewrite(ingredient, kit, batch))
}

// A cook packs by the whole meal and cooks by the potful, so she's told if that takes more.
fn with_all_potfuls(
  take meal: List<Rewritten>,
  share: [Rewritten],
  potfuls: Nat,
  kit: Kit,
) -> List<Rewritten> {
  proved require meal.size == share.size
  claim result.size == share.size
  claim every at, it in result {
    gains_all_potfuls(it, (old meal)[at], share[at], potfuls.value())
  }

  for at, each in share {
    meal[at].line.all_potfuls = lines.all_potfuls(meal[at], each, potfuls, kit)
  }

  meal
}

fn amounts(ingredients: [Ingredient], rewritten: [Rewritten], room: Nat?) -> Amounts {
  proved require rewritten.size == ingredients.size
  claim result.lines.size == rewritten.size
  claim every at, line in result.lines { identical(line, rewritten[at].line) }
  claim every kit: Kit, batch: Scale {
    if are_rewritten(rewritten, ingredients, kit, batch) {
      lists(result, ingredients, kit, batch, room)
    }
  }

  var listed = List<Line>(), poured = nat(0)
  for at, it in rewritten {
    invariant every kit: Kit, batch: Scale {
      if are_rewritten(rewritten, ingredients, kit, batch) {
        add_up(listed, poured, ingredients[..at], kit, batch)
      }
    }

    spec (earlier, before) = (listed, poured)
    listed.push(it.line)
    if goes_in_pot(ingredients[at]) { poured = poured.add(it.volume) }
    prove every kit: Kit, batch: Scale {
      if are_rewritten(rewritten, ingredients, kit, batch) {
        add_up(listed, poured, ingredients[..at + 1], kit, batch)
      }
    } by {
      if are_rewritten(rewritten, ingredients, kit, batch) {
        line_adds_up(earlier, before, listed, poured, ingredients[..at + 1], it.volume, kit, batch)
      }
    }
  }

  Amounts { lines: listed, overflow: overflow(poured, room) }
}

fn overflow(poured: Nat, room: Nat?) -> Text? {
  claim is_overflow(result, poured, room)

  limit = try room
  if is_less(limit, poured) { some(lines.percent(distance(poured, limit), limit)) } else { none }
}
