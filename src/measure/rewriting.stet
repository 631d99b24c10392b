// Makes a recipe's card, for a kit and a number of riders.
import big { Nat }
import ../../share/card { Amounts, Card }
import ../../share/line { Line }
import ../../share/recipe { Ingredient, RecipeDetails, Riders }
import ./batches { Batch, Batches }
import ./exact { distance, is_less, nat }
import ./fitting { counted_room, goes_in_pot }
import ./kit { Kit }
import ./lines { cooking }
import ./potfuls { describe, describes, notes_room, potfuls_are_right, room_is_noted }
import ./promise { Cooking, can_count, count_of, is_card_for, potted_of }
import ./ratios { in_ratio }
import ./scale { Scale }
import ./truth { Truth }

part proofs/rewriting

// A card, and the exact volumes behind its words.
pub data WorkedCard { card: Card, batches: Batches }

// `chosen` is the id of the cook's own choice of pot. If that can't be used, it's ignored.
pub fn rewrite(recipe: RecipeDetails, kit: Kit, riders: Riders, chosen: Text?) -> Card {
  // Whatever the vessels really hold, if the comparisons are true of them then the card is right.
  claim every truth: Truth {
    if truth.bears_out_all(kit.links) { is_card_for(result, recipe, kit, riders, chosen, truth) }
  }

  work_out(recipe, kit, riders, chosen).card
}

pub fn work_out(recipe: RecipeDetails, kit: Kit, riders: Riders, chosen: Text?) -> WorkedCard {
  claim every truth: Truth {
    if truth.bears_out_all(kit.links) {
      is_card_for(result.card, recipe, kit, riders, chosen, truth)
    }
  }

  claim result.batches.are_for(recipe, kit, riders, chosen) and shows(result.card, result.batches)

  batches = Batches(recipe, kit, riders, chosen)
  room = batches.fits.first()?.room
  card = Card {
    title: recipe.title,
    serves: recipe.serves,
    riders,
    potfuls: describe(batches.fits, recipe.ingredients, kit),
    whole_meal: amounts(batches.whole_meal, recipe.ingredients, room),
    each_potful: batches.potful.map(potful => amounts(potful, recipe.ingredients, room)),
    method: recipe.method,
  }

  proof card_is_right(card, batches, recipe, kit, riders, chosen)
  WorkedCard { card, batches }
}

// `room` is the volume of the batch's potfuls, if those are counted.
fn amounts(batch: Batch, ingredients: [Ingredient], room: Nat?) -> Amounts {
  proved require batch.lines.size == ingredients.size
  claim has_lines_of(result, batch)
  claim every kit: Kit {
    if batch.is_of(ingredients, kit) { lists(result, ingredients, kit, batch.scale, room) }
  }

  var listed = List<Line>(), poured = nat(0)
  for at, it in batch.lines {
    invariant every kit: Kit {
      if batch.is_of(ingredients, kit) {
        add_up(listed, poured, ingredients[..at], kit, batch.scale)
      }
    }

    spec (earlier, before) = (listed, poured)
    listed.push(it.line)
    if goes_in_pot(ingredients[at]) { poured = poured.add(it.volume) }
    prove every kit: Kit {
      if batch.is_of(ingredients, kit) {
        add_up(listed, poured, ingredients[..at + 1], kit, batch.scale)
      }
    } by {
      if batch.is_of(ingredients, kit) {
        line_adds_up(
          earlier,
          before,
          listed,
          poured,
          ingredients[..at + 1],
          it.volume,
          kit,
          batch.scale,
        )
      }
    }
  }

  Amounts { lines: listed, overflow: overflow(poured, room) }
}

fn overflow(poured: Nat, room: Nat?) -> Text? {
  claim is_overflow(result, poured, room)

  limit = try room
  if is_less(limit, poured) { some(lines.percent(distance(poured, limit), limit)) } else { none }
}
