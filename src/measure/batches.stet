// Measures out a recipe for the whole meal, and again for one potful if it takes several. Its card
// and what it takes from the load are both worked out from these.
import big { Nat }
import ../../share/line { Line }
import ../../share/recipe { Ingredient, RecipeDetails, Riders }
import ./exact { is_same, nat }
import ./fitting { Fit, all_fits, are_all_fits }
import ./kit { Kit }
import ./lines { Rewritten, cooking }
import ./promise { potted_of }
import ./scale { Scale }
import ./truth { Truth }

part proofs/batches

// It has a line for each of the recipe's ingredients.
pub data Batch { scale: Scale, lines: List<Rewritten> }

// The meal is cooked in the first of `fits`. A potful's unit is smaller by the number of potfuls,
// so each of its volumes is the same number as that of all the potfuls in the whole meal's unit.
pub data Batches { fits: List<Fit>, whole_meal: Batch, potful: Batch? }

// `chosen` is the id of the cook's own choice of pot. If that can't be used, it's ignored.
pub fn Batches.new(recipe: RecipeDetails, kit: Kit, riders: Riders, chosen: Text?) -> Batches {
  claim result.are_for(recipe, kit, riders, chosen)

  scale = Scale { riders, serves: nat(recipe.serves) }
  fits = all_fits(recipe.ingredients, kit, scale, chosen)
  whole_meal = batch_at(scale, recipe.ingredients, kit)
  count = fits.first()?.count else nat(1)
  if is_same(count, nat(1)) { return Batches { fits, whole_meal, potful: none } }

  // A potful is rounded from the exact amounts too, and not from the whole meal's.
  potful = batch_at(scale.split(count), recipe.ingredients, kit)
  remarked = with_all_potfuls(whole_meal, potful, count, recipe.ingredients, kit)
  Batches { fits, whole_meal: remarked, potful }
}

fn batch_at(scale: Scale, ingredients: [Ingredient], kit: Kit) -> Batch {
  claim identical(result.scale, scale) and result.is_of(ingredients, kit) and result.is_unremarked()

  Batch { scale, lines: ingredients.map(ingredient => lines.rewrite(ingredient, kit, scale)) }
}

// A cook packs by the whole meal and cooks by the potful, so she's told if that takes more.
fn with_all_potfuls(
  take whole_meal: Batch,
  potful: Batch,
  count: Nat,
  ingredients: [Ingredient],
  kit: Kit,
) -> Batch {
  proved require whole_meal.is_of(ingredients, kit) and potful.is_of(ingredients, kit)
  proved require potful.is_share_of(whole_meal, count.value())
  claim identical(result.scale, old whole_meal.scale) and result.is_of(ingredients, kit)
  claim result.tells_of(potful, count.value(), ingredients, kit)

  spec unremarked = whole_meal
  for at in 0..ingredients.size {
    remark = lines.all_potfuls(whole_meal.lines[at], potful.lines[at], count, kit)
    whole_meal.lines[at].line.all_potfuls = remark
  }

  proof potfuls_are_told(whole_meal, unremarked, potful, count.value(), ingredients, kit)
  whole_meal
}
