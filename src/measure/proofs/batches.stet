// What the claims in batches.stet mean, and the lemma behind them.
part of batches

pub spec fn Batches.are_for(
  self,
  recipe: RecipeDetails,
  kit: Kit,
  riders: Int,
  chosen: Text?,
) -> Bool {
  (ingredients, scale) = (recipe.ingredients, @whole_meal.scale)
  count = @fits.first()?.count.value() else 1
  scale.riders == riders
    and scale.serves.value() == recipe.serves
    and are_all_fits(@fits, potted_of(ingredients), kit, scale, chosen)
    and @whole_meal.is_of(ingredients, kit)
    and if @potful is some(potful) {
      count != 1
        and potful.is_share_of(@whole_meal, count)
        and potful.is_of(ingredients, kit)
        and potful.is_unremarked()
        and @whole_meal.tells_of(potful, count, ingredients, kit)
    } else {
      count == 1 and @whole_meal.is_unremarked()
    }
}

pub spec fn Batch.is_of(self, ingredients: [Ingredient], kit: Kit) -> Bool {
  @lines.size == ingredients.size
    and every at, it in @lines { lines.is_rewritten(it, ingredients[at], kit, @scale) }
}

pub spec fn Batch.is_share_of(self, whole_meal: Batch, count: Int) -> Bool {
  @scale.riders == whole_meal.scale.riders
    and @scale.serves.value() == whole_meal.scale.serves.value() * count
}

// ## What the potfuls use up

spec fn Batch.is_unremarked(self) -> Bool {
  every it in @lines { it.line.all_potfuls is none }
}

spec fn Batch.tells_of(
  self,
  potful: Batch,
  count: Int,
  ingredients: [Ingredient],
  kit: Kit,
) -> Bool {
  every at, it in @lines {
    is_told(it.line, potful.lines[at].line, count, ingredients[at], kit, @scale)
  }
}

spec fn is_told(
  line: Line,
  potful: Line,
  count: Int,
  ingredient: Ingredient,
  kit: Kit,
  whole: Scale,
) -> Bool {
  every truth: Truth {
    if truth.bears_out_all(kit.links) {
      cooking(kit, whole, truth).tells_all_potfuls(ingredient, line, potful.quantity, count)
    }
  }
}

// Nothing else about the line has changed.
spec fn gains_all_potfuls(it: Rewritten, before: Rewritten, potful: Rewritten, count: Int) -> Bool {
  identical(it, Rewritten {
    ..before,
    line: Line { ..before.line, all_potfuls: it.line.all_potfuls },
  }) and lines.is_all_potfuls(it.line.all_potfuls, before, potful, count)
}

proof fn potfuls_are_told(
  whole_meal: Batch,
  unremarked: Batch,
  potful: Batch,
  count: Int,
  ingredients: [Ingredient],
  kit: Kit,
) {
  require unremarked.is_of(ingredients, kit) and potful.is_of(ingredients, kit)
  require identical(whole_meal.scale, unremarked.scale) and potful.is_share_of(whole_meal, count)
  require whole_meal.lines.size == ingredients.size and every at, it in whole_meal.lines {
    gains_all_potfuls(it, unremarked.lines[at], potful.lines[at], count)
  }

  claim whole_meal.is_of(ingredients, kit)
  claim every at, it in whole_meal.lines {
    is_told(it.line, potful.lines[at].line, count, ingredients[at], kit, whole_meal.scale)
  } by {
    prove every truth: Truth {
      if truth.bears_out_all(kit.links) {
        cooking(kit, whole_meal.scale, truth)
          .tells_all_potfuls(ingredients[at], it.line, potful.lines[at].line.quantity, count)
      }
    } by {
      if truth.bears_out_all(kit.links) {
        lines.all_potfuls_are_told(
          it,
          potful.lines[at],
          count,
          ingredients[at],
          kit,
          whole_meal.scale,
          potful.scale,
          truth,
        )
      }
    }
  }
}
