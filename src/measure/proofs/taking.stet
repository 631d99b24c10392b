// The lemmas behind the claim in taking.stet.
part of taking

// It's what the serving's own card calls for, on its line `at`.
pub spec fn is_taken_by(serving: Serving, volume: Nat, at: Int, kit: Kit) -> Bool {
  (recipe, card) = (serving.recipe, card_of(serving, kit))
  is_taken(volume, recipe.ingredients[at], card, at, kit, serving.riders, recipe.serves)
}

// The volume is to its vessel's size as what's really taken is to what that vessel holds.
spec fn is_taken(
  volume: Nat,
  ingredient: Ingredient,
  card: Card,
  at: Int,
  kit: Kit,
  riders: Int,
  serves: Int,
) -> Bool {
  every truth: Truth {
    if truth.bears_out_all(kit.links) and ingredient.amount is not none {
      in_ratio(
        volume.value(),
        most_taken(Cooking { kit, riders, serves, truth }, ingredient, card, at),
        own_size(ingredient, kit),
        truth.holds(ingredient.vessel else ""),
      )
    }
  }
}

pub spec fn own_size(ingredient: Ingredient, kit: Kit) -> Int {
  vessel = ingredient.vessel else return 1
  if any id in kit.packed { kit.can_measure(id, vessel) } { kit.size_of(vessel) } else { 1 }
}

proof fn most_is_taken(serving: Serving, volume: Nat, at: Int, batches: Batches, kit: Kit) {
  spec card = card_of(serving, kit)

  require batches.are_for(serving.recipe, kit, serving.riders, serving.pot)
  require rewriting.shows(card, batches) and 0 <= at < serving.recipe.ingredients.size
  require volume.value() == most_of(batches, at).value()

  claim is_taken_by(serving, volume, at, kit)

  ingredient = serving.recipe.ingredients[at]
  (whole, scale) = (batches.whole_meal.lines[at], batches.whole_meal.scale)
  if batches.potful is some(potful) {
    more_is_taken(volume, whole, potful.lines[at], ingredient, card, at, kit, scale, potful.scale)
  } else {
    whole_is_taken(whole, ingredient, card, at, kit, scale)
  }
}

proof fn line_is_taken(
  it: Rewritten,
  ingredient: Ingredient,
  kit: Kit,
  scale: Scale,
  truth: Truth,
) {
  require lines.is_rewritten(it, ingredient, kit, scale) and truth.bears_out_all(kit.links)
  claim own_size(ingredient, kit) > 0
  claim if ingredient.amount is some(amount) {
    in_ratio(
      it.volume.value(),
      cooking(kit, scale, truth).need(amount, ingredient.vessel).taken_by(it.line.quantity),
      own_size(ingredient, kit),
      truth.holds(ingredient.vessel else ""),
    ) and if it.line.quantity is :measured(measured) { 1 <= measured.counts.size <= 2 }
  }

  unfold cooking(kit, scale, truth).is_right(ingredient, it.line.quantity)
  if ingredient.vessel is some(vessel)
      and kit.packed.first_where(id => kit.can_measure(id, vessel)) is some(id) {
    kit.has_true_sizes(id, vessel, truth)
  }

  if ingredient.amount is some(amount) {
    need = cooking(kit, scale, truth).need(amount, ingredient.vessel)
    (size, held) = (own_size(ingredient, kit), truth.holds(ingredient.vessel else ""))
    ratios.cancel(
      2 * amount.parts * scale.riders,
      it.volume.value(),
      need.taken_by(it.line.quantity),
      size,
      held,
    )
  }
}

proof fn whole_is_taken(
  whole: Rewritten,
  ingredient: Ingredient,
  card: Card,
  at: Int,
  kit: Kit,
  scale: Scale,
) {
  require lines.is_rewritten(whole, ingredient, kit, scale) and card.each_potful is none
  require 0 <= at < card.whole_meal.lines.size and identical(card.whole_meal.lines[at], whole.line)
  claim is_taken(whole.volume, ingredient, card, at, kit, scale.riders, scale.serves.value())

  prove every truth: Truth {
    if truth.bears_out_all(kit.links) and ingredient.amount is not none {
      in_ratio(
        whole.volume.value(),
        most_taken(cooking(kit, scale, truth), ingredient, card, at),
        own_size(ingredient, kit),
        truth.holds(ingredient.vessel else ""),
      )
    }
  } by {
    if truth.bears_out_all(kit.links) { line_is_taken(whole, ingredient, kit, scale, truth) }
  }
}

proof fn more_is_taken(
  volume: Nat,
  whole: Rewritten,
  potful: Rewritten,
  ingredient: Ingredient,
  card: Card,
  at: Int,
  kit: Kit,
  scale: Scale,
  potful_scale: Scale,
) {
  require lines.is_rewritten(whole, ingredient, kit, scale)
    and lines.is_rewritten(potful, ingredient, kit, potful_scale)
  require 0 <= at < card.whole_meal.lines.size and identical(card.whole_meal.lines[at], whole.line)
  require card.each_potful is some(amounts)
    and at < amounts.lines.size
    and identical(amounts.lines[at], potful.line)
  require card.potfuls is :counted(choice)
    and potful_scale.serves.value() == scale.serves.value() * count_of(choice.used)
  require potful_scale.riders == scale.riders
    and volume.value() == max(whole.volume.value(), potful.volume.value())
  claim is_taken(volume, ingredient, card, at, kit, scale.riders, scale.serves.value())

  prove every truth: Truth {
    if truth.bears_out_all(kit.links) and ingredient.amount is not none {
      in_ratio(
        volume.value(),
        most_taken(cooking(kit, scale, truth), ingredient, card, at),
        own_size(ingredient, kit),
        truth.holds(ingredient.vessel else ""),
      )
    }
  } by {
    if truth.bears_out_all(kit.links)
        and ingredient.amount is some(amount)
        and card.potfuls is :counted(choice) {
      need = cooking(kit, scale, truth).need(amount, ingredient.vessel)
      part = cooking(kit, potful_scale, truth).need(amount, ingredient.vessel)
      line_is_taken(whole, ingredient, kit, scale, truth)
      line_is_taken(potful, ingredient, kit, potful_scale, truth)
      if potful.line.quantity is :measured(measured) {
        lines.shares_add_up(need, part, measured.counts, count_of(choice.used))
      }

      (real_whole, real_potful) =
        (need.taken_by(whole.line.quantity), part.taken_by(potful.line.quantity))
      ratios.keep_order(
        whole.volume.value(),
        real_whole,
        potful.volume.value(),
        real_potful,
        own_size(ingredient, kit),
        truth.holds(ingredient.vessel else ""),
      )
    }
  }
}
