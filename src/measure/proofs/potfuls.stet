// The lemmas that carry what potfuls.stet says of the fits over to promise.stet.
part of potfuls

spec fn tells(use: PotUse, fit: Fit) -> Bool {
  use.pot.id == fit.pot.id and count_of(use) == fit.count.value()
}

pub spec fn describes(potfuls: Potfuls, fits: [Fit], potted: [Ingredient], kit: Kit) -> Bool {
  match potfuls {
    :nothing_in_pot => potted.is_empty()
    :no_pot | :unknown(_) | :apart(_, _) =>
      not potted.is_empty() and fits.is_empty() and promise.is_true_reason(potfuls, potted, kit)
    :counted(choice) => not potted.is_empty()
      and fits.size == choice.others.size + 1
      and tells(choice.used, fits[0])
      and every at, other in choice.others { tells(other, fits[at + 1]) }
  }
}

pub proof fn potfuls_are_right(
  potfuls: Potfuls,
  fits: [Fit],
  potted: [Ingredient],
  kit: Kit,
  scale: Scale,
  chosen: Text?,
) {
  require describes(potfuls, fits, potted, kit) and are_all_fits(fits, potted, kit, scale, chosen)
  claim every truth: Truth {
    if truth.bears_out_all(kit.links) {
      cooking(kit, scale, truth).are_potfuls_for(potted, chosen, potfuls)
    }
  } by {
    meal = cooking(kit, scale, truth)
    if truth.bears_out_all(kit.links) and potfuls is :counted(choice) {
      fit_is_enough(choice.used, fits[0], potted, kit, scale, truth)
      prove every at, other in choice.others { meal.is_just_enough(potted, other) } by {
        fit_is_enough(other, fits[at + 1], potted, kit, scale, truth)
      }

      if fits[0].pot.id != chosen {
        prove every it in fits {
          meal.is_no_better(it.pot.id, potted, fits[0].pot.id, fits[0].count.value())
        } by {
          fitting.first_is_best(fits[0], it, potted, kit, scale, truth)
        }
      }
    }
  }
}

pub spec fn notes_room(choice: PotChoice, best: Fit, ingredients: [Ingredient]) -> Bool {
  promise.names_counted(choice.left_out, ingredients)
    and choice.has_little_room == (10 * best.food.value() > 9 * best.room.value())
}

pub proof fn room_is_noted(
  choice: PotChoice,
  best: Fit,
  ingredients: [Ingredient],
  kit: Kit,
  scale: Scale,
  truth: Truth,
) {
  spec potted = potted_of(ingredients)

  require notes_room(choice, best, ingredients) and tells(choice.used, best)
  require is_fit(best, potted, kit, scale)
    and not potted.is_empty()
    and truth.bears_out_all(kit.links)

  claim cooking(kit, scale, truth).says_what_is_left_out(ingredients, choice)

  (meal, food, room) = (cooking(kit, scale, truth), best.food.value(), best.room.value())
  (real_food, real_room) = (meal.food(potted), meal.room(best.pot.id, best.count.value()))
  fitting.room_is_true(best.pot.id, best.count.value(), potted, kit, scale, truth)
  ratios.multiply(9, room, real_room, food, real_food)
  ratios.keep_order(9 * room, 9 * real_room, 10 * food, 10 * real_food, food, real_food)
}

proof fn fit_is_enough(
  use: PotUse,
  fit: Fit,
  potted: [Ingredient],
  kit: Kit,
  scale: Scale,
  truth: Truth,
) {
  require tells(use, fit)
    and is_fit(fit, potted, kit, scale)
    and not potted.is_empty()
    and truth.bears_out_all(kit.links)
  claim cooking(kit, scale, truth).is_just_enough(potted, use)

  fitting.room_is_true(fit.pot.id, fit.count.value(), potted, kit, scale, truth)
  fitting.room_is_true(fit.pot.id, fit.count.value() - 1, potted, kit, scale, truth)
}
