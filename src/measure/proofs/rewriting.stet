// The lemmas behind the claim in rewriting.stet. What's "counted" here is in the kit's own unit.
part of rewriting

// ## The whole card

proof fn card_is_right(
  card: Card,
  recipe: RecipeDetails,
  fits: [Fit],
  kit: Kit,
  whole: Scale,
  chosen: Text?,
) {
  spec ingredients = recipe.ingredients
  spec potted = potted_of(ingredients)

  require whole.serves.value() == recipe.serves and describes(card.potfuls, fits, potted, kit)
  require if potted.is_empty() {
    fits.is_empty()
  } else {
    are_all_fits(fits, potted, kit, whole, chosen)
  }

  require lists(card.whole_meal, ingredients, kit, whole, fits.first()?.room)
  require (card.each_potful is not none) == (fits.size > 0 and fits[0].count.value() != 1)
  require if card.each_potful is some(amounts) {
    any share: Scale {
      is_share(share, whole, fits[0]) and lists(amounts, ingredients, kit, share, fits[0].room)
    }
  }

  require if card.potfuls is :counted(choice) { notes_room(choice, fits[0], ingredients) }
  require if card.each_potful is some(amounts) {
    are_told(card.whole_meal.lines, amounts.lines, fits[0].count.value(), ingredients, kit, whole)
  } else {
    every line in card.whole_meal.lines { line.all_potfuls is none }
  }

  claim every truth: Truth {
    if truth.bears_out_all(kit.links) {
      is_card_for(card, recipe, kit, whole.riders, chosen, truth)
    }
  } by {
    potfuls_are_right(card.potfuls, fits, potted, kit, whole, chosen)
    if truth.bears_out_all(kit.links) and card.potfuls is :counted(choice) {
      (best, meal) = (fits[0], cooking(kit, whole, truth))
      room_is_noted(choice, best, ingredients, kit, whole, truth)
      brim_is_right(
        card.whole_meal,
        ingredients,
        best.room,
        best.pot.id,
        best.count.value(),
        kit,
        whole,
        truth,
      )
      if card.each_potful is some(amounts) {
        prove every share: Scale {
          if is_share(share, whole, best) and lists(amounts, ingredients, kit, share, best.room) {
            meal.is_each_potful(ingredients, amounts, choice.used)
          }
        } by {
          if is_share(share, whole, best) and lists(amounts, ingredients, kit, share, best.room) {
            brim_is_right(amounts, ingredients, best.room, best.pot.id, 1, kit, share, truth)
          }
        }
      }
    }
  }
}

spec fn is_share(share: Scale, whole: Scale, fit: Fit) -> Bool {
  share.riders == whole.riders and share.serves.value() == whole.serves.value() * fit.count.value()
}

// ## What the potfuls use up

spec fn are_rewritten(
  rewritten: [Rewritten],
  ingredients: [Ingredient],
  kit: Kit,
  scale: Scale,
) -> Bool {
  rewritten.size == ingredients.size
    and every at, it in rewritten { lines.is_rewritten(it, ingredients[at], kit, scale) }
}

// Nothing else about the line has changed.
spec fn gains_all_potfuls(it: Rewritten, plain: Rewritten, each: Rewritten, potfuls: Int) -> Bool {
  identical(it, Rewritten {
    ..plain,
    line: Line { ..plain.line, all_potfuls: it.line.all_potfuls },
  }) and lines.is_all_potfuls(it.line.all_potfuls, plain, each, potfuls)
}

spec fn are_told(
  meal: [Line],
  each: [Line],
  potfuls: Int,
  ingredients: [Ingredient],
  kit: Kit,
  whole: Scale,
) -> Bool {
  meal.size == ingredients.size and each.size == ingredients.size and every at, line in meal {
    each[at].all_potfuls is none and is_told(line, each[at], potfuls, ingredients[at], kit, whole)
  }
}

spec fn is_told(
  line: Line,
  each: Line,
  potfuls: Int,
  ingredient: Ingredient,
  kit: Kit,
  whole: Scale,
) -> Bool {
  every truth: Truth {
    if truth.bears_out_all(kit.links) {
      cooking(kit, whole, truth).tells_all_potfuls(ingredient, line, each.quantity, potfuls)
    }
  }
}

proof fn potfuls_are_told(
  meal: [Rewritten],
  plain: [Rewritten],
  each: [Rewritten],
  potfuls: Int,
  ingredients: [Ingredient],
  kit: Kit,
  whole: Scale,
  share: Scale,
) {
  require are_rewritten(plain, ingredients, kit, whole)
    and are_rewritten(each, ingredients, kit, share)
  require share.riders == whole.riders and share.serves.value() == whole.serves.value() * potfuls
  require meal.size == plain.size
    and every at, it in meal { gains_all_potfuls(it, plain[at], each[at], potfuls) }
  claim are_rewritten(meal, ingredients, kit, whole)
  claim every at, it in meal {
    is_told(it.line, each[at].line, potfuls, ingredients[at], kit, whole)
  } by {
    prove every truth: Truth {
      if truth.bears_out_all(kit.links) {
        cooking(kit, whole, truth)
          .tells_all_potfuls(ingredients[at], it.line, each[at].line.quantity, potfuls)
      }
    } by {
      if truth.bears_out_all(kit.links) {
        lines.all_potfuls_are_told(it, each[at], potfuls, ingredients[at], kit, whole, share, truth)
      }
    }
  }
}

// ## The most that a cook takes

// The volume is to its vessel's size as what's really taken is to what that vessel holds.
pub spec fn is_taken(
  volume: Nat,
  ingredient: Ingredient,
  card: Card,
  at: Int,
  kit: Kit,
  riders: Int,
  serves: Int,
) -> Bool {
  every truth: Truth {
    if truth.bears_out_all(kit.links) and ingredient.amount is not none {
      in_ratio(
        volume.value(),
        most_taken(Cooking { kit, riders, serves, truth }, ingredient, card, at),
        own_size(ingredient, kit),
        truth.holds(ingredient.vessel else ""),
      )
    }
  }
}

pub spec fn own_size(ingredient: Ingredient, kit: Kit) -> Int {
  vessel = ingredient.vessel else return 1
  if any id in kit.packed { kit.can_measure(id, vessel) } { kit.size_of(vessel) } else { 1 }
}

proof fn line_is_taken(
  it: Rewritten,
  ingredient: Ingredient,
  kit: Kit,
  scale: Scale,
  truth: Truth,
) {
  require lines.is_rewritten(it, ingredient, kit, scale) and truth.bears_out_all(kit.links)
  claim own_size(ingredient, kit) > 0
  claim if ingredient.amount is some(amount) {
    in_ratio(
      it.volume.value(),
      cooking(kit, scale, truth).need(amount, ingredient.vessel).taken_by(it.line.quantity),
      own_size(ingredient, kit),
      truth.holds(ingredient.vessel else ""),
    ) and if it.line.quantity is :measured(measured) { 1 <= measured.counts.size <= 2 }
  }

  unfold cooking(kit, scale, truth).is_right(ingredient, it.line.quantity)
  if ingredient.vessel is some(vessel)
      and kit.packed.first_where(id => kit.can_measure(id, vessel)) is some(id) {
    kit.has_true_sizes(id, vessel, truth)
  }

  if ingredient.amount is some(amount) {
    need = cooking(kit, scale, truth).need(amount, ingredient.vessel)
    (size, held) = (own_size(ingredient, kit), truth.holds(ingredient.vessel else ""))
    ratios.cancel(
      2 * amount.parts * scale.riders,
      it.volume.value(),
      need.taken_by(it.line.quantity),
      size,
      held,
    )
  }
}

proof fn whole_is_taken(
  meal: Rewritten,
  ingredient: Ingredient,
  card: Card,
  at: Int,
  kit: Kit,
  whole: Scale,
) {
  require lines.is_rewritten(meal, ingredient, kit, whole) and card.each_potful is none
  require 0 <= at < card.whole_meal.lines.size and identical(card.whole_meal.lines[at], meal.line)
  claim is_taken(meal.volume, ingredient, card, at, kit, whole.riders, whole.serves.value())

  prove every truth: Truth {
    if truth.bears_out_all(kit.links) and ingredient.amount is not none {
      in_ratio(
        meal.volume.value(),
        most_taken(cooking(kit, whole, truth), ingredient, card, at),
        own_size(ingredient, kit),
        truth.holds(ingredient.vessel else ""),
      )
    }
  } by {
    if truth.bears_out_all(kit.links) { line_is_taken(meal, ingredient, kit, whole, truth) }
  }
}

proof fn more_is_taken(
  volume: Nat,
  meal: Rewritten,
  each: Rewritten,
  ingredient: Ingredient,
  card: Card,
  at: Int,
  kit: Kit,
  whole: Scale,
  share: Scale,
) {
  require lines.is_rewritten(meal, ingredient, kit, whole)
    and lines.is_rewritten(each, ingredient, kit, share)
  require 0 <= at < card.whole_meal.lines.size and identical(card.whole_meal.lines[at], meal.line)
  require card.each_potful is some(amounts)
    and at < amounts.lines.size
    and identical(amounts.lines[at], each.line)
  require card.potfuls is :counted(choice)
    and share.serves.value() == whole.serves.value() * count_of(choice.used)
  require share.riders == whole.riders
    and volume.value() == max(meal.volume.value(), each.volume.value())
  claim is_taken(volume, ingredient, card, at, kit, whole.riders, whole.serves.value())

  prove every truth: Truth {
    if truth.bears_out_all(kit.links) and ingredient.amount is not none {
      in_ratio(
        volume.value(),
        most_taken(cooking(kit, whole, truth), ingredient, card, at),
        own_size(ingredient, kit),
        truth.holds(ingredient.vessel else ""),
      )
    }
  } by {
    if truth.bears_out_all(kit.links)
        and ingredient.amount is some(amount)
        and card.potfuls is :counted(choice) {
      need = cooking(kit, whole, truth).need(amount, ingredient.vessel)
      part = cooking(kit, share, truth).need(amount, ingredient.vessel)
      line_is_taken(meal, ingredient, kit, whole, truth)
      line_is_taken(each, ingredient, kit, share, truth)
      if each.line.quantity is :measured(measured) {
        lines.shares_add_up(need, part, measured.counts, count_of(choice.used))
      }

      (real_meal, real_each) =
        (need.taken_by(meal.line.quantity), part.taken_by(each.line.quantity))
      ratios.keep_order(
        meal.volume.value(),
        real_meal,
        each.volume.value(),
        real_each,
        own_size(ingredient, kit),
        truth.holds(ingredient.vessel else ""),
      )
    }
  }
}

// ## The lines, and the brim

spec fn lists(
  amounts: Amounts,
  ingredients: [Ingredient],
  kit: Kit,
  scale: Scale,
  room: Nat?,
) -> Bool {
  opaque
  any poured: Nat {
    add_up(amounts.lines, poured, ingredients, kit, scale)
      and is_overflow(amounts.overflow, poured, room)
  }
}

spec fn is_overflow(overflow: Text?, poured: Nat, room: Nat?) -> Bool {
  limit = room?.value() else return overflow is none
  percent = overflow else return poured.value() <= limit
  poured.value() > limit
    and (limit == 0 or promise.says(:percent, percent, poured.value() - limit, limit))
}

// The lines are right, and `poured` is what they put in any pot that can be counted.
spec fn add_up(
  lines: [Line],
  poured: Nat,
  ingredients: [Ingredient],
  kit: Kit,
  scale: Scale,
) -> Bool {
  every truth: Truth {
    meal = cooking(kit, scale, truth)
    if truth.bears_out_all(kit.links) {
      meal.are_lines_for(ingredients, lines)
        and every pot: Text { pours(meal, pot, lines, poured, ingredients) }
    }
  }
}

spec fn pours(
  meal: Cooking,
  pot: Text,
  lines: [Line],
  poured: Nat,
  ingredients: [Ingredient],
) -> Bool {
  opaque
  if can_count(meal.kit, pot, potted_of(ingredients)) {
    in_ratio(
      poured.value(),
      meal.poured_into_pot(ingredients, lines),
      meal.kit.size_of(pot),
      meal.truth.holds(pot),
    )
  }
}

proof fn line_adds_up(
  earlier: [Line],
  before: Nat,
  listed: [Line],
  poured: Nat,
  ingredients: [Ingredient],
  volume: Nat,
  kit: Kit,
  scale: Scale,
) {
  spec at = earlier.size

  require ingredients.size == at + 1 and listed.size == at + 1 and identical(listed[..at], earlier)
  require add_up(earlier, before, ingredients[..at], kit, scale)
  require every truth: Truth {
    if truth.bears_out_all(kit.links) {
      cooking(kit, scale, truth).is_line_for(ingredients[at], listed[at])
    }
  }

  require lines.is_volume_of(volume, ingredients[at], listed[at].quantity, kit, scale)
  require poured.value()
    == before.value() + if goes_in_pot(ingredients[at]) { volume.value() } else { 0 }

  claim add_up(listed, poured, ingredients, kit, scale)

  prove every truth: Truth, pot: Text {
    if truth.bears_out_all(kit.links) {
      pours(cooking(kit, scale, truth), pot, listed, poured, ingredients)
    }
  } by {
    (meal, last) = (cooking(kit, scale, truth), ingredients[at])
    if truth.bears_out_all(kit.links) and can_count(kit, pot, potted_of(ingredients)) {
      prove can_count(kit, pot, potted_of(ingredients[..at]))
      (size, held, real_before) =
        (kit.size_of(pot), truth.holds(pot), meal.poured_into_pot(ingredients[..at], earlier))
      if goes_in_pot(last) {
        prove potted_of(ingredients).has(last)
        prove last.amount is not none
          and last.vessel is some(vessel)
          and kit.can_measure(pot, vessel)
        if last.amount is some(amount) and last.vessel is some(vessel) {
          taken = meal.need(amount, vessel).taken_by(listed[at].quantity)
          volume_is_true(
            volume.value(),
            taken,
            2 * amount.parts * scale.riders,
            vessel,
            pot,
            kit,
            truth,
          )
          ratios.add(before.value(), real_before, volume.value(), taken, size, held)
        }
      }
    }
  }
}

// A volume that's true beside so much of `vessel` is true beside the pot.
proof fn volume_is_true(
  volume: Int,
  real: Int,
  factor: Int,
  vessel: Text,
  pot: Text,
  kit: Kit,
  truth: Truth,
) {
  require kit.can_measure(pot, vessel) and truth.bears_out_all(kit.links) and factor > 0

  spec wanted = factor * kit.size_of(vessel)
  spec exact = factor * truth.holds(vessel)

  require in_ratio(volume, real, wanted, exact)

  claim in_ratio(volume, real, kit.size_of(pot), truth.holds(pot))

  kit.has_true_sizes(pot, vessel, truth)
}

proof fn brim_is_right(
  amounts: Amounts,
  ingredients: [Ingredient],
  room: Nat,
  pot: Text,
  potfuls: Int,
  kit: Kit,
  scale: Scale,
  truth: Truth,
) {
  require lists(amounts, ingredients, kit, scale, room)
    and room.value() == counted_room(pot, potfuls, kit, scale)
    and room.value() > 0
  require can_count(kit, pot, potted_of(ingredients)) and truth.bears_out_all(kit.links)

  spec meal = cooking(kit, scale, truth)
  claim meal.are_lines_for(ingredients, amounts.lines)
    and meal.warns_of_brim(ingredients, amounts, pot, potfuls)

  (size, held, real) =
    (kit.size_of(pot), truth.holds(pot), meal.poured_into_pot(ingredients, amounts.lines))
  unfold lists(amounts, ingredients, kit, scale, room)
  kit.has_true_sizes(pot, pot, truth)
  prove every poured: Nat {
    if pours(meal, pot, amounts.lines, poured, ingredients)
        and is_overflow(amounts.overflow, poured, room) {
      meal.warns_of_brim(ingredients, amounts, pot, potfuls)
    }
  } by {
    if pours(meal, pot, amounts.lines, poured, ingredients)
        and is_overflow(amounts.overflow, poured, room) {
      (limit, real_limit) = (room.value(), meal.room(pot, potfuls))
      (excess, real_excess) = (poured.value() - limit, real - real_limit)
      ratios.keep_order(limit, real_limit, poured.value(), real, size, held)
      if amounts.overflow is some(percent) {
        ratios.add(poured.value(), real, -limit, -real_limit, size, held)
        ratios.rebase(excess, real_excess, limit, real_limit, size, held)
        lines.says_in_any_unit(:percent, percent, excess, real_excess, limit, real_limit)
      }
    }
  }
}

// ## The potfuls

spec fn counted_food(potted: [Ingredient], kit: Kit, scale: Scale) -> Int {
  potted.sum(it => if it.amount is some(amount) {
    2 * amount.parts * scale.riders * kit.size_of(it.vessel else "")
  } else {
    0
  })
}

spec fn counted_room(pot: Str, potfuls: Int, kit: Kit, scale: Scale) -> Int {
  potfuls * 2 * kit.size_of(pot) * scale.serves.value() * parts_in_one
}

spec fn is_fit(fit: Fit, potted: [Ingredient], kit: Kit, scale: Scale) -> Bool {
  opaque
  (pot, count) = (fit.pot.id, fit.count.value())
  can_count(kit, pot, potted)
    and fit.food.value() == counted_food(potted, kit, scale)
    and fit.room.value() == counted_room(pot, count, kit, scale)
    and counted_room(pot, count - 1, kit, scale)
      < counted_food(potted, kit, scale)
      <= fit.room.value()
}

spec fn is_no_worse(a: Fit, b: Fit) -> Bool {
  a.count.value() < b.count.value()
    or (a.count.value() == b.count.value() and a.room.value() <= b.room.value())
}

spec fn may_come_before(a: Fit, b: Fit, chosen: Text?) -> Bool {
  a.pot.id == chosen or (b.pot.id != chosen and is_no_worse(a, b))
}

spec fn are_all_fits(
  fits: [Fit],
  potted: [Ingredient],
  kit: Kit,
  scale: Scale,
  chosen: Text?,
) -> Bool {
  (every it in fits {
    is_fit(it, potted, kit, scale) and may_come_before(fits[0], it, chosen)
  })
    and every pot: Text {
      if can_count(kit, pot, potted) {
        any it in fits { it.pot.id == pot }
      }
    }
}

spec fn tells(use: PotUse, fit: Fit) -> Bool {
  use.pot.id == fit.pot.id and count_of(use) == fit.count.value()
}

spec fn describes(potfuls: Potfuls, fits: [Fit], potted: [Ingredient], kit: Kit) -> Bool {
  match potfuls {
    :nothing_in_pot => potted.is_empty()
    :no_pot | :unknown(_) | :apart(_, _) =>
      not potted.is_empty() and fits.is_empty() and promise.is_true_reason(potfuls, potted, kit)
    :counted(choice) => not potted.is_empty()
      and fits.size == choice.others.size + 1
      and tells(choice.used, fits[0])
      and every at, other in choice.others { tells(other, fits[at + 1]) }
  }
}

proof fn potfuls_are_right(
  potfuls: Potfuls,
  fits: [Fit],
  potted: [Ingredient],
  kit: Kit,
  scale: Scale,
  chosen: Text?,
) {
  require describes(potfuls, fits, potted, kit)
    and (potted.is_empty() or are_all_fits(fits, potted, kit, scale, chosen))
  claim every truth: Truth {
    if truth.bears_out_all(kit.links) {
      cooking(kit, scale, truth).are_potfuls_for(potted, chosen, potfuls)
    }
  } by {
    meal = cooking(kit, scale, truth)
    if truth.bears_out_all(kit.links) and potfuls is :counted(choice) {
      fit_is_enough(choice.used, fits[0], potted, kit, scale, truth)
      prove every at, other in choice.others { meal.is_just_enough(potted, other) } by {
        fit_is_enough(other, fits[at + 1], potted, kit, scale, truth)
      }

      if fits[0].pot.id != chosen {
        prove every it in fits {
          meal.is_no_better(it.pot.id, potted, fits[0].pot.id, fits[0].count.value())
        } by {
          first_is_best(fits[0], it, potted, kit, scale, truth)
        }
      }
    }
  }
}

spec fn notes_room(choice: PotChoice, best: Fit, ingredients: [Ingredient]) -> Bool {
  promise.names_counted(choice.left_out, ingredients)
    and choice.has_little_room == (10 * best.food.value() > 9 * best.room.value())
}

proof fn room_is_noted(
  choice: PotChoice,
  best: Fit,
  ingredients: [Ingredient],
  kit: Kit,
  scale: Scale,
  truth: Truth,
) {
  spec potted = potted_of(ingredients)

  require notes_room(choice, best, ingredients) and tells(choice.used, best)
  require is_fit(best, potted, kit, scale)
    and not potted.is_empty()
    and truth.bears_out_all(kit.links)

  claim cooking(kit, scale, truth).says_what_is_left_out(ingredients, choice)

  (meal, food, room) = (cooking(kit, scale, truth), best.food.value(), best.room.value())
  (real_food, real_room) = (meal.food(potted), meal.room(best.pot.id, best.count.value()))
  room_is_true(best.pot.id, best.count.value(), potted, kit, scale, truth)
  ratios.multiply(9, room, real_room, food, real_food)
  ratios.keep_order(9 * room, 9 * real_room, 10 * food, 10 * real_food, food, real_food)
}

proof fn fit_is_enough(
  use: PotUse,
  fit: Fit,
  potted: [Ingredient],
  kit: Kit,
  scale: Scale,
  truth: Truth,
) {
  require tells(use, fit)
    and is_fit(fit, potted, kit, scale)
    and not potted.is_empty()
    and truth.bears_out_all(kit.links)
  claim cooking(kit, scale, truth).is_just_enough(potted, use)

  room_is_true(fit.pot.id, fit.count.value(), potted, kit, scale, truth)
  room_is_true(fit.pot.id, fit.count.value() - 1, potted, kit, scale, truth)
}

proof fn first_is_best(
  best: Fit,
  other: Fit,
  potted: [Ingredient],
  kit: Kit,
  scale: Scale,
  truth: Truth,
) {
  require is_fit(best, potted, kit, scale)
    and is_fit(other, potted, kit, scale)
    and is_no_worse(best, other)
  require not potted.is_empty() and truth.bears_out_all(kit.links)
  claim cooking(kit, scale, truth)
    .is_no_better(other.pot.id, potted, best.pot.id, best.count.value())

  unfold is_fit(other, potted, kit, scale)
  (meal, pot, count) = (cooking(kit, scale, truth), other.pot.id, best.count.value())
  room_is_true(pot, other.count.value() - 1, potted, kit, scale, truth)
  room_grows(meal, pot, count - 1, other.count.value() - 1)
  if count == other.count.value() {
    room_is_true(pot, count, potted, kit, scale, truth)
    room_is_true(best.pot.id, count, potted, kit, scale, truth)
    ratios.keep_order(
      other.room.value(),
      meal.room(pot, count),
      best.room.value(),
      meal.room(best.pot.id, count),
      counted_food(potted, kit, scale),
      meal.food(potted),
    )
    smaller_room(meal, best.pot.id, pot, count)
  }
}

proof fn room_grows(meal: Cooking, pot: Text, few: Int, many: Int) {
  require meal.serves > 0 and few <= many
  claim meal.room(pot, few) <= meal.room(pot, many)
}

proof fn smaller_room(meal: Cooking, a: Text, b: Text, count: Int) {
  require meal.serves > 0 and count >= 0 and 0 < meal.room(a, count) <= meal.room(b, count)
  claim meal.truth.holds(a) <= meal.truth.holds(b)
}

// So many potfuls are to the food, in the kit's unit, as they really are.
proof fn room_is_true(
  pot: Text,
  potfuls: Int,
  potted: [Ingredient],
  kit: Kit,
  scale: Scale,
  truth: Truth,
) {
  require can_count(kit, pot, potted) and not potted.is_empty() and truth.bears_out_all(kit.links)

  spec room = counted_room(pot, potfuls, kit, scale)
  spec real_room = cooking(kit, scale, truth).room(pot, potfuls)
  spec food = counted_food(potted, kit, scale)
  spec real_food = cooking(kit, scale, truth).food(potted)
  claim food > 0 and real_food > 0 and in_ratio(room, real_room, food, real_food)
  claim (room < food) == (real_room < real_food)

  (size, held) = (kit.size_of(pot), truth.holds(pot))
  food_is_true(pot, potted, kit, scale, truth)
  prove in_ratio(room, real_room, size, held)
}

proof fn food_is_true(pot: Text, potted: [Ingredient], kit: Kit, scale: Scale, truth: Truth) {
  require can_count(kit, pot, potted) and truth.bears_out_all(kit.links)

  spec food = counted_food(potted, kit, scale)
  spec real_food = cooking(kit, scale, truth).food(potted)
  claim in_ratio(food, real_food, kit.size_of(pot), truth.holds(pot))
  claim food >= potted.size and real_food >= potted.size

  if potted.last() is some(last) and last.amount is some(amount) and last.vessel is some(vessel) {
    (rest, size, held) = (potted[..potted.size - 1], kit.size_of(pot), truth.holds(pot))
    factor = 2 * amount.parts * scale.riders
    food_is_true(pot, rest, kit, scale, truth)
    kit.has_true_sizes(pot, vessel, truth)
    ratios.add(
      counted_food(rest, kit, scale),
      cooking(kit, scale, truth).food(rest),
      factor * kit.size_of(vessel),
      factor * truth.holds(vessel),
      size,
      held,
    )
  }
}
