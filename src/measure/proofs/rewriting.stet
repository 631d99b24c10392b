// The lemmas behind the claim in rewriting.stet.
part of rewriting

// ## The whole card

proof fn card_is_right(
  card: Card,
  recipe: RecipeDetails,
  fits: [Fit],
  kit: Kit,
  whole: Scale,
  chosen: Text?,
) {
  spec ingredients = recipe.ingredients
  spec potted = potted_of(ingredients)

  require whole.serves.value() == recipe.serves and describes(card.potfuls, fits, potted, kit)
  require are_all_fits(fits, potted, kit, whole, chosen)
  require lists(card.whole_meal, ingredients, kit, whole, fits.first()?.room)
  require (card.each_potful is not none) == (fits.size > 0 and fits[0].count.value() != 1)
  require if card.each_potful is some(amounts) {
    any share: Scale {
      is_share(share, whole, fits[0]) and lists(amounts, ingredients, kit, share, fits[0].room)
    }
  }

  require if card.potfuls is :counted(choice) { notes_room(choice, fits[0], ingredients) }
  require if card.each_potful is some(amounts) {
    are_told(card.whole_meal.lines, amounts.lines, fits[0].count.value(), ingredients, kit, whole)
  } else {
    every line in card.whole_meal.lines { line.all_potfuls is none }
  }

  claim every truth: Truth {
    if truth.bears_out_all(kit.links) {
      is_card_for(card, recipe, kit, whole.riders, chosen, truth)
    }
  } by {
    potfuls_are_right(card.potfuls, fits, potted, kit, whole, chosen)
    if truth.bears_out_all(kit.links) and card.potfuls is :counted(choice) {
      (best, meal) = (fits[0], cooking(kit, whole, truth))
      room_is_noted(choice, best, ingredients, kit, whole, truth)
      brim_is_right(
        card.whole_meal,
        ingredients,
        best.room,
        best.pot.id,
        best.count.value(),
        kit,
        whole,
        truth,
      )
      if card.each_potful is some(amounts) {
        prove every share: Scale {
          if is_share(share, whole, best) and lists(amounts, ingredients, kit, share, best.room) {
            meal.is_each_potful(ingredients, amounts, choice.used)
          }
        } by {
          if is_share(share, whole, best) and lists(amounts, ingredients, kit, share, best.room) {
            brim_is_right(amounts, ingredients, best.room, best.pot.id, 1, kit, share, truth)
          }
        }
      }
    }
  }
}

spec fn is_share(share: Scale, whole: Scale, fit: Fit) -> Bool {
  share.riders == whole.riders and share.serves.value() == whole.serves.value() * fit.count.value()
}

// ## What the potfuls use up

spec fn are_rewritten(
  rewritten: [Rewritten],
  ingredients: [Ingredient],
  kit: Kit,
  scale: Scale,
) -> Bool {
  rewritten.size == ingredients.size
    and every at, it in rewritten { lines.is_rewritten(it, ingredients[at], kit, scale) }
}

// Nothing else about the line has changed.
spec fn gains_all_potfuls(it: Rewritten, plain: Rewritten, each: Rewritten, potfuls: Int) -> Bool {
  identical(it, Rewritten {
    ..plain,
    line: Line { ..plain.line, all_potfuls: it.line.all_potfuls },
  }) and lines.is_all_potfuls(it.line.all_potfuls, plain, each, potfuls)
}

spec fn are_told(
  meal: [Line],
  each: [Line],
  potfuls: Int,
  ingredients: [Ingredient],
  kit: Kit,
  whole: Scale,
) -> Bool {
  meal.size == ingredients.size and each.size == ingredients.size and every at, line in meal {
    each[at].all_potfuls is none and is_told(line, each[at], potfuls, ingredients[at], kit, whole)
  }
}

spec fn is_told(
  line: Line,
  each: Line,
  potfuls: Int,
  ingredient: Ingredient,
  kit: Kit,
  whole: Scale,
) -> Bool {
  every truth: Truth {
    if truth.bears_out_all(kit.links) {
      cooking(kit, whole, truth).tells_all_potfuls(ingredient, line, each.quantity, potfuls)
    }
  }
}

proof fn potfuls_are_told(
  meal: [Rewritten],
  plain: [Rewritten],
  each: [Rewritten],
  potfuls: Int,
  ingredients: [Ingredient],
  kit: Kit,
  whole: Scale,
  share: Scale,
) {
  require are_rewritten(plain, ingredients, kit, whole)
    and are_rewritten(each, ingredients, kit, share)
  require share.riders == whole.riders and share.serves.value() == whole.serves.value() * potfuls
  require meal.size == plain.size
    and every at, it in meal { gains_all_potfuls(it, plain[at], each[at], potfuls) }
  claim are_rewritten(meal, ingredients, kit, whole)
  claim every at, it in meal {
    is_told(it.line, each[at].line, potfuls, ingredients[at], kit, whole)
  } by {
    prove every truth: Truth {
      if truth.bears_out_all(kit.links) {
        cooking(kit, whole, truth)
          .tells_all_potfuls(ingredients[at], it.line, each[at].line.quantity, potfuls)
      }
    } by {
      if truth.bears_out_all(kit.links) {
        lines.all_potfuls_are_told(it, each[at], potfuls, ingredients[at], kit, whole, share, truth)
      }
    }
  }
}

// ## The most that a cook takes

// The volume is to its vessel's size as what's really taken is to what that vessel holds.
pub spec fn is_taken(
  volume: Nat,
  ingredient: Ingredient,
  card: Card,
  at: Int,
  kit: Kit,
  riders: Int,
  serves: Int,
) -> Bool {
  every truth: Truth {
    if truth.bears_out_all(kit.links) and ingredient.amount is not none {
      in_ratio(
        volume.value(),
        most_taken(Cooking { kit, riders, serves, truth }, ingredient, card, at),
        own_size(ingredient, kit),
        truth.holds(ingredient.vessel else ""),
      )
    }
  }
}

pub spec fn own_size(ingredient: Ingredient, kit: Kit) -> Int {
  vessel = ingredient.vessel else return 1
  if any id in kit.packed { kit.can_measure(id, vessel) } { kit.size_of(vessel) } else { 1 }
}

proof fn line_is_taken(
  it: Rewritten,
  ingredient: Ingredient,
  kit: Kit,
  scale: Scale,
  truth: Truth,
) {
  require lines.is_rewritten(it, ingredient, kit, scale) and truth.bears_out_all(kit.links)
  claim own_size(ingredient, kit) > 0
  claim if ingredient.amount is some(amount) {
    in_ratio(
      it.volume.value(),
      cooking(kit, scale, truth).need(amount, ingredient.vessel).taken_by(it.line.quantity),
      own_size(ingredient, kit),
      truth.holds(ingredient.vessel else ""),
    ) and if it.line.quantity is :measured(measured) { 1 <= measured.counts.size <= 2 }
  }

  unfold cooking(kit, scale, truth).is_right(ingredient, it.line.quantity)
  if ingredient.vessel is some(vessel)
      and kit.packed.first_where(id => kit.can_measure(id, vessel)) is some(id) {
    kit.has_true_sizes(id, vessel, truth)
  }

  if ingredient.amount is some(amount) {
    need = cooking(kit, scale, truth).need(amount, ingredient.vessel)
    (size, held) = (own_size(ingredient, kit), truth.holds(ingredient.vessel else ""))
    ratios.cancel(
      2 * amount.parts * scale.riders,
      it.volume.value(),
      need.taken_by(it.line.quantity),
      size,
      held,
    )
  }
}

proof fn whole_is_taken(
  meal: Rewritten,
  ingredient: Ingredient,
  card: Card,
  at: Int,
  kit: Kit,
  whole: Scale,
) {
  require lines.is_rewritten(meal, ingredient, kit, whole) and card.each_potful is none
  require 0 <= at < card.whole_meal.lines.size and identical(card.whole_meal.lines[at], meal.line)
  claim is_taken(meal.volume, ingredient, card, at, kit, whole.riders, whole.serves.value())

  prove every truth: Truth {
    if truth.bears_out_all(kit.links) and ingredient.amount is not none {
      in_ratio(
        meal.volume.value(),
        most_taken(cooking(kit, whole, truth), ingredient, card, at),
        own_size(ingredient, kit),
        truth.holds(ingredient.vessel else ""),
      )
    }
  } by {
    if truth.bears_out_all(kit.links) { line_is_taken(meal, ingredient, kit, whole, truth) }
  }
}

proof fn more_is_taken(
  volume: Nat,
  meal: Rewritten,
  each: Rewritten,
  ingredient: Ingredient,
  card: Card,
  at: Int,
  kit: Kit,
  whole: Scale,
  share: Scale,
) {
  require lines.is_rewritten(meal, ingredient, kit, whole)
    and lines.is_rewritten(each, ingredient, kit, share)
  require 0 <= at < card.whole_meal.lines.size and identical(card.whole_meal.lines[at], meal.line)
  require card.each_potful is some(amounts)
    and at < amounts.lines.size
    and identical(amounts.lines[at], each.line)
  require card.potfuls is :counted(choice)
    and share.serves.value() == whole.serves.value() * count_of(choice.used)
  require share.riders == whole.riders
    and volume.value() == max(meal.volume.value(), each.volume.value())
  claim is_taken(volume, ingredient, card, at, kit, whole.riders, whole.serves.value())

  prove every truth: Truth {
    if truth.bears_out_all(kit.links) and ingredient.amount is not none {
      in_ratio(
        volume.value(),
        most_taken(cooking(kit, whole, truth), ingredient, card, at),
        own_size(ingredient, kit),
        truth.holds(ingredient.vessel else ""),
      )
    }
  } by {
    if truth.bears_out_all(kit.links)
        and ingredient.amount is some(amount)
        and card.potfuls is :counted(choice) {
      need = cooking(kit, whole, truth).need(amount, ingredient.vessel)
      part = cooking(kit, share, truth).need(amount, ingredient.vessel)
      line_is_taken(meal, ingredient, kit, whole, truth)
      line_is_taken(each, ingredient, kit, share, truth)
      if each.line.quantity is :measured(measured) {
        lines.shares_add_up(need, part, measured.counts, count_of(choice.used))
      }

      (real_meal, real_each) =
        (need.taken_by(meal.line.quantity), part.taken_by(each.line.quantity))
      ratios.keep_order(
        meal.volume.value(),
        real_meal,
        each.volume.value(),
        real_each,
        own_size(ingredient, kit),
        truth.holds(ingredient.vessel else ""),
      )
    }
  }
}

// ## The lines, and the brim

spec fn lists(
  amounts: Amounts,
  ingredients: [Ingredient],
  kit: Kit,
  scale: Scale,
  room: Nat?,
) -> Bool {
  opaque
  any poured: Nat {
    add_up(amounts.lines, poured, ingredients, kit, scale)
      and is_overflow(amounts.overflow, poured, room)
  }
}

spec fn is_overflow(overflow: Text?, poured: Nat, room: Nat?) -> Bool {
  limit = room?.value() else return overflow is none
  percent = overflow else return poured.value() <= limit
  poured.value() > limit
    and (limit == 0 or promise.says(:percent, percent, poured.value() - limit, limit))
}

// The lines are right, and `poured` is what they put in any pot that can be counted.
spec fn add_up(
  lines: [Line],
  poured: Nat,
  ingredients: [Ingredient],
  kit: Kit,
  scale: Scale,
) -> Bool {
  every truth: Truth {
    meal = cooking(kit, scale, truth)
    if truth.bears_out_all(kit.links) {
      meal.are_lines_for(ingredients, lines)
        and every pot: Text { pours(meal, pot, lines, poured, ingredients) }
    }
  }
}

spec fn pours(
  meal: Cooking,
  pot: Text,
  lines: [Line],
  poured: Nat,
  ingredients: [Ingredient],
) -> Bool {
  opaque
  if can_count(meal.kit, pot, potted_of(ingredients)) {
    in_ratio(
      poured.value(),
      meal.poured_into_pot(ingredients, lines),
      meal.kit.size_of(pot),
      meal.truth.holds(pot),
    )
  }
}

proof fn line_adds_up(
  earlier: [Line],
  before: Nat,
  listed: [Line],
  poured: Nat,
  ingredients: [Ingredient],
  volume: Nat,
  kit: Kit,
  scale: Scale,
) {
  spec at = earlier.size

  require ingredients.size == at + 1 and listed.size == at + 1 and identical(listed[..at], earlier)
  require add_up(earlier, before, ingredients[..at], kit, scale)
  require every truth: Truth {
    if truth.bears_out_all(kit.links) {
      cooking(kit, scale, truth).is_line_for(ingredients[at], listed[at])
    }
  }

  require lines.is_volume_of(volume, ingredients[at], listed[at].quantity, kit, scale)
  require poured.value()
    == before.value() + if goes_in_pot(ingredients[at]) { volume.value() } else { 0 }

  claim add_up(listed, poured, ingredients, kit, scale)

  prove every truth: Truth, pot: Text {
    if truth.bears_out_all(kit.links) {
      pours(cooking(kit, scale, truth), pot, listed, poured, ingredients)
    }
  } by {
    (meal, last) = (cooking(kit, scale, truth), ingredients[at])
    if truth.bears_out_all(kit.links) and can_count(kit, pot, potted_of(ingredients)) {
      prove can_count(kit, pot, potted_of(ingredients[..at]))
      (size, held, real_before) =
        (kit.size_of(pot), truth.holds(pot), meal.poured_into_pot(ingredients[..at], earlier))
      if goes_in_pot(last) {
        prove potted_of(ingredients).has(last)
        prove last.amount is not none
          and last.vessel is some(vessel)
          and kit.can_measure(pot, vessel)
        if last.amount is some(amount) and last.vessel is some(vessel) {
          taken = meal.need(amount, vessel).taken_by(listed[at].quantity)
          volume_is_true(
            volume.value(),
            taken,
            2 * amount.parts * scale.riders,
            vessel,
            pot,
            kit,
            truth,
          )
          ratios.add(before.value(), real_before, volume.value(), taken, size, held)
        }
      }
    }
  }
}

// A volume that's true beside so much of `vessel` is true beside the pot.
proof fn volume_is_true(
  volume: Int,
  real: Int,
  factor: Int,
  vessel: Text,
  pot: Text,
  kit: Kit,
  truth: Truth,
) {
  require kit.can_measure(pot, vessel) and truth.bears_out_all(kit.links) and factor > 0

  spec wanted = factor * kit.size_of(vessel)
  spec exact = factor * truth.holds(vessel)

  require in_ratio(volume, real, wanted, exact)

  claim in_ratio(volume, real, kit.size_of(pot), truth.holds(pot))

  kit.has_true_sizes(pot, vessel, truth)
}

proof fn brim_is_right(
  amounts: Amounts,
  ingredients: [Ingredient],
  room: Nat,
  pot: Text,
  potfuls: Int,
  kit: Kit,
  scale: Scale,
  truth: Truth,
) {
  require lists(amounts, ingredients, kit, scale, room)
    and room.value() == counted_room(pot, potfuls, kit, scale)
    and room.value() > 0
  require can_count(kit, pot, potted_of(ingredients)) and truth.bears_out_all(kit.links)

  spec meal = cooking(kit, scale, truth)
  claim meal.are_lines_for(ingredients, amounts.lines)
    and meal.warns_of_brim(ingredients, amounts, pot, potfuls)

  (size, held, real) =
    (kit.size_of(pot), truth.holds(pot), meal.poured_into_pot(ingredients, amounts.lines))
  unfold lists(amounts, ingredients, kit, scale, room)
  kit.has_true_sizes(pot, pot, truth)
  prove every poured: Nat {
    if pours(meal, pot, amounts.lines, poured, ingredients)
        and is_overflow(amounts.overflow, poured, room) {
      meal.warns_of_brim(ingredients, amounts, pot, potfuls)
    }
  } by {
    if pours(meal, pot, amounts.lines, poured, ingredients)
        and is_overflow(amounts.overflow, poured, room) {
      (limit, real_limit) = (room.value(), meal.room(pot, potfuls))
      (excess, real_excess) = (poured.value() - limit, real - real_limit)
      ratios.keep_order(limit, real_limit, poured.value(), real, size, held)
      if amounts.overflow is some(percent) {
        ratios.add(poured.value(), real, -limit, -real_limit, size, held)
        ratios.rebase(excess, real_excess, limit, real_limit, size, held)
        lines.says_in_any_unit(:percent, percent, excess, real_excess, limit, real_limit)
      }
    }
  }
}
