// The lemmas behind the claims in rewriting.stet.
part of rewriting

// ## The whole card

// The card has the batches' own lines, and their number of potfuls.
pub spec fn shows(card: Card, batches: Batches) -> Bool {
  has_lines_of(card.whole_meal, batches.whole_meal)
    and if batches.potful is some(potful) {
      card.each_potful is some(amounts)
        and has_lines_of(amounts, potful)
        and card.potfuls is :counted(choice)
        and count_of(choice.used) == batches.fits.first()?.count.value()
    } else {
      card.each_potful is none
    }
}

spec fn has_lines_of(amounts: Amounts, batch: Batch) -> Bool {
  amounts.lines.size == batch.lines.size
    and every at, line in amounts.lines { identical(line, batch.lines[at].line) }
}

proof fn card_is_right(
  card: Card,
  batches: Batches,
  recipe: RecipeDetails,
  kit: Kit,
  riders: Int,
  chosen: Text?,
) {
  spec (ingredients, fits, scale) = (recipe.ingredients, batches.fits, batches.whole_meal.scale)
  spec potted = potted_of(ingredients)

  require batches.are_for(recipe, kit, riders, chosen) and shows(card, batches)
  require describes(card.potfuls, fits, potted, kit)
  require if card.potfuls is :counted(choice) { notes_room(choice, fits[0], ingredients) }
  require lists(card.whole_meal, ingredients, kit, scale, fits.first()?.room)
  require if card.each_potful is some(amounts) and batches.potful is some(potful) {
    lists(amounts, ingredients, kit, potful.scale, fits[0].room)
  }

  claim every truth: Truth {
    if truth.bears_out_all(kit.links) { is_card_for(card, recipe, kit, riders, chosen, truth) }
  } by {
    potfuls_are_right(card.potfuls, fits, potted, kit, scale, chosen)
    if truth.bears_out_all(kit.links) and card.potfuls is :counted(choice) {
      (pot, count, room) = (fits[0].pot.id, fits[0].count.value(), fits[0].room)
      room_is_noted(choice, fits[0], ingredients, kit, scale, truth)
      brim_is_right(card.whole_meal, ingredients, room, pot, count, kit, scale, truth)
      if card.each_potful is some(amounts) and batches.potful is some(potful) {
        brim_is_right(amounts, ingredients, room, pot, 1, kit, potful.scale, truth)
      }
    }
  }
}

// ## The lines, and the brim

spec fn lists(
  amounts: Amounts,
  ingredients: [Ingredient],
  kit: Kit,
  scale: Scale,
  room: Nat?,
) -> Bool {
  opaque
  any poured: Nat {
    add_up(amounts.lines, poured, ingredients, kit, scale)
      and is_overflow(amounts.overflow, poured, room)
  }
}

spec fn is_overflow(overflow: Text?, poured: Nat, room: Nat?) -> Bool {
  limit = room?.value() else return overflow is none
  percent = overflow else return poured.value() <= limit
  poured.value() > limit
    and (limit == 0 or promise.says(:percent, percent, poured.value() - limit, limit))
}

// The lines are right, and `poured` is what they put in any pot that can be counted.
spec fn add_up(
  lines: [Line],
  poured: Nat,
  ingredients: [Ingredient],
  kit: Kit,
  scale: Scale,
) -> Bool {
  every truth: Truth {
    meal = cooking(kit, scale, truth)
    if truth.bears_out_all(kit.links) {
      meal.are_lines_for(ingredients, lines)
        and every pot: Text { pours(meal, pot, lines, poured, ingredients) }
    }
  }
}

spec fn pours(
  meal: Cooking,
  pot: Text,
  lines: [Line],
  poured: Nat,
  ingredients: [Ingredient],
) -> Bool {
  opaque
  if can_count(meal.kit, pot, potted_of(ingredients)) {
    in_ratio(
      poured.value(),
      meal.poured_into_pot(ingredients, lines),
      meal.kit.size_of(pot),
      meal.truth.holds(pot),
    )
  }
}

proof fn line_adds_up(
  earlier: [Line],
  before: Nat,
  listed: [Line],
  poured: Nat,
  ingredients: [Ingredient],
  volume: Nat,
  kit: Kit,
  scale: Scale,
) {
  spec at = earlier.size

  require ingredients.size == at + 1 and listed.size == at + 1 and identical(listed[..at], earlier)
  require add_up(earlier, before, ingredients[..at], kit, scale)
  require every truth: Truth {
    if truth.bears_out_all(kit.links) {
      cooking(kit, scale, truth).is_line_for(ingredients[at], listed[at])
    }
  }

  require lines.is_volume_of(volume, ingredients[at], listed[at].quantity, kit, scale)
  require poured.value()
    == before.value() + if goes_in_pot(ingredients[at]) { volume.value() } else { 0 }

  claim add_up(listed, poured, ingredients, kit, scale)

  prove every truth: Truth, pot: Text {
    if truth.bears_out_all(kit.links) {
      pours(cooking(kit, scale, truth), pot, listed, poured, ingredients)
    }
  } by {
    (meal, last) = (cooking(kit, scale, truth), ingredients[at])
    if truth.bears_out_all(kit.links) and can_count(kit, pot, potted_of(ingredients)) {
      prove can_count(kit, pot, potted_of(ingredients[..at]))
      (size, held, real_before) =
        (kit.size_of(pot), truth.holds(pot), meal.poured_into_pot(ingredients[..at], earlier))
      if goes_in_pot(last) {
        prove potted_of(ingredients).has(last)
        prove last.amount is not none
          and last.vessel is some(vessel)
          and kit.can_measure(pot, vessel)
        if last.amount is some(amount) and last.vessel is some(vessel) {
          taken = meal.need(amount, vessel).taken_by(listed[at].quantity)
          volume_is_true(
            volume.value(),
            taken,
            2 * amount.parts * scale.riders,
            vessel,
            pot,
            kit,
            truth,
          )
          ratios.add(before.value(), real_before, volume.value(), taken, size, held)
        }
      }
    }
  }
}

// A volume that's true beside so much of `vessel` is true beside the pot.
proof fn volume_is_true(
  volume: Int,
  real: Int,
  factor: Int,
  vessel: Text,
  pot: Text,
  kit: Kit,
  truth: Truth,
) {
  require kit.can_measure(pot, vessel) and truth.bears_out_all(kit.links) and factor > 0

  spec wanted = factor * kit.size_of(vessel)
  spec exact = factor * truth.holds(vessel)

  require in_ratio(volume, real, wanted, exact)

  claim in_ratio(volume, real, kit.size_of(pot), truth.holds(pot))

  kit.has_true_sizes(pot, vessel, truth)
}

proof fn brim_is_right(
  amounts: Amounts,
  ingredients: [Ingredient],
  room: Nat,
  pot: Text,
  potfuls: Int,
  kit: Kit,
  scale: Scale,
  truth: Truth,
) {
  require lists(amounts, ingredients, kit, scale, room)
    and room.value() == counted_room(pot, potfuls, kit, scale)
    and room.value() > 0
  require can_count(kit, pot, potted_of(ingredients)) and truth.bears_out_all(kit.links)

  spec meal = cooking(kit, scale, truth)
  claim meal.are_lines_for(ingredients, amounts.lines)
    and meal.warns_of_brim(ingredients, amounts, pot, potfuls)

  (size, held, real) =
    (kit.size_of(pot), truth.holds(pot), meal.poured_into_pot(ingredients, amounts.lines))
  unfold lists(amounts, ingredients, kit, scale, room)
  kit.has_true_sizes(pot, pot, truth)
  prove every poured: Nat {
    if pours(meal, pot, amounts.lines, poured, ingredients)
        and is_overflow(amounts.overflow, poured, room) {
      meal.warns_of_brim(ingredients, amounts, pot, potfuls)
    }
  } by {
    if pours(meal, pot, amounts.lines, poured, ingredients)
        and is_overflow(amounts.overflow, poured, room) {
      (limit, real_limit) = (room.value(), meal.room(pot, potfuls))
      (excess, real_excess) = (poured.value() - limit, real - real_limit)
      ratios.keep_order(limit, real_limit, poured.value(), real, size, held)
      if amounts.overflow is some(percent) {
        ratios.add(poured.value(), real, -limit, -real_limit, size, held)
        ratios.rebase(excess, real_excess, limit, real_limit, size, held)
        lines.says_in_any_unit(:percent, percent, excess, real_excess, limit, real_limit)
      }
    }
  }
}
