// The lemmas behind the claims in fitting.stet. What's "counted" here is in the kit's own unit.
part of fitting

pub spec fn counted_food(potted: [Ingredient], kit: Kit, scale: Scale) -> Int {
  potted.sum(it => if it.amount is some(amount) {
    2 * amount.parts * scale.riders * kit.size_of(it.vessel else "")
  } else {
    0
  })
}

pub spec fn counted_room(pot: Str, potfuls: Int, kit: Kit, scale: Scale) -> Int {
  potfuls * 2 * kit.size_of(pot) * scale.serves.value() * parts_in_one
}

pub spec fn is_fit(fit: Fit, potted: [Ingredient], kit: Kit, scale: Scale) -> Bool {
  opaque
  (pot, count) = (fit.pot.id, fit.count.value())
  can_count(kit, pot, potted)
    and fit.food.value() == counted_food(potted, kit, scale)
    and fit.room.value() == counted_room(pot, count, kit, scale)
    and counted_room(pot, count - 1, kit, scale)
      < counted_food(potted, kit, scale)
      <= fit.room.value()
}

pub spec fn is_no_worse(a: Fit, b: Fit) -> Bool {
  a.count.value() < b.count.value()
    or (a.count.value() == b.count.value() and a.room.value() <= b.room.value())
}

spec fn may_come_before(a: Fit, b: Fit, chosen: Text?) -> Bool {
  a.pot.id == chosen or (b.pot.id != chosen and is_no_worse(a, b))
}

pub spec fn are_all_fits(
  fits: [Fit],
  potted: [Ingredient],
  kit: Kit,
  scale: Scale,
  chosen: Text?,
) -> Bool {
  if potted.is_empty() { return fits.is_empty() }
  (every it in fits {
    is_fit(it, potted, kit, scale) and may_come_before(fits[0], it, chosen)
  })
    and every pot: Text {
      if can_count(kit, pot, potted) {
        any it in fits { it.pot.id == pot }
      }
    }
}

pub proof fn first_is_best(
  best: Fit,
  other: Fit,
  potted: [Ingredient],
  kit: Kit,
  scale: Scale,
  truth: Truth,
) {
  require is_fit(best, potted, kit, scale)
    and is_fit(other, potted, kit, scale)
    and is_no_worse(best, other)
  require not potted.is_empty() and truth.bears_out_all(kit.links)
  claim cooking(kit, scale, truth)
    .is_no_better(other.pot.id, potted, best.pot.id, best.count.value())

  unfold is_fit(other, potted, kit, scale)
  (meal, pot, count) = (cooking(kit, scale, truth), other.pot.id, best.count.value())
  room_is_true(pot, other.count.value() - 1, potted, kit, scale, truth)
  room_grows(meal, pot, count - 1, other.count.value() - 1)
  if count == other.count.value() {
    room_is_true(pot, count, potted, kit, scale, truth)
    room_is_true(best.pot.id, count, potted, kit, scale, truth)
    ratios.keep_order(
      other.room.value(),
      meal.room(pot, count),
      best.room.value(),
      meal.room(best.pot.id, count),
      counted_food(potted, kit, scale),
      meal.food(potted),
    )
    smaller_room(meal, best.pot.id, pot, count)
  }
}

proof fn room_grows(meal: Cooking, pot: Text, few: Int, many: Int) {
  require meal.serves > 0 and few <= many
  claim meal.room(pot, few) <= meal.room(pot, many)
}

proof fn smaller_room(meal: Cooking, a: Text, b: Text, count: Int) {
  require meal.serves > 0 and count >= 0 and 0 < meal.room(a, count) <= meal.room(b, count)
  claim meal.truth.holds(a) <= meal.truth.holds(b)
}

// So many potfuls are to the food, in the kit's unit, as they really are.
pub proof fn room_is_true(
  pot: Text,
  potfuls: Int,
  potted: [Ingredient],
  kit: Kit,
  scale: Scale,
  truth: Truth,
) {
  require can_count(kit, pot, potted) and not potted.is_empty() and truth.bears_out_all(kit.links)

  spec room = counted_room(pot, potfuls, kit, scale)
  spec real_room = cooking(kit, scale, truth).room(pot, potfuls)
  spec food = counted_food(potted, kit, scale)
  spec real_food = cooking(kit, scale, truth).food(potted)
  claim food > 0 and real_food > 0 and in_ratio(room, real_room, food, real_food)
  claim (room < food) == (real_room < real_food)

  (size, held) = (kit.size_of(pot), truth.holds(pot))
  food_is_true(pot, potted, kit, scale, truth)
  prove in_ratio(room, real_room, size, held)
}

proof fn food_is_true(pot: Text, potted: [Ingredient], kit: Kit, scale: Scale, truth: Truth) {
  require can_count(kit, pot, potted) and truth.bears_out_all(kit.links)

  spec food = counted_food(potted, kit, scale)
  spec real_food = cooking(kit, scale, truth).food(potted)
  claim in_ratio(food, real_food, kit.size_of(pot), truth.holds(pot))
  claim food >= potted.size and real_food >= potted.size

  if potted.last() is some(last) and last.amount is some(amount) and last.vessel is some(vessel) {
    (rest, size, held) = (potted[..potted.size - 1], kit.size_of(pot), truth.holds(pot))
    factor = 2 * amount.parts * scale.riders
    food_is_true(pot, rest, kit, scale, truth)
    kit.has_true_sizes(pot, vessel, truth)
    ratios.add(
      counted_food(rest, kit, scale),
      cooking(kit, scale, truth).food(rest),
      factor * kit.size_of(vessel),
      factor * truth.holds(vessel),
      size,
      held,
    )
  }
}
