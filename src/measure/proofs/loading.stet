// The lemmas behind the claim in loading.stet.
part of loading

// ## Stocks

spec fn is_stock_of(stock: Stock, ingredient: Ingredient, kit: Kit) -> Bool {
  opaque
  if ingredient.amount is none { return stock is :to_taste }
  vessel = ingredient.vessel else return stock is :counted
  first = kit.packed.first_where(id => kit.can_measure(id, vessel))
    else return stock == :unconverted(vessel)
  stock == :converted(first)
}

// The vessel whose size the stock's volumes are compared with, and that size in the code's unit.
spec fn base_of(stock: Stock) -> Text {
  match stock {
    :converted(vessel) | :unconverted(vessel) => vessel
    else => ""
  }
}

spec fn size_of(stock: Stock, kit: Kit) -> Int {
  if stock is :converted(vessel) { kit.size_of(vessel) } else { 1 }
}

// If a packed vessel can measure two, then so can every packed one that can measure either.
proof fn measure_alike(kit: Kit, id: Text, a: Text, b: Text) {
  require kit.can_measure(id, a) and kit.can_measure(id, b)
  claim every other: Text { kit.can_measure(other, a) == kit.can_measure(other, b) }
}

proof fn stocks_match(a: Ingredient, stock: Stock, b: Ingredient, other: Stock, kit: Kit) {
  require is_stock_of(stock, a, kit) and is_stock_of(other, b, kit)
  claim (stock == other) == are_alike(a, b, kit)

  if a.vessel is some(x)
      and b.vessel is some(y)
      and kit.packed.first_where(id => kit.can_measure(id, x) and kit.can_measure(id, y))
        is some(both) {
    measure_alike(kit, both, x, y)
  }
}

// ## Adding up

spec fn is_use_of(use: Use, ingredient: Ingredient, kit: Kit) -> Bool {
  use.food == food_of(ingredient) and is_stock_of(use.stock, ingredient, kit)
}

// The use is the serving's line `at`, and its volume is to its stock's vessel as it really is.
spec fn is_line_of(use: Use, serving: Serving, at: Int, kit: Kit, serves: Int) -> Bool {
  ingredient = serving.recipe.ingredients[at]
  is_use_of(use, ingredient, kit) and every truth: Truth {
    if truth.bears_out_all(kit.links) and ingredient.amount is not none {
      meal = Cooking { kit, riders: serving.riders, serves: serving.recipe.serves, truth }
      in_ratio(
        use.volume.value(),
        serves / meal.serves * most_taken(meal, ingredient, card_of(serving, kit), at),
        size_of(use.stock, kit),
        truth.holds(base_of(use.stock)),
      )
    }
  }
}

spec fn are_lines_of(uses: [Use], serving: Serving, kit: Kit, serves: Int) -> Bool {
  uses.size == serving.recipe.ingredients.size
    and every at, use in uses { is_line_of(use, serving, at, kit, serves) }
}

spec fn has_all(uses: [Use], servings: [Serving], kit: Kit) -> Bool {
  every serving in servings, ingredient in serving.recipe.ingredients {
    any use in uses { is_use_of(use, ingredient, kit) }
  }
}

spec fn volume_of(uses: [Use], food: Text, stock: Stock) -> Int {
  uses.sum(use => if use.food == food and use.stock == stock { use.volume.value() } else { 0 })
}

// The uses of each food and stock come to what the servings really take of it.
spec fn add_up(uses: [Use], servings: [Serving], kit: Kit, serves: Int) -> Bool {
  opaque
  every wanted: Ingredient, stock: Stock, truth: Truth {
    if is_asked(wanted, stock, kit, truth) {
      in_ratio(
        volume_of(uses, food_of(wanted), stock),
        Trek { servings, kit, serves, truth }.takes(wanted),
        size_of(stock, kit),
        truth.holds(base_of(stock)),
      )
    }
  }
}

spec fn is_asked(wanted: Ingredient, stock: Stock, kit: Kit, truth: Truth) -> Bool {
  wanted.amount is not none and is_stock_of(stock, wanted, kit) and truth.bears_out_all(kit.links)
}

proof fn card_adds_up(
  uses: [Use],
  count: Int,
  serving: Serving,
  wanted: Ingredient,
  stock: Stock,
  kit: Kit,
  serves: Int,
  truth: Truth,
) {
  require are_lines_of(uses, serving, kit, serves) and is_asked(wanted, stock, kit, truth)
  require 0 <= count <= uses.size
  claim in_ratio(
    volume_of(uses[..count], food_of(wanted), stock),
    range_list(0, count).sum(at => line_takes(serving, at, wanted, kit, serves, truth)),
    size_of(stock, kit),
    truth.holds(base_of(stock)),
  )

  if count > 0 {
    (last, use) = (count - 1, uses[count - 1])
    card_adds_up(uses, last, serving, wanted, stock, kit, serves, truth)
    line_adds_up(use, serving, last, wanted, stock, kit, serves, truth)
  }
}

proof fn line_adds_up(
  use: Use,
  serving: Serving,
  at: Int,
  wanted: Ingredient,
  stock: Stock,
  kit: Kit,
  serves: Int,
  truth: Truth,
) {
  require 0 <= at < serving.recipe.ingredients.size
  require is_line_of(use, serving, at, kit, serves) and is_asked(wanted, stock, kit, truth)
  claim in_ratio(
    if use.food == food_of(wanted) and use.stock == stock { use.volume.value() } else { 0 },
    line_takes(serving, at, wanted, kit, serves, truth),
    size_of(stock, kit),
    truth.holds(base_of(stock)),
  )

  stocks_match(serving.recipe.ingredients[at], use.stock, wanted, stock, kit)
}

proof fn serving_adds_up(earlier: [Use], uses: [Use], servings: [Serving], kit: Kit, serves: Int) {
  spec last = servings.size - 1

  require last >= 0 and add_up(earlier, servings[..last], kit, serves)
  require are_lines_of(uses, servings[last], kit, serves)

  claim add_up(earlier + uses, servings, kit, serves)

  unfold add_up(earlier, servings[..last], kit, serves)
  prove every wanted: Ingredient, stock: Stock, truth: Truth {
    if is_asked(wanted, stock, kit, truth) {
      in_ratio(
        volume_of(earlier + uses, food_of(wanted), stock),
        Trek { servings, kit, serves, truth }.takes(wanted),
        size_of(stock, kit),
        truth.holds(base_of(stock)),
      )
    }
  } by {
    if is_asked(wanted, stock, kit, truth) {
      card_adds_up(uses, uses.size, servings[last], wanted, stock, kit, serves, truth)
    }
  }
}

// A card's volume is true beside the ingredient's own vessel, and so beside its stock's.
proof fn use_is_true(
  use: Use,
  taken: Nat,
  factor: Int,
  serving: Serving,
  at: Int,
  kit: Kit,
  serves: Int,
) {
  require 0 <= at < serving.recipe.ingredients.size

  spec ingredient = serving.recipe.ingredients[at]

  require is_use_of(use, ingredient, kit) and use.volume.value() == factor * taken.value()
  require factor == serves / serving.recipe.serves
  require taking.is_taken_by(serving, taken, at, kit)

  claim is_line_of(use, serving, at, kit, serves)

  unfold is_stock_of(use.stock, ingredient, kit)
  prove every truth: Truth {
    if truth.bears_out_all(kit.links) and ingredient.amount is not none {
      meal = Cooking { kit, riders: serving.riders, serves: serving.recipe.serves, truth }
      in_ratio(
        factor * taken.value(),
        factor * most_taken(meal, ingredient, card_of(serving, kit), at),
        size_of(use.stock, kit),
        truth.holds(base_of(use.stock)),
      )
    }
  } by {
    if truth.bears_out_all(kit.links) and ingredient.amount is not none {
      meal = Cooking { kit, riders: serving.riders, serves: serving.recipe.serves, truth }
      real = most_taken(meal, ingredient, card_of(serving, kit), at)
      (size, held) = (size_of(use.stock, kit), truth.holds(base_of(use.stock)))
      if use.stock is :converted(base) and ingredient.vessel is some(vessel) {
        kit.has_true_sizes(base, vessel, truth)
        ratios.rebase(taken.value(), real, size, held, kit.size_of(vessel), truth.holds(vessel))
      }
    }
  }
}

// ## One part

// The part is right for any ingredient of this stock, if `volume` is what the trek really takes.
spec fn is_part_of(part: Part, stock: Stock, volume: Int, kit: Kit, serves: Int) -> Bool {
  opaque
  every wanted: Ingredient, servings: List<Serving>, truth: Truth {
    trek = Trek { servings, kit, serves, truth }
    if is_total(volume, wanted, stock, trek) { trek.is_part_for(wanted, part) }
  }
}

spec fn is_total(volume: Int, wanted: Ingredient, stock: Stock, trek: Trek) -> Bool {
  is_stock_of(stock, wanted, trek.kit)
    and trek.truth.bears_out_all(trek.kit.links)
    and (wanted.amount is none
      or in_ratio(
        volume,
        trek.takes(wanted),
        size_of(stock, trek.kit),
        trek.truth.holds(base_of(stock)),
      ))
}

proof fn total_is_given(need: Need, wanted: Nat, measures: [Measure], size: Int, held: Int) {
  require wanted.value() > 0 and size > 0 and held > 0
  require in_ratio(wanted.value(), need.exact, size, held)
  require every id in need.usable {
    any measure in measures { measure.vessel == id }
  }

  require every measure in measures {
    need.usable.has(measure.vessel)
      and in_ratio(measure.half.value(), need.half(measure.vessel), size, held)
  }

  claim lines.is_given(need, wanted, measures)
}

// It's what's counted or isn't converted, in steps of so many halves.
proof fn own_part_is_right(
  part: Part,
  stock: Stock,
  main: Portion,
  step: Int,
  total: Nat,
  kit: Kit,
  serves: Int,
) {
  require (stock is :counted and step == 2 and not part.is_unconverted)
    or (stock is :unconverted(_) and step == 1 and part.is_unconverted)
  require part.quantity is :measured(measured) and lines.is_wording(measured, Way { main }, total)
  require main.measure.vessel == base_of(stock)
    and main.measure.half.value() == serves * parts_in_one
  require main.halves.value() % step == 0
  require ways.holds(main) - step * main.measure.half.value() < total.value() <= ways.holds(main)
  claim is_part_of(part, stock, total.value(), kit, serves)

  prove every wanted: Ingredient, servings: List<Serving>, truth: Truth {
    trek = Trek { servings, kit, serves, truth }
    if is_total(total.value(), wanted, stock, trek) { trek.is_part_for(wanted, part) }
  } by {
    trek = Trek { servings, kit, serves, truth }
    if is_total(total.value(), wanted, stock, trek) {
      need = Need { exact: trek.takes(wanted), usable: [wanted.vessel else ""], serves, truth }
      prove in_ratio(
        main.measure.half.value(),
        need.half(base_of(stock)),
        1,
        truth.holds(base_of(stock)),
      )
      total_is_given(need, total, [main.measure], 1, truth.holds(base_of(stock)))
      step_is_next(need, part, main, step, total)
      unfold trek.is_part_for(wanted, part)
    }
  }
}

proof fn step_is_next(need: Need, part: Part, main: Portion, step: Int, total: Nat) {
  require lines.is_given(need, total, [main.measure]) and need.usable.size == 1 and 1 <= step <= 2
  require part.quantity is :measured(measured) and lines.is_wording(measured, Way { main }, total)
  require main.halves.value() % step == 0
  require ways.holds(main) - step * main.measure.half.value() < total.value() <= ways.holds(main)
  claim load_promise.is_next_up(need, part, step)

  if part.quantity is :measured(measured) {
    (half, real_half) = (main.measure.half.value(), need.half(main.measure.vessel))
    fewer = main.halves.value() - step
    lines.wording_is_true(need, total, [main.measure], Way { main }, measured)
    ratios.multiply(fewer, half, real_half, total.value(), need.exact)
    ratios.keep_order(
      fewer * half,
      fewer * real_half,
      total.value(),
      need.exact,
      total.value(),
      need.exact,
    )
  }
}

spec fn covers_any_need(quantity: Quantity, wanted: Nat, measures: [Measure]) -> Bool {
  every need: Need {
    if lines.is_given(need, wanted, measures) { load_promise.covers(quantity, need) }
  }
}

proof fn converted_part_is_right(
  quantity: Quantity,
  base: Text,
  total: Nat,
  measures: [Measure],
  size: Nat,
  kit: Kit,
  unit: Scale,
) {
  require total.value() > 0 and covers_any_need(quantity, total, measures)
  require size.value() == kit.size_of(base) and size.value() > 0
  require every id: Text {
    kit.can_measure(id, base) == any measure in measures { measure.vessel == id }
  }

  require every truth: Truth {
    if truth.bears_out_all(kit.links) { are_true(measures, size, base, unit, truth) }
  }

  spec serves = unit.serves.value()
  claim is_part_of(Part { quantity }, :converted(base), total.value(), kit, serves)

  prove every wanted: Ingredient, servings: List<Serving>, truth: Truth {
    trek = Trek { servings, kit, serves, truth }
    if is_total(total.value(), wanted, :converted(base), trek) {
      trek.is_part_for(wanted, Part { quantity })
    }
  } by {
    trek = Trek { servings, kit, serves, truth }
    unfold is_stock_of(:converted(base), wanted, kit)
    if is_total(total.value(), wanted, :converted(base), trek) and wanted.vessel is some(vessel) {
      unfold are_joined(base, base, kit.links)
      measure_alike(kit, base, vessel, base)
      usable = kit.packed.filter(id => kit.can_measure(id, vessel))
      need = Need { exact: trek.takes(wanted), usable, serves, truth }
      total_is_given(need, total, measures, size.value(), truth.holds(base))
      prove load_promise.covers(quantity, need) and usable.has(base)
      unfold trek.is_part_for(wanted, Part { quantity })
    }
  }
}

proof fn way_covers(measured: Measured, way: Way, wanted: Nat, measures: [Measure]) {
  spec volume = ways.measured(way)

  require lines.is_wording(measured, way, wanted) and rounding_up.is_enough(way, wanted, measures)
  require 20 * volume <= 21 * wanted.value() or rounding_up.is_least(volume, wanted, measures)
  require any measure in measures { measure.half.value() <= 2 * wanted.value() }

  claim covers_any_need(:measured(measured), wanted, measures)

  prove every need: Need {
    if lines.is_given(need, wanted, measures) { load_promise.covers(:measured(measured), need) }
  } by {
    if lines.is_given(need, wanted, measures) {
      lines.wording_is_true(need, wanted, measures, way, measured)
      lines.way_is_true(need, wanted, measures, way)
      way_is_sparing(need, volume, lines.really(need, way), wanted, measures)
    }
  }
}

proof fn way_is_sparing(need: Need, volume: Int, real: Int, wanted: Nat, measures: [Measure]) {
  require lines.is_given(need, wanted, measures)
    and in_ratio(volume, real, wanted.value(), need.exact)
  require 20 * volume <= 21 * wanted.value() or rounding_up.is_least(volume, wanted, measures)
  require any measure in measures { measure.half.value() <= 2 * wanted.value() }
  claim load_promise.is_sparing(need, real)

  (base, exact) = (wanted.value(), need.exact)
  if measures.first_where(it => it.half.value() <= 2 * base) is some(it) {
    ratios.keep_order(2 * base, 2 * exact, it.half.value(), need.half(it.vessel), base, exact)
    prove need.usable.has(it.vessel) and need.whole(it.vessel) <= 4 * exact
  }

  if 20 * volume > 21 * base {
    prove every a in measures, b in measures {
      load_promise.gives_no_less(need, a.vessel, b.vessel, real)
    } by {
      pair_is_no_less(need, volume, real, wanted, measures, a, b)
    }
  }
}

proof fn pair_is_no_less(
  need: Need,
  volume: Int,
  real: Int,
  wanted: Nat,
  measures: [Measure],
  a: Measure,
  b: Measure,
) {
  require lines.is_given(need, wanted, measures)
    and in_ratio(volume, real, wanted.value(), need.exact)
  require rounding_up.is_least(volume, wanted, measures) and measures.has(a) and measures.has(b)
  claim load_promise.gives_no_less(need, a.vessel, b.vessel, real)

  prove every m: Nat, n: Nat {
    other = m.value() * need.half(a.vessel) + n.value() * need.half(b.vessel)
    if m.value() > 0 and other >= need.exact { real <= other }
  } by {
    if m.value() > 0 {
      rest = if n.value() > 0 { some(Portion { measure: b, halves: n }) } else { none }
      way = Way { main: Portion { measure: a, halves: m }, rest }
      lines.way_is_true(need, wanted, measures, way)
      ratios.keep_order(
        ways.measured(way),
        lines.really(need, way),
        volume,
        real,
        wanted.value(),
        need.exact,
      )
    }
  }
}

proof fn share_covers(
  count: Count,
  least: Measure,
  one: Nat,
  one_in: Nat,
  wanted: Nat,
  measures: [Measure],
) {
  require rounding_up.is_least_share(least, one_in.value(), wanted, measures)
  require promise.id_of(count) == least.vessel and one.value() == 1
  require promise.is_worded(:pinch, count.number, one, one_in)
  claim covers_any_need(:too_little(count), wanted, measures)

  prove every need: Need {
    if lines.is_given(need, wanted, measures) { load_promise.covers(:too_little(count), need) }
  } by {
    if lines.is_given(need, wanted, measures) {
      (base, exact, half, real_half) =
        (wanted.value(), need.exact, least.half.value(), need.half(least.vessel))
      n = one_in.value()
      ratios.keep_order(2 * base, 2 * exact, half, real_half, base, exact)
      ratios.keep_order(2 * half, 2 * real_half, n * base, n * exact, base, exact)
      ratios.keep_order(2 * half, 2 * real_half, (n + 1) * base, (n + 1) * exact, base, exact)
      prove every measure in measures { real_half <= need.half(measure.vessel) } by {
        ratios.keep_order(
          measure.half.value(),
          need.half(measure.vessel),
          half,
          real_half,
          base,
          exact,
        )
      }

      prove load_promise.is_least_share(need, count)
    }
  }
}

// ## The whole load

spec fn is_line_for(line: FoodLine, food: Text, uses: [Use], kit: Kit, serves: Int) -> Bool {
  line.id == food and every use in uses {
    if use.food == food {
      any part in line.parts {
        is_part_of(part, use.stock, volume_of(uses, food, use.stock), kit, serves)
      }
    }
  }
}

proof fn load_is_right(load: [FoodLine], uses: [Use], servings: [Serving], kit: Kit, serves: Nat) {
  require add_up(uses, servings, kit, serves.value()) and has_all(uses, servings, kit)
  require serves.value() > 0
    and every serving in servings { serves.value() % serving.recipe.serves == 0 }
  require every use in uses {
    any line in load { is_line_for(line, use.food, uses, kit, serves.value()) }
  }

  claim is_load_for(load, servings, kit)
}
