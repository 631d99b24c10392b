// The lemmas that carry what rounding.stet proves, in the code's unit, over to promise.stet.
part of lines

// Rounding is given just this need's amount and vessels, all in one unit.
pub spec fn is_given(need: Need, wanted: Nat, measures: [Measure]) -> Bool {
  need.exact > 0
    and wanted.value() > 0
    and (every id in need.usable {
      any measure in measures { measure.vessel == id }
    })
    and every measure in measures { is_true_to(need, wanted, measure) }
}

spec fn is_true_to(need: Need, wanted: Nat, measure: Measure) -> Bool {
  need.usable.has(measure.vessel)
    and in_ratio(measure.half.value(), need.half(measure.vessel), wanted.value(), need.exact)
}

// `volume` is what the quantity takes up, in the unit of `wanted`.
spec fn meets(need: Need, wanted: Nat, quantity: Quantity, volume: Int) -> Bool {
  need.is_met_by(quantity) and in_ratio(volume, need.taken_by(quantity), wanted.value(), need.exact)
}

// ## Scaling and converting

proof fn conversion_is_given(
  kit: Kit,
  scale: Scale,
  amount: Amount,
  source: Text,
  size: Nat,
  wanted: Nat,
  measures: [Measure],
) {
  require size.value() > 0 and wanted.value() == 2 * amount.parts * scale.riders * size.value()
  require every id: Text {
    kit.can_measure(id, source) == any measure in measures { measure.vessel == id }
  }

  require every truth: Truth {
    if truth.bears_out_all(kit.links) { are_true(measures, size, source, scale, truth) }
  }

  claim every truth: Truth {
    if truth.bears_out_all(kit.links) {
      is_given(cooking(kit, scale, truth).need(amount, source), wanted, measures)
    }
  } by {
    if truth.bears_out_all(kit.links) {
      (need, held) = (cooking(kit, scale, truth).need(amount, source), truth.holds(source))
      prove every measure in measures { is_true_to(need, wanted, measure) } by {
        ratios.rebase(
          measure.half.value(),
          need.half(measure.vessel),
          wanted.value(),
          need.exact,
          size.value(),
          held,
        )
      }
    }
  }
}

proof fn piece_is_given(kit: Kit, scale: Scale, amount: Amount, wanted: Nat, piece: Measure) {
  require wanted.value() == 2 * amount.parts * scale.riders
  require piece.vessel == pieces and piece.half.value() == scale.serves.value() * parts_in_one
  claim every truth: Truth {
    is_given(cooking(kit, scale, truth).need(amount, none), wanted, [piece])
  }
}

proof fn own_share_is_true(
  kit: Kit,
  scale: Scale,
  amount: Amount,
  wanted: Nat,
  own: Measure,
  words: Str,
) {
  require wanted.value() == 2 * amount.parts * scale.riders
    and own.half.value() == scale.serves.value() * parts_in_one
  require says(:fraction, words, wanted.value(), 2 * own.half.value())
  claim every truth: Truth {
    need = cooking(kit, scale, truth).need(amount, own.vessel)
    says(:fraction, words, need.exact, need.whole(own.vessel))
  } by {
    need = cooking(kit, scale, truth).need(amount, own.vessel)
    says_in_any_unit(
      :fraction,
      words,
      wanted.value(),
      need.exact,
      2 * own.half.value(),
      need.whole(own.vessel),
    )
  }
}

// ## An amount that's too little to measure

proof fn pinch_meets_need(wanted: Nat, measures: [Measure], least: Measure, pinch: Count) {
  require measures.has(least) and 2 * wanted.value() < least.half.value()
  require every measure in measures { least.half.value() <= measure.half.value() }
  require id_of(pinch) == least.vessel
    and says(:pinch, pinch.number, wanted.value(), 2 * least.half.value())
  claim every need: Need {
    if is_given(need, wanted, measures) { need.is_pinch(pinch) }
  } by {
    if is_given(need, wanted, measures) {
      (base, exact, half, real_half) =
        (wanted.value(), need.exact, least.half.value(), need.half(least.vessel))
      share_is_true(:pinch, pinch.number, need, wanted, least, base, exact)
      ratios.keep_order(2 * base, 2 * exact, half, real_half, base, exact)
      prove every measure in measures { real_half <= need.half(measure.vessel) }
    }
  }
}

// ## An amount that's rounded

proof fn way_meets_need(wanted: Nat, measures: [Measure], way: Way, measured: Measured) {
  require ways.uses_only(way, measures) and is_best(way, wanted, measures)
  require spells_way(measured.counts, way)
  require if wanted.value() > 0 { is_difference(measured.difference, way, wanted) }
  claim every need: Need {
    if is_given(need, wanted, measures) {
      meets(need, wanted, :measured(measured), ways.measured(way))
    }
  } by {
    if is_given(need, wanted, measures) {
      way_is_true(need, wanted, measures, way)
      counts_are_right(need, wanted, measures, way, measured.counts)
      way_is_close(need, wanted, measures, way)
      difference_is_right(need, wanted, measures, way, measured.difference)
    }
  }
}

// This is what `rounding.round` claims.
spec fn is_best(way: Way, wanted: Nat, measures: [Measure]) -> Bool {
  error = ways.error(way, wanted)
  50 * error <= wanted.value()
    or (rounding.none_closer(error, wanted, measures)
      and every measure in measures { 2 * error <= measure.half.value() })
}

// What a way really measures out.
pub spec fn really(need: Need, way: Way) -> Int {
  way.main.halves.value() * need.half(way.main.measure.vessel)
    + if way.rest is some(rest) { rest.halves.value() * need.half(rest.measure.vessel) } else { 0 }
}

pub proof fn way_is_true(need: Need, wanted: Nat, measures: [Measure], way: Way) {
  require is_given(need, wanted, measures) and ways.uses_only(way, measures)
  claim in_ratio(ways.measured(way), really(need, way), wanted.value(), need.exact)
  claim in_ratio(
    ways.error(way, wanted),
    (really(need, way) - need.exact).abs(),
    wanted.value(),
    need.exact,
  )
  claim (ways.measured(way) < wanted.value()) == (really(need, way) < need.exact)
  claim (ways.measured(way) == wanted.value()) == (really(need, way) == need.exact)

  (main, base, exact) = (way.main, wanted.value(), need.exact)
  ratios.multiply(
    main.halves.value(),
    main.measure.half.value(),
    need.half(main.measure.vessel),
    base,
    exact,
  )
  if way.rest is some(rest) {
    ratios.multiply(
      rest.halves.value(),
      rest.measure.half.value(),
      need.half(rest.measure.vessel),
      base,
      exact,
    )
  }
}

proof fn way_is_close(need: Need, wanted: Nat, measures: [Measure], way: Way) {
  require is_given(need, wanted, measures) and ways.uses_only(way, measures)

  require is_best(way, wanted, measures)
  claim need.is_close((really(need, way) - need.exact).abs())

  error = ways.error(way, wanted)
  (miss, base, exact) = ((really(need, way) - need.exact).abs(), wanted.value(), need.exact)
  way_is_true(need, wanted, measures, way)
  if 50 * error > base {
    prove every a in measures { 2 * miss <= need.half(a.vessel) } by {
      ratios.keep_order(a.half.value(), need.half(a.vessel), 2 * error, 2 * miss, base, exact)
    }

    prove every a in measures, b in measures { need.gets_no_closer(a.vessel, b.vessel, miss) } by {
      pair_is_no_closer(need, wanted, measures, a, b, error, miss)
    }
  }
}

proof fn pair_is_no_closer(
  need: Need,
  wanted: Nat,
  measures: [Measure],
  a: Measure,
  b: Measure,
  error: Int,
  miss: Int,
) {
  require is_given(need, wanted, measures) and measures.has(a) and measures.has(b)
  require rounding.none_closer(error, wanted, measures)
    and in_ratio(error, miss, wanted.value(), need.exact)
  claim need.gets_no_closer(a.vessel, b.vessel, miss)

  prove every m: Nat, n: Nat {
    if m.value() > 0 {
      miss <= (m.value() * need.half(a.vessel) + n.value() * need.half(b.vessel) - need.exact).abs()
    }
  } by {
    if m.value() > 0 {
      rest = if n.value() > 0 { some(Portion { measure: b, halves: n }) } else { none }
      other = Way { main: Portion { measure: a, halves: m }, rest }
      way_is_true(need, wanted, measures, other)
      ratios.keep_order(
        ways.error(other, wanted),
        (really(need, other) - need.exact).abs(),
        error,
        miss,
        wanted.value(),
        need.exact,
      )
    }
  }
}

// ## The words

spec fn spells(count: Count, portion: Portion) -> Bool {
  id_of(count) == portion.measure.vessel
    and wording.halves_in(count.number) == portion.halves.value()
    and count.number == wording.spelled(portion.halves.value())
}

spec fn spells_way(counts: [Count], way: Way) -> Bool {
  rest = way.rest else return counts.size == 1 and spells(counts[0], way.main)
  counts.size == 2 and spells(counts[0], way.main) and spells(counts[1], rest)
}

spec fn spells_all(quantity: Quantity, portions: [Portion]) -> Bool {
  :measured(Measured { counts, .. }) = quantity else return portions.is_empty()
  not counts.is_empty()
    and counts.size == portions.size
    and every at, count in counts { spells(count, portions[at]) }
}

proof fn counts_are_right(need: Need, wanted: Nat, measures: [Measure], way: Way, counts: [Count]) {
  require is_given(need, wanted, measures) and ways.uses_only(way, measures)
  require spells_way(counts, way)
  claim need.is_in_halves(counts) and need.poured(counts) == really(need, way)
}

spec fn is_difference(difference: Difference?, way: Way, wanted: Nat) -> Bool {
  (last, error) = ((way.rest else way.main).measure, ways.error(way, wanted))
  shown = difference else return error == 0
  error != 0
    and shown.is_short == (ways.measured(way) < wanted.value())
    and shown.is_large == (10 * error > wanted.value())
    and id_of(shown.by) == last.vessel
    and says(:fraction, shown.by.number, error, 2 * last.half.value())
    and says(:percent, shown.percent, error, wanted.value())
}

proof fn difference_is_right(
  need: Need,
  wanted: Nat,
  measures: [Measure],
  way: Way,
  difference: Difference?,
) {
  require is_given(need, wanted, measures) and ways.uses_only(way, measures)
  require is_difference(difference, way, wanted)
  claim need.is_shown(difference, really(need, way) - need.exact)

  way_is_true(need, wanted, measures, way)
  (error, miss) = (ways.error(way, wanted), (really(need, way) - need.exact).abs())
  if difference is some(shown) {
    share_is_true(
      :fraction,
      shown.by.number,
      need,
      wanted,
      (way.rest else way.main).measure,
      error,
      miss,
    )
    says_in_any_unit(:percent, shown.percent, error, miss, wanted.value(), need.exact)
  }
}

pub spec fn is_wording(measured: Measured, way: Way, wanted: Nat) -> Bool {
  spells_way(measured.counts, way)
    and if wanted.value() > 0 { is_difference(measured.difference, way, wanted) }
}

pub proof fn wording_is_true(
  need: Need,
  wanted: Nat,
  measures: [Measure],
  way: Way,
  measured: Measured,
) {
  require is_given(need, wanted, measures) and ways.uses_only(way, measures)
  require is_wording(measured, way, wanted)
  claim need.is_in_halves(measured.counts) and need.poured(measured.counts) == really(need, way)
  claim need.is_shown(measured.difference, really(need, way) - need.exact)

  counts_are_right(need, wanted, measures, way, measured.counts)
  difference_is_right(need, wanted, measures, way, measured.difference)
}

// A volume that's worded as a share of a vessel is the same share in any unit.
proof fn share_is_true(
  style: Style,
  words: Str,
  need: Need,
  wanted: Nat,
  measure: Measure,
  volume: Int,
  real: Int,
) {
  require need.exact > 0
    and is_true_to(need, wanted, measure)
    and in_ratio(volume, real, wanted.value(), need.exact)
  require says(style, words, volume, 2 * measure.half.value())
  claim says(style, words, real, need.whole(measure.vessel))

  says_in_any_unit(style, words, volume, real, 2 * measure.half.value(), need.whole(measure.vessel))
}

pub proof fn says_in_any_unit(
  style: Style,
  words: Str,
  top: Int,
  real_top: Int,
  bottom: Int,
  real_bottom: Int,
) {
  require bottom > 0
    and in_ratio(top, real_top, bottom, real_bottom)
    and says(style, words, top, bottom)
  claim says(style, words, real_top, real_bottom)
}

// ## What all the potfuls take

pub spec fn is_all_potfuls(
  told: List<Count>?,
  meal: Rewritten,
  each: Rewritten,
  potfuls: Int,
) -> Bool {
  is_more = not meal.portions.is_empty()
    and not each.portions.is_empty()
    and 50 * each.volume.value() > 51 * meal.volume.value()
  counts = told else return not is_more
  is_more and counts.size == each.portions.size and every at, count in counts {
    halves = potfuls * each.portions[at].halves.value()
    id_of(count) == each.portions[at].measure.vessel
      and wording.halves_in(count.number) == halves
      and count.number == wording.spelled(halves)
  }
}

pub proof fn all_potfuls_are_told(
  meal: Rewritten,
  each: Rewritten,
  potfuls: Int,
  ingredient: Ingredient,
  kit: Kit,
  whole: Scale,
  share: Scale,
  truth: Truth,
) {
  require is_rewritten(meal, ingredient, kit, whole) and is_rewritten(each, ingredient, kit, share)
  require share.riders == whole.riders and share.serves.value() == whole.serves.value() * potfuls
  require is_all_potfuls(meal.line.all_potfuls, meal, each, potfuls)
    and truth.bears_out_all(kit.links)
  claim cooking(kit, whole, truth)
    .tells_all_potfuls(ingredient, meal.line, each.line.quantity, potfuls)

  unfold cooking(kit, whole, truth).is_right(ingredient, meal.line.quantity)
  unfold cooking(kit, share, truth).is_right(ingredient, each.line.quantity)
  if ingredient.amount is some(amount)
      and meal.line.quantity is :measured(packed)
      and each.line.quantity is :measured(taken) {
    need = cooking(kit, whole, truth).need(amount, ingredient.vessel)
    part = cooking(kit, share, truth).need(amount, ingredient.vessel)
    (base, exact) = (wanted_of(amount, ingredient.vessel, kit, whole), need.exact)
    if ingredient.vessel is some(vessel) { kit.has_true_sizes(need.usable[0], vessel, truth) }
    shares_add_up(need, part, taken.counts, potfuls)
    (real_packed, real_taken) = (need.poured(packed.counts), part.poured(taken.counts))
    ratios.multiply(51, meal.volume.value(), real_packed, base, exact)
    ratios.multiply(50, each.volume.value(), real_taken, base, exact)
    ratios.keep_order(
      51 * meal.volume.value(),
      51 * real_packed,
      50 * each.volume.value(),
      50 * real_taken,
      base,
      exact,
    )
  }
}

// One potful's measures, in its own smaller unit, are the same number as all the potfuls'.
pub proof fn shares_add_up(need: Need, part: Need, counts: [Count], potfuls: Int) {
  require identical(part.truth, need.truth) and part.serves == need.serves * potfuls
  require 1 <= counts.size <= 2
  claim part.poured(counts) == potfuls * need.poured(counts)
}
