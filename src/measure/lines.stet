// Rewrites one ingredient for a kit: it's scaled and converted exactly, and then rounded.
import big { Nat }
import ../../share/amount { Amount, parts_in_one }
import ../../share/line { Count, Difference, Line, Measured, Quantity }
import ../../share/recipe { Ingredient }
import ./exact { is_less, nat, times }
import ./kit { Kit, are_true }
import ./promise { Cooking, Need, Style, id_of, says }
import ./ratios { in_ratio }
import ./rounding
import ./scale { Scale }
import ./truth { Truth }
import ./ways { Measure, Portion, Way }
import ./wording

part proofs/lines

// Things that are counted are rounded as if they were a vessel with this id.
pub const pieces = ""

// The potfuls may take this much more than the whole meal's measure, in percent, with no remark.
const unremarked_percent = 2

// `volume` is what will really be measured out, which is 0 if it's to taste. If it's counted or
// isn't converted, its own piece or vessel has a size of 1.
// `portions` are the quantity's whole and half measures as numbers, if it has any.
data Worked { quantity: Quantity, volume: Nat = nat(0), portions: List<Portion> = [] }

// The same, with the quantity on its line.
pub data Rewritten { line: Line, volume: Nat, portions: List<Portion> }

pub fn rewrite(ingredient: Ingredient, kit: Kit, scale: Scale) -> Rewritten {
  // The line is the recipe's exact amount, scaled, converted by the comparisons, and rounded once.
  claim is_rewritten(result, ingredient, kit, scale) and result.line.all_potfuls is none

  Worked { quantity, volume, portions } = quantity_of(ingredient, kit, scale)
  line = Line {
    id: ingredient.id,
    name: ingredient.name,
    is_aside: ingredient.vessel is not none and not ingredient.in_pot,
    written: ingredient.amount.map(
      amount => count_in(kit, ingredient.vessel else pieces, "{amount}")
    ),
    quantity,
  }

  Rewritten { line, volume, portions }
}

// What so many potfuls take of one ingredient, if that's enough more than the whole meal's measure
// to remark on. `each` is at the meal's scale split by `potfuls`. Its unit is smaller by that much,
// so its volume is the same number as that of all the potfuls in the meal's unit.
pub fn all_potfuls(meal: Rewritten, each: Rewritten, potfuls: Nat, kit: Kit) -> List<Count>? {
  claim is_all_potfuls(result, meal, each, potfuls.value())

  if meal.portions.is_empty() or each.portions.is_empty() { return none }
  allowed = times(meal.volume, 100 + unremarked_percent)
  if not is_less(allowed, times(each.volume, 100)) { return none }
  each.portions.map(it => count_in(kit, it.measure.vessel, wording.halves(it.halves.mul(potfuls))))
}

fn quantity_of(ingredient: Ingredient, kit: Kit, scale: Scale) -> Worked {
  claim every truth: Truth {
    if truth.bears_out_all(kit.links) {
      cooking(kit, scale, truth).is_right(ingredient, result.quantity)
    }
  }

  claim is_volume_of(result.volume, ingredient, result.quantity, kit, scale)
  claim spells_all(result.quantity, result.portions)

  amount = ingredient.amount else return Worked { quantity: :to_taste }
  vessel = ingredient.vessel else return counted(amount, kit, scale)
  (measures, size) = kit.measures_for(vessel, scale) else {
    count = unconverted(amount, vessel, kit, scale)
    return Worked { quantity: :unconverted(count), volume: scale.wanted(amount, nat(1)) }
  }

  wanted = scale.wanted(amount, size)
  proof conversion_is_given(kit, scale, amount, vessel, size, wanted, measures)
  measure_out(wanted, measures, vessel, kit)
}

fn counted(amount: Amount, kit: Kit, scale: Scale) -> Worked {
  claim every truth: Truth {
    need = cooking(kit, scale, truth).need(amount, none)
    wanted = wanted_of(amount, none, kit, scale)
    need.is_met_by(result.quantity)
      and in_ratio(result.volume.value(), need.taken_by(result.quantity), wanted, need.exact)
  }

  claim spells_all(result.quantity, result.portions)

  piece = Measure { vessel: pieces, half: scale.half(nat(1)) }
  wanted = scale.wanted(amount, nat(1))
  proof piece_is_given(kit, scale, amount, wanted, piece)
  measure_out(wanted, [piece], pieces, kit)
}

fn unconverted(amount: Amount, vessel: Str, kit: Kit, scale: Scale) -> Count {
  claim id_of(result) == vessel
  claim every truth: Truth {
    need = cooking(kit, scale, truth).need(amount, Text(vessel))
    says(:fraction, result.number, need.exact, need.whole(vessel))
  }

  (wanted, own) = (scale.wanted(amount, nat(1)), Measure { vessel, half: scale.half(nat(1)) })
  count = exactly(wanted, own, kit)
  proof own_share_is_true(kit, scale, amount, wanted, own, count.number)
  count
}

fn measure_out(wanted: Nat, measures: [Measure], written_in: Str, kit: Kit) -> Worked {
  claim every need: Need {
    if is_given(need, wanted, measures) {
      meets(need, wanted, result.quantity, result.volume.value())
    }
  }

  claim spells_all(result.quantity, result.portions)

  way = rounding.round(wanted, measures, written_in) else {
    least = ways.smallest(measures)
    pinch = by_eye(wanted, least, kit)
    proof pinch_meets_need(wanted, measures, least, pinch)
    return Worked { quantity: :too_little(pinch), volume: wanted }
  }

  measured = worded(way, wanted, kit)
  proof way_meets_need(wanted, measures, way, measured)
  Worked { quantity: :measured(measured), volume: way.volume(), portions: portions_of(way) }
}

pub fn worded(way: Way, wanted: Nat, kit: Kit) -> Measured {
  claim is_wording(result, way, wanted)
  claim spells_all(:measured(result), portions_of(way))

  counts = portions_of(way).map(it => count_in(kit, it.measure.vessel, wording.halves(it.halves)))
  Measured { counts, difference: difference(way, wanted, kit) }
}

fn portions_of(way: Way) -> List<Portion> {
  if way.rest is some(rest) { [way.main, rest] } else { [way.main] }
}

// It's given in the smaller vessel, which is the one that the cook is holding at the end.
fn difference(way: Way, wanted: Nat, kit: Kit) -> Difference? {
  claim (result is none) == (ways.measured(way) == wanted.value())
  claim if result is some(shown) { shown.is_short == (ways.measured(way) < wanted.value()) }
  claim if wanted.value() > 0 { is_difference(result, way, wanted) }

  (is_short, by) = match way.gap(wanted) {
    :exact => return none
    :short(by) => (true, by)
    :over(by) => (false, by)
  }

  Difference {
    is_short,
    by: exactly(by, (way.rest else way.main).measure, kit),
    percent: percent(by, wanted),
    is_large: is_less(wanted, times(by, 10)),
  }
}

fn exactly(volume: Nat, measure: Measure, kit: Kit) -> Count {
  claim id_of(result) == measure.vessel
  claim says(:fraction, result.number, volume.value(), 2 * measure.half.value())

  count_in(kit, measure.vessel, wording.fraction(volume, times(measure.half, 2)))
}

fn by_eye(volume: Nat, measure: Measure, kit: Kit) -> Count {
  claim id_of(result) == measure.vessel
  claim says(:pinch, result.number, volume.value(), 2 * measure.half.value())

  count_in(kit, measure.vessel, wording.pinch(volume, times(measure.half, 2)))
}

pub fn percent(part: Nat, whole: Nat) -> Text {
  claim if whole.value() > 0 { says(:percent, result, part.value(), whole.value()) }

  words = wording.percent(part, whole)
  words
}

pub fn count_in(kit: Kit, vessel: Str, number: Str) -> Count {
  claim id_of(result) == vessel and result.number == number

  Count { number, vessel: if vessel == pieces { none } else { some(kit.vessel(vessel)) } }
}

// ## What the claims mean

pub spec fn cooking(kit: Kit, scale: Scale, truth: Truth) -> Cooking {
  Cooking { kit, riders: scale.riders, serves: scale.serves.value(), truth }
}

pub spec fn is_rewritten(it: Rewritten, ingredient: Ingredient, kit: Kit, scale: Scale) -> Bool {
  is_volume_of(it.volume, ingredient, it.line.quantity, kit, scale)
    and spells_all(it.line.quantity, it.portions)
    and every truth: Truth {
      if truth.bears_out_all(kit.links) {
        cooking(kit, scale, truth).is_line_for(ingredient, it.line)
      }
    }
}

// If the ingredient is counted or can be converted, `volume` is to its exact amount as what's
// poured really is. Otherwise it's that exact amount.
pub spec fn is_volume_of(
  volume: Nat,
  ingredient: Ingredient,
  quantity: Quantity,
  kit: Kit,
  scale: Scale,
) -> Bool {
  amount = ingredient.amount else return true
  wanted = wanted_of(amount, ingredient.vessel, kit, scale)
  every truth: Truth {
    need = cooking(kit, scale, truth).need(amount, ingredient.vessel)
    if need.usable.is_empty() {
      volume.value() == 2 * amount.parts * scale.riders
    } else if truth.bears_out_all(kit.links) {
      in_ratio(volume.value(), need.taken_by(quantity), wanted, need.exact)
    }
  }
}

pub spec fn wanted_of(amount: Amount, vessel: Text?, kit: Kit, scale: Scale) -> Int {
  2 * amount.parts * scale.riders * if vessel is some(id) { kit.size_of(id) } else { 1 }
}
