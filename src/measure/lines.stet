// Rewrites one ingredient for a kit: it's scaled and converted exactly, and then rounded.
import big { Nat }
import ../../share/amount { Amount }
import ../../share/line { Count, Difference, Line, Measured, Quantity }
import ../../share/recipe { Ingredient }
import ./exact { is_less, nat, times }
import ./kit { Kit }
import ./rounding { Measure, Portion, Way }
import ./scale { Scale }
import ./wording

// Things that are counted are rounded as if they were a vessel with this id.
const pieces = ""

// `volume` is what will really be measured out, which is 0 unless it's in a packed vessel's unit.
pub data Rewritten { line: Line, volume: Nat }

pub fn rewrite(ingredient: Ingredient, kit: Kit, scale: Scale) -> Rewritten {
  (quantity, volume) = quantity_of(ingredient, kit, scale)
  line = Line {
    id: ingredient.id,
    name: ingredient.name,
    is_aside: ingredient.vessel is not none and not ingredient.in_pot,
    written: ingredient.amount.map(
      amount => count_in(kit, ingredient.vessel else pieces, "{amount}")
    ),
    quantity,
  }

  Rewritten { line, volume }
}

fn quantity_of(ingredient: Ingredient, kit: Kit, scale: Scale) -> (Quantity, Nat) {
  amount = ingredient.amount else return (:to_taste, nat(0))
  vessel = ingredient.vessel else return (counted(amount, kit, scale), nat(0))
  (measures, size) = kit.measures_for(vessel, scale) else {
    number = wording.fraction(scale.wanted(amount, nat(1)), scale.full(nat(1)))
    return (:unconverted(count_in(kit, vessel, number)), nat(0))
  }

  measure_out(scale.wanted(amount, size), measures, vessel, kit)
}

fn counted(amount: Amount, kit: Kit, scale: Scale) -> Quantity {
  piece = Measure { vessel: pieces, half: scale.half(nat(1)) }
  measure_out(scale.wanted(amount, nat(1)), [piece], pieces, kit).0
}

fn measure_out(wanted: Nat, measures: [Measure], written_in: Str, kit: Kit) -> (Quantity, Nat) {
  way = rounding.round(wanted, measures, written_in)
    else return (:too_little(by_eye(wanted, smallest(measures), kit)), wanted)

  portions: List<Portion> = if way.rest is some(rest) { [way.main, rest] } else { [way.main] }
  counts = portions.map(it => count_in(kit, it.measure.vessel, wording.halves(it.halves)))
  (:measured(Measured { counts, difference: difference(way, wanted, kit) }), way.volume())
}

// It's given in the smaller vessel, which is the one that the cook is holding at the end.
fn difference(way: Way, wanted: Nat, kit: Kit) -> Difference? {
  claim (result is none) == (rounding.measured(way) == wanted.value())
  claim if result is some(shown) { shown.is_short == (rounding.measured(way) < wanted.value()) }

  (is_short, by) = match way.gap(wanted) {
    :exact => return none
    :short(by) => (true, by)
    :over(by) => (false, by)
  }

  Difference {
    is_short,
    by: exactly(by, (way.rest else way.main).measure, kit),
    percent: wording.percent(by, wanted),
    is_large: is_less(wanted, times(by, 10)),
  }
}

fn smallest(measures: [Measure]) -> Measure {
  var least = measures[0]
  for measure in measures {
    if is_less(measure.half, least.half) { least = measure }
  }

  least
}

fn exactly(volume: Nat, measure: Measure, kit: Kit) -> Count {
  count_in(kit, measure.vessel, wording.fraction(volume, times(measure.half, 2)))
}

fn by_eye(volume: Nat, measure: Measure, kit: Kit) -> Count {
  count_in(kit, measure.vessel, wording.pinch(volume, times(measure.half, 2)))
}

fn count_in(kit: Kit, vessel: Str, number: Str) -> Count {
  Count { number, vessel: if vessel == pieces { none } else { some(kit.vessel(vessel)) } }
}
