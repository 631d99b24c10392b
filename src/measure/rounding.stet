// The one place where a card's amount is rounded. It's given an exact volume, and chooses whole and
// half measures of one or two vessels to make it up. All the volumes here are in one unit.
import big { Nat }
import ./exact {
  Sortable, distance, divide_down, divide_nearest, is_less, larger, nat, sortable, times,
}
import ./ways {
  Measure, Portion, Way, close_enough, error, every_portion, few_scoops, holds, uses_only,
}

// A way that's this close, in percent, may be chosen over a closer one that's more work.
const tolerance = 2

// Returns none if `wanted` is so little that it would round to nothing. `written_in` is the vessel
// that the recipe names, which is kept where it does as well as any other. If two vessels of one
// size do equally well, the one that's first in `measures` is used.
pub fn round(wanted: Nat, measures: [Measure], written_in: Str) -> Way? {
  claim (result is none)
    == (every measure in measures { 2 * wanted.value() < measure.half.value() })
  claim if result is some(way) { uses_only(way, measures) }

  // It's out by no more than 2%, or else by no more than a quarter of the smallest vessel.
  claim if result is some(way) {
    50 * error(way, wanted) <= wanted.value()
      or every measure in measures { 2 * error(way, wanted) <= measure.half.value() }
  }

  // If it's out by more than 2%, then nothing that one or two of the vessels can measure is closer.
  claim if result is some(way) and 50 * error(way, wanted) > wanted.value() {
    none_closer(error(way, wanted), wanted, measures)
  }

  simplest = singles(wanted, measures)
  if simplest.is_empty() { return none }

  // The obvious ways take all that they can with the larger vessel. One that's close enough stands,
  // even if a fussier way would be exact.
  mains = measures.flat_map(measure => fullest_portions(wanted, measure))
  ways = simplest + pairs(mains, wanted, measures, wanted)  // None is out by the whole amount.
  obvious = try choose(ways, wanted, written_in)
  miss = obvious.miss(wanted)
  if not is_less(tolerated(wanted), miss) { return obvious }
  closer_way(wanted, measures, miss, written_in) else obvious
}

// Chooses among all the ways that are out by less than `miss`. No vessel alone is that close.
fn closer_way(wanted: Nat, measures: [Measure], miss: Nat, written_in: Str) -> Way? {
  proved require every measure in measures { miss.value() <= off_by(wanted.value(), measure) }
  claim if result is some(way) {
    uses_only(way, measures) and error(way, wanted) < miss.value()
  }

  spec reached = if result is some(way) { error(way, wanted) } else { miss.value() }
  claim if 50 * reached > wanted.value() { none_closer(reached, wanted, measures) }

  mains = measures.flat_map(measure => every_portion(wanted, measure))
  ways = pairs(mains, wanted, measures, miss)
  prove every main: Portion {
    if measures.has(main.measure) { has_tried(ways, main, wanted, measures, miss.value()) }
  }

  best = choose(ways, wanted, written_in)

  spec least = if best is some(way) { error(way, wanted) } else { miss.value() }
  prove if 50 * least > wanted.value() { none_closer(least, wanted, measures) } by {
    none_overlooked(least, wanted, measures)
  }

  best
}

// The ways that use just one vessel.
fn singles(wanted: Nat, measures: [Measure]) -> List<Way> {
  claim every way in result {
    uses_only(way, measures) and error(way, wanted) <= wanted.value()
  }

  claim result.is_empty()
    == (every measure in measures { 2 * wanted.value() < measure.half.value() })
  claim every measure in measures {
    2 * wanted.value() < measure.half.value()
      or any way in result { error(way, wanted) == off_by(wanted.value(), measure) }
  }

  var ways = List<Way>()
  for measure in measures {
    if nearest(wanted, measure) is some(main) { ways.push(Way { main }) }
  }

  ways
}

fn nearest(wanted: Nat, measure: Measure) -> Portion? {
  claim (result is none) == (2 * wanted.value() < measure.half.value())
  claim if result is some(portion) {
    portion.measure == measure
      and (holds(portion) - wanted.value()).abs() == off_by(wanted.value(), measure)
  }

  halves = divide_nearest(wanted, measure.half)
  if halves.is_zero() { none } else { Portion { measure, halves } }
}

// The ways that begin with one of `mains`, make up the rest with a smaller vessel, and are out by
// less than `limit`.
fn pairs(mains: [Portion], wanted: Nat, measures: [Measure], limit: Nat) -> List<Way> {
  proved require every main in mains {
    measures.has(main.measure) and holds(main) <= wanted.value()
  }

  claim every way in result {
    uses_only(way, measures) and error(way, wanted) < limit.value()
  }

  claim every main in mains { has_tried(result, main, wanted, measures, limit.value()) }

  var ways = List<Way>()
  for at, main in mains {
    invariant every way in ways {
      uses_only(way, measures) and error(way, wanted) < limit.value()
    }

    invariant every it in mains[..at] { has_tried(ways, it, wanted, measures, limit.value()) }

    ways.append(topped_up(main, wanted, measures, limit))
  }

  ways
}

fn topped_up(main: Portion, wanted: Nat, measures: [Measure], limit: Nat) -> List<Way> {
  proved require measures.has(main.measure) and holds(main) <= wanted.value()
  claim every way in result {
    uses_only(way, measures) and error(way, wanted) < limit.value()
  }

  claim has_tried(result, main, wanted, measures, limit.value())

  left = distance(wanted, main.volume())
  var ways = List<Way>()
  for small in measures {
    if is_less(small.half, main.measure.half) and nearest(left, small) is some(rest) {
      if is_less(distance(rest.volume(), left), limit) { ways.push(Way { main, rest }) }
    }
  }

  ways
}

// As many whole measures as fit in `wanted`, and then as many halves, if that's more.
fn fullest_portions(wanted: Nat, measure: Measure) -> List<Portion> {
  claim every portion in result {
    portion.measure == measure and holds(portion) <= wanted.value()
  }

  most = divide_down(wanted, measure.half)
  counts: List<Nat> = if most.is_odd() { [distance(most, nat(1)), most] } else { [most] }
  counts.filter(halves => not halves.is_zero()).map(halves => Portion { measure, halves })
}

// ## Choosing among ways

// The handiest of those that are within the tolerance, or else of the closest.
fn choose(take ways: List<Way>, wanted: Nat, written_in: Str) -> Way? {
  claim if result is some(way) { (old ways).has(way) } else { (old ways).is_empty() }
  claim if result is some(way) and 50 * error(way, wanted) > wanted.value() {
    every other in old ways { error(way, wanted) <= error(other, wanted) }
  }

  misses = ways.map(way => way.miss(wanted))
  handiest(close_enough(ways, misses, tolerated(wanted)), wanted, written_in)
}

fn tolerated(wanted: Nat) -> Nat { divide_down(times(wanted, tolerance), nat(100)) }

fn handiest(ways: [Way], wanted: Nat, written_in: Str) -> Way? {
  claim if result is some(way) { ways.has(way) } else { ways.is_empty() }

  fewest = try ways.map(way => way.scoops()).min_by(sortable)
  bearable = larger(nat(few_scoops), times(fewest, 2))
  ways.min_by(way => {
    (scoops, miss) = (way.scoops(), way.miss(wanted))
    (is_tedious, is_inexact) = (is_less(bearable, scoops), not miss.is_zero())
    is_reworded = way.main.measure.vessel != written_in
    handiness = (is_tedious, is_inexact, way.rest is not none, is_reworded, sortable(scoops))
    (handiness, sortable(miss), place_in_tie(way, wanted))
  })
}

// Over beats short, and then the smaller first vessel wins, since half a big one is hard to judge.
// The ways that are left come to the same, so more of that vessel means less of the second.
fn place_in_tie(way: Way, wanted: Nat) -> (Bool, [Sortable; 3]) {
  is_short = is_less(way.volume(), wanted)
  (rest, rest_half) = (way.rest?.volume() else nat(0), way.rest?.measure.half else nat(0))
  (is_short, [sortable(way.main.measure.half), sortable(rest), sortable(rest_half)])
}

// ## What the claims mean

// No whole and half measures of one or two of the vessels are out by less than `miss`.
pub spec fn none_closer(miss: Int, wanted: Nat, measures: [Measure]) -> Bool {
  every other: Way {
    if uses_only(other, measures) { miss <= error(other, wanted) }
  }
}

// How far `volume` is from the nearest number of halves, which may be 0.
spec fn off_by(volume: Int, measure: Measure) -> Int {
  beyond = volume.floor_mod(measure.half.value())
  min(beyond, measure.half.value() - beyond)
}

// For each smaller vessel that can top `main` up to within `limit`, `ways` has one that's as close.
spec fn has_tried(
  ways: [Way],
  main: Portion,
  wanted: Nat,
  measures: [Measure],
  limit: Int,
) -> Bool {
  left = wanted.value() - holds(main)
  every small in measures {
    if small.half.value() < main.measure.half.value()
        and small.half.value() <= 2 * left
        and off_by(left, small) < limit {
      any way in ways { error(way, wanted) == off_by(left, small) }
    }
  }
}

// If neither one vessel nor a portion that's topped up gets closer than `miss`, then nothing does.
proof fn none_overlooked(miss: Int, wanted: Nat, measures: [Measure]) {
  require every measure in measures { miss <= off_by(wanted.value(), measure) }
  require every main: Portion {
    if measures.has(main.measure) { has_tried([], main, wanted, measures, miss) }
  }

  claim none_closer(miss, wanted, measures)

  prove every way: Way {
    if uses_only(way, measures) { miss <= error(way, wanted) }
  } by {
    main = way.main
    nearest_is_closest(wanted.value(), main.measure, main.halves.value())
    if way.rest is some(rest) {
      // Either vessel may be the larger, and two of one size count as one.
      nearest_is_closest(wanted.value(), rest.measure, rest.halves.value())
      nearest_is_closest(wanted.value() - holds(main), rest.measure, rest.halves.value())
      nearest_is_closest(wanted.value() - holds(rest), main.measure, main.halves.value())
      nearest_is_closest(wanted.value(), main.measure, main.halves.value() + rest.halves.value())
      prove has_tried([], main, wanted, measures, miss)
      prove has_tried([], rest, wanted, measures, miss)
    }
  }
}

proof fn nearest_is_closest(volume: Int, measure: Measure, halves: Int) {
  claim off_by(volume, measure) <= (halves * measure.half.value() - volume).abs()
}
