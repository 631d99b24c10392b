// Rounds a total for the load. That always goes up, where rounding.stet takes a card's amount to
// what's nearest. All the volumes here are in one unit.
import big { Nat }
import ./exact {
  Sortable, distance, divide_down, divide_up, is_less, largest_first, nat, sortable, times,
}
import ./ways {
  Measure, Portion, Way, close_enough, every_portion, few_scoops, holds, measured, smallest,
  uses_only,
}

// A way that's at most this far over, in percent, may be chosen over a closer one that's more work.
const tolerance = 5

// What's loaded is a way, or else one part in so many of a vessel, which is judged by eye.
pub type Rounded = way(Way) | share(measure: Measure, one_in: Nat)

pub fn to_halves(wanted: Nat, measure: Measure) -> Portion {
  claim result.measure == measure
  claim holds(result) - measure.half.value() < wanted.value() <= holds(result)

  Portion { measure, halves: divide_up(wanted, measure.half) }
}

pub fn to_wholes(wanted: Nat, measure: Measure) -> Portion {
  claim result.measure == measure and result.halves.value() % 2 == 0
  claim holds(result) - 2 * measure.half.value() < wanted.value() <= holds(result)

  Portion { measure, halves: times(divide_up(wanted, times(measure.half, 2)), 2) }
}

// If two vessels of one size do equally well, the one that's first in `measures` is used.
pub fn round(wanted: Nat, measures: [Measure]) -> Rounded {
  claim match result {
    :way(way) => is_enough(way, wanted, measures)
      and (20 * measured(way) <= 21 * wanted.value() or is_least(measured(way), wanted, measures))
      and any measure in measures { measure.half.value() <= 2 * wanted.value() }
    :share(least, one_in) => is_least_share(least, one_in.value(), wanted, measures)
  }

  least = smallest(measures)
  if is_less(times(wanted, 2), least.half) {
    return :share(least, divide_down(times(least.half, 2), wanted))
  }

  limit = divide_down(times(wanted, 100 + tolerance), nat(100))
  :way(best_way(wanted, measures, limit))
}

fn best_way(wanted: Nat, measures: [Measure], limit: Nat) -> Way {
  claim is_enough(result, wanted, measures)
  claim measured(result) <= limit.value() or is_least(measured(result), wanted, measures)

  var ways = List<Way>()
  for at, measure in measures {
    invariant every way in ways { is_enough(way, wanted, measures) }
    invariant (any way in ways { measured(way) <= limit.value() })
      or every it in measures[..at] { has_tried(ways, it, wanted, measures) }

    ways.append(ways_with(measure, wanted, measures, limit))
  }

  spec tried = ways
  best = choose(ways, limit) else panic("there's a vessel to measure with")
  proof if measured(best) > limit.value() {
    none_overlooked(measured(best), tried, wanted, measures)
  }

  best
}

// The ways worth trying in which this is the only or the larger vessel. If it's within the limit
// alone, then topping it up with a smaller one can't take fewer scoops. If it isn't, then fewer
// than 20 of its halves fit.
fn ways_with(measure: Measure, wanted: Nat, measures: [Measure], limit: Nat) -> List<Way> {
  proved require measures.has(measure)
  claim every way in result { is_enough(way, wanted, measures) }
  claim (any way in result { measured(way) <= limit.value() })
    or has_tried(result, measure, wanted, measures)

  var ways: List<Way> = [Way { main: to_halves(wanted, measure) }]
  if not is_less(limit, ways[0].volume()) { return ways }
  mains = every_portion(wanted, measure)
  for at, main in mains {
    invariant has_filled(ways, 0, measure, wanted)
    invariant every it in mains[..at] { has_topped_up(ways, holds(it), measure, wanted, measures) }

    ways.append(topped_up(main, wanted, measures))
  }

  ways
}

fn topped_up(main: Portion, wanted: Nat, measures: [Measure]) -> List<Way> {
  proved require measures.has(main.measure) and holds(main) <= wanted.value()
  claim every way in result { is_enough(way, wanted, measures) }
  claim has_topped_up(result, holds(main), main.measure, wanted, measures)

  left = distance(wanted, main.volume())
  var ways = List<Way>()
  for at, small in measures {
    invariant every way in ways { is_enough(way, wanted, measures) }
    invariant has_topped_up(ways, holds(main), main.measure, wanted, measures[..at])

    if is_less(small.half, main.measure.half) {
      rest = to_halves(left, small)
      proof filled_is_least(holds(main), small, rest.halves.value(), wanted)
      ways.push(Way { main, rest })
    }
  }

  ways
}

// ## Choosing among ways

// The handiest of those that are within the limit, or else of the least over.
fn choose(take ways: List<Way>, limit: Nat) -> Way? {
  claim if result is some(way) { (old ways).has(way) } else { (old ways).is_empty() }
  claim if result is some(way) and measured(way) > limit.value() {
    every other in old ways { measured(way) <= measured(other) }
  }

  volumes = ways.map(way => way.volume())
  handiest(close_enough(ways, volumes, limit))
}

// These preferences differ from a card's on purpose.
fn handiest(ways: [Way]) -> Way? {
  claim if result is some(way) { ways.has(way) } else { ways.is_empty() }

  ways.min_by(way => {
    (scoops, is_pair) = (way.scoops(), way.rest is not none)
    is_fussy = is_pair or is_less(nat(few_scoops), scoops)
    handiness = (is_fussy, sortable(scoops), is_pair)
    (handiness, sortable(way.volume()), place_in_tie(way))
  })
}

// The larger first vessel wins, then more of it, and then the larger second vessel.
fn place_in_tie(way: Way) -> [Sortable; 3] {
  (main, rest_half) = (way.main, way.rest?.measure.half else nat(0))
  [largest_first(main.measure.half), largest_first(main.halves), largest_first(rest_half)]
}

// ## What the claims mean

pub spec fn is_enough(way: Way, wanted: Nat, measures: [Measure]) -> Bool {
  uses_only(way, measures) and measured(way) >= wanted.value()
}

// No whole and half measures of one or two of the vessels are enough, and less than `volume`.
pub spec fn is_least(volume: Int, wanted: Nat, measures: [Measure]) -> Bool {
  every other: Way {
    if is_enough(other, wanted, measures) { volume <= measured(other) }
  }
}

// It's under a quarter of the smallest vessel, and the next smaller share wouldn't be enough.
pub spec fn is_least_share(least: Measure, one_in: Int, wanted: Nat, measures: [Measure]) -> Bool {
  measures.has(least)
    and (every measure in measures { least.half.value() <= measure.half.value() })
    and 2 * wanted.value() < least.half.value()
    and one_in * wanted.value() <= 2 * least.half.value() < (one_in + 1) * wanted.value()
}

// `ways` has this vessel alone, and each amount of it that falls short, topped up.
spec fn has_tried(ways: [Way], measure: Measure, wanted: Nat, measures: [Measure]) -> Bool {
  has_filled(ways, 0, measure, wanted) and every main: Portion {
    if main.measure == measure and holds(main) < wanted.value() {
      has_topped_up(ways, holds(main), measure, wanted, measures)
    }
  }
}

spec fn has_topped_up(
  ways: [Way],
  start: Int,
  large: Measure,
  wanted: Nat,
  measures: [Measure],
) -> Bool {
  every small in measures {
    if small.half.value() < large.half.value() { has_filled(ways, start, small, wanted) }
  }
}

// One of the ways is as little as `start` can be made up to with halves of this vessel.
spec fn has_filled(ways: [Way], start: Int, measure: Measure, wanted: Nat) -> Bool {
  any way in ways { measured(way) == filled(start, measure, wanted) }
}

spec fn filled(start: Int, measure: Measure, wanted: Nat) -> Int {
  opaque
  wanted.value() + (start - wanted.value()).floor_mod(measure.half.value())
}

proof fn filled_is_least(start: Int, measure: Measure, halves: Int, wanted: Nat) {
  spec volume = start + halves * measure.half.value()
  claim if volume >= wanted.value() { filled(start, measure, wanted) <= volume }
  claim if volume - measure.half.value() < wanted.value() <= volume {
    filled(start, measure, wanted) == volume
  }
}

proof fn none_overlooked(least: Int, ways: [Way], wanted: Nat, measures: [Measure]) {
  require every way in ways { least <= measured(way) }
  require every measure in measures { has_tried(ways, measure, wanted, measures) }
  claim is_least(least, wanted, measures)

  prove every way: Way {
    if is_enough(way, wanted, measures) { least <= measured(way) }
  } by {
    main = way.main
    filled_is_least(0, main.measure, main.halves.value(), wanted)
    if way.rest is some(rest) {
      // Either vessel may be the larger, and two of one size count as one.
      filled_is_least(0, rest.measure, rest.halves.value(), wanted)
      filled_is_least(holds(main), rest.measure, rest.halves.value(), wanted)
      filled_is_least(holds(rest), main.measure, main.halves.value(), wanted)
      filled_is_least(0, main.measure, main.halves.value() + rest.halves.value(), wanted)
    }
  }
}
