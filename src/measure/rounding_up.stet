// Rounds a total for the load. That always goes up, where rounding.stet takes a card's amount to
// what's nearest. All the volumes here are in one unit.
import big { Nat }
import ./exact { distance, divide_down, divide_up, is_less, is_same, nat, times }
import ./rounding { Measure, Portion, Way, every_portion, few_scoops }

// A way that's at most this far over, in percent, may be chosen over a closer one that's more work.
const tolerance = 5

// What's loaded is a way, or else one part in so many of a vessel, which is judged by eye.
pub type Rounded = way(Way) | share(measure: Measure, one_in: Nat)

pub fn to_halves(wanted: Nat, measure: Measure) -> Portion {
  Portion { measure, halves: divide_up(wanted, measure.half) }
}

pub fn to_wholes(wanted: Nat, measure: Measure) -> Portion {
  Portion { measure, halves: times(divide_up(wanted, times(measure.half, 2)), 2) }
}

pub fn round(wanted: Nat, measures: [Measure]) -> Rounded {
  // A tie goes to what's found first, so the order mustn't be that in which they were ticked.
  var ordered = measures.sorted_by(measure => measure.vessel[..])
  ordered.sort_with((a, b) => is_less(b.half, a.half))

  least = rounding.smallest(ordered)
  if is_less(times(wanted, 2), least.half) {
    return :share(least, divide_down(times(least.half, 2), wanted))
  }

  limit = divide_down(times(wanted, 100 + tolerance), nat(100))
  :way(choose(ordered.flat_map(measure => ways_with(measure, wanted, ordered, limit)), limit))
}

// The ways worth trying in which this is the only or the larger vessel. If it's within the limit
// alone, then topping it up with a smaller one can't take fewer scoops. If it isn't, then fewer
// than 20 of its halves fit.
fn ways_with(measure: Measure, wanted: Nat, measures: [Measure], limit: Nat) -> List<Way> {
  var ways: List<Way> = [Way { main: to_halves(wanted, measure) }]
  if not is_less(limit, ways[0].volume()) { return ways }
  for main in every_portion(wanted, measure).reversed() {
    left = distance(wanted, main.volume())
    for small in measures {
      if is_less(small.half, measure.half) { ways.push(Way { main, rest: to_halves(left, small) }) }
    }
  }

  ways
}

// The handiest of those that are within the limit, or else of the least over.
fn choose(ways: [Way], limit: Nat) -> Way {
  var best = 0, best_volume = ways[0].volume()
  for at, way in ways {
    volume = way.volume()
    are_as_good =
      is_same(volume, best_volume) or not (is_less(limit, volume) or is_less(limit, best_volume))
    is_better = if are_as_good { is_handier(way, ways[best]) } else { is_less(volume, best_volume) }
    if is_better { (best, best_volume) = (at, volume) }
  }

  ways[best]
}

fn is_handier(a: Way, b: Way) -> Bool {
  if is_simple(a) != is_simple(b) { return is_simple(a) }
  if not is_same(scoops(a), scoops(b)) { return is_less(scoops(a), scoops(b)) }
  if (a.rest is none) != (b.rest is none) { return a.rest is none }
  is_less(a.volume(), b.volume())
}

fn is_simple(way: Way) -> Bool {
  way.rest is none and not is_less(nat(few_scoops), scoops(way))
}

fn scoops(way: Way) -> Nat {
  main = divide_up(way.main.halves, nat(2))
  if way.rest is some(rest) { main.add(divide_up(rest.halves, nat(2))) } else { main }
}
