// The one place where an amount is rounded. It's given an exact volume, and chooses whole and half
// measures of one or two vessels to make it up. All the volumes here are in one unit.
import big { Nat }
import ./exact { distance, divide_down, divide_nearest, is_less, nat, times }

// A packed vessel, and the volume of half of it.
pub data Measure { vessel: Text, half: Nat } where not half.is_zero()

pub data Portion { measure: Measure, halves: Nat } where not halves.is_zero()

// One way to measure out a volume. `main` is the larger vessel, if there are two.
pub data Way { main: Portion, rest: Portion? = none }

pub type Gap = exact | short(Nat) | over(Nat)

// A way that's this close, in percent, may be chosen over a closer one that's more work.
const tolerance = 2

// Nobody minds this many scoops, so below it the count matters less than being exact.
const few_scoops = 12

pub fn Portion.volume(self) -> Nat { @halves.mul(@measure.half) }

pub fn Way.volume(self) -> Nat {
  if @rest is some(rest) { @main.volume().add(rest.volume()) } else { @main.volume() }
}

pub fn Way.gap(self, wanted: Nat) -> Gap {
  claim match result {
    :exact => measured(self) == wanted.value()
    :short(by) => by.value() > 0 and measured(self) + by.value() == wanted.value()
    :over(by) => by.value() > 0 and measured(self) - by.value() == wanted.value()
  }

  match @volume().compare(wanted) {
    0 => :exact
    -1 => :short(@miss(wanted))
    else => :over(@miss(wanted))
  }
}

fn Way.miss(self, wanted: Nat) -> Nat {
  claim result.value() == error(self, wanted)

  distance(@volume(), wanted)
}

// Returns none if `wanted` is so little that it would round to nothing. `written_in` is the vessel
// that the recipe names, which is kept where it does as well as any other.
pub fn round(wanted: Nat, measures: [Measure], written_in: Str) -> Way? {
  claim (result is none)
    == (every measure in measures { 2 * wanted.value() < measure.half.value() })
  claim if result is some(way) { uses_only(way, measures) }

  // It's out by no more than 2%, or else by no more than a quarter of the smallest vessel.
  claim if result is some(way) {
    50 * error(way, wanted) <= wanted.value()
      or every measure in measures { 2 * error(way, wanted) <= measure.half.value() }
  }

  // If it's out by more than 2%, then nothing that one or two of the vessels can measure is closer.
  claim if result is some(way) {
    50 * error(way, wanted) <= wanted.value() or every first in measures {
      every second in measures { none_closer(error(way, wanted), wanted, first, second) }
    }
  }

  simplest = singles(wanted, measures)
  if simplest.is_empty() { return none }
  ways = simplest + pairs(wanted, measures)
  allowed = allowed_miss(wanted, ways)
  handiest(ways.filter(way => not is_less(allowed, way.miss(wanted))), wanted, written_in)
}

// The ways that use just one vessel.
fn singles(wanted: Nat, measures: [Measure]) -> List<Way> {
  claim every way in result {
    uses_only(way, measures) and error(way, wanted) <= wanted.value()
  }

  claim result.is_empty()
    == (every measure in measures { 2 * wanted.value() < measure.half.value() })
  claim every measure in measures {
    2 * wanted.value() < measure.half.value()
      or any way in result { 2 * error(way, wanted) <= measure.half.value() }
  }

  var ways = List<Way>()
  for measure in measures {
    if nearest(wanted, measure) is some(main) { ways.push(Way { main }) }
  }

  ways
}

fn nearest(wanted: Nat, measure: Measure) -> Portion? {
  claim (result is none) == (2 * wanted.value() < measure.half.value())
  claim if result is some(portion) {
    portion.measure == measure
      and 2 * (portion.halves.value() * measure.half.value() - wanted.value()).abs()
        <= measure.half.value()
  }

  halves = divide_nearest(wanted, measure.half)
  if halves.is_zero() { none } else { Portion { measure, halves } }
}

// The ways that take what they can with one vessel, and make up the rest with a smaller one.
fn pairs(wanted: Nat, measures: [Measure]) -> List<Way> {
  claim every way in result {
    uses_only(way, measures) and error(way, wanted) <= wanted.value()
  }

  var ways = List<Way>()
  for large in measures {
    for main in portions_within(wanted, large) {
      left = distance(wanted, main.volume())
      for small in measures {
        if is_less(small.half, large.half) and nearest(left, small) is some(rest) {
          ways.push(Way { main, rest })
        }
      }
    }
  }

  ways
}

// As many whole measures as fit in `wanted`, and then as many halves, if that's more.
fn portions_within(wanted: Nat, measure: Measure) -> List<Portion> {
  claim every portion in result {
    portion.measure == measure and portion.halves.value() * measure.half.value() <= wanted.value()
  }

  most = divide_down(wanted, measure.half)
  counts: List<Nat> = if most.is_odd() { [distance(most, nat(1)), most] } else { [most] }
  counts.filter(halves => not halves.is_zero()).map(halves => Portion { measure, halves })
}

// The tolerance, unless none of the ways is that close. Then it's what the closest one misses by.
fn allowed_miss(wanted: Nat, ways: [Way]) -> Nat {
  require ways.size > 0
  claim any way in ways { error(way, wanted) <= result.value() }
  claim 50 * result.value() <= wanted.value()
    or every way in ways { result.value() <= error(way, wanted) }

  var least = ways[0].miss(wanted)
  for way in ways {
    invariant any it in ways { error(it, wanted) == least.value() }

    if is_less(way.miss(wanted), least) { least = way.miss(wanted) }
  }

  tolerated = divide_down(times(wanted, tolerance), nat(100))
  if is_less(least, tolerated) { tolerated } else { least }
}

// ## Choosing among ways that are all close enough

fn handiest(ways: [Way], wanted: Nat, written_in: Str) -> Way? {
  claim if result is some(way) { ways.has(way) } else { ways.is_empty() }

  fewest = try ways.map(scoops).min()
  ways.min_by(way => {
    is_tedious = scoops(way) > max(few_scoops, 2 * fewest)
    is_inexact = not way.miss(wanted).is_zero()
    is_reworded = way.main.measure.vessel != written_in
    closeness = millionths(way.miss(wanted), wanted)
    (is_tedious, is_inexact, way.rest is not none, is_reworded, scoops(way), closeness)
  })
}

fn scoops(way: Way) -> Int {
  (capped(way.main.halves) + 1) / 2 + (way.rest.map(rest => capped(rest.halves) + 1) else 0) / 2
}

fn millionths(part: Nat, whole: Nat) -> Int { capped(divide_down(times(part, 1_000_000), whole)) }

// These numbers only rank the ways, so a huge one needn't be exact.
fn capped(number: Nat) -> Int { Int(min(number.to_u64() else u64.max_value(), 1 << 40)) }

// ## What the claims mean

pub spec fn measured(way: Way) -> Int {
  way.main.halves.value() * way.main.measure.half.value()
    + if way.rest is some(rest) { rest.halves.value() * rest.measure.half.value() } else { 0 }
}

spec fn error(way: Way, wanted: Nat) -> Int { (measured(way) - wanted.value()).abs() }

spec fn uses_only(way: Way, measures: [Measure]) -> Bool {
  measures.has(way.main.measure) and if way.rest is some(rest) { measures.has(rest.measure) }
}

// No halves of `first`, with or without some of `second`, are out by less than `miss`.
spec fn none_closer(miss: Int, wanted: Nat, first: Measure, second: Measure) -> Bool {
  every firsts: Int {
    every seconds: Int {
      if firsts >= 1 and seconds >= 0 {
        miss <= (firsts * first.half.value() + seconds * second.half.value() - wanted.value()).abs()
      }
    }
  }
}
