// The ways to measure out a volume, in whole and half measures of one or two vessels. rounding.stet
// chooses among them for a card, and rounding_up.stet for the load. All the volumes are in one
// unit.
import big { Nat }
import ./exact { distance, is_less, larger, nat }

// A packed vessel, and the volume of half of it.
pub data Measure { vessel: Text, half: Nat } where not half.is_zero()

pub data Portion { measure: Measure, halves: Nat } where not halves.is_zero()

// One way to measure out a volume. `main` is the larger vessel, if there are two.
pub data Way { main: Portion, rest: Portion? = none }

pub type Gap = exact | short(Nat) | over(Nat)

// Nobody minds this many scoops, so below it the count matters less than being exact.
pub const few_scoops = 12

pub fn Portion.volume(self) -> Nat { @halves.mul(@measure.half) }

pub fn Way.volume(self) -> Nat {
  if @rest is some(rest) { @main.volume().add(rest.volume()) } else { @main.volume() }
}

// A half measure is a scoop too.
pub fn Way.scoops(self) -> Nat {
  if @rest is some(rest) { @main.scoops().add(rest.scoops()) } else { @main.scoops() }
}

fn Portion.scoops(self) -> Nat { @halves.add(nat(1)).shr(1) }

pub fn Way.gap(self, wanted: Nat) -> Gap {
  claim match result {
    :exact => measured(self) == wanted.value()
    :short(by) => by.value() > 0 and measured(self) + by.value() == wanted.value()
    :over(by) => by.value() > 0 and measured(self) - by.value() == wanted.value()
  }

  match @volume().compare(wanted) {
    0 => :exact
    -1 => :short(@miss(wanted))
    else => :over(@miss(wanted))
  }
}

pub fn Way.miss(self, wanted: Nat) -> Nat {
  claim result.value() == error(self, wanted)

  distance(@volume(), wanted)
}

// Every number of halves that fits in `wanted`. It's only asked for when one vessel alone isn't
// close enough, so there are fewer than 25.
pub fn every_portion(wanted: Nat, measure: Measure) -> List<Portion> {
  claim every portion in result {
    portion.measure == measure and holds(portion) <= wanted.value()
  }

  claim every portion: Portion {
    if portion.measure == measure and holds(portion) <= wanted.value() {
      any it in result { holds(it) == holds(portion) }
    }
  }

  var portions = List<Portion>(), next = Portion { measure, halves: nat(1) }
  while not is_less(wanted, next.volume()) {
    invariant next.measure == measure
    invariant every portion in portions {
      portion.measure == measure and holds(portion) <= wanted.value()
    }

    invariant every portion: Portion {
      if portion.measure == measure and portion.halves.value() < next.halves.value() {
        any it in portions { holds(it) == holds(portion) }
      }
    }

    portions.push(next)
    next.halves = next.halves.add(nat(1))
  }

  portions
}

pub fn smallest(measures: [Measure]) -> Measure {
  claim measures.has(result)
  claim every measure in measures { result.half.value() <= measure.half.value() }

  var least = measures[0]
  for measure in measures {
    if is_less(measure.half, least.half) { least = measure }
  }

  least
}

// The ways whose scores are at most `limit`, or if there are none, those with the lowest. There's a
// score for each way, which rises with how far out it is.
pub fn close_enough(take ways: List<Way>, scores: [Nat], limit: Nat) -> List<Way> {
  proved require scores.size == ways.size
  claim result.is_empty() == (old ways).is_empty()
  claim every way in result {
    any at, it in old ways { it == way and is_close_enough(scores[at], scores, limit) }
  }

  if ways.is_empty() { return ways }
  allowed = larger(limit, lowest(scores))
  var close = List<Way>()
  for at, way in take ways {
    invariant not close.is_empty()
      or every score in scores[..at] { allowed.value() < score.value() }

    if not is_less(allowed, scores[at]) { close.push(way) }
  }

  close
}

fn lowest(scores: [Nat]) -> Nat {
  require scores.size > 0
  claim any score in scores { score.value() == result.value() }
  claim every score in scores { result.value() <= score.value() }

  var least = scores[0]
  for score in scores {
    if is_less(score, least) { least = score }
  }

  least
}

// ## What the claims mean

pub spec fn holds(portion: Portion) -> Int { portion.halves.value() * portion.measure.half.value() }

pub spec fn measured(way: Way) -> Int {
  holds(way.main) + if way.rest is some(rest) { holds(rest) } else { 0 }
}

pub spec fn error(way: Way, wanted: Nat) -> Int { (measured(way) - wanted.value()).abs() }

pub spec fn uses_only(way: Way, measures: [Measure]) -> Bool {
  measures.has(way.main.measure) and if way.rest is some(rest) { measures.has(rest.measure) }
}

spec fn is_close_enough(score: Nat, scores: [Nat], limit: Nat) -> Bool {
  score.value() <= limit.value() or every other in scores { score.value() <= other.value() }
}
