// Each vessel is given by its name and its whole size, which has to be even.
fn measures(kit: [(Str, Int)]) -> List<Measure> {
  kit.map(((vessel, size)) => Measure { vessel, half: nat(size / 2) })
}

fn rounded(wanted: Int, kit: [(Str, Int)], written_in: Str = "") -> Text {
  way = round(nat(wanted), measures(kit), written_in) else return "too little"
  rest = way.rest.map(it => " + {it.halves}/2 {it.measure.vessel}") else ""
  gap = match way.gap(nat(wanted)) {
    :exact => ""
    :short(by) => ", {by} short"
    :over(by) => ", {by} over"
  }

  "{way.main.halves}/2 {way.main.measure.vessel}{rest}{gap}"
}

test "one vessel gives the nearest half, and a tie goes up" {
  expect rounded(150, [("ladle", 100)]) == "3/2 ladle"
  expect rounded(174, [("ladle", 100)]) == "3/2 ladle, 24 short"
  expect rounded(175, [("ladle", 100)]) == "4/2 ladle, 25 over"
}

test "an amount isn't rounded away to nothing" {
  expect rounded(25, [("ladle", 100)]) == "1/2 ladle, 25 over"
  expect rounded(24, [("bowl", 500), ("ladle", 100)]) == "too little"
  expect rounded(24, []) == "too little"
}

test "a large amount is measured with a large vessel, and made up with a small one" {
  kit: [(Str, Int)] = [("spoon", 20), ("bowl", 500), ("ladle", 100)]
  expect rounded(2100, kit) == "8/2 bowl + 2/2 ladle"
  expect rounded(2290, kit) == "9/2 bowl + 4/2 spoon"
  expect rounded(10_100, kit) == "40/2 bowl + 2/2 ladle"
}

test "the recipe's own vessel is kept, unless that's tedious or less exact" {
  kit: [(Str, Int)] = [("bowl", 500), ("ladle", 100)]
  expect rounded(1000, kit, written_in: "ladle") == "20/2 ladle"
  expect rounded(1000, kit, written_in: "cup") == "4/2 bowl"
  expect rounded(1500, kit, written_in: "ladle") == "6/2 bowl"
  expect rounded(300, kit, written_in: "bowl") == "6/2 ladle"

  with_pot = kit + [("pot", 3500)]
  expect rounded(1850, with_pot, written_in: "bowl") == "7/2 bowl + 2/2 ladle"
  expect rounded(1850, with_pot, written_in: "cup") == "1/2 pot + 2/2 ladle"
}

test "a simple way wins within 2%, and the closest wins beyond it" {
  kit: [(Str, Int)] = [("bowl", 500), ("spoon", 14)]
  expect rounded(1020, kit) == "4/2 bowl, 20 short"
  expect rounded(1022, kit) == "4/2 bowl + 3/2 spoon, 1 short"
  expect rounded(260, [("bowl", 500), ("cup", 160)]) == "1/2 bowl, 10 short"
}

test "an obvious way within 2% stands, though a fussier one is exact" {
  kit: [(Str, Int)] = [("bowl", 100), ("cup", 62)]
  expect rounded(205, kit) == "1/2 bowl + 5/2 cup"  // 2 bowls are 2.4% short.
  expect rounded(255, kit) == "5/2 bowl, 5 short"   // 1 bowl + 2½ cups are exact.
}

test "of two ways that are as close and as handy, the one that's over is chosen" {
  // ½ bowl + 2 cups are 1 short, in three scoops too.
  expect rounded(43, [("cup", 16), ("bowl", 20)]) == "2/2 bowl + 3/2 cup, 1 over"
}

test "a tie goes to the smaller first vessel, and then to the smaller second" {
  expect rounded(100, [("bowl", 200), ("cup", 100)]) == "2/2 cup"
  expect rounded(130, [("bowl", 100), ("cup", 60), ("ladle", 30)]) == "2/2 bowl + 2/2 ladle"
}

test "ways that differ, however slightly or in however many scoops, aren't tied" {
  size = 1 << 40
  expect rounded(size, [("near", 2 * size - 2), ("far", size + 2)]) == "1/2 near, 1 short"
  expect rounded(1 << 60, [("spoon", 2), ("pot", 1024)]) == "{1 << 51}/2 pot"
}

type Volume = Int where 1 <= it <= 5_000
type Half = Int where 1 <= it <= 300

test "no count of one vessel is closer, beyond the tolerance" (wanted: Volume, halves: [Half; 3]) {
  way = round(nat(wanted), measures(halves.map(half => ("any", 2 * half))), "") else {
    expect halves.all(half => half > 2 * wanted)
    return
  }

  miss = Int(way.miss(nat(wanted)).to_u64() else panic("it's small"))
  for half in halves {
    for count in 1..=wanted / half + 1 {
      expect 50 * miss <= wanted or miss <= (count * half - wanted).abs()
    }
  }
}

// ## A model of NOTES.md, which tries every way

// A vessel is its place in the kit. With one vessel, the two are the same and `rest_halves` is 0.
data Tried { main: Int, main_halves: Int, rest: Int, rest_halves: Int, over_by: Int }

fn every_way(wanted: Int, halves: [Int]) -> List<Tried> {
  var alone = List<Tried>(), paired = List<Tried>()
  for main, large in halves {
    for main_halves in 1..=wanted / large + 1 {
      over_by = main_halves * large - wanted
      way = Tried { main, main_halves, rest: main, rest_halves: 0, over_by }
      alone.push(way)
      for rest, small in halves {
        if small >= large { continue }
        for rest_halves in 1..=max(0, -over_by) / small + 1 {
          paired.push(Tried { ..way, rest, rest_halves, over_by: over_by + rest_halves * small })
        }
      }
    }
  }

  alone + paired
}

fn Tried.is_obvious(self, wanted: Int, halves: [Int]) -> Bool {
  most = wanted / halves[@main]
  is_nearest = -halves[@rest] < 2 * @over_by <= halves[@rest]
  is_nearest and (@rest_halves == 0 or @main_halves == most or @main_halves == most / 2 * 2)
}

fn Tried.scoops(self) -> Int { @main_halves.ceil_div(2) + @rest_halves.ceil_div(2) }

// The recipe is written in the kit's first vessel, and the kit is in the book's order.
fn preferred(ways: [Tried], wanted: Int, halves: [Int]) -> Tried? {
  least = try ways.map(way => way.over_by.abs()).min()
  close = ways.filter(way => 50 * way.over_by.abs() <= wanted or way.over_by.abs() == least)
  fewest = try close.map(way => way.scoops()).min()
  close.min_by(way => {
    is_tedious = way.scoops() > 12 and way.scoops() > 2 * fewest
    order = (is_tedious, way.over_by != 0, way.rest_halves > 0, way.main != 0, way.scoops())
    tie = (way.over_by < 0, halves[way.main], -way.main_halves, halves[way.rest])
    (order, way.over_by.abs(), tie, way.main, way.rest)
  })
}

fn modeled(wanted: Int, halves: [Int]) -> Tried? {
  ways = every_way(wanted, halves)
  obvious = try preferred(ways.filter(way => way.is_obvious(wanted, halves)), wanted, halves)
  miss = obvious.over_by.abs()
  is_beaten = 50 * miss > wanted and ways.any(way => way.over_by.abs() < miss)
  if is_beaten { preferred(ways, wanted, halves) } else { obvious }
}

fn Tried.text(self) -> Text {
  rest = if @rest_halves > 0 { " + {@rest_halves}/2 {@rest}" } else { "" }
  gap = if @over_by < 0 {
    ", {-@over_by} short"
  } else if @over_by > 0 {
    ", {@over_by} over"
  } else {
    ""
  }

  "{@main_halves}/2 {@main}{rest}{gap}"
}

type SmallHalf = Int where 4 <= it <= 20

// Beyond 25 halves of a vessel, the nearest half is always within 2%.
test "the measure is the one that the notes say, for every amount" (halves: [SmallHalf; 4]) {
  kit = [0, 1, 2, 3].map(at => (["0", "1", "2", "3"][at], 2 * halves[at]))
  for wanted in 1..=26 * (halves.min() else 0) {
    expected = modeled(wanted, halves.map(half => Int(half)))?.text() else "too little"
    expect (wanted, rounded(wanted, kit, written_in: "0")) == (wanted, expected)
  }
}
