import ./kit { Kit }

// Each vessel is given by its name and its whole size, which has to be even.
fn rounded(wanted: Int, kit: [(Str, Int)]) -> Text {
  match round(nat(wanted), kit.map(((vessel, size)) => Measure { vessel, half: nat(size / 2) })) {
    :share(measure, one_in) => "1/{one_in} {measure.vessel}"
    :way(way) => {
      rest = way.rest.map(it => " + {it.halves}/2 {it.measure.vessel}") else ""
      "{way.main.halves}/2 {way.main.measure.vessel}{rest}"
    }
  }
}

test "a total goes up, however near the half below it is" {
  expect rounded(150, [("ladle", 100)]) == "3/2 ladle"
  expect rounded(151, [("ladle", 100)]) == "4/2 ladle"
  piece = Measure { vessel: "", half: nat(50) }
  expect [1, 100, 101, 150].map(n => "{to_wholes(nat(n), piece).halves}") == ["2", "2", "4", "4"]
}

test "under a quarter of the smallest vessel, it's the least 1/N that's enough" {
  kit: [(Str, Int)] = [("bowl", 500), ("ladle", 100)]
  expect [25, 24, 21, 20, 1].map(n => rounded(n, kit))
    == ["1/2 ladle", "1/4 ladle", "1/4 ladle", "1/5 ladle", "1/100 ladle"]
}

test "one vessel wins at up to 5% over and twelve scoops, and no further" {
  expect rounded(200, [("bowl", 210), ("spoon", 2)]) == "2/2 bowl"
  expect rounded(199, [("bowl", 210), ("spoon", 2)]) == "1/2 bowl + 94/2 spoon"
  expect rounded(1200, [("pot", 1100), ("cup", 100)]) == "24/2 cup"
  expect rounded(1250, [("pot", 1150), ("cup", 100)]) == "2/2 pot + 2/2 cup"
}

test "a huge total is still given in the fewest scoops" {
  expect rounded((1 << 60) + 1, [("spoon", 2), ("pot", 1024)]) == "{(1 << 51) + 1}/2 pot"
}

// ## A model of NOTES.md, which tries every way

// A vessel is its place in the kit. With one vessel, the two are the same and `rest_halves` is 0.
data Tried { main: Int, main_halves: Int, rest: Int, rest_halves: Int, over_by: Int }

// It goes on past what's enough, and takes vessels of one size together too.
fn every_way(wanted: Int, halves: [Int]) -> List<Tried> {
  var ways = List<Tried>()
  for main, large in halves {
    for main_halves in 1..=wanted / large + 2 {
      over_by = main_halves * large - wanted
      way = Tried { main, main_halves, rest: main, rest_halves: 0, over_by }
      ways.push(way)
      for rest, small in halves {
        if rest == main or small > large { continue }
        most = max(0, -over_by) / small + 2
        for rest_halves in max(1, most - 3)..=most {
          ways.push(Tried { ..way, rest, rest_halves, over_by: over_by + rest_halves * small })
        }
      }
    }
  }

  ways.filter(way => way.over_by >= 0)
}

fn modeled(wanted: Int, halves: [Int]) -> Text? {
  smallest = try halves.find(try halves.min())
  if 4 * wanted < 2 * halves[smallest] {
    var one_in = 1
    while (one_in + 1) * wanted <= 2 * halves[smallest] { one_in += 1 }
    return "1/{one_in} {smallest}"
  }

  ways = every_way(wanted, halves)
  least = try ways.map(way => way.over_by).min()
  close = ways.filter(way => 20 * way.over_by <= wanted or way.over_by == least)
  best = try close.min_by(way => {
    (scoops, is_pair) =
      (way.main_halves.ceil_div(2) + way.rest_halves.ceil_div(2), way.rest_halves > 0)
    tie = (-halves[way.main], -way.main_halves, -halves[way.rest], way.main, way.rest)
    (is_pair or scoops > 12, scoops, is_pair, way.over_by, tie)
  })

  rest = if best.rest_halves > 0 { " + {best.rest_halves}/2 {best.rest}" } else { "" }
  "{best.main_halves}/2 {best.main}{rest}"
}

type Half = Int where 3 <= it <= 16

// Beyond 20 halves of the largest vessel, that one alone is always within 5%.
test "the measure is the one that the notes say, in any order of ticks" (halves: [Half; 3]) {
  for wanted in 1..=22 * (halves.max() else 0) {
    packed = Kit([], if wanted % 2 == 0 { ["2", "1", "0"] } else { ["1", "0", "2"] }, []).packed
    sized = packed.map(id => (id[..], 2 * halves[id.to_int() else panic("it's a place")]))
    expect (wanted, some(rounded(wanted, sized)))
      == (wanted, modeled(wanted, halves.map(half => Int(half))))
  }
}
