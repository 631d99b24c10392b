// Each vessel is given by its name and its whole size, which has to be even.
fn measures(kit: [(Str, Int)]) -> List<Measure> {
  kit.map(((vessel, size)) => Measure { vessel, half: nat(size / 2) })
}

fn rounded(wanted: Int, kit: [(Str, Int)], written_in: Str = "") -> Text {
  way = round(nat(wanted), measures(kit), written_in) else return "too little"
  rest = way.rest.map(it => " + {it.halves}/2 {it.measure.vessel}") else ""
  gap = match way.gap(nat(wanted)) {
    :exact => ""
    :short(by) => ", {by} short"
    :over(by) => ", {by} over"
  }

  "{way.main.halves}/2 {way.main.measure.vessel}{rest}{gap}"
}

test "one vessel gives the nearest half, and a tie goes up" {
  expect rounded(150, [("ladle", 100)]) == "3/2 ladle"
  expect rounded(174, [("ladle", 100)]) == "3/2 ladle, 24 short"
  expect rounded(175, [("ladle", 100)]) == "4/2 ladle, 25 over"
}

test "an amount isn't rounded away to nothing" {
  expect rounded(25, [("ladle", 100)]) == "1/2 ladle, 25 over"
  expect rounded(24, [("bowl", 500), ("ladle", 100)]) == "too little"
  expect rounded(24, []) == "too little"
}

test "a large amount is measured with a large vessel, and made up with a small one" {
  kit: [(Str, Int)] = [("spoon", 20), ("bowl", 500), ("ladle", 100)]
  expect rounded(2100, kit) == "8/2 bowl + 2/2 ladle"
  expect rounded(2290, kit) == "9/2 bowl + 4/2 spoon"
  expect rounded(10_100, kit) == "40/2 bowl + 2/2 ladle"
}

test "the recipe's own vessel is kept, unless that's tedious or less exact" {
  kit: [(Str, Int)] = [("bowl", 500), ("ladle", 100)]
  expect rounded(1000, kit, written_in: "ladle") == "20/2 ladle"
  expect rounded(1000, kit, written_in: "cup") == "4/2 bowl"
  expect rounded(1500, kit, written_in: "ladle") == "6/2 bowl"
  expect rounded(300, kit, written_in: "bowl") == "6/2 ladle"

  with_pot = kit + [("pot", 3500)]
  expect rounded(1850, with_pot, written_in: "bowl") == "7/2 bowl + 2/2 ladle"
  expect rounded(1850, with_pot, written_in: "cup") == "1/2 pot + 2/2 ladle"
}

test "a simple way wins within 2%, and the closest wins beyond it" {
  kit: [(Str, Int)] = [("bowl", 500), ("spoon", 14)]
  expect rounded(1020, kit) == "4/2 bowl, 20 short"
  expect rounded(1022, kit) == "4/2 bowl + 3/2 spoon, 1 short"
  expect rounded(260, [("bowl", 500), ("cup", 160)]) == "1/2 bowl, 10 short"
}

type Volume = Int where 1 <= it <= 5_000
type Half = Int where 1 <= it <= 300

test "no count of one vessel is closer, beyond the tolerance" (wanted: Volume, halves: [Half; 3]) {
  way = round(nat(wanted), measures(halves.map(half => ("any", 2 * half))), "") else {
    expect halves.all(half => half > 2 * wanted)
    return
  }

  miss = capped(way.miss(nat(wanted)))
  for half in halves {
    for count in 1..=wanted / half + 1 {
      expect 50 * miss <= wanted or miss <= (count * half - wanted).abs()
    }
  }
}
