import ./shorthand { halves_in, kit_of, usual, written }

// The line is from a recipe for 4.
fn rewritten(line: Str, riders: Int, packed: [Text]) -> Text {
  ingredient = written("Dish", 4, [line]).ingredients[0]
  quantity =
    rewrite(ingredient, kit_of(packed, usual), Scale { riders, serves: nat(4) }).line.quantity
  if quantity.remark() is some(remark) { "{quantity.text()}; {remark}" } else { quantity.text() }
}

test "an amount is scaled, and converted through vessels that aren't packed" {
  expect rewritten("2 bowl rice", 4, ["bowl", "ladle"]) == "2 × bowl"
  expect rewritten("3 cup rice", 6, ["ladle"]) == "7½ × ladle"
  expect rewritten("1 pot water", 9, ["ladle", "bowl"]) == "18 × bowl"
  expect rewritten("7 ladle milk", 12, ["ladle", "bowl"]) == "4 × bowl + 1 × ladle"
}

test "less of the larger vessel is taken, where that fits better" {
  milk = written("Dish", 10, ["1 cup milk"]).ingredients[0]
  kit = kit_of(["cup", "dipper"], ["5 dipper = 3 cup"])
  quantity = rewrite(milk, kit, Scale { riders: 11, serves: nat(10) }).line.quantity
  expect quantity.text() == "½ × cup + 1 × dipper" and quantity.remark() is none
}

test "a shortfall or an excess is shown, however small" {
  expect rewritten("1 cup milk", 4, ["ladle"]) == "1½ × ladle; short by 1/6 × ladle (10%)"
  expect rewritten("2 cup milk", 4, ["ladle"]) == "3½ × ladle; over by 1/6 × ladle (5%)"
  expect rewritten("301 spoon milk", 4, ["bowl"]) == "10 × bowl; short by 1/30 × bowl (under 1%)"
}

test "rounding happens once, at the end" {
  // Rounding a cup to 1½ ladles before scaling would give 4½.
  expect rewritten("1 cup milk", 12, ["ladle"]) == "5 × ladle"

  // Rounding ¼ bowl to ½ before converting would give 15.
  expect rewritten("1 bowl milk", 1, ["spoon"]) == "7½ × spoon"
}

test "what can't be measured is said to be so, and isn't guessed" {
  expect rewritten("1 spoon salt", 4, ["pot", "bowl"])
    == "1/30 × bowl; too little to measure in halves, so judge it by eye"
  expect rewritten("1½ flask oil", 5, ["bowl"]).starts_with("1⅞ × flask; not packed")
  expect rewritten("1 bowl rice", 4, each([], ["flask"])).starts_with("1 × bowl; not packed")
}

test "a difference, or an amount that isn't converted, can still be a decimal" {
  expect rewritten("7 spoon milk", 23, ["bowl"]) == "1½ × bowl; over by about 0.16 × bowl (12%)"
  expect rewritten("0.1 flask oil", 7, ["bowl"]).starts_with("about 0.18 × flask; not packed")
}

test "a packed vessel needs no comparison to measure its own amounts" {
  expect rewritten("1½ flask oil", 5, ["bowl", "flask"]) == "2 × flask; over by ⅛ × flask (7%)"
}

test "things that are counted are scaled and rounded to halves" {
  expect rewritten("3 onions", 6, []) == "4½"
  expect rewritten("3 onions", 7, []) == "5½; over by ¼ (5%)"
  expect rewritten("½ onions", 1, []).starts_with("⅛; too little")
  expect rewritten("salt", 7, []) == "to taste"
}

type Small = Int where 1 <= it <= 40

// The model knows each vessel's true size, and reads the answer back from the words that are shown.
test "what's shown is as close to the true amount as it says" (
  count: Small,
  riders: Small,
  serves: Small,
  is_packed: [Bool; 5],
) {
  true_sizes: List<(Text, Int)> = [
    ("spoon", 1), ("ladle", 6), ("cup", 10), ("bowl", 30), ("pot", 240),
  ]
  size_of = Map.of(true_sizes, it => (it.0, it.1))
  packed = size_of.keys().filter(name => is_packed[size_of.keys().find(name) else 0])
  source = each("spoon", "cup", "bowl")
  ingredient = written("Dish", serves, ["{count} {source} rice"]).ingredients[0]
  quantity =
    rewrite(ingredient, kit_of(packed, usual), Scale { riders, serves: nat(serves) }).line.quantity

  // These are in 120ths of a spoon, times `serves`.
  wanted = 120 * count * (size_of.get(source) else 0) * riders
  quarter = 30 * serves * (packed.map(name => size_of.get(name) else 0).min() else 0)
  :measured(measured) = quantity else {
    expect if packed.is_empty() {
      quantity is :unconverted(_)
    } else {
      quantity is :too_little(_) and wanted < quarter
    }

    return
  }

  var shown = 0
  for portion in measured.counts {
    name = portion.vessel?.id else ""
    expect packed.has(name)
    shown += 60 * halves_in(portion.number) * (size_of.get(name) else 0) * serves
  }

  expect (shown - wanted).abs() <= max(quarter, wanted / 50)
  expect measured.difference?.is_short == if shown == wanted { none } else { some(shown < wanted) }
  if 50 * (shown - wanted).abs() <= wanted { return }

  // Nothing that one or two of the packed vessels can measure is closer.
  halves = packed.map(name => 60 * (size_of.get(name) else 0) * serves)
  volumes = halves.map(half => List.filled_by(wanted / half + 2, n => n * half))
  for first in volumes.flat_map(it => it.filter(volume => volume > 0)) {
    for seconds in volumes {
      expect seconds.all(second => (first + second - wanted).abs() >= (shown - wanted).abs())
    }
  }
}

// `per_whole` is how many of the line's amount make one of the packed vessel, or one onion.
test "whatever is judged by eye is a fraction, and the nearest 1/N if it isn't a plain one" (
  riders: Small,
  serves: Small,
) {
  (line, packed, per_whole) = each(
    ("1 onions", "pot", 1),
    ("1 spoon salt", "spoon", 1),
    ("1 spoon salt", "ladle", 6),
    ("1 spoon salt", "bowl", 30),
  )
  ingredient = written("Dish", serves, [line]).ingredients[0]
  scale = Scale { riders, serves: nat(serves) }
  :too_little(count) = rewrite(ingredient, kit_of([packed], usual), scale).line.quantity else return

  // The exact amount is riders / whole.
  whole = serves * per_whole
  is_plain = whole % riders == 0 or List.filled_by(16, n => n + 1).any(n => n * riders % whole == 0)
  if is_plain {
    (top, bottom) = fraction_in(count.number)
    expect top * whole == bottom * riders
  } else {
    expect count.number == "about 1/{(2 * whole + riders) / (2 * riders)}"
  }
}

// Panics unless it's a fraction under a quarter, such as "⅛" or "2/9".
fn fraction_in(number: Str) -> (Int, Int) {
  if number == "⅛" { return (1, 8) }
  (top, bottom) = number.cut('/')
  (top.to_int() else panic("no top"), bottom?.to_int() else panic("no bottom"))
}
