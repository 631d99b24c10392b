import ../../share/vessel { Vessel, VesselDetails }
import ./loading { Serving }
import ./shorthand { card_for, links, milk_for, written }

test "the whole meal's line says so if the potfuls take over 2% more" {
  // Three times 8½ cups is exactly 2% over the 25 that fill 2½ pots.
  expect milk_for(25).text(true).lines()[4].starts_with("- milk: 8½ × cup — over")
  expect milk_for(25).text(false).lines()[4] == "- milk: 2½ × pot"
  expect milk_for(22).text(true).lines()[4] == "- milk: 7½ × cup — over by 1/6 × cup (2%)"
  expect milk_for(22).text(false).lines()[4]
    == "- milk: 2 × pot + 2 × cup — by the potful it takes 22½ × cup in all"
}

test "each number of a potful's measure is multiplied, and it isn't converted again" {
  // Each of 3 potfuls has 8 spoons for 7⅔. Those 24 spoons would be handier as 4 ladles.
  card = card_for(["20 bowl water", "23 spoon curds aside"], 4, ["pot", "cup", "ladle"])
  expect card.amounts(true).lines[1].quantity.text() == "½ × cup + ½ × ladle"
  expect card.text(false).lines()[5]
    == "- curds (not in the pot): 2 × cup + ½ × ladle — by the potful it takes 1½ × cup + 1½ × ladle in all"
}

test "what isn't in whole and half measures has no remark about the potfuls" {
  meal: [Str] = ["20 bowl water", "10 spoon oil", "1 flask milk aside", "½ onions", "salt"]
  card = card_for(meal, 4, ["pot", "bowl"])
  expect card.potfuls.headline() == "3 potfuls in pot"
  expect card.whole_meal.lines[1..].all(line => line.all_potfuls is none)
}

test "the remarks and warnings are for the chosen pot, and the whole meal's measures stay" {
  meal: [Str] = ["3¾ bowl water", "4¼ bowl milk"]
  packed: List<Text> = ["pot", "big-pot", "bowl"]
  (suggested, hers) = (card_for(meal, 8, packed), card_for(meal, 8, packed, chosen: "pot"))
  expect suggested.potfuls.headline() == "1 potful in big-pot" and suggested.each_potful is none
  expect hers.text(true).lines()[1..7] == [
    "2 potfuls in pot. Each is 100% full. That leaves little room to boil. Or 1 potful in big-pot.",
    "",
    "For each potful:",
    "- water: 4 × bowl — over by ¼ × bowl (7%)",
    "- milk: 4½ × bowl — over by ¼ × bowl (6%)",
    "Rounded like this it goes over the brim by 6%, so hold some back.",
  ]
  expect hers.whole_meal.lines.map(it => it.quantity)
    == suggested.whole_meal.lines.map(it => it.quantity)
  expect hers.whole_meal.lines[1].potfuls_remark() == "by the potful it takes 9 × bowl in all"
}

test "there's a warning if rounding takes the meal over the brim" {
  // 3¾ and 4¼ bowls fill the pot, but both round up. So do the halves of 7½ and 8½.
  meal: [Str] = ["3¾ bowl water", "4¼ bowl milk"]
  expect card_for(meal, 4, ["pot", "bowl"]).whole_meal.overflow == "6%"
  expect card_for(meal, 4, ["pot", "bowl", "spoon"]).whole_meal.overflow is none
  doubled = card_for(meal, 8, ["pot", "bowl"])
  expect doubled.whole_meal.overflow is none and doubled.amounts(true).overflow == "6%"
}

test "the warning about the brim goes by the measure that fits" {
  // Each meal just fills the pot. The first one's milk is exactly ½ cup + 1½ ladles, where 1½ cups
  // would spill. The second one's is a little under ½ cup + 1 ladle, where 1 cup wouldn't.
  packed: List<Text> = ["pot", "cup", "ladle"]
  expect card_for(["1.4 cup milk", "22.6 cup water"], 4, packed).whole_meal.overflow is none
  expect card_for(["1.8 ladle milk", "38.2 ladle water"], 4, packed).whole_meal.overflow is not none
}

test "a card is copied with its differences, for the meal or for each potful" {
  card = card_for(["5 bowl water", "1 cup curds aside", "1 onions", "salt"], 10, ["pot", "bowl"])
  expect card.text(false) == """
    Soup, for 10 riders
    2 potfuls in pot. Each is 78% full, not counting onions.

    For the whole meal:
    - water: 1½ × pot + ½ × bowl — by the potful it takes 13 × bowl in all
    - curds (not in the pot): 1 × bowl — over by 1/6 × bowl (20%)
    - onions: 2½ — by the potful it takes 3 in all
    - salt: to taste

    1. Boil.
    2. Serve.
    """
  expect card.text(true).lines()[3..7] == [
    "For each potful:",
    "- water: 6½ × bowl — over by ¼ × bowl (4%)",
    "- curds (not in the pot): ½ × bowl — over by 1/12 × bowl (20%)",
    "- onions: 1½ — over by ¼ (20%)",
  ]
}

// In books from the first releases, the sample's ids are words, which sort after any newer id.
test "of two vessels of one size, an old sample's is used before one that was added later" {
  later = "0668a13e0934b04e672fb4e8114c3841"
  camp = ["small-pot", later].map(id => Vessel {
    id,
    details: VesselDetails { name: id, kind: :pot, color: :tin },
  })

  comparisons = links(["1 {later} = 1 small-pot", "100 spoon = 1 small-pot"])
  spoon = Vessel {
    id: "spoon",
    details: VesselDetails { name: "Spoon", kind: :spoon, color: :tin },
  }

  kit = Kit(camp + [spoon], [later, "small-pot"], comparisons)
  soup = written("Soup", 4, ["50 spoon water", "1 spoon salt"])
  card = rewrite(soup, kit, 4, none)
  expect card.potfuls.pots().map(pot => pot.id) == ["small-pot", later]
  expect card.whole_meal.lines.map(it => it.quantity.text())
    == ["½ × small-pot", "1/100 × small-pot"]
  load = loading.total([Serving { recipe: soup, riders: 4, pot: none }], kit)
  expect load.map(it => it.parts[0].quantity.text()) == ["1/100 × small-pot", "½ × small-pot"]
}
