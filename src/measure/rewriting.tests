import ../../share/vessel { VesselDetails }
import ./loading { Serving }
import ./shorthand { kit_of, links, usual, written }

// The recipe is for 4. A pot holds 8 bowls, and a big pot 20.
fn card_for(ingredients: [Str], riders: Int, packed: [Text], chosen: Text? = none) -> Card {
  rewrite(written("Soup", 4, ingredients), kit_of(packed, usual), riders, chosen)
}

fn potfuls_for(ingredients: [Str], riders: Int, packed: [Text], chosen: Text? = none) -> Text {
  potfuls = card_for(ingredients, riders, packed, chosen: chosen).potfuls
  "{potfuls.headline()}. {potfuls.detail()}"
}

test "a pot that's exactly full is one potful, and a drop more is two" {
  expect potfuls_for(["7 bowl water", "5 ladle milk"], 4, ["pot"])
    == "1 potful in pot. It's 100% full. That leaves little room to boil."
  expect potfuls_for(["8 bowl water", "¼ spoon salt"], 4, ["pot"])
    == "2 potfuls in pot. Each is 50% full."
}

test "only what's measured into the pot counts" {
  meal: [Str] = ["6 bowl water", "9 bowl dough aside", "1 flask oil aside", "40 onions", "salt"]
  expect potfuls_for(meal, 4, ["pot", "bowl"])
    == "1 potful in pot. It's 75% full, not counting onions."
  expect potfuls_for(meal[1..], 4, ["pot"]) == "No potfuls. Nothing is measured into a pot."
}

test "everything that's counted is named, in the recipe's order" {
  meal: [Str] = ["2 turnips", "4 bowl water", "salt", "1 cup curds aside", "⅛ garlic", "3 eggs"]
  var recipe = written("Soup", 4, meal)

  // The form keeps this if an ingredient's vessel is taken away, though it no longer shows it.
  recipe.ingredients[5].in_pot = false
  expect rewrite(recipe, kit_of(["pot"], usual), 4, none).potfuls.detail()
    == "It's 50% full, not counting turnips, garlic, eggs."
}

// Ten cups fill the pot, and the recipe is for 1.
fn milk_for(riders: Int) -> Card {
  kit = kit_of(["cup", "pot"], ["10 cup = 1 pot"])
  rewrite(written("Milk", 1, ["1 cup milk"]), kit, riders, none)
}

test "a pot that's more than 90% full has little room to boil" {
  expect milk_for(27).text(false).lines()[1] == "3 potfuls in pot. Each is 90% full."
  expect milk_for(28).text(false).lines()[1]
    == "3 potfuls in pot. Each is 93% full. That leaves little room to boil."
}

test "the room to boil goes by the exact amounts, and by the suggested pot" {
  // 216 spoons are 90% of the pot.
  expect potfuls_for(["216.1 spoon water"], 4, ["pot"])
    == "1 potful in pot. It's 90% full. That leaves little room to boil."
  expect potfuls_for(["19 bowl water"], 4, ["pot", "big-pot"])
    == "1 potful in big-pot. It's 95% full. That leaves little room to boil. Or 3 potfuls in pot."
  expect potfuls_for(["16 bowl water"], 4, ["pot", "big-pot"])
    == "1 potful in big-pot. It's 80% full. Or 2 potfuls in pot."
}

test "the whole meal's line says so if the potfuls take over 2% more" {
  // Three times 8½ cups is exactly 2% over the 25 that fill 2½ pots.
  expect milk_for(25).text(true).lines()[4].starts_with("- milk: 8½ × cup — over")
  expect milk_for(25).text(false).lines()[4] == "- milk: 2½ × pot"
  expect milk_for(22).text(true).lines()[4] == "- milk: 7½ × cup — over by 1/6 × cup (2%)"
  expect milk_for(22).text(false).lines()[4]
    == "- milk: 2 × pot + 2 × cup — by the potful it takes 22½ × cup in all"
}

test "each number of a potful's measure is multiplied, and it isn't converted again" {
  // Each of 3 potfuls has 8 spoons for 7⅔. Those 24 spoons would be handier as 4 ladles.
  card = card_for(["20 bowl water", "23 spoon curds aside"], 4, ["pot", "cup", "ladle"])
  expect card.amounts(true).lines[1].quantity.text() == "½ × cup + ½ × ladle"
  expect card.text(false).lines()[5]
    == "- curds (not in the pot): 2 × cup + ½ × ladle — by the potful it takes 1½ × cup + 1½ × ladle in all"
}

test "what isn't in whole and half measures has no remark about the potfuls" {
  meal: [Str] = ["20 bowl water", "10 spoon oil", "1 flask milk aside", "½ onions", "salt"]
  card = card_for(meal, 4, ["pot", "bowl"])
  expect card.potfuls.headline() == "3 potfuls in pot"
  expect card.whole_meal.lines[1..].all(line => line.all_potfuls is none)
}

test "the best pot takes the fewest potfuls, and is the smaller in a tie" {
  packed: List<Text> = each(["pot", "big-pot"], ["big-pot", "pot"])
  expect potfuls_for(["4 bowl water"], 4, packed)
    == "1 potful in pot. It's 50% full. Or 1 potful in big-pot."
  expect potfuls_for(["4 bowl water"], 25, packed)
    == "2 potfuls in big-pot. Each is 63% full. Or 4 potfuls in pot."
}

test "a chosen pot comes first, and the others follow in their usual order" {
  kit = kit_of(["pot", "big-pot", "tiny-pot"], usual + ["4 tiny-pot = 1 pot"])
  soup = written("Soup", 4, ["5 bowl water"])
  expect rewrite(soup, kit, 4, "tiny-pot").text(false).lines()[1]
    == "3 potfuls in tiny-pot. Each is 83% full. Or 1 potful in pot. Or 1 potful in big-pot."
  expect rewrite(soup, kit, 4, "big-pot").text(false).lines()[1]
    == "1 potful in big-pot. It's 25% full. Or 1 potful in pot. Or 3 potfuls in tiny-pot."
}

test "the remarks and warnings are for the chosen pot, and the whole meal's measures stay" {
  meal: [Str] = ["3¾ bowl water", "4¼ bowl milk"]
  packed: List<Text> = ["pot", "big-pot", "bowl"]
  (suggested, hers) = (card_for(meal, 8, packed), card_for(meal, 8, packed, chosen: "pot"))
  expect suggested.potfuls.headline() == "1 potful in big-pot" and suggested.each_potful is none
  expect hers.text(true).lines()[1..7] == [
    "2 potfuls in pot. Each is 100% full. That leaves little room to boil. Or 1 potful in big-pot.",
    "",
    "For each potful:",
    "- water: 4 × bowl — over by ¼ × bowl (7%)",
    "- milk: 4½ × bowl — over by ¼ × bowl (6%)",
    "Rounded like this it goes over the brim by 6%, so hold some back.",
  ]
  expect hers.whole_meal.lines.map(it => it.quantity)
    == suggested.whole_meal.lines.map(it => it.quantity)
  expect hers.whole_meal.lines[1].potfuls_remark() == "by the potful it takes 9 × bowl in all"
}

test "a choice that the card doesn't list changes nothing" {
  packed: List<Text> = ["big-pot", "bowl", "tiny-pot"]
  meal: [Str] = each(["9 bowl water"], ["1 flask oil"], ["2 onions"])
  chosen: Text = each("pot", "bowl", "tiny-pot", "")
  expect card_for(meal, 4, packed, chosen: chosen) == card_for(meal, 4, packed)
  expect not can_use(chosen, written("Soup", 4, meal), kit_of(packed, usual))
}

test "potfuls aren't guessed" {
  expect potfuls_for(["4 bowl water"], 4, ["bowl"]) == "Potfuls unknown. No pot is packed."
  expect potfuls_for(["4 bowl water", "1 flask oil"], 4, ["pot", "flask"])
    == "Potfuls unknown. No confirmed comparison leads from the measure of oil to a packed pot."
}

test "of ingredients that lead to different pots, the first and the first that differs are named" {
  meal: [Str] = [
    "2 onions", "1 flask oil aside", "4 bowl water", "1 cup milk", "1 tiny-pot tea",
    "1 tiny-pot salt",
  ]
  expect potfuls_for(meal, 4, ["tiny-pot", "pot"])
    == "Potfuls unknown. No confirmed comparison leads from the measure of water to the measure of tea."
  expect potfuls_for(meal + ["1 flask butter", "1 dipper curds"], 4, ["tiny-pot", "pot"])
    == "Potfuls unknown. No confirmed comparison leads from the measure of butter, curds to a packed pot."
}

test "there's a warning if rounding takes the meal over the brim" {
  // 3¾ and 4¼ bowls fill the pot, but both round up. So do the halves of 7½ and 8½.
  meal: [Str] = ["3¾ bowl water", "4¼ bowl milk"]
  expect card_for(meal, 4, ["pot", "bowl"]).whole_meal.overflow == "6%"
  expect card_for(meal, 4, ["pot", "bowl", "spoon"]).whole_meal.overflow is none
  doubled = card_for(meal, 8, ["pot", "bowl"])
  expect doubled.whole_meal.overflow is none and doubled.amounts(true).overflow == "6%"
}

test "the warning about the brim goes by the measure that fits" {
  // Each meal just fills the pot. The first one's milk is exactly ½ cup + 1½ ladles, where 1½ cups
  // would spill. The second one's is a little under ½ cup + 1 ladle, where 1 cup wouldn't.
  packed: List<Text> = ["pot", "cup", "ladle"]
  expect card_for(["1.4 cup milk", "22.6 cup water"], 4, packed).whole_meal.overflow is none
  expect card_for(["1.8 ladle milk", "38.2 ladle water"], 4, packed).whole_meal.overflow is not none
}

test "a card is copied with its differences, for the meal or for each potful" {
  card = card_for(["5 bowl water", "1 cup curds aside", "1 onions", "salt"], 10, ["pot", "bowl"])
  expect card.text(false) == """
    Soup, for 10 riders
    2 potfuls in pot. Each is 78% full, not counting onions.

    For the whole meal:
    - water: 1½ × pot + ½ × bowl — by the potful it takes 13 × bowl in all
    - curds (not in the pot): 1 × bowl — over by 1/6 × bowl (20%)
    - onions: 2½ — by the potful it takes 3 in all
    - salt: to taste

    1. Boil.
    2. Serve.
    """
  expect card.text(true).lines()[3..7] == [
    "For each potful:",
    "- water: 6½ × bowl — over by ¼ × bowl (4%)",
    "- curds (not in the pot): ½ × bowl — over by 1/12 × bowl (20%)",
    "- onions: 1½ — over by ¼ (20%)",
  ]
}

// In books from the first releases, the sample's ids are words, which sort after any newer id.
test "of two vessels of one size, an old sample's is used before one that was added later" {
  later = "0668a13e0934b04e672fb4e8114c3841"
  camp = ["small-pot", later].map(id => Vessel {
    id,
    details: VesselDetails { name: id, kind: :pot, color: :tin },
  })

  comparisons = links(["1 {later} = 1 small-pot", "100 spoon = 1 small-pot"])
  spoon = Vessel {
    id: "spoon",
    details: VesselDetails { name: "Spoon", kind: :spoon, color: :tin },
  }

  kit = Kit(camp + [spoon], [later, "small-pot"], comparisons)
  soup = written("Soup", 4, ["50 spoon water", "1 spoon salt"])
  card = rewrite(soup, kit, 4, none)
  expect card.potfuls.pots().map(pot => pot.id) == ["small-pot", later]
  expect card.whole_meal.lines.map(it => it.quantity.text())
    == ["½ × small-pot", "1/100 × small-pot"]
  load = loading.total([Serving { recipe: soup, riders: 4, pot: none }], kit)
  expect load.map(it => it.parts[0].quantity.text()) == ["1/100 × small-pot", "½ × small-pot"]
}
