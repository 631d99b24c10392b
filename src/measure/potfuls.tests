import ./rewriting { rewrite }
import ./shorthand { kit_of, milk_for, potfuls_for, usual, written }

test "everything that's counted is named, in the recipe's order" {
  meal: [Str] = ["2 turnips", "4 bowl water", "salt", "1 cup curds aside", "⅛ garlic", "3 eggs"]
  var recipe = written("Soup", 4, meal)

  // The form keeps this if an ingredient's vessel is taken away, though it no longer shows it.
  recipe.ingredients[5].in_pot = false
  expect rewrite(recipe, kit_of(["pot"], usual), 4, none).potfuls.detail()
    == "It's 50% full, not counting turnips, garlic, eggs."
}

test "a pot that's more than 90% full has little room to boil" {
  expect milk_for(27).text(false).lines()[1] == "3 potfuls in pot. Each is 90% full."
  expect milk_for(28).text(false).lines()[1]
    == "3 potfuls in pot. Each is 93% full. That leaves little room to boil."
}

test "the room to boil goes by the exact amounts, and by the suggested pot" {
  // 216 spoons are 90% of the pot.
  expect potfuls_for(["216.1 spoon water"], 4, ["pot"])
    == "1 potful in pot. It's 90% full. That leaves little room to boil."
  expect potfuls_for(["19 bowl water"], 4, ["pot", "big-pot"])
    == "1 potful in big-pot. It's 95% full. That leaves little room to boil. Or 3 potfuls in pot."
  expect potfuls_for(["16 bowl water"], 4, ["pot", "big-pot"])
    == "1 potful in big-pot. It's 80% full. Or 2 potfuls in pot."
}

test "potfuls aren't guessed" {
  expect potfuls_for(["4 bowl water"], 4, ["bowl"]) == "Potfuls unknown. No pot is packed."
  expect potfuls_for(["4 bowl water", "1 flask oil"], 4, ["pot", "flask"])
    == "Potfuls unknown. No confirmed comparison leads from the measure of oil to a packed pot."
}

test "of ingredients that lead to different pots, the first and the first that differs are named" {
  meal: [Str] = [
    "2 onions", "1 flask oil aside", "4 bowl water", "1 cup milk", "1 tiny-pot tea",
    "1 tiny-pot salt",
  ]
  expect potfuls_for(meal, 4, ["tiny-pot", "pot"])
    == "Potfuls unknown. No confirmed comparison leads from the measure of water to the measure of tea."
  expect potfuls_for(meal + ["1 flask butter", "1 dipper curds"], 4, ["tiny-pot", "pot"])
    == "Potfuls unknown. No confirmed comparison leads from the measure of butter, curds to a packed pot."
}
