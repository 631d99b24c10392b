import ./rewriting { rewrite }
import ./shorthand { card_for, kit_of, potfuls_for, usual, written }

test "a pot that's exactly full is one potful, and a drop more is two" {
  expect potfuls_for(["7 bowl water", "5 ladle milk"], 4, ["pot"])
    == "1 potful in pot. It's 100% full. That leaves little room to boil."
  expect potfuls_for(["8 bowl water", "¼ spoon salt"], 4, ["pot"])
    == "2 potfuls in pot. Each is 50% full."
}

test "only what's measured into the pot counts" {
  meal: [Str] = ["6 bowl water", "9 bowl dough aside", "1 flask oil aside", "40 onions", "salt"]
  expect potfuls_for(meal, 4, ["pot", "bowl"])
    == "1 potful in pot. It's 75% full, not counting onions."
  expect potfuls_for(meal[1..], 4, ["pot"]) == "No potfuls. Nothing is measured into a pot."
}

test "the best pot takes the fewest potfuls, and is the smaller in a tie" {
  packed: List<Text> = each(["pot", "big-pot"], ["big-pot", "pot"])
  expect potfuls_for(["4 bowl water"], 4, packed)
    == "1 potful in pot. It's 50% full. Or 1 potful in big-pot."
  expect potfuls_for(["4 bowl water"], 25, packed)
    == "2 potfuls in big-pot. Each is 63% full. Or 4 potfuls in pot."
}

test "a chosen pot comes first, and the others follow in their usual order" {
  kit = kit_of(["pot", "big-pot", "tiny-pot"], usual + ["4 tiny-pot = 1 pot"])
  soup = written("Soup", 4, ["5 bowl water"])
  expect rewrite(soup, kit, 4, "tiny-pot").text(false).lines()[1]
    == "3 potfuls in tiny-pot. Each is 83% full. Or 1 potful in pot. Or 1 potful in big-pot."
  expect rewrite(soup, kit, 4, "big-pot").text(false).lines()[1]
    == "1 potful in big-pot. It's 25% full. Or 1 potful in pot. Or 3 potfuls in tiny-pot."
}

test "a choice that the card doesn't list changes nothing" {
  packed: List<Text> = ["big-pot", "bowl", "tiny-pot"]
  meal: [Str] = each(["9 bowl water"], ["1 flask oil"], ["2 onions"])
  chosen: Text = each("pot", "bowl", "tiny-pot", "")
  expect card_for(meal, 4, packed, chosen: chosen) == card_for(meal, 4, packed)
  expect not can_use(chosen, written("Soup", 4, meal), kit_of(packed, usual))
}
