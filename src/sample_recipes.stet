// The sample camp's recipes, which call their vessels by the short names in sample.stet.
import ../share/amount { Amount }
import ../share/recipe { Ingredient, RecipeDetails, Title }

pub fn all() -> List<RecipeDetails> { [noodle_soup(), tsuivan(), bantan(), milk_tea(), boortsog()] }

fn noodle_soup() -> RecipeDetails {
  RecipeDetails {
    title: "Guriltai shöl",
    course: :main,
    serves: 6,
    about: "Noodle soup with dried beef, for the night after a river crossing.",
    ingredients: [
      measured(1, "Water", "6", "blue-bowl"),
      measured(2, "Borts, crumbled", "2", "mug"),
      measured(3, "Flour, for the noodles", "2", "blue-bowl"),
      measured(4, "Salt", "2", "spoon"),
      Ingredient { id: 5, name: "Onions", amount: amount("2") },
      Ingredient { id: 6, name: "Wild chives" },
    ],
    method: """
      Soak the borts in the water while the horses are unsaddled.
      Knead the flour into a stiff dough, roll it thin and cut it into strips.
      Boil the borts with the onions and salt until it's soft.
      Drop in the noodles, and serve when they float.
      """,
  }
}

fn tsuivan() -> RecipeDetails {
  RecipeDetails {
    title: "Tsuivan",
    course: :main,
    serves: 4,
    about: "Noodles steamed over mutton. Keep the lid on, whoever asks.",
    ingredients: [
      measured(1, "Mutton, sliced", "1½", "blue-bowl"),
      measured(2, "Carrot and cabbage", "1", "blue-bowl"),
      measured(3, "Flour, for the noodles", "4", "mug"),
      measured(4, "Water", "3", "ladle"),
      measured(5, "Oil", "4", "spoon"),
      Ingredient { id: 6, name: "Salt and pepper" },
    ],
    method: """
      Roll the dough thin, brush it with half of the oil, and cut it into noodles.
      Brown the mutton and vegetables in the rest, and add the water.
      Lay the noodles on top, cover, and steam for a quarter of an hour.
      """,
  }
}

fn bantan() -> RecipeDetails {
  RecipeDetails {
    title: "Bantan",
    course: :breakfast,
    serves: 4,
    about: "A thick soup of flour crumbs, for cold mornings and sore heads.",
    ingredients: [
      measured(1, "Water", "1", "jug"),
      measured(2, "Mutton, chopped small", "3", "ladle"),
      measured(3, "Flour", "1", "mug"),
      measured(4, "Salt", "1", "spoon"),
    ],
    method: """
      Simmer the mutton in the salted water.
      Rub the flour with wet hands until it makes crumbs.
      Stir them in slowly, and cook until it's thick.
      """,
  }
}

fn milk_tea() -> RecipeDetails {
  RecipeDetails {
    title: "Süütei tsai",
    course: :drink,
    serves: 8,
    about: "Salted milk tea. The first ladleful goes to the sky.",
    ingredients: [
      measured(1, "Water", "1½", "jug"),
      measured(2, "Milk", "5", "mug"),
      measured(3, "Brick tea, shaved", "1", "ladle"),
      measured(4, "Salt", "1", "spoon"),
    ],
    method: """
      Boil the tea in the water, and add the milk and salt.
      Lift it high with the ladle and pour it back, until it foams.
      """,
  }
}

fn boortsog() -> RecipeDetails {
  RecipeDetails {
    title: "Boortsog",
    course: :bread,
    serves: 10,
    about: "Fried dough that keeps for a week in a saddlebag.",
    ingredients: [
      Ingredient { ..measured(1, "Flour", "3", "blue-bowl"), in_pot: false },
      Ingredient { ..measured(2, "Warm milk", "2", "mug"), in_pot: false },
      Ingredient { ..measured(3, "Sugar", "1", "red-bowl"), in_pot: false },
      measured(4, "Tallow, for frying", "2", "blue-bowl"),
    ],
    method: """
      Knead the flour, milk and sugar, and rest the dough under a cloth.
      Cut it into fingers, and fry a few at a time until they're golden.
      """,
  }
}

fn measured(id: Int, name: Title, count: Str, vessel: Str) -> Ingredient {
  Ingredient { id, name, amount: amount(count), vessel }
}

pub fn amount(text: Str) -> Amount {
  Amount.read(text) else panic("the sample misspells an amount")
}
