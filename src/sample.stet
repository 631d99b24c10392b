// A sample camp, which the head cook can load into an empty book to see how it all works.
import calls
import server/backend { Tx, User }
import ../share/figures { Figures }
import ../share/recipe { RecipeDetails }
import ../share/vessel { VesselDetails }
import ./access
import ./comparisons
import ./recipes
import ./sample_recipes { amount }
import ./state { SavedComparison, State }
import ./vessels

// The sample's comparisons and recipes call each vessel by its short name.
const shelf: List<(Text, VesselDetails)> = [
  ("spoon", VesselDetails { name: "Horn spoon", kind: :spoon, color: :white }),
  ("ladle", VesselDetails { name: "Birch ladle", kind: :ladle, color: :wood }),
  ("mug", VesselDetails { name: "Tin mug", kind: :cup, color: :tin, note: "A horse stood on it" }),
  ("blue-bowl", VesselDetails { name: "Blue bowl", kind: :bowl, color: :blue, note: "Chipped" }),
  ("red-bowl", VesselDetails { name: "Red tea bowl", kind: :bowl, color: :red }),
  ("jug", VesselDetails { name: "Copper jug", kind: :jug, color: :copper }),
  ("small-pot", VesselDetails { name: "Small pot", kind: :pot, color: :green }),
  ("iron-pot", VesselDetails { name: "Iron pot", kind: :pot, color: :black }),
]

const confirmed: [(Str, Str, Str, Str)] = [
  ("8", "spoon", "1", "ladle"),
  ("5", "ladle", "1", "blue-bowl"),
  ("7", "mug", "3", "blue-bowl"),
  ("6", "mug", "1", "jug"),
  ("7", "blue-bowl", "1", "small-pot"),
  ("2½", "small-pot", "1", "iron-pot"),
]

// One of these would join the red bowl to the rest, and the other disagrees with what's confirmed.
const waiting: [(Str, Str, Str, Str)] = [
  ("1½", "ladle", "1", "red-bowl"), ("18", "blue-bowl", "1", "iron-pot"),
]

export query may_load(user: User, db: State) -> Bool {
  access.sample_refusal(db, access.reader(user)) is none
}

export mutation load(_user: User, edit db: State, edit tx: Tx) {
  if access.sample_refusal(db, access.writer(tx)) is some(reason) { fail calls.forbidden(reason) }
  var ids = Map<Text, Text>()
  for (short_name, details) in shelf { ids[short_name] = vessels.insert(edit db, edit tx, details) }

  for row in confirmed {
    saved = SavedComparison { ..recorded(row, ids, tx), status: :confirmed, decided_by: tx.user_id }
    _ = comparisons.insert(edit db, edit tx, saved)
  }

  for row in waiting {
    _ = comparisons.insert(edit db, edit tx, recorded(row, ids, tx))
  }

  for recipe in sample_recipes.all() { _ = recipes.insert(edit db, edit tx, with_ids(recipe, ids)) }
  comparisons.check_agreement(db)
}

fn recorded(row: (Str, Str, Str, Str), ids: Map<Text, Text>, tx: Tx) -> SavedComparison {
  (poured_count, poured, filled_count, filled) = row
  figures = Figures {
    poured_count: amount(poured_count),
    poured: id_of(poured, ids),
    filled_count: amount(filled_count),
    filled: id_of(filled, ids),
  }

  SavedComparison { figures, note: "", recorded_by: tx.user_id, recorded_at: tx.now }
}

fn with_ids(take recipe: RecipeDetails, ids: Map<Text, Text>) -> RecipeDetails {
  for edit ingredient in recipe.ingredients {
    ingredient.vessel = ingredient.vessel.map(short_name => id_of(short_name, ids))
  }

  recipe
}

fn id_of(short_name: Str, ids: Map<Text, Text>) -> Text {
  ids.get(short_name) else panic("the sample misspells a vessel")
}
