// The recipe book. Everything here is about the originals, in the vessels that they're written in.
import calls { Edit, Seen }
import text_search
import server/backend { Tx, User }
import ../share/recipe { Course, max_ingredients, RecipeDetails }
import ../share/vessel { Vessel }
import ./access
import ./account
import ./state { SavedRecipe, State }

// The book's screen lists them all.
const max_recipes = 500

pub data Summary {
  key id: Text,
  title: Text,
  course: Course,
  about: Text,
  serves: Int,
  author: Text,
  ingredients: List<Text>,
  vessels: List<Vessel>,
}

// What a deletion is decided on.
pub data RecipeVersion { key id: Text, revision: Int }

pub data Recipe {
  version: RecipeVersion,
  details: RecipeDetails,
  vessels: List<Vessel>,
  author: Text,
  changed_by: Text,
  changed_at: Moment,
  may_change: Bool,
}

export query list(_user: User, db: State) -> List<Summary> {
  by_title(db).map(((id, saved)) => Summary {
    id,
    title: saved.details.title,
    course: saved.details.course,
    about: saved.details.about,
    serves: saved.details.serves,
    author: account.name_of(db, saved.author_id),
    ingredients: saved.details.ingredients.map(ingredient => Text(ingredient.name)),
    vessels: saved.details.vessels().map(it => db.vessel(it)),
  })
}

pub fn by_title(db: State) -> List<(Text, SavedRecipe)> {
  claim every row in result { db.recipes.row(row.0) == row.1 }

  rows = db.recipes.all().map(row => (row.key(), row.value()))
  rows.sorted_by(row => text_search.fold(row.1.details.title))
}

export query one(user: User, db: State, id: Text) -> Recipe {
  saved = access.recipe(db, id)
  Recipe {
    version: RecipeVersion { id, revision: saved.revision },
    details: saved.details,
    vessels: saved.details.vessels().map(it => db.vessel(it)),
    author: account.name_of(db, saved.author_id),
    changed_by: account.name_of(db, saved.changed_by),
    changed_at: saved.changed_at,
    may_change: access.may_change_recipe(access.reader(user), saved),
  }
}

// Refuses whoever couldn't save their changes, before they've typed any.
export query to_edit(user: User, db: State, id: Text) -> RecipeDetails {
  access.recipe_to_change(db, access.reader(user), id).details
}

export mutation add(_user: User, edit db: State, edit tx: Tx, details: RecipeDetails) -> Text {
  insert(edit db, edit tx, details)
}

pub fn insert(edit db: State, edit tx: Tx, details: RecipeDetails) -> Text {
  if db.recipes.size() >= max_recipes {
    fail calls.invalid("The book is full, at {max_recipes} recipes. Delete an old one first.")
  }

  check_ingredients(db, details)
  id = tx.new_id()
  db.recipes.insert(id, SavedRecipe {
    details,
    author_id: tx.user_id,
    changed_by: tx.user_id,
    changed_at: tx.now,
  })

  id
}

export mutation update(
  _user: User,
  edit db: State,
  edit tx: Tx,
  id: Text,
  change: Edit<RecipeDetails>,
) -> RecipeDetails {
  saved = access.recipe_to_change(db, access.writer(tx), id)
  details = change.over(saved.details)
  check_ingredients(db, details)
  if details != saved.details {
    db.recipes.put(id, SavedRecipe {
      ..saved,
      details,
      changed_by: tx.user_id,
      changed_at: tx.now,
      revision: saved.revision + 1,
    })
  }

  details
}

export mutation delete(_user: User, edit db: State, edit tx: Tx, seen: Seen<RecipeVersion>) {
  id = seen.value.id
  saved = access.recipe_to_change(db, access.writer(tx), id)
  seen.check_unchanged(RecipeVersion { id, revision: saved.revision })
  db.recipes.remove(id)
}

fn check_ingredients(db: State, details: RecipeDetails) {
  claim if succeeds {
    every ingredient in details.ingredients {
      if ingredient.vessel is some(id) { db.vessels.has(id) }
    }
  }

  ingredients = details.ingredients
  if not (1 <= ingredients.size <= max_ingredients) {
    fail calls.invalid("A recipe needs from 1 to {max_ingredients} ingredients.")
  }

  if Set.of(ingredients.map(it => it.id)).size < ingredients.size {
    fail calls.invalid("An ingredient was sent twice. Reload the page and try again.")
  }

  for row, ingredient in ingredients {
    vessel = ingredient.vessel else continue
    if not db.vessels.has(vessel) {
      fail calls.invalid("That vessel has been deleted.", field: "ingredients[{row}].vessel")
    }

    if ingredient.amount is none {
      fail calls.invalid("Say how many.", field: "ingredients[{row}].amount")
    }
  }
}
