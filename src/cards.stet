// Recipes as they're rewritten for a trip. These are all queries, so a card is worked out afresh
// each time and is never saved.
import text_search
import server/backend { User }
import ../share/card { Card }
import ./access
import ./measure/kit { Kit }
import ./measure/rewriting
import ./recipes
import ./state { SavedRecipe, SavedTrip, State }

const page_size = 10

// `id` is the recipe's.
pub data RecipeCard { key id: Text, card: Card }

pub data CardPage { cards: List<RecipeCard>, number: Size, page_count: Size }

// A page that's past either end gives the nearest one.
export query book(user: User, db: State, trip_id: Text, search: Text, page: Int) -> CardPage {
  trip = access.own_trip(db, access.reader(user), trip_id)
  found =
    recipes.by_title(db).filter(row => text_search.contains(row.1.details.title, search.trim()))
  page_count = max(1, found.size.ceil_div(page_size))
  number = page.clamp(1, page_count)
  rows = found[(number - 1) * page_size..min(number * page_size, found.size)]
  CardPage { cards: rewrite(db, trip, rows), number, page_count }
}

// They're in the order that they were put on the menu.
export query menu(user: User, db: State, trip_id: Text) -> List<RecipeCard> {
  trip = access.own_trip(db, access.reader(user), trip_id)
  rewrite(db, trip, trip.menu.map(id => (id, access.recipe(db, id))))
}

export query one(user: User, db: State, trip_id: Text, recipe: Text) -> Card {
  trip = access.own_trip(db, access.reader(user), trip_id)
  rewrite(db, trip, [(recipe, access.recipe(db, recipe))])[0].card
}

fn rewrite(db: State, trip: SavedTrip, rows: [(Text, SavedRecipe)]) -> List<RecipeCard> {
  packed = Kit(db.all_vessels(), trip.packed, db.confirmed_links())
  rows.map(((id, saved)) => RecipeCard {
    id,
    card: rewriting.rewrite(saved.details, packed, trip.riders),
  })
}
