// What a cook has to load for her trip. Like a card, it's worked out afresh each time.
import calls
import server/backend { Tx, User }
import ../share/load { Load }
import ./access
import ./cards
import ./measure/loading { Serving }
import ./names
import ./state { SavedTrip, State }
import ./trips

export query list(user: User, db: State, trip_id: Text) -> Load {
  trip = access.own_trip(db, access.reader(user), trip_id)
  servings = trip.menu.flat_map(id => servings_of(db, trip, id))
  Load { lines: loading.total(servings, cards.kit_for(db, trip)), found: trip.found }
}

// `food` is the id of its line.
export mutation set_found(
  _user: User,
  edit db: State,
  edit tx: Tx,
  food: Text,
  id: Text,
  is_found: Bool,
) {
  trip = access.own_trip(db, access.writer(tx), id)
  ingredients = trip.menu.flat_map(dish => access.recipe(db, dish).details.ingredients)
  if is_found and not ingredients.any(it => names.food_id(it.name) == food) {
    fail calls.invalid("Nothing on the menu needs that food now.")
  }

  trips.save(edit db, tx, id, SavedTrip { ..trip, found: trips.ticked(trip.found, food, is_found) })
}

// A dish that's in no meal counts once.
fn servings_of(db: State, trip: SavedTrip, id: Str) -> List<Serving> {
  recipe = access.recipe(db, id).details
  meals = trip.meals.filter(meal => meal.dishes.has(id))
  if meals.is_empty() { return [Serving { recipe, riders: trip.riders }] }
  meals.map(meal => Serving { recipe, riders: meal.riders else trip.riders })
}
