// What a cook has to load for her trip. Like a card, it's worked out afresh each time.
import calls
import server/backend { Tx, User }
import ../share/load { Load }
import ./access
import ./cards
import ./measure/load_promise { is_load_for }
import ./measure/loading { Serving }
import ./names
import ./saved_trips { save }
import ./state { SavedTrip, State }
import ./trips

export query list(user: User, db: State, trip_id: Text) -> Load {
  claim succeeds == (db.trips.row((user.id, trip_id))?.owner == user.id)
  claim if succeeds { is_right(result, db, user, trip_id) }

  trip = access.own_trip(db, access.reader(user), trip_id)
  servings = all_servings(db, trip)
  Load { lines: loading.total(servings, cards.kit_for(db, trip)), found: trip.found }
}

// `food` is the id of its line.
export mutation set_found(
  _user: User,
  edit db: State,
  edit tx: Tx,
  food: Text,
  id: Text,
  is_found: Bool,
) {
  trip = access.own_trip(db, access.writer(tx), id)
  ingredients = trip.menu.flat_map(dish => access.recipe(db, dish).details.ingredients)
  if is_found and not ingredients.any(it => names.food_id(it.name) == food) {
    fail calls.invalid("Nothing on the menu needs that food now.")
  }

  save(edit db, tx, id, SavedTrip { ..trip, found: trips.ticked(trip.found, food, is_found) })
}

fn all_servings(db: State, trip: SavedTrip) -> List<Serving> {
  claim succeeds == every id in trip.menu { db.recipes.has(id) }
  claim if succeeds { identical(result, planned(db, trip, trip.menu)) }

  var servings = List<Serving>()
  for id in trip.menu { servings.append(servings_of(db, trip, id)) }

  servings
}

// A dish that's in no meal counts once.
fn servings_of(db: State, trip: SavedTrip, id: Text) -> List<Serving> {
  claim succeeds == db.recipes.has(id)
  claim if succeeds { identical(result, planned_of(db, trip, id)) }

  recipe = access.recipe(db, id).details
  meals = trip.meals.filter(meal => meal.dishes.has(id))
  if meals.is_empty() { return [Serving { recipe, riders: trip.riders, pot: none }] }
  meals.map(meal => Serving {
    recipe,
    riders: meal.riders else trip.riders,
    pot: meal.pots.get(id),
  })
}

// ## What the claims mean

// It's for the user's own trip, and for the same kit as the cards in Days.
spec fn is_right(load: Load, db: State, user: User, trip_id: Text) -> Bool {
  trip = access.own_trip(db, access.reader(user), trip_id) catch _ { return false }
  is_load_for(load.lines, planned(db, trip, trip.menu), cards.kit_for(db, trip))
}

// A trip that's read is tidy, so every meal's dishes are on the menu, and none is left out.
spec fn planned(db: State, trip: SavedTrip, menu: [Text]) -> [Serving] {
  menu.flat_map(id => planned_of(db, trip, id))
}

spec fn planned_of(db: State, trip: SavedTrip, id: Text) -> [Serving] {
  recipe = db.recipes.row(id)?.details else return []
  meals = trip.meals.filter(meal => meal.dishes.has(id))
  if meals.is_empty() { return [Serving { recipe, riders: trip.riders, pot: none }] }
  meals.map(meal => Serving {
    recipe,
    riders: meal.riders else trip.riders,
    pot: meal.pots.get(id),
  })
}
