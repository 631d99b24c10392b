// What a cook has to load for her trip. Like a card, it's worked out afresh each time.
import server/backend { User }
import ../share/load { FoodLine }
import ./access
import ./cards
import ./measure/loading { Serving }
import ./state { SavedTrip, State }

export query list(user: User, db: State, trip_id: Text) -> List<FoodLine> {
  trip = access.own_trip(db, access.reader(user), trip_id)
  loading.total(trip.menu.flat_map(id => servings_of(db, trip, id)), cards.kit_for(db, trip))
}

// A dish that's in no meal counts once.
fn servings_of(db: State, trip: SavedTrip, id: Str) -> List<Serving> {
  recipe = access.recipe(db, id).details
  meals = trip.meals.filter(meal => meal.dishes.has(id))
  if meals.is_empty() { return [Serving { recipe, riders: trip.riders }] }
  meals.map(meal => Serving { recipe, riders: meal.riders else trip.riders })
}
