// What keeps a trip in order as it's saved and read back. access.stet says who may open one.
import server/backend { Tx }
import server/private_rows { Private }
import ../share/meal { Meal, MealTime }
import ./access
import ./state { SavedTrip, State }

// Every change to a trip is saved by this.
pub fn save(edit db: State, tx: Tx, id: Str, trip: SavedTrip) {
  claim if is_current(trip, old db) { own(db, tx, id) is some(now) and plans_the_same(now, trip) }

  tidy = tidied(trip)
  spec stored = tidy
  db.trips.put((tx.user_id, id), Private(tx.user_id, tidy))
  prove if is_current(trip, old db) { is_current(stored, db) }
  prove if is_current(trip, old db) { own(db, tx, id) is some(now) and plans_the_same(now, stored) }
}

// Deleting a vessel or a recipe can't reach into other cooks' trips, so those that have gone are
// left out each time that a trip is read.
pub fn without_deleted(db: State, trip: SavedTrip) -> SavedTrip {
  claim is_current(result, db) and if is_current(trip, db) { plans_the_same(result, trip) }
  claim result.riders == trip.riders and every vessel: Text {
    result.packed.has(vessel) == (trip.packed.has(vessel) and db.vessels.has(vessel))
  }

  tidied(SavedTrip {
    ..trip,
    packed: trip.packed.filter(vessel => db.vessels.has(vessel)),
    menu: trip.menu.filter(recipe => db.recipes.has(recipe)),
    meals: trip.meals.map(meal => without_deleted_pots(db, meal)),
  })
}

fn without_deleted_pots(db: State, meal: Meal) -> Meal {
  claim identical(result, Meal { ..meal, pots: result.pots })
  claim every dish: Text {
    result.pots.get(dish)
      == if meal.pots.get(dish) is some(pot) and db.vessels.has(pot) { some(pot) } else { none }
  }

  Meal { ..meal, pots: meal.pots.filter((_, pot) => db.vessels.has(pot)) }
}

// A dish that has left the menu leaves every meal, and a meal goes with its last dish. The choice
// of a pot goes with its dish.
fn tidied(take trip: SavedTrip) -> SavedTrip {
  claim identical(result, SavedTrip { ..old trip, meals: result.meals })
  claim every meal in result.meals, dish in meal.dishes { result.menu.has(dish) }
  claim is_tidy(result) and if is_tidy(old trip) { plans_the_same(result, old trip) }
  claim every meal in result.meals, dish in meal.dishes {
    any earlier in old trip.meals { meal.pots.get(dish) == earlier.pots.get(dish) }
  }

  meals = trip.meals.map(meal => {
    dishes = meal.dishes.filter(dish => trip.menu.has(dish))
    Meal { ..meal, dishes, pots: meal.pots.filter((dish, _) => dishes.has(dish)) }
  })

  SavedTrip { ..trip, meals: meals.filter(meal => not meal.dishes.is_empty()) }
}

// ## What the claims mean

// The trip as its cook would read it.
pub spec fn own(db: State, tx: Tx, id: Str) -> SavedTrip? {
  access.own_trip(db, access.writer(tx), id) catch _ { return none }
}

spec fn is_tidy(trip: SavedTrip) -> Bool {
  every meal in trip.meals {
    not meal.dishes.is_empty() and every dish in meal.dishes { trip.menu.has(dish) }
  }
}

// It's tidy, and names nothing that has been deleted.
pub spec fn is_current(trip: SavedTrip, db: State) -> Bool {
  is_tidy(trip)
    and (every vessel in trip.packed { db.vessels.has(vessel) })
    and (every dish in trip.menu { db.recipes.has(dish) })
    and every meal in trip.meals, dish in meal.dishes {
      if meal.pots.get(dish) is some(pot) { db.vessels.has(pot) }
    }
}

// One serving's choice of pot, which is none if it goes back to the suggested one.
pub spec data NewPot { time: MealTime, dish: Text, pot: Text? }

// They agree in all that a card or the load depends on.
pub spec fn plans_the_same(trip: SavedTrip, was: SavedTrip) -> Bool {
  plans_the_same_but(none, trip, was)
}

// The same, except that the serving in `change` now has that pot.
pub spec fn plans_the_same_but(change: NewPot?, trip: SavedTrip, was: SavedTrip) -> Bool {
  trip.riders == was.riders
    and trip.packed == was.packed
    and trip.menu == was.menu
    and trip.meals.size == was.meals.size
    and every at, meal in trip.meals {
      earlier = was.meals[at]
      meal.time == earlier.time
        and meal.riders == earlier.riders
        and meal.dishes == earlier.dishes
        and every dish in meal.dishes {
          meal.pots.get(dish)
            == if change is some(it) and it.time == meal.time and it.dish == dish {
              it.pot
            } else {
              earlier.pots.get(dish)
            }
        }
    }
}
