// A cook's own trips. Each has its riders, the vessels that she's packing, a menu and meals.
import calls { Edit, Seen }
import server/backend { Tx, User }
import ../share/meal { Meal }
import ../share/recipe { Riders, Title }
import ../share/vessel { Vessel }
import ./access
import ./saved_trips { save }
import ./state { SavedTrip, State }

// These bound the work of rewriting a menu, which grows with the square of what's packed.
const max_packed = 20
const max_on_menu = 30
const max_trips = 100

pub data Trip {
  key id: Text,
  name: Title,
  riders: Riders,
  packed: List<Vessel>,
  menu: List<Text>,
  meals: List<Meal> = [],
}

// The newest comes first.
export query mine(user: User, db: State) -> List<Trip> {
  ids = db.trips.all().under(user.id).reversed().keys()
  ids.map(key => shown(db, key.1, access.own_trip(db, access.reader(user), key.1)))
}

export query one(user: User, db: State, id: Text) -> Trip {
  shown(db, id, access.own_trip(db, access.reader(user), id))
}

fn shown(db: State, id: Str, saved: SavedTrip) -> Trip {
  Trip {
    id,
    name: saved.name,
    riders: saved.riders,
    packed: saved.packed.map(it => db.vessel(it)),
    menu: saved.menu,
    meals: saved.meals,
  }
}

export mutation add(_user: User, edit db: State, edit tx: Tx, name: Title, riders: Riders) -> Text {
  if db.trips.count_under(tx.user_id) >= max_trips {
    fail calls.invalid("You have {max_trips} trips. Delete an old one first.")
  }

  id = tx.new_id()
  save(edit db, tx, id, SavedTrip { name, riders })
  id
}

export mutation rename(
  _user: User,
  edit db: State,
  edit tx: Tx,
  id: Text,
  change: Edit<Title>,
) -> Title {
  trip = access.own_trip(db, access.writer(tx), id)
  name = change.over(trip.name)
  save(edit db, tx, id, SavedTrip { ..trip, name })
  name
}

export mutation set_riders(_user: User, edit db: State, edit tx: Tx, id: Text, riders: Riders) {
  trip = access.own_trip(db, access.writer(tx), id)
  save(edit db, tx, id, SavedTrip { ..trip, riders })
}

// A tick sends only its own vessel, so that ticks from two devices don't undo each other.
export mutation set_packed(
  _user: User,
  edit db: State,
  edit tx: Tx,
  vessel: Text,
  id: Text,
  is_packed: Bool,
) {
  trip = access.own_trip(db, access.writer(tx), id)
  if is_packed { _ = access.vessel(db, vessel) }
  packed = ticked(trip.packed, vessel, is_packed)
  if packed.size > max_packed {
    fail calls.invalid("A trip can have up to {max_packed} vessels.")
  }

  save(edit db, tx, id, SavedTrip { ..trip, packed })
}

// A dish that leaves the menu leaves its meals. A screen that hasn't asked about that passes
// `keep_meals`, since the dish may have been served from another device meanwhile.
export mutation set_on_menu(
  _user: User,
  edit db: State,
  edit tx: Tx,
  recipe: Text,
  id: Text,
  is_on_menu: Bool,
  keep_meals: Bool = false,
) {
  trip = access.own_trip(db, access.writer(tx), id)
  if keep_meals and not is_on_menu and trip.meals.any(meal => meal.dishes.has(recipe)) {
    fail calls.invalid("That dish has just been served at a meal, so it's still on the menu.")
  }

  menu = if is_on_menu {
    menu_with(db, trip.menu, recipe)
  } else {
    ticked(trip.menu, recipe, false)
  }

  save(edit db, tx, id, SavedTrip { ..trip, menu })
}

pub fn menu_with(db: State, menu: [Text], recipe: Str) -> List<Text> {
  _ = access.recipe(db, recipe)
  longer = ticked(menu, recipe, true)
  if longer.size > max_on_menu {
    fail calls.invalid("A menu can have up to {max_on_menu} recipes.")
  }

  longer
}

export mutation delete(_user: User, edit db: State, edit tx: Tx, seen: Seen<Trip>) {
  id = seen.value.id
  seen.check_unchanged(shown(db, id, access.own_trip(db, access.writer(tx), id)))
  db.trips.remove((tx.user_id, id))
}

pub fn ticked(ids: [Text], id: Str, is_ticked: Bool) -> List<Text> {
  if is_ticked and not ids.has(id) { return ids + [Text(id)] }
  ids.filter(other => is_ticked or other != id)
}
