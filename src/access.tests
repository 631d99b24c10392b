import calls { Edit, Seen }
import server/access_test { Customer }
import server/scenarios { TestClient, anonymous }
import server/two_worlds
import ../share/meal { Sitting }
import ./account
import ./comparisons
import ./helpers {
  add_recipe, add_vessel, compare, confirm_as, delete_recipe, entry, invited, joined, meal_time,
  plan, rename, replace_as, seen, signed_in, vessel_id,
}
import ./loads
import ./main { play }
import ./meals
import ./people
import ./shelf
import ./trips
import ./vessels

// This fails if a user can see or change what's another's, or use what's only for head cooks. It
// finds each export by itself. If the app is meant to share something, list that here.
test "each route keeps users apart" with scenarios {
  set_time_limit(5m)
  access_test.run(play, set_up_users, [
    :shared("/_calls/account/join"),
    :shared_input("/_calls/meals/choose_pot", "recipe"),
    :shared_input("/_calls/meals/choose_pot", "pot"),
    :shared_input("/_calls/meals/serve", "recipe"),
    :shared_input("/_calls/meals/take_out", "recipe"),
    :shared("/_calls/reset/*"),
    :shared("/_calls/recipes/add"),
    :shared("/_calls/recipes/list"),
    :shared("/_calls/recipes/one"),
    :shared_input("/_calls/recipes/update", "vessel"),
    // It needs an empty book, which the set-up doesn't leave. sample.tests has who may call it.
    :untested("/_calls/sample/*"),
    :shared("/_calls/shelf/*"),
    :shared_input("/_calls/trips/set_on_menu", "recipe"),
    :shared_input("/_calls/trips/set_packed", "vessel"),
    :shared("/_calls/vessels/add"),
    :shared("/_calls/vessels/list"),
    :shared_reply("/_calls/cards/book"),
    :shared_input("/_calls/cards/one", "recipe"),
    :shared("/_calls/comparisons/list"),
    :shared("/_calls/comparisons/record"),
    :shared("/_calls/comparisons/waiting_count"),
  ])
}

// The test above lets a `:shared` route send anything. Each of the next two plays a scene twice,
// changing only a secret, and fails if any route then sends an outsider something different. Add
// one for anything else that the app comes to hide.
test "only a head cook can tell what a cook's email address is" with scenarios {
  set_time_limit(5m)
  two_worlds.run(play, worlds => {
    (admin, (bo, _)) = (signed_in("admin"), invited("bo"))
    compare_vessels(bo, admin, "bo")
    _ = worlds.secretly_either(
      owner: admin,
      outsiders: [bo, anonymous()],
      () => admin.post_call(Server.people.invite("Ann", "ann@example.com", :cook)),
      () => admin.post_call(Server.people.invite("Ann", "amy@example.com", :cook)),
    )
  })
}

test "nobody can tell that a cook has planned a trip" with scenarios {
  set_time_limit(5m)
  two_worlds.run(play, worlds => {
    (ann, bo, admin) = (joined("ann"), joined("bo"), signed_in("admin"))
    _ = worlds.secretly(
      owner: ann,
      outsiders: [bo, admin],
      () => ann.post_call(Server.trips.add("Khövsgöl", 7)),
    )
  })
}

// It's every route but these, so it covers one that's added later or that's `:shared` among cooks.
const closed_to_visitors = "/_calls/* except /_calls/account/join /_calls/account/sign_in /_calls/reset/* /_calls/session /_calls/sign_out"

// This is called for each of two users, on one server. If the test can't make an export work, it
// prints a line to add here, and a release waits for that.
fn set_up_users(name: Str) -> Customer {
  (user, signed_out, admin) = (joined(name), joined("old-{name}"), signed_in("admin"))
  expect signed_out.post("/_calls/sign_out", "").status() == 204
  (leaver, leaver_id) = invited("left-{name}", :head_cook)
  _ = user.send(Server.account.rename(Edit.of(name, "Cook {name}")))
  change_a_vessel(user, name)
  compare_vessels(user, admin, name)
  change_a_recipe(user, name)
  plan_a_trip(user, name)
  Customer {
    people: [user],
    staff: [copy admin],
    staff_only: [
      "/_calls/people/*", "/_calls/comparisons/confirm", "/_calls/comparisons/replace",
      "/_calls/comparisons/set_aside",
    ],
    refused: [(signed_out, closed_to_visitors), (anonymous(), closed_to_visitors)],
    leavers: [(leaver, admin.new_call(Server.people.set_disabled(leaver_id, true)))],
  }
}

fn change_a_vessel(user: TestClient, name: Str) {
  spare = user.send(Server.shelf.profile(add_vessel(user, "{name}-jug", :jug))).vessel
  _ = user.send(Server.vessels.update(spare.id, Edit.of(spare.details, spare.details)))
  user.send(Server.vessels.delete(Seen.of(spare)))
}

fn compare_vessels(user: TestClient, admin: TestClient, name: Str) {
  _ = (add_vessel(user, "{name}-cup", :cup), add_vessel(user, "{name}-pot", :pot))
  text: Text = "9 {name}-cup = 1 {name}-pot"
  replaced = compare(user, "8 {name}-cup = 1 {name}-pot")
  (decided, deleted, _) = (compare(user, text), compare(user, text), compare(user, text))
  confirm_as(admin, replaced)
  replace_as(admin, entry(admin, decided), entry(admin, replaced))
  admin.send(Server.comparisons.set_aside(seen(admin, decided)))
  user.send(Server.comparisons.delete(seen(user, deleted)))
}

fn change_a_recipe(user: TestClient, name: Str) {
  id = add_recipe(user, "Tea", 2, ["1 {name}-cup milk"])
  rename(user, id, "Milk tea")
  delete_recipe(user, id)
}

fn plan_a_trip(user: TestClient, name: Str) {
  _ = user.send(Server.trips.add("{name}'s trek", 6))
  id = plan(user, 6, ["{name}-cup", "{name}-pot"])
  soup = add_recipe(user, "{name}'s soup", 2, ["salt", "1 {name}-pot water"])
  user.send(Server.trips.set_on_menu(soup, id, true))
  for sitting in Sitting.all {
    user.send(Server.meals.serve(id, meal_time(1, sitting), soup))
    user.send(Server.meals.set_riders(meal_time(1, sitting), id, 4))
    user.send(
      Server.meals.choose_pot(id, meal_time(1, sitting), soup, vessel_id(user, "{name}-pot"))
    )
  }

  user.send(Server.meals.take_out(id, meal_time(1, :lunch), soup))
  user.send(Server.loads.set_found("salt", id, true))
  _ = user.send(Server.loads.list(id))
  _ = user.send(Server.trips.rename(id, Edit.of("Orkhon", "Terelj")))
  user.send(Server.trips.delete(Seen.of(user.send(Server.trips.one(id)))))
}
