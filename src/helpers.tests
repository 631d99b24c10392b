// What the scenes share. Each of those runs inside `play`, from main.tests.
//
// `Server.FILE.NAME(…)` makes the call that the page would. A client's `send` sends it and returns
// the result, or fails as it would on the page. `post_call` returns the whole reply.
import calls { Edit, Seen }
import test_tabs { BrowserTab, css }
import server/scenarios {
  Checkpoint, TestClient, anonymous, as_user, becomes_true, checkpoint, last_as_reply,
}
import ../share/figures { Figures }
import ../share/meal { MealTime, Sitting }
import ../share/recipe { RecipeDetails }
import ../share/vessel { Kind, VesselDetails }
import ./account
import ./cards
import ./comparisons { Entry, Version }
import ./meals
import ./measure/shorthand { written }
import ./people
import ./recipes
import ./reset
import ./roles { Role }
import ./sample
import ./trips
import ./vessels

// ## People

// The settings in `play` add a head cook, who is `signed_in("admin")`.
pub fn signed_in(name: Str) -> TestClient {
  signing_in = Server.account.sign_in("{name}@example.com", "a-password")
  as_user(name).with_login(anonymous().post_call(signing_in))
}

pub fn joined(name: Str) -> TestClient { invited(name).0 }

// Returns someone whom the head cook has invited and who has accepted, and their account's id.
pub fn invited(name: Str, role: Role = :cook) -> (TestClient, Text) {
  admin = signed_in("admin")
  expect accepts(invite_as(admin, name, role))
  (signed_in(name), account_id(admin, name))
}

// Returns the code in the link that they're mailed.
pub fn invite_as(sender: TestClient, name: Str, role: Role) -> Text {
  since = checkpoint()
  sender.send(Server.people.invite(name, "{name}@example.com", role))
  mailed_code(name, since)
}

pub fn accepts(code: Str) -> Bool {
  anonymous().send(Server.reset.set_password(code, "a-password")) succeeds
}

pub fn account_id(staff: TestClient, name: Str) -> Text {
  everyone = staff.send(Server.people.list())
  copy (everyone.first_where(it => it.email == "{name}@example.com") else panic("not listed")).id
}

// Returns the code in the newest mail to them, which starts with a link that ends in it.
pub fn mailed_code(name: Str, since: Checkpoint) -> Text {
  to_them: Text = "MAIL {name.lower_ascii()}@example.com"
  expect becomes_true(20s, () => not since.outgoing_calls(to_them).is_empty())
  line = copy last_as_reply(since.outgoing_calls(to_them)).body.lines()[0]
  Text(line.cut('#').1 else panic("it isn't a link"))
}

pub fn sign_in_by_form(tab: BrowserTab, name: Str, password: Str) {
  tab.type("Email", "{name}@example.com")
  tab.type("Password", password)
  tab.click("Sign in")
}

// ## Camps

// Returns a cook in the sample camp.
pub fn sample_camp() -> TestClient {
  signed_in("admin").send(Server.sample.load())
  joined("ann")
}

// Returns Ann and the head cook, with a ladle, a bowl and a pot that Ann has added.
pub fn small_camp() -> (TestClient, TestClient) {
  ann = joined("ann")
  _ = (
    add_vessel(ann, "ladle", :ladle),
    add_vessel(ann, "bowl", :bowl),
    add_vessel(ann, "pot", :pot),
  )
  (ann, signed_in("admin"))
}

// ## The book

pub fn add_vessel(cook: TestClient, name: Str, kind: Kind) -> Text {
  cook.send(Server.vessels.add(VesselDetails { name, kind, color: :blue }))
}

pub fn vessel_id(cook: TestClient, name: Str) -> Text {
  all = cook.send(Server.vessels.list())
  copy (all.first_where(it => it.details.name == name) else panic("there's no such vessel")).id
}

// Records a comparison such as "7 Blue bowl = 1 Small pot", between vessels that have those names.
pub fn compare(cook: TestClient, text: Str) -> Text {
  named = shorthand.figures(text)
  (poured, filled) = (vessel_id(cook, named.poured), vessel_id(cook, named.filled))
  cook.send(Server.comparisons.record(Figures { ..named, poured, filled }))
}

pub fn entry(cook: TestClient, id: Str) -> Entry {
  entries = cook.send(Server.comparisons.list())
  copy (entries.first_where(it => it.version.id == id) else panic("it isn't listed"))
}

pub fn seen(cook: TestClient, id: Str) -> Seen<Version> { Seen.of(entry(cook, id).version) }

pub fn confirm_as(head: TestClient, id: Str) {
  head.send(Server.comparisons.confirm(seen(head, id)))
}

// The entries are as the head cook saw them, which may be some time ago.
pub fn replace_as(head: TestClient, newer: Entry, rival: Entry) {
  head.send(Server.comparisons.replace(Seen.of(newer.version), Seen.of(rival.version)))
}

// It's as `written` reads it, in the vessels that have those names.
pub fn recipe_of(cook: TestClient, title: Str, serves: Int, lines: [Str]) -> RecipeDetails {
  var details = written(title, serves, lines)
  for edit ingredient in details.ingredients {
    ingredient.vessel = ingredient.vessel.map(name => vessel_id(cook, name))
  }

  details
}

pub fn add_recipe(cook: TestClient, title: Str, serves: Int, lines: [Str]) -> Text {
  cook.send(Server.recipes.add(recipe_of(cook, title, serves, lines)))
}

pub fn dish_id(cook: TestClient, title: Str) -> Text {
  cook.send(Server.recipes.list()).first_where(it => it.title == title)?.id else panic("misspelled")
}

pub fn rename(cook: TestClient, id: Str, title: Str) {
  details = cook.send(Server.recipes.one(id)).details
  _ = cook.send(Server.recipes.update(id, Edit.of(details, RecipeDetails { ..details, title })))
}

pub fn delete_recipe(cook: TestClient, id: Str) {
  cook.send(Server.recipes.delete(Seen.of(cook.send(Server.recipes.one(id)).version)))
}

// ## Trips

pub const usual_kit: [Str] = ["Horn spoon", "Birch ladle", "Tin mug", "Blue bowl", "Small pot"]

// Plans a trip with the vessels that have these names.
pub fn plan(cook: TestClient, riders: Int, packed: [Str]) -> Text {
  id = cook.send(Server.trips.add("Orkhon", riders))
  for name in packed {
    cook.send(Server.trips.set_packed(vessel_id(cook, name), id, true))
  }

  id
}

pub fn plan_with_both_pots(cook: TestClient, riders: Int) -> Text {
  plan(cook, riders, usual_kit + ["Iron pot"])
}

pub fn meal_time(day: Int, sitting: Sitting) -> MealTime { MealTime { day, sitting } }

pub fn dinner(day: Int) -> MealTime { meal_time(day, :dinner) }

pub fn serve_at(cook: TestClient, trip: Str, title: Str, sitting: Sitting, days: [Int]) {
  dish = dish_id(cook, title)
  for day in days {
    cook.send(Server.meals.serve(trip, meal_time(day, sitting), dish))
  }
}

// It's for the first day's dinner.
pub fn choose(cook: TestClient, trip: Str, title: Str, pot: Str?) {
  id = pot.map(name => vessel_id(cook, name))
  cook.send(Server.meals.choose_pot(trip, dinner(1), dish_id(cook, title), id))
}

// The lines of a dish's card as it's copied, for a new trip with just these vessels, ticked in
// order.
pub fn card_lines(cook: TestClient, dish: Str, riders: Int, ticks: [Str]) -> List<Text> {
  trip = plan(cook, riders, ticks)
  cook.send(Server.cards.book(trip, dish, 1)).cards[0].card.text(false).lines().map(it => Text(it))
}

// ## The page

// Those that print or copy a whole tab.
pub fn available_buttons(tab: BrowserTab) -> List<Text> {
  tab.texts(css(".panel > .row button:enabled:not([aria-disabled=true])"))
}

// A person can press a button that looks unavailable, which `click` refuses to.
pub fn press_anyway(tab: BrowserTab, button: Str) {
  tab.hover(button)
  tab.pointer_down()
  tab.pointer_up()
}
