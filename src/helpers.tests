// What the scenes share. Each of those runs inside `play`, from main.tests.
//
// `Server.FILE.NAME(…)` makes the call that the page would. A client's `send` sends it and returns
// the result, or fails as it would on the page. `post_call` returns the whole reply.
import calls { Edit, Seen }
import test_tabs { BrowserTab, css }
import server/scenarios {
  Checkpoint, TestClient, anonymous, as_user, becomes_true, checkpoint, last_as_reply,
}
import ../share/card { Card }
import ../share/figures { Figures }
import ../share/meal { Meal, MealTime, Sitting }
import ../share/recipe { RecipeDetails }
import ../share/vessel { Kind, VesselDetails }
import ./account
import ./cards
import ./comparisons { Entry, Version }
import ./loads
import ./meals
import ./measure/shorthand { written }
import ./people
import ./recipes
import ./reset
import ./roles { Role }
import ./sample
import ./trips
import ./vessels

// ## People

// The settings in `play` add a head cook, who is `signed_in("admin")`.
pub fn signed_in(name: Str) -> TestClient {
  signing_in = Server.account.sign_in("{name}@example.com", "a-password")
  as_user(name).with_login(anonymous().post_call(signing_in))
}

pub fn joined(name: Str) -> TestClient { invited(name).0 }

// Returns someone whom the head cook has invited and who has accepted, and their account's id.
pub fn invited(name: Str, role: Role = :cook) -> (TestClient, Text) {
  admin = signed_in("admin")
  expect accepts(invite_as(admin, name, role))
  (signed_in(name), account_id(admin, name))
}

// Returns the code in the link that they're mailed.
pub fn invite_as(sender: TestClient, name: Str, role: Role) -> Text {
  since = checkpoint()
  sender.send(Server.people.invite(name, "{name}@example.com", role))
  mailed_code(name, since)
}

pub fn accepts(code: Str) -> Bool {
  anonymous().send(Server.reset.set_password(code, "a-password")) succeeds
}

pub fn account_id(staff: TestClient, name: Str) -> Text {
  everyone = staff.send(Server.people.list())
  copy (everyone.first_where(it => it.email == "{name}@example.com") else panic("not listed")).id
}

// Returns the code in the newest mail to them, which starts with a link that ends in it.
pub fn mailed_code(name: Str, since: Checkpoint) -> Text {
  to_them: Text = "MAIL {name.lower_ascii()}@example.com"
  expect becomes_true(20s, () => not since.outgoing_calls(to_them).is_empty())
  line = copy last_as_reply(since.outgoing_calls(to_them)).body.lines()[0]
  Text(line.cut('#').1 else panic("it isn't a link"))
}

pub fn sign_in_by_form(tab: BrowserTab, name: Str, password: Str) {
  tab.type("Email", "{name}@example.com")
  tab.type("Password", password)
  tab.click("Sign in")
}

// ## Camps

// Returns a cook in the sample camp.
pub fn sample_camp() -> TestClient {
  signed_in("admin").send(Server.sample.load())
  joined("ann")
}

// Returns Ann and the head cook, with a ladle, a bowl and a pot that Ann has added.
pub fn small_camp() -> (TestClient, TestClient) {
  ann = joined("ann")
  _ = (
    add_vessel(ann, "ladle", :ladle),
    add_vessel(ann, "bowl", :bowl),
    add_vessel(ann, "pot", :pot),
  )
  (ann, signed_in("admin"))
}

// In Ann's camp 5 ladles fill a bowl and 8 bowls a pot. Returns her, and her soup's id.
pub fn soup_camp() -> (TestClient, Text) {
  (ann, head) = small_camp()
  for text in ["5 ladle = 1 bowl", "8 bowl = 1 pot"] { confirm_as(head, compare(ann, text)) }
  soup = add_recipe(ann, "Soup", 4, ["5 bowl water", "3 ladle flour", "1 onions", "salt"])
  (ann, soup)
}

// ## The book

pub fn add_vessel(cook: TestClient, name: Str, kind: Kind) -> Text {
  cook.send(Server.vessels.add(VesselDetails { name, kind, color: :blue }))
}

pub fn vessel_id(cook: TestClient, name: Str) -> Text {
  all = cook.send(Server.vessels.list())
  copy (all.first_where(it => it.details.name == name) else panic("there's no such vessel")).id
}

// Records a comparison such as "7 Blue bowl = 1 Small pot", between vessels that have those names.
pub fn compare(cook: TestClient, text: Str) -> Text {
  named = shorthand.figures(text)
  (poured, filled) = (vessel_id(cook, named.poured), vessel_id(cook, named.filled))
  cook.send(Server.comparisons.record(Figures { ..named, poured, filled }))
}

pub fn entry(cook: TestClient, id: Str) -> Entry {
  entries = cook.send(Server.comparisons.list())
  copy (entries.first_where(it => it.version.id == id) else panic("it isn't listed"))
}

pub fn seen(cook: TestClient, id: Str) -> Seen<Version> { Seen.of(entry(cook, id).version) }

pub fn confirm_as(head: TestClient, id: Str) {
  head.send(Server.comparisons.confirm(seen(head, id)))
}

// The entries are as the head cook saw them, which may be some time ago.
pub fn replace_as(head: TestClient, newer: Entry, rival: Entry) {
  head.send(Server.comparisons.replace(Seen.of(newer.version), Seen.of(rival.version)))
}

// It's as `written` reads it, in the vessels that have those names.
pub fn recipe_of(cook: TestClient, title: Str, serves: Int, lines: [Str]) -> RecipeDetails {
  var details = written(title, serves, lines)
  for edit ingredient in details.ingredients {
    ingredient.vessel = ingredient.vessel.map(name => vessel_id(cook, name))
  }

  details
}

pub fn add_recipe(cook: TestClient, title: Str, serves: Int, lines: [Str]) -> Text {
  cook.send(Server.recipes.add(recipe_of(cook, title, serves, lines)))
}

pub fn add_dishes(cook: TestClient, count: Int) -> List<Text> {
  List.filled_by(count, n => add_recipe(cook, "Dish {n}", 2, ["salt"]))
}

pub fn dish_id(cook: TestClient, title: Str) -> Text {
  cook.send(Server.recipes.list()).first_where(it => it.title == title)?.id else panic("misspelled")
}

pub fn rename(cook: TestClient, id: Str, title: Str) {
  details = cook.send(Server.recipes.one(id)).details
  _ = cook.send(Server.recipes.update(id, Edit.of(details, RecipeDetails { ..details, title })))
}

pub fn delete_recipe(cook: TestClient, id: Str) {
  cook.send(Server.recipes.delete(Seen.of(cook.send(Server.recipes.one(id)).version)))
}

// ## Trips

pub const usual_kit: [Str] = ["Horn spoon", "Birch ladle", "Tin mug", "Blue bowl", "Small pot"]

// Plans a trip with the vessels that have these names.
pub fn plan(cook: TestClient, riders: Int, packed: [Str]) -> Text {
  id = cook.send(Server.trips.add("Orkhon", riders))
  for name in packed {
    cook.send(Server.trips.set_packed(vessel_id(cook, name), id, true))
  }

  id
}

pub fn plan_with_both_pots(cook: TestClient, riders: Int) -> Text {
  plan(cook, riders, usual_kit + ["Iron pot"])
}

pub fn put_on_menu(cook: TestClient, trip: Str, title: Str) {
  cook.send(Server.trips.set_on_menu(dish_id(cook, title), trip, true))
}

pub fn meal_time(day: Int, sitting: Sitting) -> MealTime { MealTime { day, sitting } }

pub fn dinner(day: Int) -> MealTime { meal_time(day, :dinner) }

pub fn serve_at(cook: TestClient, trip: Str, title: Str, sitting: Sitting, days: [Int]) {
  dish = dish_id(cook, title)
  for day in days {
    cook.send(Server.meals.serve(trip, meal_time(day, sitting), dish))
  }
}

// This is the trip in README.md.
pub fn bantan_trip(cook: TestClient) -> Text {
  trip = plan(cook, 10, ["Birch ladle", "Blue bowl", "Small pot"])
  put_on_menu(cook, trip, "Bantan")
  trip
}

pub const bantan_card = """
  Bantan, for 10 riders
  2 potfuls in Small pot. Each is 65% full.

  For the whole meal:
  - Water: 6½ × Blue bowl — over by 1/14 × Blue bowl (1%)
  - Mutton, chopped small: 7½ × Birch ladle — by the potful it takes 8 × Birch ladle in all
  - Flour: 5½ × Birch ladle — over by 1/7 × Birch ladle (3%)
  - Salt: ½ × Birch ladle — over by 3/16 × Birch ladle (60%)

  1. Simmer the mutton in the salted water.
  2. Rub the flour with wet hands until it makes crumbs.
  3. Stir them in slowly, and cook until it's thick.
  """

pub fn three_days(cook: TestClient) -> Text {
  trip = plan(cook, 12, usual_kit)
  serve_at(cook, trip, "Guriltai shöl", :dinner, [3, 1, 2])
  serve_at(cook, trip, "Bantan", :breakfast, [2, 3])
  trip
}

pub const three_days_load: List<Text> = [
  "Borts: 12 × Tin mug",
  "Flour: 2 × Small pot + 1 × Blue bowl — over by about 0.41 × Blue bowl (3%)",
  "Mutton: 8½ × Tin mug — over by 1/10 × Tin mug (1%)",
  "Onions: 14 — over by ½ (4%)",
  "Salt: ½ × Blue bowl — over by 1/80 × Blue bowl (3%)",
  "Water: 7½ × Small pot — over by about 0.15 × Small pot (2%)",
  "Wild chives: to taste",
]

pub fn dinner_and_breakfast(cook: TestClient) -> Text {
  trip = plan_with_both_pots(cook, 12)
  for title in ["Bantan", "Tsuivan"] { serve_at(cook, trip, title, :dinner, [1]) }
  serve_at(cook, trip, "Bantan", :breakfast, [2])
  trip
}

// What Bantan's card says of its pots on that trip.
pub const in_small_pot = "2 potfuls in Small pot. Each is 78% full. Or 1 potful in Iron pot."
pub const in_iron_pot = "1 potful in Iron pot. It's 62% full. Or 2 potfuls in Small pot."

// It's for the first day's dinner.
pub fn choose(cook: TestClient, trip: Str, title: Str, pot: Str?) {
  id = pot.map(name => vessel_id(cook, name))
  cook.send(Server.meals.choose_pot(trip, dinner(1), dish_id(cook, title), id))
}

pub fn meals_of(cook: TestClient, id: Str) -> List<Meal> { cook.send(Server.trips.one(id)).meals }

pub fn served_cards(cook: TestClient, trip: Str) -> List<Card> {
  cook.send(Server.cards.days(trip)).flat_map(meal => meal.dishes.map(it => it.card))
}

pub fn loaded(cook: TestClient, trip: Str) -> List<Text> {
  cook.send(Server.loads.list(trip)).lines.map(line => line.text())
}

// Every order that three vessels can be ticked in.
pub fn every_order(a: Str, b: Str, c: Str) -> List<List<Str>> {
  [[a, b, c], [a, c, b], [b, a, c], [b, c, a], [c, a, b], [c, b, a]]
}

// The lines of a dish's card as it's copied, for a new trip with just these ticks, in this order.
pub fn card_lines(cook: TestClient, dish: Str, riders: Int, ticks: [Str]) -> List<Text> {
  trip = plan(cook, riders, ticks)
  cook.send(Server.cards.book(trip, dish, 1)).cards[0].card.text(false).lines().map(it => Text(it))
}

// ## The page

// What each line of the cards on the screen says to measure.
pub fn shown_amounts(tab: BrowserTab) -> List<Text> { tab.texts(css(".rewritten .how-much")) }

// What the first card on the screen says of its pots.
pub fn shown_potfuls(tab: BrowserTab) -> Text {
  "{tab.texts(css(".potfuls strong"))[0]}. {tab.texts(css(".potfuls small"))[0]}"
}

// Each line of the load on the screen, put together as it's copied.
pub fn shown_load(tab: BrowserTab, list: Str = "[aria-label='To load']") -> List<Text> {
  names = tab.texts(css("{list} .what"))
  List.filled_by(names.size, at => {
    row: Text = "{list} li:nth-child({at + 1})"
    parts = List.filled_by(tab.count(css("{row} .how-much")), n => {
      part: Text = "{row} .parts > :nth-child({n + 1})"
      (amount, remarks) = (tab.texts(css("{part} .how-much"))[0], tab.texts(css("{part} .remark")))
      if remarks.is_empty() { amount } else { "{amount} — {remarks.join("; ")}" }
    })

    "{names[at]}: {parts.join("; plus ")}"
  })
}

pub const bantan_pot = "Pot for Bantan at Day 1 Dinner"

pub fn pick_pot(tab: BrowserTab, cook: TestClient, pot: Str?) {
  tab.type(bantan_pot, pot.map(name => vessel_id(cook, name)) else "")
}

pub fn serve_by_form(tab: BrowserTab, title: Str, sitting: Sitting, days: [Int]) {
  tab.type("Dish", title)
  tab.type("Meal", sitting.name)
  for day in days {
    tab.type("Day", "{day}")
    tab.click("Serve")
  }
}

pub fn meal_headings(tab: BrowserTab) -> List<Text> { tab.texts(css(".meal h2")) }
