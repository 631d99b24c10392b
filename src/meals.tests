import calls { Edit, Seen }
import tasks
import test_tabs { BrowserTab, css }
import server/scenarios { TestClient, becomes_true, kill, power_loss, start, wait }
import ../share/card { Card }
import ../share/meal { Sitting }
import ../share/vessel { VesselDetails }
import ./comparisons
import ./helpers {
  add_recipe, add_vessel, bantan_pot, choose, compare, confirm_as, delete_recipe, dinner,
  dinner_and_breakfast, dish_id, in_iron_pot, in_small_pot, joined, meal_time, pick_pot, plan,
  plan_with_both_pots, sample_camp, seen, serve_at, shown_potfuls, signed_in, usual_kit, vessel_id,
}
import ./main { play }
import ./recipes
import ./shelf
import ./vessels

fn meals_of(cook: TestClient, id: Str) -> List<Meal> { cook.send(Server.trips.one(id)).meals }

fn add_dishes(cook: TestClient, count: Int) -> List<Text> {
  List.filled_by(count, n => add_recipe(cook, "Dish {n}", 2, ["salt"]))
}

test "a day or a number of riders that's out of range is refused with a reason" with scenarios {
  play(() => {
    ann = joined("ann")
    (id, tea) = (plan(ann, 6, []), add_dishes(ann, 1)[0])
    ann.send(Server.meals.serve(id, dinner(30), tea))
    ann.send(Server.meals.set_riders(dinner(30), id, 200))
    before = ann.send(Server.trips.one(id))

    for day in [0, 31] {
      time = "\{\"day\": {day}, \"sitting\": \"dinner\"}"
      body = "\{\"id\": \"{id}\", \"time\": {time}, \"recipe\": \"{tea}\"}"
      reply = ann.post("/_calls/meals/serve", body)
      expect reply.status() == 400 and reply.body.contains("Enter a day from 1 to 30.")
    }

    for riders in [0, 201] {
      time = `{"day": 30, "sitting": "dinner"}`
      body = "\{\"id\": \"{id}\", \"time\": {time}, \"riders\": {riders}}"
      reply = ann.post("/_calls/meals/set_riders", body)
      expect reply.status() == 400 and reply.body.contains("riders from 1 to 200.")
    }

    expect ann.send(Server.trips.one(id)) == before
  })
}

test "a 151st serving, or a 31st dish on the menu, is refused and changes nothing" with scenarios {
  play(() => {
    ann = joined("ann")
    (id, dishes) = (plan(ann, 6, []), add_dishes(ann, 31))
    for n in 0..150 {
      ann.send(Server.meals.serve(id, dinner(n / 5 + 1), dishes[n % 29]))
    }

    full = ann.send(Server.trips.one(id))
    expect ann.send(Server.meals.serve(id, meal_time(1, :lunch), dishes[29])) fails e
      and e.message == "A trip can have up to 150 servings."
    ann.send(Server.meals.serve(id, dinner(1), dishes[0]))  // It's there already.
    expect ann.send(Server.trips.one(id)) == full

    for dish in dishes[..2] { ann.send(Server.meals.take_out(id, dinner(1), dish)) }
    ann.send(Server.meals.serve(id, dinner(1), dishes[29]))
    long = ann.send(Server.trips.one(id))
    expect ann.send(Server.meals.serve(id, dinner(1), dishes[30])) fails e
      and e.message == "A menu can have up to 30 recipes."
    expect ann.send(Server.trips.one(id)) == long
  })
}

test "dishes that are served at one meal together all stay, and outlast a power cut"
    with scenarios {
  play(() => {
    ann = joined("ann")
    (id, dishes) = (plan(ann, 6, []), add_dishes(ann, 2))
    _ = tasks.map_index(3, i => {
      signed_in("ann").send(Server.meals.serve(id, dinner(1), dishes[i % 2]))
    })

    power_loss()
    start([])
    expect meals_of(ann, id).map(meal => meal.dishes.sorted()) == [dishes.sorted()]
  })
}

test "a trip isn't deleted from a screen that hasn't shown its latest meal" with scenarios {
  play(() => {
    ann = joined("ann")
    (id, tea) = (plan(ann, 6, []), add_dishes(ann, 1)[0])
    ann.send(Server.trips.set_on_menu(tea, id, true))
    seen = Seen.of(ann.send(Server.trips.one(id)))
    ann.send(Server.meals.serve(id, dinner(1), tea))
    expect ann.send(Server.trips.delete(seen)) fails _
  })
}

// ## Choosing a pot

fn served_cards(cook: TestClient, trip: Str) -> List<Card> {
  cook.send(Server.cards.days(trip)).flat_map(meal => meal.dishes.map(it => it.card))
}

// What the first card in Days says of its pots.
fn first_potfuls(cook: TestClient, trip: Str) -> Text {
  served_cards(cook, trip)[0].text(false).lines()[1]
}

test "a pot is chosen for one serving, and no other card or recipe changes" with scenarios {
  play(() => {
    ann = sample_camp()
    (trip, bantan) = (dinner_and_breakfast(ann), dish_id(ann, "Bantan"))
    (before, original) = (served_cards(ann, trip), ann.send(Server.recipes.one(bantan)))
    expect before.all(card => card.potfuls.headline() == "1 potful in Iron pot")

    choose(ann, trip, "Bantan", "Small pot")
    after = served_cards(ann, trip)
    expect first_potfuls(ann, trip) == in_small_pot and after[1..] == before[1..]
    expect after[0].whole_meal.lines[2].quantity.text() == "3 × Tin mug"
    expect ann.send(Server.cards.menu(trip)).map(it => it.card) == before[..2]
    expect ann.send(Server.cards.book(trip, "Bantan", 1)).cards[0].card == before[0]
    expect ann.send(Server.cards.one(trip, bantan)) == before[0]
    expect ann.send(Server.recipes.one(bantan)) == original
  })
}

test "her choice outlasts a change of riders and a restart, until she goes back" with scenarios {
  play(() => {
    ann = sample_camp()
    trip = dinner_and_breakfast(ann)
    choose(ann, trip, "Bantan", "Small pot")
    ann.send(Server.meals.set_riders(dinner(1), trip, 6))
    expect first_potfuls(ann, trip).starts_with("1 potful in Small pot. It's 78% full.")
    ann.send(Server.meals.set_riders(dinner(1), trip, 8))
    expect first_potfuls(ann, trip).starts_with("2 potfuls in Small pot. Each is 52% full.")
    before = served_cards(ann, trip)
    expect before[0].text(true).lines()[4] == "- Water: 6 × Tin mug"

    kill()
    start([])
    expect served_cards(ann, trip) == before
    choose(ann, trip, "Bantan", none)
    expect first_potfuls(ann, trip).starts_with("1 potful in Iron pot. It's 41% full.")
  })
}

test "a card says how full her pot is, whether it's the smaller or the larger" with scenarios {
  play(() => {
    ann = sample_camp()
    (soup, tea) = (plan_with_both_pots(ann, 9), plan_with_both_pots(ann, 8))
    serve_at(ann, soup, "Guriltai shöl", :dinner, [1])
    choose(ann, soup, "Guriltai shöl", "Small pot")
    expect first_potfuls(ann, soup)
      == "2 potfuls in Small pot. Each is 95% full, not counting Onions. That leaves little room to boil. Or 1 potful in Iron pot."

    serve_at(ann, tea, "Süütei tsai", :dinner, [1])
    expect first_potfuls(ann, tea).starts_with("1 potful in Small pot.")
    choose(ann, tea, "Süütei tsai", "Iron pot")
    expect first_potfuls(ann, tea)
      == "1 potful in Iron pot. It's 36% full. Or 1 potful in Small pot."
  })
}

test "a pot that the card doesn't list, or a dish that isn't in the meal, is refused"
    with scenarios {
  play(() => {
    ann = sample_camp()
    trip = dinner_and_breakfast(ann)
    choose(ann, trip, "Bantan", "Small pot")
    ann.send(Server.trips.set_packed(vessel_id(ann, "Iron pot"), trip, false))
    ann.send(Server.trips.set_packed(add_vessel(ann, "Uncompared pot", :pot), trip, true))
    serve_at(ann, trip, "Boortsog", :lunch, [3])
    before = ann.send(Server.trips.one(trip))
    for pot in ["Blue bowl", "Iron pot", "Uncompared pot"] {
      expect choose(ann, trip, "Bantan", pot) fails e
        and e.message == "Choose a pot that's packed, and can be compared with all that goes in it."
    }

    expect ann.send(Server.meals.choose_pot(trip, dinner(1), dish_id(ann, "Bantan"), "")) fails e
      and e.kind is :invalid
    expect choose(ann, trip, "Boortsog", "Small pot") fails e
      and e.message == "That dish isn't served at Day 1 Dinner."
    expect ann.send(Server.trips.one(trip)) == before
  })
}

test "her choice waits while the pot can't be compared or isn't a pot, and goes when it's deleted"
    with scenarios {
  play(() => {
    (ann, head) = (sample_camp(), signed_in("admin"))
    (trip, wok) = (dinner_and_breakfast(ann), add_vessel(ann, "Wok", :pot))
    ann.send(Server.trips.set_packed(wok, trip, true))
    comparison = compare(ann, "2 Copper jug = 1 Wok")
    confirm_as(head, comparison)
    choose(ann, trip, "Bantan", "Wok")
    hers = first_potfuls(ann, trip)
    expect hers.starts_with("3 potfuls in Wok.")

    pot = VesselDetails { name: "Wok", kind: :pot, color: :blue }
    bowl = VesselDetails { ..pot, kind: :bowl }
    _ = head.send(Server.vessels.update(wok, Edit.of(pot, bowl)))
    expect first_potfuls(ann, trip) == in_iron_pot
    _ = head.send(Server.vessels.update(wok, Edit.of(bowl, pot)))
    expect first_potfuls(ann, trip) == hers

    head.send(Server.comparisons.set_aside(seen(head, comparison)))
    expect first_potfuls(ann, trip) == in_iron_pot
    expect ann.send(Server.cards.days(trip))[0].dishes[0].chosen?.id == wok
    head.send(Server.comparisons.delete(seen(head, comparison)))
    ann.send(Server.vessels.delete(Seen.of(ann.send(Server.shelf.profile(wok)).vessel)))
    expect ann.send(Server.cards.days(trip))[0].dishes[0].chosen is none
  })
}

test "pots that are chosen for one meal together all stay, and outlast a power cut" with scenarios {
  play(() => {
    ann = sample_camp()
    trip = dinner_and_breakfast(ann)
    _ = tasks.map_index(3, i => {
      device = signed_in("ann")
      if i == 2 {
        serve_at(device, trip, "Boortsog", :dinner, [1])
      } else {
        choose(device, trip, ["Bantan", "Tsuivan"][i], "Small pot")
      }
    })

    power_loss()
    start([])
    expect ann.send(Server.cards.days(trip))[0].dishes.map(it => it.chosen is not none)
      == [true, true, false]
  })
}

// ## A plain list of servings

type Dish = Int where 0 <= it < 3
type Place = Int where 0 <= it < 4
type Few = Int where 1 <= it <= 9

type Step =
  | serve(Place, Dish)
  | take_out(Place, Dish)
  | set_riders(Place, Few?)
  | tick(Dish, Bool)
  | delete(Dish)

const times: List<MealTime> = [
  meal_time(2, :breakfast), meal_time(2, :lunch), meal_time(2, :dinner), meal_time(10, :breakfast),
]

test "the meals are what a plain list of servings gives" (steps: [Step; 24]) with scenarios {
  play(() => {
    ann = joined("ann")
    id = plan(ann, 6, [])
    var dishes = add_dishes(ann, 3), menu = List<Text>(), servings = List<(Int, Text)>()
    var riders: List<Riders?> = [none, none, none, none]
    for step in steps {
      match step {
        :serve(at, dish) => {
          ann.send(Server.meals.serve(id, times[at], dishes[dish]))
          if not menu.has(dishes[dish]) { menu.push(dishes[dish]) }
          if not servings.has((at, dishes[dish])) { servings.push((at, dishes[dish])) }
        }
        :take_out(at, dish) => {
          ann.send(Server.meals.take_out(id, times[at], dishes[dish]))
          servings.retain(it => it != (at, dishes[dish]))
        }
        :set_riders(at, count) => {
          riders[at] = count.map(it => Riders(it))
          expect (ann.send(Server.meals.set_riders(times[at], id, riders[at])) succeeds)
            == servings.any(it => it.0 == at)
        }
        :tick(dish, is_on) => {
          ann.send(Server.trips.set_on_menu(dishes[dish], id, is_on))
          if is_on and not menu.has(dishes[dish]) { menu.push(dishes[dish]) }
          menu.retain(it => is_on or it != dishes[dish])
        }
        :delete(dish) => {
          delete_recipe(ann, dishes[dish])
          menu.retain(it => it != dishes[dish])
          dishes[dish] = add_dishes(ann, 1)[0]
        }
      }

      servings.retain(it => menu.has(it.1))
      var expected = List<Meal>()
      for at, time in times {
        served = servings.filter(it => it.0 == at).map(it => it.1)
        if served.is_empty() {
          riders[at] = none
          continue
        }

        expected.push(Meal { time, riders: riders[at], dishes: served })
      }

      trip = ann.send(Server.trips.one(id))
      expect trip.menu == menu and trip.meals == expected
    }
  })
}

// It's one of two dinners, dishes or pots.
type Either = Int where 0 <= it < 2

type PotStep =
  | choose(Either, Either, Either)
  | go_back(Either, Either)
  | pack(Either, Bool)
  | serve(Either, Either)
  | take_out(Either, Either)
  | untick(Either)

test "each serving has the pot that a plain list of choices gives" (steps: [PotStep; 24])
    with scenarios {
  play(() => {
    ann = sample_camp()
    id = plan_with_both_pots(ann, 12)
    titles: [Str] = ["Bantan", "Tsuivan"]
    dishes = titles.map(title => dish_id(ann, title))
    pots = ["Iron pot", "Small pot"].map(name => vessel_id(ann, name))  // The first is suggested.
    for title in titles { serve_at(ann, id, title, :dinner, [1, 2]) }
    var served = Set.of([(0, 0), (0, 1), (1, 0), (1, 1)]), choices = Map<(Int, Int), Int>()
    var is_packed = [true, true]
    for step in steps {
      match step {
        :choose(at, dish, pot) => {
          is_allowed = served.has((at, dish)) and is_packed[pot]
          expect (ann.send(
            Server.meals.choose_pot(id, dinner(at + 1), dishes[dish], pots[pot])
          ) succeeds) == is_allowed
          if is_allowed { choices[(at, dish)] = pot }
        }
        :go_back(at, dish) => {
          expect (ann.send(
            Server.meals.choose_pot(id, dinner(at + 1), dishes[dish], none)
          ) succeeds) == served.has((at, dish))
          choices.swap_remove((at, dish))
        }
        :pack(pot, is_on) => {
          ann.send(Server.trips.set_packed(pots[pot], id, is_on))
          is_packed[pot] = is_on
        }
        :serve(at, dish) => {
          ann.send(Server.meals.serve(id, dinner(at + 1), dishes[dish]))
          served.add((at, dish))
        }
        :take_out(at, dish) => {
          ann.send(Server.meals.take_out(id, dinner(at + 1), dishes[dish]))
          served.swap_remove((at, dish))
        }
        :untick(dish) => {
          ann.send(Server.trips.set_on_menu(dishes[dish], id, false))
          for at in 0..2 { served.swap_remove((at, dish)) }
        }
      }

      choices.retain((serving, _) => served.has(serving))
      packed = [0, 1].filter(pot => is_packed[pot])
      for meal in ann.send(Server.cards.days(id)) {
        for it in meal.dishes {
          chosen =
            choices.get((meal.time.day - 1, dishes.find(it.id) else panic("it's one of two")))
          listed = packed.filter(pot => pot == chosen) + packed.filter(pot => pot != chosen)
          expect it.chosen?.id == chosen.map(pot => pots[pot])
          expect it.card.potfuls.pots().map(pot => pot.id) == listed.map(pot => pots[pot])
        }
      }
    }
  })
}

// ## Through the page

fn serve_by_form(tab: BrowserTab, title: Str, sitting: Sitting, days: [Int]) {
  tab.type("Dish", title)
  tab.type("Meal", sitting.name)
  for day in days {
    tab.type("Day", "{day}")
    tab.click("Serve")
  }
}

fn headings(tab: BrowserTab) -> List<Text> { tab.texts(css(".meal h2")) }

test "Days shows the meals in order, on the screen, copied and printed" with scenarios, test_tabs {
  play(() => {
    ann = sample_camp()
    trip = plan(ann, 12, usual_kit)
    tab = ann.open_tab("/trips/{trip}")
    tab.click("Days")
    expect tab.is_visible("There are no meals yet. Serve a dish to plan the first.")
    serve_by_form(tab, "Guriltai shöl", :dinner, [3, 1, 2])
    serve_by_form(tab, "Bantan", :breakfast, [2, 3])

    meals: List<Text> = [
      "Day 1 Dinner", "Day 2 Breakfast", "Day 2 Dinner", "Day 3 Breakfast", "Day 3 Dinner",
    ]
    menu = ann.send(Server.cards.menu(trip)).map(it => it.card)
    expect menu.map(it => it.title) == ["Guriltai shöl", "Bantan"] and headings(tab) == meals
    expect tab.texts(css(".meal h3")) == [0, 1, 0, 1, 0].map(at => menu[at].title)
    for by_potful in [false, true] {
      tab.click("Copy the days")
      expect tab.copied()
        == [0, 1, 2, 3, 4].map(at => "{meals[at]}\n\n{menu[at % 2].text(by_potful)}").join("\n\n\n")
      tab.click("Amounts for each potful")
    }

    tab.set_printing(true)
    expect meals.all(it => tab.is_visible(it)) and tab.is_visible("4 × Tin mug")
    expect not ["Serve", "Take out", "Copy the days"].any(it => tab.is_visible(it))
  })
}

test "the list of meals follows the trip, and is printed but not copied" with scenarios, test_tabs {
  play(() => {
    ann = sample_camp()
    trip = dinner_and_breakfast(ann)
    ann.send(Server.meals.set_riders(meal_time(2, :breakfast), trip, 6))
    tab = ann.open_tab("/trips/{trip}?show=days")
    for is_printing in [true, false] {
      tab.set_printing(is_printing)
      expect tab.is_visible(css(".contents"))
      expect tab.texts(css(".contents strong")) == ["Day 1 Dinner", "Day 2 Breakfast"]
      expect tab.texts(css(".contents a > span")) == ["Bantan, Tsuivan", "Bantan · for 6 riders"]
    }

    tab.click("Copy the days")
    cards = served_cards(ann, trip).map(card => card.text(false))
    expect tab.copied()
      == "Day 1 Dinner\n\n{cards[0]}\n\n{cards[1]}\n\n\nDay 2 Breakfast\n\n{cards[2]}"

    // A meal's own number is listed even if it's the trip's.
    serve_by_form(tab, "Boortsog", :lunch, [1])
    tab.type("Riders at Day 1 Lunch", "12")
    tab.press("enter")
    tab.click("Clear the riders at Day 2 Breakfast")
    expect tab.texts(css(".contents a > span"))
      == ["Boortsog · for 12 riders", "Bantan, Tsuivan", "Bantan"]
  })
}

test "on a phone, tapping a row brings its meal's heading into view" with scenarios, test_tabs {
  play(() => {
    ann = sample_camp()
    trip = dinner_and_breakfast(ann)
    choose(ann, trip, "Bantan", "Small pot")
    ann.send(Server.meals.set_riders(meal_time(2, :breakfast), trip, 6))
    tab = ann.open_tab("/trips/{trip}")
    tab.resize(360, 700)
    tab.click("Days")
    expect tab.bounding_boxes(css(".meal h2")).all(box => box.y > 700)

    // A row has to work again when the address already names its meal.
    for at in [1, 1, 0] {
      tab.tap(css(".contents li:nth-child({at + 1}) a"))
      wait(1s)
      expect 0 <= tab.bounding_boxes(css(".meal h2"))[at].y < 350
    }

    // Coming back to Days doesn't jump again.
    for name in ["To load", "Days"] { tab.click(name) }
    wait(1s)
    expect tab.bounding_box("To load").y >= 0
  })
}

test "a meal keeps its own riders until they're cleared, or its last dish goes"
    with scenarios, test_tabs {
  play(() => {
    ann = sample_camp()
    trip = plan(ann, 15, usual_kit)
    serve_at(ann, trip, "Guriltai shöl", :dinner, [1, 2])
    tab = ann.open_tab("/trips/{trip}?show=days")
    tab.type("Riders at Day 2 Dinner", "6")
    tab.press("enter")
    expect tab.texts(css(".potfuls strong")) == ["4 potfuls in Small pot", "2 potfuls in Small pot"]
    ann.send(Server.trips.set_riders(trip, 12))
    expect becomes_true(5s, () => fed(tab) == [12, 6])

    if each(true, false) {
      tab.click("Clear the riders at Day 2 Dinner")
    } else {
      tab.click("Take out Guriltai shöl from Day 2 Dinner")
      expect headings(tab) == ["Day 1 Dinner"]
      serve_by_form(tab, "Bantan", :dinner, [2])
    }

    expect fed(tab) == [12, 12] and tab.value("Riders at Day 2 Dinner") == ""
  })
}

// How many riders each card says that it feeds.
fn fed(tab: BrowserTab) -> List<Int> {
  tab.texts(css(".meal .eyebrow")).filter_map(it => it.words().list()[4].to_int())
}

test "a day or a meal's riders that make no sense are explained, and aren't saved"
    with scenarios, test_tabs {
  play(() => {
    ann = sample_camp()
    trip = plan(ann, 6, [])
    serve_at(ann, trip, "Bantan", :dinner, [1])
    ann.send(Server.meals.set_riders(dinner(1), trip, 4))
    (before, tab) = (meals_of(ann, trip), ann.open_tab("/trips/{trip}?show=days"))
    (day, riders) = each((0, "0"), (31, "201"), (-1, "2.5"))
    serve_by_form(tab, "Tsuivan", :lunch, [day])
    tab.type("Riders at Day 1 Dinner", riders)
    tab.press("enter")
    expect tab.texts(css(".field-error")) == [
      "Enter a day from 1 to 30.",
      "Enter a number of riders from 1 to 200, or leave it blank to follow the trip.",
    ]
    expect meals_of(ann, trip) == before
  })
}

test "either of two dishes that share a title can be served" with scenarios, test_tabs {
  play(() => {
    ann = joined("ann")
    teas = [ann, joined("bo")].map(cook => add_recipe(cook, "Tea", 2, ["tea"]))
    again = add_recipe(ann, "Tea", 4, ["tea"])
    trip = plan(ann, 6, [])
    tab = ann.open_tab("/trips/{trip}?show=days")
    for day in ["1", "2", "3"] {
      tab.type("Day", day)
      tab.type("Dish", "te")
      tab.click(css("[role=option]:last-child"))  // What has been served moves to the top.
      tab.click("Serve")
    }

    expect meals_of(ann, trip).flat_map(it => it.dishes) == [again, teas[1], teas[0]]
  })
}

fn is_her_choice(tab: BrowserTab) -> Bool {
  badges = tab.texts(css(".meal .badge"))
  expect badges.is_empty() or badges == ["Your choice"]
  not badges.is_empty()
}

test "her pot is on the screen, copied and printed, until she goes back" with scenarios, test_tabs {
  play(() => {
    ann = sample_camp()
    tab = ann.open_tab("/trips/{dinner_and_breakfast(ann)}?show=days")
    expect shown_potfuls(tab) == in_iron_pot and not is_her_choice(tab)
    pick_pot(tab, ann, "Small pot")
    expect is_her_choice(tab)
    for step in ["Amounts for each potful", "Copy the days"] { tab.click(step) }
    expect (tab.copied() else "").lines()[..10] == [
      "Day 1 Dinner",
      "",
      "Bantan, for 12 riders",
      in_small_pot,
      "",
      "For each potful:",
      "- Water: 9 × Tin mug",
      "- Mutton, chopped small: 4½ × Birch ladle",
      "- Flour: 1½ × Tin mug",
      "- Salt: 1½ × Horn spoon",
    ]

    for is_printing in [true, false] {
      tab.set_printing(is_printing)
      expect shown_potfuls(tab) == in_small_pot and tab.is_visible(bantan_pot) == not is_printing
      expect tab.texts(css(".potfuls strong"))[1..].all(it => it == "1 potful in Iron pot")
      expect tab.texts(css(".how-much"))[..4]
        == ["9 × Tin mug", "4½ × Birch ladle", "1½ × Tin mug", "1½ × Horn spoon"]
    }

    pick_pot(tab, ann, none)
    expect shown_potfuls(tab) == in_iron_pot and not is_her_choice(tab)
  })
}

test "the screen says when her pot can't be used, and it's forgotten with its dish"
    with scenarios, test_tabs {
  play(() => {
    ann = sample_camp()
    trip = dinner_and_breakfast(ann)
    choose(ann, trip, "Bantan", "Small pot")
    tab = ann.open_tab("/trips/{trip}?show=days")
    tab.click(css("label.tick", text: "Small pot"))
    expect shown_potfuls(tab) == "1 potful in Iron pot. It's 62% full."
    expect tab.texts(css(".unusable")) == [
      "You chose Small pot, but it can't be used for this dish now. Your choice will apply again as soon as it can.",
    ]
    expect tab.value(bantan_pot) == vessel_id(ann, "Small pot") and not is_her_choice(tab)

    tab.click(css("label.tick", text: "Small pot"))
    expect shown_potfuls(tab) == in_small_pot and tab.count(css(".unusable")) == 0
    expect tab.value(bantan_pot) == vessel_id(ann, "Small pot") and is_her_choice(tab)

    tab.click("Take out Bantan from Day 1 Dinner")
    serve_by_form(tab, "Bantan", :dinner, [1])
    expect tab.texts(css(".potfuls strong")) == List.filled(3, Text("1 potful in Iron pot"))
    expect tab.value(bantan_pot) == "" and not is_her_choice(tab)
  })
}

test "a card with one pot or none offers no choice, except to go back" with scenarios, test_tabs {
  play(() => {
    ann = sample_camp()
    trip = dinner_and_breakfast(ann)
    choose(ann, trip, "Bantan", "Small pot")
    unpacked: [Str] = each(["Iron pot"], ["Small pot"], ["Iron pot", "Small pot"])
    for pot in unpacked {
      ann.send(Server.trips.set_packed(vessel_id(ann, pot), trip, false))
    }

    tab = ann.open_tab("/trips/{trip}?show=days")
    expect tab.count(css(".meal select")) == 1
    pick_pot(tab, ann, none)
    expect tab.count(css(".meal select, .unusable")) == 0 and tab.count(css(".meal .recipe")) == 3
  })
}

test "a pot that another device has just unpacked is refused, and the screen says why"
    with scenarios, test_tabs {
  play(() => {
    ann = sample_camp()
    trip = dinner_and_breakfast(ann)
    tab = ann.open_tab("/trips/{trip}?show=days")
    tab.set_network(:late_request(5s))
    pick_pot(tab, ann, "Small pot")
    ann.send(Server.trips.set_packed(vessel_id(ann, "Small pot"), trip, false))
    tab.set_network(:ok)
    expect becomes_true(30s, () => tab.screen().contains("Choose a pot that's packed"))
    wait(10s)
    expect not is_her_choice(tab) and meals_of(ann, trip)[0].pots.is_empty()
  })
}

// ## Taking a dish off the menu

const bantan_box = "Bantan is on the menu"

fn question(tab: BrowserTab) -> List<Text> { tab.texts(css("dialog h2, dialog p")) }

test "a dish that's in meals leaves the menu only once she has been asked"
    with scenarios, test_tabs {
  play(() => {
    ann = sample_camp()
    trip = plan(ann, 8, ["Tin mug", "Small pot", "Iron pot"])
    serve_at(ann, trip, "Bantan", :breakfast, List.filled_by(10, n => n + 1))
    (first, iron) = (meal_time(1, :breakfast), vessel_id(ann, "Iron pot"))
    ann.send(Server.meals.set_riders(first, trip, 3))
    ann.send(Server.meals.choose_pot(trip, first, dish_id(ann, "Bantan"), iron))
    (before, tab) = (ann.send(Server.trips.one(trip)), ann.open_tab("/trips/{trip}"))

    tab.click(bantan_box)
    expect question(tab) == ["Take Bantan off the menu?", "It will leave 10 meals."]
    if each(true, false) { tab.click("Cancel") } else { tab.press("escape") }
    expect tab.is_checked(bantan_box) and ann.send(Server.trips.one(trip)) == before
    tab.click("Days")
    expect headings(tab).size == 10 and tab.value("Riders at Day 1 Breakfast") == "3"
    expect tab.value("Pot for Bantan at Day 1 Breakfast") == iron

    for step in ["Menu (1)", bantan_box, "Take it off", "Days"] { tab.click(step) }
    expect headings(tab).is_empty() and tab.is_visible("Menu (0)")

    for step in ["Whole book", "Tsuivan is on the menu"] { tab.click(step) }
    expect tab.is_visible("Menu (1)")
    tab.click("Tsuivan is on the menu")
    expect question(tab).is_empty() and tab.is_visible("Menu (0)")
  })
}

// Moves the focus so many controls into the tab's panel, and returns false if there aren't as many.
fn focus_control(tab: BrowserTab, place: Int) -> Bool {
  tab.focus(css("[role=tab][aria-selected=true]"))
  for _ in 0..place { tab.press("tab") }
  tab.count(css(".panel:focus-within")) == 1
}

// It finds the controls by itself, so it covers one that's added later.
test "no single press loses a serving, except on the button that names it"
    with scenarios, test_tabs {
  set_time_limit(5m)
  play(() => {
    ann = sample_camp()
    trip = plan(ann, 6, usual_kit)
    serve_at(ann, trip, "Bantan", :dinner, [1, 2])
    address: Text = "/trips/{trip}?show={each("book", "menu", "days", "load")}"
    var place = 1
    tab = ann.open_tab(address)
    while focus_control(tab, place) {
      pressed = tab.name_of(css(":focus"))
      for key in ["space", "escape"] { tab.press(key) }
      kept = [1, 2].filter(day => pressed != "Take out Bantan from Day {day} Dinner")
      expect (pressed, meals_of(ann, trip).map(meal => meal.time)) == (pressed, kept.map(dinner))

      serve_at(ann, trip, "Bantan", :dinner, [1, 2])
      tab.visit(address)
      place += 1
    }

    expect place > 4
  })
}

test "unticking loses no meal unasked, even one that the screen hasn't shown yet"
    with scenarios, test_tabs {
  play(() => {
    ann = sample_camp()
    trip = plan(ann, 6, usual_kit)
    ann.send(Server.trips.set_on_menu(dish_id(ann, "Bantan"), trip, true))
    (tab, is_served_here) = (ann.open_tab("/trips/{trip}?show=days"), each(true, false))
    tab.set_network(:late_request(5s))
    if is_served_here { serve_by_form(tab, "Bantan", :dinner, [1]) }
    for step in ["Menu (1)", bantan_box] { tab.click(step) }
    if is_served_here {
      expect question(tab) == ["Take Bantan off the menu?", "It will leave 1 meal."]
      tab.click("Cancel")
    } else {
      serve_at(ann, trip, "Bantan", :dinner, [1])
      expect becomes_true(20s, () => tab.screen().contains("so it's still on the menu"))
    }

    tab.set_network(:ok)
    wait(30s)
    expect meals_of(ann, trip).size == 1 and tab.is_checked(bantan_box)
  })
}
