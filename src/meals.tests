// Serving dishes at meals, and a meal's own riders.
import tasks
import test_tabs { BrowserTab, css }
import server/scenarios { becomes_true, power_loss, start }
import ./helpers {
  add_dishes, add_recipe, delete_recipe, dinner, joined, meal_headings, meal_time, meals_of, plan,
  sample_camp, serve_at, serve_by_form, signed_in, usual_kit,
}
import ./main { play }

test "a day or a number of riders that's out of range is refused with a reason" with scenarios {
  play(() => {
    ann = joined("ann")
    (id, tea) = (plan(ann, 6, []), add_dishes(ann, 1)[0])
    ann.send(Server.meals.serve(id, dinner(30), tea))
    ann.send(Server.meals.set_riders(dinner(30), id, 200))
    before = ann.send(Server.trips.one(id))

    for day in [0, 31] {
      time = "\{\"day\": {day}, \"sitting\": \"dinner\"}"
      body = "\{\"id\": \"{id}\", \"time\": {time}, \"recipe\": \"{tea}\"}"
      reply = ann.post("/_calls/meals/serve", body)
      expect reply.status() == 400 and reply.body.contains("Enter a day from 1 to 30.")
    }

    for riders in [0, 201] {
      time = `{"day": 30, "sitting": "dinner"}`
      body = "\{\"id\": \"{id}\", \"time\": {time}, \"riders\": {riders}}"
      reply = ann.post("/_calls/meals/set_riders", body)
      expect reply.status() == 400 and reply.body.contains("riders from 1 to 200.")
    }

    expect ann.send(Server.trips.one(id)) == before
  })
}

test "a 151st serving, or a 31st dish on the menu, is refused and changes nothing" with scenarios {
  play(() => {
    ann = joined("ann")
    (id, dishes) = (plan(ann, 6, []), add_dishes(ann, 31))
    for n in 0..150 {
      ann.send(Server.meals.serve(id, dinner(n / 5 + 1), dishes[n % 29]))
    }

    full = ann.send(Server.trips.one(id))
    expect ann.send(Server.meals.serve(id, meal_time(1, :lunch), dishes[29])) fails e
      and e.message == "A trip can have up to 150 servings."
    ann.send(Server.meals.serve(id, dinner(1), dishes[0]))  // It's there already.
    expect ann.send(Server.trips.one(id)) == full

    for dish in dishes[..2] { ann.send(Server.meals.take_out(id, dinner(1), dish)) }
    ann.send(Server.meals.serve(id, dinner(1), dishes[29]))
    long = ann.send(Server.trips.one(id))
    expect ann.send(Server.meals.serve(id, dinner(1), dishes[30])) fails e
      and e.message == "A menu can have up to 30 recipes."
    expect ann.send(Server.trips.one(id)) == long
  })
}

test "dishes that are served at one meal together all stay, and outlast a power cut"
    with scenarios {
  play(() => {
    ann = joined("ann")
    (id, dishes) = (plan(ann, 6, []), add_dishes(ann, 2))
    _ = tasks.map_index(3, i => {
      signed_in("ann").send(Server.meals.serve(id, dinner(1), dishes[i % 2]))
    })

    power_loss()
    start([])
    expect meals_of(ann, id).map(meal => meal.dishes.sorted()) == [dishes.sorted()]
  })
}

// ## A plain list of servings

type Dish = Int where 0 <= it < 3
type Place = Int where 0 <= it < 4
type Few = Int where 1 <= it <= 9

type Step =
  | serve(Place, Dish)
  | take_out(Place, Dish)
  | set_riders(Place, Few?)
  | tick(Dish, Bool)
  | delete(Dish)

const times: List<MealTime> = [
  meal_time(2, :breakfast), meal_time(2, :lunch), meal_time(2, :dinner), meal_time(10, :breakfast),
]

test "the meals are what a plain list of servings gives" (steps: [Step; 24]) with scenarios {
  play(() => {
    ann = joined("ann")
    id = plan(ann, 6, [])
    var dishes = add_dishes(ann, 3), menu = List<Text>(), servings = List<(Int, Text)>()
    var riders: List<Riders?> = [none, none, none, none]
    for step in steps {
      match step {
        :serve(at, dish) => {
          ann.send(Server.meals.serve(id, times[at], dishes[dish]))
          if not menu.has(dishes[dish]) { menu.push(dishes[dish]) }
          if not servings.has((at, dishes[dish])) { servings.push((at, dishes[dish])) }
        }
        :take_out(at, dish) => {
          ann.send(Server.meals.take_out(id, times[at], dishes[dish]))
          servings.retain(it => it != (at, dishes[dish]))
        }
        :set_riders(at, count) => {
          riders[at] = count.map(it => Riders(it))
          expect (ann.send(Server.meals.set_riders(times[at], id, riders[at])) succeeds)
            == servings.any(it => it.0 == at)
        }
        :tick(dish, is_on) => {
          ann.send(Server.trips.set_on_menu(dishes[dish], id, is_on))
          if is_on and not menu.has(dishes[dish]) { menu.push(dishes[dish]) }
          menu.retain(it => is_on or it != dishes[dish])
        }
        :delete(dish) => {
          delete_recipe(ann, dishes[dish])
          menu.retain(it => it != dishes[dish])
          dishes[dish] = add_dishes(ann, 1)[0]
        }
      }

      servings.retain(it => menu.has(it.1))
      var expected = List<Meal>()
      for at, time in times {
        served = servings.filter(it => it.0 == at).map(it => it.1)
        if served.is_empty() {
          riders[at] = none
          continue
        }

        expected.push(Meal { time, riders: riders[at], dishes: served })
      }

      trip = ann.send(Server.trips.one(id))
      expect trip.menu == menu and trip.meals == expected
    }
  })
}

// ## Through the page

test "a meal keeps its own riders until they're cleared, or its last dish goes"
    with scenarios, test_tabs {
  play(() => {
    ann = sample_camp()
    trip = plan(ann, 15, usual_kit)
    serve_at(ann, trip, "Guriltai shöl", :dinner, [1, 2])
    tab = ann.open_tab("/trips/{trip}?show=days")
    tab.type("Riders at Day 2 Dinner", "6")
    tab.press("enter")
    expect tab.texts(css(".potfuls strong")) == ["4 potfuls in Small pot", "2 potfuls in Small pot"]
    ann.send(Server.trips.set_riders(trip, 12))
    expect becomes_true(5s, () => fed(tab) == [12, 6])

    if each(true, false) {
      tab.click("Clear the riders at Day 2 Dinner")
    } else {
      tab.click("Take out Guriltai shöl from Day 2 Dinner")
      expect meal_headings(tab) == ["Day 1 Dinner"]
      serve_by_form(tab, "Bantan", :dinner, [2])
    }

    expect fed(tab) == [12, 12] and tab.value("Riders at Day 2 Dinner") == ""
  })
}

// How many riders each card says that it feeds.
fn fed(tab: BrowserTab) -> List<Int> {
  tab.texts(css(".meal .eyebrow")).filter_map(it => it.words().list()[4].to_int())
}

test "a day or a meal's riders that make no sense are explained, and aren't saved"
    with scenarios, test_tabs {
  play(() => {
    ann = sample_camp()
    trip = plan(ann, 6, [])
    serve_at(ann, trip, "Bantan", :dinner, [1])
    ann.send(Server.meals.set_riders(dinner(1), trip, 4))
    (before, tab) = (meals_of(ann, trip), ann.open_tab("/trips/{trip}?show=days"))
    (day, riders) = each((0, "0"), (31, "201"), (-1, "2.5"))
    serve_by_form(tab, "Tsuivan", :lunch, [day])
    tab.type("Riders at Day 1 Dinner", riders)
    tab.press("enter")
    expect tab.texts(css(".field-error")) == [
      "Enter a day from 1 to 30.",
      "Enter a number of riders from 1 to 200, or leave it blank to follow the trip.",
    ]
    expect meals_of(ann, trip) == before
  })
}

test "either of two dishes that share a title can be served" with scenarios, test_tabs {
  play(() => {
    ann = joined("ann")
    teas = [ann, joined("bo")].map(cook => add_recipe(cook, "Tea", 2, ["tea"]))
    again = add_recipe(ann, "Tea", 4, ["tea"])
    trip = plan(ann, 6, [])
    tab = ann.open_tab("/trips/{trip}?show=days")
    for day in ["1", "2", "3"] {
      tab.type("Day", day)
      tab.type("Dish", "te")
      tab.click(css("[role=option]:last-child"))  // What has been served moves to the top.
      tab.click("Serve")
    }

    expect meals_of(ann, trip).flat_map(it => it.dishes) == [again, teas[1], teas[0]]
  })
}
