import calls { Seen }
import tasks
import server/scenarios { TestClient, power_loss, start }
import ../share/meal { Sitting }
import ./account { joined, signed_in }
import ./main { play }
import ./recipes { add_recipe, delete_recipe }
import ./trips { plan }

pub fn meal_time(day: Int, sitting: Sitting) -> MealTime { MealTime { day, sitting } }

pub fn dinner(day: Int) -> MealTime { meal_time(day, :dinner) }

fn meals_of(cook: TestClient, id: Str) -> List<Meal> { cook.send(Server.trips.one(id)).meals }

fn add_dishes(cook: TestClient, count: Int) -> List<Text> {
  List.filled_by(count, n => add_recipe(cook, "Dish {n}", 2, ["salt"]))
}

test "a day or a number of riders that's out of range is refused with a reason" with scenarios {
  play(() => {
    ann = joined("ann")
    (id, tea) = (plan(ann, 6, []), add_dishes(ann, 1)[0])
    ann.send(Server.meals.serve(id, dinner(30), tea))
    ann.send(Server.meals.set_riders(dinner(30), id, 200))
    before = ann.send(Server.trips.one(id))

    for day in [0, 31] {
      time = "\{\"day\": {day}, \"sitting\": \"dinner\"}"
      body = "\{\"id\": \"{id}\", \"time\": {time}, \"recipe\": \"{tea}\"}"
      reply = ann.post("/_calls/meals/serve", body)
      expect reply.status() == 400 and reply.body.contains("Enter a day from 1 to 30.")
    }

    for riders in [0, 201] {
      time = `{"day": 30, "sitting": "dinner"}`
      body = "\{\"id\": \"{id}\", \"time\": {time}, \"riders\": {riders}}"
      reply = ann.post("/_calls/meals/set_riders", body)
      expect reply.status() == 400 and reply.body.contains("riders from 1 to 200.")
    }

    expect ann.send(Server.trips.one(id)) == before
  })
}

test "a 151st serving, or a 31st dish on the menu, is refused and changes nothing" with scenarios {
  play(() => {
    ann = joined("ann")
    (id, dishes) = (plan(ann, 6, []), add_dishes(ann, 31))
    for n in 0..150 {
      ann.send(Server.meals.serve(id, dinner(n / 5 + 1), dishes[n % 29]))
    }

    full = ann.send(Server.trips.one(id))
    expect ann.send(Server.meals.serve(id, meal_time(1, :lunch), dishes[29])) fails e
      and e.message == "A trip can have up to 150 servings."
    ann.send(Server.meals.serve(id, dinner(1), dishes[0]))  // It's there already.
    expect ann.send(Server.trips.one(id)) == full

    for dish in dishes[..2] { ann.send(Server.meals.take_out(id, dinner(1), dish)) }
    ann.send(Server.meals.serve(id, dinner(1), dishes[29]))
    long = ann.send(Server.trips.one(id))
    expect ann.send(Server.meals.serve(id, dinner(1), dishes[30])) fails e
      and e.message == "A menu can have up to 30 recipes."
    expect ann.send(Server.trips.one(id)) == long
  })
}

test "dishes that are served at one meal together all stay, and outlast a power cut"
    with scenarios {
  play(() => {
    ann = joined("ann")
    (id, dishes) = (plan(ann, 6, []), add_dishes(ann, 2))
    _ = tasks.map_index(3, i => {
      signed_in("ann").send(Server.meals.serve(id, dinner(1), dishes[i % 2]))
    })

    power_loss()
    start([])
    expect meals_of(ann, id).map(meal => meal.dishes.sorted()) == [dishes.sorted()]
  })
}

test "a trip isn't deleted from a screen that hasn't shown its latest meal" with scenarios {
  play(() => {
    ann = joined("ann")
    (id, tea) = (plan(ann, 6, []), add_dishes(ann, 1)[0])
    ann.send(Server.trips.set_on_menu(tea, id, true))
    seen = Seen.of(ann.send(Server.trips.one(id)))
    ann.send(Server.meals.serve(id, dinner(1), tea))
    expect ann.send(Server.trips.delete(seen)) fails _
  })
}

// ## A plain list of servings

type Dish = Int where 0 <= it < 3
type Place = Int where 0 <= it < 4
type Few = Int where 1 <= it <= 9

type Step =
  | serve(Place, Dish)
  | take_out(Place, Dish)
  | set_riders(Place, Few?)
  | tick(Dish, Bool)
  | delete(Dish)

const times: List<MealTime> = [
  meal_time(2, :breakfast), meal_time(2, :lunch), meal_time(2, :dinner), meal_time(10, :breakfast),
]

test "the meals are what a plain list of servings gives" (steps: [Step; 24]) with scenarios {
  play(() => {
    ann = joined("ann")
    id = plan(ann, 6, [])
    var dishes = add_dishes(ann, 3), menu = List<Text>(), servings = List<(Int, Text)>()
    var riders: List<Riders?> = [none, none, none, none]
    for step in steps {
      match step {
        :serve(at, dish) => {
          ann.send(Server.meals.serve(id, times[at], dishes[dish]))
          if not menu.has(dishes[dish]) { menu.push(dishes[dish]) }
          if not servings.has((at, dishes[dish])) { servings.push((at, dishes[dish])) }
        }
        :take_out(at, dish) => {
          ann.send(Server.meals.take_out(id, times[at], dishes[dish]))
          servings.retain(it => it != (at, dishes[dish]))
        }
        :set_riders(at, count) => {
          riders[at] = count.map(it => Riders(it))
          expect (ann.send(Server.meals.set_riders(times[at], id, riders[at])) succeeds)
            == servings.any(it => it.0 == at)
        }
        :tick(dish, is_on) => {
          ann.send(Server.trips.set_on_menu(dishes[dish], id, is_on))
          if is_on and not menu.has(dishes[dish]) { menu.push(dishes[dish]) }
          menu.retain(it => is_on or it != dishes[dish])
        }
        :delete(dish) => {
          delete_recipe(ann, dishes[dish])
          menu.retain(it => it != dishes[dish])
          dishes[dish] = add_dishes(ann, 1)[0]
        }
      }

      servings.retain(it => menu.has(it.1))
      var expected = List<Meal>()
      for at, time in times {
        served = servings.filter(it => it.0 == at).map(it => it.1)
        if served.is_empty() {
          riders[at] = none
          continue
        }

        expected.push(Meal { time, riders: riders[at], dishes: served })
      }

      trip = ann.send(Server.trips.one(id))
      expect trip.menu == menu and trip.meals == expected
    }
  })
}
