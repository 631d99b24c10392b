import server/scenarios { TestClient }
import ./account { joined, signed_in }
import ./main { play }
import ./meals { dinner, dish_id, meal_time, serve_at, usual_kit }
import ./recipes { add_recipe, written }
import ./sample { sample_camp }
import ./trips { plan }

fn loaded(cook: TestClient, trip: Str) -> List<Text> {
  cook.send(Server.loads.list(trip)).map(line => line.text())
}

// What the line for this food says to load.
fn amount_of(cook: TestClient, trip: Str, food: Str) -> Text {
  loaded(cook, trip)
    .filter_map(line => line.strip_prefix("{food}: ").map(it => Text(it)))
    .join("\n")
}

fn three_days(cook: TestClient) -> Text {
  trip = plan(cook, 12, usual_kit)
  serve_at(cook, trip, "Guriltai shöl", :dinner, [3, 1, 2])
  serve_at(cook, trip, "Bantan", :breakfast, [2, 3])
  trip
}

const three_days_load: List<Text> = [
  "Borts: 12 × Tin mug",
  "Flour: 2 × Small pot + 1 × Blue bowl — over by about 0.41 × Blue bowl (3%)",
  "Mutton: 8½ × Tin mug — over by 1/10 × Tin mug (1%)",
  "Onions: 14 — over by ½ (4%)",
  "Salt: ½ × Blue bowl — over by 1/80 × Blue bowl (3%)",
  "Water: 7½ × Small pot — over by about 0.15 × Small pot (2%)",
  "Wild chives: to taste",
]

test "the load adds up what every serving's card takes" with scenarios {
  play(() => {
    ann = sample_camp()
    expect loaded(ann, three_days(ann)) == three_days_load
  })
}

test "the load counts potfuls that take just 1% more, and each meal's own riders" with scenarios {
  play(() => {
    ann = sample_camp()
    trip = plan(ann, 15, usual_kit.filter(it => it != "Birch ladle"))
    serve_at(ann, trip, "Guriltai shöl", :dinner, [1, 2, 3])
    expect amount_of(ann, trip, "Onions") == "18"
    expect amount_of(ann, trip, "Borts") == "6½ × Blue bowl — over by 1/140 × Blue bowl (under 1%)"

    ann.send(Server.meals.set_riders(dinner(3), trip, 6))
    expect ann.send(Server.cards.days(trip))[2].dishes[0].card.potfuls.headline()
      == "2 potfuls in Small pot"
    expect amount_of(ann, trip, "Onions") == "14"
    expect amount_of(ann, trip, "Flour") == "12 × Blue bowl"
    ann.send(Server.trips.set_riders(trip, 12))
    expect amount_of(ann, trip, "Onions") == "11"
    ann.send(Server.meals.set_riders(dinner(3), trip, none))
    expect amount_of(ann, trip, "Onions") == "14 — over by ½ (4%)"
  })
}

test "a dish that's in no meal counts once" with scenarios {
  play(() => {
    ann = sample_camp()
    (trip, bantan) = (plan(ann, 6, usual_kit), dish_id(ann, "Bantan"))
    for dish in [dish_id(ann, "Guriltai shöl"), copy bantan] {
      ann.send(Server.trips.set_on_menu(dish, trip, true))
    }

    before = loaded(ann, trip)
    expect amount_of(ann, trip, "Flour") == "2 × Blue bowl + 1½ × Tin mug"
    expect amount_of(ann, trip, "Salt") == "3½ × Horn spoon"
    serve_at(ann, trip, "Bantan", :breakfast, [1])
    expect loaded(ann, trip) == before
    serve_at(ann, trip, "Bantan", :breakfast, [2])
    expect amount_of(ann, trip, "Salt") == "5 × Horn spoon"

    ann.send(Server.trips.set_on_menu(bantan, trip, false))
    expect amount_of(ann, trip, "Salt") == "2 × Horn spoon"
    ann.send(Server.trips.set_on_menu(bantan, trip, true))
    expect loaded(ann, trip) == before and ann.send(Server.cards.days(trip)).is_empty()
  })
}

test "with only a pot, a little is judged by eye, and a half counts as a half" with scenarios {
  play(() => {
    ann = sample_camp()
    trip = plan(ann, 4, ["Small pot"])
    serve_at(ann, trip, "Bantan", :breakfast, [1, 2, 3])
    by_eye = "too little to measure in halves, so judge it by eye"
    expect loaded(ann, trip) == [
      "Flour: 1/5 × Small pot — {by_eye}",
      "Mutton: ½ × Small pot — over by about 0.24 × Small pot (94%)",
      "Salt: 1/93 × Small pot — {by_eye}",
      "Water: 1½ × Small pot",
    ]
  })
}

test "foods are in alphabetical order, and spelled as they first come on the menu" with scenarios {
  play(() => {
    ann = joined("ann")
    trip = plan(ann, 2, [])
    first = add_recipe(ann, "Tea", 2, ["salt", "Öröm", "1 rice,washed", "Pepper"])
    second = add_recipe(ann, "Soup", 2, ["2 Rice", "SALT", "oil", ",more"])
    ann.send(Server.meals.serve(trip, dinner(2), first))
    ann.send(Server.meals.serve(trip, dinner(1), second))
    lines = ann.send(Server.loads.list(trip))
    expect lines.map(it => it.name) == [",more", "oil", "Öröm", "Pepper", "rice", "salt"]
    expect lines[4].ingredients == ["rice,washed", "Rice"] and lines[5].ingredients == ["salt"]
  })
}
