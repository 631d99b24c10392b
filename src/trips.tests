import tasks
import test_tabs { css }
import server/scenarios { TestClient, power_loss, start, wait }
import ./cards
import ./helpers {
  add_dishes, add_recipe, add_vessel, delete_recipe, dinner, dish_id, joined, loaded, meal_time,
  plan, sample_camp, seen, serve_at, served_cards, signed_in, small_camp, three_days, vessel_id,
}
import ./loads
import ./main { play }
import ./meals
import ./recipes
import ./shelf
import ./vessels

fn packed_names(cook: TestClient, id: Str) -> List<Text> {
  cook.send(Server.trips.one(id)).packed.map(it => Text(it.details.name)).sorted()
}

test "nobody else can see or change a trip, not even the head cook" with scenarios {
  play(() => {
    (ann, head) = small_camp()
    id = plan(ann, 6, ["bowl"])
    (trip, pot) = (ann.send(Server.trips.one(id)), vessel_id(ann, "pot"))
    for other in [joined("bo"), head] {
      expect other.send(Server.trips.mine()).is_empty()
      expect other.send(Server.trips.one(id)) fails e and e.kind is :not_found
      expect other.send(Server.trips.set_riders(id, 2)) fails e and e.kind is :not_found
      expect other.send(Server.trips.set_packed(pot, id, true)) fails e and e.kind is :not_found
      expect other.send(Server.trips.delete(Seen.of(trip))) fails e and e.kind is :not_found
    }

    expect ann.send(Server.trips.mine()) == [trip]
  })
}

// What each call about a trip's meals and load is answered with.
fn replies(cook: TestClient, trip: Str, dish: Str) -> List<(Int, Text)> {
  [
    cook.post_call(Server.cards.days(trip)),
    cook.post_call(Server.loads.list(trip)),
    cook.post_call(Server.meals.serve(trip, dinner(9), dish)),
    cook.post_call(Server.meals.take_out(trip, dinner(1), dish)),
    cook.post_call(Server.meals.set_riders(dinner(1), trip, 2)),
    cook.post_call(Server.meals.set_riders(dinner(9), trip, 2)),
    cook.post_call(Server.meals.choose_pot(trip, dinner(2), dish, vessel_id(cook, "Small pot"))),
    cook.post_call(Server.meals.choose_pot(trip, dinner(2), dish, vessel_id(cook, "Blue bowl"))),
    cook.post_call(Server.meals.choose_pot(trip, dinner(8), dish, none)),
    cook.post_call(Server.loads.set_found("water", trip, true)),
    cook.post_call(Server.loads.set_found("caviar", trip, true)),
  ].map(reply => (Int(reply.status()), reply.body))
}

test "to anyone else, even a head cook, a trip's meals and load don't exist" with scenarios {
  play(() => {
    ann = sample_camp()
    soup = dish_id(ann, "Guriltai shöl")
    (original, trip) = (ann.send(Server.recipes.one(soup)), three_days(ann))
    planned = (ann.send(Server.trips.one(trip)), ann.send(Server.loads.list(trip)))
    for other in [joined("bo"), signed_in("admin")] {
      refusals = replies(other, trip, soup)
      expect refusals == replies(other, "nowhere", soup) and refusals.all(it => it.0 == 404)
    }

    expect (ann.send(Server.trips.one(trip)), ann.send(Server.loads.list(trip))) == planned
    expect replies(ann, trip, soup).all(it => it.0 != 404)
    expect ann.send(Server.recipes.one(soup)) == original
  })
}

test "a trip isn't deleted from a screen that hasn't shown its latest meal" with scenarios {
  play(() => {
    ann = joined("ann")
    (id, tea) = (plan(ann, 6, []), add_dishes(ann, 1)[0])
    ann.send(Server.trips.set_on_menu(tea, id, true))
    seen = Seen.of(ann.send(Server.trips.one(id)))
    ann.send(Server.meals.serve(id, dinner(1), tea))
    expect ann.send(Server.trips.delete(seen)) fails _
  })
}

test "ticks that arrive together, or twice, all count once and outlast a power cut" with scenarios {
  play(() => {
    (ann, _) = small_camp()
    id = plan(ann, 6, ["ladle"])
    ticks = [("bowl", true), ("pot", true), ("bowl", true), ("ladle", false)]
    _ = tasks.map_index(
      4,
      i => ann.send(Server.trips.set_packed(vessel_id(ann, ticks[i].0), id, ticks[i].1)),
    )
    power_loss()
    start([])
    expect packed_names(ann, id) == ["bowl", "pot"]
  })
}

test "a vessel or a recipe that's deleted leaves the trips that had it" with scenarios {
  play(() => {
    ((ann, _), bo) = (small_camp(), joined("bo"))
    (id, tea) = (plan(bo, 6, ["bowl", "pot"]), add_recipe(ann, "Tea", 2, ["tea"]))
    bo.send(Server.trips.set_on_menu(tea, id, true))
    pot = ann.send(Server.shelf.profile(vessel_id(ann, "pot"))).vessel
    ann.send(Server.vessels.delete(Seen.of(pot)))
    delete_recipe(ann, tea)
    expect packed_names(bo, id) == ["bowl"] and bo.send(Server.trips.one(id)).menu.is_empty()
    expect bo.send(Server.trips.set_packed(pot.id, id, true)) fails e
      and e.message == "That vessel has been deleted."
    expect bo.send(Server.trips.set_on_menu(tea, id, true)) fails e
      and e.message == "That recipe has been deleted."
  })
}

test "a deleted recipe leaves another cook's meals, and a meal's riders go with it" with scenarios {
  play(() => {
    (ann, bo) = (sample_camp(), joined("bo"))
    curds = add_recipe(ann, "Curds", 4, ["1 Tin mug of Curds"])
    trip = plan(bo, 8, ["Tin mug", "Small pot"])
    for title in ["Bantan", "Curds"] { serve_at(bo, trip, title, :dinner, [1]) }
    serve_at(bo, trip, "Curds", :lunch, [2])
    bo.send(Server.meals.set_riders(meal_time(2, :lunch), trip, 12))
    expect loaded(bo, trip).has("Curds: 5 × Tin mug")

    delete_recipe(ann, curds)
    days = bo.send(Server.cards.days(trip))
    expect days.map(it => it.time) == [dinner(1)]
    expect days[0].dishes.map(it => it.card.title) == ["Bantan"]
    expect not loaded(bo, trip).any(line => line.contains("Curds"))

    serve_at(bo, trip, "Bantan", :lunch, [2])
    expect served_cards(bo, trip).map(card => card.riders) == [8, 8]
    expect loaded(bo, trip).has("Flour: 4 × Tin mug")
  })
}

test "a trip takes 20 vessels and 30 recipes, and no more" with scenarios {
  play(() => {
    ann = joined("ann")
    id = plan(ann, 6, [])
    for n in 1..=31 {
      (cup, tea) = (add_vessel(ann, "Cup {n}", :cup), add_recipe(ann, "Tea", 2, ["tea"]))
      expect (ann.send(Server.trips.set_packed(cup, id, true)) fails _) == (n > 20)
      expect (ann.send(Server.trips.set_on_menu(tea, id, true)) fails _) == (n > 30)
    }
  })
}

test "a cook has up to 100 trips, whatever the others have" with scenarios {
  play(() => {
    (ann, bo) = (joined("ann"), joined("bo"))
    for _ in 0..100 { _ = plan(ann, 6, []) }
    expect plan(ann, 6, []) fails e and e.message.contains("100 trips")
    expect plan(bo, 6, []) succeeds
  })
}

// ## Through the page

test "a cook plans a trip, packs for it, renames it and deletes it" with scenarios, test_tabs {
  play(() => {
    tab = small_camp().0.open_tab("/trips")
    tab.type("Where to", "Orkhon")
    tab.type("Riders", "6")
    tab.click("Start packing")
    for step in ["bowl", "pot", "ladle", "pot", "One more rider"] { tab.click(step) }
    tab.click("Rename")
    tab.type("Where to", "Terelj")
    tab.click("Save")
    tab.click("My trips")
    expect tab.texts(css(".tile p")) == ["7 riders", "2 vessels packed, 0 recipes on the menu"]

    tab.click("Terelj")
    expect tab.is_checked("bowl") and tab.is_checked("ladle") and not tab.is_checked("pot")
    tab.click("Delete")
    tab.click("Delete it")
    expect tab.address() == "/trips" and tab.count(css(".tile")) == 0
  })
}

test "a number of riders that makes no sense is explained, and isn't saved"
    with scenarios, test_tabs {
  play(() => {
    ann = joined("ann")
    id = plan(ann, 6, [])
    tab = ann.open_tab("/trips/{id}")
    tab.type("Riders", each("0", "201", "2.5", ""))
    tab.press("enter")
    expect tab.is_visible("Enter a number of riders from 1 to 200.")
    expect ann.send(Server.trips.one(id)).riders == 6
  })
}

test "a tick shows at once, and goes back if it can't be saved" with scenarios, test_tabs {
  play(() => {
    (ann, _) = small_camp()
    tab = ann.open_tab("/trips/{plan(ann, 6, [])}")
    tab.set_network(:offline)
    tab.click("bowl")
    expect tab.is_checked("bowl")
    wait(1m)
    expect not tab.is_checked("bowl")
  })
}
