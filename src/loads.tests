import calls { Edit }
import tasks
import test_tabs { css }
import server/scenarios { TestClient, becomes_true, kill, start }
import ../share/recipe { RecipeDetails }
import ./comparisons
import ./helpers {
  add_recipe, add_vessel, bantan_trip, choose, compare, confirm_as, delete_recipe, dinner, dish_id,
  joined, loaded, plan, plan_with_both_pots, put_on_menu, recipe_of, sample_camp, serve_at,
  shown_load, signed_in, three_days, three_days_load, usual_kit, vessel_id,
}
import ./main { play }
import ./meals
import ./recipes

// What the line for this food says to load.
fn amount_of(cook: TestClient, trip: Str, food: Str) -> Text {
  loaded(cook, trip)
    .filter_map(line => line.strip_prefix("{food}: ").map(it => Text(it)))
    .join("\n")
}

test "the load adds up what every serving's card takes" with scenarios {
  play(() => {
    ann = sample_camp()
    expect loaded(ann, three_days(ann)) == three_days_load
  })
}

test "the load counts potfuls that take just 1% more, and each meal's own riders" with scenarios {
  play(() => {
    ann = sample_camp()
    trip = plan(ann, 15, usual_kit.filter(it => it != "Birch ladle"))
    serve_at(ann, trip, "Guriltai shöl", :dinner, [1, 2, 3])
    expect amount_of(ann, trip, "Onions") == "18"
    expect amount_of(ann, trip, "Borts") == "6½ × Blue bowl — over by 1/140 × Blue bowl (under 1%)"

    ann.send(Server.meals.set_riders(dinner(3), trip, 6))
    expect ann.send(Server.cards.days(trip))[2].dishes[0].card.potfuls.headline()
      == "2 potfuls in Small pot"
    expect amount_of(ann, trip, "Onions") == "14"
    expect amount_of(ann, trip, "Flour") == "12 × Blue bowl"
    ann.send(Server.trips.set_riders(trip, 12))
    expect amount_of(ann, trip, "Onions") == "11"
    ann.send(Server.meals.set_riders(dinner(3), trip, none))
    expect amount_of(ann, trip, "Onions") == "14 — over by ½ (4%)"
  })
}

test "the load is for the potfuls of the pot that she chose, while it can be used" with scenarios {
  play(() => {
    ann = sample_camp()
    trip = plan_with_both_pots(ann, 12)
    serve_at(ann, trip, "Guriltai shöl", :dinner, [1, 2])
    expect amount_of(ann, trip, "Onions") == "8"

    // The first dinner's 4 onions become 3 potfuls of 1½.
    choose(ann, trip, "Guriltai shöl", "Small pot")
    expect amount_of(ann, trip, "Onions") == "9 — over by ½ (6%)"
    ann.send(Server.trips.set_packed(vessel_id(ann, "Small pot"), trip, false))
    expect amount_of(ann, trip, "Onions") == "8"
  })
}

test "a dish that's in no meal counts once" with scenarios {
  play(() => {
    ann = sample_camp()
    (trip, bantan) = (plan(ann, 6, usual_kit), dish_id(ann, "Bantan"))
    for dish in [dish_id(ann, "Guriltai shöl"), copy bantan] {
      ann.send(Server.trips.set_on_menu(dish, trip, true))
    }

    before = loaded(ann, trip)
    expect amount_of(ann, trip, "Flour") == "2 × Blue bowl + 1½ × Tin mug"
    expect amount_of(ann, trip, "Salt") == "3½ × Horn spoon"
    serve_at(ann, trip, "Bantan", :breakfast, [1])
    expect loaded(ann, trip) == before
    serve_at(ann, trip, "Bantan", :breakfast, [2])
    expect amount_of(ann, trip, "Salt") == "5 × Horn spoon"

    ann.send(Server.trips.set_on_menu(bantan, trip, false))
    expect amount_of(ann, trip, "Salt") == "2 × Horn spoon"
    ann.send(Server.trips.set_on_menu(bantan, trip, true))
    expect loaded(ann, trip) == before and ann.send(Server.cards.days(trip)).is_empty()
  })
}

test "with only a pot, a little is judged by eye, and a half counts as a half" with scenarios {
  play(() => {
    ann = sample_camp()
    trip = plan(ann, 4, ["Small pot"])
    serve_at(ann, trip, "Bantan", :breakfast, [1, 2, 3])
    by_eye = "too little to measure in halves, so judge it by eye"
    expect loaded(ann, trip) == [
      "Flour: 1/5 × Small pot — {by_eye}",
      "Mutton: ½ × Small pot — over by about 0.24 × Small pot (94%)",
      "Salt: 1/93 × Small pot — {by_eye}",
      "Water: 1½ × Small pot",
    ]
  })
}

test "foods are in alphabetical order, and spelled as they first come on the menu" with scenarios {
  play(() => {
    ann = joined("ann")
    trip = plan(ann, 2, [])
    first = add_recipe(ann, "Tea", 2, ["salt", "Öröm", "1 rice,washed", "Pepper"])
    second = add_recipe(ann, "Soup", 2, ["2 Rice", "SALT", "oil", ",more"])
    ann.send(Server.meals.serve(trip, dinner(2), first))
    ann.send(Server.meals.serve(trip, dinner(1), second))
    lines = ann.send(Server.loads.list(trip)).lines
    expect lines.map(it => it.name) == [",more", "oil", "Öröm", "Pepper", "rice", "salt"]
    expect lines[4].ingredients == ["rice,washed", "Rice"] and lines[5].ingredients == ["salt"]
  })
}

test "Cyrillic names follow Latin ones, and Ө follows Я" with scenarios {
  play(() => {
    ann = sample_camp()
    trip = plan(ann, 4, [])
    _ = add_recipe(ann, "Platter", 4, ["Өрөм", "Ямаа", "Zucchini", "Айраг"])
    put_on_menu(ann, trip, "Platter")
    expect ann.send(Server.loads.list(trip)).lines.map(it => it.name)
      == ["Zucchini", "Айраг", "Ямаа", "Өрөм"]
  })
}

test "two vessels that aren't converted stay apart, until either is packed" with scenarios {
  play(() => {
    ann = sample_camp()
    _ = add_vessel(ann, "Flask", :bowl)
    confirm_as(signed_in("admin"), compare(ann, "2 Red tea bowl = 1 Flask"))
    _ = add_recipe(ann, "Toffee", 4, ["1 Red tea bowl of Sugar", "1 Flask of Sugar, burnt"])
    trip = plan(ann, 5, ["Tin mug"])
    put_on_menu(ann, trip, "Toffee")
    mark = "not converted, since no confirmed comparison leads to what's packed"
    expect amount_of(ann, trip, "Sugar").split_text("; plus ").list() == [
      "1½ × Red tea bowl — over by ¼ × Red tea bowl (20%); {mark}",
      "1½ × Flask — over by ¼ × Flask (20%); {mark}",
    ]

    ann.send(Server.trips.set_packed(vessel_id(ann, "Red tea bowl"), trip, true))
    expect loaded(ann, trip) == ["Sugar: 4 × Red tea bowl"]
  })
}

test "a mark goes by the food's name, so it follows only a renaming that keeps that"
    with scenarios {
  play(() => {
    (ann, head) = (sample_camp(), signed_in("admin"))
    (trip, bantan) = (bantan_trip(ann), dish_id(ann, "Bantan"))
    ann.send(Server.loads.set_found("water", trip, true))

    rename_first_ingredient(head, bantan, "Spring water")
    renamed = ann.send(Server.loads.list(trip)).text()
    expect renamed.ends_with("\n- Spring water: 6½ × Blue bowl")
      and not renamed.contains("Found on the way")

    rename_first_ingredient(head, bantan, "WATER, cold")
    expect ann.send(Server.loads.list(trip))
      .text()
      .ends_with("\n\nFound on the way:\n- WATER: 6½ × Blue bowl")
  })
}

fn rename_first_ingredient(cook: TestClient, recipe: Str, name: Str) {
  details = cook.send(Server.recipes.one(recipe)).details
  var changed = copy details
  changed.ingredients[0].name = name
  _ = cook.send(Server.recipes.update(recipe, Edit.of(details, changed)))
}

test "only a food that's needed can be marked, and the mark outlasts its dish" with scenarios {
  play(() => {
    ann = sample_camp()
    (trip, bantan) = (plan(ann, 4, usual_kit), dish_id(ann, "Bantan"))
    expect ann.send(Server.loads.set_found("water", trip, true)) fails e
      and e.message == "Nothing on the menu needs that food now."
    ann.send(Server.trips.set_on_menu(bantan, trip, true))
    _ = tasks.map_index(
      3,
      i => ann.send(Server.loads.set_found(["water", "salt"][i % 2], trip, true)),
    )
    ann.send(Server.trips.set_on_menu(bantan, trip, false))
    expect ann.send(Server.loads.list(trip)).text() == ""
    ann.send(Server.loads.set_found("salt", trip, false))
    serve_at(ann, trip, "Tsuivan", :dinner, [1])
    expect ann.send(Server.loads.list(trip))
      .text()
      .ends_with("\n\nFound on the way:\n- Water: 3 × Birch ladle")
  })
}

// ## Through the page

const flours = "Adds up “Flour, for the noodles” and “Flour”"

test "the load is on the screen, copied and printed" with scenarios, test_tabs {
  play(() => {
    ann = sample_camp()
    tab = ann.open_tab("/trips/{three_days(ann)}")
    for step in ["To load", "Copy the load"] { tab.click(step) }
    rows = three_days_load.map(line => Text("- {line}"))
    expect tab.copied() == "To load:\n{rows[..2].join("\n")}\n  {flours}\n{rows[2..].join("\n")}"
    for is_printing in [false, true] {
      tab.set_printing(is_printing)
      expect shown_load(tab) == three_days_load
        and tab.is_visible(flours)
        and tab.is_visible("Borts")
      expect tab.screen().split_text("Adds up").list().size == 2
      expect tab.is_visible("Copy the load") == not is_printing
    }
  })
}

test "one food can have several parts, and the open list follows the recipes"
    with scenarios, test_tabs {
  play(() => {
    ann = sample_camp()
    trip = three_days(ann)
    tab = ann.open_tab("/trips/{trip}?show=load")
    details = recipe_of(ann, "Relish", 12, ["1 Birch ladle of ONIONS, fried", "onions"])
    relish = ann.send(Server.recipes.add(details))
    ann.send(Server.meals.serve(trip, dinner(1), relish))
    var expected = three_days_load
    expected[3] = "Onions: 14 — over by ½ (4%); plus 1 × Birch ladle; plus to taste"
    expect becomes_true(5s, () => shown_load(tab) == expected)
    expect tab.is_visible("Adds up “Onions” and “ONIONS, fried”")

    _ = ann.send(Server.recipes.update(relish, Edit.of(details, RecipeDetails {
      ..details,
      serves: 6,
    })))

    expect becomes_true(5s, () => shown_load(tab)[3].contains("plus 2 × Birch ladle"))
    delete_recipe(ann, relish)
    expect becomes_true(5s, () => shown_load(tab) == three_days_load)
    expect ann.send(Server.cards.days(trip))[0].dishes.size == 1
  })
}

test "what isn't converted is marked, until its comparison is confirmed" with scenarios, test_tabs {
  play(() => {
    (ann, head) = (sample_camp(), signed_in("admin"))
    trip = plan(ann, 12, usual_kit)
    serve_at(ann, trip, "Boortsog", :lunch, [1, 2])
    serve_at(ann, trip, "Süütei tsai", :lunch, [1])
    (tab, days) = (ann.open_tab("/trips/{trip}?show=load"), ann.open_tab("/trips/{trip}?show=days"))
    expect shown_load(tab) == loaded(ann, trip) and days.count(css(".remark.danger")) == 2
    expect amount_of(ann, trip, "Milk") == "7½ × Tin mug"
    expect amount_of(ann, trip, "Warm milk") == "5 × Tin mug — over by about 0.18 × Tin mug (4%)"
    expect amount_of(ann, trip, "Sugar")
      == "2½ × Red tea bowl — over by 1/10 × Red tea bowl (4%); not converted, since no confirmed comparison leads to what's packed"

    for entry in head.send(Server.comparisons.list()) {
      if entry.comparison.filled.details.name == "Red tea bowl" {
        confirm_as(head, entry.version.id)
      }
    }

    sugar = "Sugar: 1 × Tin mug + 1½ × Birch ladle — over by 1/56 × Birch ladle (under 1%)"
    expect becomes_true(
      5s,
      () => shown_load(tab).has(sugar) and days.count(css(".remark.danger")) == 0,
    )
  })
}

test "a trip with an empty menu has nothing to load yet" with scenarios, test_tabs {
  play(() => {
    ann = sample_camp()
    tab = ann.open_tab("/trips/{plan(ann, 6, usual_kit)}?show=load")
    expect tab.has_text(css(".empty"), "nothing to load yet") and not tab.is_visible("Print")
  })
}

test "a food that's found on the way keeps its amount, at the end of that trip's list"
    with scenarios, test_tabs {
  play(() => {
    ann = sample_camp()
    (trip, other) = (three_days(ann), three_days(ann))
    tab = ann.open_tab("/trips/{trip}?show=load")
    tab.click("Water is found on the way")
    kill()
    start([])
    tab.reload()
    water = three_days_load[5]
    expect tab.texts(css(".foods h2")) == ["To load", "Found on the way"]
    expect shown_load(tab) == three_days_load.filter(line => line != water)
    expect shown_load(tab, list: "[aria-label='Found on the way']") == [water]
    tab.click("Copy the load")
    expect (tab.copied() else "").ends_with(
      "- Wild chives: to taste\n\nFound on the way:\n- {water}"
    )
    expect ann.send(Server.loads.list(other)).found.is_empty()

    tab.click("Water is found on the way")
    expect shown_load(tab) == three_days_load and tab.texts(css(".foods h2")) == ["To load"]
  })
}
