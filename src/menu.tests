// Putting dishes on a trip's menu, and taking them off it.
import test_tabs { BrowserTab, css }
import server/scenarios { becomes_true, wait }
import ./helpers {
  add_recipe, dinner, dish_id, meal_headings, meal_time, meals_of, plan, sample_camp, serve_at,
  serve_by_form, soup_camp, usual_kit, vessel_id,
}
import ./main { play }
import ./meals
import ./trips

test "the menu has just the recipes that were ticked, and is copied whole"
    with scenarios, test_tabs {
  play(() => {
    (ann, _) = soup_camp()
    _ = (add_recipe(ann, "Tea", 2, ["1 ladle milk"]), add_recipe(ann, "Bread", 2, ["flour"]))
    tab = ann.open_tab("/trips/{plan(ann, 4, ["ladle", "bowl", "pot"])}")
    for step in ["Tea is on the menu", "Soup is on the menu", "Menu (2)"] { tab.click(step) }
    expect tab.texts(css(".recipe h2")) == ["Tea", "Soup"]
    tab.click("Copy the menu")
    copied = tab.copied() else ""
    expect copied.lines().filter(it => it.contains("for 4") or it.contains("×")) == [
      "Tea, for 4 riders", "- milk: 2 × ladle", "Soup, for 4 riders", "- water: 5 × bowl",
      "- flour: 3 × ladle",
    ]
  })
}

// ## Taking a dish off

const bantan_box = "Bantan is on the menu"

fn question(tab: BrowserTab) -> List<Text> { tab.texts(css("dialog h2, dialog p")) }

test "a dish that's in meals leaves the menu only once she has been asked"
    with scenarios, test_tabs {
  play(() => {
    ann = sample_camp()
    trip = plan(ann, 8, ["Tin mug", "Small pot", "Iron pot"])
    serve_at(ann, trip, "Bantan", :breakfast, List.filled_by(10, n => n + 1))
    (first, iron) = (meal_time(1, :breakfast), vessel_id(ann, "Iron pot"))
    ann.send(Server.meals.set_riders(first, trip, 3))
    ann.send(Server.meals.choose_pot(trip, first, dish_id(ann, "Bantan"), iron))
    (before, tab) = (ann.send(Server.trips.one(trip)), ann.open_tab("/trips/{trip}"))

    tab.click(bantan_box)
    expect question(tab) == ["Take Bantan off the menu?", "It will leave 10 meals."]
    if each(true, false) { tab.click("Cancel") } else { tab.press("escape") }
    expect tab.is_checked(bantan_box) and ann.send(Server.trips.one(trip)) == before
    tab.click("Days")
    expect meal_headings(tab).size == 10 and tab.value("Riders at Day 1 Breakfast") == "3"
    expect tab.value("Pot for Bantan at Day 1 Breakfast") == iron

    for step in ["Menu (1)", bantan_box, "Take it off", "Days"] { tab.click(step) }
    expect meal_headings(tab).is_empty() and tab.is_visible("Menu (0)")

    for step in ["Whole book", "Tsuivan is on the menu"] { tab.click(step) }
    expect tab.is_visible("Menu (1)")
    tab.click("Tsuivan is on the menu")
    expect question(tab).is_empty() and tab.is_visible("Menu (0)")
  })
}

// Moves the focus so many controls into the tab's panel, and returns false if there aren't as many.
fn focus_control(tab: BrowserTab, place: Int) -> Bool {
  tab.focus(css("[role=tab][aria-selected=true]"))
  for _ in 0..place { tab.press("tab") }
  tab.count(css(".panel:focus-within")) == 1
}

// It finds the controls by itself, so it covers one that's added later.
test "no single press loses a serving, except on the button that names it"
    with scenarios, test_tabs {
  set_time_limit(5m)
  play(() => {
    ann = sample_camp()
    trip = plan(ann, 6, usual_kit)
    serve_at(ann, trip, "Bantan", :dinner, [1, 2])
    address: Text = "/trips/{trip}?show={each("book", "menu", "days", "load")}"
    var place = 1
    tab = ann.open_tab(address)
    while focus_control(tab, place) {
      pressed = tab.name_of(css(":focus"))
      for key in ["space", "escape"] { tab.press(key) }
      kept = [1, 2].filter(day => pressed != "Take out Bantan from Day {day} Dinner")
      expect (pressed, meals_of(ann, trip).map(meal => meal.time)) == (pressed, kept.map(dinner))

      serve_at(ann, trip, "Bantan", :dinner, [1, 2])
      tab.visit(address)
      place += 1
    }

    expect place > 4
  })
}

test "unticking loses no meal unasked, even one that the screen hasn't shown yet"
    with scenarios, test_tabs {
  play(() => {
    ann = sample_camp()
    trip = plan(ann, 6, usual_kit)
    ann.send(Server.trips.set_on_menu(dish_id(ann, "Bantan"), trip, true))
    (tab, is_served_here) = (ann.open_tab("/trips/{trip}?show=days"), each(true, false))
    tab.set_network(:late_request(5s))
    if is_served_here { serve_by_form(tab, "Bantan", :dinner, [1]) }
    for step in ["Menu (1)", bantan_box] { tab.click(step) }
    if is_served_here {
      expect question(tab) == ["Take Bantan off the menu?", "It will leave 1 meal."]
      tab.click("Cancel")
    } else {
      serve_at(ann, trip, "Bantan", :dinner, [1])
      expect becomes_true(20s, () => tab.screen().contains("so it's still on the menu"))
    }

    tab.set_network(:ok)
    wait(30s)
    expect meals_of(ann, trip).size == 1 and tab.is_checked(bantan_box)
  })
}
