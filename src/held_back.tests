// While a change to a trip is being saved, Copy and Print are held back, so that they can't take
// away what's out of date.
import test_tabs { BrowserTab, css }
import server/scenarios { wait }
import ./helpers {
  add_recipe, bantan_card, bantan_pot, bantan_trip, dinner, dinner_and_breakfast, in_small_pot,
  pick_pot, plan, put_on_menu, sample_camp, serve_at, shown_amounts, shown_load, shown_potfuls,
  soup_camp, three_days, three_days_load, usual_kit, vessel_id,
}
import ./main { play }
import ./meals
import ./trips

const not_copied = "Not copied. The trip is still being saved, so try again in a moment."
const not_printed = "Not printed. The trip is still being saved, so try again in a moment."

// Those that print or copy a whole tab.
fn available_buttons(tab: BrowserTab) -> List<Text> {
  tab.texts(css(".panel > .row button:enabled:not([aria-disabled=true])"))
}

// A person can press a button that looks unavailable, which `click` refuses to.
fn press_anyway(tab: BrowserTab, button: Str) {
  tab.hover(button)
  tab.pointer_down()
  tab.pointer_up()
}

// ## What waits for which change

test "a card can't be copied while it's still for the old kit" with scenarios, test_tabs {
  play(() => {
    (ann, _) = soup_camp()
    tab = ann.open_tab("/trips/{plan(ann, 4, ["ladle"])}")
    tab.set_network(:late_request(5s))
    tab.click(each("bowl", "One more rider"))
    expect tab.is_disabled("Copy Soup") and tab.count(css(".outdated")) == 1
    tab.set_network(:ok)
    wait(30s)
    expect not tab.is_disabled("Copy Soup") and shown_amounts(tab)[0] != "25 × ladle"
  })
}

test "a menu can't be printed while it's still for the old kit" with scenarios, test_tabs {
  play(() => {
    (ann, soup) = soup_camp()
    trip = plan(ann, 4, ["ladle", "bowl"])
    ann.send(Server.trips.set_on_menu(soup, trip, true))
    tab = ann.open_tab("/trips/{trip}?show=menu")
    tab.set_network(:late_request(5s))
    tab.click("bowl")
    expect shown_amounts(tab)[0] == "5 × bowl" and tab.is_disabled("Print")
    tab.set_network(:ok)
    wait(30s)
    expect shown_amounts(tab)[0] == "25 × ladle" and not tab.is_disabled("Print")
  })
}

// It finds the buttons by itself, so it covers one that's added later.
test "no button takes the menu away while any change to the trip is being saved"
    with scenarios, test_tabs {
  play(() => {
    (ann, soup) = soup_camp()
    trip = plan(ann, 4, ["ladle"])
    for id in [soup, add_recipe(ann, "Tea", 2, ["1 ladle milk"])] {
      ann.send(Server.trips.set_on_menu(id, trip, true))
    }

    tab = ann.open_tab("/trips/{trip}?show=menu")
    tab.set_network(:late_request(5s))
    tab.click(each("Tea is on the menu", "bowl", "ladle", "One more rider", "One rider fewer"))
    expect available_buttons(tab).is_empty()
    tab.set_network(:ok)
    wait(30s)
    expect available_buttons(tab) == ["Print", "Copy the menu"]
  })
}

test "one card's own Copy isn't held back by a change to the menu" with scenarios, test_tabs {
  play(() => {
    ann = sample_camp()
    trip = bantan_trip(ann)
    put_on_menu(ann, trip, "Tsuivan")
    tab = ann.open_tab("/trips/{trip}?show=menu")
    tab.set_network(:late_request(5s))
    tab.click("Tsuivan is on the menu")
    tab.click("Copy Bantan")
    expect tab.is_visible("Copied.") and tab.copied() == bantan_card
    expect tab.is_disabled("Print") and tab.is_disabled("Copy the menu")
    tab.set_network(:ok)
    wait(30s)
    expect tab.is_visible("Menu (1)") and available_buttons(tab) == ["Print", "Copy the menu"]
  })
}

test "no button takes the days or the menu away while a meal is being saved"
    with scenarios, test_tabs {
  set_time_limit(2m)
  play(() => {
    ann = sample_camp()
    trip = plan(ann, 6, usual_kit)
    serve_at(ann, trip, "Bantan", :dinner, [1, 2])
    ann.send(Server.meals.set_riders(dinner(1), trip, 4))
    tab = ann.open_tab("/trips/{trip}?show=days")
    tab.type("Dish", "Tsuivan")
    tab.set_network(:late_request(5s))
    old_days = tab.texts(css(".meal .recipe"))
    step = each(
      "Serve",
      "Take out Bantan from Day 2 Dinner",
      "Clear the riders at Day 1 Dinner",
      "Tin mug",
      "One more rider",
    )
    tab.click(step)

    expect tab.is_disabled("Print") and tab.is_disabled("Copy the days")
    if each(false, true) { tab.click("Menu (1)") }
    for _ in 0..24 {
      is_old = tab.texts(css(".meal .recipe")) == old_days
        or (step == "Serve" and tab.is_visible("Menu (1)"))
      expect not is_old or available_buttons(tab).is_empty()
      wait(500ms)
    }

    tab.set_network(:ok)
    wait(30s)
    tab.click("Days")
    expect not tab.is_disabled("Print") and not tab.is_disabled("Copy the days")
  })
}

test "a choice shows at once, and can't be copied or printed until it's saved"
    with scenarios, test_tabs {
  play(() => {
    ann = sample_camp()
    tab = ann.open_tab("/trips/{dinner_and_breakfast(ann)}?show=days")
    tab.set_network(:late_request(5s))
    pick_pot(tab, ann, "Small pot")
    expect tab.value("Pot for Bantan at Day 2 Breakfast") == ""
    for _ in 0..24 {
      expect tab.value(bantan_pot) == vessel_id(ann, "Small pot")
      expect shown_potfuls(tab) == in_small_pot or available_buttons(tab).is_empty()
      wait(500ms)
    }

    tab.set_network(:ok)
    wait(30s)
    expect shown_potfuls(tab) == in_small_pot and not tab.is_disabled("Copy the days")
  })
}

test "no button takes the load away while a change to the trip is being saved"
    with scenarios, test_tabs {
  play(() => {
    ann = sample_camp()
    tab = ann.open_tab("/trips/{three_days(ann)}?show=load")
    tab.set_network(:late_request(5s))
    tab.click(each("Tin mug", "One more rider", "Water is found on the way"))

    // The new list is asked for after the change is saved, and that's late too.
    for _ in 0..24 {
      expect shown_load(tab) != three_days_load or available_buttons(tab).is_empty()
      wait(500ms)
    }

    tab.set_network(:ok)
    wait(30s)
    expect available_buttons(tab) == ["Print", "Copy the load"]
    expect shown_load(tab) != three_days_load
  })
}

// ## What a press is told

// It finds the buttons by itself, so it covers one that's added later.
test "every Copy or Print that's held back looks unavailable, and answers a press"
    with scenarios, test_tabs {
  set_time_limit(2m)
  play(() => {
    (ann, soup) = soup_camp()
    trip = plan(ann, 4, ["ladle"])
    ann.send(Server.meals.serve(trip, dinner(1), soup))
    (part, field) = each(
      ("book", "Riders"),
      ("menu", "Riders"),
      ("days", "Riders"),
      ("days", "Riders at Day 1 Dinner"),
      ("load", "Riders"),
    )
    tab = ann.open_tab("/trips/{trip}?show={part}")
    tab.set_clipboard("old")
    labels =
      tab.texts(css("button")).filter(it => it.starts_with("Copy") or it.starts_with("Print"))
    expect not labels.is_empty()
    for at, label in labels {
      (button, answer) =
        (css("button", text: label), if label == "Print" { not_printed } else { not_copied })
      for is_by_key in [false, true] {
        tab.set_network(:late_request(1s))
        tab.type(field, "{10 + 2 * at + if is_by_key { 1 } else { 0 }}")
        if is_by_key { tab.press_in(button, "enter") } else { press_anyway(tab, button) }
        expect tab.is_visible(answer) and tab.is_disabled(button) and tab.copied() == "old"
        wait(10s)
        expect not tab.is_visible(answer) and not tab.is_disabled(button) and tab.copied() == "old"
      }
    }
  })
}

test "Copy says that it did nothing, when it's pressed straight from Riders"
    with scenarios, test_tabs {
  play(() => {
    ann = sample_camp()
    trip = plan(ann, 8, ["Tin mug", "Small pot"])
    serve_at(ann, trip, "Bantan", :dinner, [1])
    tab = ann.open_tab("/trips/{trip}?show=load")
    tab.click("Copy the load")
    old_load = tab.copied() else ""
    expect old_load.lines().has("- Flour: 2 × Tin mug")
    wait(10s)

    tab.set_network(:late_request(300ms))
    tab.type("Riders", "20")
    press_anyway(tab, "Copy the load")
    expect tab.is_visible(not_copied) and not tab.is_visible("Copied.") and tab.copied() == old_load

    wait(1s)
    tab.click("Copy the load")
    expect tab.is_visible("Copied.") and (tab.copied() else "").lines().has("- Flour: 5 × Tin mug")
  })
}

test "Print in Days says that it did nothing, and that notice stays off the paper"
    with scenarios, test_tabs {
  play(() => {
    ann = sample_camp()
    tab = ann.open_tab("/trips/{three_days(ann)}?show=days")
    tab.set_network(:late_request(300ms))
    tab.type("Riders", "20")
    press_anyway(tab, "Print")
    expect tab.is_visible(not_printed)
    tab.set_printing(true)
    expect not tab.is_visible(not_printed)
    wait(1s)
    tab.set_printing(false)
    expect available_buttons(tab) == ["Print", "Copy the days"]
  })
}
