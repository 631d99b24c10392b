// How the Days tab lays out a trip's meals.
import test_tabs { css }
import server/scenarios { wait }
import ./cards
import ./helpers {
  add_recipe, add_vessel, choose, dinner_and_breakfast, meal_headings, meal_time, plan, sample_camp,
  serve_by_form, served_cards, three_days, usual_kit,
}
import ./main { play }
import ./meals
import ./trips

test "Days shows the meals in order, on the screen, copied and printed" with scenarios, test_tabs {
  play(() => {
    ann = sample_camp()
    trip = plan(ann, 12, usual_kit)
    tab = ann.open_tab("/trips/{trip}")
    tab.click("Days")
    expect tab.is_visible("There are no meals yet. Serve a dish to plan the first.")
    serve_by_form(tab, "Guriltai shöl", :dinner, [3, 1, 2])
    serve_by_form(tab, "Bantan", :breakfast, [2, 3])

    meals: List<Text> = [
      "Day 1 Dinner", "Day 2 Breakfast", "Day 2 Dinner", "Day 3 Breakfast", "Day 3 Dinner",
    ]
    menu = ann.send(Server.cards.menu(trip)).map(it => it.card)
    expect menu.map(it => it.title) == ["Guriltai shöl", "Bantan"] and meal_headings(tab) == meals
    expect tab.texts(css(".meal h3")) == [0, 1, 0, 1, 0].map(at => menu[at].title)
    for by_potful in [false, true] {
      tab.click("Copy the days")
      expect tab.copied()
        == [0, 1, 2, 3, 4].map(at => "{meals[at]}\n\n{menu[at % 2].text(by_potful)}").join("\n\n\n")
      tab.click("Amounts for each potful")
    }

    tab.set_printing(true)
    expect meals.all(it => tab.is_visible(it)) and tab.is_visible("4 × Tin mug")
    expect not ["Serve", "Take out", "Copy the days"].any(it => tab.is_visible(it))
  })
}

test "the list of meals follows the trip, and is printed but not copied" with scenarios, test_tabs {
  play(() => {
    ann = sample_camp()
    trip = dinner_and_breakfast(ann)
    ann.send(Server.meals.set_riders(meal_time(2, :breakfast), trip, 6))
    tab = ann.open_tab("/trips/{trip}?show=days")
    for is_printing in [true, false] {
      tab.set_printing(is_printing)
      expect tab.is_visible(css(".contents"))
      expect tab.texts(css(".contents strong")) == ["Day 1 Dinner", "Day 2 Breakfast"]
      expect tab.texts(css(".contents a > span")) == ["Bantan, Tsuivan", "Bantan · for 6 riders"]
    }

    tab.click("Copy the days")
    cards = served_cards(ann, trip).map(card => card.text(false))
    expect tab.copied()
      == "Day 1 Dinner\n\n{cards[0]}\n\n{cards[1]}\n\n\nDay 2 Breakfast\n\n{cards[2]}"

    // A meal's own number is listed even if it's the trip's.
    serve_by_form(tab, "Boortsog", :lunch, [1])
    tab.type("Riders at Day 1 Lunch", "12")
    tab.press("enter")
    tab.click("Clear the riders at Day 2 Breakfast")
    expect tab.texts(css(".contents a > span"))
      == ["Boortsog · for 12 riders", "Bantan, Tsuivan", "Bantan"]
  })
}

test "on a phone, tapping a row brings its meal's heading into view" with scenarios, test_tabs {
  play(() => {
    ann = sample_camp()
    trip = dinner_and_breakfast(ann)
    choose(ann, trip, "Bantan", "Small pot")
    ann.send(Server.meals.set_riders(meal_time(2, :breakfast), trip, 6))
    tab = ann.open_tab("/trips/{trip}")
    tab.resize(360, 700)
    tab.click("Days")
    expect tab.bounding_boxes(css(".meal h2")).all(box => box.y > 700)

    // A row has to work again when the address already names its meal.
    for at in [1, 1, 0] {
      tab.tap(css(".contents li:nth-child({at + 1}) a"))
      wait(1s)
      expect 0 <= tab.bounding_boxes(css(".meal h2"))[at].y < 350
    }

    // Coming back to Days doesn't jump again.
    for name in ["To load", "Days"] { tab.click(name) }
    wait(1s)
    expect tab.bounding_box("To load").y >= 0
  })
}

test "the days and the load fit a phone, however long the names" with scenarios, test_tabs {
  play(() => {
    ann = sample_camp()
    (trip, long) = (three_days(ann), "Onion".repeat(14))
    pot = add_vessel(ann, "Wok".repeat(13), :pot)
    stew = add_recipe(ann, long, 4, ["2 {long},raw", long, "1 {"Wok".repeat(13)} water"])
    ann.send(Server.trips.set_packed(pot, trip, true))
    ann.send(Server.meals.serve(trip, meal_time(30, :breakfast), stew))
    ann.send(Server.meals.choose_pot(trip, meal_time(30, :breakfast), stew, pot))
    ann.send(Server.trips.set_packed(pot, trip, each(true, false)))
    ann.send(Server.meals.set_riders(meal_time(30, :breakfast), trip, 200))
    tab = ann.open_tab("/trips/{trip}?show={each("days", "load")}")
    tab.resize(360, 800)
    for box in ["html", "[role=tablist]", ".panel"] {
      expect not tab.overflows_horizontally(css(box))
    }
  })
}
