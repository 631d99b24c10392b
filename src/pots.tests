// Choosing the pot for one serving.
import calls { Edit, Seen }
import tasks
import test_tabs { BrowserTab, css }
import server/scenarios { TestClient, becomes_true, kill, power_loss, start, wait }
import ../share/vessel { VesselDetails }
import ./cards
import ./comparisons
import ./helpers {
  add_vessel, bantan_pot, choose, compare, confirm_as, dinner, dinner_and_breakfast, dish_id,
  in_iron_pot, in_small_pot, meals_of, pick_pot, plan_with_both_pots, sample_camp, seen, serve_at,
  serve_by_form, served_cards, shown_potfuls, signed_in, vessel_id,
}
import ./main { play }
import ./meals
import ./recipes
import ./shelf
import ./trips
import ./vessels

// What the first card in Days says of its pots.
fn first_potfuls(cook: TestClient, trip: Str) -> Text {
  served_cards(cook, trip)[0].text(false).lines()[1]
}

test "a pot is chosen for one serving, and no other card or recipe changes" with scenarios {
  play(() => {
    ann = sample_camp()
    (trip, bantan) = (dinner_and_breakfast(ann), dish_id(ann, "Bantan"))
    (before, original) = (served_cards(ann, trip), ann.send(Server.recipes.one(bantan)))
    expect before.all(card => card.potfuls.headline() == "1 potful in Iron pot")

    choose(ann, trip, "Bantan", "Small pot")
    after = served_cards(ann, trip)
    expect first_potfuls(ann, trip) == in_small_pot and after[1..] == before[1..]
    expect after[0].whole_meal.lines[2].quantity.text() == "3 × Tin mug"
    expect ann.send(Server.cards.menu(trip)).map(it => it.card) == before[..2]
    expect ann.send(Server.cards.book(trip, "Bantan", 1)).cards[0].card == before[0]
    expect ann.send(Server.cards.one(trip, bantan)) == before[0]
    expect ann.send(Server.recipes.one(bantan)) == original
  })
}

test "her choice outlasts a change of riders and a restart, until she goes back" with scenarios {
  play(() => {
    ann = sample_camp()
    trip = dinner_and_breakfast(ann)
    choose(ann, trip, "Bantan", "Small pot")
    ann.send(Server.meals.set_riders(dinner(1), trip, 6))
    expect first_potfuls(ann, trip).starts_with("1 potful in Small pot. It's 78% full.")
    ann.send(Server.meals.set_riders(dinner(1), trip, 8))
    expect first_potfuls(ann, trip).starts_with("2 potfuls in Small pot. Each is 52% full.")
    before = served_cards(ann, trip)
    expect before[0].text(true).lines()[4] == "- Water: 6 × Tin mug"

    kill()
    start([])
    expect served_cards(ann, trip) == before
    choose(ann, trip, "Bantan", none)
    expect first_potfuls(ann, trip).starts_with("1 potful in Iron pot. It's 41% full.")
  })
}

test "a card says how full her pot is, whether it's the smaller or the larger" with scenarios {
  play(() => {
    ann = sample_camp()
    (soup, tea) = (plan_with_both_pots(ann, 9), plan_with_both_pots(ann, 8))
    serve_at(ann, soup, "Guriltai shöl", :dinner, [1])
    choose(ann, soup, "Guriltai shöl", "Small pot")
    expect first_potfuls(ann, soup)
      == "2 potfuls in Small pot. Each is 95% full, not counting Onions. That leaves little room to boil. Or 1 potful in Iron pot."

    serve_at(ann, tea, "Süütei tsai", :dinner, [1])
    expect first_potfuls(ann, tea).starts_with("1 potful in Small pot.")
    choose(ann, tea, "Süütei tsai", "Iron pot")
    expect first_potfuls(ann, tea)
      == "1 potful in Iron pot. It's 36% full. Or 1 potful in Small pot."
  })
}

test "a pot that the card doesn't list, or a dish that isn't in the meal, is refused"
    with scenarios {
  play(() => {
    ann = sample_camp()
    trip = dinner_and_breakfast(ann)
    choose(ann, trip, "Bantan", "Small pot")
    ann.send(Server.trips.set_packed(vessel_id(ann, "Iron pot"), trip, false))
    ann.send(Server.trips.set_packed(add_vessel(ann, "Uncompared pot", :pot), trip, true))
    serve_at(ann, trip, "Boortsog", :lunch, [3])
    before = ann.send(Server.trips.one(trip))
    for pot in ["Blue bowl", "Iron pot", "Uncompared pot"] {
      expect choose(ann, trip, "Bantan", pot) fails e
        and e.message == "Choose a pot that's packed, and can be compared with all that goes in it."
    }

    expect ann.send(Server.meals.choose_pot(trip, dinner(1), dish_id(ann, "Bantan"), "")) fails e
      and e.kind is :invalid
    expect choose(ann, trip, "Boortsog", "Small pot") fails e
      and e.message == "That dish isn't served at Day 1 Dinner."
    expect ann.send(Server.trips.one(trip)) == before
  })
}

test "her choice waits while the pot can't be compared or isn't a pot, and goes when it's deleted"
    with scenarios {
  play(() => {
    (ann, head) = (sample_camp(), signed_in("admin"))
    (trip, wok) = (dinner_and_breakfast(ann), add_vessel(ann, "Wok", :pot))
    ann.send(Server.trips.set_packed(wok, trip, true))
    comparison = compare(ann, "2 Copper jug = 1 Wok")
    confirm_as(head, comparison)
    choose(ann, trip, "Bantan", "Wok")
    hers = first_potfuls(ann, trip)
    expect hers.starts_with("3 potfuls in Wok.")

    pot = VesselDetails { name: "Wok", kind: :pot, color: :blue }
    bowl = VesselDetails { ..pot, kind: :bowl }
    _ = head.send(Server.vessels.update(wok, Edit.of(pot, bowl)))
    expect first_potfuls(ann, trip) == in_iron_pot
    _ = head.send(Server.vessels.update(wok, Edit.of(bowl, pot)))
    expect first_potfuls(ann, trip) == hers

    head.send(Server.comparisons.set_aside(seen(head, comparison)))
    expect first_potfuls(ann, trip) == in_iron_pot
    expect ann.send(Server.cards.days(trip))[0].dishes[0].chosen?.id == wok
    head.send(Server.comparisons.delete(seen(head, comparison)))
    ann.send(Server.vessels.delete(Seen.of(ann.send(Server.shelf.profile(wok)).vessel)))
    expect ann.send(Server.cards.days(trip))[0].dishes[0].chosen is none
  })
}

test "pots that are chosen for one meal together all stay, and outlast a power cut" with scenarios {
  play(() => {
    ann = sample_camp()
    trip = dinner_and_breakfast(ann)
    _ = tasks.map_index(3, i => {
      device = signed_in("ann")
      if i == 2 {
        serve_at(device, trip, "Boortsog", :dinner, [1])
      } else {
        choose(device, trip, ["Bantan", "Tsuivan"][i], "Small pot")
      }
    })

    power_loss()
    start([])
    expect ann.send(Server.cards.days(trip))[0].dishes.map(it => it.chosen is not none)
      == [true, true, false]
  })
}

// ## A plain list of choices

// It's one of two dinners, dishes or pots.
type Either = Int where 0 <= it < 2

type PotStep =
  | choose(Either, Either, Either)
  | go_back(Either, Either)
  | pack(Either, Bool)
  | serve(Either, Either)
  | take_out(Either, Either)
  | untick(Either)

test "each serving has the pot that a plain list of choices gives" (steps: [PotStep; 24])
    with scenarios {
  play(() => {
    ann = sample_camp()
    id = plan_with_both_pots(ann, 12)
    titles: [Str] = ["Bantan", "Tsuivan"]
    dishes = titles.map(title => dish_id(ann, title))
    pots = ["Iron pot", "Small pot"].map(name => vessel_id(ann, name))  // The first is suggested.
    for title in titles { serve_at(ann, id, title, :dinner, [1, 2]) }
    var served = Set.of([(0, 0), (0, 1), (1, 0), (1, 1)]), choices = Map<(Int, Int), Int>()
    var is_packed = [true, true]
    for step in steps {
      match step {
        :choose(at, dish, pot) => {
          is_allowed = served.has((at, dish)) and is_packed[pot]
          expect (ann.send(
            Server.meals.choose_pot(id, dinner(at + 1), dishes[dish], pots[pot])
          ) succeeds) == is_allowed
          if is_allowed { choices[(at, dish)] = pot }
        }
        :go_back(at, dish) => {
          expect (ann.send(
            Server.meals.choose_pot(id, dinner(at + 1), dishes[dish], none)
          ) succeeds) == served.has((at, dish))
          choices.swap_remove((at, dish))
        }
        :pack(pot, is_on) => {
          ann.send(Server.trips.set_packed(pots[pot], id, is_on))
          is_packed[pot] = is_on
        }
        :serve(at, dish) => {
          ann.send(Server.meals.serve(id, dinner(at + 1), dishes[dish]))
          served.add((at, dish))
        }
        :take_out(at, dish) => {
          ann.send(Server.meals.take_out(id, dinner(at + 1), dishes[dish]))
          served.swap_remove((at, dish))
        }
        :untick(dish) => {
          ann.send(Server.trips.set_on_menu(dishes[dish], id, false))
          for at in 0..2 { served.swap_remove((at, dish)) }
        }
      }

      choices.retain((serving, _) => served.has(serving))
      packed = [0, 1].filter(pot => is_packed[pot])
      for meal in ann.send(Server.cards.days(id)) {
        for it in meal.dishes {
          chosen =
            choices.get((meal.time.day - 1, dishes.find(it.id) else panic("it's one of two")))
          listed = packed.filter(pot => pot == chosen) + packed.filter(pot => pot != chosen)
          expect it.chosen?.id == chosen.map(pot => pots[pot])
          expect it.card.potfuls.pots().map(pot => pot.id) == listed.map(pot => pots[pot])
        }
      }
    }
  })
}

// ## Through the page

fn is_her_choice(tab: BrowserTab) -> Bool {
  badges = tab.texts(css(".meal .badge"))
  expect badges.is_empty() or badges == ["Your choice"]
  not badges.is_empty()
}

test "her pot is on the screen, copied and printed, until she goes back" with scenarios, test_tabs {
  play(() => {
    ann = sample_camp()
    tab = ann.open_tab("/trips/{dinner_and_breakfast(ann)}?show=days")
    expect shown_potfuls(tab) == in_iron_pot and not is_her_choice(tab)
    pick_pot(tab, ann, "Small pot")
    expect is_her_choice(tab)
    for step in ["Amounts for each potful", "Copy the days"] { tab.click(step) }
    expect (tab.copied() else "").lines()[..10] == [
      "Day 1 Dinner",
      "",
      "Bantan, for 12 riders",
      in_small_pot,
      "",
      "For each potful:",
      "- Water: 9 × Tin mug",
      "- Mutton, chopped small: 4½ × Birch ladle",
      "- Flour: 1½ × Tin mug",
      "- Salt: 1½ × Horn spoon",
    ]

    for is_printing in [true, false] {
      tab.set_printing(is_printing)
      expect shown_potfuls(tab) == in_small_pot and tab.is_visible(bantan_pot) == not is_printing
      expect tab.texts(css(".potfuls strong"))[1..].all(it => it == "1 potful in Iron pot")
      expect tab.texts(css(".how-much"))[..4]
        == ["9 × Tin mug", "4½ × Birch ladle", "1½ × Tin mug", "1½ × Horn spoon"]
    }

    pick_pot(tab, ann, none)
    expect shown_potfuls(tab) == in_iron_pot and not is_her_choice(tab)
  })
}

test "the screen says when her pot can't be used, and it's forgotten with its dish"
    with scenarios, test_tabs {
  play(() => {
    ann = sample_camp()
    trip = dinner_and_breakfast(ann)
    choose(ann, trip, "Bantan", "Small pot")
    tab = ann.open_tab("/trips/{trip}?show=days")
    tab.click(css("label.tick", text: "Small pot"))
    expect shown_potfuls(tab) == "1 potful in Iron pot. It's 62% full."
    expect tab.texts(css(".unusable")) == [
      "You chose Small pot, but it can't be used for this dish now. Your choice will apply again as soon as it can.",
    ]
    expect tab.value(bantan_pot) == vessel_id(ann, "Small pot") and not is_her_choice(tab)

    tab.click(css("label.tick", text: "Small pot"))
    expect shown_potfuls(tab) == in_small_pot and tab.count(css(".unusable")) == 0
    expect tab.value(bantan_pot) == vessel_id(ann, "Small pot") and is_her_choice(tab)

    tab.click("Take out Bantan from Day 1 Dinner")
    serve_by_form(tab, "Bantan", :dinner, [1])
    expect tab.texts(css(".potfuls strong")) == List.filled(3, Text("1 potful in Iron pot"))
    expect tab.value(bantan_pot) == "" and not is_her_choice(tab)
  })
}

test "a card with one pot or none offers no choice, except to go back" with scenarios, test_tabs {
  play(() => {
    ann = sample_camp()
    trip = dinner_and_breakfast(ann)
    choose(ann, trip, "Bantan", "Small pot")
    unpacked: [Str] = each(["Iron pot"], ["Small pot"], ["Iron pot", "Small pot"])
    for pot in unpacked {
      ann.send(Server.trips.set_packed(vessel_id(ann, pot), trip, false))
    }

    tab = ann.open_tab("/trips/{trip}?show=days")
    expect tab.count(css(".meal select")) == 1
    pick_pot(tab, ann, none)
    expect tab.count(css(".meal select, .unusable")) == 0 and tab.count(css(".meal .recipe")) == 3
  })
}

test "a pot that another device has just unpacked is refused, and the screen says why"
    with scenarios, test_tabs {
  play(() => {
    ann = sample_camp()
    trip = dinner_and_breakfast(ann)
    tab = ann.open_tab("/trips/{trip}?show=days")
    tab.set_network(:late_request(5s))
    pick_pot(tab, ann, "Small pot")
    ann.send(Server.trips.set_packed(vessel_id(ann, "Small pot"), trip, false))
    tab.set_network(:ok)
    expect becomes_true(30s, () => tab.screen().contains("Choose a pot that's packed"))
    wait(10s)
    expect not is_her_choice(tab) and meals_of(ann, trip)[0].pots.is_empty()
  })
}
