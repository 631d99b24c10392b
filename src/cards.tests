import test_tabs { BrowserTab, css }
import server/scenarios { TestClient, becomes_true, wait }
import ./comparisons
import ./helpers {
  add_recipe, available_buttons, compare, confirm_as, dinner, joined, plan, press_anyway, seen,
  small_camp,
}
import ./loads { not_copied, not_printed }
import ./main { play }
import ./meals
import ./trips

// In Ann's camp 5 ladles fill a bowl and 8 bowls a pot. Returns her, and her soup's id.
fn soup_camp() -> (TestClient, Text) {
  (ann, head) = small_camp()
  for text in ["5 ladle = 1 bowl", "8 bowl = 1 pot"] { confirm_as(head, compare(ann, text)) }
  soup = add_recipe(ann, "Soup", 4, ["5 bowl water", "3 ladle flour", "1 onions", "salt"])
  (ann, soup)
}

fn amounts(tab: BrowserTab) -> List<Text> { tab.texts(css(".rewritten .how-much")) }

fn remarks(tab: BrowserTab) -> List<Text> { tab.texts(css(".remark")) }

test "ticks and riders rewrite the recipe, and the original stays as it was"
    with scenarios, test_tabs {
  play(() => {
    (ann, soup) = soup_camp()
    original = ann.send(Server.recipes.one(soup))
    tab = ann.open_tab("/trips/{plan(ann, 6, ["ladle"])}")
    expect amounts(tab) == ["37½ × ladle", "4½ × ladle", "1½", "to taste"]
      and remarks(tab).is_empty()
    expect tab.is_visible("No pot is packed.") and tab.is_visible("5 × bowl in the original")

    // For 7 it's 8¾ bowls of water and 1.05 of flour, which is 9.8 of the 16 in two potfuls.
    for step in ["ladle", "bowl", "pot", "One more rider"] { tab.click(step) }
    expect amounts(tab) == ["9 × bowl", "1 × bowl", "2", "to taste"]
    expect remarks(tab) == ["over by ¼ × bowl (3%)", "short by 1/20 × bowl (5%)", "over by ¼ (14%)"]
    expect tab.texts(css(".remark.warning")) == ["over by ¼ (14%)"]
    expect tab.is_visible("2 potfuls in pot")
      and tab.is_visible("Each is 61% full, not counting onions.")
    expect tab.count(css(".pots svg")) == 2

    tab.click("Amounts for each potful")
    expect amounts(tab) == ["4½ × bowl", "½ × bowl", "1", "to taste"]
      and tab.has_text(css(".eyebrow"), "In each potful, to feed 7 riders")
    tab.click("Copy Soup")
    expect (tab.copied() else "").contains("For each potful:\n- water: 4½ × bowl")
    expect ann.send(Server.recipes.one(soup)) == original
  })
}

test "a comparison is used only while it's confirmed, and an open card follows that"
    with scenarios, test_tabs {
  play(() => {
    (ann, head) = small_camp()
    _ = add_recipe(ann, "Rice", 4, ["2 bowl rice"])
    id = compare(ann, "5 ladle = 1 bowl")
    tab = ann.open_tab("/trips/{plan(ann, 6, ["ladle"])}")
    expect amounts(tab) == ["3 × bowl"] and tab.has_text(css(".remark.danger"), "not packed")

    confirm_as(head, id)
    expect becomes_true(5s, () => amounts(tab) == ["15 × ladle"])
    head.send(Server.comparisons.set_aside(seen(head, id)))
    expect becomes_true(5s, () => amounts(tab) == ["3 × bowl"])
  })
}

test "the menu has just the recipes that were ticked, and is copied whole"
    with scenarios, test_tabs {
  play(() => {
    (ann, _) = soup_camp()
    _ = (add_recipe(ann, "Tea", 2, ["1 ladle milk"]), add_recipe(ann, "Bread", 2, ["flour"]))
    tab = ann.open_tab("/trips/{plan(ann, 4, ["ladle", "bowl", "pot"])}")
    for step in ["Tea is on the menu", "Soup is on the menu", "Menu (2)"] { tab.click(step) }
    expect tab.texts(css(".recipe h2")) == ["Tea", "Soup"]
    tab.click("Copy the menu")
    copied = tab.copied() else ""
    expect copied.lines().filter(it => it.contains("for 4") or it.contains("×")) == [
      "Tea, for 4 riders", "- milk: 2 × ladle", "Soup, for 4 riders", "- water: 5 × bowl",
      "- flour: 3 × ladle",
    ]
  })
}

test "the book is rewritten a page at a time, and can be searched" with scenarios, test_tabs {
  play(() => {
    ann = joined("ann")
    id = plan(ann, 4, [])
    tab = ann.open_tab("/trips/{id}")
    expect tab.is_visible("The book has no recipes yet.")
    for n in 10..=21 { _ = add_recipe(ann, "Dish {n}", 2, ["salt"]) }
    tab.reload()
    expect tab.count(css(".recipe")) == 10
    tab.click(css("nav button", text: "2"))
    expect tab.texts(css(".recipe h2")) == ["Dish 20", "Dish 21"]
    tab.type("Search", "dish 13")
    expect tab.texts(css(".recipe h2")) == ["Dish 13"]
    expect ann.send(Server.cards.book(id, "", Int.max_value())).number == 2
    expect joined("bo").send(Server.cards.menu(id)) fails e and e.kind is :not_found
  })
}

test "a search of the cards ignores case and accents, in the title and in what's typed"
    with scenarios {
  play(() => {
    ann = joined("ann")
    for title in ["Guriltai Shöl", "Хуушуур", "Tea"] { _ = add_recipe(ann, title, 2, ["salt"]) }
    (search, title) = each(("tai shol ", "Guriltai Shöl"), ("ХУУШ", "Хуушуур"), ("TÉA", "Tea"))
    found = ann.send(Server.cards.book(plan(ann, 4, []), search, 1)).cards
    expect found.map(it => it.card.title) == [title]
  })
}

test "two cooks see one original, each beside her own trips" with scenarios, test_tabs {
  play(() => {
    ((ann, soup), bo) = (soup_camp(), joined("bo"))
    (older, _) = (plan(ann, 8, ["bowl"]), plan(ann, 2, ["ladle"]))
    (anns, bos) = (ann.open_tab("/recipes/{soup}"), bo.open_tab("/recipes/{soup}"))
    expect amounts(anns)[..2] == ["12½ × ladle", "1½ × ladle"]
    anns.type("Trip", older)
    expect amounts(anns)[..2] == ["10 × bowl", "1 × bowl"]
    expect remarks(anns) == ["short by 1/5 × bowl (17%)"]
    anns.click("Copy")
    expect (anns.copied() else "").contains("- flour: 1 × bowl — short by 1/5 × bowl (17%)")

    expect amounts(bos).is_empty() and bos.is_visible("Plan a trip")
    for tab in [anns, bos] {
      expect tab.texts(css(".how-much"))[..2] == ["5 × bowl", "3 × ladle"]
    }

    expect bo.send(Server.cards.one(older, soup)) fails e and e.kind is :not_found
  })
}

test "a card can't be copied while it's still for the old kit" with scenarios, test_tabs {
  play(() => {
    (ann, _) = soup_camp()
    tab = ann.open_tab("/trips/{plan(ann, 4, ["ladle"])}")
    tab.set_network(:late_request(5s))
    tab.click(each("bowl", "One more rider"))
    expect tab.is_disabled("Copy Soup") and tab.count(css(".outdated")) == 1
    tab.set_network(:ok)
    wait(30s)
    expect not tab.is_disabled("Copy Soup") and amounts(tab)[0] != "25 × ladle"
  })
}

test "a menu can't be printed while it's still for the old kit" with scenarios, test_tabs {
  play(() => {
    (ann, soup) = soup_camp()
    trip = plan(ann, 4, ["ladle", "bowl"])
    ann.send(Server.trips.set_on_menu(soup, trip, true))
    tab = ann.open_tab("/trips/{trip}?show=menu")
    tab.set_network(:late_request(5s))
    tab.click("bowl")
    expect amounts(tab)[0] == "5 × bowl" and tab.is_disabled("Print")
    tab.set_network(:ok)
    wait(30s)
    expect amounts(tab)[0] == "25 × ladle" and not tab.is_disabled("Print")
  })
}

// It finds the buttons by itself, so it covers one that's added later.
test "no button takes the menu away while any change to the trip is being saved"
    with scenarios, test_tabs {
  play(() => {
    (ann, soup) = soup_camp()
    trip = plan(ann, 4, ["ladle"])
    for id in [soup, add_recipe(ann, "Tea", 2, ["1 ladle milk"])] {
      ann.send(Server.trips.set_on_menu(id, trip, true))
    }

    tab = ann.open_tab("/trips/{trip}?show=menu")
    tab.set_network(:late_request(5s))
    tab.click(each("Tea is on the menu", "bowl", "ladle", "One more rider", "One rider fewer"))
    expect available_buttons(tab).is_empty()
    tab.set_network(:ok)
    wait(30s)
    expect available_buttons(tab) == ["Print", "Copy the menu"]
  })
}

// This finds the buttons by itself too.
test "every Copy or Print that's held back looks unavailable, and answers a press"
    with scenarios, test_tabs {
  set_time_limit(2m)
  play(() => {
    (ann, soup) = soup_camp()
    trip = plan(ann, 4, ["ladle"])
    ann.send(Server.meals.serve(trip, dinner(1), soup))
    (part, field) = each(
      ("book", "Riders"),
      ("menu", "Riders"),
      ("days", "Riders"),
      ("days", "Riders at Day 1 Dinner"),
      ("load", "Riders"),
    )
    tab = ann.open_tab("/trips/{trip}?show={part}")
    tab.set_clipboard("old")
    labels =
      tab.texts(css("button")).filter(it => it.starts_with("Copy") or it.starts_with("Print"))
    expect not labels.is_empty()
    for at, label in labels {
      (button, answer) =
        (css("button", text: label), if label == "Print" { not_printed } else { not_copied })
      for is_by_key in [false, true] {
        tab.set_network(:late_request(1s))
        tab.type(field, "{10 + 2 * at + if is_by_key { 1 } else { 0 }}")
        if is_by_key { tab.press_in(button, "enter") } else { press_anyway(tab, button) }
        expect tab.is_visible(answer) and tab.is_disabled(button) and tab.copied() == "old"
        wait(10s)
        expect not tab.is_visible(answer) and not tab.is_disabled(button) and tab.copied() == "old"
      }
    }
  })
}

test "a card warns when its rounding would overflow the pot" with scenarios, test_tabs {
  play(() => {
    (ann, _) = soup_camp()
    id = add_recipe(ann, "Tea", 4, ["3¾ bowl water", "4¼ bowl milk"])
    trip = plan(ann, 4, ["bowl", "pot"])
    tab = ann.open_tab("/recipes/{id}")
    expect tab.has_text(css(".alert"), "over the brim by 6%")
    ann.send(Server.trips.set_riders(trip, 3))
    expect becomes_true(5s, () => tab.count(css(".alert")) == 0)
  })
}

test "a card fits a phone, however long the names that it isn't counting"
    with scenarios, test_tabs {
  play(() => {
    (ann, _) = soup_camp()
    id = add_recipe(ann, "Stew", 4, ["20 bowl water", "2 {"Onion".repeat(16)}"])
    _ = plan(ann, 4, ["bowl", "pot"])
    tab = ann.open_tab("/recipes/{id}")
    tab.resize(390, 800)
    expect not tab.overflows_horizontally(css(".potfuls"))
    pots = tab.bounding_boxes(css(".pots svg"))
    expect pots.size == 3 and pots.all(pot => pot.y == pots[0].y)
  })
}
