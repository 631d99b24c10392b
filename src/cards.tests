import test_tabs { BrowserTab, css }
import server/scenarios { becomes_true }
import ./comparisons
import ./helpers {
  add_recipe, compare, confirm_as, joined, plan, seen, shown_amounts, small_camp, soup_camp,
}
import ./main { play }

fn remarks(tab: BrowserTab) -> List<Text> { tab.texts(css(".remark")) }

test "ticks and riders rewrite the recipe, and the original stays as it was"
    with scenarios, test_tabs {
  play(() => {
    (ann, soup) = soup_camp()
    original = ann.send(Server.recipes.one(soup))
    tab = ann.open_tab("/trips/{plan(ann, 6, ["ladle"])}")
    expect shown_amounts(tab) == ["37½ × ladle", "4½ × ladle", "1½", "to taste"]
      and remarks(tab).is_empty()
    expect tab.is_visible("No pot is packed.") and tab.is_visible("5 × bowl in the original")

    // For 7 it's 8¾ bowls of water and 1.05 of flour, which is 9.8 of the 16 in two potfuls.
    for step in ["ladle", "bowl", "pot", "One more rider"] { tab.click(step) }
    expect shown_amounts(tab) == ["9 × bowl", "1 × bowl", "2", "to taste"]
    expect remarks(tab) == ["over by ¼ × bowl (3%)", "short by 1/20 × bowl (5%)", "over by ¼ (14%)"]
    expect tab.texts(css(".remark.warning")) == ["over by ¼ (14%)"]
    expect tab.is_visible("2 potfuls in pot")
      and tab.is_visible("Each is 61% full, not counting onions.")
    expect tab.count(css(".pots svg")) == 2

    tab.click("Amounts for each potful")
    expect shown_amounts(tab) == ["4½ × bowl", "½ × bowl", "1", "to taste"]
      and tab.has_text(css(".eyebrow"), "In each potful, to feed 7 riders")
    tab.click("Copy Soup")
    expect (tab.copied() else "").contains("For each potful:\n- water: 4½ × bowl")
    expect ann.send(Server.recipes.one(soup)) == original
  })
}

test "a comparison is used only while it's confirmed, and an open card follows that"
    with scenarios, test_tabs {
  play(() => {
    (ann, head) = small_camp()
    _ = add_recipe(ann, "Rice", 4, ["2 bowl rice"])
    id = compare(ann, "5 ladle = 1 bowl")
    tab = ann.open_tab("/trips/{plan(ann, 6, ["ladle"])}")
    expect shown_amounts(tab) == ["3 × bowl"] and tab.has_text(css(".remark.danger"), "not packed")

    confirm_as(head, id)
    expect becomes_true(5s, () => shown_amounts(tab) == ["15 × ladle"])
    head.send(Server.comparisons.set_aside(seen(head, id)))
    expect becomes_true(5s, () => shown_amounts(tab) == ["3 × bowl"])
  })
}

test "the book is rewritten a page at a time, and can be searched" with scenarios, test_tabs {
  play(() => {
    ann = joined("ann")
    id = plan(ann, 4, [])
    tab = ann.open_tab("/trips/{id}")
    expect tab.is_visible("The book has no recipes yet.")
    for n in 10..=21 { _ = add_recipe(ann, "Dish {n}", 2, ["salt"]) }
    tab.reload()
    expect tab.count(css(".recipe")) == 10
    tab.click(css("nav button", text: "2"))
    expect tab.texts(css(".recipe h2")) == ["Dish 20", "Dish 21"]
    tab.type("Search", "dish 13")
    expect tab.texts(css(".recipe h2")) == ["Dish 13"]
    expect ann.send(Server.cards.book(id, "", Int.max_value())).number == 2
    expect joined("bo").send(Server.cards.menu(id)) fails e and e.kind is :not_found
  })
}

test "a search of the cards ignores case and accents, in the title and in what's typed"
    with scenarios {
  play(() => {
    ann = joined("ann")
    for title in ["Guriltai Shöl", "Хуушуур", "Tea"] { _ = add_recipe(ann, title, 2, ["salt"]) }
    (search, title) = each(("tai shol ", "Guriltai Shöl"), ("ХУУШ", "Хуушуур"), ("TÉA", "Tea"))
    found = ann.send(Server.cards.book(plan(ann, 4, []), search, 1)).cards
    expect found.map(it => it.card.title) == [title]
  })
}

test "two cooks see one original, each beside her own trips" with scenarios, test_tabs {
  play(() => {
    ((ann, soup), bo) = (soup_camp(), joined("bo"))
    (older, _) = (plan(ann, 8, ["bowl"]), plan(ann, 2, ["ladle"]))
    (anns, bos) = (ann.open_tab("/recipes/{soup}"), bo.open_tab("/recipes/{soup}"))
    expect shown_amounts(anns)[..2] == ["12½ × ladle", "1½ × ladle"]
    anns.type("Trip", older)
    expect shown_amounts(anns)[..2] == ["10 × bowl", "1 × bowl"]
    expect remarks(anns) == ["short by 1/5 × bowl (17%)"]
    anns.click("Copy")
    expect (anns.copied() else "").contains("- flour: 1 × bowl — short by 1/5 × bowl (17%)")

    expect shown_amounts(bos).is_empty() and bos.is_visible("Plan a trip")
    for tab in [anns, bos] {
      expect tab.texts(css(".how-much"))[..2] == ["5 × bowl", "3 × ladle"]
    }

    expect bo.send(Server.cards.one(older, soup)) fails e and e.kind is :not_found
  })
}

test "a card fits a phone, however long the names that it isn't counting"
    with scenarios, test_tabs {
  play(() => {
    (ann, _) = soup_camp()
    id = add_recipe(ann, "Stew", 4, ["20 bowl water", "2 {"Onion".repeat(16)}"])
    _ = plan(ann, 4, ["bowl", "pot"])
    tab = ann.open_tab("/recipes/{id}")
    tab.resize(390, 800)
    expect not tab.overflows_horizontally(css(".potfuls"))
    pots = tab.bounding_boxes(css(".pots svg"))
    expect pots.size == 3 and pots.all(pot => pot.y == pots[0].y)
  })
}
