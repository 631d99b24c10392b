// Which measures a card gives, in the sample camp. measure/ has the tests that need no server.
import test_tabs { css }
import server/scenarios
import ./cards
import ./helpers {
  add_recipe, add_vessel, card_lines, compare, confirm_as, every_order, loaded, plan, put_on_menu,
  sample_camp, serve_at, signed_in,
}
import ./loads
import ./main { play }

test "a card finds the measure that fits, however little of the larger vessel it takes"
    with scenarios {
  play(() => {
    ann = sample_camp()
    expect card_lines(ann, "Guriltai", 8, ["Tin mug", "Blue bowl", "Small pot"])[5..7] == [
      "- Borts, crumbled: ½ × Blue bowl + 1½ × Tin mug — by the potful it takes 3 × Tin mug in all",
      "- Flour, for the noodles: 2 × Blue bowl + 1½ × Tin mug — short by 1/18 × Tin mug (under 1%); by the potful it takes 1 × Blue bowl + 4 × Tin mug in all",
    ]
    expect card_lines(ann, "Boortsog", 14, ["Blue bowl", "Copper jug", "Small pot"])[7]
      == "- Tallow, for frying: ½ × Copper jug + 1½ × Blue bowl — short by 1/70 × Blue bowl (under 1%)"

    // Nothing is within 2% here, so it's the closest.
    expect card_lines(ann, "Boortsog", 9, ["Blue bowl", "Copper jug", "Small pot"])[4]
      == "- Flour (not in the pot): ½ × Copper jug + 1½ × Blue bowl — over by about 1/12 × Blue bowl (3%)"
  })
}

test "a measure stays if nothing is closer, or if it's just 2% out" with scenarios {
  play(() => {
    ann = sample_camp()
    expect card_lines(ann, "Tsuivan", 3, ["Birch ladle", "Blue bowl", "Small pot"])[7]
      == "- Water: 2½ × Birch ladle — over by ¼ × Birch ladle (11%)"
    expect card_lines(ann, "Guriltai", 10, ["Birch ladle", "Tin mug", "Small pot"])[5]
      == "- Borts, crumbled: 7 × Birch ladle — short by 1/7 × Birch ladle (2%); by the potful it takes 7½ × Birch ladle in all"
  })
}

test "each potful gets the measure that fits too, on the screen and copied"
    with scenarios, test_tabs {
  play(() => {
    ann = sample_camp()
    tab = ann.open_tab("/trips/{plan(ann, 10, ["Tin mug", "Blue bowl", "Small pot"])}")
    for step in ["Süütei tsai is on the menu", "Menu (1)", "Amounts for each potful"] {
      tab.click(step)
    }

    (milk, remark) = ("½ × Blue bowl + 2 × Tin mug", "over by 1/24 × Tin mug (1%)")
    expect tab.is_visible("2 potfuls in Small pot")
    expect tab.texts(css(".rewritten li:nth-child(2) .how-much")) == [milk]
    expect tab.texts(css(".rewritten li:nth-child(2) .remark")) == [remark]
    tab.click("Copy the menu")
    expect (tab.copied() else "").lines()[5] == "- Milk: {milk} — {remark}"
  })
}

test "a pinch is given as a fraction of the vessel" with scenarios, test_tabs {
  play(() => {
    ann = sample_camp()
    tab = ann.open_tab("/trips/{plan(ann, 8, ["Tin mug", "Blue bowl", "Small pot"])}")
    remark = "too little to measure in halves, so judge it by eye"
    for (dish, number) in [("Guriltai shöl", "1/6"), ("Bantan", "1/9"), ("Süütei tsai", "1/17")] {
      tab.type("Search", dish)
      salt = "about {number} × Tin mug"
      expect tab.texts(css(".rewritten li:nth-child(4) .how-much")) == [salt]
      expect tab.texts(css(".rewritten li:nth-child(4) .remark")) == [remark]
      tab.click("Copy {dish}")
      expect (tab.copied() else "").lines()[7] == "- Salt: {salt} — {remark}"
    }
  })
}

// ## Ties

test "over beats short in a tie, whichever vessel was ticked first" with scenarios {
  play(() => {
    ann = sample_camp()
    trip = plan(ann, 8, each(["Blue bowl", "Copper jug"], ["Copper jug", "Blue bowl"]))
    serve_at(ann, trip, "Guriltai shöl", :dinner, List.filled_by(10, n => n + 1))
    borts =
      ann.send(Server.cards.days(trip)).map(it => Text(it.dishes[0].card.text(false).lines()[5]))
    expect borts == List.filled(
      10,
      Text("- Borts, crumbled: ½ × Copper jug — over by 1/18 × Copper jug (13%)"),
    )
    expect ann.send(Server.loads.list(trip)).lines[0].text() == "Borts: 5 × Copper jug"
  })
}

test "a tie that's left goes to the smaller first vessel" with scenarios {
  play(() => {
    ann = sample_camp()
    for ticks in every_order("Tin mug", "Copper jug", "Small pot") {
      expect card_lines(ann, "Guriltai", 12, ticks)[4]
        .starts_with("- Water: 4½ × Copper jug + 1 × Tin mug")
    }
  })
}

test "of two mugs of one size the older wins, but a card keeps its recipe's own" with scenarios {
  play(() => {
    ann = sample_camp()
    _ = add_vessel(ann, "Alloy mug", :cup)
    confirm_as(signed_in("admin"), compare(ann, "1 Alloy mug = 1 Tin mug"))
    _ = add_recipe(ann, "Hot milk", 4, ["2 Alloy mug of Milk"])
    for ticks in every_order("Alloy mug", "Tin mug", "Small pot") {
      trip = plan(ann, 8, ticks)
      for title in ["Hot milk", "Bantan"] { put_on_menu(ann, trip, title) }
      expect ann.send(Server.cards.menu(trip)).map(it => Text(it.card.text(false).lines()[4]))
        == ["- Milk: 4 × Alloy mug", "- Water: 12 × Tin mug"]
      expect loaded(ann, trip).has("Milk: 4 × Tin mug")
    }
  })
}
