import calls { Edit, Seen }
import test_tabs { css }
import server/scenarios { TestClient, anonymous }
import ./cards
import ./helpers {
  add_recipe, add_vessel, card_lines, compare, confirm_as, delete_recipe, joined, plan, recipe_of,
  sample_camp, seen, serve_at, signed_in,
}
import ./loads
import ./main { play }
import ./trips

test "only the head cook can load the sample, and only into an empty book"
    with scenarios, test_tabs {
  play(() => {
    (ann, head) = (joined("ann"), signed_in("admin"))
    expect anonymous().send(Server.sample.may_load()) fails e and e.kind is :signed_out
    expect anonymous().send(Server.sample.load()) fails e and e.kind is :signed_out
    expect not ann.open_tab("/").is_visible("Load a sample camp")
    expect ann.send(Server.sample.load()) fails e
      and e.message == "Only the head cook can load the sample."

    tab = head.open_tab("/")
    tab.click("Load a sample camp")
    expect tab.count(css(".tile")) == 5 and tab.texts(css("nav .badge")) == ["2"]
    expect head.send(Server.sample.load()) fails e and e.message.contains("an empty book")
  })
}

fn empty_book(head: TestClient) {
  for recipe in head.send(Server.recipes.list()) { delete_recipe(head, recipe.id) }
  for entry in head.send(Server.comparisons.list()) {
    head.send(Server.comparisons.set_aside(Seen.of(entry.version)))
    head.send(Server.comparisons.delete(seen(head, entry.version.id)))
  }

  for vessel in head.send(Server.vessels.list()) {
    head.send(Server.vessels.delete(Seen.of(vessel)))
  }
}

test "loading the sample again doesn't pack a deleted vessel for anyone" with scenarios {
  play(() => {
    (ann, head) = (sample_camp(), signed_in("admin"))
    trip = plan(ann, 4, ["Iron pot"])
    empty_book(head)
    head.send(Server.sample.load())
    expect ann.send(Server.trips.one(trip)).packed.is_empty()
  })
}

// Fills an empty book, and returns the id of every row in it.
fn fill_book(head: TestClient, by_hand: Bool) -> List<Text> {
  if by_hand {
    _ = (add_vessel(head, "ladle", :ladle), add_vessel(head, "jug", :jug))
    _ = (compare(head, "9 ladle = 1 jug"), add_recipe(head, "Bantan", 4, ["1 jug water"]))
  } else {
    head.send(Server.sample.load())
  }

  head.send(Server.vessels.list()).map(it => it.id)
    + head.send(Server.recipes.list()).map(it => it.id)
    + head.send(Server.comparisons.list()).map(it => it.version.id)
}

// Trips, drafts and open screens keep the ids of deleted rows, and would take a new row for the
// old.
test "no way of filling the book uses an id twice" with scenarios {
  play(() => {
    head = signed_in("admin")
    deleted = fill_book(head, each(false, true))
    empty_book(head)
    expect fill_book(head, each(false, true)).filter(id => deleted.has(id)) == []
  })
}

test "a card finds the measure that fits, however little of the larger vessel it takes"
    with scenarios {
  play(() => {
    ann = sample_camp()
    expect card_lines(ann, "Guriltai", 8, ["Tin mug", "Blue bowl", "Small pot"])[5..7] == [
      "- Borts, crumbled: ½ × Blue bowl + 1½ × Tin mug — by the potful it takes 3 × Tin mug in all",
      "- Flour, for the noodles: 2 × Blue bowl + 1½ × Tin mug — short by 1/18 × Tin mug (under 1%); by the potful it takes 1 × Blue bowl + 4 × Tin mug in all",
    ]
    expect card_lines(ann, "Boortsog", 14, ["Blue bowl", "Copper jug", "Small pot"])[7]
      == "- Tallow, for frying: ½ × Copper jug + 1½ × Blue bowl — short by 1/70 × Blue bowl (under 1%)"

    // Nothing is within 2% here, so it's the closest.
    expect card_lines(ann, "Boortsog", 9, ["Blue bowl", "Copper jug", "Small pot"])[4]
      == "- Flour (not in the pot): ½ × Copper jug + 1½ × Blue bowl — over by about 1/12 × Blue bowl (3%)"
  })
}

test "a measure stays if nothing is closer, or if it's just 2% out" with scenarios {
  play(() => {
    ann = sample_camp()
    expect card_lines(ann, "Tsuivan", 3, ["Birch ladle", "Blue bowl", "Small pot"])[7]
      == "- Water: 2½ × Birch ladle — over by ¼ × Birch ladle (11%)"
    expect card_lines(ann, "Guriltai", 10, ["Birch ladle", "Tin mug", "Small pot"])[5]
      == "- Borts, crumbled: 7 × Birch ladle — short by 1/7 × Birch ladle (2%); by the potful it takes 7½ × Birch ladle in all"
  })
}

test "a card says how far over the brim its rounding goes" with scenarios {
  play(() => {
    ann = sample_camp()

    // The mutton and the flour are ½ pot each, which leaves no room for 1/5, 3/25 and 1/50 more.
    expect card_lines(ann, "Tsuivan", 14, ["Iron pot"])[10]
      == "Rounded like this it goes over the brim by 34%, so hold some back."
  })
}

const small_kit: [Str] = ["Horn spoon", "Tin mug", "Blue bowl", "Small pot"]

test "a card says what its potfuls leave out" with scenarios {
  play(() => {
    ann = sample_camp()
    expect card_lines(ann, "Guriltai", 14, small_kit + ["Birch ladle"])[1]
      == "3 potfuls in Small pot. Each is 99% full, not counting Onions. That leaves little room to boil."
    expect card_lines(ann, "Guriltai", 14, small_kit + ["Birch ladle", "Iron pot"])[1]
      == "2 potfuls in Iron pot. Each is 59% full, not counting Onions. Or 3 potfuls in Small pot."
    expect card_lines(ann, "Tsuivan", 24, ["Small pot"])[1]
      == "5 potfuls in Small pot. Each is 84% full."
    expect card_lines(ann, "Bantan", 7, small_kit)[1]
      == "1 potful in Small pot. It's 91% full. That leaves little room to boil."
  })
}

test "a card says when its potfuls take more than the whole meal" with scenarios {
  play(() => {
    ann = sample_camp()
    soup = card_lines(ann, "Guriltai", 14, small_kit + ["Birch ladle"])
    expect not soup.any(line => line.contains("by the potful"))

    tsuivan = card_lines(ann, "Tsuivan", 24, ["Small pot"])
    more = "by the potful it takes 2½ × Small pot in all"
    expect tsuivan.filter(line => line.contains("by the potful")) == [
      "- Mutton, sliced: 1½ × Small pot — over by 3/14 × Small pot (17%); {more}",
      "- Flour, for the noodles: 1½ × Small pot — over by about 1/33 × Small pot (2%); {more}",
    ]

    for_15 = card_lines(ann, "Guriltai", 15, small_kit)
    expect for_15[1].starts_with("4 potfuls")
      and for_15[8] == "- Onions: 5 — by the potful it takes 6 in all"

    // Each of 2 potfuls has ½ spoon, which is less.
    expect card_lines(ann, "Süütei", 10, small_kit)[7]
      == "- Salt: 1½ × Horn spoon — over by ¼ × Horn spoon (20%)"
  })
}

test "what the potfuls leave out and use up is on the screen, copied and printed"
    with scenarios, test_tabs {
  play(() => {
    ann = sample_camp()
    trip = plan(ann, 14, small_kit + ["Birch ladle", "Iron pot"])
    tab = ann.open_tab("/trips/{trip}")
    for step in ["Guriltai shöl is on the menu", "Menu (1)", "Copy the menu"] { tab.click(step) }
    fullness = "Each is 59% full, not counting Onions. Or 3 potfuls in Small pot."
    short = "short by 1/6 × Horn spoon (4%)"
    salt = "by the potful it takes 5 × Horn spoon in all"
    onions = "by the potful it takes 5 in all"

    copied = tab.copied() else ""
    expect copied.lines()[1] == "2 potfuls in Iron pot. {fullness}"
    expect copied.lines()[7..9]
      == ["- Salt: 4½ × Horn spoon — {short}; {salt}", "- Onions: 4½ — short by 1/6 (4%); {onions}"]
    expect tab.texts(css(".rewritten li:nth-child(4) .remark")) == [short, salt]

    for is_printing in [true, false] {
      tab.set_printing(is_printing)
      expect [fullness, salt, onions].all(text => tab.is_visible(text))
      expect tab.is_visible("Copy the menu") == not is_printing
    }

    tab.click("Amounts for each potful")
    expect not tab.screen().contains("by the potful")
  })
}

test "each potful gets the measure that fits too, on the screen and copied"
    with scenarios, test_tabs {
  play(() => {
    ann = sample_camp()
    tab = ann.open_tab("/trips/{plan(ann, 10, ["Tin mug", "Blue bowl", "Small pot"])}")
    for step in ["Süütei tsai is on the menu", "Menu (1)", "Amounts for each potful"] {
      tab.click(step)
    }

    (milk, remark) = ("½ × Blue bowl + 2 × Tin mug", "over by 1/24 × Tin mug (1%)")
    expect tab.is_visible("2 potfuls in Small pot")
    expect tab.texts(css(".rewritten li:nth-child(2) .how-much")) == [milk]
    expect tab.texts(css(".rewritten li:nth-child(2) .remark")) == [remark]
    tab.click("Copy the menu")
    expect (tab.copied() else "").lines()[5] == "- Milk: {milk} — {remark}"
  })
}

test "a pinch is given as a fraction of the vessel" with scenarios, test_tabs {
  play(() => {
    ann = sample_camp()
    tab = ann.open_tab("/trips/{plan(ann, 8, ["Tin mug", "Blue bowl", "Small pot"])}")
    remark = "too little to measure in halves, so judge it by eye"
    for (dish, number) in [("Guriltai shöl", "1/6"), ("Bantan", "1/9"), ("Süütei tsai", "1/17")] {
      tab.type("Search", dish)
      salt = "about {number} × Tin mug"
      expect tab.texts(css(".rewritten li:nth-child(4) .how-much")) == [salt]
      expect tab.texts(css(".rewritten li:nth-child(4) .remark")) == [remark]
      tab.click("Copy {dish}")
      expect (tab.copied() else "").lines()[7] == "- Salt: {salt} — {remark}"
    }
  })
}

// ## Ties

fn every_order(a: Str, b: Str, c: Str) -> List<List<Str>> {
  [[a, b, c], [a, c, b], [b, a, c], [b, c, a], [c, a, b], [c, b, a]]
}

test "over beats short in a tie, whichever vessel was ticked first" with scenarios {
  play(() => {
    ann = sample_camp()
    trip = plan(ann, 8, each(["Blue bowl", "Copper jug"], ["Copper jug", "Blue bowl"]))
    serve_at(ann, trip, "Guriltai shöl", :dinner, List.filled_by(10, n => n + 1))
    borts =
      ann.send(Server.cards.days(trip)).map(it => Text(it.dishes[0].card.text(false).lines()[5]))
    expect borts == List.filled(
      10,
      Text("- Borts, crumbled: ½ × Copper jug — over by 1/18 × Copper jug (13%)"),
    )
    expect ann.send(Server.loads.list(trip)).lines[0].text() == "Borts: 5 × Copper jug"
  })
}

test "a tie that's left goes to the smaller first vessel" with scenarios {
  play(() => {
    ann = sample_camp()
    for ticks in every_order("Tin mug", "Copper jug", "Small pot") {
      expect card_lines(ann, "Guriltai", 12, ticks)[4]
        .starts_with("- Water: 4½ × Copper jug + 1 × Tin mug")
    }
  })
}

test "of two pots of one size, the one that was added first is suggested" with scenarios {
  play(() => {
    ann = sample_camp()
    _ = add_vessel(ann, "Twin pot", :pot)
    confirm_as(signed_in("admin"), compare(ann, "1 Twin pot = 1 Small pot"))
    for ticks in every_order("Twin pot", "Small pot", "Tin mug") {
      expect card_lines(ann, "Bantan", 4, ticks)[1]
        == "1 potful in Small pot. It's 52% full. Or 1 potful in Twin pot."
    }
  })
}

// ## Why potfuls are unknown

test "a card blames just the measures that keep its potfuls from being counted"
    with scenarios, test_tabs {
  play(() => {
    ann = sample_camp()
    _ = add_vessel(ann, "Kettle", :pot)
    lines: [Str] = ["½ Kettle of Water", "2 Tin mug of Milk"]
    tea = recipe_of(ann, "Tea", 4, lines)
    id = ann.send(Server.recipes.add(tea))
    orders = every_order("Kettle", "Small pot", "Tin mug")
    for ticks in orders {
      expect card_lines(ann, "Tea", 4, ticks)[1]
        == "Potfuls unknown. No confirmed comparison leads from the measure of Water to the measure of Milk."
    }

    tab = ann.open_tab("/trips/{plan(ann, 4, orders[0])}")
    tab.type("Search", "Tea")
    expect tab.texts(css(".potfuls.unknown strong, .potfuls.unknown small")) == [
      "Potfuls unknown",
      "No confirmed comparison leads from the measure of Water to the measure of Milk.",
    ]
    tab.click(css("label.tick", text: "Kettle"))
    expect tab.texts(css(".potfuls.unknown small"))
      == ["No confirmed comparison leads from the measure of Water to a packed pot."]

    buttered = recipe_of(ann, "Tea", 4, lines + ["1 Red tea bowl of Butter"])
    _ = ann.send(Server.recipes.update(id, Edit.of(tea, buttered)))
    for ticks in orders {
      expect card_lines(ann, "Tea", 4, ticks)[1]
        == "Potfuls unknown. No confirmed comparison leads from the measure of Butter to a packed pot."
    }
  })
}
