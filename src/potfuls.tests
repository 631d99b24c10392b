// What a card says of its potfuls. pots.tests has the cook's own choice of pot.
import calls { Edit }
import test_tabs { css }
import server/scenarios { becomes_true }
import ./helpers {
  add_recipe, add_vessel, card_lines, compare, confirm_as, every_order, plan, recipe_of,
  sample_camp, signed_in, soup_camp,
}
import ./main { play }
import ./recipes
import ./trips

const small_kit: [Str] = ["Horn spoon", "Tin mug", "Blue bowl", "Small pot"]

test "a card says what its potfuls leave out" with scenarios {
  play(() => {
    ann = sample_camp()
    expect card_lines(ann, "Guriltai", 14, small_kit + ["Birch ladle"])[1]
      == "3 potfuls in Small pot. Each is 99% full, not counting Onions. That leaves little room to boil."
    expect card_lines(ann, "Guriltai", 14, small_kit + ["Birch ladle", "Iron pot"])[1]
      == "2 potfuls in Iron pot. Each is 59% full, not counting Onions. Or 3 potfuls in Small pot."
    expect card_lines(ann, "Tsuivan", 24, ["Small pot"])[1]
      == "5 potfuls in Small pot. Each is 84% full."
    expect card_lines(ann, "Bantan", 7, small_kit)[1]
      == "1 potful in Small pot. It's 91% full. That leaves little room to boil."
  })
}

test "a card says when its potfuls take more than the whole meal" with scenarios {
  play(() => {
    ann = sample_camp()
    soup = card_lines(ann, "Guriltai", 14, small_kit + ["Birch ladle"])
    expect not soup.any(line => line.contains("by the potful"))

    tsuivan = card_lines(ann, "Tsuivan", 24, ["Small pot"])
    more = "by the potful it takes 2½ × Small pot in all"
    expect tsuivan.filter(line => line.contains("by the potful")) == [
      "- Mutton, sliced: 1½ × Small pot — over by 3/14 × Small pot (17%); {more}",
      "- Flour, for the noodles: 1½ × Small pot — over by about 1/33 × Small pot (2%); {more}",
    ]

    for_15 = card_lines(ann, "Guriltai", 15, small_kit)
    expect for_15[1].starts_with("4 potfuls")
      and for_15[8] == "- Onions: 5 — by the potful it takes 6 in all"

    // Each of 2 potfuls has ½ spoon, which is less.
    expect card_lines(ann, "Süütei", 10, small_kit)[7]
      == "- Salt: 1½ × Horn spoon — over by ¼ × Horn spoon (20%)"
  })
}

test "a card says how far over the brim its rounding goes" with scenarios {
  play(() => {
    ann = sample_camp()

    // The mutton and the flour are ½ pot each, which leaves no room for 1/5, 3/25 and 1/50 more.
    expect card_lines(ann, "Tsuivan", 14, ["Iron pot"])[10]
      == "Rounded like this it goes over the brim by 34%, so hold some back."
  })
}

test "of two pots of one size, the one that was added first is suggested" with scenarios {
  play(() => {
    ann = sample_camp()
    _ = add_vessel(ann, "Twin pot", :pot)
    confirm_as(signed_in("admin"), compare(ann, "1 Twin pot = 1 Small pot"))
    for ticks in every_order("Twin pot", "Small pot", "Tin mug") {
      expect card_lines(ann, "Bantan", 4, ticks)[1]
        == "1 potful in Small pot. It's 52% full. Or 1 potful in Twin pot."
    }
  })
}

// ## Through the page

test "what the potfuls leave out and use up is on the screen, copied and printed"
    with scenarios, test_tabs {
  play(() => {
    ann = sample_camp()
    trip = plan(ann, 14, small_kit + ["Birch ladle", "Iron pot"])
    tab = ann.open_tab("/trips/{trip}")
    for step in ["Guriltai shöl is on the menu", "Menu (1)", "Copy the menu"] { tab.click(step) }
    fullness = "Each is 59% full, not counting Onions. Or 3 potfuls in Small pot."
    short = "short by 1/6 × Horn spoon (4%)"
    salt = "by the potful it takes 5 × Horn spoon in all"
    onions = "by the potful it takes 5 in all"

    copied = tab.copied() else ""
    expect copied.lines()[1] == "2 potfuls in Iron pot. {fullness}"
    expect copied.lines()[7..9]
      == ["- Salt: 4½ × Horn spoon — {short}; {salt}", "- Onions: 4½ — short by 1/6 (4%); {onions}"]
    expect tab.texts(css(".rewritten li:nth-child(4) .remark")) == [short, salt]

    for is_printing in [true, false] {
      tab.set_printing(is_printing)
      expect [fullness, salt, onions].all(text => tab.is_visible(text))
      expect tab.is_visible("Copy the menu") == not is_printing
    }

    tab.click("Amounts for each potful")
    expect not tab.screen().contains("by the potful")
  })
}

test "a card warns when its rounding would overflow the pot" with scenarios, test_tabs {
  play(() => {
    (ann, _) = soup_camp()
    id = add_recipe(ann, "Tea", 4, ["3¾ bowl water", "4¼ bowl milk"])
    trip = plan(ann, 4, ["bowl", "pot"])
    tab = ann.open_tab("/recipes/{id}")
    expect tab.has_text(css(".alert"), "over the brim by 6%")
    ann.send(Server.trips.set_riders(trip, 3))
    expect becomes_true(5s, () => tab.count(css(".alert")) == 0)
  })
}

test "a card blames just the measures that keep its potfuls from being counted"
    with scenarios, test_tabs {
  play(() => {
    ann = sample_camp()
    _ = add_vessel(ann, "Kettle", :pot)
    lines: [Str] = ["½ Kettle of Water", "2 Tin mug of Milk"]
    tea = recipe_of(ann, "Tea", 4, lines)
    id = ann.send(Server.recipes.add(tea))
    orders = every_order("Kettle", "Small pot", "Tin mug")
    for ticks in orders {
      expect card_lines(ann, "Tea", 4, ticks)[1]
        == "Potfuls unknown. No confirmed comparison leads from the measure of Water to the measure of Milk."
    }

    tab = ann.open_tab("/trips/{plan(ann, 4, orders[0])}")
    tab.type("Search", "Tea")
    expect tab.texts(css(".potfuls.unknown strong, .potfuls.unknown small")) == [
      "Potfuls unknown",
      "No confirmed comparison leads from the measure of Water to the measure of Milk.",
    ]
    tab.click(css("label.tick", text: "Kettle"))
    expect tab.texts(css(".potfuls.unknown small"))
      == ["No confirmed comparison leads from the measure of Water to a packed pot."]

    buttered = recipe_of(ann, "Tea", 4, lines + ["1 Red tea bowl of Butter"])
    _ = ann.send(Server.recipes.update(id, Edit.of(tea, buttered)))
    for ticks in orders {
      expect card_lines(ann, "Tea", 4, ticks)[1]
        == "Potfuls unknown. No confirmed comparison leads from the measure of Butter to a packed pot."
    }
  })
}
