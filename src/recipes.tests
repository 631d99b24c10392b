import test_tabs { css }
import server/scenarios { kill, start, wait }
import ../share/amount { amount }
import ../share/recipe { Ingredient }
import ./helpers { add_recipe, delete_recipe, joined, rename, small_camp, vessel_id }
import ./main { play }
import ./measure/shorthand { written }

test "only a recipe's author or the head cook can change or delete it" with scenarios {
  play(() => {
    ((ann, head), bo) = (small_camp(), joined("bo"))
    id = add_recipe(ann, "Rice", 4, ["2 bowl rice"])
    refusal = "Only a recipe's author or the head cook can change it."
    expect rename(bo, id, "Bo's rice") fails e and e.message == refusal
    expect delete_recipe(bo, id) fails e and e.message == refusal
    expect [copy ann, copy bo, copy head].map(it => it.send(Server.recipes.one(id)).may_change)
      == [true, false, true]

    rename(head, id, "Plain rice")
    changed = bo.send(Server.recipes.one(id))
    expect changed.author == "ann" and changed.changed_by == "Head cook"
    rename(ann, id, "My rice")
    delete_recipe(head, id)
    expect bo.send(Server.recipes.one(id)) fails e and e.message == "That recipe has been deleted."
  })
}

test "a screen that's out of date can't overwrite or delete a newer version" with scenarios {
  play(() => {
    (ann, head) = small_camp()
    id = add_recipe(ann, "Rice", 4, ["2 bowl rice"])
    stale = ann.send(Server.recipes.one(id))
    rename(head, id, "Plain rice")
    change = Edit.of(stale.details, RecipeDetails { ..stale.details, title: "Ann's rice" })
    expect ann.send(Server.recipes.update(id, change)) fails _
    expect ann.send(Server.recipes.delete(Seen.of(stale.version))) fails _
    expect ann.send(Server.recipes.one(id)).details.title == "Plain rice"
  })
}

test "a recipe is added once, even if it's sent again after the server is killed" with scenarios {
  play(() => {
    ann = joined("ann")
    (same_call, tea) = (ann.with_header("idempotency-key", "k1"), written("Tea", 2, ["tea"]))
    _ = same_call.send(Server.recipes.add(tea))
    kill()
    start([])
    _ = same_call.send(Server.recipes.add(tea))
    expect ann.send(Server.recipes.list()).size == 1
  })
}

test "ingredients that make no sense are refused" with scenarios {
  play(() => {
    (ann, _) = small_camp()
    rice = Ingredient { id: 1, name: "rice" }
    mistakes: List<(List<Ingredient>, Text)> = [
      ([], "from 1 to 30"),
      (List.filled_by(31, id => Ingredient { ..rice, id }), "from 1 to 30"),
      ([rice, rice], "sent twice"),
      ([Ingredient { ..rice, vessel: vessel_id(ann, "bowl") }], "Say how many"),
      ([Ingredient { ..rice, amount: amount("1"), vessel: "gone" }], "has been deleted"),
    ]

    saved = written("Rice", 4, ["rice"])
    id = ann.send(Server.recipes.add(saved))
    for (ingredients, reason) in mistakes {
      details = RecipeDetails { ..written("Rice", 4, []), ingredients }
      expect ann.send(Server.recipes.add(details)) fails e and e.message.contains(reason)
      expect ann.send(Server.recipes.update(id, Edit.of(saved, details))) fails e
        and e.message.contains(reason)
    }
  })
}

test "the book takes 500 recipes, and no more" with scenarios {
  play(() => {
    ann = joined("ann")
    for _ in 0..500 { _ = add_recipe(ann, "Tea", 2, ["tea"]) }
    expect add_recipe(ann, "Tea", 2, ["tea"]) fails e and e.message.contains("at 500 recipes")
  })
}

// ## Through the page

test "the book is in order of title, and is searched by ingredient and cook"
    with scenarios, test_tabs {
  play(() => {
    ((ann, _), bo) = (small_camp(), joined("bo"))
    tab = ann.open_tab("/")
    expect tab.is_visible("The book is empty")
    _ = add_recipe(ann, "Tsuivan", 4, ["2 bowl flour", "1 bowl mutton"])
    _ = add_recipe(bo, "bantan", 1, ["1 ladle flour"])
    tab.reload()
    expect tab.texts(css(".tile h2")) == ["bantan", "Tsuivan"]
    expect tab.texts(css(".tile small")) == ["bo · for 1 rider", "ann · for 4 riders"]
    tab.type("Search", "FLOUR ann")
    expect tab.texts(css(".tile h2")) == ["Tsuivan"]
    tab.type("Course", "drink")
    expect tab.is_visible("No recipe matches that.")
  })
}

test "a recipe is shown as it was written, and only its author is offered Delete"
    with scenarios, test_tabs {
  play(() => {
    (ann, _) = small_camp()
    id = add_recipe(ann, "Rice", 4, ["2⅓ bowl rice", "1 ladle curds aside", "3 onions", "salt"])
    tab = joined("bo").open_tab("/recipes/{id}")
    expect tab.is_visible("As ann wrote it, for 4 riders")
    expect tab.texts(css(".what")) == ["rice", "curds (not in the pot)", "onions", "salt"]
    expect tab.texts(css(".how-much")) == ["2⅓ × bowl", "1 × ladle", "3", "to taste"]
    expect tab.texts(css(".steps li")) == ["Boil.", "Serve."]
    expect not tab.is_visible("Delete")

    own = ann.open_tab("/recipes/{id}")
    own.click("Delete")
    own.click("Delete it")
    expect own.is_visible("The book is empty")
  })
}

test "a cook writes a recipe, and is told what's missing without losing it"
    with scenarios, test_tabs {
  play(() => {
    tab = small_camp().0.open_tab("/")
    tab.click("Write a recipe")
    tab.type("Name of the dish", "Bantan")
    tab.type("Riders it feeds", "6")
    tab.type("Ingredient 1", "salt")
    tab.click("Add an ingredient")
    expect tab.is_focused("Ingredient 2")
    tab.type("Ingredient 2", "flour")
    tab.type("Vessel 2", "bowl")
    tab.click("Add it to the book")
    expect tab.texts(css(".ingredient .field-error")) == ["Say how many."]

    tab.type("Amount 2", "1.5")
    wait(2s)
    tab.reload()
    tab.click("Add it to the book")
    expect tab.is_visible("As ann wrote it, for 6 riders")
    expect tab.texts(css(".what")) == ["salt", "flour"]
    expect tab.texts(css(".how-much")) == ["to taste", "1½ × bowl"]
  })
}

test "the author reorders a recipe while the head cook edits it, and both changes stay"
    with scenarios, test_tabs {
  play(() => {
    (ann, head) = small_camp()
    id = add_recipe(ann, "Rice", 4, ["2 bowl rice", "3 onions", "salt"])
    tab = ann.open_tab("/recipes/{id}")
    tab.click("Edit")
    tab.click("Remove ingredient 2")
    tab.press_in("Move ingredient 1", "space")
    tab.press("down")
    tab.press("space")
    tab.type("Vessel 2", "No vessel")
    rename(head, id, "Plain rice")
    wait(5s)
    tab.click("Save")  // The first press stops to point out the other change.
    tab.click("Save")
    expect tab.texts(css("h1")) == ["Plain rice"]
    rename(head, id, "Rice again")
    tab.reload()
    expect tab.has_text(css("article"), "Last changed by Head cook")
    expect tab.texts(css(".what")) == ["salt", "rice"]
    expect tab.texts(css(".how-much")) == ["to taste", "2"]
  })
}

test "another cook can't open the editor, but can write his own version" with scenarios, test_tabs {
  play(() => {
    (ann, _) = small_camp()
    id = add_recipe(ann, "Rice", 4, ["2 bowl rice"])
    tab = joined("bo").open_tab("/recipes/{id}/edit")
    expect tab.is_visible("Only a recipe's author or the head cook can change it.")
    tab.visit("/recipes/{id}")
    expect not tab.is_visible("Edit")
    tab.click("Write my own version")
    tab.type("Amount 1", "3")
    tab.click("Add it to the book")
    expect tab.is_visible("As bo wrote it, for 4 riders")
      and tab.texts(css(".how-much")) == ["3 × bowl"]
    expect ann.send(Server.recipes.one(id)).details.ingredients[0].amount == amount("2")
  })
}
