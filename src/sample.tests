import calls { Seen }
import test_tabs { css, open_tab }
import server/scenarios { TestClient, anonymous }
import ./helpers {
  add_recipe, add_vessel, bantan_card, compare, delete_recipe, joined, plan, sample_camp, seen,
  sign_in_by_form, signed_in,
}
import ./main { play }
import ./trips

test "only the head cook can load the sample, and only into an empty book"
    with scenarios, test_tabs {
  play(() => {
    (ann, head) = (joined("ann"), signed_in("admin"))
    expect anonymous().send(Server.sample.may_load()) fails e and e.kind is :signed_out
    expect anonymous().send(Server.sample.load()) fails e and e.kind is :signed_out
    expect not ann.open_tab("/").is_visible("Load a sample camp")
    expect ann.send(Server.sample.load()) fails e
      and e.message == "Only the head cook can load the sample."

    tab = head.open_tab("/")
    tab.click("Load a sample camp")
    expect tab.count(css(".tile")) == 5 and tab.texts(css("nav .badge")) == ["2"]
    expect head.send(Server.sample.load()) fails e and e.message.contains("an empty book")
  })
}

fn empty_book(head: TestClient) {
  for recipe in head.send(Server.recipes.list()) { delete_recipe(head, recipe.id) }
  for entry in head.send(Server.comparisons.list()) {
    head.send(Server.comparisons.set_aside(Seen.of(entry.version)))
    head.send(Server.comparisons.delete(seen(head, entry.version.id)))
  }

  for vessel in head.send(Server.vessels.list()) {
    head.send(Server.vessels.delete(Seen.of(vessel)))
  }
}

test "loading the sample again doesn't pack a deleted vessel for anyone" with scenarios {
  play(() => {
    (ann, head) = (sample_camp(), signed_in("admin"))
    trip = plan(ann, 4, ["Iron pot"])
    empty_book(head)
    head.send(Server.sample.load())
    expect ann.send(Server.trips.one(trip)).packed.is_empty()
  })
}

// Fills an empty book, and returns the id of every row in it.
fn fill_book(head: TestClient, by_hand: Bool) -> List<Text> {
  if by_hand {
    _ = (add_vessel(head, "ladle", :ladle), add_vessel(head, "jug", :jug))
    _ = (compare(head, "9 ladle = 1 jug"), add_recipe(head, "Bantan", 4, ["1 jug water"]))
  } else {
    head.send(Server.sample.load())
  }

  head.send(Server.vessels.list()).map(it => it.id)
    + head.send(Server.recipes.list()).map(it => it.id)
    + head.send(Server.comparisons.list()).map(it => it.version.id)
}

// Trips, drafts and open screens keep the ids of deleted rows, and would take a new row for the
// old.
test "no way of filling the book uses an id twice" with scenarios {
  play(() => {
    head = signed_in("admin")
    deleted = fill_book(head, each(false, true))
    empty_book(head)
    expect fill_book(head, each(false, true)).filter(id => deleted.has(id)) == []
  })
}

test "README.md's steps lead from an empty book to its card and its load"
    with scenarios, test_tabs {
  play(() => {
    tab = open_tab("/")
    sign_in_by_form(tab, "admin", "a-password")
    for step in ["Load a sample camp", "My trips"] { tab.click(step) }
    tab.type("Where to", "Orkhon Valley")
    tab.type("Riders", "10")
    for step in ["Start packing", "Birch ladle", "Blue bowl", "Small pot", "Copy Bantan"] {
      tab.click(step)
    }

    expect tab.copied() == bantan_card
    for step in ["Bantan is on the menu", "To load", "Copy the load"] { tab.click(step) }
    expect tab.copied() == """
      To load:
      - Flour: 5½ × Birch ladle
      - Mutton: 8 × Birch ladle
      - Salt: ½ × Birch ladle
      - Water: 6½ × Blue bowl
      """
  })
}
