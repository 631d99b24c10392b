import tasks
import test_tabs { css }
import server/scenarios { TestClient, becomes_true, kill, start, wait }
import ./cards
import ./helpers {
  add_recipe, add_vessel, compare, confirm_as, entry, invited, joined, plan, replace_as, seen,
  small_camp, vessel_id,
}
import ./main { play }
import ./measure/shorthand { figures }
import ./shelf

test "a cook can't confirm a comparison or set one aside, even her own" with scenarios {
  play(() => {
    (ann, head) = small_camp()
    id = compare(ann, "5 ladle = 1 bowl")
    refusal = "Only the head cook can decide on a comparison."
    expect confirm_as(ann, id) fails e and e.message == refusal
    confirm_as(head, id)
    expect ann.send(Server.comparisons.set_aside(seen(ann, id))) fails e and e.message == refusal
    expect entry(ann, id).status is :confirmed and entry(ann, id).decided_by == "Head cook"
  })
}

test "the list offers Delete just when the server allows it" with scenarios {
  play(() => {
    (ann, head) = small_camp()
    for (cook, may_delete) in [(copy ann, true), (joined("bo"), false), (copy head, true)] {
      (waiting, confirmed) = (compare(ann, "5 ladle = 1 bowl"), compare(ann, "5 ladle = 1 bowl"))
      confirm_as(head, confirmed)
      for (id, is_allowed) in [(waiting, may_delete), (confirmed, false)] {
        expect entry(cook, id).may_delete == is_allowed
        expect is_allowed != (cook.send(Server.comparisons.delete(seen(cook, id))) fails _)
      }
    }
  })
}

test "a late decision doesn't undo a newer one, even if the status is back as it was"
    with scenarios {
  play(() => {
    (ann, head) = small_camp()
    id = compare(ann, "5 ladle = 1 bowl")
    confirm_as(head, id)
    stale = seen(head, id)
    head.send(Server.comparisons.set_aside(stale))
    confirm_as(head, id)
    expect head.send(Server.comparisons.set_aside(stale)) fails e
      and e.message.contains("changed since")
  })
}

test "a late replacement stands just when nothing that it rests on has been decided since"
    with scenarios {
  play(() => {
    (ann, head) = small_camp()
    _ = add_vessel(ann, "cup", :cup)
    ids = ["3 cup = 1 ladle", "5 ladle = 1 bowl", "8 bowl = 1 pot", "42 ladle = 1 pot"].map(
      text => compare(ann, text)
    )
    (unrelated, in_chain, rival, newer) = (0, 1, 2, 3)
    for id in ids[..newer] { confirm_as(head, id) }
    shown = ids.map(id => entry(head, id))

    // Meanwhile one is set aside, and perhaps confirmed again.
    (touched, is_put_back) = (each(0..4), each(false, true))
    head.send(Server.comparisons.set_aside(seen(head, ids[touched])))
    if is_put_back and touched != newer { confirm_as(head, ids[touched]) }

    var expected = ids.map(id => entry(ann, id).status)
    stands = touched == unrelated or (touched == in_chain and is_put_back)
    if stands {
      (expected[rival], expected[newer]) = (:set_aside, :confirmed)
    }

    expect (replace_as(head, shown[newer], shown[rival]) succeeds) == stands
    expect ids.map(id => entry(ann, id).status) == expected
  })
}

test "a replacement changes nothing if another comparison still disagrees" with scenarios {
  play(() => {
    (ann, head) = small_camp()
    (first, second) = (compare(ann, "5 ladle = 1 bowl"), compare(ann, "2 bowl = 10 ladle"))
    for id in [copy first, second] { confirm_as(head, id) }
    newer = compare(ann, "6 ladle = 1 bowl")
    expect replace_as(head, entry(head, newer), entry(head, first)) fails e
      and e.message.contains("would disagree")
    expect entry(ann, first).status is :confirmed and entry(ann, newer).status is :waiting
  })
}

test "a comparison can replace only another that's confirmed" with scenarios {
  play(() => {
    (ann, head) = small_camp()
    (id, waiting) = (compare(ann, "5 ladle = 1 bowl"), compare(ann, "6 ladle = 1 bowl"))
    for rival in [copy id, waiting] {
      expect replace_as(head, entry(head, id), entry(head, rival)) fails e
        and e.message == "The comparison that this would replace isn't confirmed."
    }
  })
}

test "of two that disagree and are confirmed at once, just one stands" with scenarios {
  play(() => {
    (ann, head) = small_camp()
    rivals = [compare(ann, "5 ladle = 1 bowl"), compare(ann, "6 ladle = 1 bowl")]
    refused = tasks.map_index(2, i => confirm_as(head, rivals[i]) fails _)
    expect refused.count(it => it) == 1
    expect rivals.count(id => entry(ann, id).status is :confirmed) == 1
  })
}

test "a comparison needs two vessels that exist" with scenarios {
  play(() => {
    (ann, _) = small_camp()
    expect compare(ann, "2 bowl = 1 bowl") fails e and e.message == "Choose two different vessels."
    expect ann.send(Server.comparisons.record(figures("2 no = 1 such"))) fails e
      and e.message.contains("has just been deleted")
  })
}

test "the book takes 500 comparisons, and no more" with scenarios {
  play(() => {
    (ann, _) = small_camp()
    (poured, filled) = (vessel_id(ann, "ladle"), vessel_id(ann, "bowl"))
    recording = Server.comparisons.record(Figures { ..figures("5 ladle = 1 bowl"), poured, filled })
    for _ in 0..500 { _ = ann.send(recording) }
    expect ann.send(recording) fails e and e.message.contains("has 500 comparisons")
  })
}

// ## A plain list of comparisons

// A server that refused everything would keep every rule that's proved. So this draws what three
// cooks do, and expects each request to be accepted just when NOTES.md allows it.

type Who = ann | bo | head

// Ann added all three vessels. Her recipe is in ladles, and her trip has only the pot.
table Pair      | poured: Int | filled: Int {
  ladle_to_bowl | 0           | 1
  bowl_to_pot   | 1           | 2
  ladle_to_pot  | 0           | 2
}

// A comparison says that 1, 2 or 4 of one vessel fill the other.
type Doublings = Int where 0 <= it <= 2

// It picks a comparison, counting round the list.
type Pick = Int where 0 <= it < 6

type Action =
  | record(Who, Pair, Doublings)
  | confirm(Who, Pick)
  | replace(Pick, Pick)
  | set_aside(Who, Pick)
  | delete(Who, Pick)
  | crash

type Actions = List<Action> where it.size <= 24

data Noted { id: Text, by: Who, pair: Pair, doublings: Int, status: Status = :waiting }

// Every number of doublings from the ladle to the pot that the confirmed comparisons allow.
fn ladles_to_pot(book: [Noted]) -> Set<Int> {
  var possible = Set<Int>()
  for bowl in -4..=4 {
    for pot in -4..=4 {
      sizes = [0, bowl, pot]
      is_possible = book.all(
        it => it.status != :confirmed
          or sizes[it.pair.filled] - sizes[it.pair.poured] == it.doublings
      )
      if is_possible { possible.add(pot) }
    }
  }

  possible
}

// Returns the book as the action leaves it, or none if it has to be refused.
fn modeled(take book: List<Noted>, action: Action) -> List<Noted>? {
  match action {
    :record(_, _, _) | :crash => {}
    :confirm(who, pick) | :set_aside(who, pick) => {
      if who != :head { return none }
      book[pick % book.size].status = if action is :confirm(_, _) { :confirmed } else { :set_aside }
    }
    :replace(pick, rival) => {
      (at, rival_at) = (pick % book.size, rival % book.size)
      if at == rival_at or book[rival_at].status != :confirmed { return none }
      book[at].status = :confirmed
      if not ladles_to_pot(book).is_empty() { return none }  // There's room for both.
      book[rival_at].status = :set_aside
    }
    :delete(who, pick) => {
      deleted = book.remove(pick % book.size)
      if deleted.status is :confirmed or (who != :head and who != deleted.by) { return none }
    }
  }

  if ladles_to_pot(book).is_empty() { none } else { book }
}

fn send(cooks: [TestClient], book: [Noted], action: Action) {
  head = cooks[Int(Who.head)]
  match action {
    :record(_, _, _) => {}
    :confirm(who, pick) =>
      cooks[Int(who)].send(Server.comparisons.confirm(seen(head, picked(book, pick))))
    :replace(pick, rival) =>
      replace_as(head, entry(head, picked(book, pick)), entry(head, picked(book, rival)))
    :set_aside(who, pick) =>
      cooks[Int(who)].send(Server.comparisons.set_aside(seen(head, picked(book, pick))))
    :delete(who, pick) =>
      cooks[Int(who)].send(Server.comparisons.delete(seen(head, picked(book, pick))))
    :crash => {
      kill()
      start([])
    }
  }
}

fn picked(book: [Noted], pick: Pick) -> Text { book[pick % book.size].id }

fn record_pair(cooks: [TestClient], by: Who, pair: Pair, doublings: Int) -> Noted {
  names = ["ladle", "bowl", "pot"]
  id = compare(cooks[Int(by)], "{1 << doublings} {names[pair.poured]} = 1 {names[pair.filled]}")
  Noted { id, by, pair, doublings }
}

// The recipe has 16 ladles, which are converted only if the comparisons leave one answer.
fn milk_in(book: [Noted]) -> Text {
  possible = ladles_to_pot(book)
  for doublings in possible {
    if possible.size == 1 { return "{256 >> (doublings + 4)} × pot" }
  }

  "16 × ladle"
}

test "comparisons are accepted, refused and used as a plain list says" (actions: Actions)
    with scenarios {
  set_time_limit(2m)
  play(() => {
    (ann, head) = small_camp()
    (tea, trip) = (add_recipe(ann, "Tea", 4, ["16 ladle milk"]), plan(ann, 4, ["pot"]))
    cooks = [copy ann, joined("bo"), head]
    var book = Pair.all.map(pair => record_pair(cooks, :ann, pair, 1))
    for action in actions {
      if action is :record(by, pair, doublings) {
        book.push(record_pair(cooks, by, pair, doublings))
      } else if not book.is_empty() {
        expected = modeled(book, action)
        expect (send(cooks, book, action) fails e and e.kind is :forbidden | :invalid)
          == (expected is none)
        book = expected else book
      }

      listed = ann.send(Server.comparisons.list()).reversed()
      expect listed.map(it => (it.version.id, it.status)) == book.map(it => (it.id, it.status))
      expect ann.send(Server.cards.one(trip, tea)).whole_meal.lines[0].quantity.text()
        == milk_in(book)
      is_bowl_used = book.any(it => it.pair != :ladle_to_pot)
      expect ann.send(Server.shelf.profile(vessel_id(ann, "bowl"))).may_delete != is_bowl_used
    }
  })
}

// ## Through the page

test "a cook records a comparison, and sees the head cook confirm it" with scenarios, test_tabs {
  play(() => {
    (ann, head) = small_camp()
    (tab, office) = (ann.open_tab("/comparisons"), head.open_tab("/comparisons"))
    tab.type("How many", "lots")
    tab.type("Of this vessel", "ladle")
    tab.type("Of this one", "bowl")
    tab.click("Record it")
    expect tab.has_text(css(".field-error"), "a number up to 999")
    tab.type("How many", "4 1/2")
    tab.set_network(:lost_reply(1))
    tab.click("Record it")
    wait(20s)
    expect tab.texts(css(".waiting h3")) == ["4½ × ladle = 1 × bowl"]
    expect not tab.is_visible("Confirm 4½ × ladle = 1 × bowl")
    expect office.texts(css("nav .badge")) == ["1"]

    office.click("Confirm 4½ × ladle = 1 × bowl")
    expect becomes_true(5s, () => tab.is_visible("Nothing is waiting."))
    expect tab.texts(css("td .badge")) == ["Confirmed"]
    expect office.count(css("nav .badge")) == 0
  })
}

test "a cook who types 4.33 is told which fractions will do" with scenarios, test_tabs {
  play(() => {
    tab = small_camp().0.open_tab("/comparisons")
    tab.type("How many", "4.33")
    tab.type("Of this vessel", "ladle")
    tab.type("Of this one", "bowl")
    tab.click("Record it")
    expect tab.has_text(css(".field-error"), "halves, thirds, quarters")
  })
}

test "the head cook is shown a disagreement, and chooses what it replaces"
    with scenarios, test_tabs {
  play(() => {
    (ann, head) = small_camp()
    _ = add_vessel(ann, "cup", :cup)
    (cups, ladles, bowls) = (
      compare(ann, "3 cup = 1 ladle"),
      compare(ann, "5 ladle = 1 bowl"),
      compare(ann, "8 bowl = 1 pot"),
    )
    for id in [copy cups, copy ladles, copy bowls] { confirm_as(head, id) }
    _ = (compare(ann, "1 pot = 40 ladle"), compare(ann, "21 ladle = ½ pot"))
    tab = head.open_tab("/comparisons")
    expect tab.texts(css(".waiting .status")) == [
      "Disagrees with what's confirmed, which makes it 20, not 21.",
      "Agrees with what's confirmed.",
    ]

    tab.click("Resolve 21 × ladle = ½ × pot")
    expect tab.texts(css("dialog li .equation")) == ["5 × ladle = 1 × bowl", "8 × bowl = 1 × pot"]
    tab.click("Replace 8 × bowl = 1 × pot")
    expect entry(ann, bowls).status is :set_aside and entry(ann, ladles).status is :confirmed
    expect tab.texts(css(".waiting .status"))
      == ["Disagrees with what's confirmed, which makes it about 0.95, not 1."]
  })
}

test "a late Replace sets nothing aside once another head cook has settled the disagreement"
    with scenarios, test_tabs {
  play(() => {
    (ann, head) = small_camp()
    (ladles, bowls) = (compare(ann, "5 ladle = 1 bowl"), compare(ann, "8 bowl = 1 pot"))
    for id in [copy ladles, copy bowls] { confirm_as(head, id) }
    _ = compare(ann, "42 ladle = 1 pot")
    tab = invited("bo", :head_cook).0.open_tab("/comparisons")
    tab.click("Resolve 42 × ladle = 1 × pot")
    tab.set_network(:late_request(1s))
    tab.click("Replace 8 × bowl = 1 × pot")
    head.send(Server.comparisons.set_aside(seen(head, ladles)))
    wait(10s)
    expect entry(ann, bowls).status is :confirmed
    expect tab.screen().contains("no longer disagree")
    tab.click("Confirm 42 × ladle = 1 × pot")
    expect tab.is_visible("Nothing is waiting.")
  })
}
