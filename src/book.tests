// A server that refused everything would keep every rule that's proved. So this draws what three
// cooks do, and expects each request to be accepted just when NOTES.md allows it.
import server/scenarios { TestClient, kill, start }
import ./cards
import ./comparisons
import ./helpers {
  add_recipe, compare, entry, joined, plan, replace_as, seen, small_camp, vessel_id,
}
import ./main { play }
import ./shelf
import ./state { Status }

type Who = ann | bo | head

// Ann added all three vessels. Her recipe is in ladles, and her trip has only the pot.
table Pair      | poured: Int | filled: Int {
  ladle_to_bowl | 0           | 1
  bowl_to_pot   | 1           | 2
  ladle_to_pot  | 0           | 2
}

// A comparison says that 1, 2 or 4 of one vessel fill the other.
type Doublings = Int where 0 <= it <= 2

// It picks a comparison, counting round the list.
type Pick = Int where 0 <= it < 6

type Action =
  | record(Who, Pair, Doublings)
  | confirm(Who, Pick)
  | replace(Pick, Pick)
  | set_aside(Who, Pick)
  | delete(Who, Pick)
  | crash

type Actions = List<Action> where it.size <= 24

data Noted { id: Text, by: Who, pair: Pair, doublings: Int, status: Status = :waiting }

// Every number of doublings from the ladle to the pot that the confirmed comparisons allow.
fn ladles_to_pot(book: [Noted]) -> Set<Int> {
  var possible = Set<Int>()
  for bowl in -4..=4 {
    for pot in -4..=4 {
      sizes = [0, bowl, pot]
      is_possible = book.all(
        it => it.status != :confirmed
          or sizes[it.pair.filled] - sizes[it.pair.poured] == it.doublings
      )
      if is_possible { possible.add(pot) }
    }
  }

  possible
}

// Returns the book as the action leaves it, or none if it has to be refused.
fn modeled(take book: List<Noted>, action: Action) -> List<Noted>? {
  match action {
    :record(_, _, _) | :crash => {}
    :confirm(who, pick) | :set_aside(who, pick) => {
      if who != :head { return none }
      book[pick % book.size].status = if action is :confirm(_, _) { :confirmed } else { :set_aside }
    }
    :replace(pick, rival) => {
      (at, rival_at) = (pick % book.size, rival % book.size)
      if at == rival_at or book[rival_at].status != :confirmed { return none }
      book[at].status = :confirmed
      if not ladles_to_pot(book).is_empty() { return none }  // There's room for both.
      book[rival_at].status = :set_aside
    }
    :delete(who, pick) => {
      deleted = book.remove(pick % book.size)
      if deleted.status is :confirmed or (who != :head and who != deleted.by) { return none }
    }
  }

  if ladles_to_pot(book).is_empty() { none } else { book }
}

fn send(cooks: [TestClient], book: [Noted], action: Action) {
  head = cooks[Int(Who.head)]
  match action {
    :record(_, _, _) => {}
    :confirm(who, pick) =>
      cooks[Int(who)].send(Server.comparisons.confirm(seen(head, picked(book, pick))))
    :replace(pick, rival) =>
      replace_as(head, entry(head, picked(book, pick)), entry(head, picked(book, rival)))
    :set_aside(who, pick) =>
      cooks[Int(who)].send(Server.comparisons.set_aside(seen(head, picked(book, pick))))
    :delete(who, pick) =>
      cooks[Int(who)].send(Server.comparisons.delete(seen(head, picked(book, pick))))
    :crash => {
      kill()
      start([])
    }
  }
}

fn picked(book: [Noted], pick: Pick) -> Text { book[pick % book.size].id }

fn record(cooks: [TestClient], by: Who, pair: Pair, doublings: Int) -> Noted {
  names = ["ladle", "bowl", "pot"]
  id = compare(cooks[Int(by)], "{1 << doublings} {names[pair.poured]} = 1 {names[pair.filled]}")
  Noted { id, by, pair, doublings }
}

// The recipe has 16 ladles, which are converted only if the comparisons leave one answer.
fn milk_in(book: [Noted]) -> Text {
  possible = ladles_to_pot(book)
  for doublings in possible {
    if possible.size == 1 { return "{256 >> (doublings + 4)} × pot" }
  }

  "16 × ladle"
}

test "comparisons are accepted, refused and used as a plain list says" (actions: Actions)
    with scenarios {
  set_time_limit(2m)
  play(() => {
    (ann, head) = small_camp()
    (tea, trip) = (add_recipe(ann, "Tea", 4, ["16 ladle milk"]), plan(ann, 4, ["pot"]))
    cooks = [copy ann, joined("bo"), head]
    var book = Pair.all.map(pair => record(cooks, :ann, pair, 1))
    for action in actions {
      if action is :record(by, pair, doublings) {
        book.push(record(cooks, by, pair, doublings))
      } else if not book.is_empty() {
        expected = modeled(book, action)
        expect (send(cooks, book, action) fails e and e.kind is :forbidden | :invalid)
          == (expected is none)
        book = expected else book
      }

      listed = ann.send(Server.comparisons.list()).reversed()
      expect listed.map(it => (it.version.id, it.status)) == book.map(it => (it.id, it.status))
      expect ann.send(Server.cards.one(trip, tea)).whole_meal.lines[0].quantity.text()
        == milk_in(book)
      is_bowl_used = book.any(it => it.pair != :ladle_to_pot)
      expect ann.send(Server.shelf.profile(vessel_id(ann, "bowl"))).may_delete != is_bowl_used
    }
  })
}
