// These tests break each rule on purpose. The mutations never do, so nothing else would notice if a
// rule were weakened or removed.
import server/members
import server/private_rows { Private }
import server/saved_state
import ../share/vessel { VesselDetails }
import ./measure/shorthand { figures, written }
import ./roles { Role }
import ./state { database, SavedComparison, SavedRecipe, SavedTrip, SavedVessel, Status }

fn vessel_of(added_by: Str) -> SavedVessel {
  SavedVessel { details: VesselDetails { name: "Bowl", kind: :bowl, color: :blue }, added_by }
}

fn comparison(text: Str, status: Status, recorded_by: Str = "ann") -> SavedComparison {
  SavedComparison {
    figures: figures(text),
    note: "",
    recorded_by,
    recorded_at: Moment.epoch(),
    status,
  }
}

fn recipe(line: Str, author_id: Str = "ann") -> SavedRecipe {
  SavedRecipe {
    details: written("Tea", 2, [line]),
    author_id,
    changed_by: author_id,
    changed_at: Moment.epoch(),
  }
}

fn trip(owner: Str, riders: Int) -> Private<SavedTrip> {
  Private(owner, SavedTrip { name: "Orkhon", riders })
}

// Everything here is Ann's.
fn camp() -> State {
  var db = State {}
  for id in ["bowl", "ladle", "cup", "jug"] { db.vessels.insert(id, vessel_of("ann")) }
  db.comparisons.insert("sure", comparison("5 ladle = 1 bowl", :confirmed))
  db.comparisons.insert("unsure", comparison("2 ladle = 1 bowl", :waiting))
  db.recipes.insert("tea", recipe("2 cup milk"))
  db.trips.insert(("ann", "trek"), trip("ann", 4))
  db
}

// Whether the rules let this user make this edit to the camp. "head" is the head cook.
fn is_allowed(user_id: Str, make_edit: fn(edit State)) -> Bool {
  role = if user_id == "head" { Role.head_cook } else { Role.cook }
  before = camp()
  var after = copy before, tx = saved_state.fake_tx(user_id, Moment.epoch(), role.rank())
  make_edit(edit after)
  saved_state.run_rules(before, after, edit tx)
  tx.broken_rule is none
}

fn allowed_for(make_edit: fn(edit State)) -> List<Str> {
  users: List<Str> = ["ann", "bo", "head"]
  users.filter(user_id => is_allowed(user_id, make_edit))
}

test "only a head cook can set someone else's name" {
  expect allowed_for(db => db.names.put("ann", "Ann")) == ["ann", "head"]
}

// Whether another head cook's change may leave an invitation from Bea, whose account is like this.
fn may_keep_invitation(role: Role, is_disabled: Bool, was_saved: Bool) -> Bool {
  var tx = saved_state.fake_tx("admin", Moment.epoch(), Role.head_cook.rank())
  bea = members.add_account(edit tx, "bea@example.com", members.no_password(), database).id
  members.set_role(edit tx, bea, role.rank(), members.allowed_by_app(), database)
  if is_disabled {
    members.disable(edit tx, bea, members.allowed_by_app(), database)
  }

  var after = camp()
  after.senders.put("cara", bea)
  saved_state.run_rules(if was_saved { copy after } else { camp() }, after, edit tx)
  tx.broken_rule is none
}

test "an invitation is in its sender's name, and stays only while she's an enabled head cook" {
  expect may_keep_invitation(:head_cook, is_disabled: false, was_saved: true)
  expect not may_keep_invitation(:head_cook, is_disabled: false, was_saved: false)
  expect not may_keep_invitation(:head_cook, is_disabled: true, was_saved: true)
  expect not may_keep_invitation(:cook, is_disabled: false, was_saved: true)
}

test "a vessel stays in the name of the cook who added it" {
  expect allowed_for(db => db.vessels.put("new", vessel_of("bo"))) == ["bo"]
  expect allowed_for(db => db.vessels.put("jug", vessel_of("bo"))).is_empty()
}

test "only a head cook changes a vessel that's in use or is another's, and none deletes one in use" {
  var renamed = vessel_of("ann")
  renamed.details.name = "Vat"
  expect allowed_for(db => db.vessels.put("jug", renamed)) == ["ann", "head"]
  expect allowed_for(db => db.vessels.remove("jug")) == ["ann", "head"]
  used = each("ladle", "bowl", "cup")
  expect allowed_for(db => db.vessels.put(used, renamed)) == ["head"]
  expect allowed_for(db => db.vessels.remove(used)).is_empty()
}

test "a comparison stays as its cook recorded it, between vessels that exist" {
  recorded = comparison("3 cup = 1 bowl", :waiting)
  expect allowed_for(db => db.comparisons.put("new", recorded)) == ["ann"]
  expect allowed_for(db => db.comparisons.put("unsure", recorded)).is_empty()
  expect allowed_for(db => db.comparisons.put("new", comparison("3 cup = 1 vat", :waiting)))
    .is_empty()
}

test "only a head cook decides on a comparison" {
  expect allowed_for(db => db.comparisons.put("sure", comparison("5 ladle = 1 bowl", :set_aside)))
    == ["head"]
  expect not is_allowed(
    "ann",
    db => db.comparisons.put("new", comparison("3 cup = 1 bowl", :confirmed)),
  )
}

test "only its cook or a head cook deletes a comparison, and not while it's confirmed" {
  expect allowed_for(db => db.comparisons.remove("unsure")) == ["ann", "head"]
  expect allowed_for(db => db.comparisons.remove("sure")).is_empty()
}

test "confirmed comparisons agree" {
  expect is_allowed(
    "head",
    db => db.comparisons.put(
      "new",
      comparison("10 ladle = 2 bowl", :confirmed, recorded_by: "head"),
    ),
  )
  expect not is_allowed(
    "head",
    db => db.comparisons.put("unsure", comparison("2 ladle = 1 bowl", :confirmed)),
  )
}

test "only its author or a head cook changes a recipe" {
  expect allowed_for(db => db.recipes.put("tea", recipe("3 cup milk"))) == ["ann", "head"]
  expect allowed_for(db => db.recipes.remove("tea")) == ["ann", "head"]
}

test "a recipe stays in its author's name, and in vessels that exist" {
  expect allowed_for(db => db.recipes.put("new", recipe("salt", author_id: "bo"))) == ["bo"]
  expect allowed_for(db => db.recipes.put("tea", recipe("salt", author_id: "head"))).is_empty()
  expect allowed_for(db => db.recipes.put("tea", recipe("1 vat milk"))).is_empty()
}

test "only its own cook changes a trip" {
  id = each("trek", "new")
  expect allowed_for(db => db.trips.put(("ann", id), trip("ann", 9))) == ["ann"]
  expect allowed_for(db => db.trips.remove(("ann", "trek"))) == ["ann"]
  expect allowed_for(db => db.trips.put(("ann", "trek"), trip("bo", 4))).is_empty()
}

test "planning a trip alters no recipe" {
  expect not is_allowed("ann", db => {
    db.trips.put(("ann", "trek"), trip("ann", 9))
    db.recipes.put("tea", recipe("9 cup milk"))
  })
}
