import test_tabs { css, open_tab }
import server/scenarios { anonymous }
import ./helpers { add_vessel, compare, joined, sign_in_by_form, small_camp, vessel_id }
import ./main { play }
import ./shelf

test "two vessels can't have the same name, however it's typed" with scenarios {
  play(() => {
    (ann, bo) = (joined("ann"), joined("bo"))
    _ = add_vessel(ann, "Хөх аяга", :bowl)
    expect add_vessel(bo, " хөх АЯГА", :cup) fails e
      and e.message == "Another vessel already has that name."
    cup = bo.send(Server.shelf.profile(add_vessel(bo, "Cup", :cup))).vessel
    renaming = Edit.of(cup.details, VesselDetails { ..cup.details, name: "хөх аяга" })
    expect bo.send(Server.vessels.update(cup.id, renaming)) fails e
      and e.message == "Another vessel already has that name."
    expect anonymous().send(Server.vessels.list()) fails e and e.kind is :signed_out
  })
}

test "a second space doesn't make a name a new one" with scenarios {
  play(() => {
    ann = joined("ann")
    _ = add_vessel(ann, "Blue bowl", :bowl)
    expect add_vessel(ann, "Blue  bowl", :bowl) fails e
      and e.message == "Another vessel already has that name."
  })
}

// What a slip of the thumb or a paste leaves between two words, or before one.
const gaps: [Str] = [" ", "  ", "\t", "\u{a0}", " \u{a0}", "\u{202f}", "\u{3000}", " \u{200b} "]
const unseen: [Str] = ["", "\u{ad}", "\u{200b}", "\u{200e}", "\u{2060}", "\u{feff}"]

// It picks one of the gaps and one of the unseen marks.
type Spelling = Int where 0 <= it < 48

fn typed(words: (Str, Str), spelling: Spelling, is_upper: Bool) -> Text {
  (gap, mark) = (gaps[spelling % gaps.size], unseen[spelling / gaps.size])
  name: Text = "{mark}{words.0}{gap}{mark}{words.1}{gap}"
  if is_upper { unicode.upper(name) } else { name }
}

test "a name is taken just when it reads as another does" (
  first: Spelling,
  second: Spelling,
  is_upper: Bool,
) {
  var db = State {}
  details = VesselDetails { name: typed(("хөх", "аяга"), first, false), kind: :bowl, color: :blue }
  db.vessels.insert("old", SavedVessel { details, added_by: "ann" })
  expect check_name_is_free(db, "new", typed(("хөх", "аяга"), second, is_upper)) fails _
  expect check_name_is_free(db, "old", typed(("хөх", "аяга"), second, is_upper)) succeeds
  for words in [("хох", "аяга"), ("хө", "хаяга"), ("хөх", "аяга 2")] {
    expect check_name_is_free(db, "new", typed(words, second, is_upper)) succeeds
  }
}

test "the list of vessels has an end" with scenarios {
  play(() => {
    ann = joined("ann")
    for number in 1..=300 { _ = add_vessel(ann, "Cup {number}", :cup) }
    expect add_vessel(ann, "One more", :cup) fails e and e.message.contains("has 300 vessels")
  })
}

test "a vessel's page offers just what the server allows, before and after it's in use"
    with scenarios {
  play(() => {
    (ann, head) = small_camp()
    (who, is_used) = (each("ann", "bo", "head"), each(false, true))
    cook = match who {
      "ann" => copy ann
      "bo" => joined("bo")
      else => head
    }

    if is_used { _ = compare(ann, "5 ladle = 1 bowl") }
    profile = cook.send(Server.shelf.profile(vessel_id(ann, "bowl")))
    expect profile.may_edit == (who == "head" or (who == "ann" and not is_used))
    expect profile.may_delete == (who != "bo" and not is_used)

    (id, details) = (profile.vessel.id, profile.vessel.details)
    expect profile.may_edit
      != (cook.send(Server.vessels.update(id, Edit.of(details, details))) fails e
        and e.kind is :forbidden)
    expect profile.may_delete
      != (cook.send(Server.vessels.delete(Seen.of(profile.vessel))) fails e
        and e.kind is :forbidden)
  })
}

// ## Through the page

test "a cook adds vessels, and a sign-out clears every tab" with scenarios, test_tabs {
  play(() => {
    (_, tab) = (joined("ann"), open_tab("/vessels"))
    sign_in_by_form(tab, "ann", "a-password")
    expect tab.is_visible("The shelf is bare")
    for name in ["Wooden ladle", "blue bowl"] {
      tab.click("Add a vessel")
      tab.type("Name", name)
      tab.click("Ladle")
      tab.click("Copper")
      tab.click("Add it")
    }

    expect tab.texts(css(".shelf strong")) == ["blue bowl", "Wooden ladle"]
    added = joined("bo").send(Server.vessels.list())[1].details
    expect added.kind is :ladle and added.color is :copper
    open_tab("/vessels").click("Sign out")
    expect tab.is_visible("Sign in") and not tab.is_visible("blue bowl")
  })
}

test "a cook edits and deletes her own vessel" with scenarios, test_tabs {
  play(() => {
    ann = joined("ann")
    tab = ann.open_tab("/vessels/{add_vessel(ann, "Blue bwol", :bowl)}")
    tab.click("Edit")
    tab.type("Name", "Blue bowl")
    tab.click("Save")
    expect tab.texts(css("h1")) == ["Blue bowl"]
    tab.click("Delete")
    tab.click("Delete it")
    expect tab.is_visible("The shelf is bare")
  })
}
