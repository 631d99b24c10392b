import tasks
import test_tabs { css }
import server/scenarios { becomes_true, wait }
import ./helpers {
  add_vessel, compare, confirm_as, entry, invited, joined, replace_as, seen, small_camp, vessel_id,
}
import ./main { play }
import ./measure/shorthand { figures }

test "a cook can't confirm a comparison or set one aside, even her own" with scenarios {
  play(() => {
    (ann, head) = small_camp()
    id = compare(ann, "5 ladle = 1 bowl")
    refusal = "Only the head cook can decide on a comparison."
    expect confirm_as(ann, id) fails e and e.message == refusal
    confirm_as(head, id)
    expect ann.send(Server.comparisons.set_aside(seen(ann, id))) fails e and e.message == refusal
    expect entry(ann, id).status is :confirmed and entry(ann, id).decided_by == "Head cook"
  })
}

test "the list offers Delete just when the server allows it" with scenarios {
  play(() => {
    (ann, head) = small_camp()
    for (cook, may_delete) in [(copy ann, true), (joined("bo"), false), (copy head, true)] {
      (waiting, confirmed) = (compare(ann, "5 ladle = 1 bowl"), compare(ann, "5 ladle = 1 bowl"))
      confirm_as(head, confirmed)
      for (id, is_allowed) in [(waiting, may_delete), (confirmed, false)] {
        expect entry(cook, id).may_delete == is_allowed
        expect is_allowed != (cook.send(Server.comparisons.delete(seen(cook, id))) fails _)
      }
    }
  })
}

test "a late decision doesn't undo a newer one, even if the status is back as it was"
    with scenarios {
  play(() => {
    (ann, head) = small_camp()
    id = compare(ann, "5 ladle = 1 bowl")
    confirm_as(head, id)
    stale = seen(head, id)
    head.send(Server.comparisons.set_aside(stale))
    confirm_as(head, id)
    expect head.send(Server.comparisons.set_aside(stale)) fails e
      and e.message.contains("changed since")
  })
}

test "a late replacement stands just when nothing that it rests on has been decided since"
    with scenarios {
  play(() => {
    (ann, head) = small_camp()
    _ = add_vessel(ann, "cup", :cup)
    ids = ["3 cup = 1 ladle", "5 ladle = 1 bowl", "8 bowl = 1 pot", "42 ladle = 1 pot"].map(
      text => compare(ann, text)
    )
    (unrelated, in_chain, rival, newer) = (0, 1, 2, 3)
    for id in ids[..newer] { confirm_as(head, id) }
    shown = ids.map(id => entry(head, id))

    // Meanwhile one is set aside, and perhaps confirmed again.
    (touched, is_put_back) = (each(0..4), each(false, true))
    head.send(Server.comparisons.set_aside(seen(head, ids[touched])))
    if is_put_back and touched != newer { confirm_as(head, ids[touched]) }

    var expected = ids.map(id => entry(ann, id).status)
    stands = touched == unrelated or (touched == in_chain and is_put_back)
    if stands {
      (expected[rival], expected[newer]) = (:set_aside, :confirmed)
    }

    expect (replace_as(head, shown[newer], shown[rival]) succeeds) == stands
    expect ids.map(id => entry(ann, id).status) == expected
  })
}

test "a replacement changes nothing if another comparison still disagrees" with scenarios {
  play(() => {
    (ann, head) = small_camp()
    (first, second) = (compare(ann, "5 ladle = 1 bowl"), compare(ann, "2 bowl = 10 ladle"))
    for id in [copy first, second] { confirm_as(head, id) }
    newer = compare(ann, "6 ladle = 1 bowl")
    expect replace_as(head, entry(head, newer), entry(head, first)) fails e
      and e.message.contains("would disagree")
    expect entry(ann, first).status is :confirmed and entry(ann, newer).status is :waiting
  })
}

test "a comparison can replace only another that's confirmed" with scenarios {
  play(() => {
    (ann, head) = small_camp()
    (id, waiting) = (compare(ann, "5 ladle = 1 bowl"), compare(ann, "6 ladle = 1 bowl"))
    for rival in [copy id, waiting] {
      expect replace_as(head, entry(head, id), entry(head, rival)) fails e
        and e.message == "The comparison that this would replace isn't confirmed."
    }
  })
}

test "of two that disagree and are confirmed at once, just one stands" with scenarios {
  play(() => {
    (ann, head) = small_camp()
    rivals = [compare(ann, "5 ladle = 1 bowl"), compare(ann, "6 ladle = 1 bowl")]
    refused = tasks.map_index(2, i => confirm_as(head, rivals[i]) fails _)
    expect refused.count(it => it) == 1
    expect rivals.count(id => entry(ann, id).status is :confirmed) == 1
  })
}

test "a comparison needs two vessels that exist" with scenarios {
  play(() => {
    (ann, _) = small_camp()
    expect compare(ann, "2 bowl = 1 bowl") fails e and e.message == "Choose two different vessels."
    expect ann.send(Server.comparisons.record(figures("2 no = 1 such"))) fails e
      and e.message.contains("has just been deleted")
  })
}

test "the book takes 500 comparisons, and no more" with scenarios {
  play(() => {
    (ann, _) = small_camp()
    (poured, filled) = (vessel_id(ann, "ladle"), vessel_id(ann, "bowl"))
    recording = Server.comparisons.record(Figures { ..figures("5 ladle = 1 bowl"), poured, filled })
    for _ in 0..500 { _ = ann.send(recording) }
    expect ann.send(recording) fails e and e.message.contains("has 500 comparisons")
  })
}

// ## Through the page

test "a cook records a comparison, and sees the head cook confirm it" with scenarios, test_tabs {
  play(() => {
    (ann, head) = small_camp()
    (tab, office) = (ann.open_tab("/comparisons"), head.open_tab("/comparisons"))
    tab.type("How many", "lots")
    tab.type("Of this vessel", "ladle")
    tab.type("Of this one", "bowl")
    tab.click("Record it")
    expect tab.has_text(css(".field-error"), "a number up to 999")
    tab.type("How many", "4 1/2")
    tab.set_network(:lost_reply(1))
    tab.click("Record it")
    wait(20s)
    expect tab.texts(css(".waiting h3")) == ["4½ × ladle = 1 × bowl"]
    expect not tab.is_visible("Confirm 4½ × ladle = 1 × bowl")
    expect office.texts(css("nav .badge")) == ["1"]

    office.click("Confirm 4½ × ladle = 1 × bowl")
    expect becomes_true(5s, () => tab.is_visible("Nothing is waiting."))
    expect tab.texts(css("td .badge")) == ["Confirmed"]
    expect office.count(css("nav .badge")) == 0
  })
}

test "a cook who types 4.33 is told which fractions will do" with scenarios, test_tabs {
  play(() => {
    tab = small_camp().0.open_tab("/comparisons")
    tab.type("How many", "4.33")
    tab.type("Of this vessel", "ladle")
    tab.type("Of this one", "bowl")
    tab.click("Record it")
    expect tab.has_text(css(".field-error"), "halves, thirds, quarters")
  })
}

test "the head cook is shown a disagreement, and chooses what it replaces"
    with scenarios, test_tabs {
  play(() => {
    (ann, head) = small_camp()
    _ = add_vessel(ann, "cup", :cup)
    (cups, ladles, bowls) = (
      compare(ann, "3 cup = 1 ladle"),
      compare(ann, "5 ladle = 1 bowl"),
      compare(ann, "8 bowl = 1 pot"),
    )
    for id in [copy cups, copy ladles, copy bowls] { confirm_as(head, id) }
    _ = (compare(ann, "1 pot = 40 ladle"), compare(ann, "21 ladle = ½ pot"))
    tab = head.open_tab("/comparisons")
    expect tab.texts(css(".waiting .status")) == [
      "Disagrees with what's confirmed, which makes it 20, not 21.",
      "Agrees with what's confirmed.",
    ]

    tab.click("Resolve 21 × ladle = ½ × pot")
    expect tab.texts(css("dialog li .equation")) == ["5 × ladle = 1 × bowl", "8 × bowl = 1 × pot"]
    tab.click("Replace 8 × bowl = 1 × pot")
    expect entry(ann, bowls).status is :set_aside and entry(ann, ladles).status is :confirmed
    expect tab.texts(css(".waiting .status"))
      == ["Disagrees with what's confirmed, which makes it about 0.95, not 1."]
  })
}

test "a late Replace sets nothing aside once another head cook has settled the disagreement"
    with scenarios, test_tabs {
  play(() => {
    (ann, head) = small_camp()
    (ladles, bowls) = (compare(ann, "5 ladle = 1 bowl"), compare(ann, "8 bowl = 1 pot"))
    for id in [copy ladles, copy bowls] { confirm_as(head, id) }
    _ = compare(ann, "42 ladle = 1 pot")
    tab = invited("bo", :head_cook).0.open_tab("/comparisons")
    tab.click("Resolve 42 × ladle = 1 × pot")
    tab.set_network(:late_request(1s))
    tab.click("Replace 8 × bowl = 1 × pot")
    head.send(Server.comparisons.set_aside(seen(head, ladles)))
    wait(10s)
    expect entry(ann, bowls).status is :confirmed
    expect tab.screen().contains("no longer disagree")
    tab.click("Confirm 42 × ladle = 1 × pot")
    expect tab.is_visible("Nothing is waiting.")
  })
}
