import test_tabs { css }
import server/scenarios
import ../share/vessel { VesselDetails }
import ./helpers { add_vessel, compare, confirm_as, small_camp }
import ./main { play }
import ./vessels

test "the shelf is in order of size, going by confirmed comparisons alone"
    with scenarios, test_tabs {
  play(() => {
    (ann, head) = small_camp()
    _ = add_vessel(ann, "cup", :cup)
    confirm_as(head, compare(ann, "1 pot = 8 bowl"))
    confirm_as(head, compare(ann, "9 ladle = 2 bowl"))
    _ = compare(ann, "2 cup = 1 bowl")

    tab = ann.open_tab("/vessels")
    expect tab.texts(css("h2")) == ["From smallest to largest", "Not compared yet"]
    expect tab.texts(css(".shelf strong")) == ["ladle", "bowl", "pot", "cup"]
    expect tab.texts(css(".shelf small")) == ["4½ × ladle", "8 × bowl"]

    tab.click("pot")
    expect tab.texts(css(".list p")) == ["36 × ladle", "8 × bowl"]
    expect tab.is_visible("Since 1 × pot = 8 × bowl, and 9 × ladle = 2 × bowl")
    expect not tab.is_visible("Edit") and not tab.is_visible("Delete")
  })
}

test "a vessel is drawn in its own shape and color wherever it's named" with scenarios, test_tabs {
  play(() => {
    (ann, head) = small_camp()
    _ = ann.send(Server.vessels.add(VesselDetails { name: "jug", kind: :jug, color: :red }))
    confirm_as(head, compare(ann, "3 jug = 1 pot"))
    tab = ann.open_tab("/vessels")
    on_shelf = tab.attribute(css("a[aria-label=jug] path:first-child"), "d")
    expect on_shelf != tab.attribute(css("a[aria-label=pot] path:first-child"), "d")

    tab.click("pot")
    expect tab.attribute(css(".list path:first-child"), "d") == on_shelf
    style = tab.attribute(css(".list svg"), "style") else ""
    expect style.contains("#c4432f") or style.contains("196, 67, 47")
  })
}
