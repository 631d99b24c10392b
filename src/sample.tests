import test_tabs { css }
import server/scenarios
import ./account { joined, signed_in }
import ./main { play }

test "only the head cook can load the sample, and only into an empty book"
    with scenarios, test_tabs {
  play(() => {
    (ann, head) = (joined("ann"), signed_in("admin"))
    expect not ann.open_tab("/").is_visible("Load a sample camp")
    expect ann.send(Server.sample.load()) fails e
      and e.message == "Only the head cook can load the sample."

    tab = head.open_tab("/")
    tab.click("Load a sample camp")
    expect tab.count(css(".tile")) == 5 and tab.texts(css("nav .badge")) == ["2"]
    expect head.send(Server.sample.load()) fails e and e.message.contains("an empty book")
  })
}
