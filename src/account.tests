import test_tabs { css, open_tab }
import server/scenarios { anonymous, checkpoint, wait }
import ./helpers { joined, mailed_code, sign_in_by_form, signed_in }
import ./main { play }
import ./people
import ./reset
import ./sample

test "signing in takes the right password, which its owner can change" with scenarios, test_tabs {
  play(() => {
    (_, tab) = (joined("ann"), open_tab("/"))
    sign_in_by_form(tab, "ann", "a-wrong-one")
    expect tab.is_visible("Those details don't match an account.")
    sign_in_by_form(tab, "ann", "a-password")
    tab.visit("/account")
    tab.type("Current password", "a-password")
    tab.type("New password", "another-password")
    tab.click("Change password")
    expect tab.is_visible("Your password has been changed.")
  })
}

test "a newcomer is told to ask for an invitation, and gets in by its link"
    with scenarios, test_tabs {
  play(() => {
    (head, tab, since) = (signed_in("admin"), open_tab("/"), checkpoint())
    expect tab.texts(css("button, a")) == ["Sign in", "Forgot your password?"]
    expect tab.is_visible("New here? Ask the head cook for an invitation.")

    head.send(Server.sample.load())
    head.send(Server.people.invite("Ann", "ann@example.com", :cook))
    tab.visit("/reset#{mailed_code("ann", since)}")
    tab.type("Password", "a-password")
    tab.click("Set password")
    tab.click("Sign in with it")
    sign_in_by_form(tab, "ann", "a-password")
    expect tab.is_visible("Guriltai shöl")
  })
}

test "a stranger gets no account and no mail, whatever she sends" with scenarios {
  play(() => {
    (head, since) = (signed_in("admin"), checkpoint())
    head.send(Server.people.invite("Ann", "ann@example.com", :cook))
    code = each(none, some("k7qm-2x9d-ht4b"), some(mailed_code("ann", since)))
    joining = Server.account.join("Head cook", "bo@example.com", "a-password", code)
    expect anonymous().send(joining) fails e and e.message == "You need an invitation to join."
    anonymous().send(Server.reset.send_link("bo@example.com"))

    wait(1h)
    expect since.outgoing_calls("MAIL").size == 1  // That's Ann's invitation.
    expect anonymous().send(Server.account.sign_in("bo@example.com", "a-password")) fails _
    expect head.send(Server.people.list()).map(it => it.name).sorted() == ["Ann", "Head cook"]
  })
}

test "the first head cook gives herself a name" with scenarios, test_tabs {
  play(() => {
    head = signed_in("admin")
    tab = head.open_tab("/account")
    tab.type("Your name", "Oyuunaa")
    tab.click("Change name")
    expect head.send(Server.account.my_name()) == "Oyuunaa"
  })
}
