// Scenes get their users from `joined` and `signed_in`, and from people.tests.
import test_tabs { BrowserTab, css, open_tab }
import server/scenarios {
  Checkpoint, TestClient, anonymous, as_user, becomes_true, checkpoint, last_as_reply, wait,
}
import ./main { play }
import ./people { invited }
import ./sample
import ./reset

pub fn joined(name: Str) -> TestClient { invited(name).0 }

// Returns the code in the newest mail to them, which starts with a link that ends in it.
pub fn mailed_code(name: Str, since: Checkpoint) -> Text {
  to_them: Text = "MAIL {name.lower_ascii()}@example.com"
  expect becomes_true(20s, () => not since.outgoing_calls(to_them).is_empty())
  line = copy last_as_reply(since.outgoing_calls(to_them)).body.lines()[0]
  Text(line.cut('#').1 else panic("it isn't a link"))
}

// The settings in `play` add a head cook, who is `signed_in("admin")`.
//
// `Server.FILE.NAME(…)` makes the call that the page would. A client's `send` sends it and returns
// the result, or fails as it would on the page. `post_call` returns the whole reply.
pub fn signed_in(name: Str) -> TestClient {
  signing_in = Server.account.sign_in("{name}@example.com", "a-password")
  as_user(name).with_login(anonymous().post_call(signing_in))
}

pub fn sign_in_by_form(tab: BrowserTab, name: Str, password: Str) {
  tab.type("Email", "{name}@example.com")
  tab.type("Password", password)
  tab.click("Sign in")
}

test "signing in takes the right password, which its owner can change" with scenarios, test_tabs {
  play(() => {
    (_, tab) = (joined("ann"), open_tab("/"))
    sign_in_by_form(tab, "ann", "a-wrong-one")
    expect tab.is_visible("Those details don't match an account.")
    sign_in_by_form(tab, "ann", "a-password")
    tab.visit("/account")
    tab.type("Current password", "a-password")
    tab.type("New password", "another-password")
    tab.click("Change password")
    expect tab.is_visible("Your password has been changed.")
  })
}

test "a newcomer is told to ask for an invitation, and gets in by its link"
    with scenarios, test_tabs {
  play(() => {
    (head, tab, since) = (signed_in("admin"), open_tab("/"), checkpoint())
    expect tab.texts(css("button, a")) == ["Sign in", "Forgot your password?"]
    expect tab.is_visible("New here? Ask the head cook for an invitation.")

    head.send(Server.sample.load())
    head.send(Server.people.invite("Ann", "ann@example.com", :cook))
    tab.visit("/reset#{mailed_code("ann", since)}")
    tab.type("Password", "a-password")
    tab.click("Set password")
    tab.click("Sign in with it")
    sign_in_by_form(tab, "ann", "a-password")
    expect tab.is_visible("Guriltai shöl")
  })
}

test "a stranger gets no account and no mail, whatever she sends" with scenarios {
  play(() => {
    (head, since) = (signed_in("admin"), checkpoint())
    head.send(Server.people.invite("Ann", "ann@example.com", :cook))
    code = each(none, some("k7qm-2x9d-ht4b"), some(mailed_code("ann", since)))
    joining = Server.account.join("Head cook", "bo@example.com", "a-password", code)
    expect anonymous().send(joining) fails e and e.message == "You need an invitation to join."
    anonymous().send(Server.reset.send_link("bo@example.com"))

    wait(1h)
    expect since.outgoing_calls("MAIL").size == 1  // That's Ann's invitation.
    expect anonymous().send(Server.account.sign_in("bo@example.com", "a-password")) fails _
    expect head.send(Server.people.list()).map(it => it.name).sorted() == ["Ann", "Head cook"]
  })
}

test "the first head cook gives herself a name" with scenarios, test_tabs {
  play(() => {
    head = signed_in("admin")
    tab = head.open_tab("/account")
    tab.type("Your name", "Oyuunaa")
    tab.click("Change name")
    expect head.send(Server.account.my_name()) == "Oyuunaa"
  })
}
