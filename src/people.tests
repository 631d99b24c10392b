import test_tabs { css, open_tab }
import server/scenarios { TestClient, anonymous, checkpoint, kill, start }
import ./account { mailed_code, signed_in }
import ./main { play }
import ./people
import ./reset
import ./roles { Role }

// Returns someone whom the head cook has invited, and their account's id.
pub fn invited(name: Str, role: Role = :cook) -> (TestClient, Text) {
  (admin, since) = (signed_in("admin"), checkpoint())
  admin.send(Server.people.invite(name, "{name}@example.com", role))
  anonymous().send(Server.reset.set_password(mailed_code(name, since), "a-password"))
  (signed_in(name), id_of(admin, name))
}

fn id_of(staff: TestClient, name: Str) -> Text {
  everyone = staff.send(Server.people.list())
  copy (everyone.first_where(it => it.email == "{name}@example.com") else panic("not listed")).id
}

test "a head cook invites another, demotes them, and disables them" with scenarios, test_tabs {
  play(() => {
    (office, since) = (signed_in("admin").open_tab("/account"), checkpoint())
    office.click("Cooks")
    office.type("Their name", "ann")
    office.type("Their email", "ann@example.com")
    office.type("Their role", "head_cook")
    office.click("Invite")
    anonymous().send(Server.reset.set_password(mailed_code("ann", since), "a-password"))

    ann = signed_in("ann")
    expect ann.send(Server.people.list()).size == 2
    office.click("Make ann@example.com a cook")
    expect ann.send(Server.people.list()) fails e and e.kind is :forbidden
    office.click("Disable ann@example.com")
    expect ann.send(Server.people.list()) fails e and e.kind is :signed_out
  })
}

test "a cook can't invite anyone, give a role or disable an account" with scenarios {
  play(() => {
    ((ann, ann_id), (_, bo_id)) = (invited("ann"), invited("bo"))
    inviting = Server.people.invite("cy", "cy@example.com", :cook)
    expect ann.send(inviting) fails e and e.kind is :forbidden
    expect ann.send(Server.people.set_role(ann_id, :head_cook)) fails e and e.kind is :forbidden
    expect ann.send(Server.people.set_disabled(bo_id, true)) fails e and e.kind is :forbidden
  })
}

test "a head cook can disable another, even the first, but not themselves" with scenarios {
  play(() => {
    ((ann, ann_id), first) = (invited("ann", :head_cook), signed_in("admin"))
    ann.send(Server.people.set_disabled(id_of(ann, "admin"), true))
    expect first.send(Server.people.list()) fails e and e.kind is :signed_out
    expect ann.send(Server.people.set_disabled(ann_id, true)) fails e and e.kind is :forbidden
  })
}

// ## Whose invitations work

// Returns the code in the link that they're mailed.
fn invite_as(sender: TestClient, name: Str, role: Role) -> Text {
  since = checkpoint()
  sender.send(Server.people.invite(name, "{name}@example.com", role))
  mailed_code(name, since)
}

fn accepts(code: Str) -> Bool {
  anonymous().send(Server.reset.set_password(code, "a-password")) succeeds
}

test "a head cook's unaccepted invitations end when she's disabled or made a cook"
    with scenarios, test_tabs {
  play(() => {
    (admin, (bea, _)) = (signed_in("admin"), invited("bea", :head_cook))
    caras = invite_as(bea, "cara", :head_cook)
    expect accepts(invite_as(bea, "dulma", :cook))
    _ = invite_as(bea, "enkh", :cook)
    enkhs = invite_as(admin, "enkh", :cook)
    if each(false, true) {
      kill()
      start([])
    }

    (remove, restore) = each(
      ("Disable bea@example.com", "Enable bea@example.com"),
      ("Make bea@example.com a cook", "Make bea@example.com a head cook"),
    )
    office = admin.open_tab("/people")
    office.click(remove)
    expect not accepts(caras)
    expect office.texts(css(".list li > div > small"))
      == ["admin", "bea", "dulma", "enkh"].map(name => Text("{name}@example.com"))
    expect signed_in("dulma").send(Server.account.my_name()) == "dulma" and accepts(enkhs)

    office.click(restore)
    expect not accepts(caras) and accepts(invite_as(admin, "cara", :cook))
  })
}
