import tasks
import test_tabs { css }
import server/scenarios { anonymous, checkpoint, kill, start }
import ./helpers { accepts, account_id, invite_as, invited, mailed_code, signed_in }
import ./main { play }
import ./reset

test "a head cook invites another, demotes them, and disables them" with scenarios, test_tabs {
  play(() => {
    (office, since) = (signed_in("admin").open_tab("/account"), checkpoint())
    office.click("Cooks")
    office.type("Their name", "ann")
    office.type("Their email", "ann@example.com")
    office.type("Their role", "head_cook")
    office.click("Invite")
    anonymous().send(Server.reset.set_password(mailed_code("ann", since), "a-password"))

    ann = signed_in("ann")
    expect ann.send(Server.people.list()).size == 2
    office.click("Make ann@example.com a cook")
    expect ann.send(Server.people.list()) fails e and e.kind is :forbidden
    office.click("Disable ann@example.com")
    expect ann.send(Server.people.list()) fails e and e.kind is :signed_out
  })
}

test "a cook can't invite anyone, give a role or disable an account" with scenarios {
  play(() => {
    ((ann, ann_id), (_, bo_id)) = (invited("ann"), invited("bo"))
    inviting = Server.people.invite("cy", "cy@example.com", :cook)
    expect ann.send(inviting) fails e and e.kind is :forbidden
    expect ann.send(Server.people.set_role(ann_id, :head_cook)) fails e and e.kind is :forbidden
    expect ann.send(Server.people.set_disabled(bo_id, true)) fails e and e.kind is :forbidden
  })
}

test "a head cook can disable another, even the first, but not themselves" with scenarios {
  play(() => {
    ((ann, ann_id), first) = (invited("ann", :head_cook), signed_in("admin"))
    ann.send(Server.people.set_disabled(account_id(ann, "admin"), true))
    expect first.send(Server.people.list()) fails e and e.kind is :signed_out
    expect ann.send(Server.people.set_disabled(ann_id, true)) fails e and e.kind is :forbidden
  })
}

// ## Whose invitations work

test "a head cook's unaccepted invitations end when she's disabled or made a cook"
    with scenarios, test_tabs {
  play(() => {
    (admin, (bea, _)) = (signed_in("admin"), invited("bea", :head_cook))
    caras = invite_as(bea, "cara", :head_cook)
    expect accepts(invite_as(bea, "dulma", :cook))
    _ = invite_as(bea, "enkh", :cook)
    enkhs = invite_as(admin, "enkh", :cook)
    if each(false, true) {
      kill()
      start([])
    }

    (remove, restore) = each(
      ("Disable bea@example.com", "Enable bea@example.com"),
      ("Make bea@example.com a cook", "Make bea@example.com a head cook"),
    )
    office = admin.open_tab("/people")
    office.click(remove)
    expect not accepts(caras)
    expect office.texts(css(".list li > div > small"))
      == ["admin", "bea", "dulma", "enkh"].map(name => Text("{name}@example.com"))
    expect signed_in("dulma").send(Server.account.my_name()) == "dulma" and accepts(enkhs)

    office.click(restore)
    expect not accepts(caras) and accepts(invite_as(admin, "cara", :cook))
  })
}

const cooks: [Str] = ["admin", "bea", "cara", "dulma"]

// It's a place in `cooks`. Whoever acts is picked by counting round the enabled head cooks.
type Who = Int where 0 <= it < 4

type Act = invite(Role) | accept | withdraw | set_role(Role) | set_disabled(Bool) | restart
data Step { by: Who, whom: Who, act: Act }

// `sender` is there until she accepts, and `code` for as long as her link should work.
data Noted { role: Role, is_disabled: Bool = false, sender: Int? = none, code: Text? = none }

fn is_in_charge(noted: Noted?) -> Bool {
  noted is some(it) and it.role is :head_cook and not it.is_disabled and it.sender is none
}

// Does the step, if it's one that's allowed, and returns what should be left of that account.
fn carry_out(act: Act, by: Int, name: Str, noted: Noted?) -> Noted? {
  head = signed_in(cooks[by])
  is_waiting = noted?.sender is not none
  if act is :invite(role) and (noted is none or (is_waiting and noted?.is_disabled == false)) {
    return Noted { role, sender: by, code: invite_as(head, name, role) }
  }

  var account = try noted
  match act {
    :accept if account.code is some(code) => {
      expect accepts(code)
      return Noted { role: account.role }
    }
    :withdraw if is_waiting => {
      head.send(Server.people.withdraw(account_id(head, name)))
      return none
    }
    :set_role(role) => {
      head.send(Server.people.set_role(account_id(head, name), role))
      account.role = role
    }
    :set_disabled(is_disabled) => {
      head.send(Server.people.set_disabled(account_id(head, name), is_disabled))
      account.is_disabled = is_disabled
      if is_disabled { account.code = none }
    }
    :restart => {
      kill()
      start([])
    }
    else => {}
  }

  account
}

// Two head cooks begin with an invitation each.
const opening: [Step] = [
  Step { by: 0, whom: 1, act: :invite(:head_cook) },
  Step { by: 0, whom: 1, act: :accept },
  Step { by: 1, whom: 2, act: :invite(:head_cook) },
  Step { by: 0, whom: 3, act: :invite(:cook) },
]

test "an invitation lasts just while its last sender is an enabled head cook" (steps: [Step; 12])
    with scenarios {
  set_time_limit(2m)
  play(() => {
    var book: List<Noted?> = [Noted { role: :head_cook }, none, none, none], codes = Set<Text>()
    for step in opening + steps {
      heads = [0, 1, 2, 3].filter(at => is_in_charge(book[at]))
      by = heads[step.by % heads.size]
      if by == step.whom { continue }
      book[step.whom] = carry_out(step.act, by, cooks[step.whom], book[step.whom])
      book = book.map(it => if it?.sender is some(at) and not is_in_charge(book[at]) {
        none
      } else {
        it
      })

      if book[step.whom]?.code is some(code) { codes.add(code) }

      listed = signed_in(cooks[by]).send(Server.people.list())
      for at, name in cooks {
        expect listed
            .first_where(it => it.email == "{name}@example.com")
            .map(it => (it.role, it.is_disabled, it.is_invited))
          == book[at].map(it => (it.role, it.is_disabled, it.sender is not none))
      }
    }

    for code in codes { expect accepts(code) == book.any(it => it?.code == code) }
  })
}

test "an invitation doesn't outlast its sender, whichever request arrives first" with scenarios {
  play(() => {
    (admin, (bea, bea_id)) = (signed_in("admin"), invited("bea", :head_cook))
    is_disabled = each(true, false)
    place = each(0..4)
    _ = tasks.map_index(4, i => {
      if i != place {
        _ = bea.post_call(Server.people.invite("Bea", "bea{i}@example.com", :head_cook))
      } else if is_disabled {
        admin.send(Server.people.set_disabled(bea_id, true))
      } else {
        admin.send(Server.people.set_role(bea_id, :cook))
      }
    })

    expect admin.send(Server.people.list()).map(it => it.name) == ["Head cook", "bea"]
  })
}
