// Scenes run the real main on a simulated network, disk and clock.
import server/scenarios { anonymous, checkpoint, kill, start }
import server/verbs { Verbs }
import ./helpers { accepts, invited, joined, mailed_code, plan, signed_in }
import ./trips

// Starts the server and runs a scene.
pub fn play(scene: fn()) {
  scenarios.run(main, settings: usual_settings().map(it => it[..]), scene)
}

// Put any settings that the server needs here, as in "LIMIT=5".
fn usual_settings() -> List<Text> {
  [
    "ADMIN_EMAIL=admin@example.com",
    "ADMIN_PASSWORD=a-password",
    "SMTP={scenarios.mail_relay_address("smtp")}",
    "MAIL_FROM=app@example.com",
    "SITE_URL=https://app.example",
  ]
}

// Until joining was closed, a cook could sign herself up. This saves such an account, with its
// address confirmed and no invitation, and a trip can be planned in it. It also saves an invitation
// as they were then, with no sender.
fn serve_with_open_joining() {
  with saved_state.Store = database.open(state.store_options) {
    people.add_first_head_cook()
    http.serve(
      "127.0.0.1",
      scenarios.port,
      routes.config(),
      routes.identify,
      backend.error_response,
      store: database.upkeep(),
      router => {
        routes.add(edit router)
        router.with(members.slow, group => { group.write("POST /join", join_uninvited) })
        router.write("POST /invite", invite_with_no_sender)
      },
    )
  }
}

fn join_uninvited(_: http.Anyone<http.NoLimit>, request: http.Request) -> http.Response {
  members.sign_up(request, members.login_in(request, "email"), database, (draft, user) => {
    members.confirm_address(edit draft.tx, user.id, user.name, members.allowed_by_app(), database)
    draft.state.names.insert(user.id, "Ann")
    user.to_member().to_response()
  })
}

fn invite_with_no_sender(staff: http.Staff<Text>, request: http.Request) -> http.Response {
  database.write(request, staff, (db, tx) => {
    cara = password_reset.invite(edit tx, "cara@example.com", members.as_staff(staff), database)
    db.names.put(cara.id, "Cara")
    cara.to_response()
  })
}

fn either_server() -> u8 {
  if Env.get("JOINING") != "open" { return main() }
  serve_with_open_joining() catch e { panic("the server failed: {e}") }
  0
}

test "a cook who joined by herself still signs in, and finds her trips" with scenarios {
  scenarios.run(either_server, settings: ["JOINING=open"], () => {
    login = `{"email": "ann@example.com", "password": "a-password"}`
    expect anonymous().post("/join", login).status() == 200
    trip = plan(signed_in("ann"), 7, [])

    kill()
    start(["JOINING=closed"])
    expect anonymous().post("/join", login.replace("ann", "bo")).status() == 405
    expect signed_in("ann").send(Server.trips.mine()).map(it => it.id) == [trip]
  })
}

test "an invitation from before senders were recorded outlasts its sender" with scenarios {
  settings = usual_settings() + ["JOINING=open"]
  scenarios.run(either_server, settings: settings.map(it => it[..]), () => {
    ((bea, bea_id), since) = (invited("bea", :head_cook), checkpoint())
    expect bea.post("/invite", "").status() == 200
    code = mailed_code("cara", since)
    signed_in("admin").send(Server.people.set_disabled(bea_id, true))
    expect accepts(code)
  })
}
