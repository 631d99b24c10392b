// Scenes run the real main on a simulated network, disk and clock.
import server/scenarios { anonymous, kill, start }
import server/verbs { Verbs }
import ./account { joined, signed_in }  // so that stet eval has them
import ./trips { plan }

// Starts the server and runs a scene. Put any settings that the server needs here, as in "LIMIT=5".
pub fn play(scene: fn()) {
  settings: [Str] = [
    "ADMIN_EMAIL=admin@example.com",
    "ADMIN_PASSWORD=a-password",
    "SMTP={scenarios.mail_relay_address("smtp")}",
    "MAIL_FROM=app@example.com",
    "SITE_URL=https://app.example",
  ]

  scenarios.run(main, settings: settings, scene)
}

// Until joining was closed, a cook could sign herself up. This saves such an account, with its
// address confirmed and no invitation, and a trip can be planned in it.
fn serve_with_open_joining() {
  with saved_state.Store = database.open(state.store_options) {
    http.serve(
      "127.0.0.1",
      scenarios.port,
      routes.config(),
      routes.identify,
      backend.error_response,
      store: database.upkeep(),
      router => {
        routes.add(edit router)
        router.with(members.slow, group => { group.write("POST /join", join_uninvited) })
      },
    )
  }
}

fn join_uninvited(_: http.Anyone<http.NoLimit>, request: http.Request) -> http.Response {
  members.sign_up(request, members.login_in(request, "email"), database, (draft, user) => {
    members.confirm_address(edit draft.tx, user.id, user.name, members.allowed_by_app(), database)
    draft.state.names.insert(user.id, "Ann")
    user.to_member().to_response()
  })
}

fn either_server() -> u8 {
  if Env.get("JOINING") != "open" { return main() }
  serve_with_open_joining() catch e { panic("the server failed: {e}") }
  0
}

test "a cook who joined by herself still signs in, and finds her trips" with scenarios {
  scenarios.run(either_server, settings: ["JOINING=open"], () => {
    login = `{"email": "ann@example.com", "password": "a-password"}`
    expect anonymous().post("/join", login).status() == 200
    trip = plan(signed_in("ann"), 7, [])

    kill()
    start(["JOINING=closed"])
    expect anonymous().post("/join", login.replace("ann", "bo")).status() == 405
    expect signed_in("ann").send(Server.trips.mine()).map(it => it.id) == [trip]
  })
}
