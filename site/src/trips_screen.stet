// A cook's trips, and the form that plans another.
import router
import ../../src/trips { Trip }
import ./drawing { Drawing }
import ./layout { Field, Shell }

view TripsScreen() at "/trips" in Shell {
  live mine = await Server.trips.mine()

  <title>"My trips"</title>
  <main class="flow">
    <header>
      <hgroup>
        <h1>"My trips"</h1>
        <p>
          "Tick what you're packing, and the recipes are rewritten to suit. Only you can see your trips."
        </p>
      </hgroup>
    </header>
    <ul class="tiles">
      for trip in @mine { <TripTile trip={trip}/> }
      <li class="card"><NewTripForm/></li>
    </ul>
  </main>
}

view TripTile(trip: Trip) {
  <li class="card tile">
    <p class="eyebrow">{trip.riders.with_noun("rider", "riders")}</p>
    <h2><a href="/trips/{trip.id}">{trip.name}</a></h2>
    <p class="muted">
      "{trip.packed.size.with_noun("vessel", "vessels")} packed, {trip.menu.size.with_noun("recipe", "recipes")} on the menu"
    </p>
    <div class="kit">
      for vessel in trip.packed {
        <Drawing kind={vessel.details.kind} color={vessel.details.color}/>
      }
    </div>
  </li>
}

view NewTripForm() {
  <form
    on.submit={
      id = await Server.trips.add(form)
      form.reset()
      router.push("/trips/{id}")
    }
  >
    <h2>"Plan a trip"</h2>
    <div class="pair">
      <Field label="Where to" name="name" placeholder="Orkhon Valley" required/>
      <Field label="Riders" name="riders" inputmode="numeric" required/>
    </div>
    <button class="primary">"Start packing"</button>
  </form>
}
