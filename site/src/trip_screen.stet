// One trip: its kit, and beside that the recipes as they're rewritten for it.
import calls
import editing { Draft }
import router
import widgets/dialog
import ../../src/trips { Trip }
import ../../src/vessels
import ./kit_panel { KitPanel }
import ./layout { Field, Shell }

view TripScreen(id: Text) at "/trips/{id}" in Shell {
  live trip = await Server.trips.one(id)
  live shelf = await Server.vessels.list()

  <title>{@trip.name}</title>
  <main class="flow">
    <TripHeader trip={@trip}/>
    <div class="trip">
      <KitPanel trip={@trip} vessels={@shelf}/>
    </div>
  </main>
}

view TripHeader(trip: Trip) {
  live decision = calls.deciding_on(trip)
  var is_renaming = false

  fn delete() {
    detail = "Its recipes will stay in the book."
    if await dialog.confirm(
      "Delete {trip.name}?",
      detail: detail,
      accept: "Delete it",
      is_destructive: true,
    ) {
      await Server.trips.delete(@decision.seen)
      router.replace("/trips")
    }
  }

  <header>
    <h1>{trip.name}</h1>
    <button class="ghost" on.click={@is_renaming = true}>"Rename"</button>
    <button class="ghost" on.click={await delete()}>"Delete"</button>
  </header>
  if @is_renaming {
    <RenameDialog trip={trip} on.close={@is_renaming = false}/>
  }
}

view RenameDialog(trip: Trip, on.close) {
  var draft = Draft.of(trip.name)

  <dialog.Dialog aria-label="Rename this trip" on.close={on.close()}>
    <form
      edits={edit @draft}
      key={trip.id}
      on.submit={
        await Server.trips.rename(trip.id, form)
        await on.close()
      }
    >
      <h2>"Rename this trip"</h2>
      <Field label="Where to" value={edit @draft} required autofocus/>
      <footer>
        <button type="button" on.click={on.close()}>"Cancel"</button>
        <button class="primary">"Save"</button>
      </footer>
    </form>
  </dialog.Dialog>
}
