// One trip: its kit, and beside that the recipes as they're rewritten for it.
import calls
import editing { Draft }
import router
import widgets/dialog
import widgets/tabs
import ../../src/trips { Trip }
import ../../src/vessels
import ./days_tab { Days }
import ./kit_panel { KitPanel }
import ./layout { Field, Shell }
import ./load_tab { ToLoad }
import ./trip_cards { BookCards, MenuCards }

type Part = book | menu | days | load

view TripScreen(id: Text, edit show: Part = :book) at "/trips/{id}" in Shell {
  live trip = await Server.trips.one(id)
  live shelf = await Server.vessels.list()
  var by_potful = false

  <title>{@trip.name}</title>
  <main class="flow">
    <TripHeader trip={@trip}/>
    <div class="trip">
      <KitPanel trip={@trip} vessels={@shelf}/>
      <div>
        <tabs.Tabs
          id="cards"
          class="no-print"
          aria-label="Recipes"
          items={Part.all}
          selected={@show}
          on.select={@show = value}
        >
          view label(part) {
            match part {
              :book => "Whole book"
              :menu => "Menu ({@trip.menu.size})"
              :days => "Days"
              :load => "To load"
            }
          }
        </tabs.Tabs>
        <tabs.Panel id="cards" class="stack panel">
          match @show {
            :book => <BookCards trip={@trip} by_potful={edit @by_potful}/>
            :menu => <MenuCards trip={@trip} by_potful={edit @by_potful}/>
            :days => <Days trip={@trip} by_potful={edit @by_potful}/>
            :load => <ToLoad trip={@trip}/>
          }
        </tabs.Panel>
      </div>
    </div>
  </main>
}

view TripHeader(trip: Trip) {
  live decision = calls.deciding_on(trip)
  var is_renaming = false

  fn delete() {
    detail = "Its recipes will stay in the book."
    if await dialog.confirm(
      "Delete {trip.name}?",
      detail: detail,
      accept: "Delete it",
      is_destructive: true,
    ) {
      await Server.trips.delete(@decision.seen)
      router.replace("/trips")
    }
  }

  <header>
    <h1>{trip.name}</h1>
    <div class="row buttons no-print">
      <button class="ghost" on.click={@is_renaming = true}>"Rename"</button>
      <button class="ghost" on.click={await delete()}>"Delete"</button>
    </div>
  </header>
  if @is_renaming {
    <RenameDialog trip={trip} on.close={@is_renaming = false}/>
  }
}

view RenameDialog(trip: Trip, on.close) {
  var draft = Draft.of(trip.name)

  <dialog.Dialog aria-label="Rename this trip" on.close={on.close()}>
    <form
      edits={edit @draft}
      key={trip.id}
      on.submit={
        await Server.trips.rename(trip.id, form)
        await on.close()
      }
    >
      <h2>"Rename this trip"</h2>
      <Field label="Where to" value={edit @draft} required autofocus/>
      <footer>
        <button type="button" on.click={on.close()}>"Cancel"</button>
        <button class="primary">"Save"</button>
      </footer>
    </form>
  </dialog.Dialog>
}
