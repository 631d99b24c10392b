// One vessel, with how many of each other vessel it holds, and how that's known.
import calls
import router
import widgets/dialog
import ../../src/shelf { Equivalent }
import ../../src/vessels
import ./drawing { Counted, Drawing }
import ./equation { as_text }
import ./layout { Shell }
import ./vessel_form { EditVesselDialog }

view VesselScreen(id: Text) at "/vessels/{id}" in Shell {
  live profile = await Server.shelf.profile(id)
  live details = @profile.vessel.details
  live decision = calls.deciding_on(@profile.vessel)
  var is_editing = false

  fn delete() {
    if await dialog.confirm("Delete {@details.name}?", accept: "Delete it", is_destructive: true) {
      await Server.vessels.delete(@decision.seen)
      router.replace("/vessels")
    }
  }

  <title>{@details.name}</title>
  <main class="flow narrow">
    <header>
      <Drawing kind={@details.kind} color={@details.color} style.font-size="3.25rem"/>
      <hgroup>
        <h1>{@details.name}</h1>
        if not @details.note.is_blank() { <p>{@details.note}</p> }
        <p>"Added by {@profile.added_by}"</p>
      </hgroup>
      if @profile.may_edit { <button on.click={@is_editing = true}>"Edit"</button> }
      if @profile.may_delete {
        <button class="ghost" on.click={await delete()}>"Delete"</button>
      }
    </header>
    <section>
      <header>
        <h2>"What it holds"</h2>
        <a class="button" href="/comparisons?vessel={id}">"Compare it"</a>
      </header>
      if @profile.equivalents.is_empty() {
        <p class="empty">"No confirmed comparison has this vessel in it yet."</p>
      }
      <ul class="list">
        for equivalent in @profile.equivalents { <EquivalentRow equivalent={equivalent}/> }
      </ul>
    </section>
    if @is_editing {
      <EditVesselDialog vessel={@profile.vessel} on.close={@is_editing = false}/>
    }
  </main>
}

view EquivalentRow(equivalent: Equivalent) {
  <li>
    <div>
      <p>
        <a class="unmarked" href="/vessels/{equivalent.id}"><Counted count={equivalent.holds}/></a>
      </p>
      <small>"Since {equivalent.chain.map(as_text).join(", and ")}"</small>
    </div>
  </li>
}
