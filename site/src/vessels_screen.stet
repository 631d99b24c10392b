// The shelf, which has all of the camp's vessels.
import editing { Draft }
import icons { Icon }
import widgets/dialog
import ../../share/vessel { Color, Kind, VesselDetails }
import ../../src/vessels
import ./layout { Field, Shell }

view Home() at "/" in Shell {
  <main class="flow"><a href="/vessels">"See the shelf"</a></main>
}

view VesselsScreen() at "/vessels" in Shell {
  live shelf = await Server.vessels.list()
  var is_adding = false

  <title>"Vessels"</title>
  <main class="flow">
    <header>
      <hgroup><h1>"Vessels"</h1><p>"Everything that the camp measures with."</p></hgroup>
      <button class="primary" on.click={@is_adding = true}>
        <Icon name={icons.plus}/>
        "Add a vessel"
      </button>
    </header>
    if @shelf.is_empty() {
      <div class="empty">
        <h2>"The shelf is bare"</h2>
        <p>"Add the bowls, ladles and pots that you cook with."</p>
      </div>
    }
    <ul class="shelf">
      for vessel in @shelf { <li><strong>{vessel.details.name}</strong></li> }
    </ul>
    if @is_adding { <NewVesselDialog on.close={@is_adding = false}/> }
  </main>
}

view NewVesselDialog(on.close) {
  var draft = Draft<VesselDetails>.blank().preset((edit new) => {
    new.kind.set(:bowl)
    new.color.set(:blue)
  })

  <dialog.Dialog aria-label="New vessel" on.close={on.close()}>
    <form
      edits={edit @draft}
      key={1}
      on.submit={
        _ = await Server.vessels.add(form)
        await on.close()
      }
    >
      <h2>"New vessel"</h2>
      <Field label="Name" value={edit @draft.name} required autofocus/>
      <label>
        "Kind"
        <select value={edit @draft.kind}>
          for kind in Kind.all { <option value={kind.name}>{kind.label}</option> }
        </select>
      </label>
      <label>
        "Color"
        <select value={edit @draft.color}>
          for color in Color.all { <option value={color.name}>{color.label}</option> }
        </select>
      </label>
      <footer>
        <button type="button" on.click={on.close()}>"Cancel"</button>
        <button class="primary">"Add it"</button>
      </footer>
    </form>
  </dialog.Dialog>
}
