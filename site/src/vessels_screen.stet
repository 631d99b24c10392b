// The shelf, which has all of the camp's vessels.
import icons { Icon }
import ../../src/vessels
import ./drawing { Drawing }
import ./layout { Shell }
import ./vessel_form { NewVesselDialog }

view Home() at "/" in Shell {
  <main class="flow"><a href="/vessels">"See the shelf"</a></main>
}

view VesselsScreen() at "/vessels" in Shell {
  live shelf = await Server.vessels.list()
  var is_adding = false

  <title>"Vessels"</title>
  <main class="flow">
    <header>
      <hgroup><h1>"Vessels"</h1><p>"Everything that the camp measures with."</p></hgroup>
      <button class="primary" on.click={@is_adding = true}>
        <Icon name={icons.plus}/>
        "Add a vessel"
      </button>
    </header>
    if @shelf.is_empty() {
      <div class="empty">
        <h2>"The shelf is bare"</h2>
        <p>"Add the bowls, ladles and pots that you cook with."</p>
      </div>
    }
    <ul class="shelf">
      for vessel in @shelf {
        <li>
          <span class="plank">
            <Drawing kind={vessel.details.kind} color={vessel.details.color}/>
          </span>
          <strong>{vessel.details.name}</strong>
        </li>
      }
    </ul>
    if @is_adding { <NewVesselDialog on.close={@is_adding = false}/> }
  </main>
}
