// The shelf, which has all of the camp's vessels.
import icons { Icon }
import ../../src/shelf { Shelved }
import ./drawing { Drawing }
import ./layout { Shell }
import ./vessel_form { NewVesselDialog }

view ShelfScreen() at "/vessels" in Shell {
  live shelves = await Server.shelf.overview()
  var is_adding = false

  <title>"Vessels"</title>
  <main class="flow">
    <header>
      <hgroup><h1>"Vessels"</h1><p>"Everything that the camp measures with."</p></hgroup>
      <button class="primary" on.click={@is_adding = true}>
        <Icon name={icons.plus}/>
        "Add a vessel"
      </button>
    </header>
    if @shelves.groups.is_empty() and @shelves.uncompared.is_empty() {
      <div class="empty">
        <h2>"The shelf is bare"</h2>
        <p>"Add the bowls, ladles and pots that you cook with."</p>
      </div>
    }
    for at, group in @shelves.groups key at {
      <section>
        <h2>
          if at == 0 { "From smallest to largest" } else { "Compared only with each other" }
        </h2>
        <Shelf items={group} is_in_order={true}/>
      </section>
    }
    if not @shelves.uncompared.is_empty() {
      <section>
        <hgroup>
          <h2>"Not compared yet"</h2>
          <p class="muted">
            "Nothing is converted to or from these until a comparison is confirmed."
          </p>
        </hgroup>
        <Shelf items={@shelves.uncompared} is_in_order={false}/>
      </section>
    }
    if @is_adding { <NewVesselDialog on.close={@is_adding = false}/> }
  </main>
}

// Vessels that are in order are drawn larger along the shelf, though not to scale.
view Shelf(items: [Shelved], is_in_order: Bool) {
  <ul class="shelf">
    for at, item in items {
      pixels = if is_in_order { 52 + 60 * (at + 1) / items.size } else { 80 }
      details = item.vessel.details
      <li>
        <a href="/vessels/{item.id}" aria-label={details.name}>
          <span class="plank" style.font-size="{pixels}px">
            <Drawing kind={details.kind} color={details.color}/>
          </span>
          <strong>{details.name}</strong>
        </a>
        if item.holds is some(holds) {
          <small class="muted">{holds.text()}</small>
        }
      </li>
    }
  </ul>
}
