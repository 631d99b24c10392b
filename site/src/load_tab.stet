// What to load for a trip, with a line for each food.
import ../../share/load { FoodLine, load_text }
import ../../src/loads
import ../../src/trips { Trip }
import ./card_view { HowMuch, is_trip_changing, PrintAndCopy }

pub view ToLoad(trip: Trip) {
  live load = Server.loads.list(trip.id)

  lines = @load else return

  if lines.is_empty() {
    <p class="empty">
      "There's nothing to load yet. Put a dish on the menu, or serve one in Days."
    </p>
    return
  }

  <div class="row no-print">
    <PrintAndCopy text={load_text(lines)}>"Copy the load"</PrintAndCopy>
  </div>
  <article class="card stack foods">
    <h2>"To load"</h2>
    <p class="muted">
      "It's enough for every serving, cooked whole or by the potful. A dish that's in no meal counts once."
    </p>
    <ul class="lines" class.outdated={is_trip_changing()}>
      for line in lines { <FoodRow line={line}/> }
    </ul>
  </article>
}

view FoodRow(line: FoodLine) {
  <li>
    <div>
      <span class="what">{line.name}</span>
      if line.ingredients_remark() is some(remark) { <small class="muted">{remark}</small> }
    </div>
    <div class="parts">
      for at, part in line.parts key at {
        <div>
          if at > 0 { "plus " }
          <HowMuch quantity={part.quantity}/>
          if part.conversion_remark() is some(remark) {
            <small class="remark danger">{remark}</small>
          }
        </div>
      }
    </div>
  </li>
}
