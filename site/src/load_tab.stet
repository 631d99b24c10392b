// What to load for a trip, with a line for each food.
import ../../share/load { FoodLine }
import ../../src/loads
import ../../src/trips { Trip }
import ./card_view { HowMuch }
import ./copy_and_print { PrintAndCopy }
import ./unsaved

pub view ToLoad(trip: Trip) {
  live load = Server.loads.list(trip.id)

  shown = @load else return

  if shown.lines.is_empty() {
    <p class="empty">
      "There's nothing to load yet. Put a dish on the menu, or serve one in Days."
    </p>
    return
  }

  <p class="muted note">
    "This is enough for every serving, cooked whole or by the potful. A dish that's in no meal counts once."
  </p>
  <div class="row no-print"><PrintAndCopy text={shown.text()}>"Copy the load"</PrintAndCopy></div>
  for section in shown.sections() {
    <article class="card stack foods" aria-label={section.heading}>
      <h2>{section.heading}</h2>
      <ul class="lines" class.outdated={unsaved.is_tab_outdated}>
        for line in section.lines {
          <FoodRow trip={trip} line={line} is_found={shown.found.has(line.id)}/>
        }
      </ul>
    </article>
  }
}

view FoodRow(trip: Trip, line: FoodLine, is_found: Bool) {
  <li>
    <div>
      <span class="what">{line.name}</span>
      if line.ingredients_remark() is some(remark) { <small class="muted">{remark}</small> }
    </div>
    <div class="parts">
      for at, part in line.parts key at {
        <div>
          if at > 0 { "plus " }
          <HowMuch quantity={part.quantity}/>
          if part.conversion_remark() is some(remark) {
            <small class="remark danger">{remark}</small>
          }
        </div>
      }
    </div>
    <label class="muted no-print">
      <input
        type="checkbox"
        aria-label="{line.name} is found on the way"
        checked={Server.loads.set_found.pending_for(line.id)?.is_found else is_found}
        on.change={Server.loads.set_found(line.id, trip.id, checked)}
      />
      "Found on the way"
    </label>
  </li>
}
