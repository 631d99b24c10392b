// Where a cook enters the number of riders and ticks what she's packing. Each change shows at once,
// and goes back if the server refuses it.
import icons { Icon }
import ../../share/recipe { max_riders, Riders }
import ../../share/vessel { Vessel }
import ../../src/trips { Trip }
import ./drawing { Drawing }

pub view KitPanel(trip: Trip, vessels: [Vessel]) {
  <aside class="card stack no-print" aria-label="Your kit">
    <RiderCount trip={trip}/>
    <fieldset>
      <legend>"Vessels you're packing"</legend>
      if vessels.is_empty() { <a href="/vessels">"Add the camp's vessels first."</a> }
      <div class="ticks">
        for vessel in vessels.sorted_by(it => Int(it.details.kind)) {
          <VesselTick trip={trip} vessel={vessel}/>
        }
      </div>
    </fieldset>
  </aside>
}

view RiderCount(trip: Trip) {
  live riders: Int = Server.trips.set_riders.pending_for(trip.id)?.riders else trip.riders
  var is_wrong = false

  fn set(count: Int?) {
    valid = Riders.of(count else 0)
    @is_wrong = valid is none
    if valid is some(new_count) { Server.trips.set_riders(trip.id, new_count) }
  }

  <div class="riders">
    <label for="riders">"Riders"</label>
    <button
      class="icon"
      aria-label="One rider fewer"
      disabled={@riders <= 1}
      on.click={set(@riders - 1)}
    >
      <Icon name={icons.minus}/>
    </button>
    <input
      id="riders"
      inputmode="numeric"
      value="{@riders}"
      on.change={set(value.trim().to_int())}
    />
    <button
      class="icon"
      aria-label="One more rider"
      disabled={@riders >= max_riders}
      on.click={set(@riders + 1)}
    >
      <Icon name={icons.plus}/>
    </button>
  </div>
  if @is_wrong {
    <small class="field-error" role="alert">
      "Enter a number of riders from 1 to {max_riders}."
    </small>
  }
}

view VesselTick(trip: Trip, vessel: Vessel) {
  live is_packed = Server.trips.set_packed.pending_for(vessel.id)?.is_packed
    else trip.packed.any(it => it.id == vessel.id)

  <label class="tick" data-tip={if not vessel.details.note.is_blank() { vessel.details.note }}>
    <input
      type="checkbox"
      checked={@is_packed}
      on.change={Server.trips.set_packed(vessel.id, trip.id, checked)}
    />
    <Drawing kind={vessel.details.kind} color={vessel.details.color}/>
    {vessel.details.name}
  </label>
}
