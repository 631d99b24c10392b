// What's out of date on the screen while a change to a trip is being saved.
import ../../src/loads
import ../../src/meals
import ../../src/trips

// A change to the kit alters every card. The rest alter only what a whole tab says.
type Reach = every_card | whole_tabs

// It has each mutation that changes a trip, with how many of its calls are being saved.
live changes: List<(Int, Reach)> = [
  (Server.trips.set_packed.pending.size, :every_card),
  (Server.trips.set_riders.pending.size, :every_card),
  (Server.trips.rename.pending.size, :whole_tabs),
  (Server.trips.set_on_menu.pending.size, :whole_tabs),
  (Server.meals.serve.pending.size, :whole_tabs),
  (Server.meals.take_out.pending.size, :whole_tabs),
  (Server.meals.set_riders.pending.size, :whole_tabs),
  (Server.meals.choose_pot.pending.size, :whole_tabs),
  (Server.loads.set_found.pending.size, :whole_tabs),
]

pub live is_card_outdated = @changes.any(((calls, reach)) => calls > 0 and reach is :every_card)
pub live is_tab_outdated = @changes.any(((calls, _)) => calls > 0)
