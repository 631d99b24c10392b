// A recipe as it's rewritten for a trip.
import icons { Icon }
import widgets/toasts
import ../../share/card { Card, Potfuls }
import ../../share/line { Line, Quantity }
import ../../src/loads
import ../../src/meals
import ../../src/trips
import ./drawing { Counted, Drawing }

pub view CardBody(card: Card, by_potful: Bool) {
  live amounts = card.amounts(by_potful)

  <PotfulsNote potfuls={card.potfuls}/>
  <p class="eyebrow">
    if by_potful and card.each_potful is not none { "In each potful" } else { "In all" }
    ", to feed {card.riders.with_noun("rider", "riders")}"
    <span class="muted written">" · written for {card.serves}"</span>
  </p>
  <ul class="lines rewritten" class.outdated={is_kit_changing()}>
    for line in @amounts.lines { <LineRow line={line}/> }
  </ul>
  if @amounts.warning() is some(warning) { <p class="alert warning">{warning}</p> }
}

view PotfulsNote(potfuls: Potfuls) {
  <div class="potfuls" class.unknown={potfuls is :no_pot | :unknown(_) | :apart(_, _)}>
    if potfuls is :counted(choice) {
      <span class="pots">
        for _ in 0..min(choice.used.count.to_int() else 1, 5) {
          <Drawing kind={:pot} color={choice.used.pot.details.color}/>
        }
      </span>
    }
    <div><strong>{potfuls.headline()}</strong><small>{potfuls.detail()}</small></div>
  </div>
}

view LineRow(line: Line) {
  <li>
    <div>
      <span class="what">
        {line.name} if line.is_aside { <small class="muted">" (not in the pot)"</small> }
      </span>
      if line.written is some(written) {
        <small class="muted written note">"{written.text()} in the original"</small>
      }
    </div>
    <div>
      <HowMuch quantity={line.quantity}/>
      if line.potfuls_remark() is some(remark) { <small class="remark warning">{remark}</small> }
    </div>
  </li>
}

pub view HowMuch(quantity: Quantity) {
  <span class="how-much" class.muted={quantity is :unconverted(_)}>
    match quantity {
      :to_taste => "to taste"
      :measured(measured) => {
        for at, count in measured.counts key at {
          if at > 0 { " + " }
          <Counted count={count}/>
        }
      }
      :too_little(count) | :unconverted(count) => <Counted count={count}/>
    }
  </span>
  if quantity.remark() is some(remark) {
    <small class="remark {tone_of(quantity)}">{remark}</small>
  }
}

fn tone_of(quantity: Quantity) -> Literal {
  match quantity {
    :unconverted(_) => "danger"
    :measured(measured) if measured.difference?.is_large != true => "muted"
    else => "warning"
  }
}

// Until a change to a kit is saved, the cards on the screen are for the old one.
pub fn is_kit_changing() -> Bool {
  not Server.trips.set_packed.pending.is_empty() or not Server.trips.set_riders.pending.is_empty()
}

// The same for a whole tab, which also depends on the rest of the trip.
pub fn is_trip_changing() -> Bool {
  is_kit_changing()
    or not Server.trips.rename.pending.is_empty()
    or not Server.trips.set_on_menu.pending.is_empty()
    or not Server.meals.serve.pending.is_empty()
    or not Server.meals.take_out.pending.is_empty()
    or not Server.meals.set_riders.pending.is_empty()
    or not Server.meals.choose_pot.pending.is_empty()
    or not Server.loads.set_found.pending.is_empty()
}

// Leaving a field saves it, so the very press of a button can hold that button back. That's why
// these are `aria-disabled`, since a `disabled` one couldn't answer.
fn say_still_saving(outcome: Str) {
  toasts.show("{outcome} The trip is still being saved, so try again in a moment.", kind: :warning)
}

// Prints a whole tab, or copies it as `text`.
pub view PrintAndCopy(text: Str, children: view()) {
  <button
    class="end"
    aria-disabled={is_trip_changing()}
    on.click={if is_trip_changing() { say_still_saving("Not printed.") } else { Window.print() }}
  >
    <Icon name={icons.printer}/>"Print"
  </button>
  <CopyButton class="primary" is_whole_tab={true} text={text}>children()</CopyButton>
}

pub view CopyButton(text: Str, is_whole_tab: Bool = false, children: view(), ...button) {
  live is_held_back = if is_whole_tab { is_trip_changing() } else { is_kit_changing() }

  <button
    aria-disabled={@is_held_back}
    on.click={
      if @is_held_back {
        say_still_saving("Not copied.")
      } else if await Clipboard.write(text) {
        toasts.show("Copied.", kind: :success)
      } else {
        toasts.show("This browser wouldn't copy it. Select the text instead.", kind: :error)
      }
    }
    ...
  >
    <Icon name={icons.clipboard_copy}/>
    children()
  </button>
}

pub view PotfulSwitch(edit by_potful: Bool) {
  <label class="no-print">
    <input type="checkbox" role="switch" checked={edit @by_potful}/>
    "Amounts for each potful"
  </label>
}
