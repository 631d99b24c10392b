// A recipe as it's rewritten for a trip.
import ../../share/card { Card, Potfuls }
import ../../share/line { Line, Quantity }
import ./drawing { Counted, Drawing }
import ./unsaved

pub view CardBody(card: Card, by_potful: Bool) {
  live amounts = card.amounts(by_potful)

  <PotfulsNote potfuls={card.potfuls}/>
  <p class="eyebrow">
    if by_potful and card.each_potful is not none { "In each potful" } else { "In all" }
    ", to feed {card.riders.with_noun("rider", "riders")}"
    <span class="muted written">" · written for {card.serves}"</span>
  </p>
  <ul class="lines rewritten" class.outdated={unsaved.is_card_outdated}>
    for line in @amounts.lines { <LineRow line={line}/> }
  </ul>
  if @amounts.warning() is some(warning) { <p class="alert warning">{warning}</p> }
}

view PotfulsNote(potfuls: Potfuls) {
  <div class="potfuls" class.unknown={potfuls is :no_pot | :unknown(_) | :apart(_, _)}>
    if potfuls is :counted(choice) {
      <span class="pots">
        for _ in 0..min(choice.used.count.to_int() else 1, 5) {
          <Drawing kind={:pot} color={choice.used.pot.details.color}/>
        }
      </span>
    }
    <div><strong>{potfuls.headline()}</strong><small>{potfuls.detail()}</small></div>
  </div>
}

view LineRow(line: Line) {
  <li>
    <div>
      <span class="what">
        {line.name} if line.is_aside { <small class="muted">" (not in the pot)"</small> }
      </span>
      if line.written is some(written) {
        <small class="muted written note">"{written.text()} in the original"</small>
      }
    </div>
    <div>
      <HowMuch quantity={line.quantity}/>
      if line.potfuls_remark() is some(remark) { <small class="remark warning">{remark}</small> }
    </div>
  </li>
}

pub view HowMuch(quantity: Quantity) {
  <span class="how-much" class.muted={quantity is :unconverted(_)}>
    match quantity {
      :to_taste => "to taste"
      :measured(measured) => {
        for at, count in measured.counts key at {
          if at > 0 { " + " }
          <Counted count={count}/>
        }
      }
      :too_little(count) | :unconverted(count) => <Counted count={count}/>
    }
  </span>
  if quantity.remark() is some(remark) {
    <small class="remark {tone_of(quantity)}">{remark}</small>
  }
}

fn tone_of(quantity: Quantity) -> Literal {
  match quantity {
    :unconverted(_) => "danger"
    :measured(measured) if measured.difference?.is_large != true => "muted"
    else => "warning"
  }
}

pub view PotfulSwitch(edit by_potful: Bool) {
  <label class="no-print">
    <input type="checkbox" role="switch" checked={edit @by_potful}/>
    "Amounts for each potful"
  </label>
}
