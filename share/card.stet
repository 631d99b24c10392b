// A recipe that has been rewritten for a trip, and the plain text to copy it out as.
import ./line { Line }
import ./recipe { steps_of }
import ./vessel { Vessel }

// `count` equal batches in this pot, each of which fills it to `fullness`.
pub data PotUse { pot: Vessel, count: Text, fullness: Text }

// `used` is the pot that the card is for, and `others` are the other packed pots. `left_out` names
// the ingredients that are counted, as onions are, since nobody knows how much room they take.
pub data PotChoice {
  used: PotUse,
  left_out: List<Text>,
  has_little_room: Bool,
  others: List<PotUse>,
}

pub type Potfuls =
  | counted(PotChoice)
  | nothing_in_pot
  | no_pot
  // These ingredients' vessels haven't been compared with any packed pot.
  | unknown(List<Text>)
  // Each ingredient can be compared with some pot, but these two can't be with each other.
  | apart(first: Text, other: Text)

// The exact amounts fit the potfuls. If the rounded ones don't, `overflow` is the percentage that
// they're over by.
pub data Amounts { lines: List<Line>, overflow: Text? }

// `each_potful` is there if the meal takes more than one.
pub data Card {
  title: Text,
  serves: Int,
  riders: Int,
  potfuls: Potfuls,
  whole_meal: Amounts,
  each_potful: Amounts?,
  method: Text,
}

pub fn Amounts.warning(self) -> Text? {
  "Rounded like this it goes over the brim by {try @overflow}, so hold some back."
}

pub fn PotUse.text(self) -> Text {
  "{@count} {if @count == "1" { "potful" } else { "potfuls" }} in {@pot.details.name}"
}

fn PotChoice.detail(self) -> Text {
  subject = if @used.count == "1" { "It's" } else { "Each is" }
  left_out = if @left_out.is_empty() { "" } else { ", not counting {@left_out.join(", ")}" }
  boiling = if @has_little_room { " That leaves little room to boil." } else { "" }
  others = @others.map(other => " Or {other.text()}.").join("")
  "{subject} {@used.fullness} full{left_out}.{boiling}{others}"
}

// The pots that the card lists, starting with the one that it's for.
pub fn Potfuls.pots(self) -> List<Vessel> {
  :counted(choice) = self else return []
  [choice.used.pot] + choice.others.map(other => other.pot)
}

pub fn Potfuls.headline(self) -> Text {
  match self {
    :counted(choice) => choice.used.text()
    :nothing_in_pot => "No potfuls"
    :no_pot | :unknown(_) | :apart(_, _) => "Potfuls unknown"
  }
}

pub fn Potfuls.detail(self) -> Text {
  match self {
    :counted(choice) => choice.detail()
    :nothing_in_pot => "Nothing is measured into a pot."
    :no_pot => "No pot is packed."
    :unknown(names) =>
      "No confirmed comparison leads from the measure of {names.join(", ")} to a packed pot."
    :apart(first, other) =>
      "No confirmed comparison leads from the measure of {first} to the measure of {other}."
  }
}

pub fn Card.amounts(self, by_potful: Bool) -> Amounts {
  if by_potful and @each_potful is some(batch) { batch } else { @whole_meal }
}

pub fn Card.text(self, by_potful: Bool) -> Text {
  amounts = @amounts(by_potful)
  is_split = by_potful and @each_potful is not none
  var lines: List<Text> = [
    "{@title}, for {@riders.with_noun("rider", "riders")}",
    "{@potfuls.headline()}. {@potfuls.detail()}",
    "",
    if is_split { "For each potful:" } else { "For the whole meal:" },
  ]

  for line in amounts.lines { lines.push(line_text(line)) }
  if amounts.warning() is some(warning) { lines.push(warning) }
  steps = steps_of(@method)
  if not steps.is_empty() { lines.push("") }
  for at, step in steps { lines.push("{at + 1}. {step}") }
  lines.join("\n")
}

fn line_text(line: Line) -> Text {
  aside = if line.is_aside { " (not in the pot)" } else { "" }
  remarks = [line.quantity.remark(), line.potfuls_remark()].filter_map(it => it)
  remark = if remarks.is_empty() { "" } else { " — {remarks.join("; ")}" }
  "- {line.name}{aside}: {line.quantity.text()}{remark}"
}
