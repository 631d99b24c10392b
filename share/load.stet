// What a cook has to load for a trip. Its numbers are ready to show.
import ./line { Quantity }

// As much of a food as can be added together. What isn't converted is measured in its own vessel.
pub data Part { quantity: Quantity, is_unconverted: Bool = false }

// `ingredients` are the names that it adds up, each once.
pub data FoodLine { key id: Text, name: Text, ingredients: List<Text>, parts: List<Part> }

// `found` has the ids of the foods that are found on the way.
pub data Load { lines: List<FoodLine>, found: List<Text> }

pub data Section { key heading: Text, lines: List<FoodLine> }

pub fn Part.conversion_remark(self) -> Str? {
  if @is_unconverted {
    "not converted, since no confirmed comparison leads to what's packed"
  } else {
    none
  }
}

pub fn Part.text(self) -> Text {
  remarks = [@quantity.remark(), @conversion_remark().map(it => Text(it))].filter_map(it => it)
  if remarks.is_empty() { @quantity.text() } else { "{@quantity.text()} — {remarks.join("; ")}" }
}

pub fn FoodLine.text(self) -> Text { "{@name}: {@parts.map(part => part.text()).join("; plus ")}" }

pub fn FoodLine.ingredients_remark(self) -> Text? {
  if @ingredients.size < 2 { return none }
  quoted = @ingredients.map(name => Text("“{name}”"))
  "Adds up {quoted[..quoted.size - 1].join(", ")} and {quoted[quoted.size - 1]}"
}

pub fn Load.sections(self) -> List<Section> {
  [
    Section { heading: "To load", lines: @lines.filter(line => not @found.has(line.id)) },
    Section { heading: "Found on the way", lines: @lines.filter(line => @found.has(line.id)) },
  ].filter(section => not section.lines.is_empty())
}

pub fn Load.text(self) -> Text { @sections().map(section_text).join("\n\n") }

fn section_text(section: Section) -> Text {
  var rows: List<Text> = ["{section.heading}:"]
  for line in section.lines {
    rows.push("- {line.text()}")
    if line.ingredients_remark() is some(remark) { rows.push("  {remark}") }
  }

  rows.join("\n")
}
