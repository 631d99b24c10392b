// What a cook says about a vessel, so that the others can pick it out of the saddlebags.

// Potfuls are counted for the vessels that are pots. The other kinds differ only in their drawings.
pub table Kind | label: Str {
  spoon        | "Spoon"
  ladle        | "Ladle"
  cup          | "Cup"
  bowl         | "Bowl"
  jug          | "Jug"
  pot          | "Pot"
}

pub table Color | label: Str | paint: Literal {
  blue          | "Blue"     | "#3573c4"
  red           | "Red"      | "#c4432f"
  green         | "Green"    | "#3f8a5f"
  yellow        | "Yellow"   | "#e2ae2f"
  white         | "White"    | "#efe9dc"
  black         | "Black"    | "#4a4a52"
  wood          | "Wood"     | "#b98550"
  copper        | "Copper"   | "#c96f3b"
  tin           | "Tin"      | "#a9b2ba"
}

// A form shows the message that follows each `where`.
pub type VesselName = Text
  where not it.is_blank() and it.char_count() <= 40, "Enter a name of up to 40 characters."

pub type Remark = Text where it.char_count() <= 200, "Keep this to 200 characters."

pub data VesselDetails { name: VesselName, kind: Kind, color: Color, note: Remark = "" }

// A vessel as every screen shows it.
pub data Vessel { key id: Text, details: VesselDetails }

// Sorts vessels by when they were added. Ids have 32 digits, and rise with time. But the sample
// camp's were once words such as "mug", and it's only ever loaded into an empty book.
pub fn place_in_book(id: Str) -> (Bool, Text) { (id.size == 32, id) }
