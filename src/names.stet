// When two names that cooks have typed are the same, and which food an ingredient is.
import unicode

// Leaves out what a reader wouldn't go by: the case, how words are spaced, and unseen characters.
pub fn as_read(name: Str) -> Text {
  var visible = ""
  for char in name.chars {
    if not unicode.is_default_ignorable(char) { visible.push_char(char) }
  }

  unicode.name_key(unicode.words(visible).join(" "))
}

// What follows a comma is usually how it's prepared, as in "Mutton, sliced".
pub fn food_name(ingredient: Str) -> Text {
  before = ingredient.cut(',').0
  unicode.trim(if as_read(before).is_empty() { ingredient } else { before })
}

pub fn food_id(ingredient: Str) -> Text { as_read(food_name(ingredient)) }

expect ["Mutton , sliced, cold", " Salt ", " , dried", "\u{200b}\u{a0}, fresh"].map(food_name)
  == ["Mutton", "Salt", ", dried", "\u{200b}\u{a0}, fresh"]

expect food_id("WILD  chi\u{ad}ves, torn") == food_id("Wild chives")
expect food_id("Öröm") == food_id("O\u{308}ro\u{308}m") and food_id("Öröm") != food_id("Orom")
