// The numbers that cooks write, such as 3, 1½ and 2/3. They're held exactly.

// This divides into halves, thirds, quarters, fifths, sixths, eighths and tenths.
pub const parts_in_one = 120

const largest = 999

pub type Parts = Int where 1 <= it <= largest * parts_in_one

pub type Amount { pub readonly parts: Parts }

pub Amount is Shown {
  fn text(self) -> Text {
    mixed_number("{@parts / parts_in_one}", @parts % parts_in_one, parts_in_one)
  }
}

pub Amount is FromText {
  misfit = "must be a number up to 999, such as 3, 1.5 or 2 1/3. It can't be 0, and a fraction should be in halves, thirds, quarters, fifths, sixths, eighths or tenths"

  fn read(text: Str) -> Amount? {
    (top, bottom) = try read_fraction(spell_out(text))
    if bottom == 0 or top * parts_in_one % bottom != 0 { return none }
    Amount { parts: try Parts.of(top * parts_in_one / bottom) }
  }
}

// ## Writing

const symbols: [(Str, Str)] = [
  ("½", "1/2"), ("⅓", "1/3"), ("⅔", "2/3"), ("¼", "1/4"), ("¾", "3/4"),
  ("⅛", "1/8"), ("⅜", "3/8"), ("⅝", "5/8"), ("⅞", "7/8"),
]

// Writes a whole number and a fraction in its lowest terms, as in "2½" or "1 3/5". The whole number
// is text since it can be larger than any Int.
pub fn mixed_number(whole: Str, top: Int, bottom: Int) -> Text {
  require 0 <= top < bottom

  if top == 0 { return whole }
  shared = common_factor(top, bottom)
  fraction: Text = "{top / shared}/{bottom / shared}"
  if symbols.first_where(it => it.1 == fraction) is some((symbol, _)) {
    return if whole == "0" { symbol } else { "{whole}{symbol}" }
  }

  if whole == "0" { fraction } else { "{whole} {fraction}" }
}

fn common_factor(first: Int, second: Int) -> Int {
  var a = first, b = second
  while b != 0 { (a, b) = (b, a % b) }
  a
}

// ## Reading

// Turns "1½" into "1 1/2".
fn spell_out(text: Str) -> Text {
  var plain = Text(text)
  for (symbol, fraction) in symbols { plain = plain.replace(symbol, " {fraction}") }
  plain
}

// Returns the top and the bottom of "3", "1.5", "3/2" or "1 1/2".
fn read_fraction(text: Str) -> (Int, Int)? {
  match text.words().list() {
    [single] => if single.has('/') { read_over(single) } else { read_decimal(single) }
    [whole, fraction] => {
      (top, bottom) = try read_over(fraction)
      if top >= bottom { return none }
      (try read_digits(whole) * bottom + top, bottom)
    }
    else => none
  }
}

fn read_over(text: Str) -> (Int, Int)? {
  (top, some(bottom)) = text.cut('/') else return none
  (try read_digits(top), try read_digits(bottom))
}

fn read_decimal(text: Str) -> (Int, Int)? {
  (whole, decimals) = text.cut('.')
  places = decimals else ""
  (try read_digits("{whole}{places}"), 10.pow(places.size))
}

// No amount needs more digits than this, and the limit keeps the sums above from overflowing.
fn read_digits(text: Str) -> Int? {
  if text.size <= 6 { text.parse_digits(10) } else { none }
}
