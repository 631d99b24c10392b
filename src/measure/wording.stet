// Puts exact numbers into words. Nothing is ever worked out from these words.
import big { Nat }
import ../../share/amount { mixed_number }
import ./exact { divide_down, divide_nearest, is_less, nat, times }

// Writes top / bottom as a plain fraction if it is one. Any other number begins with "about".
pub fn fraction(top: Nat, bottom: Nat) -> Text {
  if plain_fraction(top, bottom) is some(plain) { return plain }
  if is_less(times(top, 10), bottom) { return about_one_in(top, bottom) }
  (whole, hundredths) = split(divide_nearest(times(top, 100), bottom), 100)
  "about {whole}.{hundredths.zero_pad(2)}"
}

// Writes so many half measures, as in "½", "3" or "3½".
pub fn halves(count: Nat) -> Text {
  claim halves_in(result) == count.value() and result == spelled(count.value())

  whole = count.shr(1)
  proof decimal_back(whole.value())
  if not count.is_odd() { return whole.decimal() }
  if whole.is_zero() { "½" } else { whole.decimal() + "½" }
}

// An amount that's judged by eye is never a decimal, which nobody could picture.
pub fn pinch(top: Nat, bottom: Nat) -> Text {
  plain_fraction(top, bottom) else about_one_in(top, bottom)
}

fn plain_fraction(top: Nat, bottom: Nat) -> Text? {
  shared = top.gcd(bottom)
  (least_top, least_bottom) = (divide_down(top, shared), divide_down(bottom, shared))
  if not is_less(nat(16), least_bottom) {
    (whole, rest) = split(least_top, small(least_bottom))
    return mixed_number("{whole}", rest, small(least_bottom))
  }

  if least_top == nat(1) { "1/{least_bottom}" } else { none }
}

fn about_one_in(top: Nat, bottom: Nat) -> Text { "about 1/{divide_nearest(bottom, top)}" }

// A small share is never shown as 0%, which would read as exact.
pub fn percent(part: Nat, whole: Nat) -> Text {
  if is_less(times(part, 100), whole) { return "under 1%" }
  "{divide_nearest(times(part, 100), whole)}%"
}

// Returns the quotient and the remainder.
fn split(number: Nat, divisor: Int) -> (Nat, Int) {
  division = number.div_rem(nat(divisor)) else panic("the divisor isn't zero")
  (division.quotient, small(division.remainder))
}

fn small(number: Nat) -> Int { Int(number.to_u64() else panic("it's at most 100")) }

// ## What the claims mean

// How many halves a cook reads in a number such as "3½".
pub spec fn halves_in(number: [u8]) -> Int {
  opaque
  whole = number.strip_suffix("½") else return 2 * value_of_digits(number, 10)
  2 * value_of_digits(whole, 10) + 1
}

pub spec fn spelled(halves: Int) -> [u8] {
  opaque
  if halves <= 1 {
    return if halves == 1 { "½" } else { "0" }
  }

  decimal(halves / 2) + if halves % 2 == 1 { "½" } else { "" }
}

expect [1, 2, 7, 20].map(n => halves(nat(n))) == ["½", "1", "3½", "10"]
expect fraction(nat(600), nat(120)) == "5"
expect fraction(nat(30), nat(8)) == "3¾"
expect fraction(nat(9), nat(7)) == "1 2/7"
expect fraction(nat(3), nat(120)) == "1/40"
expect fraction(nat(3), nat(100)) == "about 1/33"
expect fraction(nat(52), nat(17)) == "about 3.06"
expect fraction(nat(4), nat(25)) == "about 0.16"
expect pinch(nat(4), nat(25)) == "about 1/6"
expect pinch(nat(2), nat(17)) == "about 1/9"
expect pinch(nat(3), nat(16)) == "3/16"
expect percent(nat(1), nat(101)) == "under 1%"
expect percent(nat(1), nat(15)) == "7%"
