// Reads an amount that a test has written out.
pub fn amount(text: Str) -> Amount { Amount.read(text) else panic("that isn't an amount") }

test "an amount can be written in the usual ways" {
  expect amount(each("1½", "1 ½", " 1 1/2 ", "3/2", "1.5", "1.500")).parts == 180
  expect amount(each(".25", "0.25", "¼", "2/8")).parts == 30
  expect amount("2⅔").parts == 320
  expect amount("999").parts == 119_880
}

test "what can't be held exactly is refused, and not rounded" {
  expect Amount.read(each("0.33", "1/7", "0.001")) is none
}

type Whole = Int where 0 <= it < 999
type Bottom = Int where 1 <= it <= 16

test "a number that's refused breaks a rule that the message gives" (whole: Whole, bottom: Bottom) {
  names = [
    (2, "halves"), (3, "thirds"), (4, "quarters"), (5, "fifths"), (6, "sixths"), (7, "sevenths"),
    (8, "eighths"), (9, "ninths"), (10, "tenths"),
  ]

  allowed = names.filter(it => Amount.misfit.contains(it.1)).map(it => it.0)
  for top in 0..bottom {
    if Amount.read("{whole} {top}/{bottom}") is not none { continue }
    if whole == 0 and top == 0 {
      expect Amount.misfit.contains("can't be 0")
    } else {
      expect not allowed.is_empty() and allowed.all(parts => top * parts % bottom != 0)
    }
  }
}

test "nonsense is refused" {
  expect Amount.read(each("", " ", ".", "0", "-1", "+1", "999.5", "1,000", "1/0", "0/0")) is none
  expect Amount.read(each("1 2", "1 3/2", "½½", "1.5 1/2", "1/2/3", "1.2.3", "two")) is none
  expect Amount.read("9".repeat(30)) is none
}

test "an amount is shown in its lowest terms" {
  shown = ["3", "0.5", "2.75", "1.6", "1/6"].map(text => "{amount(text)}")
  expect shown == ["3", "½", "2¾", "1 3/5", "1/6"]
}

test "every amount reads back as it's shown" (parts: Parts) {
  expect Amount.read("{Amount { parts }}") == Amount { parts }
}

test "no text makes reading panic" (text: Text) { _ = Amount.read(text) }
