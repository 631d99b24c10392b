// The claims about a card stop at these words, so the tests read them back as a cook would.

const symbols: [(Str, Int, Int)] = [
  ("½", 1, 2), ("⅓", 1, 3), ("⅔", 2, 3), ("¼", 1, 4), ("¾", 3, 4),
  ("⅛", 1, 8), ("⅜", 3, 8), ("⅝", 5, 8), ("⅞", 7, 8),
]

fn digits(text: Str) -> Int { text.parse_digits(10) else panic("that isn't a number") }

// Returns the top and the bottom of "3", "3¾", "2/7" or "1 2/7".
fn read_plain(words: Str) -> (Int, Int) {
  for (symbol, top, bottom) in symbols {
    if words.strip_suffix(symbol) is some(whole) {
      return (digits("0{whole}") * bottom + top, bottom)
    }
  }

  (before, some(under)) = words.cut('/') else return (digits(words), 1)
  (whole, some(over)) = before.cut(' ') else return (digits(before), digits(under))
  (digits(whole) * digits(under) + digits(over), digits(under))
}

fn is_plain(top: Int, bottom: Int) -> Bool {
  bottom % top == 0 or List.filled_by(16, n => n + 1).any(n => n * top % bottom == 0)
}

// True if `number` is the whole number nearest to top / bottom, with a tie going up.
fn is_nearest(number: Int, top: Int, bottom: Int) -> Bool {
  -bottom < 2 * (number * bottom - top) <= bottom
}

type Number = Int where 1 <= it <= 3_000

// The factor makes both numbers too large for an Int, as a long chain of comparisons would.
test "a fraction is exact unless it says about, and never reads as nothing" (
  top: Number,
  bottom: Number,
) {
  factor = each(nat(1), nat(997).pow(9))
  words = fraction(times(factor, top), times(factor, bottom))
  if is_plain(top, bottom) {
    (read_top, read_bottom) = read_plain(words)
    expect read_top * bottom == top * read_bottom
  } else if 10 * top < bottom {
    expect words.strip_prefix("about 1/") is some(n) and is_nearest(digits(n), bottom, top)
  } else {
    expect words.strip_prefix("about ")?.cut('.') is some((whole, some(hundredths)))
      and hundredths.size == 2
      and is_nearest(digits("{whole}{hundredths}"), 100 * top, bottom)
  }
}

test "a percentage is the nearest whole one, and never 0%" (part: Number, whole: Number) {
  words = percent(nat(part), nat(whole))
  if 100 * part < whole {
    expect words == "under 1%"
  } else {
    expect words.strip_suffix("%") is some(n) and is_nearest(digits(n), 100 * part, whole)
  }
}
