// The lemmas behind `packs_enough` in promise.stet.
part of promise

proof fn multiplies(need: Need, told: [Count], counts: [Count], factor: Int) {
  require is_multiplied(told, counts, factor) and 1 <= counts.size <= 2
  claim need.poured(told) == factor * need.poured(counts)
}

// If the whole meal's amount is too little to measure, then so is a potful's.
proof fn pinch_stays_one(need: Need, part: Need, pinch: Count, counts: [Count], potfuls: Int) {
  require identical(part, Need { ..need, serves: need.serves * potfuls })
  require need.serves >= 1 and potfuls >= 1 and need.is_pinch(pinch) and part.is_in_halves(counts)
  claim not part.is_close((part.poured(counts) - part.exact).abs())

  first = id_of(counts[0])
  prove 2 * need.exact < need.half(first)
  prove need.half(first) <= part.half(first)
  prove part.half(first) <= part.poured(counts)
}
