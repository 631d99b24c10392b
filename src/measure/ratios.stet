// The code counts volumes in a unit of its own, and a Truth in another. These lemmas carry a fact
// from one to the other. Each volume comes as a pair, with the code's number first.

// `a` is to `real_a` as `base` is to `real_base`.
pub spec fn in_ratio(a: Int, real_a: Int, base: Int, real_base: Int) -> Bool {
  opaque
  a * real_base == base * real_a
}

pub proof fn multiply(n: Int, a: Int, real_a: Int, base: Int, real_base: Int) {
  require in_ratio(a, real_a, base, real_base)
  claim in_ratio(n * a, n * real_a, base, real_base)
}

pub proof fn keep_order(a: Int, real_a: Int, b: Int, real_b: Int, base: Int, real_base: Int) {
  require base > 0 and real_base > 0
  require in_ratio(a, real_a, base, real_base) and in_ratio(b, real_b, base, real_base)
  claim (a < b) == (real_a < real_b) and (a == b) == (real_a == real_b)
}

pub proof fn rebase(a: Int, real_a: Int, b: Int, real_b: Int, base: Int, real_base: Int) {
  require real_base > 0
  require in_ratio(a, real_a, base, real_base) and in_ratio(b, real_b, base, real_base)
  claim in_ratio(a, real_a, b, real_b)
}

pub proof fn add(a: Int, real_a: Int, b: Int, real_b: Int, base: Int, real_base: Int) {
  require in_ratio(a, real_a, base, real_base) and in_ratio(b, real_b, base, real_base)
  claim in_ratio(a + b, real_a + real_b, base, real_base)
}

pub proof fn cancel(n: Int, a: Int, real_a: Int, base: Int, real_base: Int) {
  require n > 0 and in_ratio(a, real_a, n * base, n * real_base)
  claim in_ratio(a, real_a, base, real_base)
}
