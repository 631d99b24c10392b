// The code counts volumes in a unit of its own, and a Truth in another. These lemmas carry a fact
// from one to the other. Each volume comes as a pair, with the code's number first.

// `a` is to `real_a` as `base` is to `real_base`.
pub spec fn in_ratio(a: Int, real_a: Int, base: Int, real_base: Int) -> Bool {
  opaque
  a * real_base == base * real_a
}

pub proof fn multiply(n: Int, a: Int, real_a: Int, base: Int, real_base: Int) {
  require in_ratio(a, real_a, base, real_base)
  claim in_ratio(n * a, n * real_a, base, real_base)
}

pub proof fn keep_order(a: Int, real_a: Int, b: Int, real_b: Int, base: Int, real_base: Int) {
  require base > 0 and real_base > 0
  require in_ratio(a, real_a, base, real_base) and in_ratio(b, real_b, base, real_base)
  claim (a < b) == (real_a < real_b) and (a == b) == (real_a == real_b)

  scaling_keeps_order(a, b, real_base)
  scaling_keeps_order(real_a, real_b, base)
}

pub proof fn rebase(a: Int, real_a: Int, b: Int, real_b: Int, base: Int, real_base: Int) {
  require real_base > 0
  require in_ratio(a, real_a, base, real_base) and in_ratio(b, real_b, base, real_base)
  claim in_ratio(a, real_a, b, real_b)

  scaling_keeps_order(a * real_b, b * real_a, real_base)
}

pub proof fn add(a: Int, real_a: Int, b: Int, real_b: Int, base: Int, real_base: Int) {
  require in_ratio(a, real_a, base, real_base) and in_ratio(b, real_b, base, real_base)
  claim in_ratio(a + b, real_a + real_b, base, real_base)
}

pub proof fn subtract_base(a: Int, real_a: Int, base: Int, real_base: Int) {
  require base > 0 and real_base > 0 and in_ratio(a, real_a, base, real_base)
  claim in_ratio((a - base).abs(), (real_a - real_base).abs(), base, real_base)
  claim (a < base) == (real_a < real_base) and (a == base) == (real_a == real_base)

  keep_order(a, real_a, base, real_base, base, real_base)
}

pub proof fn compare_to_base(n: Int, a: Int, real_a: Int, base: Int, real_base: Int) {
  require base > 0 and real_base > 0 and in_ratio(a, real_a, base, real_base)
  claim (n * a > base) == (n * real_a > real_base)

  multiply(n, a, real_a, base, real_base)
  keep_order(base, real_base, n * a, n * real_a, base, real_base)
}

// Here each volume is in three units.
pub proof fn chain(a: Int, a2: Int, a3: Int, base: Int, base2: Int, base3: Int) {
  require base2 > 0 and in_ratio(a, a2, base, base2) and in_ratio(a2, a3, base2, base3)
  claim in_ratio(a, a3, base, base3)

  scaling_keeps_order(a * base3, base * a3, base2)
}
