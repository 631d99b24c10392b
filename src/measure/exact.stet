// A chain of comparisons multiplies its figures together, which soon outgrows an Int. So volumes
// are whole numbers of any size, and these are the sums on them that several modules need.
import big { Nat }

pub fn nat(n: Int) -> Nat {
  require n >= 0

  Nat.from_u64(u64(n))
}

pub fn times(a: Nat, n: Int) -> Nat {
  require n >= 0

  a.mul(nat(n))
}

pub fn is_less(a: Nat, b: Nat) -> Bool { a.compare(b) < 0 }

pub fn is_same(a: Nat, b: Nat) -> Bool {
  claim result == (a.value() == b.value()) by { a.equals_by_value(b) }

  a == b
}

// A Nat has no `<`. This does, in the same order, so it can be part of a key.
pub type Sortable = (Int, List<u64>)

pub fn sortable(a: Nat) -> Sortable { (a.limbs.size, a.limbs.reversed()) }

// The same, in the opposite order.
pub fn largest_first(a: Nat) -> Sortable { (-a.limbs.size, a.limbs.reversed().map(limb => ~limb)) }

pub fn larger(a: Nat, b: Nat) -> Nat {
  if is_less(a, b) { b } else { a }
}

pub fn distance(a: Nat, b: Nat) -> Nat {
  claim result.value() == (a.value() - b.value()).abs()

  a.checked_sub(b) else b.checked_sub(a) else panic("one of the two is the larger")
}

pub fn divide_down(a: Nat, b: Nat) -> Nat {
  require not b.is_zero()
  claim result.value() * b.value() <= a.value() < (result.value() + 1) * b.value()

  (a.div_rem(b) else panic("b isn't zero")).quotient
}

pub fn divide_up(a: Nat, b: Nat) -> Nat {
  require not b.is_zero()
  claim (result.value() - 1) * b.value() < a.value() <= result.value() * b.value()

  below = divide_down(a, b)
  if is_less(below.mul(b), a) { below.add(nat(1)) } else { below }
}

// A tie goes up, since a little extra food is better than too little.
pub fn divide_nearest(a: Nat, b: Nat) -> Nat {
  require not b.is_zero()
  claim -b.value() < 2 * (result.value() * b.value() - a.value()) <= b.value()

  divide_down(times(a, 2).add(b), times(b, 2))
}

expect [0, 4, 5, 10, 11].map(n => "{divide_up(nat(n), nat(10))}") == ["0", "1", "1", "1", "2"]
expect [4, 5, 14, 15].map(n => "{divide_nearest(nat(n), nat(10))}") == ["0", "1", "1", "2"]

test "numbers sort by their values, however long they are" (a: Nat, b: Nat) {
  expect (sortable(a) < sortable(b)) == is_less(a, b)
  expect (largest_first(a) < largest_first(b)) == is_less(b, a)
}
