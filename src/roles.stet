// Each account has one role, which is saved as its rank (`user.role`). An export that takes `Staff`
// in place of `User` refuses anyone who isn't a head cook.
pub type Role = cook | head_cook

// The gap is for roles that may be added later, since a saved rank can't change its meaning.
pub table Role.rank(self) -> Int {
  :cook      => 0
  :head_cook => 5
}

pub fn is_head_cook(rank: Int) -> Bool {
  // The rules and the mutations both ask this, so a slip here would satisfy every rule. An account
  // that nobody has given a role has rank 0, and head cooks are saved with 5.
  claim if rank <= 0 { not result }
  claim if rank == 5 { result }

  rank >= Role.head_cook.rank()
}

pub fn with_rank(rank: Int) -> Role {
  if is_head_cook(rank) { :head_cook } else { :cook }
}
