// Who may do what. Each role includes the ones before it.
import json { Json }
import server/verbs { HasRole }

// `rank` is what's saved with a member, so it mustn't change. Someone who has just joined is a
// visitor, and sees nothing until the admin gives them a role. An admin whom ADMIN_NAME adds is
// saved with a higher rank than the one here, and can change the role of anyone below it.
pub table Role | rank: Int {
  visitor      | 0
  buyer        | 1
  engineer     | 2
  lead         | 3
  admin        | 4
}

pub Role is Json

pub fn with_rank(rank: Int) -> Role {
  if rank > Role.admin.rank { return :admin }
  Role.all.first_where(role => role.rank == rank) else panic("a member has an unknown role")
}

// The rank for an admin whom ADMIN_NAME adds, given those that the members have.
pub fn rank_above(ranks: [Int]) -> Int {
  claim every role: Role { result > role.rank }
  claim every rank in ranks { result > rank }

  max(ranks.max() else 0, Role.admin.rank) + 1
}

// A handler takes one of these as its caller.
pub type Buyer = HasRole<Text, 1>
pub type Engineer = HasRole<Text, 2>
pub type Lead = HasRole<Text, 3>
