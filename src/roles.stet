// Each account has one role, which is saved as its rank (`user.role`). An export that takes `Staff`
// in place of `User` refuses anyone but a supervisor.

import fields

// The gaps are for roles that are added later, since a saved rank can't change its meaning.
pub table Role | rank: Int | title: Str {
  viewer       | 0         | "Viewer"
  operator     | 2         | "Operator"
  supervisor   | 5         | "Supervisor"
}

pub Role is fields.Fields

pub fn with_rank(rank: Int) -> Role {
  if rank >= Role.supervisor.rank { return :supervisor }
  if rank >= Role.operator.rank { :operator } else { :viewer }
}

claim every role: Role { with_rank(role.rank) == role }
