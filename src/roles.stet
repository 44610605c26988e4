// Each account has one role, which is saved as its rank (`user.role`). An export that takes `Staff`
// in place of `User` is only for a chair.
import server/backend { User }

pub table Role | rank: Int | label: Str {
  member       | 0         | "Board member"
  chair        | 5         | "Chair"
}

pub fn with_rank(rank: Int) -> Role {
  if rank >= Role.chair.rank { :chair } else { :member }
}

pub fn is_chair(user: User) -> Bool { with_rank(user.role) is :chair }
