// Each account has one role, which is saved as its rank (`user.role`). A higher rank doesn't
// include a lower one, so access.stet says what each may do. Only admins count as `Staff`.

pub table Role | title: Str {
  viewer       | "Viewer"
  software     | "Software team"
  planner      | "Workshop planner"
  admin        | "Admin"
}

// The gap is for roles that are added later, since a saved rank can't change its meaning.
pub table Role.rank(self) -> Int {
  :viewer   => 0
  :software => 1
  :planner  => 2
  :admin    => 5
}

// A rank that this release doesn't know gets the role that can change nothing.
pub table with_rank(rank: Int) -> Role {
  1    => :software
  2    => :planner
  5    => :admin
  else => :viewer
}

claim every role: Role { with_rank(role.rank()) == role }
