// Each account has one role, which is saved as its rank (`user.role`). The gap in the ranks is for
// roles that are added later, since a saved rank can't change its meaning.
pub table Role | rank: Int | label: Str {
  interviewer  | 0         | "Interviewer"
  manager      | 1         | "Hiring manager"
  admin        | 5         | "Admin"
}

pub fn with_rank(rank: Int) -> Role {
  Role.all.filter(role => role.rank <= rank).max_by(role => role.rank) else :interviewer
}
