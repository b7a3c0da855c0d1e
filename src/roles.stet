// Each account has one role, which is saved as its rank (`user.role`). A role may do all that the
// ones below it may. An export that takes `Staff` in place of `User` is for leads alone.

pub type Role = analyst | reviewer | lead

// The gaps are for roles that are added later, since a saved rank can't change its meaning.
pub table Role.rank(self) -> Int {
  :analyst  => 0
  :reviewer => 2
  :lead     => 5
}

pub fn with_rank(rank: Int) -> Role {
  if is_lead(rank) { :lead } else if may_review(rank) { :reviewer } else { :analyst }
}

pub fn is_lead(rank: Int) -> Bool { rank >= Role.lead.rank() }
pub fn may_review(rank: Int) -> Bool { rank >= Role.reviewer.rank() }

// The store's rules and the mutations both call those two, so only this would notice a slip in one.
pub proof fn ranks_mean_their_roles(role: Role) {
  claim is_lead(role.rank()) == (role is :lead)
  claim may_review(role.rank()) == (role is :reviewer | :lead)
}

expect Role.all.all(role => with_rank(role.rank()) == role)
