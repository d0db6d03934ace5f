// Each account has one role, which is saved as its rank (`user.role`). A higher role doesn't
// include the lower ones, so access.stet says what each may do.

// The two neighbors. The supervisor gives them their names.
pub type Country = first | second

// An officer's country is part of her role, so that no account can serve both.
pub type Role = trader | first_officer | second_officer | keeper | supervisor

// Everyone who joins starts at 0. A saved rank can't change its meaning.
pub table Role.rank(self) -> Int {
  :trader         => 0
  :first_officer  => 1
  :second_officer => 2
  :keeper         => 3
  :supervisor     => 9
}

pub table with_rank(rank: Int) -> Role {
  1    => :first_officer
  2    => :second_officer
  3    => :keeper
  9    => :supervisor
  else => :trader
}

claim every role: Role { with_rank(role.rank()) == role }

pub table Role.country(self) -> Country? {
  :first_officer  => :first
  :second_officer => :second
  else            => none
}
