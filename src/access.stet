// Who may do what. Everyone who is signed in may read the plan, its test numbers and proposals.
// The owner is the server's only staff, and just manages people (people.stet).
import error
import json { Json }
import server/saved_state { Tx }

// `rank` is the number that server/members saves, so don't change it. A higher rank doesn't include
// the lower ones here, since proposing and deciding are meant for different people.
pub table Role  | rank: Int {
  reviewer      | 1
  administrator | 2
  owner         | 3
}

pub Role is Json

pub fn role_of(rank: Int) -> Role? { Role.all.first_where(role => role.rank == rank) }

pub type Action = add_test_numbers | remove_test_number | propose | preview | reevaluate | decide

// An administrator who could remove a test number could hide what their proposal does to it.
table is_allowed(role: Role, action: Action) -> Bool {
  :administrator or :reviewer | :add_test_numbers   => true
  :reviewer                   | :remove_test_number => true
  :administrator              | :propose            => true
  :administrator              | :preview            => true
  :administrator or :reviewer | :reevaluate         => true
  :reviewer                   | :decide             => true
  _                           | _                   => false
}

pub fn may(rank: Int, action: Action) -> Bool {
  role_of(rank) is some(role) and is_allowed(role, action)
}

// Refuses a change unless its caller's role allows the action.
pub fn permit(tx: Tx, action: Action) {
  // `tx.role` is from when the request began. The library only stops one whose rank has gone down.
  if tx.members.get(tx.user_id)?.role != some(tx.role) {
    fail error.forbidden("your role has just been changed", code: "not_allowed")
  }

  permit_role(tx.role, action)
}

// This is enough for an action that saves nothing.
pub fn permit_role(rank: Int, action: Action) {
  if not may(rank, action) {
    fail error.forbidden("your role doesn't allow that", code: "not_allowed")
  }
}
