// Who may see and do what. Queries and mutations get their rows from these functions, and don't
// test the caller themselves.
import calls
import server/backend { Tx }
import ./roles

pub fn check_keeper(tx: Tx) {
  if roles.with_rank(tx.role) is not :keeper {
    fail calls.forbidden("Only the shed keeper can do that.")
  }
}
