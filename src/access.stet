// Who may do what.
import error
import server/http
import server/members
import server/saved_state { Tx }
import server/verbs
import ./roles { Role, technician_rank }

// A technician or a manager.
pub type Technical = verbs.HasRole<Text, technician_rank>

// main makes the library's staff role the manager's.
pub type Manager = http.Staff<Text>

// A manager may change any account but their own, so the packhouse always has one manager left.
pub fn permission_over(tx: Tx, member_id: Str) -> members.Permission {
  if tx.role < Role.manager.rank or member_id == tx.user_id {
    fail error.forbidden("only another manager can change this account")
  }

  members.allowed_by_app()
}
