// Who may do what. Other modules look inside a grower's rows only through these functions.
import error
import server/http
import server/members
import server/private_rows { Private }
import server/saved_state { Tx }
import server/verbs
import ./records { Orchard, Picking }
import ./roles { Role, technician_rank }
import ./state { State }

// A technician or a manager.
pub type Technical = verbs.HasRole<Text, technician_rank>

// main makes the library's staff role the manager's.
pub type Manager = http.Staff<Text>

// A route's caller has been tested already, but only a test inside the change counts for a proof.
pub fn check_role(tx: Tx, role: Role) {
  if tx.role < role.rank { fail error.forbidden() }
}

// A manager may change any account but their own, so the packhouse always has one manager left.
pub fn permission_over(tx: Tx, member_id: Str) -> members.Permission {
  if tx.role < Role.manager.rank or member_id == tx.user_id {
    fail error.forbidden("only another manager can change this account")
  }

  members.allowed_by_app()
}

// Who is asking. Only this module can set the fields, so that a handler can't make one up.
pub check Viewer { id: Text, pub readonly is_staff: Bool }

pub fn viewer_for(caller: http.SignedIn<Text>) -> Viewer {
  claim result.id == caller.id and result.is_staff == (caller.role > Role.grower.rank)

  Viewer { id: caller.id, is_staff: caller.role >= technician_rank }
}

// The person whom a change is made for.
pub fn writer_for(tx: Tx) -> Viewer {
  claim result.id == tx.user_id and result.is_staff == (tx.role > Role.grower.rank)

  Viewer { id: tx.user_id, is_staff: tx.role >= technician_rank }
}

// For the job that writes notices, which has no caller. main.stet keeps other code from using it.
pub fn notice_writer() -> Viewer { Viewer { id: "", is_staff: true } }

// Growers see their own rows, and staff see everyone's.
pub fn Viewer.open<T: Copy>(self, stored: Private<T>) -> T? {
  claim (result is not none) == (@is_staff or stored.owner == @id)

  stored.read(private_rows.read_as(if @is_staff { stored.owner } else { @id }))
}

// The one grower whose rows a list should walk, or none for everyone's.
pub fn Viewer.only_grower(self) -> Str? {
  if @is_staff { none } else { @id }
}

// Another grower's orchard gets 404, as if it didn't exist.
pub fn find_orchard(state: State, viewer: Viewer, id: Str) -> Orchard {
  error.found(viewer.open(error.found(state.orchards.get(id))))
}

pub fn find_picking(state: State, viewer: Viewer, orchard_id: Str, id: Str) -> Picking {
  error.found(viewer.open(error.found(state.pickings.get((orchard_id, id)))))
}

pub spec fn Viewer.may_see(self, state: State, orchard_id: Str) -> Bool {
  state.orchards.row(orchard_id) is some(row) and (@is_staff or row.owner == @id)
}

// For a change to an orchard or its records, which not even staff may make for a grower.
pub fn own_orchard(state: State, tx: Tx, id: Str) -> Orchard {
  stored = error.found(state.orchards.get(id))
  found = error.found(writer_for(tx).open(stored))
  if stored.owner != tx.user_id {
    fail error.forbidden("only its grower can change an orchard")
  }

  found
}

// For a shipment or a write-off. Returns the picking and its grower, who has to stay its owner.
// The role is tested second, so that another grower gets 404 and not 403.
pub fn picking_for_staff(state: State, tx: Tx, orchard_id: Str, id: Str) -> (Picking, Text) {
  stored = error.found(state.pickings.get((orchard_id, id)))
  picking = error.found(writer_for(tx).open(stored))
  check_role(tx, :technician)
  (picking, stored.owner)
}

// A manager who has been dismissed may have kept a code, so their invitations end with their role.
pub fn use_invitation(edit state: State, tx: Tx, member_id: Str) {
  inviter = state.inviters.get(member_id) else panic("every code is saved with its inviter")
  is_manager = tx.members.get(inviter) is some(member)
    and member.role >= Role.manager.rank
    and not member.disabled
  if not is_manager {
    fail error.forbidden("the invitation has been withdrawn", code: "bad_code")
  }

  state.inviters.remove(member_id)
}
