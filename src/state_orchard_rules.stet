// How orchards and their treatments may change.
part of state

fn check_orchards(before: State, after: State, edit tx: Tx) {
  kept_orchard_owners = tx.keeps_rule(
    "only its grower changes an orchard",
    changes_own_orchards(before, after, tx.user_id),
  )
  proved require kept_orchard_owners

  kept_orchards = tx.keeps_rule(
    "an orchard is never removed",
    after.orchards.all_changes(before.orchards, (_, _, row) => row is not none),
  )
  proved require kept_orchards
}

fn changes_own_orchards(before: State, after: State, user_id: Str) -> Bool {
  after.orchards.all_old_rows(before.orchards, row => row.owner == user_id)
    and after.orchards.all_new_values(before.orchards, row => row.owner, id => id == user_id)
}

// While an orchard has fewer closed seasons than it had, no change alters what it is as closed.
spec fn keeps_closed_plans(before: State, after: State) -> Bool {
  every id: Text {
    if on_record.orchard(before, id) is some(was) and on_record.orchard(after, id) is some(now) {
      closed = on_record.closed_plan(was)
      now.past_seasons.size >= closed.past_seasons.size or now.before_reopening == closed
    }
  }
}

fn check_treatments(before: State, after: State, edit tx: Tx) {
  kept_treatment_owners = tx.keeps_rule(
    "only its grower records an orchard's treatments",
    changes_own_treatments(before, after, tx.user_id),
  )
  proved require kept_treatment_owners

  kept_treatments = tx.keeps_rule(
    "a treatment is never erased or edited, except to void it",
    keeps_treatments(before, after, access.writer_for(tx)),
  )
  proved require kept_treatments
}

fn changes_own_treatments(before: State, after: State, user_id: Str) -> Bool {
  after.treatments.all_changes(before.treatments, ((orchard, _), _, row) => {
    row?.owner == user_id and after.orchards.get(orchard)?.owner == user_id
  })
}

fn keeps_treatments(before: State, after: State, writer: access.Viewer) -> Bool {
  after.treatments.all_changes(before.treatments, (_, old_row, new_row) => {
    was = writer.open(old_row else return true) else return false
    now = writer.open(new_row else return false) else return false
    was == Treatment { ..now, voided: none }
  })
}
