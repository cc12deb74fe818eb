// How pickings, shipments and write-offs may change.
part of state

fn check_pickings(before: State, after: State, edit tx: Tx) {
  writer = access.writer_for(tx)
  kept_picking_owners = tx.keeps_rule(
    "only its grower records or voids an orchard's pickings",
    changes_own_pickings(before, after, writer, tx.user_id),
  )
  proved require kept_picking_owners

  kept_pickings = tx.keeps_rule(
    "a picking is never erased, and its grower's part is never edited, except to void it",
    keeps_pickings(before, after, writer),
  )
  proved require kept_pickings

  kept_shipments = tx.keeps_rule(
    "only staff ship, and a shipment is never edited or removed",
    keeps_shipments(before, after, writer),
  )
  proved require kept_shipments

  kept_write_offs = tx.keeps_rule(
    "only staff write bins off, and a write-off is never edited or removed",
    keeps_write_offs(before, after, writer),
  )
  proved require kept_write_offs

  kept_bins = tx.keeps_rule(
    "no more bins are shipped and written off than were picked, and none of a voided picking",
    uses_only_picked_bins(before, after, writer),
  )
  proved require kept_bins
}

// The picking without the packhouse's records, which are all that staff may change.
fn growers_part(picking: Picking) -> Picking {
  Picking { ..picking, shipments: [], written_off: none }
}

fn changes_own_pickings(before: State, after: State, writer: access.Viewer, user_id: Str) -> Bool {
  after.pickings.all_changes(before.pickings, ((orchard, _), old_row, row) => {
    (row?.owner == user_id and after.orchards.get(orchard)?.owner == user_id)
      or keeps_the_growers_part(old_row, row, writer)
  })
}

fn keeps_the_growers_part(
  old_row: Private<Picking>?,
  new_row: Private<Picking>?,
  writer: access.Viewer,
) -> Bool {
  was = writer.open(old_row else return false) else return false
  now = writer.open(new_row else return false) else return false
  old_row?.owner == new_row?.owner and growers_part(was) == growers_part(now)
}

fn keeps_pickings(before: State, after: State, writer: access.Viewer) -> Bool {
  after.pickings.all_changes(before.pickings, (_, old_row, new_row) => {
    was = writer.open(old_row else return true) else return false
    now = writer.open(new_row else return false) else return false
    growers_part(was) == Picking { ..growers_part(now), voided: none }
  })
}

fn keeps_shipments(before: State, after: State, writer: access.Viewer) -> Bool {
  after.pickings.all_changes(before.pickings, (_, old_row, new_row) => {
    (was, now) = (shipments_in(old_row, writer), shipments_in(new_row, writer))
    was == now or (writer.is_staff and was.size < now.size and was[..] == now[..was.size])
  })
}

fn shipments_in(row: Private<Picking>?, writer: access.Viewer) -> List<Shipment> {
  writer.open(row else return [])?.shipments else []
}

fn keeps_write_offs(before: State, after: State, writer: access.Viewer) -> Bool {
  after.pickings.all_changes(before.pickings, (_, old_row, new_row) => {
    (was, now) = (write_off_in(old_row, writer), write_off_in(new_row, writer))
    was == now or (writer.is_staff and was is none)
  })
}

fn write_off_in(row: Private<Picking>?, writer: access.Viewer) -> WriteOff? {
  (try writer.open(try row)).written_off
}

fn uses_only_picked_bins(before: State, after: State, writer: access.Viewer) -> Bool {
  after.pickings.all_changes(before.pickings, (_, _, row) => {
    picking = writer.open(row else return true) else return false
    if picking.voided is not none {
      return picking.shipments.is_empty() and picking.written_off is none
    }

    unshipped = picking.bins - picking.shipments.sum(shipment => shipment.bins)
    if picking.written_off is some(rest) { rest.bins == unshipped } else { unshipped >= 0 }
  })
}

// Each new shipment is under the current edition, to a buyer who would take its picking.
spec fn ships_only_to_takers(before: State, after: State) -> Bool {
  every key: (Text, Text) {
    if on_record.picking(after, key.0, key.1) is some(picking) {
      earlier = on_record.picking(before, key.0, key.1)?.shipments.size else 0
      every at, shipment in picking.shipments {
        at < earlier or on_record.may_ship(shipment, before, key.0, picking.picked_on)
      }
    }
  }
}
