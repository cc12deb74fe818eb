// How much may be stored.
part of state

// The routes leave these refusals to the store, which replies 409 with the message.
fn check_sizes(before: State, after: State, edit tx: Tx) {
  tx.guard_rule(
    "there are at most 1,000 products",
    after.draft_products.size() <= 1_000,
    message: "The draft has too many products.",
  )

  tx.guard_rule(
    "there are at most 100 buyers",
    after.draft_buyers.size() <= 100,
    message: "The draft has too many buyers.",
  )

  tx.guard_rule(
    "a grower has at most 1,000 orchards",
    after.orchards.count_by(it => it.grower, tx.user_id) <= 1_000,
    message: "You have too many orchards.",
  )

  tx.guard_rule(
    "an orchard has at most 10,000 treatments",
    after.treatments.all_changes(before.treatments, ((orchard, _), _, _) => {
      after.treatments.count_under(orchard) <= 10_000
    }),
    message: "The orchard has too many treatments.",
  )

  tx.guard_rule(
    "an orchard has at most 1,000 pickings",
    after.pickings.all_changes(before.pickings, ((orchard, _), _, _) => {
      after.pickings.count_under(orchard) <= 1_000
    }),
    message: "The orchard has too many pickings.",
  )

  tx.guard_rule(
    "a picking has at most 100 shipments",
    after.pickings.all_changes(before.pickings, (_, _, row) => {
      shipments_in(row, access.writer_for(tx)).size <= 100
    }),
    message: "The picking has too many shipments.",
  )

  tx.guard_rule(
    "an orchard closes at most 200 seasons",
    limits_seasons(before, after, access.writer_for(tx)),
    message: "The orchard has too many closed seasons.",
  )
}

pub const max_seasons = 200

// An orchard that was saved with more can still be changed.
fn limits_seasons(before: State, after: State, writer: access.Viewer) -> Bool {
  after.orchards.all_changes(before.orchards, (_, old_row, new_row) => {
    season_count(new_row, writer) <= max(season_count(old_row, writer), max_seasons)
  })
}

fn season_count(row: Private<Orchard>?, writer: access.Viewer) -> Int {
  writer.open(row else return 0)?.past_seasons.size else 0
}
