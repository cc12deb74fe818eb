// How the draft, the editions and their notices may change.
part of state

fn check_editions(before: State, after: State, edit tx: Tx) {
  // Without its product, a treatment would stop counting toward its ingredients' limits.
  keeps_products = after.draft_products.all_changes(before.draft_products, (code, _, product) => {
    product is not none or not after.current_rules().products.has(code)
  })

  tx.guard_rule(
    "a released product stays listed",
    keeps_products,
    message: "A released product can't be removed, since its treatments still have to count.",
  )

  kept_draft = tx.keeps_rule(
    "only staff edit the draft",
    tx.role >= Role.technician.rank or after.has_same_draft(before),
  )
  proved require kept_draft

  kept_editions = tx.keeps_rule(
    "a released edition never changes",
    after.editions.all_old_rows(before.editions, _ => false),
  )
  proved require kept_editions

  kept_release = tx.keeps_rule(
    "only a manager releases, and only the next edition",
    may_release(before, after, tx.role),
  )
  proved require kept_release

  kept_approval = tx.keeps_rule(
    "a release needs its preview's fingerprint, or to be found harmless",
    after.editions.all_changes(before.editions, (number, _, _) => number == after.approved_edition),
  )
  proved require kept_approval
}

fn may_release(before: State, after: State, role: Int) -> Bool {
  after.editions.all_changes(before.editions, (number, _, _) => {
    role >= Role.manager.rank and number == before.current_edition() + 1
  })
}

fn check_notices(before: State, after: State, edit tx: Tx) {
  kept_notices =
    tx.keeps_rule("a notice never changes", after.notices.all_old_rows(before.notices, _ => false))
  proved require kept_notices

  kept_notice_owners =
    tx.keeps_rule("a notice goes to its orchard's grower", notifies_growers(before, after))
  proved require kept_notice_owners
}

fn notifies_growers(before: State, after: State) -> Bool {
  after.notices.all_changes(before.notices, ((_, orchard), _, notice) => {
    notice?.owner == after.orchards.get(orchard)?.owner
  })
}
