// The stored data, and the rules that every change to it has to pass.
import server/private_rows { Private }
import server/saved_state { Tx }
import server/store
import ./access
import ./changes { Changes }
import ./crop { Day }
import ./on_record
import ./records { Orchard, Picking, Shipment, Treatment, WriteOff }
import ./release_rules
import ./roles { Role }
import ./rulebook { Buyer, Code, Product, Rulebook }

pub type Remark = Text where it.size <= 2_000, "must have at most 2,000 bytes"

pub data Edition { rules: Frozen<Rulebook>, note: Remark, released_at: Moment, released_by: Text }

pub data OrchardIndexes { grower: store.Index<Text> }

pub OrchardIndexes is store.Indexes<Text, Private<Orchard>> {
  fn add_keys(edit self, _id: Text, orchard: Private<Orchard>) { @grower.add(orchard.owner) }
}

// `as_closed` has the changes that a reopened orchard would be told of as closed, if there are any.
pub data Notice {
  orchard_name: Text,
  harvest_date: Day,
  issued_at: Moment,
  changes: Changes,
  as_closed: Changes? = none,
}

pub data NoticeIndexes { grower: store.Index<Text> }

pub NoticeIndexes is store.Indexes<(Int, Text), Private<Notice>> {
  fn add_keys(edit self, _key: (Int, Text), notice: Private<Notice>) { @grower.add(notice.owner) }
}

// The notices that an edition still owes: for the orchards after `done_through`, up to the last one
// that there was at its release.
pub data NoticeRun { due: Moment, done_through: Text = "", last_orchard: Text }
pub data RunIndexes { due: store.Due }

pub RunIndexes is store.Indexes<Int, NoticeRun> {
  fn add_keys(edit self, _edition: Int, run: NoticeRun) { @due.add(run.due) }
}

// A `Private` row's owner is the grower. Only access.stet can look inside one.
pub type State {
  pub inviters: store.Table<Text, Text> = store.Table(),  // the manager behind each open invitation
  pub editions: store.Table<Int, Edition> = store.Table(),  // numbered from 1
  pub draft_products: store.Table<Code, Product> = store.Table(),
  pub draft_buyers: store.Table<Code, Buyer> = store.Table(),
  pub orchards: store.Table<Text, Private<Orchard>, store.InMemory, OrchardIndexes> = store.Table(),
  pub treatments: store.Table<(Text, Text), Private<Treatment>> = store.Table(),  // orchard, id
  pub pickings: store.Table<(Text, Text), Private<Picking>> = store.Table(),      // orchard, id
  // By edition and orchard, so an orchard can't get two notices of one edition.
  pub notices: store.Table<(Int, Text), Private<Notice>, store.InMemory, NoticeIndexes> =
    store.Table(),
  pub notice_runs: store.Table<Int, NoticeRun, store.InMemory, RunIndexes> = store.Table(),
  pub readonly revision: Int = 0,          // goes up with every change that could alter a preview
  pub readonly approved_edition: Int = 0,  // the latest that was previewed, or found harmless
}

pub State is store.Tables

pub const database = saved_state.Database<State>.new()

// What the next edition would say if it were released now.
pub fn State.draft(self) -> Rulebook {
  claim on_record.is_draft(result, self)

  Rulebook { products: @draft_products.all().to_map(), buyers: @draft_buyers.all().to_map() }
}

// The number of the edition that's in force, which is 0 before the first release.
pub fn State.current_edition(self) -> Int { @editions.size() }

// Before the first edition there are no rules, so nothing is permitted.
pub fn State.rules_of(self, edition: Int) -> Frozen<Rulebook> {
  claim on_record.is_edition(result, self, edition)

  if edition == 0 {
    return Frozen.of(Rulebook { products: Map(), buyers: Map() })
  }

  (@editions.get(edition) else panic("editions are numbered without gaps")).rules
}

pub fn State.current_rules(self) -> Frozen<Rulebook> {
  claim on_record.is_edition(result, self, @editions.count_in(:all))

  @rules_of(@current_edition())
}

// Lets this edition be released. main.stet keeps it for the code that has checked the fingerprint,
// or that a new product harms no fruit.
pub fn State.approve(edit self, edition: Int) { @approved_edition = edition }

pub State is saved_state.Stored {
  keeps_members = true

  fn add_to_change(before: State, edit after: State, edit _tx: Tx) { after.count_revision(before) }

  fn rules(before: State, after: State, edit tx: Tx) {
    // A new table won't compile until it's listed here. Give it a rule, and if a preview reads it,
    // add it to `count_revision`.
    State {
      inviters: _,
      editions: _,
      draft_products: _,
      draft_buyers: _,
      orchards: _,
      treatments: _,
      pickings: _,
      notices: _,
      notice_runs: _,
      revision: _,
      approved_edition: _,
    } = after

    writer = access.writer_for(tx)
    guard_requests(before, after, edit tx)

    kept_draft = tx.keeps_rule(
      "only staff edit the draft",
      tx.role >= Role.technician.rank or after.has_same_draft(before),
    )
    proved require kept_draft

    kept_editions = tx.keeps_rule(
      "a released edition never changes",
      after.editions.all_old_rows(before.editions, _ => false),
    )
    proved require kept_editions

    kept_release = tx.keeps_rule(
      "only a manager releases, and only the next edition",
      may_release(before, after, tx.role),
    )
    proved require kept_release

    kept_approval = tx.keeps_rule(
      "a release needs its preview's fingerprint, or to be found harmless",
      after.editions.all_changes(
        before.editions,
        (number, _, _) => number == after.approved_edition,
      ),
    )
    proved require kept_approval

    kept_orchard_owners = tx.keeps_rule(
      "only its grower changes an orchard",
      changes_own_orchards(before, after, tx.user_id),
    )
    proved require kept_orchard_owners

    kept_orchards = tx.keeps_rule(
      "an orchard is never removed",
      after.orchards.all_changes(before.orchards, (_, _, row) => row is not none),
    )
    proved require kept_orchards

    kept_treatment_owners = tx.keeps_rule(
      "only its grower records an orchard's treatments",
      changes_own_treatments(before, after, tx.user_id),
    )
    proved require kept_treatment_owners

    kept_treatments = tx.keeps_rule(
      "a treatment is never erased or edited, except to void it",
      keeps_treatments(before, after, writer),
    )
    proved require kept_treatments

    kept_picking_owners = tx.keeps_rule(
      "only its grower records or voids an orchard's pickings",
      changes_own_pickings(before, after, writer, tx.user_id),
    )
    proved require kept_picking_owners

    kept_pickings = tx.keeps_rule(
      "a picking is never erased or edited, except to void it",
      keeps_pickings(before, after, writer),
    )
    proved require kept_pickings

    kept_shipments = tx.keeps_rule(
      "only staff ship, and a shipment is never edited or removed",
      keeps_shipments(before, after, writer),
    )
    proved require kept_shipments

    kept_write_offs = tx.keeps_rule(
      "only staff write bins off, and a write-off is never edited or removed",
      keeps_write_offs(before, after, writer),
    )
    proved require kept_write_offs

    kept_bins = tx.keeps_rule(
      "no more bins are shipped and written off than were picked, and none of a voided picking",
      uses_only_picked_bins(before, after, writer),
    )
    proved require kept_bins

    kept_notices = tx.keeps_rule(
      "a notice never changes",
      after.notices.all_old_rows(before.notices, _ => false),
    )
    proved require kept_notices

    kept_notice_owners =
      tx.keeps_rule("a notice goes to its orchard's grower", notifies_growers(before, after))
    proved require kept_notice_owners

    // Only the tests that break rules on purpose skip these. package.stet lets no route do so.
    if not tx.skips_proof {
      proved require release_rules.releases_the_draft_or_a_listing(before, after)
      proved require release_rules.keeps_closed_plans(before, after)
      proved require release_rules.counts_revisions(before, after)
      proved require release_rules.queues_every_orchard(before, after)
      proved require release_rules.settles_notices(before, after)
      proved require ships_only_to_takers(before, after)
    }
  }
}

// A release trusts a fingerprint for as long as the revision stays the same.
fn State.count_revision(edit self, before: State) {
  is_same = @has_same_draft(before)
    and @current_edition() == before.current_edition()
    and @orchards.all_changes(before.orchards, (_, _, _) => false)
    and @treatments.all_changes(before.treatments, (_, _, _) => false)
    and @pickings.all_changes(before.pickings, (_, _, _) => false)
  if not is_same { @revision += 1 }
}

fn State.has_same_draft(self, before: State) -> Bool {
  @draft_products.all_changes(before.draft_products, (_, _, _) => false)
    and @draft_buyers.all_changes(before.draft_buyers, (_, _, _) => false)
}

// The routes leave these refusals to the store, which replies 409 with the message.
fn guard_requests(before: State, after: State, edit tx: Tx) {
  // Without its product, a treatment would stop counting toward its ingredients' limits.
  keeps_products = after.draft_products.all_changes(before.draft_products, (code, _, product) => {
    product is not none or not after.current_rules().products.has(code)
  })

  tx.guard_rule(
    "a released product stays listed",
    keeps_products,
    message: "A released product can't be removed, since its treatments still have to count.",
  )

  tx.guard_rule(
    "there are at most 1,000 products",
    after.draft_products.size() <= 1_000,
    message: "The draft has too many products.",
  )

  tx.guard_rule(
    "there are at most 100 buyers",
    after.draft_buyers.size() <= 100,
    message: "The draft has too many buyers.",
  )

  tx.guard_rule(
    "a grower has at most 1,000 orchards",
    after.orchards.count_by(it => it.grower, tx.user_id) <= 1_000,
    message: "You have too many orchards.",
  )

  tx.guard_rule(
    "an orchard has at most 10,000 treatments",
    after.treatments.all_changes(before.treatments, ((orchard, _), _, _) => {
      after.treatments.count_under(orchard) <= 10_000
    }),
    message: "The orchard has too many treatments.",
  )

  tx.guard_rule(
    "an orchard has at most 1,000 pickings",
    after.pickings.all_changes(before.pickings, ((orchard, _), _, _) => {
      after.pickings.count_under(orchard) <= 1_000
    }),
    message: "The orchard has too many pickings.",
  )

  tx.guard_rule(
    "a picking has at most 100 shipments",
    after.pickings.all_changes(before.pickings, (_, _, row) => {
      shipments_in(row, access.writer_for(tx)).size <= 100
    }),
    message: "The picking has too many shipments.",
  )

  tx.guard_rule(
    "an orchard closes at most 200 seasons",
    limits_seasons(before, after, access.writer_for(tx)),
    message: "The orchard has too many closed seasons.",
  )
}

pub const max_seasons = 200

// An orchard that was saved with more can still be changed.
fn limits_seasons(before: State, after: State, writer: access.Viewer) -> Bool {
  after.orchards.all_changes(before.orchards, (_, old_row, new_row) => {
    season_count(new_row, writer) <= max(season_count(old_row, writer), max_seasons)
  })
}

fn season_count(row: Private<Orchard>?, writer: access.Viewer) -> Int {
  writer.open(row else return 0)?.past_seasons.size else 0
}

fn may_release(before: State, after: State, role: Int) -> Bool {
  after.editions.all_changes(before.editions, (number, _, _) => {
    role >= Role.manager.rank and number == before.current_edition() + 1
  })
}

fn changes_own_orchards(before: State, after: State, user_id: Str) -> Bool {
  after.orchards.all_old_rows(before.orchards, row => row.owner == user_id)
    and after.orchards.all_new_values(before.orchards, row => row.owner, id => id == user_id)
}

fn changes_own_treatments(before: State, after: State, user_id: Str) -> Bool {
  after.treatments.all_changes(before.treatments, ((orchard, _), _, row) => {
    row?.owner == user_id and after.orchards.get(orchard)?.owner == user_id
  })
}

fn keeps_treatments(before: State, after: State, writer: access.Viewer) -> Bool {
  after.treatments.all_changes(before.treatments, (_, old_row, new_row) => {
    was = writer.open(old_row else return true) else return false
    now = writer.open(new_row else return false) else return false
    was == Treatment { ..now, voided: none }
  })
}

fn changes_own_pickings(before: State, after: State, writer: access.Viewer, user_id: Str) -> Bool {
  after.pickings.all_changes(before.pickings, ((orchard, _), old_row, row) => {
    (row?.owner == user_id and after.orchards.get(orchard)?.owner == user_id)
      or keeps_the_growers_part(old_row, row, writer)
  })
}

fn keeps_the_growers_part(
  old_row: Private<Picking>?,
  new_row: Private<Picking>?,
  writer: access.Viewer,
) -> Bool {
  was = writer.open(old_row else return false) else return false
  now = writer.open(new_row else return false) else return false
  old_row?.owner == new_row?.owner
    and was == Picking { ..now, shipments: was.shipments, written_off: was.written_off }
}

fn keeps_pickings(before: State, after: State, writer: access.Viewer) -> Bool {
  after.pickings.all_changes(before.pickings, (_, old_row, new_row) => {
    was = writer.open(old_row else return true) else return false
    now = writer.open(new_row else return false) else return false
    was == Picking { ..now, voided: none, shipments: was.shipments, written_off: was.written_off }
  })
}

fn keeps_shipments(before: State, after: State, writer: access.Viewer) -> Bool {
  after.pickings.all_changes(before.pickings, (_, old_row, new_row) => {
    (was, now) = (shipments_in(old_row, writer), shipments_in(new_row, writer))
    was == now or (writer.is_staff and was.size < now.size and was[..] == now[..was.size])
  })
}

fn shipments_in(row: Private<Picking>?, writer: access.Viewer) -> List<Shipment> {
  writer.open(row else return [])?.shipments else []
}

fn keeps_write_offs(before: State, after: State, writer: access.Viewer) -> Bool {
  after.pickings.all_changes(before.pickings, (_, old_row, new_row) => {
    (was, now) = (write_off_in(old_row, writer), write_off_in(new_row, writer))
    was == now or (writer.is_staff and was is none)
  })
}

fn write_off_in(row: Private<Picking>?, writer: access.Viewer) -> WriteOff? {
  (try writer.open(try row)).written_off
}

fn uses_only_picked_bins(before: State, after: State, writer: access.Viewer) -> Bool {
  after.pickings.all_changes(before.pickings, (_, _, row) => {
    picking = writer.open(row else return true) else return false
    if picking.voided is not none {
      return picking.shipments.is_empty() and picking.written_off is none
    }

    unshipped = picking.bins - picking.shipments.sum(shipment => shipment.bins)
    if picking.written_off is some(rest) { rest.bins == unshipped } else { unshipped >= 0 }
  })
}

// Each new shipment is under the current edition, to a buyer who would take its picking.
spec fn ships_only_to_takers(before: State, after: State) -> Bool {
  every key: (Text, Text) {
    if on_record.picking(after, key.0, key.1) is some(picking) {
      earlier = on_record.picking(before, key.0, key.1)?.shipments.size else 0
      every at, shipment in picking.shipments {
        at < earlier or on_record.may_ship(shipment, before, key.0, picking.picked_on)
      }
    }
  }
}

fn notifies_growers(before: State, after: State) -> Bool {
  after.notices.all_changes(before.notices, ((_, orchard), _, notice) => {
    notice?.owner == after.orchards.get(orchard)?.owner
  })
}
