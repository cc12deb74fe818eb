// The stored data, and the rules that every change to it has to pass.
import server/private_rows { Private }
import server/saved_state { Tx }
import server/store
import ./access
import ./changes { Changes }
import ./crop { Day }
import ./on_record
import ./records { Orchard, Treatment }
import ./roles { Role }
import ./rulebook { Buyer, Code, Product, Rulebook }

pub type Remark = Text where it.size <= 2_000, "must have at most 2,000 bytes"

pub data Edition { rules: Frozen<Rulebook>, note: Remark, released_at: Moment, released_by: Text }

pub data OrchardIndexes { grower: store.Index<Text> }

pub OrchardIndexes is store.Indexes<Text, Private<Orchard>> {
  fn add_keys(edit self, _id: Text, orchard: Private<Orchard>) { @grower.add(orchard.owner) }
}

pub data Notice { orchard_name: Text, harvest_date: Day, issued_at: Moment, changes: Changes }
pub data NoticeIndexes { grower: store.Index<Text> }

pub NoticeIndexes is store.Indexes<(Int, Text), Private<Notice>> {
  fn add_keys(edit self, _key: (Int, Text), notice: Private<Notice>) { @grower.add(notice.owner) }
}

// The notices that an edition still owes: for the orchards after `done_through`, up to the last one
// that there was at its release.
pub data NoticeRun { due: Moment, done_through: Text = "", last_orchard: Text }
pub data RunIndexes { due: store.Due }

pub RunIndexes is store.Indexes<Int, NoticeRun> {
  fn add_keys(edit self, _edition: Int, run: NoticeRun) { @due.add(run.due) }
}

// A `Private` row's owner is the grower. Only access.stet can look inside one.
pub type State {
  pub inviters: store.Table<Text, Text> = store.Table(),  // the manager behind each open invitation
  pub editions: store.Table<Int, Edition> = store.Table(),  // numbered from 1
  pub draft_products: store.Table<Code, Product> = store.Table(),
  pub draft_buyers: store.Table<Code, Buyer> = store.Table(),
  pub orchards: store.Table<Text, Private<Orchard>, store.InMemory, OrchardIndexes> = store.Table(),
  pub treatments: store.Table<(Text, Text), Private<Treatment>> = store.Table(),  // orchard, id
  // By edition and orchard, so an orchard can't get two notices of one edition.
  pub notices: store.Table<(Int, Text), Private<Notice>, store.InMemory, NoticeIndexes> =
    store.Table(),
  pub notice_runs: store.Table<Int, NoticeRun, store.InMemory, RunIndexes> = store.Table(),
  pub readonly revision: Int = 0,  // goes up with every change that could alter a preview
}

pub State is store.Tables

pub const database = saved_state.Database<State>.new()

// What the next edition would say if it were released now.
pub fn State.draft(self) -> Rulebook {
  claim on_record.is_draft(result, self)

  Rulebook { products: @draft_products.all().to_map(), buyers: @draft_buyers.all().to_map() }
}

// The number of the edition that's in force, which is 0 before the first release.
pub fn State.current_edition(self) -> Int { @editions.size() }

// Before the first edition there are no rules, so nothing is permitted.
pub fn State.rules_of(self, edition: Int) -> Frozen<Rulebook> {
  claim on_record.is_edition(result, self, edition)

  if edition == 0 {
    return Frozen.of(Rulebook { products: Map(), buyers: Map() })
  }

  (@editions.get(edition) else panic("editions are numbered without gaps")).rules
}

pub fn State.current_rules(self) -> Frozen<Rulebook> {
  claim on_record.is_edition(result, self, @editions.count_in(:all))

  @rules_of(@current_edition())
}

pub State is saved_state.Stored {
  keeps_members = true

  fn add_to_change(before: State, edit after: State, edit _tx: Tx) { after.count_revision(before) }

  fn rules(before: State, after: State, edit tx: Tx) {
    // A new table won't compile until it's listed here. Give it a rule, and if a preview reads it,
    // add it to `count_revision`.
    State {
      inviters: _,
      editions: _,
      draft_products: _,
      draft_buyers: _,
      orchards: _,
      treatments: _,
      notices: _,
      notice_runs: _,
      revision: _,
    } = after

    guard_draft(before, after, edit tx)
    guard_editions(before, after, edit tx)
    guard_orchards(before, after, edit tx)
    guard_treatments(before, after, edit tx)
    guard_notices(before, after, edit tx)
  }
}

// A release trusts a fingerprint for as long as the revision stays the same.
fn State.count_revision(edit self, before: State) {
  is_same = @has_same_draft(before)
    and @current_edition() == before.current_edition()
    and @orchards.all_changes(before.orchards, (_, _, _) => false)
    and @treatments.all_changes(before.treatments, (_, _, _) => false)
  if not is_same { @revision += 1 }
}

fn State.has_same_draft(self, before: State) -> Bool {
  @draft_products.all_changes(before.draft_products, (_, _, _) => false)
    and @draft_buyers.all_changes(before.draft_buyers, (_, _, _) => false)
}

fn guard_draft(before: State, after: State, edit tx: Tx) {
  by_staff = tx.role >= Role.technician.rank or after.has_same_draft(before)
  tx.guard_rule("only staff edit the draft", by_staff)

  // Without its product, a treatment would stop counting toward its ingredients' limits.
  keeps_products = after.draft_products.all_changes(before.draft_products, (code, _, product) => {
    product is not none or not after.current_rules().products.has(code)
  })

  tx.guard_rule(
    "a released product stays listed",
    keeps_products,
    message: "A released product can't be removed, since its treatments still have to count.",
  )

  tx.guard_rule(
    "there are at most 1,000 products",
    after.draft_products.size() <= 1_000,
    message: "The draft has too many products.",
  )

  tx.guard_rule(
    "there are at most 100 buyers",
    after.draft_buyers.size() <= 100,
    message: "The draft has too many buyers.",
  )
}

fn guard_editions(before: State, after: State, edit tx: Tx) {
  are_fixed = after.editions.all_old_rows(before.editions, _ => false)
  tx.guard_rule("a released edition never changes", are_fixed)

  by_manager = after.editions.all_changes(before.editions, (number, _, _) => {
    tx.role >= Role.manager.rank and number == before.current_edition() + 1
  })

  tx.guard_rule("only a manager releases, and only the next edition", by_manager)
}

fn guard_orchards(before: State, after: State, edit tx: Tx) {
  by_grower = after.orchards.all_old_rows(before.orchards, row => row.owner == tx.user_id)
    and after.orchards.all_new_values(before.orchards, row => row.owner, id => id == tx.user_id)
  tx.guard_rule("only its grower changes an orchard", by_grower)

  tx.guard_rule(
    "a grower has at most 1,000 orchards",
    after.orchards.count_by(it => it.grower, tx.user_id) <= 1_000,
    message: "You have too many orchards.",
  )
}

fn guard_treatments(before: State, after: State, edit tx: Tx) {
  by_grower = after.treatments.all_changes(before.treatments, ((orchard, _), _, row) => {
    row?.owner == tx.user_id and after.orchards.get(orchard)?.owner == tx.user_id
  })

  tx.guard_rule("only its grower records an orchard's treatments", by_grower)

  writer = access.writer_for(tx)
  are_kept = after.treatments.all_changes(before.treatments, (_, old_row, new_row) => {
    was = writer.open(old_row else return true) else return false
    now = writer.open(new_row else return false) else return false
    was == Treatment { ..now, voided: none }
  })

  tx.guard_rule("a treatment is never erased or edited, except to void it", are_kept)

  tx.guard_rule(
    "an orchard has at most 10,000 treatments",
    after.treatments.all_changes(before.treatments, ((orchard, _), _, _) => {
      after.treatments.count_under(orchard) <= 10_000
    }),
    message: "The orchard has too many treatments.",
  )
}

fn guard_notices(before: State, after: State, edit tx: Tx) {
  tx.guard_rule("a notice never changes", after.notices.all_old_rows(before.notices, _ => false))

  to_grower = after.notices.all_changes(before.notices, ((_, orchard), _, notice) => {
    notice?.owner == after.orchards.get(orchard)?.owner
  })

  tx.guard_rule("a notice goes to its orchard's grower", to_grower)
}
