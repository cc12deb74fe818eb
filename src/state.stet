// The stored data. Every change to it has to pass the rules in this module's parts.
part state_edition_rules, state_orchard_rules, state_picking_rules, state_size_limits

import server/private_rows { Private }
import server/saved_state { Tx }
import server/store
import ./access
import ./changes { Changes }
import ./crop { Day }
import ./on_record
import ./records { Orchard, Picking, Shipment, Treatment, WriteOff }
import ./release_rules
import ./roles { Role }
import ./rulebook { Buyer, Code, Product, Rulebook }

pub type Remark = Text where it.size <= 2_000, "must have at most 2,000 bytes"

pub data Edition { rules: Frozen<Rulebook>, note: Remark, released_at: Moment, released_by: Text }

pub data OrchardIndexes { grower: store.Index<Text> }

pub OrchardIndexes is store.Indexes<Text, Private<Orchard>> {
  fn add_keys(edit self, _id: Text, orchard: Private<Orchard>) { @grower.add(orchard.owner) }
}

// `as_closed` has the changes that a reopened orchard would be told of as closed, if there are any.
pub data Notice {
  orchard_name: Text,
  harvest_date: Day,
  issued_at: Moment,
  changes: Changes,
  as_closed: Changes? = none,
}

pub data NoticeIndexes { grower: store.Index<Text> }

pub NoticeIndexes is store.Indexes<(Int, Text), Private<Notice>> {
  fn add_keys(edit self, _key: (Int, Text), notice: Private<Notice>) { @grower.add(notice.owner) }
}

// The notices that an edition still owes: for the orchards after `done_through`, up to the last one
// that there was at its release.
pub data NoticeRun { due: Moment, done_through: Text = "", last_orchard: Text }
pub data RunIndexes { due: store.Due }

pub RunIndexes is store.Indexes<Int, NoticeRun> {
  fn add_keys(edit self, _edition: Int, run: NoticeRun) { @due.add(run.due) }
}

// A `Private` row's owner is the grower. Only access.stet can look inside one.
pub type State {
  pub inviters: store.Table<Text, Text> = store.Table(),  // the manager behind each open invitation
  pub editions: store.Table<Int, Edition> = store.Table(),  // numbered from 1
  pub draft_products: store.Table<Code, Product> = store.Table(),
  pub draft_buyers: store.Table<Code, Buyer> = store.Table(),
  pub orchards: store.Table<Text, Private<Orchard>, store.InMemory, OrchardIndexes> = store.Table(),
  pub treatments: store.Table<(Text, Text), Private<Treatment>> = store.Table(),  // orchard, id
  pub pickings: store.Table<(Text, Text), Private<Picking>> = store.Table(),      // orchard, id
  // By edition and orchard, so an orchard can't get two notices of one edition.
  pub notices: store.Table<(Int, Text), Private<Notice>, store.InMemory, NoticeIndexes> =
    store.Table(),
  pub notice_runs: store.Table<Int, NoticeRun, store.InMemory, RunIndexes> = store.Table(),
  pub readonly revision: Int = 0,          // goes up with every change that could alter a preview
  pub readonly approved_edition: Int = 0,  // the latest that was previewed, or found harmless
}

pub State is store.Tables

pub const database = saved_state.Database<State>.new()

// What the next edition would say if it were released now.
pub fn State.draft(self) -> Rulebook {
  claim on_record.is_draft(result, self)

  Rulebook { products: @draft_products.all().to_map(), buyers: @draft_buyers.all().to_map() }
}

// The number of the edition that's in force, which is 0 before the first release.
pub fn State.current_edition(self) -> Int { @editions.size() }

// Before the first edition there are no rules, so nothing is permitted.
pub fn State.rules_of(self, edition: Int) -> Frozen<Rulebook> {
  claim on_record.is_edition(result, self, edition)

  if edition == 0 {
    return Frozen.of(Rulebook { products: Map(), buyers: Map() })
  }

  (@editions.get(edition) else panic("editions are numbered without gaps")).rules
}

pub fn State.current_rules(self) -> Frozen<Rulebook> {
  claim on_record.is_edition(result, self, @editions.count_in(:all))

  @rules_of(@current_edition())
}

// Lets this edition be released. main.stet keeps it for the code that has checked the fingerprint,
// or that a new product harms no fruit.
pub fn State.approve(edit self, edition: Int) { @approved_edition = edition }

pub State is saved_state.Stored {
  keeps_members = true

  fn add_to_change(before: State, edit after: State, edit _tx: Tx) { after.count_revision(before) }

  fn rules(before: State, after: State, edit tx: Tx) {
    // A new table won't compile until it's listed here. Give it a rule, and if a preview reads it,
    // add it to `count_revision`.
    State {
      inviters: _,
      editions: _,
      draft_products: _,
      draft_buyers: _,
      orchards: _,
      treatments: _,
      pickings: _,
      notices: _,
      notice_runs: _,
      revision: _,
      approved_edition: _,
    } = after

    check_editions(before, after, edit tx)
    check_sizes(before, after, edit tx)
    check_orchards(before, after, edit tx)
    check_treatments(before, after, edit tx)
    check_pickings(before, after, edit tx)
    check_notices(before, after, edit tx)

    // Only the tests that break rules on purpose skip these. package.stet lets no route do so.
    if not tx.skips_proof {
      proved require release_rules.releases_the_draft_or_a_listing(before, after)
      proved require keeps_closed_plans(before, after)
      proved require release_rules.counts_revisions(before, after)
      proved require release_rules.queues_every_orchard(before, after)
      proved require release_rules.settles_notices(before, after)
      proved require ships_only_to_takers(before, after)
    }
  }
}

// A release trusts a fingerprint for as long as the revision stays the same.
fn State.count_revision(edit self, before: State) {
  is_same = @has_same_draft(before)
    and @current_edition() == before.current_edition()
    and @orchards.all_changes(before.orchards, (_, _, _) => false)
    and @treatments.all_changes(before.treatments, (_, _, _) => false)
    and @pickings.all_changes(before.pickings, (_, _, _) => false)
  if not is_same { @revision += 1 }
}

fn State.has_same_draft(self, before: State) -> Bool {
  @draft_products.all_changes(before.draft_products, (_, _, _) => false)
    and @draft_buyers.all_changes(before.draft_buyers, (_, _, _) => false)
}
