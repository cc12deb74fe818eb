// What every change has to do about releases and their notices. `State.rules` has these proved for
// each route and job. They never run, since they read whole tables.
import ./changes { Changes }
import ./crop { Fruit }
import ./meaning
import ./on_record
import ./rulebook { Code, Rulebook }
import ./state { Notice, State }
import ./ways { Way }

spec fn releases(before: State, after: State, edition: Int) -> Bool {
  before.editions.row(edition) is none and after.editions.row(edition) is not none
}

pub spec fn releases_the_draft_or_a_listing(before: State, after: State) -> Bool {
  every number: Int {
    if before.editions.row(number) is none and after.editions.row(number) is some(edition) {
      on_record.is_draft(edition.rules, before)
        or any code: Code { is_listing(edition.rules, before, after, code) }
    }
  }
}

// `rules` are the current edition's with one new product, which harms no fruit. That product is in
// the draft, whose other rows are as they were.
pub spec fn is_listing(rules: Rulebook, before: State, after: State, code: Code) -> Bool {
  product = after.draft_products.row(code) else return false
  keeps_the_draft = every other: Code {
    after.draft_buyers.row(other) == before.draft_buyers.row(other)
      and (other == code or after.draft_products.row(other) == before.draft_products.row(other))
  }

  keeps_the_draft and any current: Rulebook {
    on_record.is_edition(current, before, before.editions.count_in(:all))
      and not current.products.has(code)
      and meaning.is_with_product(rules, current, code, product)
      and harms_no_fruit(current, rules, before)
  }
}

pub spec fn harms_no_fruit(current: Rulebook, next: Rulebook, state: State) -> Bool {
  every id: Text {
    state.orchards.row(id) is none or does_no_harm_to(id, current, next, state)
  }
}

pub spec fn does_no_harm_to(id: Str, current: Rulebook, next: Rulebook, state: State) -> Bool {
  every way: Way { does_no_harm_in(way, id, current, next, state) }
}

pub spec fn does_harm_to(id: Str, current: Rulebook, next: Rulebook, state: State) -> Bool {
  any way: Way { does_harm_in(way, id, current, next, state) }
}

pub spec fn does_no_harm_in(
  way: Way,
  id: Str,
  current: Rulebook,
  next: Rulebook,
  state: State,
) -> Bool {
  opaque
  not on_record.is_judged(state, id, way) or any fruit: Fruit {
    on_record.is_fruit(fruit, state, id, way)
      and meaning.does_no_harm(current, next, fruit.crop, fruit.stock)
  }
}

// This isn't just `not does_no_harm_in`, since both have to find the fruit that's on record.
pub spec fn does_harm_in(
  way: Way,
  id: Str,
  current: Rulebook,
  next: Rulebook,
  state: State,
) -> Bool {
  opaque
  on_record.is_judged(state, id, way) and any fruit: Fruit {
    on_record.is_fruit(fruit, state, id, way)
      and not meaning.does_no_harm(current, next, fruit.crop, fruit.stock)
  }
}

// A release trusts a fingerprint while the revision stays the same. So that never goes back, and
// moves on with any change to a row that a preview reads.
pub spec fn counts_revisions(before: State, after: State) -> Bool {
  has_same_draft = every code: Code {
    after.draft_products.row(code) == before.draft_products.row(code)
      and after.draft_buyers.row(code) == before.draft_buyers.row(code)
  }

  has_same_editions = every number: Int {
    after.editions.row(number) == before.editions.row(number)
  }

  has_same_orchards = every id: Text { after.orchards.row(id) == before.orchards.row(id) }
  has_same_treatments = every key: (Text, Text) {
    after.treatments.row(key) == before.treatments.row(key)
  }

  has_same_pickings = every key: (Text, Text) {
    after.pickings.row(key) == before.pickings.row(key)
  }

  has_same_records = has_same_orchards and has_same_treatments and has_same_pickings
  if has_same_draft and has_same_editions and has_same_records {
    after.revision >= before.revision
  } else {
    after.revision > before.revision
  }
}

// The job has yet to look at this orchard for this edition.
pub spec fn is_queued(state: State, edition: Int, orchard: Str) -> Bool {
  run = state.notice_runs.row(edition) else return false
  state.orchards.row(orchard) is not none and run.done_through < orchard <= run.last_orchard
}

// No orchard's id is empty, but a proof doesn't know that.
pub spec fn has_queued_all(state: State, edition: Int) -> Bool {
  every id: Text {
    if id != "" and state.orchards.row(id) is not none { is_queued(state, edition, id) }
  }
}

pub spec fn queues_every_orchard(before: State, after: State) -> Bool {
  every edition: Int {
    if releases(before, after, edition) { has_queued_all(after, edition) }
  }
}

// An orchard leaves the queue only with the notice that it's owed, and gets one in no other way.
pub spec fn settles_notices(before: State, after: State) -> Bool {
  every edition: Int {
    every id: Text {
      if before.notices.row((edition, id)) is none {
        if is_queued(before, edition, id) and not is_queued(after, edition, id) {
          is_owed(on_record.notice(after, edition, id), before, edition, id)
        } else {
          after.notices.row((edition, id)) is none
        }
      }
    }
  }
}

// `notice` says what the edition changes for the orchard in each way, and is none just when that's
// nothing in either.
pub spec fn is_owed(notice: Notice?, state: State, edition: Int, id: Str) -> Bool {
  opaque
  orchard = on_record.orchard(state, id) else return false
  sent = notice else return every way: Way { are_told(none, way, state, edition, id) }
  is_only_as_closed = sent.as_closed is not none
    and sent.changes == changes.nothing
    and are_told(none, :as_it_stands, state, edition, id)
  sent.orchard_name == orchard.name
    and sent.harvest_date == orchard.harvest_date
    and (is_only_as_closed or are_told(sent.changes, :as_it_stands, state, edition, id))
    and are_told(sent.as_closed, :as_closed, state, edition, id)
}

pub spec fn are_told(told: Changes?, way: Way, state: State, edition: Int, id: Str) -> Bool {
  opaque
  if not on_record.is_judged(state, id, way) { return told is none }
  any fruit: Fruit {
    on_record.is_fruit(fruit, state, id, way) and any was: Rulebook {
      on_record.is_edition(was, state, edition - 1) and any now: Rulebook {
        on_record.is_edition(now, state, edition)
          and changes.are_changes(told, was, now, fruit.crop, fruit.stock)
      }
    }
  }
}
