// What the stored rows say, for claims to use. Like meaning.stet, nothing here runs, and it calls
// none of the code that it judges.
import server/private_rows { Private }
import ./crop { Crop, Day, Fruit, Lot, Spray, Stored }
import ./meaning
import ./records { ClosedPlan, Orchard, Picking, Shipment, Treatment }
import ./rulebook { Code, Rulebook }
import ./state { Notice, State }
import ./ways { Way }

pub spec fn is_draft(rules: Rulebook, state: State) -> Bool {
  every code: Code {
    rules.products.get(code) == state.draft_products.row(code)
      and rules.buyers.get(code) == state.draft_buyers.row(code)
  }
}

// Edition 0 stands for the time before the first release.
pub spec fn is_edition(rules: Rulebook, state: State, number: Int) -> Bool {
  if number == 0 { return rules.products.is_empty() and rules.buyers.is_empty() }
  state.editions.row(number) is some(edition) and identical(rules, edition.rules.value)
}

pub spec fn orchard(state: State, id: Str) -> Orchard? {
  row = try state.orchards.row(id)
  row.read(private_rows.read_as(row.owner))
}

// Every orchard is judged as it stands, and one that has a season reopened is judged as closed too.
pub spec fn is_judged(state: State, id: Str, way: Way) -> Bool {
  way is :as_it_stands or (orchard(state, id) is some(plan) and plan.before_reopening is not none)
}

// The plan that the orchard had when it last had no season reopened, which may be now.
pub spec fn closed_plan(plan: Orchard) -> ClosedPlan {
  Orchard { buyers, harvest_date, past_seasons, .. } = plan
  plan.before_reopening else ClosedPlan { buyers, harvest_date, past_seasons }
}

pub spec fn seen(plan: Orchard, way: Way) -> Orchard {
  if way is :as_it_stands or plan.before_reopening is none { return plan }
  ClosedPlan { buyers, harvest_date, past_seasons } = closed_plan(plan)
  Orchard { name: plan.name, buyers, harvest_date, past_seasons }
}

pub spec fn treatment(state: State, orchard_id: Str, id: Str) -> Treatment? {
  row = try state.treatments.row((orchard_id, id))
  row.read(private_rows.read_as(row.owner))
}

// Returns none if there's no such treatment, or it has been voided.
pub spec fn spray(state: State, orchard_id: Str, id: Str) -> Spray? {
  recorded = try treatment(state, orchard_id, id)
  if recorded.voided is not none { return none }
  Spray { product: recorded.product, on: recorded.applied_on }
}

// Each spray is that of a different treatment of the orchard, and `ids` says which.
pub spec fn come_from(sprays: [Spray], ids: [Text], state: State, orchard_id: Str) -> Bool {
  ids.size == sprays.size and every at, id in ids {
    spray(state, orchard_id, id) == sprays[at] and not ids[..at].has(id)
  }
}

pub spec fn miss_none(ids: [Text], state: State, orchard_id: Str) -> Bool {
  every id: Text { ids.has(id) or spray(state, orchard_id, id) is none }
}

// `crop` has the orchard's plan, and one spray for each of its treatments that hasn't been voided.
pub spec fn is_crop(crop: Crop, state: State, id: Str, way: Way) -> Bool {
  opaque
  row = orchard(state, id) else return false
  plan = seen(row, way)
  crop.buyers == plan.buyers
    and crop.harvest_date == plan.harvest_date
    and crop.last_season_end == plan.past_seasons.last()?.last_picked
    and any ids: List<Text> {
      come_from(crop.sprays, ids, state, id) and miss_none(ids, state, id)
    }
}

pub spec fn picking(state: State, orchard_id: Str, id: Str) -> Picking? {
  row = try state.pickings.row((orchard_id, id))
  row.read(private_rows.read_as(row.owner))
}

pub spec fn are_pickings(entries: [(Text, Picking)], state: State, orchard_id: Str) -> Bool {
  entries.all_distinct(entry => entry.0)
    and (every entry in entries { picking(state, orchard_id, entry.0) == entry.1 })
    and every id: Text {
      picking(state, orchard_id, id) is none or any entry in entries { entry.0 == id }
    }
}

// The orchard has a picking of this day that hasn't been voided.
pub spec fn was_picked_on(state: State, orchard_id: Str, day: Day) -> Bool {
  any id: Text {
    picking(state, orchard_id, id) is some(recorded)
      and recorded.voided is none
      and recorded.picked_on == day
  }
}

pub spec fn bins_left(recorded: Picking) -> Int {
  if recorded.voided is not none or recorded.written_off is not none { return 0 }
  recorded.bins - recorded.shipments.sum(shipment => shipment.bins)
}

// The lot's season follows the last one that had ended before this day.
pub spec fn lot(plan: Orchard, picked_on: Day) -> Lot {
  ended =
    plan.past_seasons.last_where(season => season.last_picked.day_number() < picked_on.day_number())
  Lot { picked_on, last_season_end: ended?.last_picked }
}

// `stock` has each of the orchard's pickings that has bins left, once, and no others.
pub spec fn is_stock(stock: [Stored], state: State, id: Str, way: Way) -> Bool {
  opaque
  row = orchard(state, id) else return false
  plan = seen(row, way)
  misses_none = every picking_id: Text {
    if picking(state, id, picking_id) is some(recorded) and bins_left(recorded) > 0 {
      any stored in stock { stored.picking == picking_id }
    }
  }

  misses_none and stock.all_distinct(stored => stored.picking) and every stored in stock {
    picking(state, id, stored.picking) is some(recorded)
      and stored.lot == lot(plan, recorded.picked_on)
      and stored.bins == bins_left(recorded)
      and stored.bins > 0
  }
}

pub spec fn is_fruit(fruit: Fruit, state: State, id: Str, way: Way) -> Bool {
  is_crop(fruit.crop, state, id, way) and is_stock(fruit.stock, state, id, way)
}

// Going by the orchard's records, the buyer would take its fruit of that day under these rules.
pub spec fn is_taker(buyer: Code, rules: Rulebook, state: State, id: Str, picked_on: Day) -> Bool {
  plan = orchard(state, id) else return false
  any crop: Crop {
    is_crop(crop, state, id, :as_it_stands)
      and meaning.would_take(rules, crop.sprays, lot(plan, picked_on), buyer)
  }
}

pub spec fn may_ship(shipment: Shipment, state: State, orchard_id: Str, picked_on: Day) -> Bool {
  opaque
  shipment.edition == state.editions.count_in(:all) and any rules: Rulebook {
    is_edition(rules, state, shipment.edition)
      and is_taker(shipment.buyer, rules, state, orchard_id, picked_on)
  }
}

pub spec fn notice(state: State, edition: Int, orchard_id: Str) -> Notice? {
  row = try state.notices.row((edition, orchard_id))
  row.read(private_rows.read_as(row.owner))
}
