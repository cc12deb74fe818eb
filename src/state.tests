// These tests break each rule in `State.rules` on purpose. The routes never do, so nothing else
// would notice if a rule were weakened or removed.
import ./samples { day }

const cuprox = Product { name: "Cuprox", ingredients: ["copper"] }
const nordic = Buyer { name: "Nordic", limits: Map() }

fn edition_of(state: State) -> Edition {
  Edition {
    rules: Frozen.of(state.draft()),
    note: "",
    released_at: Moment.epoch(),
    released_by: "meg",
  }
}

fn orchard_of(grower: Str, season_count: Size = 0) -> Private<Orchard> {
  harvest_date = day("2027-06-30")
  season = records.Season { buyers: [], harvest_date, last_picked: harvest_date }
  past_seasons = List.filled(season_count, season)
  Private(grower, Orchard { name: "Block", buyers: [], harvest_date, past_seasons })
}

fn treatment_of(
  grower: Str,
  product: Code = "cuprox",
  voided_for: records.Reason? = none,
) -> Private<Treatment> {
  voided = voided_for.map(reason => records.Voiding { at: Moment.epoch(), reason })
  applied_on = day("2027-01-01")
  Private(grower, Treatment { product, applied_on, recorded_at: Moment.epoch(), voided })
}

// `shipped` has each shipment's bins.
fn picking_of(
  grower: Str,
  bins: Int = 40,
  voided_for: records.Reason? = none,
  shipped: [Int] = [],
  written_off: records.Bins? = none,
) -> Private<Picking> {
  shipments = shipped.map(sent => Shipment {
    id: "",
    buyer: "nordic",
    bins: sent,
    edition: 1,
    shipped_at: Moment.epoch(),
    shipped_by: "tom",
  })

  voided = voided_for.map(reason => records.Voiding { at: Moment.epoch(), reason })
  picked_on = day("2027-01-01")
  Private(grower, Picking {
    picked_on,
    bins,
    season: 0,
    recorded_at: Moment.epoch(),
    voided,
    shipments,
    written_off: written_off.map(culled => WriteOff {
      bins: culled,
      reason: "Juiced",
      at: Moment.epoch(),
      by: "tom",
    }),
  })
}

fn notice_for(grower: Str, orchard_name: Str = "Block") -> Private<Notice> {
  changes = Changes { products: [], markets: [], other_buyers: [] }
  harvest_date = day("2027-06-30")
  Private(grower, Notice { orchard_name, harvest_date, issued_at: Moment.epoch(), changes })
}

fn sample() -> State {
  var state = State {}
  state.draft_products.put("cuprox", cuprox)
  release(edit state, 1)
  state.orchards.put("east", orchard_of("ann"))
  state.treatments.put(("east", "0"), treatment_of("ann"))
  state.pickings.put(("east", "0"), picking_of("ann"))
  state.pickings.put(("east", "shipped"), picking_of("ann", shipped: [10, 20]))
  state.pickings.put(("east", "juiced"), picking_of("ann", written_off: 40))
  state.notices.put((1, "east"), notice_for("ann"))
  state
}

// Returns whether the rules let this person make this edit to the sample.
fn is_allowed(user_id: Str, role: Role, make_edit: fn(edit State)) -> Bool {
  before = sample()
  var after = copy before, tx = saved_state.fake_tx(user_id, Moment.epoch(), role.rank)
  make_edit(edit after)
  saved_state.run_rules(before, after, edit tx)
  tx.broken_rule is none
}

test "only staff edit the draft" {
  expect is_allowed("tom", :technician, state => state.draft_products.put("other", cuprox))
  expect not is_allowed("ann", :grower, state => state.draft_products.put("other", cuprox))
  expect not is_allowed("ann", :grower, state => state.draft_buyers.put("nordic", nordic))
}

test "a released product stays listed" {
  expect not is_allowed("meg", :manager, state => state.draft_products.remove("cuprox"))
}

test "there are at most 1,000 products" {
  total = each(1_000, 1_001)
  expect (total == 1_000) == is_allowed("tom", :technician, state => {
    for i in 1..total { state.draft_products.put("p{i}", cuprox) }
  })
}

test "there are at most 100 buyers" {
  total = each(100, 101)
  expect (total == 100) == is_allowed("tom", :technician, state => {
    for i in 0..total { state.draft_buyers.put("b{i}", nordic) }
  })
}

fn release(edit state: State, number: Int) {
  state.approve(number)
  state.editions.put(number, edition_of(state))
}

test "only a manager releases, and only the next edition" {
  expect is_allowed("meg", :manager, state => release(edit state, 2))
  expect not is_allowed("meg", :manager, state => release(edit state, 3))
  expect not is_allowed("tom", :technician, state => release(edit state, 2))
}

test "not even a manager can insert an edition and queue its notices with no preview" {
  expect not is_allowed("meg", :manager, state => {
    state.editions.insert(2, edition_of(state))
    state.notice_runs.insert(2, NoticeRun { due: Moment.epoch(), last_orchard: "east" })
  })
}

test "a released edition never changes" {
  expect not is_allowed("meg", :manager, state => state.editions.remove(1))
  expect not is_allowed("meg", :manager, state => state.editions.put(1, edition_of(State {})))
}

test "only its grower changes an orchard" {
  expect is_allowed("bo", :grower, state => state.orchards.put("west", orchard_of("bo")))
  expect not is_allowed("bo", :grower, state => state.orchards.put("west", orchard_of("ann")))
  expect not is_allowed("bo", :grower, state => state.orchards.put("east", orchard_of("bo")))
  expect not is_allowed("meg", :manager, state => state.orchards.remove("east"))
}

test "an orchard is never removed, even by its grower" {
  expect not is_allowed("ann", :grower, state => state.orchards.remove("east"))
}

test "a grower has at most 1,000 orchards" {
  total = each(1_000, 1_001)
  expect (total == 1_000) == is_allowed("ann", :grower, state => {
    for i in 1..total { state.orchards.put("{i}", orchard_of("ann")) }
  })
}

test "an orchard closes at most 200 seasons" {
  (id, total) = (each("east", "west"), each(200, 201))
  expect (total == 200)
    == is_allowed("ann", :grower, state => state.orchards.put(id, orchard_of("ann", total)))
}

test "an orchard that was saved with more seasons can be changed, but can't close another" {
  var before = sample()
  before.orchards.put("east", orchard_of("ann", 300))
  total = each(299, 301)
  var after = copy before, tx = saved_state.fake_tx("ann", Moment.epoch(), Role.grower.rank)
  after.orchards.put("east", orchard_of("ann", total))
  saved_state.run_rules(before, after, edit tx)
  expect (tx.broken_rule is none) == (total == 299)
}

fn may_put_treatment(user_id: Str, id: Str, row: Private<Treatment>) -> Bool {
  is_allowed(user_id, :grower, state => state.treatments.put(("east", id), row))
}

test "only its grower records an orchard's treatments" {
  expect may_put_treatment("ann", "1", treatment_of("ann"))
  expect not may_put_treatment("ann", "1", treatment_of("bo"))
  expect not may_put_treatment("bo", "1", treatment_of(each("ann", "bo")))
}

test "a treatment is never erased or edited, except to void it" {
  expect may_put_treatment("ann", "0", treatment_of("ann", voided_for: "mistake"))
  expect not may_put_treatment("ann", "0", treatment_of("ann", "duo", voided_for: "mistake"))
  expect not may_put_treatment("ann", "0", treatment_of("ann", "duo"))
  expect not is_allowed("ann", :grower, state => state.treatments.remove(("east", "0")))
}

test "an orchard has at most 10,000 treatments" {
  total = each(10_000, 10_001)
  expect (total == 10_000) == is_allowed("ann", :grower, state => {
    for i in 1..total { state.treatments.put(("east", "{i}"), treatment_of("ann")) }
  })
}

fn may_put_picking(user_id: Str, role: Role, id: Str, row: Private<Picking>) -> Bool {
  is_allowed(user_id, role, state => state.pickings.put(("east", id), row))
}

test "only its grower records or voids an orchard's pickings" {
  expect may_put_picking("ann", :grower, "1", picking_of("ann"))
  expect not may_put_picking("ann", :grower, "1", picking_of("bo"))
  expect not may_put_picking("bo", each(Role.all), "1", picking_of(each("ann", "bo")))
  expect not may_put_picking("meg", :manager, "0", picking_of("ann", voided_for: "mistake"))
}

test "a picking is never erased, and its grower's part is never edited, except to void it" {
  expect may_put_picking("ann", :grower, "0", picking_of("ann", voided_for: "mistake"))
  expect not may_put_picking("ann", :grower, "0", picking_of("ann", 41, voided_for: "mistake"))
  expect not may_put_picking("ann", :grower, "0", picking_of("ann", 41))
  expect not is_allowed("ann", :grower, state => state.pickings.remove(("east", "0")))
}

test "an orchard has at most 1,000 pickings" {
  total = each(1_000, 1_001)
  expect (total == 1_000) == is_allowed("ann", :grower, state => {
    for i in 3..total { state.pickings.put(("east", "{i}"), picking_of("ann")) }
  })
}

fn may_ship(id: Str, shipped: [Int]) -> Bool {
  may_put_picking("tom", :technician, id, picking_of("ann", shipped: shipped))
}

test "only staff ship, and a shipment is never edited or removed" {
  expect may_ship("shipped", [10, 20, 5])
  expect not may_ship("shipped", [10]) and not may_ship("shipped", [10, 19, 5])
  expect not may_put_picking("ann", :grower, each("0", "new"), picking_of("ann", shipped: [5]))
  expect not may_put_picking("tom", :technician, "0", picking_of("tom", shipped: [5]))
}

test "no more bins are shipped than were picked, and none of a voided picking" {
  expect may_ship("shipped", [10, 20, 10]) and not may_ship("shipped", [10, 20, 11])
  voided = picking_of("ann", voided_for: "mistake", shipped: [10, 20])
  expect not may_put_picking("ann", :grower, "shipped", voided)
}

fn may_write_off(id: Str, shipped: [Int], bins: records.Bins) -> Bool {
  may_put_picking("tom", :technician, id, picking_of("ann", shipped: shipped, written_off: bins))
}

test "only staff write bins off, and a write-off is never edited or removed" {
  expect may_write_off("0", [], 40)
  expect not may_put_picking("ann", :grower, each("0", "new"), picking_of("ann", written_off: 40))
  expect not may_write_off("juiced", [1], 39) and not may_ship("juiced", [])
}

test "a write-off takes just the bins that are left, and none of a voided picking" {
  bins = each(9, 10, 11)
  expect may_write_off("shipped", [10, 20], bins) == (bins == 10)
  expect not may_write_off("juiced", [1], 40)
  voided = picking_of("ann", voided_for: "mistake", written_off: 40)
  expect not may_put_picking("ann", :grower, "juiced", voided)
}

test "a picking has at most 100 shipments" {
  total = each(100, 101)
  row = picking_of("ann", 200, shipped: List.filled(total, 1))
  expect (total == 100) == may_put_picking("ann", :technician, "new", row)
}

test "a notice goes to its orchard's grower, and never changes" {
  expect is_allowed("", :grower, state => state.notices.put((2, "east"), notice_for("ann")))
  expect not is_allowed("", :grower, state => state.notices.put((2, "east"), notice_for("bo")))
  expect not is_allowed(
    "",
    :grower,
    state => state.notices.put((1, "east"), notice_for("ann", "New")),
  )
}

fn revision_after(make_edit: fn(edit State)) -> Int {
  before = sample()
  var after = copy before
  make_edit(edit after)
  after.count_revision(before)
  after.revision
}

test "each change that could alter a preview starts a new revision" {
  expect revision_after(state => state.draft_products.put("other", cuprox)) == 1
  expect revision_after(state => state.draft_buyers.put("nordic", nordic)) == 1
  expect revision_after(state => state.editions.put(2, edition_of(state))) == 1
  expect revision_after(state => state.orchards.put("west", orchard_of("ann"))) == 1
  expect revision_after(state => state.treatments.put(("east", "1"), treatment_of("ann"))) == 1
  expect revision_after(state => state.pickings.put(("east", "1"), picking_of("ann"))) == 1
  expect revision_after(state => state.notices.put((2, "east"), notice_for("ann"))) == 0
}
