// The routes by which growers record their orchards, intended buyers, harvest dates and seasons.
import error
import json { Json }
import server/http { Created, Reply, Request, Response, SignedIn }
import server/private_rows { Private }
import server/saved_state { Tx }
import server/verbs { Verbs }
import ./access { Viewer }
import ./calendar
import ./crop { Day }
import ./facts
import ./paging { Page, Wanted }
import ./records { Buyers, Orchard, Season }
import ./rulebook { Code, Name }
import ./state { database, max_seasons, State }

pub fn add_routes(edit router: http.Router<Text>) {
  router.read("GET /orchards", list)
  router.read("GET /orchards/:id", show)
  router.write("POST /orchards", create)
  router.write("PUT /orchards/:id", update)
  router.write("POST /orchards/:id/seasons", close_season)
  router.write("DELETE /orchards/:id/seasons/:last_picked", reopen_season)
}

data OrchardView is Json {
  id: Text,
  grower: Text,
  name: Text,
  buyers: Buyers,
  harvest_date: Day,
  past_seasons: List<Season>,
}

fn view(id: Str, grower: Str, orchard: Orchard) -> OrchardView {
  Orchard { name, buyers, harvest_date, past_seasons, .. } = orchard
  OrchardView { id, grower, name, buyers, harvest_date, past_seasons }
}

fn view_stored(viewer: Viewer, id: Str, stored: Private<Orchard>) -> OrchardView? {
  view(id, stored.owner, try viewer.open(stored))
}

fn list(caller: SignedIn<Text>, request: Request, wanted: Wanted) -> Page<OrchardView> {
  database.read(request, state => {
    viewer = access.viewer_for(caller)
    var rows = state.orchards.all_by(it => it.grower)
    if viewer.only_grower() is some(grower) { rows = rows.from(grower).through(grower) }
    paging.of(rows.page(wanted.from, wanted.limit, (id, stored) => view_stored(viewer, id, stored)))
  })
}

fn show(caller: SignedIn<Text>, id: Str) -> OrchardView {
  stored = error.found(database.state().orchards.get(id))
  error.found(view_stored(access.viewer_for(caller), id, stored))
}

data Plan is Json { name: Name, buyers: Buyers, harvest_date: Day }

fn create(caller: SignedIn<Text>, request: Request, plan: Plan) -> Response {
  database.write(request, caller, (state, tx) => {
    check_buyers(state, plan.buyers, already_intended: [])
    id = tx.new_id()
    orchard = Orchard { name: plan.name, buyers: plan.buyers, harvest_date: plan.harvest_date }
    state.orchards.insert(id, Private(tx.user_id, orchard))
    Created(view(id, tx.user_id, orchard)).respond()
  })
}

fn update(caller: SignedIn<Text>, request: Request, id: Str, plan: Plan) -> Response {
  database.write(request, caller, (state, tx) => {
    var orchard = access.own_orchard(state, tx, id)
    check_buyers(state, plan.buyers, already_intended: orchard.buyers)
    check_open(orchard, plan.harvest_date)
    orchard.name = plan.name
    orchard.buyers = plan.buyers
    orchard.harvest_date = plan.harvest_date
    save(edit state, tx, id, orchard)
  })
}

data Closing is Json { last_picked: Day, next_harvest_date: Day }

// Starts the counts again from the day after `last_picked`. That day has to have come, so that a
// spray which today's guide permits always counts toward that guide.
fn close_season(caller: SignedIn<Text>, request: Request, id: Str, closing: Closing) -> Response {
  today = calendar.today()
  Closing { last_picked, next_harvest_date } = closing
  database.write(request, caller, (state, tx) => {
    var orchard = access.own_orchard(state, tx, id)
    if not (orchard.harvest_date <= last_picked < today) {
      fail error.conflict(
        "picking has to end from the harvest date to yesterday",
        code: "not_picked",
      )
    }

    season = orchard.past_seasons.size
    orchard.close_season(last_picked, next_harvest_date)
    check_open(orchard, next_harvest_date)

    // The store refuses one season too many, and that refusal comes first.
    if season < max_seasons and was_picked_after(state, tx, id, season, last_picked) {
      fail error.conflict("this season has a picking after that day", code: "picked_later")
    }

    save(edit state, tx, id, orchard)
  })
}

// A later season's pickings don't count, or a reopened season couldn't be closed as it was.
fn was_picked_after(state: State, tx: Tx, id: Str, season: Int, day: Day) -> Bool {
  facts.pickings_of(state, access.writer_for(tx), id).any(((_, picking)) => {
    picking.voided is none and picking.season == season and picking.picked_on > day
  })
}

// Undoes the latest closing. The path names its date, so that a repeated request can't undo two.
fn reopen_season(caller: SignedIn<Text>, request: Request, id: Str, last_picked: Day) -> Response {
  database.write(request, caller, (state, tx) => {
    var orchard = access.own_orchard(state, tx, id)
    latest = error.found(orchard.last_season_end())
    if latest != last_picked { fail error.not_found("that isn't the latest season") }
    orchard.reopen_season()
    save(edit state, tx, id, orchard)
  })
}

// For a treatment or a picking.
pub fn check_record_date(orchard: Orchard, day: Day, today: Day) {
  check_open(orchard, day)
  error.check(day <= today, "that day hasn't come yet", code: "future_date")
}

fn check_open(orchard: Orchard, day: Day) {
  if orchard.is_closed_on(day) {
    fail error.conflict("that day is in a season that has been closed", code: "season_closed")
  }
}

fn save(edit state: State, tx: Tx, id: Str, orchard: Orchard) -> Response {
  state.orchards.put(id, Private(tx.user_id, orchard))
  http.json_of(200, view(id, tx.user_id, orchard))
}

// A buyer whom an edition has dropped may stay in a plan, but can't be added to one.
fn check_buyers(state: State, buyers: [Code], already_intended: [Code]) {
  error.check(Set.of(buyers).size == buyers.size, "a buyer is named twice", code: "repeated_buyer")
  rules = state.current_rules()
  are_known = buyers.all(buyer => rules.buyers.has(buyer) or already_intended.has(buyer))
  error.check(are_known, "a buyer isn't in the current edition", code: "unlisted_buyer")
}
