// The routes by which growers record their orchards, intended buyers and harvest dates.
import error
import json { Json }
import server/http { Created, Reply, Request, Response, SignedIn }
import server/private_rows { Private }
import server/saved_state { Tx }
import server/verbs { Verbs }
import ./access { Viewer }
import ./crop { Day }
import ./paging { Page, Wanted }
import ./records { Buyers, Orchard }
import ./rulebook { Code, Name }
import ./state { database, State }

pub fn add_routes(edit router: http.Router<Text>) {
  router.read("GET /orchards", list)
  router.read("GET /orchards/:id", show)
  router.write("POST /orchards", create)
  router.write("PUT /orchards/:id", update)
}

data OrchardView is Json { id: Text, grower: Text, name: Text, buyers: Buyers, harvest_date: Day }

fn view(id: Str, grower: Str, orchard: Orchard) -> OrchardView {
  Orchard { name, buyers, harvest_date } = orchard
  OrchardView { id, grower, name, buyers, harvest_date }
}

fn view_stored(viewer: Viewer, id: Str, stored: Private<Orchard>) -> OrchardView? {
  view(id, stored.owner, try viewer.open(stored))
}

fn list(caller: SignedIn<Text>, request: Request, wanted: Wanted) -> Page<OrchardView> {
  database.read(request, state => {
    viewer = access.viewer_for(caller)
    var rows = state.orchards.all_by(it => it.grower)
    if viewer.only_grower() is some(grower) { rows = rows.from(grower).through(grower) }
    paging.of(rows.page(wanted.from, wanted.limit, (id, stored) => view_stored(viewer, id, stored)))
  })
}

fn show(caller: SignedIn<Text>, id: Str) -> OrchardView {
  stored = error.found(database.state().orchards.get(id))
  error.found(view_stored(access.viewer_for(caller), id, stored))
}

data Plan is Json { name: Name, buyers: Buyers, harvest_date: Day }

fn create(caller: SignedIn<Text>, request: Request, plan: Plan) -> Response {
  database.write(request, caller, (state, tx) => {
    check_buyers(state, plan.buyers, already_intended: [])
    id = tx.new_id()
    orchard = Orchard { name: plan.name, buyers: plan.buyers, harvest_date: plan.harvest_date }
    state.orchards.insert(id, Private(tx.user_id, orchard))
    Created(view(id, tx.user_id, orchard)).respond()
  })
}

fn update(caller: SignedIn<Text>, request: Request, id: Str, plan: Plan) -> Response {
  database.write(request, caller, (state, tx) => {
    var orchard = access.own_orchard(state, tx, id)
    check_buyers(state, plan.buyers, already_intended: orchard.buyers)
    orchard.name = plan.name
    orchard.buyers = plan.buyers
    orchard.harvest_date = plan.harvest_date
    save(edit state, tx, id, orchard)
  })
}

fn save(edit state: State, tx: Tx, id: Str, orchard: Orchard) -> Response {
  state.orchards.put(id, Private(tx.user_id, orchard))
  http.json_of(200, view(id, tx.user_id, orchard))
}

// A buyer whom an edition has dropped may stay in a plan, but can't be added to one.
fn check_buyers(state: State, buyers: [Code], already_intended: [Code]) {
  error.check(Set.of(buyers).size == buyers.size, "a buyer is named twice", code: "repeated_buyer")
  rules = state.current_rules()
  are_known = buyers.all(buyer => rules.buyers.has(buyer) or already_intended.has(buyer))
  error.check(are_known, "a buyer isn't in the current edition", code: "unlisted_buyer")
}
