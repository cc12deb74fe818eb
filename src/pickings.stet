// The routes by which growers record what they have picked, and see who would take it.
import error
import json { Json }
import server/http { Created, Reply, Request, Response, SignedIn }
import server/private_rows { Private }
import server/verbs { Verbs }
import ./access { Viewer }
import ./calendar
import ./crop { Crop, Day, Lot, Spray }
import ./on_record
import ./orchards
import ./paging { Page, Wanted }
import ./picked { BuyerRefusal }
import ./records { Bins, Mistake, Orchard, Picking, Voiding }
import ./rulebook { Code, Rulebook }
import ./spray_log { SprayLog }
import ./state { database, State }

pub fn add_routes(edit router: http.Router<Text>) {
  router.read("GET /orchards/:id/pickings", list)
  router.read("GET /orchards/:id/pickings/:picking_id", show)
  router.write("POST /orchards/:id/pickings", record)
  router.write("POST /orchards/:id/pickings/:picking_id/void", void)
}

// A list leaves out `refusals`.
data PickingView is Json {
  id: Text,
  picked_on: Day,
  bins: Bins,
  bins_left: Int,
  buyers: List<Code>,
  refusals: List<BuyerRefusal>? = none,
  recorded_at: Moment,
  voided: Voiding?,
}

fn view(log: SprayLog, orchard: Orchard, id: Str, picking: Picking) -> PickingView {
  Picking { picked_on, bins, recorded_at, voided, .. } = picking
  buyers: List<Code> = if voided is none { log.takers(orchard.lot_on(picked_on)) } else { [] }
  PickingView { id, picked_on, bins, bins_left: picking.bins_left(), buyers, recorded_at, voided }
}

fn list(caller: SignedIn<Text>, request: Request, id: Str, wanted: Wanted) -> Page<PickingView> {
  database.read(request, state => page_of(state, access.viewer_for(caller), id, wanted))
}

fn page_of(state: State, viewer: Viewer, id: Str, wanted: Wanted) -> Page<PickingView> {
  (rules, crop) = (state.current_rules(), access.crop_of(state, viewer, id))
  (log, orchard) = (SprayLog(rules, crop.sprays), access.find_orchard(state, viewer, id))
  rows = state.pickings.all().under(id).reversed()
  page = rows.page(
    wanted.from,
    wanted.limit,
    (key, stored) => view_stored(log, orchard, viewer, key.1, stored),
  )
  paging.of(page)
}

fn view_stored(
  log: SprayLog,
  orchard: Orchard,
  viewer: Viewer,
  id: Str,
  stored: Private<Picking>,
) -> PickingView? {
  view(log, orchard, id, try viewer.open(stored))
}

fn show(caller: SignedIn<Text>, request: Request, id: Str, picking_id: Str) -> PickingView {
  database.read(request, state => view_alone(state, access.viewer_for(caller), id, picking_id))
}

fn view_alone(state: State, viewer: Viewer, orchard_id: Str, id: Str) -> PickingView {
  (rules, crop) = (state.current_rules(), access.crop_of(state, viewer, orchard_id))
  orchard = access.find_orchard(state, viewer, orchard_id)
  picking = access.find_picking(state, viewer, orchard_id, id)
  refusals: List<BuyerRefusal> = if picking.voided is none {
    picked.refusals(rules, crop.sprays, orchard.lot_on(picking.picked_on))
  } else {
    []
  }

  PickingView { ..view(SprayLog(rules, crop.sprays), orchard, id, picking), refusals }
}

data NewPicking is Json { picked_on: Day, bins: Bins }

// Fruit that nobody would take is recorded too, since it has been picked anyway.
fn record(caller: SignedIn<Text>, request: Request, id: Str, new: NewPicking) -> Response {
  today = calendar.today()
  NewPicking { picked_on, bins } = new
  database.write(request, caller, (state, tx) => {
    orchard = access.own_orchard(state, tx, id)
    orchards.check_record_date(orchard, picked_on, today)
    picking_id = tx.new_id()
    picking = Picking { picked_on, bins, season: orchard.past_seasons.size, recorded_at: tx.now }
    state.pickings.insert((id, picking_id), Private(tx.user_id, picking))
    Created(view_alone(state, access.writer_for(tx), id, picking_id)).respond()
  })
}

fn void(
  caller: SignedIn<Text>,
  request: Request,
  id: Str,
  picking_id: Str,
  mistake: Mistake,
) -> Response {
  database.write(request, caller, (state, tx) => {
    _ = access.own_orchard(state, tx, id)
    var picking = access.find_picking(state, access.writer_for(tx), id, picking_id)
    if picking.voided is not none { fail error.conflict(code: "already_voided") }
    if not picking.shipments.is_empty() {
      fail error.conflict("some of it has been shipped", code: "shipped")
    }

    picking.voided = Voiding { at: tx.now, reason: mistake.reason }
    state.pickings.put((id, picking_id), Private(tx.user_id, picking))
    http.json_of(200, view_alone(state, access.writer_for(tx), id, picking_id))
  })
}
