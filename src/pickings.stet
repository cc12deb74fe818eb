// The routes by which growers record what they have picked, and see who would take it, and by which
// staff write off the bins that are left.
import error
import json { Json }
import server/http { Created, Reply, Request, Response, SignedIn }
import server/private_rows { Private }
import server/verbs { Verbs }
import ./access { Viewer }
import ./calendar
import ./crop { Crop, Day, Lot, Spray }
import ./facts
import ./meaning
import ./on_record
import ./orchards
import ./paging { Page, Wanted }
import ./picked { BuyerRefusal }
import ./records { Bins, Explanation, Orchard, Picking, Voiding, WriteOff }
import ./rulebook { Code, Rulebook }
import ./spray_log { SprayLog }
import ./state { database, State }

pub fn add_routes(edit router: http.Router<Text>) {
  router.read("GET /orchards/:id/pickings", list)
  router.read("GET /orchards/:id/pickings/:picking_id", show)
  router.write("POST /orchards/:id/pickings", record)
  router.write("POST /orchards/:id/pickings/:picking_id/void", void)
  router.write("POST /orchards/:id/pickings/:picking_id/write-off", write_off)
}

// A list leaves out `refusals`.
data PickingView is Json {
  id: Text,
  picked_on: Day,
  bins: Bins,
  bins_left: Int,
  buyers: List<Code>,
  refusals: List<BuyerRefusal>? = none,
  recorded_at: Moment,
  voided: Voiding?,
  written_off: WriteOff?,
}

spec fn shows(
  shown: PickingView,
  picking: Picking,
  rules: Rulebook,
  sprays: [Spray],
  lot: Lot,
) -> Bool {
  opaque
  shown.picked_on == picking.picked_on
    and shown.bins == picking.bins
    and shown.bins_left == on_record.bins_left(picking)
    and shown.recorded_at == picking.recorded_at
    and shown.voided == picking.voided
    and shown.written_off == picking.written_off
    and every buyer: Code {
      shown.buyers.has(buyer)
        == (picking.voided is none and meaning.would_take(rules, sprays, lot, buyer))
    }
}

// `shown` is one of the orchard's stored pickings, judged on the orchard's stored records.
spec fn is_on_record(shown: PickingView, state: State, rules: Rulebook, orchard_id: Str) -> Bool {
  opaque
  picking = on_record.picking(state, orchard_id, shown.id) else return false
  plan = on_record.orchard(state, orchard_id) else return false
  lot = on_record.lot(plan, picking.picked_on)
  any crop: Crop {
    on_record.is_crop(crop, state, orchard_id, :as_it_stands)
      and shows(shown, picking, rules, crop.sprays, lot)
      and if shown.refusals is some(refusals) {
        if picking.voided is none {
          picked.are_refusals(refusals, rules, crop.sprays, lot)
        } else {
          refusals.size == 0
        }
      } else {
        true
      }
  }
}

fn view(log: SprayLog, orchard: Orchard, id: Str, picking: Picking) -> PickingView {
  claim result.id == id and result.refusals is none
  claim shows(result, picking, log.rules, log.sprays, on_record.lot(orchard, picking.picked_on))

  Picking { picked_on, bins, recorded_at, voided, written_off, .. } = picking
  buyers: List<Code> = if voided is none { log.takers(orchard.lot_on(picked_on)) } else { [] }
  bins_left = picking.bins_left()
  PickingView { id, picked_on, bins, bins_left, buyers, recorded_at, voided, written_off }
}

fn list(caller: SignedIn<Text>, request: Request, id: Str, wanted: Wanted) -> Page<PickingView> {
  database.read(request, state => page_of(state, access.viewer_for(caller), id, wanted))
}

fn page_of(state: State, viewer: Viewer, id: Str, wanted: Wanted) -> Page<PickingView> {
  claim succeeds == viewer.may_see(state, id)
  claim if succeeds {
    every item in result.items { is_on_record(item, state, state.current_rules(), id) }
  }

  (rules, crop) = (state.current_rules(), facts.crop_of(state, viewer, id, :as_it_stands))
  (log, orchard) = (SprayLog(rules, crop.sprays), access.find_orchard(state, viewer, id))
  rows = state.pickings.all().under(id).reversed()
  ids = rows.page<Text>(wanted.from, wanted.limit, (key, _) => key.1)
  var items = List<PickingView>()
  for picking_id in ids.items {
    invariant every item in items {
      on_record.picking(state, id, item.id) is some(picking)
        and item.refusals is none
        and shows(item, picking, rules, crop.sprays, on_record.lot(orchard, picking.picked_on))
    }

    stored = state.pickings.get((id, picking_id)) else panic("a page has only stored keys")
    picking = viewer.open(stored) else panic("a picking belongs to its orchard's grower")
    items.push(view(log, orchard, picking_id, picking))
  }

  Page { items, next: ids.next }
}

fn show(caller: SignedIn<Text>, request: Request, id: Str, picking_id: Str) -> PickingView {
  database.read(request, state => {
    viewer = access.viewer_for(caller)
    view_alone(state, viewer, id, picking_id, access.find_picking(state, viewer, id, picking_id))
  })
}

fn view_alone(
  state: State,
  viewer: Viewer,
  orchard_id: Str,
  id: Str,
  picking: Picking,
) -> PickingView {
  proved require on_record.picking(state, orchard_id, id) == picking
  claim if succeeds {
    viewer.may_see(state, orchard_id)
      and result.id == id
      and result.refusals is not none
      and is_on_record(result, state, state.current_rules(), orchard_id)
  }

  (rules, crop) = (state.current_rules(), facts.crop_of(state, viewer, orchard_id, :as_it_stands))
  orchard = access.find_orchard(state, viewer, orchard_id)
  refusals: List<BuyerRefusal> = if picking.voided is none {
    picked.refusals(rules, crop.sprays, orchard.lot_on(picking.picked_on))
  } else {
    []
  }

  PickingView { ..view(SprayLog(rules, crop.sprays), orchard, id, picking), refusals }
}

data NewPicking is Json { picked_on: Day, bins: Bins }

// Fruit that nobody would take is recorded too, since it has been picked anyway.
fn record(caller: SignedIn<Text>, request: Request, id: Str, new: NewPicking) -> Response {
  today = calendar.today()
  NewPicking { picked_on, bins } = new
  database.write(request, caller, (state, tx) => {
    orchard = access.own_orchard(state, tx, id)
    orchards.check_record_date(orchard, picked_on, today)
    picking_id = tx.new_id()
    picking = Picking { picked_on, bins, season: orchard.past_seasons.size, recorded_at: tx.now }
    state.pickings.insert((id, picking_id), Private(tx.user_id, picking))
    Created(view_alone(state, access.writer_for(tx), id, picking_id, picking)).respond()
  })
}

fn void(
  caller: SignedIn<Text>,
  request: Request,
  id: Str,
  picking_id: Str,
  why: Explanation,
) -> Response {
  database.write(request, caller, (state, tx) => {
    _ = access.own_orchard(state, tx, id)
    var picking = access.find_picking(state, access.writer_for(tx), id, picking_id)
    if picking.voided is not none { fail error.conflict(code: "already_voided") }
    if not picking.shipments.is_empty() or picking.written_off is not none {
      fail error.conflict("some of it has been shipped or written off", code: "shipped")
    }

    picking.voided = Voiding { at: tx.now, reason: why.reason }
    state.pickings.put((id, picking_id), Private(tx.user_id, picking))
    http.json_of(200, view_alone(state, access.writer_for(tx), id, picking_id, picking))
  })
}

// It's not for staff alone, since another grower has to get 404 and not 403.
fn write_off(
  caller: SignedIn<Text>,
  request: Request,
  id: Str,
  picking_id: Str,
  why: Explanation,
) -> Response {
  database.write(request, caller, (state, tx) => {
    var (picking, grower) = access.picking_for_staff(state, tx, id, picking_id)
    bins = picking.bins_left()
    if bins <= 0 {
      fail error.conflict("none of its bins are left", code: "not_enough_bins")
    }

    picking.written_off = WriteOff { bins, reason: why.reason, at: tx.now, by: tx.user_id }
    state.pickings.put((id, picking_id), Private(grower, picking))
    http.json_of(200, view_alone(state, access.writer_for(tx), id, picking_id, picking))
  })
}
