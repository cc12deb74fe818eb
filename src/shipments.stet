// The routes by which staff send a picking's bins to a buyer.
import error
import json { Json }
import server/http { Created, Reply, Request, Response, SignedIn }
import server/private_rows { Private }
import server/saved_state { Tx }
import server/verbs { Verbs }
import ./access { Viewer }
import ./on_record
import ./paging { Page, Wanted }
import ./records { Bins, Picking, Shipment }
import ./rulebook { Code }
import ./spray_log { SprayLog }
import ./state { database, State }

pub fn add_routes(edit router: http.Router<Text>) {
  router.read("GET /orchards/:id/pickings/:picking_id/shipments", list)
  router.write("POST /orchards/:id/pickings/:picking_id/shipments", send)
}

data ShipmentView is Json {
  id: Text,
  buyer: Code,
  bins: Bins,
  edition: Int,
  shipped_at: Moment,
  shipped_by: Text,
}

fn view(shipment: Shipment) -> ShipmentView {
  Shipment { id, buyer, bins, edition, shipped_at, shipped_by } = shipment
  ShipmentView { id, buyer, bins, edition, shipped_at, shipped_by }
}

fn list(
  caller: SignedIn<Text>,
  request: Request,
  id: Str,
  picking_id: Str,
  wanted: Wanted,
) -> Page<ShipmentView> {
  database.read(request, state => {
    shipments = access.find_picking(state, access.viewer_for(caller), id, picking_id).shipments
    end = shipments.find_where(shipment => shipment.id == wanted.from) else shipments.size
    views = shipments[..end].reversed().map(shipment => view(shipment))
    paging.cut(views, wanted.limit, shown => shown.id)
  })
}

data Order is Json { buyer: Code, bins: Bins }

// It's not for staff alone, since another grower has to get 404 and not 403.
fn send(
  caller: SignedIn<Text>,
  request: Request,
  id: Str,
  picking_id: Str,
  order: Order,
) -> Response {
  database.write(request, caller, (state, tx) => {
    Created(view(add_shipment(edit state, edit tx, id, picking_id, order))).respond()
  })
}

fn add_shipment(
  edit state: State,
  edit tx: Tx,
  orchard_id: Str,
  picking_id: Str,
  order: Order,
) -> Shipment {
  staff = access.writer_for(tx)
  var picking = access.find_picking(state, staff, orchard_id, picking_id)
  access.check_role(tx, :technician)
  if not is_taker(order.buyer, state, staff, orchard_id, picking) {
    fail error.conflict("that buyer wouldn't take this picking", code: "buyer_refuses")
  }

  if order.bins > picking.bins_left() {
    fail error.conflict("too few of its bins are left", code: "not_enough_bins")
  }

  shipment = Shipment {
    id: tx.new_id(),
    buyer: order.buyer,
    bins: order.bins,
    edition: state.current_edition(),
    shipped_at: tx.now,
    shipped_by: tx.user_id,
  }

  picking.shipments.push(shipment)
  key = (orchard_id, picking_id)
  grower = (state.pickings.get(key) else panic("it was just found")).owner
  state.pickings.put(key, Private(grower, picking))
  shipment
}

fn is_taker(buyer: Code, state: State, staff: Viewer, orchard_id: Str, picking: Picking) -> Bool {
  if picking.voided is not none { return false }
  (rules, crop) = (state.current_rules(), access.crop_of(state, staff, orchard_id))
  lot = access.find_orchard(state, staff, orchard_id).lot_on(picking.picked_on)
  SprayLog(rules, crop.sprays).takers(lot).has(buyer)
}
