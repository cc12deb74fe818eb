// The routes by which staff send a picking's bins to a buyer.
import error
import json { Json }
import server/http { Created, Reply, Request, Response, SignedIn }
import server/private_rows { Private }
import server/saved_state { Tx }
import server/verbs { Verbs }
import ./access { Viewer }
import ./facts
import ./on_record
import ./paging { Page, Wanted }
import ./recalls { ShipmentView }
import ./records { Bins, Picking, Shipment }
import ./rulebook { Code }
import ./spray_log { SprayLog }
import ./state { database, State }

pub fn add_routes(edit router: http.Router<Text>) {
  router.read("GET /orchards/:id/pickings/:picking_id/shipments", list)
  router.write("POST /orchards/:id/pickings/:picking_id/shipments", send)
}

fn list(
  caller: SignedIn<Text>,
  request: Request,
  id: Str,
  picking_id: Str,
  wanted: Wanted,
) -> Page<ShipmentView> {
  database.read(request, state => {
    viewer = access.viewer_for(caller)
    picking = access.find_picking(state, viewer, id, picking_id)
    views = recalls.judge(state, viewer, id, [(picking_id, picking)])
    end = views.find_where(shown => shown.id == wanted.from) else views.size
    paging.cut(views[..end].reversed(), wanted.limit, shown => shown.id)
  })
}

data Order is Json { buyer: Code, bins: Bins }

// It's not for staff alone, since another grower has to get 404 and not 403.
fn send(
  caller: SignedIn<Text>,
  request: Request,
  id: Str,
  picking_id: Str,
  order: Order,
) -> Response {
  database.write(request, caller, (state, tx) => {
    shipment = add_shipment(edit state, edit tx, id, picking_id, order)
    Created(recalls.view(id, picking_id, shipment, recall: false)).respond()
  })
}

fn add_shipment(
  edit state: State,
  edit tx: Tx,
  orchard_id: Str,
  picking_id: Str,
  order: Order,
) -> Shipment {
  claim if succeeds {
    result.buyer == order.buyer
      and result.bins == order.bins
      and on_record.picking(state, orchard_id, picking_id)?.shipments.last() == result
  }

  var (picking, grower) = access.picking_for_staff(state, tx, orchard_id, picking_id)
  if not is_taker(order.buyer, state, access.writer_for(tx), orchard_id, picking) {
    fail error.conflict("that buyer wouldn't take this picking", code: "buyer_refuses")
  }

  if order.bins > picking.bins_left() {
    fail error.conflict("too few of its bins are left", code: "not_enough_bins")
  }

  shipment = Shipment {
    id: tx.new_id(),
    buyer: order.buyer,
    bins: order.bins,
    edition: state.current_edition(),
    shipped_at: tx.now,
    shipped_by: tx.user_id,
  }

  picking.shipments.push(shipment)
  spec saved = picking
  state.pickings.put((orchard_id, picking_id), Private(grower, picking))
  prove identical(on_record.picking(state, orchard_id, picking_id), some(saved))
  shipment
}

fn is_taker(buyer: Code, state: State, staff: Viewer, orchard_id: Str, picking: Picking) -> Bool {
  claim if succeeds and result {
    picking.voided is none
      and on_record.is_taker(buyer, state.current_rules(), state, orchard_id, picking.picked_on)
  }

  if picking.voided is not none { return false }
  (rules, crop) = (state.current_rules(), facts.crop_of(state, staff, orchard_id, :as_it_stands))
  lot = access.find_orchard(state, staff, orchard_id).lot_on(picking.picked_on)
  SprayLog(rules, crop.sprays).takers(lot).has(buyer)
}
