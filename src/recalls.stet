// Which shipments are recalled. That isn't stored, so a late record or a voiding shows at once.
import json { Json }
import server/http { Request, SignedIn }
import server/verbs { Verbs }
import ./access { Viewer }
import ./on_record
import ./paging { Page, Wanted }
import ./preview
import ./records { Bins, Picking, Shipment }
import ./rulebook { Code }
import ./spray_log { SprayLog }
import ./state { database, State }

pub fn add_routes(edit router: http.Router<Text>) {
  router.with(preview.slow, group => group.read("GET /recalls", list))
}

pub data ShipmentView is Json {
  id: Text,
  orchard: Text,
  picking: Text,
  buyer: Code,
  bins: Bins,
  edition: Int,
  shipped_at: Moment,
  shipped_by: Text,
  recall: Bool,
}

pub fn view(orchard: Str, picking: Str, shipment: Shipment, recall: Bool) -> ShipmentView {
  Shipment { id, buyer, bins, edition, shipped_at, shipped_by } = shipment
  ShipmentView { id, orchard, picking, buyer, bins, edition, shipped_at, shipped_by, recall }
}

// The shipments of these pickings of one orchard, by picking and oldest first. It takes one edition
// at a time, since reading one is slow and keeping them all could take too much memory.
pub fn judge(
  state: State,
  viewer: Viewer,
  orchard_id: Str,
  pickings: [(Text, Picking)],
) -> List<ShipmentView> {
  editions =
    Set.of(pickings.flat_map(((_, picking)) => picking.shipments.map(sent => sent.edition)))
  if editions.is_empty() { return [] }

  crop = access.crop_of(state, viewer, orchard_id)
  orchard = access.find_orchard(state, viewer, orchard_id)
  var views = List<ShipmentView>()
  for edition in editions {
    rules = state.rules_of(edition)
    log = SprayLog(rules, crop.sprays)
    for (id, picking) in pickings {
      shipments = picking.shipments.filter(sent => sent.edition == edition)
      if shipments.is_empty() { continue }
      takers = log.takers(orchard.lot_on(picking.picked_on))
      views.append(
        shipments.map(sent => view(orchard_id, id, sent, recall: not takers.has(sent.buyer)))
      )
    }
  }

  views.sort_by(shown => (shown.picking[..], shown.id[..]))
  views
}

fn list(caller: SignedIn<Text>, request: Request, wanted: Wanted) -> Page<ShipmentView> {
  database.read(request, state => page_of(state, access.viewer_for(caller), wanted))
}

// A cursor has the ids of the last recall that was shown, which needn't still be one.
fn cursor_after(shown: ShipmentView) -> Text { "{shown.orchard}-{shown.picking}-{shown.id}" }

// As in other lists, anything that isn't a cursor asks for the first page.
fn read_cursor(text: Str) -> (Str, Str, Str) {
  [orchard, picking, shipment] = text.split('-').list() else return ("", "", "")
  (orchard, picking, shipment)
}

fn page_of(state: State, viewer: Viewer, wanted: Wanted) -> Page<ShipmentView> {
  last = read_cursor(wanted.from)
  orchards = if viewer.only_grower() is some(grower) {
    state.orchards.all_with_key(it => it.grower, grower).from(last.0).keys()
  } else {
    state.orchards.all().from(last.0).keys()
  }

  var found = List<ShipmentView>()
  for id in orchards {
    for shown in take judge(state, viewer, id, access.pickings_of(state, viewer, id)) {
      if shown.recall and (id[..], shown.picking[..], shown.id[..]) > last { found.push(shown) }
    }

    if found.size > wanted.limit { break }
  }

  paging.cut(found, wanted.limit, cursor_after)
}
