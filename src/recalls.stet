// Which shipments are recalled. That isn't stored, so a late record, a voiding or a corrected
// product shows at once.
import json { Json }
import server/http { Request, SignedIn }
import server/verbs { Verbs }
import ./access { Viewer }
import ./crop { Crop, Lot, Spray }
import ./facts
import ./meaning
import ./on_record
import ./paging { Page, Wanted }
import ./preview
import ./records { Bins, Orchard, Picking, Shipment }
import ./rulebook { Code, Rulebook }
import ./spray_log { SprayLog }
import ./state { database, State }
import ./time_limits

pub fn add_routes(edit router: http.Router<Text>) {
  router.with(time_limits.for_every_orchard, group => group.read("GET /recalls", list))
}

pub data ShipmentView is Json {
  id: Text,
  orchard: Text,
  picking: Text,
  buyer: Code,
  bins: Bins,
  edition: Int,
  shipped_at: Moment,
  shipped_by: Text,
  recall: Bool,
}

pub fn view(orchard: Str, picking: Str, shipment: Shipment, recall: Bool) -> ShipmentView {
  Shipment { id, buyer, bins, edition, shipped_at, shipped_by } = shipment
  ShipmentView { id, orchard, picking, buyer, bins, edition, shipped_at, shipped_by, recall }
}

// `shown` is this shipment, and is recalled just if its buyer wouldn't take the lot under the
// limits of the shipment's own edition, given what the products are now known to contain.
spec fn shows(
  shown: ShipmentView,
  sent: Shipment,
  state: State,
  sprays: [Spray],
  lot: Lot,
) -> Bool {
  opaque
  ShipmentView { id, buyer, bins, edition, shipped_at, shipped_by, .. } = shown
  sent == Shipment { id, buyer, bins, edition, shipped_at, shipped_by } and any own: Rulebook {
    rules = Rulebook { products: state.current_rules().products, buyers: own.buyers }
    on_record.is_edition(own, state, edition)
      and shown.recall == not meaning.would_take(rules, sprays, lot, buyer)
  }
}

// `shown` is one of this picking's shipments.
spec fn is_from(
  shown: ShipmentView,
  entry: (Text, Picking),
  state: State,
  sprays: [Spray],
  plan: Orchard,
) -> Bool {
  shown.picking == entry.0 and any sent in entry.1.shipments {
    shows(shown, sent, state, sprays, on_record.lot(plan, entry.1.picked_on))
  }
}

spec fn is_among(views: [ShipmentView], picking_id: Str, sent: Shipment) -> Bool {
  any shown in views { shown.picking == picking_id and shown.id == sent.id }
}

// The shipments of these pickings of one orchard, by picking and oldest first. It takes one edition
// at a time, since reading one is slow and keeping them all could take too much memory.
pub fn judge(
  state: State,
  viewer: Viewer,
  orchard_id: Str,
  pickings: [(Text, Picking)],
) -> List<ShipmentView> {
  claim if succeeds {
    every entry in pickings {
      every sent in entry.1.shipments { is_among(result, entry.0, sent) }
    }
  }

  claim if succeeds and result.size > 0 {
    viewer.may_see(state, orchard_id)
      and on_record.orchard(state, orchard_id) is some(plan)
      and any crop: Crop {
        on_record.is_crop(crop, state, orchard_id, :as_it_stands) and every shown in result {
          shown.orchard == orchard_id
            and any entry in pickings { is_from(shown, entry, state, crop.sprays, plan) }
        }
      }
  }

  editions = editions_of(pickings)
  if editions.is_empty() { return [] }

  crop = facts.crop_of(state, viewer, orchard_id, :as_it_stands)
  orchard = access.find_orchard(state, viewer, orchard_id)
  var views = List<ShipmentView>()
  for done, edition in editions {
    invariant every entry in pickings {
      every sent in entry.1.shipments {
        not editions[..done].has(sent.edition) or is_among(views, entry.0, sent)
      }
    }

    invariant every shown in views {
      shown.orchard == orchard_id
        and any entry in pickings { is_from(shown, entry, state, crop.sprays, orchard) }
    }

    views.append(judge_under(state, edition, orchard_id, orchard, crop.sprays, pickings))
  }

  views.sort_by(shown => (shown.picking[..], shown.id[..]))
  views
}

fn editions_of(pickings: [(Text, Picking)]) -> List<Int> {
  claim every entry in pickings {
    every sent in entry.1.shipments { result.has(sent.edition) }
  }

  var editions = Set<Int>()
  for done, (_, picking) in pickings {
    invariant every entry in pickings[..done] {
      every sent in entry.1.shipments { editions.has(sent.edition) }
    }

    editions.extend(picking.shipments.map(sent => sent.edition))
  }

  editions.keys()
}

// Just the shipments that were made under this edition.
fn judge_under(
  state: State,
  edition: Int,
  orchard_id: Str,
  orchard: Orchard,
  sprays: [Spray],
  pickings: [(Text, Picking)],
) -> List<ShipmentView> {
  claim every entry in pickings {
    every sent in entry.1.shipments { sent.edition != edition or is_among(result, entry.0, sent) }
  }

  claim every shown in result {
    shown.orchard == orchard_id
      and any entry in pickings { is_from(shown, entry, state, sprays, orchard) }
  }

  (current, own) = (state.current_rules(), state.rules_of(edition))
  log = SprayLog.across(products_from: current, buyers_from: own, sprays: sprays)
  var views = List<ShipmentView>()
  for done, (id, picking) in pickings {
    invariant every entry in pickings[..done] {
      every sent in entry.1.shipments { sent.edition != edition or is_among(views, entry.0, sent) }
    }

    invariant every shown in views {
      shown.orchard == orchard_id
        and any entry in pickings { is_from(shown, entry, state, sprays, orchard) }
    }

    shipments = picking.shipments.filter(sent => sent.edition == edition)
    if shipments.is_empty() { continue }
    takers = log.takers(orchard.lot_on(picking.picked_on))
    judged = shipments.map(sent => view(orchard_id, id, sent, recall: not takers.has(sent.buyer)))
    views.append(judged)
  }

  views
}

fn list(caller: SignedIn<Text>, request: Request, wanted: Wanted) -> Page<ShipmentView> {
  database.read(request, state => page_of(state, access.viewer_for(caller), wanted))
}

// A cursor has the ids of the last recall that was shown, which needn't still be one.
fn cursor_after(shown: ShipmentView) -> Text { "{shown.orchard}-{shown.picking}-{shown.id}" }

// As in other lists, anything that isn't a cursor asks for the first page.
fn read_cursor(text: Str) -> (Str, Str, Str) {
  [orchard, picking, shipment] = text.split('-').list() else return ("", "", "")
  (orchard, picking, shipment)
}

fn page_of(state: State, viewer: Viewer, wanted: Wanted) -> Page<ShipmentView> {
  last = read_cursor(wanted.from)
  orchards = if viewer.only_grower() is some(grower) {
    state.orchards.all_with_key(it => it.grower, grower).from(last.0).keys()
  } else {
    state.orchards.all().from(last.0).keys()
  }

  var found = List<ShipmentView>()
  for id in orchards {
    for shown in take judge(state, viewer, id, facts.pickings_of(state, viewer, id)) {
      if shown.recall and (id[..], shown.picking[..], shown.id[..]) > last { found.push(shown) }
    }

    if found.size > wanted.limit { break }
  }

  paging.cut(found, wanted.limit, cursor_after)
}
