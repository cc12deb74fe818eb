// Assembles an orchard's facts from its stored rows, for the calculations to use.
import ./access { Viewer }
import ./crop { Crop, Day, Fruit, Spray, Stored }
import ./on_record
import ./records { Orchard, Picking }
import ./state { State }
import ./ways { Way }

// An orchard's pickings with their ids, oldest first. That includes the voided ones.
pub fn pickings_of(state: State, viewer: Viewer, id: Str) -> List<(Text, Picking)> {
  claim on_record.are_pickings(result, state, id)

  var found = List<(Text, Picking)>()
  for row in state.pickings.all().under(id) {
    invariant found.all_distinct(entry => entry.0)
    invariant every entry in found {
      on_record.picking(state, id, entry.0) == entry.1
        and _rest.rows_left().get((id, entry.0)) is none
    }

    invariant every other: Text {
      on_record.picking(state, id, other) is none
        or _rest.rows_left().get((id, other)) is not none
        or any entry in found { entry.0 == other }
    }

    picking = viewer.open(row.value()) else panic("a picking belongs to its orchard's grower")
    found.push((row.key().1, picking))
  }

  found
}

pub fn was_picked_on(state: State, viewer: Viewer, id: Str, day: Day) -> Bool {
  claim result == on_record.was_picked_on(state, id, day)

  pickings_of(state, viewer, id)
    .any(((_, picking)) => picking.voided is none and picking.picked_on == day)
}

// An orchard's plan, with every treatment that hasn't been voided.
pub fn crop_of(state: State, viewer: Viewer, id: Str, way: Way) -> Crop {
  claim succeeds == viewer.may_see(state, id)
  claim if succeeds { on_record.is_crop(result, state, id, way) }

  orchard = ways.seen(access.find_orchard(state, viewer, id), way)
  var sprays = List<Spray>()
  spec var ids: List<Text> = []
  for row in state.treatments.all().under(id) {
    invariant on_record.come_from(sprays, ids, state, id)
    invariant every other: Text {
      ids.has(other)
        == (on_record.spray(state, id, other) is not none
          and _rest.rows_left().get((id, other)) is none)
    }

    treatment = viewer.open(row.value()) else panic("a treatment belongs to its orchard's grower")
    if treatment.voided is none {
      sprays.push(treatment.spray())
      spec ids = ids + [row.key().1]
    }
  }

  prove on_record.miss_none(ids, state, id)
  Orchard { buyers, harvest_date, .. } = orchard
  Crop { buyers, harvest_date, last_season_end: orchard.last_season_end(), sprays }
}

// An orchard's pickings that have bins left, oldest first.
fn stock_of(state: State, viewer: Viewer, id: Str, way: Way) -> List<Stored> {
  claim succeeds == viewer.may_see(state, id)
  claim if succeeds { on_record.is_stock(result, state, id, way) }

  orchard = ways.seen(access.find_orchard(state, viewer, id), way)
  pickings_of(state, viewer, id).filter_map(((picking_id, picking)) => {
    bins = picking.bins_left()
    if bins > 0 {
      Stored { picking: picking_id, lot: orchard.lot_on(picking.picked_on), bins }
    } else {
      none
    }
  })
}

pub fn fruit_of(state: State, viewer: Viewer, id: Str, way: Way) -> Fruit {
  claim succeeds == viewer.may_see(state, id)
  claim if succeeds { on_record.is_fruit(result, state, id, way) }

  Fruit { crop: crop_of(state, viewer, id, way), stock: stock_of(state, viewer, id, way) }
}
