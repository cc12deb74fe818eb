// While a season is reopened, an edition can still harm the later seasons' fruit. So previews,
// notices and listings judge such an orchard in two ways.
import ./access { Viewer }
import ./crop { Fruit }
import ./facts
import ./on_record
import ./records { ClosedPlan, Orchard }
import ./state { State }

// `as_closed` goes by the plan from before the first of the reopenings, and by today's records.
pub type Way = as_it_stands | as_closed

pub fn seen(take orchard: Orchard, way: Way) -> Orchard {
  claim result == on_record.seen(orchard, way)

  if way is :as_it_stands { return orchard }
  ClosedPlan { buyers, harvest_date, past_seasons } = orchard.before_reopening else return orchard
  Orchard { name: orchard.name, buyers, harvest_date, past_seasons, before_reopening: none }
}

// Returns none if the orchard isn't judged in this way.
pub fn fruit_to_judge(state: State, viewer: Viewer, id: Str, way: Way) -> Fruit? {
  claim succeeds == viewer.may_see(state, id)
  claim if succeeds { (result is not none) == on_record.is_judged(state, id, way) }
  claim if succeeds and result is some(fruit) { on_record.is_fruit(fruit, state, id, way) }

  is_judged = match way {
    :as_it_stands => true
    :as_closed => access.find_orchard(state, viewer, id).before_reopening is not none
  }

  if is_judged { facts.fruit_of(state, viewer, id, way) } else { none }
}
