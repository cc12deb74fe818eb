// One orchard's line in a preview, which says what the draft would do to its fruit.
part preview_line_meaning

import format { Flat }
import json { Json }
import ./access { Viewer }
import ./crop { Crop, Day, Fruit }
import ./facts
import ./impact { Alternative, Comparison, Impact, MarketChange }
import ./losses { Loss }
import ./meaning
import ./on_record
import ./rulebook { Rulebook }
import ./state { State }
import ./ways { Way }

// What the draft does to an orchard that's seen in one way.
pub data Affected is Json {
  orchard: Text,
  name: Text,
  grower: Text,
  harvest_date: Day,
  markets: List<MarketChange>,
  other_buyers: List<Alternative>,
  stranded: Bool,
  pickings: List<Loss>,
}

// `as_closed` is the line that a reopened orchard would get as closed, if it would get one.
pub data Line { as_it_stands: Flat<Affected>, as_closed: Affected? }
pub Line is Json { writes_null = true }

pub fn Line.orchard(self) -> Str { @as_it_stands.value.orchard }

// Returns none if the orchard needs no line in any way that it's judged.
pub fn line_for(id: Str, state: State, staff: Viewer, current: Rulebook, draft: Rulebook) -> Line? {
  claim if staff.is_staff and state.orchards.row(id) is not none { succeeds }
  claim if succeeds {
    if result is some(line) {
      line.orchard() == id and is_true(line, state, current, draft)
    } else {
      needs_no_line(id, state, current, draft)
    }
  }

  as_closed = judge_as_closed(id, state, staff, current, draft)
  Fruit { crop, stock } = facts.fruit_of(state, staff, id, :as_it_stands)
  stands = Comparison(current, draft, crop, stock)
  if stands.needs_no_line() and as_closed is none { return none }
  Line { as_it_stands: Flat(describe(id, state, staff, crop, stands.into_impact())), as_closed }
}

fn judge_as_closed(
  id: Str,
  state: State,
  staff: Viewer,
  current: Rulebook,
  draft: Rulebook,
) -> Affected? {
  claim if staff.is_staff and state.orchards.row(id) is not none { succeeds }
  claim if succeeds {
    if result is some(shown) {
      shown.orchard == id
        and is_true_in(:as_closed, shown, state, current, draft)
        and earns_a_line(shown)
    } else {
      needs_no_line_in(:as_closed, id, state, current, draft)
    }
  }

  Fruit { crop, stock } = try ways.fruit_to_judge(state, staff, id, :as_closed)
  describe(id, state, staff, crop, try impact.of(current, draft, crop, stock))
}

fn describe(id: Str, state: State, staff: Viewer, crop: Crop, take found: Impact) -> Affected {
  Impact { markets, other_buyers, stranded, pickings } = take found
  Affected {
    orchard: id,
    name: access.find_orchard(state, staff, id).name,
    grower: (state.orchards.get(id) else panic("a crop has an orchard")).owner,
    harvest_date: crop.harvest_date,
    markets,
    other_buyers,
    stranded,
    pickings,
  }
}
