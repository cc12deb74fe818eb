// What releasing the draft would do to every orchard's fruit.
import codec
import json { Json }
import sha256
import server/http { Request }
import server/verbs { Verbs }
import ./access { Technical, Viewer }
import ./crop { Crop, Day }
import ./impact { Alternative, Effect, Impact, MarketChange }
import ./meaning
import ./on_record
import ./rulebook { Rulebook }
import ./state { database, State }

pub fn add_routes(edit router: http.Router<Text>) { router.read("GET /draft/preview", show) }

// `fingerprint` changes whenever the draft or anything shown here does. A release has to quote it.
pub data Preview is Json {
  edition: Int,
  fingerprint: Text,
  orchards_shut_out: Int,
  orchards_delayed: Int,
  orchards: List<Affected>,
}

pub data Affected is Json {
  orchard: Text,
  name: Text,
  grower: Text,
  harvest_date: Day,
  markets: List<MarketChange>,
  other_buyers: List<Alternative>,
}

// The most bytes of JSON that a reply's lines may have. The largest line has under a tenth of this.
const max_page_size = 8 << 20

fn Affected.json_size(self) -> Int { json.encode(self).size }

fn show(staff: Technical, request: Request) -> Preview {
  database.read(request, state => build(state, access.viewer_for(staff.caller)))
}

pub fn build(state: State, staff: Viewer) -> Preview {
  claim if staff.is_staff { succeeds }
  claim if succeeds {
    are_affected(result.orchards, state, state.current_rules(), state.draft())
      and result.orchards_shut_out == total_with(result.orchards, :shut_out)
      and result.orchards_delayed == total_with(result.orchards, :delayed)
      and result.edition == state.editions.count_in(:all) + 1
      and result.fingerprint == fingerprint_of(result.edition, state.draft(), result.orchards)
  }

  // No amount of growers' records makes a reply too large to build.
  claim if succeeds and result.orchards.size > 1 {
    result.orchards.sum(line => line.json_size()) <= max_page_size
  }

  (edition, draft) = (state.current_edition() + 1, state.draft())
  orchards = find_affected(state, staff, state.current_rules(), draft)
  Preview {
    edition,
    fingerprint: fingerprint_of(edition, draft, orchards),
    orchards_shut_out: count_with(orchards, :shut_out),
    orchards_delayed: count_with(orchards, :delayed),
    orchards,
  }
}

// Each stored orchard that isn't clear has one true line, and there are no others.
spec fn are_affected(lines: [Affected], state: State, current: Rulebook, draft: Rulebook) -> Bool {
  misses_none = every id: Text {
    if state.orchards.row(id) is not none {
      is_clear(id, state, current, draft) or any line in lines { line.orchard == id }
    }
  }

  misses_none
    and lines.all_distinct(line => line.orchard)
    and every line in lines { is_true(line, state, current, draft) }
}

spec fn is_clear(id: Str, state: State, current: Rulebook, draft: Rulebook) -> Bool {
  opaque
  any crop: Crop {
    on_record.is_crop(crop, state, id) and meaning.is_clear(current, draft, crop)
  }
}

spec fn is_true(line: Affected, state: State, current: Rulebook, draft: Rulebook) -> Bool {
  opaque
  on_record.orchard(state, line.orchard) is some(orchard)
    and line.name == orchard.name
    and state.orchards.row(line.orchard)?.owner == line.grower
    and any crop: Crop {
      on_record.is_crop(crop, state, line.orchard)
        and not meaning.is_clear(current, draft, crop)
        and line.harvest_date == crop.harvest_date
        and impact.are_markets(line.markets, current, draft, crop)
        and impact.are_alternatives(line.other_buyers, draft, crop)
    }
}

fn find_affected(
  state: State,
  staff: Viewer,
  current: Rulebook,
  draft: Rulebook,
) -> List<Affected> {
  claim if staff.is_staff { succeeds }
  claim if succeeds { are_affected(result, state, current, draft) }

  var lines = List<Affected>()
  for row in state.orchards.all() {
    invariant every id: Text {
      if state.orchards.row(id) is not none and _rest.rows_left().get(id) is none {
        is_clear(id, state, current, draft) or any line in lines { line.orchard == id }
      }
    }

    invariant lines.all_distinct(line => line.orchard)
    invariant every line in lines {
      _rest.rows_left().get(line.orchard) is none and is_true(line, state, current, draft)
    }

    lines.push(line_for(row.key(), state, staff, current, draft) else continue)
  }

  lines
}

fn line_for(id: Str, state: State, staff: Viewer, current: Rulebook, draft: Rulebook) -> Affected? {
  claim if staff.is_staff and state.orchards.row(id) is not none { succeeds }
  claim if succeeds {
    if result is some(line) {
      line.orchard == id and is_true(line, state, current, draft)
    } else {
      is_clear(id, state, current, draft)
    }
  }

  crop = access.crop_of(state, staff, id)
  Impact { markets, other_buyers } = try impact.of(current, draft, crop)
  Affected {
    orchard: id,
    name: access.find_orchard(state, staff, id).name,
    grower: (state.orchards.get(id) else panic("a crop has an orchard")).owner,
    harvest_date: crop.harvest_date,
    markets,
    other_buyers,
  }
}

fn fingerprint_of(edition: Int, draft: Rulebook, orchards: [Affected]) -> Text {
  var hash = sha256.Sha256.new()
  hash.add("{edition}")
  hash.add(json.encode(draft))
  for affected in orchards { hash.add(json.encode(affected)) }
  codec.hex(hash.digest())
}

// An orchard counts once, however many of its markets have the effect.
spec fn total_with(lines: [Affected], effect: Effect) -> Int {
  lines.count(line => any change in line.markets { change.effect == effect })
}

fn count_with(orchards: [Affected], effect: Effect) -> Int {
  orchards.count(affected => affected.markets.any(change => change.effect == effect))
}
