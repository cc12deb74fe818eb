// What releasing the draft would do to every orchard's fruit.
import codec
import json { Json }
import sha256
import server/http { Request }
import server/verbs { Verbs }
import ./access { Technical, Viewer }
import ./crop { Day }
import ./impact { Alternative, Effect, Impact, MarketChange }
import ./state { database, State }

pub fn add_routes(edit router: http.Router<Text>) { router.read("GET /draft/preview", show) }

// `fingerprint` changes whenever the draft or anything shown here does. A release has to quote it.
pub data Preview is Json {
  edition: Int,
  fingerprint: Text,
  orchards_shut_out: Int,
  orchards_delayed: Int,
  orchards: List<Affected>,
}

pub data Affected is Json {
  orchard: Text,
  name: Text,
  grower: Text,
  harvest_date: Day,
  markets: List<MarketChange>,
  other_buyers: List<Alternative>,
}

fn show(staff: Technical, request: Request) -> Preview {
  database.read(request, state => build(state, access.viewer_for(staff.caller)))
}

pub fn build(state: State, staff: Viewer) -> Preview {
  (current, draft) = (state.current_rules(), state.draft())
  var orchards = List<Affected>()
  for row in state.orchards.all() {
    crop = access.crop_of(state, staff, row.key())
    Impact { markets, other_buyers } = impact.of(current, draft, crop) else continue
    orchards.push(Affected {
      orchard: row.key(),
      name: access.find_orchard(state, staff, row.key()).name,
      grower: row.value().owner,
      harvest_date: crop.harvest_date,
      markets,
      other_buyers,
    })
  }

  edition = state.current_edition() + 1
  var hash = sha256.Sha256.new()
  hash.add("{edition}")
  hash.add(json.encode(draft))
  for affected in orchards { hash.add(json.encode(affected)) }
  Preview {
    edition,
    fingerprint: codec.hex(hash.digest()),
    orchards_shut_out: count_with(orchards, :shut_out),
    orchards_delayed: count_with(orchards, :delayed),
    orchards,
  }
}

fn count_with(orchards: [Affected], effect: Effect) -> Int {
  orchards.count(affected => affected.markets.any(change => change.effect == effect))
}
