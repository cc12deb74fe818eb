// What a release compares with the preview that the manager was shown: the draft, the edition's
// number, the fruit that it would delay, shut out or strand, and the buyers that pickings would
// lose.
import codec
import json { Json }
import sha256
import time
import ./impact { MarketChange }
import ./preview_line { Affected, Line }
import ./rulebook { Code, Rulebook }
import ./ways { Way }

// `digest` is of what the pages so far have shown, and `draft` of the latest one's draft and
// number.
pub data Trail { digest: Text = "", draft: Text = "" }

// Each line's harm is hashed onto what came before, so it doesn't matter where the pages break. The
// draft goes in at the start, and again for a page that was of another.
pub fn Trail.with_page(self, edition: Int, draft: Rulebook, lines: [Line]) -> Trail {
  var trail = Trail { digest: @digest, draft: hash("{edition}", json.encode(in_order(draft))) }
  if trail.draft != @draft { trail.digest = hash(trail.digest, trail.draft) }
  for line in lines {
    trail.add(:as_it_stands, line.as_it_stands.value)
    if line.as_closed is some(closed) { trail.add(:as_closed, closed) }
  }

  trail
}

fn Trail.add(edit self, way: Way, shown: Affected) {
  if harm_in(way, shown) is some(harm) { @digest = hash(@digest, json.encode(harm)) }
}

// This isn't `digest` itself, which an earlier page's `next` may show.
pub fn Trail.fingerprint(self) -> Text { hash(@digest, "end") }

fn hash(first: Str, second: Str) -> Text {
  var hasher = sha256.Sha256.new()
  hasher.add(first)
  hasher.add(second)
  codec.hex(hasher.digest())
}

// A buyer's limits are stored in the order that they were sent, which means nothing.
fn in_order(take draft: Rulebook) -> Rulebook {
  for _, edit buyer in draft.buyers {
    entries = buyer.limits.entry_list().sorted_by(entry => entry.key[..])
    buyer.limits = Map.of(entries, entry => (entry.key, entry.value))
  }

  draft
}

// The harm that a revision does to one orchard, in one way. The markets are in the order of their
// buyers' codes.
data Harm {
  orchard: Text,
  markets: List<HarmedMarket>,
  stranded: Bool,
  pickings: List<HarmedPicking> = [],
  is_as_closed: Bool = false,
}

// This JSON is what's hashed, so renaming or retyping a field would make every preview stale. The
// defaults are left out so that adding one doesn't.
Harm is Json { omits_defaults = true }

// It leaves out the bins, so that shipping some doesn't hold up a release.
data HarmedPicking { picking: Text, lost_buyers: List<Code>, stranded: Bool }

// A market with no `earliest_harvest` is shut out, and one that has it is delayed.
data HarmedMarket { buyer: Code, earliest_harvest: time.Date? }

fn harm_in(way: Way, line: Affected) -> Harm? {
  claim (result is none)
    == (not line.stranded
      and line.pickings.is_empty()
      and every change in line.markets { change.effect is :eased | :unchanged })

  markets = line.markets.filter_map(change => harmed_market(change))
  if markets.is_empty() and not line.stranded and line.pickings.is_empty() { return none }
  Harm {
    orchard: line.orchard,
    markets: markets.sorted_by(market => market.buyer[..]),
    stranded: line.stranded,
    pickings: line.pickings.map(loss => HarmedPicking {
      picking: loss.picking,
      lost_buyers: loss.lost_buyers,
      stranded: loss.stranded,
    }),
    is_as_closed: way is :as_closed,
  }
}

fn harmed_market(change: MarketChange) -> HarmedMarket? {
  match change.effect {
    :shut_out => HarmedMarket { buyer: change.buyer, earliest_harvest: none }
    :delayed => {
      :pick_later(delay) = change.after else panic("a delayed market has to wait")
      HarmedMarket { buyer: change.buyer, earliest_harvest: delay.earliest_harvest }
    }
    :eased | :unchanged => none
  }
}
