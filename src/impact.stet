// What a revision of the rules would do to one crop's markets.
import json { Json }
import ./assessment { Assessment }
import ./crop { Crop }
import ./market { Standing }
import ./meaning
import ./rulebook { Code, Rulebook }

pub type Effect = shut_out | delayed | eased | unchanged

pub data MarketChange is Json { buyer: Code, effect: Effect, before: Standing, after: Standing }
pub data Alternative is Json { buyer: Code, standing: Standing }

// `markets` has every intended buyer, and `other_buyers` those who would take the fruit instead.
pub data Impact { markets: List<MarketChange>, other_buyers: List<Alternative> }

// Returns none if every intended buyer would take the fruit, both before and after.
pub fn of(before: Rulebook, after: Rulebook, crop: Crop) -> Impact? {
  claim (result is none) == every buyer in crop.buyers {
    meaning.can_sell(before, crop, buyer) and meaning.can_sell(after, crop, buyer)
  }

  // No market is lost without being marked.
  claim if result is some(impact) {
    impact.markets.size == crop.buyers.size and every at, buyer in crop.buyers {
      impact.markets[at].buyer == buyer and is_marked(impact.markets[at], before, after, crop)
    }
  }

  (was, now) = (Assessment(before, crop), Assessment(after, crop))
  markets = crop.buyers.map(buyer => market_change(was, now, buyer))
  if markets.all(change => change.before is :open and change.after is :open) { return none }
  Impact { markets, other_buyers: alternatives(now) }
}

spec fn is_marked(change: MarketChange, before: Rulebook, after: Rulebook, crop: Crop) -> Bool {
  buyer = change.buyer
  is_lost = meaning.is_within_limits(before, crop, buyer)
    and not meaning.is_within_limits(after, crop, buyer)
  is_harmed = meaning.can_sell(before, crop, buyer) and not meaning.can_sell(after, crop, buyer)
  (change.effect is :shut_out) == is_lost
    and (not is_harmed or change.effect is :shut_out | :delayed)
}

fn market_change(was: Assessment, now: Assessment, buyer: Code) -> MarketChange {
  (before, after) = (market.standing(was, buyer), market.standing(now, buyer))
  MarketChange { buyer, effect: effect_of(before, after), before, after }
}

fn effect_of(before: Standing, after: Standing) -> Effect {
  match (before, after) {
    (:open, :open) | (:shut_out(_), :shut_out(_)) => :unchanged
    (_, :shut_out(_)) => :shut_out
    (:shut_out(_), _) | (_, :open) => :eased
    (:open, :pick_later(_)) => :delayed
    (:pick_later(was), :pick_later(now)) if now.earliest_harvest > was.earliest_harvest => :delayed
    (:pick_later(was), :pick_later(now)) => if now == was { :unchanged } else { :eased }
  }
}

// The buyers who aren't intended, and would take the fruit on its harvest date or after a wait.
fn alternatives(assessment: Assessment) -> List<Alternative> {
  claim every other in result {
    meaning.is_within_limits(assessment.rules, assessment.crop, other.buyer)
      and (other.standing is :open)
        == meaning.can_sell(assessment.rules, assessment.crop, other.buyer)
  }

  var others = List<Alternative>()
  for buyer, _ in assessment.rules.buyers {
    if assessment.crop.buyers.has(buyer) { continue }
    standing = market.standing(assessment, buyer)
    if standing is not :shut_out(_) { others.push(Alternative { buyer, standing }) }
  }

  others
}
