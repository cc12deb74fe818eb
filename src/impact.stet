// What a revision of the rules would do to one orchard's fruit, on the trees and in store.
import json { Json }
import ./assessment { Assessment }
import ./crop { Crop, Stored }
import ./losses { Loss }
import ./market { Standing }
import ./meaning
import ./rulebook { Code, Rulebook }

pub type Effect = shut_out | delayed | eased | unchanged

pub data MarketChange is Json { buyer: Code, effect: Effect, before: Standing, after: Standing }
pub data Alternative is Json { buyer: Code, standing: Standing }

// `markets` has every intended buyer, and `other_buyers` those who would take the fruit instead.
// It's `stranded` if somebody would have taken it before, and nobody would after. Those three are
// about the fruit on the trees.
pub data Impact {
  markets: List<MarketChange>,
  other_buyers: List<Alternative>,
  stranded: Bool,
  pickings: List<Loss>,
}

// Returns none if every intended buyer would take the crop, both before and after, and no picking
// loses a buyer.
pub fn of(before: Rulebook, after: Rulebook, crop: Crop, stock: [Stored] = []) -> Impact? {
  claim (result is none) == meaning.needs_no_line(before, after, crop, stock)
  claim losses.are_losses(result?.pickings else [], before, after, crop.sprays, stock)
  claim if result is some(impact) {
    are_markets(impact.markets, before, after, crop)
      and are_alternatives(impact.other_buyers, after, crop)
  }

  claim (result?.stranded else false) == meaning.is_stranded(before, after, crop)

  comparison = Comparison(before, after, crop, stock)
  if comparison.needs_no_line() { none } else { comparison.into_impact() }
}

// As much of an Impact as shows whether the fruit needs a line. Most fruit doesn't, and the rest
// of an Impact is slow to work out, since it asks every other buyer.
pub type Comparison {
  pub readonly was: Assessment,
  pub readonly now: Assessment,
  pub readonly stock: [Stored],
  markets: List<MarketChange>,
  pickings: List<Loss>,
}
  claim identical(@was.crop, @now.crop)
  claim are_markets(@markets, @was.rules, @now.rules, @now.crop)
  claim losses.are_losses(@pickings, @was.rules, @now.rules, @now.crop.sprays, @stock)

pub fn Comparison.new(
  before: Rulebook,
  after: Rulebook,
  crop: Crop,
  stock: [Stored],
) -> Comparison {
  was = Assessment(before, crop)
  now = Assessment(after, crop)
  markets = crop.buyers.map(buyer => market_change(was, now, buyer))
  Comparison { was, now, stock, markets, pickings: losses.of(before, after, crop.sprays, stock) }
}

pub fn Comparison.needs_no_line(self) -> Bool {
  claim result == meaning.needs_no_line(@was.rules, @now.rules, @now.crop, @stock)
  claim if result { not meaning.is_stranded(@was.rules, @now.rules, @now.crop) }

  @pickings.is_empty() and @markets.all(change => change.before is :open and change.after is :open)
}

pub fn Comparison.into_impact(take self) -> Impact {
  claim is_impact(result, @was.rules, @now.rules, @now.crop, @stock)

  Comparison { was, now, markets, pickings, .. } = take self
  other_buyers = alternatives(now)
  is_refused_by_all =
    other_buyers.is_empty() and markets.all(change => change.after is :shut_out(_))
  prove is_refused_by_all == not meaning.has_a_taker(now.rules, now.crop)
  stranded = not markets.is_empty() and is_refused_by_all and had_a_taker(was, markets)
  Impact { markets, other_buyers, stranded, pickings }
}

pub spec fn is_impact(
  shown: Impact,
  before: Rulebook,
  after: Rulebook,
  crop: Crop,
  stock: [Stored],
) -> Bool {
  are_markets(shown.markets, before, after, crop)
    and are_alternatives(shown.other_buyers, after, crop)
    and shown.stranded == meaning.is_stranded(before, after, crop)
    and losses.are_losses(shown.pickings, before, after, crop.sprays, stock)
}

// Whether the revision would delay, shut out or strand the crop, or cost a picking a buyer.
pub fn does_harm(before: Rulebook, after: Rulebook, crop: Crop, stock: [Stored] = []) -> Bool {
  claim result != meaning.does_no_harm(before, after, crop, stock)

  Impact { markets, stranded, pickings, .. } = of(before, after, crop, stock) else return false
  stranded
    or not pickings.is_empty()
    or markets.any(change => change.effect is :shut_out | :delayed)
}

fn had_a_taker(was: Assessment, markets: [MarketChange]) -> Bool {
  proved require markets.size == was.crop.buyers.size and every at, buyer in was.crop.buyers {
    market.is_standing(markets[at].before, was.rules, was.crop, buyer)
  }

  claim result == meaning.has_a_taker(was.rules, was.crop)

  markets.any(change => change.before is not :shut_out(_)) or not alternatives(was).is_empty()
}

pub spec fn are_markets(
  markets: [MarketChange],
  before: Rulebook,
  after: Rulebook,
  crop: Crop,
) -> Bool {
  markets.size == crop.buyers.size and every at, buyer in crop.buyers {
    markets[at].buyer == buyer and is_true(markets[at], before, after, crop)
  }
}

pub spec fn is_true(change: MarketChange, before: Rulebook, after: Rulebook, crop: Crop) -> Bool {
  market.is_standing(change.before, before, crop, change.buyer)
    and market.is_standing(change.after, after, crop, change.buyer)
    and is_effect(change.effect, before, after, crop, change.buyer)
}

// This leaves `unchanged` for a buyer who would take the fruit on just the same days.
spec fn is_effect(
  shown: Effect,
  before: Rulebook,
  after: Rulebook,
  crop: Crop,
  buyer: Code,
) -> Bool {
  (shown is :shut_out) == meaning.loses_market(before, after, crop, buyer)
    and (shown is :delayed) == meaning.is_delayed(before, after, crop, buyer)
    and (shown is :eased) == meaning.loses_a_day(after, before, crop, buyer)
}

fn market_change(was: Assessment, now: Assessment, buyer: Code) -> MarketChange {
  claim result.buyer == buyer
  claim if was.crop == now.crop { is_true(result, was.rules, now.rules, now.crop) }

  (before, after) = (market.standing(was, buyer), market.standing(now, buyer))
  proof market.gives_every_day(before, was.rules, was.crop, buyer)
  proof market.gives_every_day(after, now.rules, now.crop, buyer)
  MarketChange { buyer, effect: effect_of(before, after), before, after }
}

fn effect_of(before: Standing, after: Standing) -> Effect {
  match (before, after) {
    (:open, :open) | (:shut_out(_), :shut_out(_)) => :unchanged
    (_, :shut_out(_)) => :shut_out
    (:shut_out(_), _) | (_, :open) => :eased
    (:open, :pick_later(_)) => :delayed
    (:pick_later(was), :pick_later(now)) if now.earliest_harvest > was.earliest_harvest => :delayed
    (:pick_later(was), :pick_later(now)) => if now == was { :unchanged } else { :eased }
  }
}

// All the buyers who aren't intended, and would take the fruit on its harvest date or after a wait.
pub spec fn are_alternatives(others: [Alternative], rules: Rulebook, crop: Crop) -> Bool {
  has_just_those = every buyer: Code {
    (any other in others { other.buyer == buyer })
      == (not crop.buyers.has(buyer) and meaning.is_within_limits(rules, crop, buyer))
  }

  has_just_those
    and every other in others { market.is_standing(other.standing, rules, crop, other.buyer) }
}

fn alternatives(assessment: Assessment) -> List<Alternative> {
  claim are_alternatives(result, assessment.rules, assessment.crop)

  var others = List<Alternative>()
  for buyer, _ in assessment.rules.buyers {
    invariant every code: Code {
      (any other in others { other.buyer == code })
        == (not _rest.has(code)
          and not assessment.crop.buyers.has(code)
          and meaning.is_within_limits(assessment.rules, assessment.crop, code))
    }

    if assessment.crop.buyers.has(buyer) { continue }
    standing = market.standing(assessment, buyer)
    if standing is not :shut_out(_) { others.push(Alternative { buyer, standing }) }
  }

  others
}
