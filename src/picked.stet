// Why a buyer would refuse fruit that has been picked.
import json { Json }
import ./assessment { Assessment }
import ./crop { Crop, Lot, Spray }
import ./market { Objection, Refusal }
import ./meaning
import ./rulebook { Code, Rulebook }

pub data BuyerRefusal { buyer: Code, objections: List<Objection>, has_more: Bool = false }
pub BuyerRefusal is Json { omits_defaults = true }

// Each listed buyer who wouldn't take the lot, with their objections.
pub fn refusals(rules: Rulebook, sprays: [Spray], lot: Lot) -> List<BuyerRefusal> {
  claim are_refusals(result, rules, sprays, lot)

  crop = as_picked(sprays, lot)
  prove every buyer: Code {
    meaning.can_sell(rules, crop, buyer) == meaning.would_take(rules, sprays, lot, buyer)
  } by {
    is_judged_as_an_orchard(rules, sprays, lot, crop, buyer)
  }

  assessment = Assessment(rules, crop)
  rules.buyers.keys().filter_map(buyer => refusal_by(buyer, assessment))
}

pub spec fn are_refusals(
  shown: [BuyerRefusal],
  rules: Rulebook,
  sprays: [Spray],
  lot: Lot,
) -> Bool {
  opaque
  has_just_those = every buyer: Code {
    (any refusal in shown { refusal.buyer == buyer })
      == (rules.buyers.has(buyer) and not meaning.would_take(rules, sprays, lot, buyer))
  }

  has_just_those and any crop: Crop {
    is_as_picked(crop, sprays, lot) and every refusal in shown { is_true(refusal, rules, crop) }
  }
}

spec fn is_true(shown: BuyerRefusal, rules: Rulebook, crop: Crop) -> Bool {
  BuyerRefusal { buyer, objections, has_more } = shown
  if objections is [:picked_too_soon(delay)] {
    not has_more and market.is_standing(:pick_later(delay), rules, crop, buyer)
  } else {
    market.is_standing(:shut_out(Refusal { objections, has_more }), rules, crop, buyer)
  }
}

fn refusal_by(buyer: Code, assessment: Assessment) -> BuyerRefusal? {
  claim (result is none) == meaning.can_sell(assessment.rules, assessment.crop, buyer)
  claim if result is some(refusal) {
    refusal.buyer == buyer and is_true(refusal, assessment.rules, assessment.crop)
  }

  match market.standing(assessment, buyer) {
    :open => none
    :pick_later(delay) => BuyerRefusal { buyer, objections: [:picked_too_soon(delay)] }
    :shut_out(Refusal { objections, has_more }) => BuyerRefusal { buyer, objections, has_more }
  }
}

spec fn is_as_picked(crop: Crop, sprays: [Spray], lot: Lot) -> Bool {
  crop.harvest_date == lot.picked_on
    and crop.last_season_end == lot.last_season_end
    and crop.sprays == sprays.filter(spray => spray.on.day_number() <= lot.picked_on.day_number())
}

// The orchard as it stood on the day of the picking.
fn as_picked(sprays: [Spray], lot: Lot) -> Crop {
  claim is_as_picked(result, sprays, lot)

  Crop {
    buyers: [],
    harvest_date: lot.picked_on,
    last_season_end: lot.last_season_end,
    sprays: sprays.filter(spray => spray.on.day_number() <= lot.picked_on.day_number()),
  }
}

proof fn is_judged_as_an_orchard(
  rules: Rulebook,
  sprays: [Spray],
  lot: Lot,
  crop: Crop,
  buyer: Code,
) {
  require is_as_picked(crop, sprays, lot)
  claim meaning.can_sell(rules, crop, buyer) == meaning.would_take(rules, sprays, lot, buyer)

  prove every ingredient: Code {
    meaning.applications(rules, crop, ingredient)
      == meaning.applications_on(lot, rules, sprays, ingredient)
  }
}

// Wherever it comes among the records, a spray that's dated after a picking changes no buyer's
// mind.
pub proof fn a_later_spray_changes_nothing(
  rules: Rulebook,
  first: [Spray],
  later: Spray,
  rest: [Spray],
  lot: Lot,
  buyer: Code,
) {
  require later.on.day_number() > lot.picked_on.day_number()
  claim meaning.would_take(rules, first + [later] + rest, lot, buyer)
    == meaning.would_take(rules, first + rest, lot, buyer)
}
