// What may still be sprayed on a crop, how often and until when.
import json { Json }
import time
import ./assessment { Assessment }
import ./crop { Crop, Day, Spray }
import ./meaning
import ./rulebook { Code, Rulebook, WaitingDays }

pub data Allowance is Json {
  remaining_applications: Int,
  waiting_days: WaitingDays,
  last_permitted_day: time.Date,
}

// `shown` is what the strictest limits on the product's ingredients leave of it, or none if a rule
// is missing.
pub spec fn is_allowance(shown: Allowance?, rules: Rulebook, crop: Crop, product: Code) -> Bool {
  allowed = shown else return not meaning.has_rules(rules, crop, product)
  listed = rules.products.get(product) else return false
  is_within_every_limit = every ingredient in listed.ingredients {
    every buyer in crop.buyers {
      meaning.rule(rules, buyer, ingredient) is some(limit)
        and allowed.remaining_applications <= meaning.left(rules, crop, ingredient, limit)
        and allowed.waiting_days >= limit.waiting_days
    }
  }

  // It's no stricter than it has to be.
  is_within_every_limit
    and is_a_buyers_count(allowed.remaining_applications, rules, crop, listed.ingredients)
    and is_a_buyers_wait(allowed.waiting_days, rules, crop, listed.ingredients)
    and allowed.last_permitted_day.day_number() + allowed.waiting_days
      == crop.harvest_date.day_number()
}

spec fn is_a_buyers_count(
  remaining: Int,
  rules: Rulebook,
  crop: Crop,
  ingredients: [Code],
) -> Bool {
  any ingredient in ingredients {
    any buyer in crop.buyers {
      meaning.rule(rules, buyer, ingredient) is some(limit)
        and remaining == meaning.left(rules, crop, ingredient, limit)
    }
  }
}

spec fn is_a_buyers_wait(days: Int, rules: Rulebook, crop: Crop, ingredients: [Code]) -> Bool {
  any ingredient in ingredients {
    any buyer in crop.buyers {
      meaning.rule(rules, buyer, ingredient) is some(limit) and limit.waiting_days == days
    }
  }
}

// `is_allowance` leaves no slack, so two true allowances differ only if something has changed.
pub proof fn only_one_allowance_is_true(
  one: Allowance?,
  other: Allowance?,
  rules: Rulebook,
  crop: Crop,
  product: Code,
) {
  require is_allowance(one, rules, crop, product), is_allowance(other, rules, crop, product)
  claim one == other
}

pub fn allowance(assessment: Assessment, product: Code) -> Allowance? {
  claim (result is not none) == meaning.has_rules(assessment.rules, assessment.crop, product)
  claim is_allowance(result, assessment.rules, assessment.crop, product)

  ingredients = (try assessment.rules.products.get(product)).ingredients
  var (remaining, waiting_days) = try room_for(assessment, ingredients[0])
  for ingredient in ingredients {
    invariant is_a_buyers_count(remaining, assessment.rules, assessment.crop, ingredients)
    invariant is_a_buyers_wait(waiting_days, assessment.rules, assessment.crop, ingredients)

    (left, wait) = try room_for(assessment, ingredient)
    remaining = min(remaining, left)
    waiting_days = max(waiting_days, wait)
  }

  last_permitted_day = assessment.crop.harvest_date.plus_days(-waiting_days)
    else panic("a Day leaves room for any waiting time")
  Allowance { remaining_applications: remaining, waiting_days, last_permitted_day }
}

// One ingredient's remaining applications and waiting time. One that's over its limit has none
// left.
fn room_for(assessment: Assessment, ingredient: Code) -> (Int, WaitingDays)? {
  limit = try assessment.rules.strictest_limit(assessment.crop.buyers, ingredient)
  (max(limit.max_applications - assessment.applications(ingredient), 0), limit.waiting_days)
}

pub type Status = permitted | picked_today | no_rule | none_left | too_late
pub Status is Json

// `shown` says whether the product may be sprayed on `day`. That leaves `too_late` for a product
// that has rules and applications left, and still may not be.
pub spec fn is_status(
  shown: Status,
  rules: Rulebook,
  crop: Crop,
  product: Code,
  day: Day,
  was_picked: Bool,
) -> Bool {
  has_rules = meaning.has_rules(rules, crop, product)
  may_spray = meaning.may_spray(rules, crop, product, day)
  (shown is :permitted) == (may_spray and not was_picked)
    and (shown is :picked_today) == (may_spray and was_picked)
    and (shown is :no_rule) == not has_rules
    and (shown is :none_left)
      == (has_rules and meaning.exceeds_a_limit(rules, crop, product, extra: 1))
}

// `was_picked` says that the orchard has a picking on `day`, which a spray would count against.
pub fn status(assessment: Assessment, product: Code, day: Day, was_picked: Bool) -> Status {
  claim is_status(result, assessment.rules, assessment.crop, product, day, was_picked)

  allowed = allowance(assessment, product) else return :no_rule
  if allowed.remaining_applications == 0 { return :none_left }
  if day.day_number() > allowed.last_permitted_day.day_number() { return :too_late }
  if was_picked { :picked_today } else { :permitted }
}

pub type Verdict = permitted | no_rule | over_limit | too_late | earlier_season

// The verdict on one of the crop's sprays. Once an ingredient is over its limit, so is every spray
// of it.
pub spec fn true_verdict(rules: Rulebook, crop: Crop, spray: Spray) -> Verdict {
  if meaning.was_permitted(rules, crop, spray) { return :permitted }
  if not meaning.in_season(crop, spray.on) { return :earlier_season }
  if not meaning.has_rules(rules, crop, spray.product) { return :no_rule }
  if meaning.exceeds_a_limit(rules, crop, spray.product, extra: 0) {
    :over_limit
  } else {
    :too_late
  }
}

pub fn verdict(assessment: Assessment, spray: Spray) -> Verdict {
  claim result == true_verdict(assessment.rules, assessment.crop, spray)

  if not assessment.crop.is_in_season(spray.on) { return :earlier_season }
  allowed = allowance(assessment, spray.product) else return :no_rule
  ingredients = assessment.rules.products[spray.product].ingredients
  if ingredients.any(ingredient => is_over_limit(assessment, ingredient)) { return :over_limit }
  if spray.on.day_number() > allowed.last_permitted_day.day_number() {
    :too_late
  } else {
    :permitted
  }
}

fn is_over_limit(assessment: Assessment, ingredient: Code) -> Bool {
  assessment.rules.strictest_limit(assessment.crop.buyers, ingredient) is some(limit)
    and assessment.applications(ingredient) > limit.max_applications
}
