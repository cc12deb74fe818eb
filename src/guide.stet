// What may still be sprayed on a crop, how often and until when.
import json { Json }
import time
import ./assessment { Assessment }
import ./crop { Day, Spray }
import ./meaning
import ./rulebook { Code, WaitingDays }

pub data Allowance is Json {
  remaining_applications: Int,
  waiting_days: WaitingDays,
  last_permitted_day: time.Date,
}

// What the strictest limits on a product's ingredients leave of it, or none if a rule is missing.
pub fn allowance(assessment: Assessment, product: Code) -> Allowance? {
  spec rules = assessment.rules
  spec crop = assessment.crop
  claim (result is not none) == meaning.has_rules(rules, crop, product)

  // It's within each buyer's limit on each ingredient.
  claim if result is some(allowed) {
    every ingredient in rules.products[product].ingredients {
      every buyer in crop.buyers {
        meaning.rule(rules, buyer, ingredient) is some(limit)
          and allowed.remaining_applications <= meaning.left(rules, crop, ingredient, limit)
          and allowed.waiting_days >= limit.waiting_days
      }
    }
  }

  // And it's no stricter than it has to be.
  claim if result is some(allowed) {
    any ingredient in rules.products[product].ingredients {
      any buyer in crop.buyers {
        meaning.rule(rules, buyer, ingredient) is some(limit)
          and allowed.remaining_applications == meaning.left(rules, crop, ingredient, limit)
      }
    }
  }

  claim if result is some(allowed) {
    any ingredient in rules.products[product].ingredients {
      any buyer in crop.buyers {
        meaning.rule(rules, buyer, ingredient)?.waiting_days == allowed.waiting_days
      }
    }
  }

  claim if result is some(allowed) {
    allowed.last_permitted_day.day_number() + allowed.waiting_days == crop.harvest_date.day_number()
  }

  ingredients = (try assessment.rules.products.get(product)).ingredients
  var (remaining, waiting_days) = try room_for(assessment, ingredients[0])
  for ingredient in ingredients {
    (left, wait) = try room_for(assessment, ingredient)
    remaining = min(remaining, left)
    waiting_days = max(waiting_days, wait)
  }

  last_permitted_day = assessment.crop.harvest_date.plus_days(-waiting_days)
    else panic("a Day leaves room for any waiting time")
  Allowance { remaining_applications: remaining, waiting_days, last_permitted_day }
}

// One ingredient's remaining applications and waiting time. One that's over its limit has none
// left.
fn room_for(assessment: Assessment, ingredient: Code) -> (Int, WaitingDays)? {
  limit = try assessment.rules.strictest_limit(assessment.crop.buyers, ingredient)
  (max(limit.max_applications - assessment.applications(ingredient), 0), limit.waiting_days)
}

pub type Status = permitted | no_rule | none_left | too_late
pub Status is Json

// Whether the product may be sprayed on `day`.
pub fn status(assessment: Assessment, product: Code, day: Day) -> Status {
  claim (result is :permitted) == meaning.may_spray(assessment.rules, assessment.crop, product, day)
  claim (result is :no_rule) == not meaning.has_rules(assessment.rules, assessment.crop, product)

  allowed = allowance(assessment, product) else return :no_rule
  if allowed.remaining_applications == 0 { return :none_left }
  if day.day_number() > allowed.last_permitted_day.day_number() { :too_late } else { :permitted }
}

pub type Verdict = permitted | no_rule | over_limit | too_late | earlier_season

// Judges one of the crop's sprays. Once an ingredient is over its limit, so is every spray of it.
pub fn verdict(assessment: Assessment, spray: Spray) -> Verdict {
  claim (result is :permitted) == meaning.was_permitted(assessment.rules, assessment.crop, spray)

  if not assessment.crop.is_in_season(spray.on) { return :earlier_season }
  allowed = allowance(assessment, spray.product) else return :no_rule
  ingredients = assessment.rules.products[spray.product].ingredients
  if ingredients.any(ingredient => is_over_limit(assessment, ingredient)) { return :over_limit }
  if spray.on.day_number() > allowed.last_permitted_day.day_number() {
    :too_late
  } else {
    :permitted
  }
}

fn is_over_limit(assessment: Assessment, ingredient: Code) -> Bool {
  assessment.rules.strictest_limit(assessment.crop.buyers, ingredient) is some(limit)
    and assessment.applications(ingredient) > limit.max_applications
}
