// Whether a buyer would take a crop, given what has been sprayed on it.
import json { Json }
import time
import ./assessment { Assessment }
import ./crop { Crop, Spray }
import ./meaning
import ./rulebook { Code, Rulebook, wait_with_no_rule }

pub type Standing = open | pick_later(Delay) | shut_out(Refusal)
pub Standing is Json { tag = :member("status") }

pub data Delay { earliest_harvest: time.Date }

// Guides, previews and notices have a refusal for each buyer, so a grower's records mustn't be able
// to make one long.
pub const max_objections = 20

pub data Refusal { objections: List<Objection>, has_more: Bool = false }
pub Refusal is Json { omits_defaults = true }

// A reason to refuse the fruit that no waiting will cure. The last is only for fruit that has been
// picked.
pub type Objection =
  | unlisted_buyer
  | unlisted_product(UnlistedProduct)
  | no_rule(NoRule)
  | over_limit(OverLimit)
  | picked_too_soon(Delay)

pub Objection is Json { tag = :member("reason") }

pub data UnlistedProduct { product: Code }
pub data NoRule { ingredient: Code }
pub data OverLimit { ingredient: Code, applications: Int, max_applications: Int }

// `shown` is the truth about whether, and when, the buyer would take the fruit.
pub spec fn is_standing(shown: Standing, rules: Rulebook, crop: Crop, buyer: Code) -> Bool {
  match shown {
    :open => meaning.can_sell(rules, crop, buyer)
    :pick_later(delay) => {
      first_day = delay.earliest_harvest.day_number()
      first_day > crop.harvest_date.day_number()
        and meaning.can_sell_on(rules, crop, buyer, first_day)
        and not meaning.can_sell_on(rules, crop, buyer, first_day - 1)
    }
    :shut_out(refusal) =>
      not meaning.is_within_limits(rules, crop, buyer) and is_refusal(refusal, rules, crop, buyer)
  }
}

// A wait that has run out stays so, and so a standing gives all of the days on which to pick.
pub proof fn gives_every_day(shown: Standing, rules: Rulebook, crop: Crop, buyer: Code) {
  require is_standing(shown, rules, crop, buyer)
  claim every day: Int {
    meaning.can_sell_on(rules, crop, buyer, day) == match shown {
      :open => day >= crop.harvest_date.day_number()
      :pick_later(delay) => day >= delay.earliest_harvest.day_number()
      :shut_out(_) => false
    }
  }
}

// It has as many of the buyer's objections as fit, and says whether that leaves any out.
spec fn is_refusal(shown: Refusal, rules: Rulebook, crop: Crop, buyer: Code) -> Bool {
  Refusal { objections, has_more } = shown
  leaves_one_out = any objection: Objection {
    applies(objection, rules, crop, buyer) and not objections.has(objection)
  }

  are_true(objections, rules, crop, buyer)
    and has_more == leaves_one_out
    and if has_more { objections.size == max_objections } else { objections.size <= max_objections }
}

spec fn are_true(objections: [Objection], rules: Rulebook, crop: Crop, buyer: Code) -> Bool {
  objections.all_distinct(objection => objection)
    and every objection in objections { applies(objection, rules, crop, buyer) }
}

// The buyer has this objection, and its numbers are right. One who isn't listed has no others.
pub spec fn applies(objection: Objection, rules: Rulebook, crop: Crop, buyer: Code) -> Bool {
  if not rules.buyers.has(buyer) { return objection is :unlisted_buyer }
  match objection {
    :unlisted_buyer | :picked_too_soon(_) => false
    :unlisted_product(UnlistedProduct { product }) => not rules.products.has(product)
      and any spray in crop.sprays {
        spray.product == product and meaning.in_season(crop, spray.on)
      }
    :no_rule(NoRule { ingredient }) => meaning.rule(rules, buyer, ingredient) is none
      and meaning.applications(rules, crop, ingredient) > 0
    :over_limit(OverLimit { ingredient, applications, max_applications }) => meaning.rule(
      rules, buyer, ingredient,
    ) is some(limit)
      and max_applications == limit.max_applications
      and applications == meaning.applications(rules, crop, ingredient)
      and applications > max_applications
  }
}

pub fn standing(assessment: Assessment, buyer: Code) -> Standing {
  spec rules = assessment.rules
  spec crop = assessment.crop
  claim is_standing(result, rules, crop, buyer)
  claim (result is :open) == meaning.can_sell(rules, crop, buyer)
  claim (result is :shut_out(_)) == not meaning.is_within_limits(rules, crop, buyer)

  found = objections_of(assessment, buyer, at_most: max_objections + 1)
  if not found.is_empty() {
    has_more = found.size > max_objections
    return :shut_out(Refusal { objections: found.first_items(max_objections), has_more })
  }

  ready = first_day_ready(assessment, buyer)
  if ready == assessment.crop.harvest_date.day_number() { return :open }
  :pick_later(Delay { earliest_harvest: time.Date.from_day_number(ready) })
}

fn objections_of(assessment: Assessment, buyer: Code, at_most: Int? = none) -> List<Objection> {
  spec rules = assessment.rules
  spec crop = assessment.crop
  require (at_most else 1) > 0
  claim result.is_empty() == meaning.is_within_limits(rules, crop, buyer)
  claim are_true(result, rules, crop, buyer) and result.size <= (at_most else result.size)
  claim result.size == at_most or every objection: Objection {
    result.has(objection) == applies(objection, rules, crop, buyer)
  }

  limits = (assessment.rules.buyers.get(buyer) else return [:unlisted_buyer]).limits
  var objections = List<Objection>()
  for product in assessment.unlisted_products {
    invariant are_true(objections, rules, crop, buyer)
    invariant at_most is none or objections.size < (at_most else 0)
    invariant objections.is_empty()
      == every code in assessment.unlisted_products { _rest.has(code) }
    invariant every objection: Objection {
      objections.has(objection)
        == (objection is :unlisted_product(UnlistedProduct { product: code })
          and assessment.unlisted_products.has(code)
          and not _rest.has(code))
    }

    objections.push(:unlisted_product(UnlistedProduct { product }))
    if objections.size == at_most { return objections }
  }

  for ingredient, applications in assessment.counts {
    invariant are_true(objections, rules, crop, buyer)
    invariant at_most is none or objections.size < (at_most else 0)
    invariant objections.is_empty()
      == (assessment.unlisted_products.is_empty() and every code, count in assessment.counts {
        _rest.has(code) or count <= (limits.get(code)?.max_applications else 0)
      })

    invariant every objection: Objection {
      objections.has(objection)
        == (applies(objection, rules, crop, buyer) and match objection {
          :no_rule(NoRule { ingredient }) | :over_limit(OverLimit { ingredient, .. }) =>
            not _rest.has(ingredient)
          :unlisted_buyer | :unlisted_product(_) | :picked_too_soon(_) => true
        })
    }

    limit = limits.get(ingredient)
    max_applications = limit?.max_applications else 0
    if applications <= max_applications { continue }
    objections.push(
      if limit is none {
        :no_rule(NoRule { ingredient })
      } else {
        :over_limit(OverLimit { ingredient, applications, max_applications })
      }
    )

    if objections.size == at_most { return objections }
  }

  objections
}

// The first day, from the harvest date on, by which the buyer's waiting times have run out.
fn first_day_ready(assessment: Assessment, buyer: Code) -> time.DayNumber {
  spec harvest = assessment.crop.harvest_date.day_number()
  claim result >= harvest and meaning.has_waited(assessment.rules, assessment.crop, buyer, result)
  claim result == harvest
    or not meaning.has_waited(assessment.rules, assessment.crop, buyer, result - 1)

  var ready = assessment.crop.harvest_date.day_number()
  if assessment.last_unlisted is some(last) {
    ready = max(ready, last.day_number() + wait_with_no_rule)
  }

  for ingredient, last in assessment.last_applied {
    invariant if assessment.last_unlisted is some(day) {
      day.day_number() + wait_with_no_rule <= ready
    }

    invariant every code, day in assessment.last_applied {
      _rest.has(code) or day.day_number() + meaning.wait(assessment.rules, buyer, code) <= ready
    }

    invariant ready == harvest
      or not meaning.has_waited(assessment.rules, assessment.crop, buyer, ready - 1)

    wait = assessment.rules.limit(buyer, ingredient)?.waiting_days else wait_with_no_rule
    ready = max(ready, last.day_number() + wait)
  }

  ready
}

// A spray that the guide permits costs the grower none of their intended buyers, and no delay, even
// where the fruit already has to wait. `guide.status` is proved to permit only what `may_spray`
// does, and `standing` to give the first day for which `can_sell_on` holds.
pub proof fn following_the_guide_is_safe(
  rules: Rulebook,
  before: Crop,
  spray: Spray,
  after: Crop,
  buyer: Code,
  picking_day: Int,
) {
  require before.buyers.has(buyer), meaning.can_sell_on(rules, before, buyer, picking_day)
  require meaning.may_spray(rules, before, spray.product, spray.on)
  require after.sprays == before.sprays + [spray]
  require after.harvest_date == before.harvest_date, after.last_season_end == before.last_season_end
  claim meaning.can_sell_on(rules, after, buyer, picking_day)
}

// The buyer would take the fruit on the same days under both, or refuse it for the same reasons.
pub spec fn is_unmoved(before: Rulebook, after: Rulebook, crop: Crop, buyer: Code) -> Bool {
  not meaning.loses_a_day(before, after, crop, buyer)
    and not meaning.loses_a_day(after, before, crop, buyer)
    and every objection: Objection {
      applies(objection, before, crop, buyer) == applies(objection, after, crop, buyer)
    }
}

// This compares all of the buyer's objections, in any order, and not just those that a refusal
// shows.
pub fn has_moved(was: Assessment, now: Assessment, buyer: Code) -> Bool {
  claim if was.crop == now.crop { result != is_unmoved(was.rules, now.rules, now.crop, buyer) }

  (before, after) = (standing(was, buyer), standing(now, buyer))
  if before is :shut_out(_) and after is :shut_out(_) {
    return Set.of(objections_of(was, buyer)) != Set.of(objections_of(now, buyer))
  }

  prove if was.crop == now.crop {
    (before == after) == is_unmoved(was.rules, now.rules, now.crop, buyer)
  } by {
    same_standing_is_unmoved(before, after, was.rules, now.rules, now.crop, buyer)
  }

  before != after
}

pub proof fn same_standing_is_unmoved(
  was: Standing,
  now: Standing,
  before: Rulebook,
  after: Rulebook,
  crop: Crop,
  buyer: Code,
) {
  require is_standing(was, before, crop, buyer), is_standing(now, after, crop, buyer)
  require was is not :shut_out(_) or now is not :shut_out(_)
  claim (was == now) == is_unmoved(before, after, crop, buyer)
}
