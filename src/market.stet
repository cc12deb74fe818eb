// Whether a buyer would take a crop, given what has been sprayed on it.
import json { Json }
import time
import ./assessment { Assessment }
import ./crop { Crop, Spray }
import ./meaning
import ./rulebook { Code, Rulebook }

pub type Standing = open | pick_later(Delay) | shut_out(Refusal)
pub Standing is Json { tag = :member("status") }

pub data Delay { earliest_harvest: time.Date }
pub data Refusal { objections: List<Objection> }

// A reason to refuse the fruit that no waiting will cure.
pub type Objection =
  | unlisted_buyer
  | unlisted_product(UnlistedProduct)
  | no_rule(NoRule)
  | over_limit(OverLimit)

pub Objection is Json { tag = :member("reason") }

pub data UnlistedProduct { product: Code }
pub data NoRule { ingredient: Code }
pub data OverLimit { ingredient: Code, applications: Int, max_applications: Int }

pub fn standing(assessment: Assessment, buyer: Code) -> Standing {
  spec rules = assessment.rules
  spec crop = assessment.crop
  claim (result is :open) == meaning.can_sell(rules, crop, buyer)
  claim (result is :shut_out(_)) == not meaning.is_within_limits(rules, crop, buyer)

  // The later date is the first that will do.
  claim if result is :pick_later(delay) {
    meaning.has_waited(rules, crop, buyer, delay.earliest_harvest.day_number())
      and not meaning.has_waited(rules, crop, buyer, delay.earliest_harvest.day_number() - 1)
  }

  objections = objections_of(assessment, buyer)
  if not objections.is_empty() { return :shut_out(Refusal { objections }) }
  ready = first_day_ready(assessment, buyer)
  if ready == assessment.crop.harvest_date.day_number() { return :open }
  :pick_later(Delay { earliest_harvest: time.Date.from_day_number(ready) })
}

fn objections_of(assessment: Assessment, buyer: Code) -> List<Objection> {
  claim result.is_empty() == meaning.is_within_limits(assessment.rules, assessment.crop, buyer)

  limits = (assessment.rules.buyers.get(buyer) else return [:unlisted_buyer]).limits
  var objections = assessment.unlisted_products.map(
    product => Objection.unlisted_product(UnlistedProduct { product })
  )
  for ingredient, applications in assessment.counts {
    invariant objections.is_empty()
      == (assessment.unlisted_products.is_empty() and every code, count in assessment.counts {
        _rest.has(code) or count <= (limits.get(code)?.max_applications else 0)
      })

    limit = limits.get(ingredient)
    max_applications = limit?.max_applications else 0
    if applications <= max_applications { continue }
    objections.push(
      if limit is none {
        :no_rule(NoRule { ingredient })
      } else {
        :over_limit(OverLimit { ingredient, applications, max_applications })
      }
    )
  }

  objections
}

// The first day, from the harvest date on, by which the buyer's waiting times have run out.
fn first_day_ready(assessment: Assessment, buyer: Code) -> time.DayNumber {
  spec harvest = assessment.crop.harvest_date.day_number()
  claim result >= harvest and meaning.has_waited(assessment.rules, assessment.crop, buyer, result)
  claim result == harvest
    or not meaning.has_waited(assessment.rules, assessment.crop, buyer, result - 1)

  var ready = assessment.crop.harvest_date.day_number()
  for ingredient, last in assessment.last_applied {
    invariant every code, day in assessment.last_applied {
      if not _rest.has(code) and meaning.rule(assessment.rules, buyer, code) is some(rule) {
        day.day_number() + rule.waiting_days <= ready
      }
    }

    invariant ready == harvest
      or not meaning.has_waited(assessment.rules, assessment.crop, buyer, ready - 1)

    limit = assessment.rules.limit(buyer, ingredient) else continue
    ready = max(ready, last.day_number() + limit.waiting_days)
  }

  ready
}

// A spray that the guide permits costs the grower none of their intended buyers, and no delay.
// `guide.status` is proved to permit just what `may_spray` does, and `standing` to be open just
// when `can_sell` holds.
pub proof fn following_the_guide_is_safe(
  rules: Rulebook,
  before: Crop,
  spray: Spray,
  after: Crop,
  buyer: Code,
) {
  require before.buyers.has(buyer), meaning.can_sell(rules, before, buyer)
  require meaning.may_spray(rules, before, spray.product, spray.on)
  require after.sprays == before.sprays + [spray]
  require after.harvest_date == before.harvest_date, after.last_season_end == before.last_season_end
  claim meaning.can_sell(rules, after, buyer)
}
