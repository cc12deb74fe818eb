// Who would take each of an orchard's lots. An orchard may have 1,000, and other writers wait while
// its notice is written. So the rulebook is searched once, and each lot only compares numbers.
import time { DayNumber }
import ./crop { Lot, Spray }
import ./meaning
import ./rulebook { Code, Limit, Rulebook, wait_with_no_rule }

// One orchard's sprays, set against one rulebook.
pub type SprayLog {
  pub readonly rules: ProofOnly<Rulebook>,
  pub readonly sprays: [Spray],
  unlisted: List<DayNumber>,  // when products that aren't in the rulebook were sprayed
  tracks: List<Track>,
  terms: List<Terms>,
}
  claim are_unlisted(@unlisted, @rules, @sprays)
  claim are_tracks(@tracks, @rules, @sprays)
  claim are_terms(@terms, @rules, @tracks)

// The days on which one ingredient was sprayed, in any order.
data Track { ingredient: Code, days: List<DayNumber> }

// One buyer's limit for each track.
data Terms { buyer: Code, limits: List<Limit?> }

// What one ingredient's sprays come to for one lot. `days_since` is from the last one up to the
// picking, in any season.
data Usage { applications: Int, days_since: Int? }

pub fn SprayLog.new(rules: Rulebook, sprays: [Spray]) -> SprayLog {
  claim identical(result.rules, rules) and result.sprays == sprays

  SprayLog.across(products_from: rules, buyers_from: rules, sprays: sprays)
}

// Goes by one edition's products and another's buyers, without the cost of copying either.
pub fn SprayLog.across(
  products_from: Rulebook,
  buyers_from: Rulebook,
  sprays: [Spray],
) -> SprayLog {
  tracks = find_tracks(products_from, sprays)
  SprayLog {
    rules: proof_only(Rulebook { products: products_from.products, buyers: buyers_from.buyers }),
    sprays,
    unlisted: find_unlisted(products_from, sprays),
    tracks,
    terms: find_terms(buyers_from, tracks),
  }
}

// The buyers who would take the lot, in the rulebook's order.
pub fn SprayLog.takers(self, lot: Lot) -> List<Code> {
  claim every buyer: Code {
    result.has(buyer) == meaning.would_take(@rules, @sprays, lot, buyer)
  }

  // In any season, a buyer has rules for all that was sprayed in the 30 days up to the picking.
  claim every buyer in result {
    every spray in @sprays {
      if 0 <= lot.picked_on.day_number() - spray.on.day_number() < 30 {
        @rules.products.get(spray.product) is some(product)
          and every ingredient in product.ingredients {
            meaning.rule(@rules, buyer, ingredient) is not none
          }
      }
    }
  }

  if not allows(none, usage_of(@unlisted, lot)) { return [] }
  usages = @tracks.map(track => usage_of(track.days, lot))
  prove are_unlisted_harmless(@rules, @sprays, lot)
  prove every terms in @terms {
    allow_every(terms.limits, usages) == meaning.would_take(@rules, @sprays, lot, terms.buyer)
  } by {
    limits_decide(terms, @tracks, usages, @rules, @sprays, lot)
  }

  @terms.filter_map(terms => if allow_all(terms.limits, usages) { terms.buyer } else { none })
}

spec fn is_usage(usage: Usage, days: [DayNumber], lot: Lot) -> Bool {
  picked_on = lot.picked_on.day_number()
  usage.applications == days.count(day => is_counted(day, lot))
    and if usage.days_since is some(since) {
      since >= 0
        and (any day in days { day + since == picked_on })
        and every day in days { day > picked_on or day + since <= picked_on }
    } else {
      every day in days { day > picked_on }
    }
}

spec fn is_counted(day: DayNumber, lot: Lot) -> Bool {
  day <= lot.picked_on.day_number()
    and if lot.last_season_end is some(end) { end.day_number() < day } else { true }
}

fn usage_of(days: [DayNumber], lot: Lot) -> Usage {
  claim is_usage(result, days, lot)

  picked_on = lot.picked_on.day_number()
  season_end = lot.last_season_end?.day_number() else Int.min_value()
  var applications = 0, days_since: Int? = none
  for day in days {
    if day > picked_on { continue }
    if day > season_end { applications += 1 }
    days_since = min(days_since else (picked_on - day), picked_on - day)
  }

  Usage { applications, days_since }
}

spec fn allow_every(limits: [Limit?], usages: [Usage]) -> Bool {
  limits.size == usages.size and every at, limit in limits { allows(limit, usages[at]) }
}

fn allow_all(limits: [Limit?], usages: [Usage]) -> Bool {
  require limits.size == usages.size
  claim result == allow_every(limits, usages)

  for at, limit in limits {
    if not allows(limit, usages[at]) { return false }
  }

  true
}

fn allows(rule: Limit?, usage: Usage) -> Bool {
  limit = rule else Limit { max_applications: 0, waiting_days: wait_with_no_rule }
  if usage.days_since is some(days) and days < limit.waiting_days { return false }
  usage.applications <= limit.max_applications
}

spec fn are_unlisted(days: [DayNumber], rules: Rulebook, sprays: [Spray]) -> Bool {
  days == sprays
    .filter(spray => not rules.products.has(spray.product))
    .map(spray => spray.on.day_number())
}

fn find_unlisted(rules: Rulebook, sprays: [Spray]) -> List<DayNumber> {
  claim are_unlisted(result, rules, sprays)

  sprays.filter(spray => not rules.products.has(spray.product)).map(spray => spray.on.day_number())
}

spec fn days_with(ingredient: Code, rules: Rulebook, sprays: [Spray]) -> [DayNumber] {
  sprays
    .filter(spray => meaning.contains(rules, spray.product, ingredient))
    .map(spray => spray.on.day_number())
}

spec fn are_tracks(tracks: [Track], rules: Rulebook, sprays: [Spray]) -> Bool {
  (every track in tracks { track.days == days_with(track.ingredient, rules, sprays) })
    and every ingredient: Code {
      days_with(ingredient, rules, sprays).size == 0
        or any track in tracks { track.ingredient == ingredient }
    }
}

fn find_tracks(rules: Rulebook, sprays: [Spray]) -> List<Track> {
  claim are_tracks(result, rules, sprays)

  var found = Map<Code, List<DayNumber>>()
  for done, spray in sprays {
    invariant every code: Code {
      (found.get(code) else []) == days_with(code, rules, sprays[..done])
    }

    product = rules.products.get(spray.product) else continue
    spec earlier = found
    for at, ingredient in product.ingredients {
      invariant every code: Code {
        was = earlier.get(code) else []
        (found.get(code) else [])
          == if product.ingredients[..at].has(code) { was + [spray.on.day_number()] } else { was }
      }

      is_repeat = product.ingredients[..at].has(ingredient)
      if not is_repeat {
        found.get_or_insert(ingredient, []).push(spray.on.day_number())
      }
    }
  }

  found.map((ingredient, days) => Track { ingredient, days })
}

spec fn are_terms(all_terms: [Terms], rules: Rulebook, tracks: [Track]) -> Bool {
  all_terms.map(terms => terms.buyer) == rules.buyers.keys() and every terms in all_terms {
    terms.limits.size == tracks.size and every at, track in tracks {
      terms.limits[at] == meaning.rule(rules, terms.buyer, track.ingredient)
    }
  }
}

fn find_terms(rules: Rulebook, tracks: [Track]) -> List<Terms> {
  claim are_terms(result, rules, tracks)

  rules.buyers.keys().map(buyer => {
    listed = rules.buyers[buyer]
    Terms { buyer, limits: tracks.map(track => listed.limits.get(track.ingredient)) }
  })
}

// Any unlisted product was sprayed after the picking, or in an earlier season and has worn off.
spec fn are_unlisted_harmless(rules: Rulebook, sprays: [Spray], lot: Lot) -> Bool {
  every spray in sprays {
    if not rules.products.has(spray.product)
        and spray.on.day_number() <= lot.picked_on.day_number() {
      not meaning.counts_for(lot, spray.on)
        and spray.on.day_number() + wait_with_no_rule <= lot.picked_on.day_number()
    }
  }
}

// The buyer's rule for one ingredient lets them take the lot.
spec fn is_met(ingredient: Code, rules: Rulebook, sprays: [Spray], lot: Lot, buyer: Code) -> Bool {
  rule = meaning.rule(rules, buyer, ingredient)
  meaning.applications_on(lot, rules, sprays, ingredient) <= (rule?.max_applications else 0)
    and every spray in sprays {
      if spray.on.day_number() <= lot.picked_on.day_number()
          and meaning.contains(rules, spray.product, ingredient) {
        spray.on.day_number() + meaning.wait(rules, buyer, ingredient) <= lot.picked_on.day_number()
      }
    }
}

proof fn days_count_the_sprays(ingredient: Code, rules: Rulebook, sprays: [Spray], lot: Lot) {
  claim days_with(ingredient, rules, sprays).count(day => is_counted(day, lot))
    == meaning.applications_on(lot, rules, sprays, ingredient)

  if sprays.size > 0 {
    days_count_the_sprays(ingredient, rules, sprays[..sprays.size - 1], lot)
  }
}

proof fn usage_decides(
  usage: Usage,
  ingredient: Code,
  rules: Rulebook,
  sprays: [Spray],
  lot: Lot,
  buyer: Code,
) {
  require is_usage(usage, days_with(ingredient, rules, sprays), lot)
  claim allows(meaning.rule(rules, buyer, ingredient), usage)
    == is_met(ingredient, rules, sprays, lot, buyer)

  days_count_the_sprays(ingredient, rules, sprays, lot)
}

proof fn limits_decide(
  terms: Terms,
  tracks: [Track],
  usages: [Usage],
  rules: Rulebook,
  sprays: [Spray],
  lot: Lot,
) {
  require are_tracks(tracks, rules, sprays), rules.buyers.has(terms.buyer)
  require terms.limits.size == tracks.size, usages.size == tracks.size
  require every at, track in tracks {
    terms.limits[at] == meaning.rule(rules, terms.buyer, track.ingredient)
      and is_usage(usages[at], track.days, lot)
  }

  require are_unlisted_harmless(rules, sprays, lot)
  claim allow_every(terms.limits, usages) == meaning.would_take(rules, sprays, lot, terms.buyer)

  prove every at, track in tracks {
    allows(terms.limits[at], usages[at])
      == is_met(track.ingredient, rules, sprays, lot, terms.buyer)
  } by {
    usage_decides(usages[at], track.ingredient, rules, sprays, lot, terms.buyer)
  }

  prove allow_every(terms.limits, usages)
    == every ingredient: Code { is_met(ingredient, rules, sprays, lot, terms.buyer) }
}
