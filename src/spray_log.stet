// Who would take each of an orchard's lots. An orchard may have 1,000, and other writers wait while
// its notice is written. So the rulebook is searched once, and each lot only compares numbers.
import time { DayNumber }
import ./crop { Lot, Spray }
import ./meaning
import ./rulebook { Code, Limit, Rulebook }

// One orchard's sprays, set against one rulebook.
pub type SprayLog {
  pub readonly rules: read Rulebook,
  pub readonly sprays: [Spray],
  unlisted: List<DayNumber>,  // when products that aren't in the rulebook were sprayed
  tracks: List<Track>,
  terms: List<Terms>,
}
  claim are_unlisted(@unlisted, @rules, @sprays)
  claim are_tracks(@tracks, @rules, @sprays)
  claim are_terms(@terms, @rules, @tracks)

// The days on which one ingredient was sprayed, in any order.
data Track { ingredient: Code, days: List<DayNumber> }

// One buyer's limit for each track.
data Terms { buyer: Code, limits: List<Limit?> }

// What one ingredient's sprays come to for one lot. `days_since` is from the last one up to the
// picking, in any season.
data Usage { applications: Int, days_since: Int? }

pub fn SprayLog.new(rules: Rulebook, sprays: [Spray]) -> SprayLog {
  tracks = find_tracks(rules, sprays)
  terms = find_terms(rules, tracks)
  SprayLog { rules, sprays, unlisted: find_unlisted(rules, sprays), tracks, terms }
}

// The buyers who would take the lot, in the rulebook's order.
pub fn SprayLog.takers(self, lot: Lot) -> List<Code> {
  claim every buyer: Code {
    result.has(buyer) == meaning.would_take(@rules, @sprays, lot, buyer)
  }

  if usage_of(@unlisted, lot).applications > 0 { return [] }
  usages = @tracks.map(track => usage_of(track.days, lot))
  @terms.filter_map(terms => if allow_all(terms.limits, usages) { terms.buyer } else { none })
}

fn usage_of(days: [DayNumber], lot: Lot) -> Usage {
  picked_on = lot.picked_on.day_number()
  season_end = lot.last_season_end?.day_number() else Int.min_value()
  var applications = 0, days_since: Int? = none
  for day in days {
    if day > picked_on { continue }
    if day > season_end { applications += 1 }
    days_since = min(days_since else (picked_on - day), picked_on - day)
  }

  Usage { applications, days_since }
}

fn allow_all(limits: [Limit?], usages: [Usage]) -> Bool {
  require limits.size == usages.size
  claim result == every at, limit in limits { allows(limit, usages[at]) }

  for at, limit in limits {
    if not allows(limit, usages[at]) { return false }
  }

  true
}

fn allows(rule: Limit?, usage: Usage) -> Bool {
  limit = rule else return usage.applications == 0
  if usage.days_since is some(days) and days < limit.waiting_days { return false }
  usage.applications <= limit.max_applications
}

spec fn are_unlisted(days: [DayNumber], rules: Rulebook, sprays: [Spray]) -> Bool {
  days == sprays
    .filter(spray => not rules.products.has(spray.product))
    .map(spray => spray.on.day_number())
}

fn find_unlisted(rules: Rulebook, sprays: [Spray]) -> List<DayNumber> {
  claim are_unlisted(result, rules, sprays)

  sprays.filter(spray => not rules.products.has(spray.product)).map(spray => spray.on.day_number())
}

spec fn days_with(ingredient: Code, rules: Rulebook, sprays: [Spray]) -> [DayNumber] {
  sprays
    .filter(spray => meaning.contains(rules, spray.product, ingredient))
    .map(spray => spray.on.day_number())
}

spec fn are_tracks(tracks: [Track], rules: Rulebook, sprays: [Spray]) -> Bool {
  (every track in tracks { track.days == days_with(track.ingredient, rules, sprays) })
    and every ingredient: Code {
      days_with(ingredient, rules, sprays).size == 0
        or any track in tracks { track.ingredient == ingredient }
    }
}

fn find_tracks(rules: Rulebook, sprays: [Spray]) -> List<Track> {
  claim are_tracks(result, rules, sprays)

  var found = Map<Code, List<DayNumber>>()
  for spray in sprays {
    product = rules.products.get(spray.product) else continue
    for at, ingredient in product.ingredients {
      is_repeat = product.ingredients[..at].has(ingredient)
      if not is_repeat {
        found.get_or_insert(ingredient, []).push(spray.on.day_number())
      }
    }
  }

  found.map((ingredient, days) => Track { ingredient, days })
}

spec fn are_terms(all_terms: [Terms], rules: Rulebook, tracks: [Track]) -> Bool {
  all_terms.map(terms => terms.buyer) == rules.buyers.keys() and every terms in all_terms {
    terms.limits.size == tracks.size and every at, track in tracks {
      terms.limits[at] == meaning.rule(rules, terms.buyer, track.ingredient)
    }
  }
}

fn find_terms(rules: Rulebook, tracks: [Track]) -> List<Terms> {
  claim are_terms(result, rules, tracks)

  rules.buyers.keys().map(buyer => {
    listed = rules.buyers[buyer]
    Terms { buyer, limits: tracks.map(track => listed.limits.get(track.ingredient)) }
  })
}
