// One crop set against one rulebook, with its sprays added up by active ingredient.
import ./crop { Crop, Day, Spray }
import ./meaning
import ./rulebook { Code, Rulebook }

pub type Assessment {
  pub readonly rules: read Rulebook,
  pub readonly crop: read Crop,
  pub readonly last_applied: Map<Code, Day>,  // by ingredient, in any season
  pub readonly last_unlisted: Day?,           // of any product that isn't in the rulebook
  pub readonly unlisted_products: Set<Code>,  // sprayed this season, and not in the rulebook
  pub readonly counts: Map<Code, Int>,        // by ingredient, this season
}
  claim are_last_days(@last_applied, @rules, @crop.sprays)
  claim is_last_unlisted(@last_unlisted, @rules, @crop.sprays)
  claim are_unlisted(@unlisted_products, @rules, @crop)
  claim every ingredient: Code {
    (@counts.get(ingredient) else 0) == meaning.applications(@rules, @crop, ingredient)
  }

pub fn Assessment.new(rules: Rulebook, crop: Crop) -> Assessment {
  Assessment {
    rules,
    crop,
    last_applied: find_last_days(rules, crop.sprays),
    last_unlisted: find_last_unlisted(rules, crop.sprays),
    unlisted_products: find_unlisted(rules, crop),
    counts: count_applications(rules, crop),
  }
}

// How many times the ingredient has been applied this season, in any product.
pub fn Assessment.applications(self, ingredient: Code) -> Int {
  claim result == meaning.applications(@rules, @crop, ingredient)

  @counts.get(ingredient) else 0
}

fn count_applications(rules: Rulebook, crop: Crop) -> Map<Code, Int> {
  claim every ingredient: Code {
    (result.get(ingredient) else 0) == meaning.applications(rules, crop, ingredient)
  }

  var counts = Map<Code, Int>()
  for done, spray in crop.sprays {
    invariant every code: Code {
      (counts.get(code) else 0) == meaning.applications_in(crop.sprays[..done], rules, crop, code)
    }

    if crop.is_in_season(spray.on) and rules.products.get(spray.product) is some(product) {
      spec earlier = counts
      for at, ingredient in product.ingredients {
        invariant every code: Code {
          (counts.get(code) else 0)
            == (earlier.get(code) else 0)
              + (if product.ingredients[..at].has(code) { 1 } else { 0 })
        }

        is_repeat = product.ingredients[..at].has(ingredient)
        if not is_repeat { counts.increment(ingredient) }
      }
    }
  }

  counts
}

spec fn are_last_days(days: Map<Code, Day>, rules: Rulebook, sprays: [Spray]) -> Bool {
  cover_every_spray(days, rules, sprays) and are_spray_days(days, rules, sprays)
}

spec fn cover_every_spray(days: Map<Code, Day>, rules: Rulebook, sprays: [Spray]) -> Bool {
  every spray in sprays {
    every ingredient: Code {
      if meaning.contains(rules, spray.product, ingredient) {
        days.get(ingredient) is some(last) and spray.on.day_number() <= last.day_number()
      }
    }
  }
}

spec fn are_spray_days(days: Map<Code, Day>, rules: Rulebook, sprays: [Spray]) -> Bool {
  every ingredient, last in days {
    any spray in sprays {
      spray.on == last and meaning.contains(rules, spray.product, ingredient)
    }
  }
}

fn find_last_days(rules: Rulebook, sprays: [Spray]) -> Map<Code, Day> {
  claim are_last_days(result, rules, sprays)

  var days = Map<Code, Day>()
  for done, spray in sprays {
    invariant cover_every_spray(days, rules, sprays[..done])
    invariant are_spray_days(days, rules, sprays)

    product = rules.products.get(spray.product) else continue
    for at, ingredient in product.ingredients {
      invariant cover_every_spray(days, rules, sprays[..done])
      invariant are_spray_days(days, rules, sprays)
      invariant every code in product.ingredients[..at] {
        days.get(code) is some(last) and spray.on.day_number() <= last.day_number()
      }

      if days.get(ingredient) is some(last) and spray.on.day_number() <= last.day_number() {
        continue
      }

      days[ingredient] = spray.on
    }
  }

  days
}

spec fn is_last_unlisted(day: Day?, rules: Rulebook, sprays: [Spray]) -> Bool {
  last = day else return every spray in sprays { rules.products.has(spray.product) }
  (any spray in sprays { spray.on == last and not rules.products.has(spray.product) })
    and every spray in sprays {
      rules.products.has(spray.product) or spray.on.day_number() <= last.day_number()
    }
}

fn find_last_unlisted(rules: Rulebook, sprays: [Spray]) -> Day? {
  claim is_last_unlisted(result, rules, sprays)

  var last: Day? = none
  for spray in sprays {
    if last is some(day) and spray.on.day_number() <= day.day_number() { continue }
    if not rules.products.has(spray.product) { last = spray.on }
  }

  last
}

spec fn are_unlisted(products: Set<Code>, rules: Rulebook, crop: Crop) -> Bool {
  every product: Code {
    products.has(product)
      == (not rules.products.has(product) and any spray in crop.sprays {
        spray.product == product and meaning.in_season(crop, spray.on)
      })
  }
}

fn find_unlisted(rules: Rulebook, crop: Crop) -> Set<Code> {
  claim are_unlisted(result, rules, crop)

  var products = Set<Code>()
  for spray in crop.sprays {
    if crop.is_in_season(spray.on) and not rules.products.has(spray.product) {
      products.add(spray.product)
    }
  }

  products
}
