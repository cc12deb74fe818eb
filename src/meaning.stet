// The buyers' requirements as plain definitions, for claims to use. Nothing here runs, and it calls
// none of the code that it judges.
import ./crop { Crop, Day, Lot, Spray, Stored }
import ./rulebook { Code, Limit, Product, Rulebook }

pub spec fn rule(rules: Rulebook, buyer: Code, ingredient: Code) -> Limit? {
  (try rules.buyers.get(buyer)).limits.get(ingredient)
}

// `shown` has the fewest applications and the longest wait among the buyers' rules. It's none just
// when there are no buyers, or one of them has no rule for the ingredient.
pub spec fn is_strictest(shown: Limit?, rules: Rulebook, buyers: [Code], ingredient: Code) -> Bool {
  strictest = shown
    else return buyers.size == 0 or any buyer in buyers { rule(rules, buyer, ingredient) is none }

  is_within_every_limit = every buyer in buyers {
    rule(rules, buyer, ingredient) is some(limit)
      and strictest.max_applications <= limit.max_applications
      and strictest.waiting_days >= limit.waiting_days
  }

  is_a_buyers_count = any buyer in buyers {
    rule(rules, buyer, ingredient)?.max_applications == strictest.max_applications
  }

  is_a_buyers_wait = any buyer in buyers {
    rule(rules, buyer, ingredient)?.waiting_days == strictest.waiting_days
  }

  is_within_every_limit and is_a_buyers_count and is_a_buyers_wait
}

pub spec fn contains(rules: Rulebook, product: Code, ingredient: Code) -> Bool {
  rules.products.get(product) is some(listed) and listed.ingredients.has(ingredient)
}

pub spec fn is_in_a_product(rules: Rulebook, ingredient: Code) -> Bool {
  any _, product in rules.products { product.ingredients.has(ingredient) }
}

pub spec fn in_season(crop: Crop, day: Day) -> Bool {
  if crop.last_season_end is some(end) { end.day_number() < day.day_number() } else { true }
}

// This season's sprays of any product that has the ingredient.
pub spec fn applications(rules: Rulebook, crop: Crop, ingredient: Code) -> Int {
  applications_in(crop.sprays, rules, crop, ingredient)
}

pub spec fn applications_in(sprays: [Spray], rules: Rulebook, crop: Crop, ingredient: Code) -> Int {
  sprays.count(spray => in_season(crop, spray.on) and contains(rules, spray.product, ingredient))
}

// How many more applications of the ingredient `limit` allows this season.
pub spec fn left(rules: Rulebook, crop: Crop, ingredient: Code, limit: Limit) -> Int {
  max(limit.max_applications - applications(rules, crop, ingredient), 0)
}

// The orchard has a buyer, and each of its buyers has a rule for each of the product's ingredients.
pub spec fn has_rules(rules: Rulebook, crop: Crop, product: Code) -> Bool {
  listed = rules.products.get(product) else return false
  crop.buyers.size > 0 and every ingredient in listed.ingredients {
    every buyer in crop.buyers { rule(rules, buyer, ingredient) is not none }
  }
}

// With `extra` more applications, one of the product's ingredients is over an intended buyer's
// limit.
pub spec fn exceeds_a_limit(rules: Rulebook, crop: Crop, product: Code, extra: Int) -> Bool {
  listed = rules.products.get(product) else return false
  any ingredient in listed.ingredients {
    any buyer in crop.buyers {
      rule(rules, buyer, ingredient) is some(limit)
        and applications(rules, crop, ingredient) + extra > limit.max_applications
    }
  }
}

// The product has rules, and each leaves room for one more application and its wait after `day`.
pub spec fn may_spray(rules: Rulebook, crop: Crop, product: Code, day: Day) -> Bool {
  listed = rules.products.get(product) else return false
  crop.buyers.size > 0 and every ingredient in listed.ingredients {
    every buyer in crop.buyers {
      rule(rules, buyer, ingredient) is some(limit)
        and applications(rules, crop, ingredient) < limit.max_applications
        and day.day_number() + limit.waiting_days <= crop.harvest_date.day_number()
    }
  }
}

// The same of a spray that has been made, and so is among the applications already.
pub spec fn was_permitted(rules: Rulebook, crop: Crop, spray: Spray) -> Bool {
  listed = rules.products.get(spray.product) else return false
  in_season(crop, spray.on) and crop.buyers.size > 0 and every ingredient in listed.ingredients {
    every buyer in crop.buyers {
      rule(rules, buyer, ingredient) is some(limit)
        and applications(rules, crop, ingredient) <= limit.max_applications
        and spray.on.day_number() + limit.waiting_days <= crop.harvest_date.day_number()
    }
  }
}

// The buyer has a rule for all that was sprayed this season, and no ingredient is over its limit.
pub spec fn is_within_limits(rules: Rulebook, crop: Crop, buyer: Code) -> Bool {
  rules.buyers.has(buyer)
    and (every spray in crop.sprays {
      if in_season(crop, spray.on) { rules.products.has(spray.product) }
    })
    and every ingredient: Code {
      applications(rules, crop, ingredient)
        <= (rule(rules, buyer, ingredient)?.max_applications else 0)
    }
}

// The buyer's wait for one ingredient, which is 30 days if they have no rule for it.
pub spec fn wait(rules: Rulebook, buyer: Code, ingredient: Code) -> Int {
  rule(rules, buyer, ingredient)?.waiting_days else 30
}

// The buyer's waits for this spray have run out by this day. An unlisted product's is 30 days.
pub spec fn has_worn_off(rules: Rulebook, spray: Spray, buyer: Code, day_number: Int) -> Bool {
  (rules.products.has(spray.product) or spray.on.day_number() + 30 <= day_number)
    and every ingredient: Code {
      if contains(rules, spray.product, ingredient) {
        spray.on.day_number() + wait(rules, buyer, ingredient) <= day_number
      }
    }
}

// All of the buyer's waiting times have run out by this day, whichever season they began in.
pub spec fn has_waited(rules: Rulebook, crop: Crop, buyer: Code, day_number: Int) -> Bool {
  every spray in crop.sprays { has_worn_off(rules, spray, buyer, day_number) }
}

// The buyer would take the fruit if it were picked on its harvest date.
pub spec fn can_sell(rules: Rulebook, crop: Crop, buyer: Code) -> Bool {
  is_within_limits(rules, crop, buyer)
    and has_waited(rules, crop, buyer, crop.harvest_date.day_number())
}

// The buyer would take the fruit if it were picked on this day, which isn't before its harvest
// date.
pub spec fn can_sell_on(rules: Rulebook, crop: Crop, buyer: Code, day_number: Int) -> Bool {
  day_number >= crop.harvest_date.day_number()
    and is_within_limits(rules, crop, buyer)
    and has_waited(rules, crop, buyer, day_number)
}

// There's a picking day on which the buyer would take the fruit under `before`, but not under
// `after`.
pub spec fn loses_a_day(before: Rulebook, after: Rulebook, crop: Crop, buyer: Code) -> Bool {
  any day: Int {
    can_sell_on(before, crop, buyer, day) and not can_sell_on(after, crop, buyer, day)
  }
}

pub spec fn loses_market(before: Rulebook, after: Rulebook, crop: Crop, buyer: Code) -> Bool {
  is_within_limits(before, crop, buyer) and not is_within_limits(after, crop, buyer)
}

// The buyer would still take the fruit, but not as soon, whether or not it already had to wait.
pub spec fn is_delayed(before: Rulebook, after: Rulebook, crop: Crop, buyer: Code) -> Bool {
  is_within_limits(after, crop, buyer) and loses_a_day(before, after, crop, buyer)
}

// Some listed buyer, intended or not, would take the fruit at once or after a wait.
pub spec fn has_a_taker(rules: Rulebook, crop: Crop) -> Bool {
  any buyer: Code { is_within_limits(rules, crop, buyer) }
}

// A crop with no intended buyers is left out.
pub spec fn is_stranded(before: Rulebook, after: Rulebook, crop: Crop) -> Bool {
  crop.buyers.size > 0 and has_a_taker(before, crop) and not has_a_taker(after, crop)
}

// Every intended buyer would take the fruit on its harvest date, under either rulebook.
pub spec fn markets_stay_open(before: Rulebook, after: Rulebook, crop: Crop) -> Bool {
  every buyer in crop.buyers {
    can_sell(before, crop, buyer) and can_sell(after, crop, buyer)
  }
}

// The day is in the lot's season, and isn't after its picking.
pub spec fn counts_for(lot: Lot, day: Day) -> Bool {
  day.day_number() <= lot.picked_on.day_number()
    and if lot.last_season_end is some(end) { end.day_number() < day.day_number() } else { true }
}

pub spec fn applications_on(lot: Lot, rules: Rulebook, sprays: [Spray], ingredient: Code) -> Int {
  sprays.count(spray => counts_for(lot, spray.on) and contains(rules, spray.product, ingredient))
}

// The buyer's waits for the sprays up to the picking had run out by then, whatever their season.
pub spec fn had_waited(rules: Rulebook, sprays: [Spray], lot: Lot, buyer: Code) -> Bool {
  every spray in sprays {
    if spray.on.day_number() <= lot.picked_on.day_number() {
      has_worn_off(rules, spray, buyer, lot.picked_on.day_number())
    }
  }
}

// The buyer would take this lot from an orchard that has had these sprays.
pub spec fn would_take(rules: Rulebook, sprays: [Spray], lot: Lot, buyer: Code) -> Bool {
  rules.buyers.has(buyer)
    and (every spray in sprays {
      if counts_for(lot, spray.on) { rules.products.has(spray.product) }
    })
    and (every ingredient: Code {
      applications_on(lot, rules, sprays, ingredient)
        <= (rule(rules, buyer, ingredient)?.max_applications else 0)
    })
    and had_waited(rules, sprays, lot, buyer)
}

pub spec fn loses_buyer(
  before: Rulebook,
  after: Rulebook,
  sprays: [Spray],
  lot: Lot,
  buyer: Code,
) -> Bool {
  would_take(before, sprays, lot, buyer) and not would_take(after, sprays, lot, buyer)
}

pub spec fn keeps_its_buyers(before: Rulebook, after: Rulebook, sprays: [Spray], lot: Lot) -> Bool {
  every buyer: Code { not loses_buyer(before, after, sprays, lot, buyer) }
}

// A preview has nothing to show of this fruit. That asks more than `does_no_harm`, since a market
// that's eased, or was shut already, needs a line too.
pub spec fn needs_no_line(before: Rulebook, after: Rulebook, crop: Crop, stock: [Stored]) -> Bool {
  markets_stay_open(before, after, crop)
    and every stored in stock { keeps_its_buyers(before, after, crop.sprays, stored.lot) }
}

// The revision neither delays, shuts out nor strands the crop, and costs no stored fruit a buyer.
pub spec fn does_no_harm(before: Rulebook, after: Rulebook, crop: Crop, stock: [Stored]) -> Bool {
  not is_stranded(before, after, crop)
    and (every buyer in crop.buyers {
      not loses_market(before, after, crop, buyer) and not is_delayed(before, after, crop, buyer)
    })
    and every stored in stock { keeps_its_buyers(before, after, crop.sprays, stored.lot) }
}

// `after` has this product, and otherwise says just what `before` does.
pub spec fn is_with_product(
  after: Rulebook,
  before: Rulebook,
  code: Code,
  product: Product,
) -> Bool {
  identical(after.buyers, before.buyers) and every other: Code {
    after.products.get(other)
      == if other == code { some(product) } else { before.products.get(other) }
  }
}
