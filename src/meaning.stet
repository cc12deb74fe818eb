// The buyers' requirements as plain definitions, for claims to use. Nothing here runs, and it calls
// none of the code that it judges.
import ./crop { Crop, Day, Spray }
import ./rulebook { Code, Limit, Rulebook }

pub spec fn rule(rules: Rulebook, buyer: Code, ingredient: Code) -> Limit? {
  (try rules.buyers.get(buyer)).limits.get(ingredient)
}

pub spec fn contains(rules: Rulebook, product: Code, ingredient: Code) -> Bool {
  rules.products.get(product) is some(listed) and listed.ingredients.has(ingredient)
}

pub spec fn in_season(crop: Crop, day: Day) -> Bool {
  if crop.last_season_end is some(end) { end.day_number() < day.day_number() } else { true }
}

// This season's sprays of any product that has the ingredient.
pub spec fn applications(rules: Rulebook, crop: Crop, ingredient: Code) -> Int {
  applications_in(crop.sprays, rules, crop, ingredient)
}

pub spec fn applications_in(sprays: [Spray], rules: Rulebook, crop: Crop, ingredient: Code) -> Int {
  sprays.count(spray => in_season(crop, spray.on) and contains(rules, spray.product, ingredient))
}

// How many more applications of the ingredient `limit` allows this season.
pub spec fn left(rules: Rulebook, crop: Crop, ingredient: Code, limit: Limit) -> Int {
  max(limit.max_applications - applications(rules, crop, ingredient), 0)
}

// The orchard has a buyer, and each of its buyers has a rule for each of the product's ingredients.
pub spec fn has_rules(rules: Rulebook, crop: Crop, product: Code) -> Bool {
  listed = rules.products.get(product) else return false
  crop.buyers.size > 0 and every ingredient in listed.ingredients {
    every buyer in crop.buyers { rule(rules, buyer, ingredient) is not none }
  }
}

// The product has rules, and each leaves room for one more application and its wait after `day`.
pub spec fn may_spray(rules: Rulebook, crop: Crop, product: Code, day: Day) -> Bool {
  listed = rules.products.get(product) else return false
  crop.buyers.size > 0 and every ingredient in listed.ingredients {
    every buyer in crop.buyers {
      rule(rules, buyer, ingredient) is some(limit)
        and applications(rules, crop, ingredient) < limit.max_applications
        and day.day_number() + limit.waiting_days <= crop.harvest_date.day_number()
    }
  }
}
