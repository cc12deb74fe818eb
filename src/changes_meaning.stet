// What a notice has to list, for the claims in changes.stet. Nothing here runs.
part of changes

// `told` lists all that changed for the orchard and nothing else, and is none just when nothing
// did.
pub spec fn are_changes(
  told: Changes?,
  before: Rulebook,
  after: Rulebook,
  crop: Crop,
  stock: [Stored],
) -> Bool {
  opaque
  listed = told else Changes { products: [], markets: [], other_buyers: [] }
  Changes {
    products,
    strictest_limits,
    corrected_ingredients,
    markets,
    other_buyers,
    stranded,
    pickings,
  } = listed

  line_count = products.size
    + strictest_limits.size
    + corrected_ingredients.size
    + markets.size
    + pickings.size
  needs_others = any change in markets { not meaning.can_sell(after, crop, change.buyer) }
  (told is none) == (line_count == 0 and not stranded)
    and stranded == meaning.is_stranded(before, after, crop)
    and are_product_changes(products, before, after, crop)
    and are_limit_changes(strictest_limits, before, after, crop)
    and are_corrections(corrected_ingredients, before, after, crop)
    and are_market_changes(markets, before, after, crop)
    and losses.are_losses(pickings, before, after, crop.sprays, stock)
    and if needs_others {
      impact.are_alternatives(other_buyers, after, crop)
    } else {
      other_buyers.size == 0
    }
}

spec fn are_market_changes(
  changes: [MarketChange],
  before: Rulebook,
  after: Rulebook,
  crop: Crop,
) -> Bool {
  has_just_those = every buyer: Code {
    (any change in changes { change.buyer == buyer })
      == (crop.buyers.has(buyer) and not market.is_unmoved(before, after, crop, buyer))
  }

  has_just_those and every change in changes { impact.is_true(change, before, after, crop) }
}

spec fn permits_the_same(before: Rulebook, after: Rulebook, crop: Crop, product: Code) -> Bool {
  every day: Day {
    meaning.may_spray(before, crop, product, day) == meaning.may_spray(after, crop, product, day)
  }
}

spec fn are_product_changes(
  changes: [ProductChange],
  before: Rulebook,
  after: Rulebook,
  crop: Crop,
) -> Bool {
  misses_none = every product, _ in after.products {
    keeps_allowance(before, after, crop, product)
      or any change in changes { change.product == product }
  }

  misses_none and every change in changes {
    after.products.get(change.product) is some(listed)
      and change.name == listed.name
      and guide.is_allowance(change.before, before, crop, change.product)
      and guide.is_allowance(change.after, after, crop, change.product)
      and change.before != change.after
  }
}

spec fn keeps_allowance(before: Rulebook, after: Rulebook, crop: Crop, product: Code) -> Bool {
  any kept: Allowance? {
    guide.is_allowance(kept, before, crop, product)
      and guide.is_allowance(kept, after, crop, product)
  }
}

spec fn are_limit_changes(
  changes: [LimitChange],
  before: Rulebook,
  after: Rulebook,
  crop: Crop,
) -> Bool {
  misses_none = every ingredient: Code {
    if meaning.is_in_a_product(after, ingredient) {
      keeps_limit(before, after, crop, ingredient)
        or any change in changes { change.ingredient == ingredient }
    }
  }

  misses_none and every change in changes {
    meaning.is_in_a_product(after, change.ingredient)
      and meaning.is_strictest(change.before, before, crop.buyers, change.ingredient)
      and meaning.is_strictest(change.after, after, crop.buyers, change.ingredient)
      and change.before != change.after
  }
}

spec fn keeps_limit(before: Rulebook, after: Rulebook, crop: Crop, ingredient: Code) -> Bool {
  any kept: Limit? {
    meaning.is_strictest(kept, before, crop.buyers, ingredient)
      and meaning.is_strictest(kept, after, crop.buyers, ingredient)
  }
}

spec fn are_corrections(
  corrected: [Correction],
  before: Rulebook,
  after: Rulebook,
  crop: Crop,
) -> Bool {
  has_just_those = every product: Code {
    (any correction in corrected { correction.product == product })
      == is_corrected(before, after, crop, product)
  }

  has_just_those and every correction in corrected { has_true_lists(correction, before, after) }
}

spec fn has_true_lists(correction: Correction, before: Rulebook, after: Rulebook) -> Bool {
  opaque
  was = before.products.get(correction.product) else return false
  now = after.products.get(correction.product) else return false
  correction.before == was.ingredients and correction.after == now.ingredients
}

// The product has other ingredients, and one of the old or the new ones is limited for this crop.
spec fn is_corrected(before: Rulebook, after: Rulebook, crop: Crop, product: Code) -> Bool {
  opaque
  was = before.products.get(product)?.ingredients else return false
  now = after.products.get(product)?.ingredients else return false
  (any ingredient: Code { was.has(ingredient) != now.has(ingredient) })
    and any ingredient in was + now {
      not meaning.is_strictest(none, after, crop.buyers, ingredient)
    }
}
