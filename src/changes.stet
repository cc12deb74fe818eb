// What a new edition changes for one orchard, which is all that its grower is told.
part changes_meaning

import json { Json }
import ./assessment { Assessment }
import ./crop { Crop, Day, Stored }
import ./guide { Allowance }
import ./impact { Alternative, Impact, MarketChange }
import ./losses { Loss }
import ./market
import ./meaning
import ./rulebook { Code, Limit, Rulebook }

// An allowance is none where there's no rule on record, and so the product isn't permitted.
pub data ProductChange { product: Code, name: Text, before: Allowance?, after: Allowance? }
pub ProductChange is Json { writes_null = true }

// These two can matter even if no allowance moves, since products that share an ingredient also
// share its limit. The first has an ingredient's strictest limits, and the second has a product's
// ingredients.
pub data LimitChange { ingredient: Code, before: Limit?, after: Limit? }
pub LimitChange is Json { writes_null = true }
pub data Correction is Json { product: Code, before: List<Code>, after: List<Code> }

pub data Changes is Json {
  products: List<ProductChange>,
  strictest_limits: List<LimitChange> = [],
  corrected_ingredients: List<Correction> = [],
  markets: List<MarketChange>,
  other_buyers: List<Alternative>,
  stranded: Bool = false,
  pickings: List<Loss> = [],
}

pub const nothing = Changes { products: [], markets: [], other_buyers: [] }

// Returns none if the edition leaves the crop's products, limits and intended markets as they were,
// doesn't strand it, and costs no picking a buyer.
pub fn between(before: Rulebook, after: Rulebook, crop: Crop, stock: [Stored] = []) -> Changes? {
  claim are_changes(result, before, after, crop, stock)

  // A grower who hears nothing can go on with the old guide, and still has their buyers.
  claim if result is none {
    every product, _ in after.products { permits_the_same(before, after, crop, product) }
  }

  claim if result is none {
    every buyer in crop.buyers {
      meaning.can_sell(before, crop, buyer) == meaning.can_sell(after, crop, buyer)
    }
  }

  claim if result is none {
    every stored in stock {
      meaning.keeps_its_buyers(before, after, crop.sprays, stored.lot)
    }
  }

  // Nobody's fruit loses its last buyer without their being told so.
  claim if meaning.is_stranded(before, after, crop) { result?.stranded == true }

  var changes = Changes {
    products: product_changes(before, after, crop),
    strictest_limits: limit_changes(before, after, crop),
    corrected_ingredients: corrections(before, after, crop),
    markets: [],
    other_buyers: [],
  }

  if impact.of(before, after, crop, stock)
      is some(Impact { markets, other_buyers, stranded, pickings }) {
    changes.stranded = stranded
    changes.pickings = pickings
    (was, now) = (Assessment(before, crop), Assessment(after, crop))
    changes.markets = markets.filter(change => market.has_moved(was, now, change.buyer))
    if changes.markets.any(change => change.after is not :open) {
      changes.other_buyers = other_buyers
    }
  } else {
    prove every buyer in crop.buyers { market.is_unmoved(before, after, crop, buyer) } by {
      market.same_standing_is_unmoved(:open, :open, before, after, crop, buyer)
    }
  }

  prove are_market_changes(changes.markets, before, after, crop)
  if changes.is_empty() { none } else { changes }
}

fn Changes.is_empty(self) -> Bool {
  @products.is_empty()
    and @strictest_limits.is_empty()
    and @corrected_ingredients.is_empty()
    and @markets.is_empty()
    and not @stranded
    and @pickings.is_empty()
}

// A released product is never removed, so the later edition lists them all.
fn product_changes(earlier: Rulebook, later: Rulebook, crop: Crop) -> List<ProductChange> {
  claim are_product_changes(result, earlier, later, crop)
  claim if result.is_empty() {
    every product, _ in later.products { permits_the_same(earlier, later, crop, product) }
  }

  (was, now) = (Assessment(earlier, crop), Assessment(later, crop))
  var changes = List<ProductChange>()
  for product, listed in later.products {
    invariant every code, _ in later.products {
      _rest.has(code)
        or keeps_allowance(earlier, later, crop, code)
        or any change in changes { change.product == code }
    }

    invariant if changes.is_empty() {
      every code, _ in later.products {
        _rest.has(code) or permits_the_same(earlier, later, crop, code)
      }
    }

    (before, after) = (guide.allowance(was, product), guide.allowance(now, product))
    if before != after {
      changes.push(ProductChange { product, name: listed.name, before, after })
    }
  }

  changes
}

fn limit_changes(earlier: Rulebook, later: Rulebook, crop: Crop) -> List<LimitChange> {
  claim are_limit_changes(result, earlier, later, crop)

  var changes = List<LimitChange>()
  for ingredient in later.ingredients() {
    before = earlier.strictest_limit(crop.buyers, ingredient)
    after = later.strictest_limit(crop.buyers, ingredient)
    if before != after { changes.push(LimitChange { ingredient, before, after }) }
  }

  changes
}

fn corrections(earlier: Rulebook, later: Rulebook, crop: Crop) -> List<Correction> {
  claim are_corrections(result, earlier, later, crop)

  var corrected = List<Correction>()
  for product, _ in later.products {
    invariant every code: Code {
      (any correction in corrected { correction.product == code })
        == (not _rest.has(code) and is_corrected(earlier, later, crop, code))
    }

    corrected.push(correction_of(earlier, later, crop, product) else continue)
  }

  corrected
}

fn correction_of(earlier: Rulebook, later: Rulebook, crop: Crop, product: Code) -> Correction? {
  claim (result is not none) == is_corrected(earlier, later, crop, product)
  claim if result is some(correction) {
    correction.product == product and has_true_lists(correction, earlier, later)
  }

  before = (try earlier.products.get(product)).ingredients
  after = (try later.products.get(product)).ingredients
  if Set.of(before) == Set.of(after) { return none }
  is_limited = (before + after).any(code => later.strictest_limit(crop.buyers, code) is not none)
  if is_limited { Correction { product, before, after } } else { none }
}
