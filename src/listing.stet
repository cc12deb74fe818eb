// Whether a new product can be released without a preview. Listing one mostly helps the fruit that
// has had it. But a spray in a closed season only had to wait 30 days, and may now wait longer.
import ./access { Viewer }
import ./crop { Crop, Fruit, Stored }
import ./impact
import ./meaning
import ./release_rules
import ./rulebook { Code, Rulebook }
import ./state { State }
import ./ways { Way }

// `next` differs from `current` only in this product.
pub fn harms_fruit(
  state: State,
  staff: Viewer,
  current: Rulebook,
  next: Rulebook,
  product: Code,
) -> Bool {
  proved require differ_only_in(product, current, next)
  claim if staff.is_staff { succeeds }
  claim if succeeds and not result { release_rules.harms_no_fruit(current, next, state) }
  claim if succeeds and result {
    any id: Text { release_rules.does_harm_to(id, current, next, state) }
  }

  for row in state.orchards.all() {
    invariant every id: Text {
      if state.orchards.row(id) is not none and _rest.rows_left().get(id) is none {
        release_rules.does_no_harm_to(id, current, next, state)
      }
    }

    if Way.all.any(way => harms_orchard(way, row.key(), state, staff, current, next, product)) {
      return true
    }
  }

  false
}

// Other writers wait for this, so it only judges an orchard that has had the product.
fn harms_orchard(
  way: Way,
  id: Str,
  state: State,
  staff: Viewer,
  current: Rulebook,
  next: Rulebook,
  product: Code,
) -> Bool {
  proved require differ_only_in(product, current, next)
  claim if staff.is_staff and state.orchards.row(id) is not none { succeeds }
  claim if succeeds and result { release_rules.does_harm_in(way, id, current, next, state) }
  claim if succeeds and not result { release_rules.does_no_harm_in(way, id, current, next, state) }

  Fruit { crop, stock } = ways.fruit_to_judge(state, staff, id, way) else return false
  if crop.sprays.any(spray => spray.product == product) {
    return impact.does_harm(current, next, crop, stock)
  }

  proof an_unused_product_does_no_harm(product, current, next, crop, stock)
  false
}

spec fn differ_only_in(product: Code, current: Rulebook, next: Rulebook) -> Bool {
  identical(next.buyers, current.buyers) and every other: Code {
    other == product or next.products.get(other) == current.products.get(other)
  }
}

proof fn an_unused_product_does_no_harm(
  product: Code,
  current: Rulebook,
  next: Rulebook,
  crop: Crop,
  stock: [Stored],
) {
  require differ_only_in(product, current, next)
  require every spray in crop.sprays { spray.product != product }
  claim meaning.does_no_harm(current, next, crop, stock)

  prove every ingredient: Code {
    meaning.applications(current, crop, ingredient) == meaning.applications(next, crop, ingredient)
  }

  prove every stored in stock {
    every ingredient: Code {
      meaning.applications_on(stored.lot, current, crop.sprays, ingredient)
        == meaning.applications_on(stored.lot, next, crop.sprays, ingredient)
    }
  }
}
