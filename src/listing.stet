// Whether a new product can be released without a preview. Listing one mostly helps the fruit that
// has had it. But a spray in a closed season needed no rule, and its waiting times now count.
import ./access { Viewer }
import ./impact
import ./rulebook { Code, Rulebook }
import ./state { State }

// `next` is the current edition plus the product. Other writers wait for this, so it only judges
// the orchards that have had that product.
pub fn harms_fruit(state: State, staff: Viewer, product: Code, next: Rulebook) -> Bool {
  current = state.current_rules()
  for row in state.orchards.all() {
    crop = access.crop_of(state, staff, row.key())
    if not crop.sprays.any(spray => spray.product == product) { continue }
    if impact.does_harm(current, next, crop, access.stock_of(state, staff, row.key())) {
      return true
    }
  }

  false
}
