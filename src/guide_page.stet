// The route that publishes an orchard's guide. It's built on each request, from the current edition
// and the grower's records, so it's never out of date.
import json { Json }
import server/http { Request, SignedIn }
import server/verbs { Verbs }
import ./access { Viewer }
import ./assessment { Assessment }
import ./calendar
import ./crop { Crop, Day }
import ./facts
import ./guide { Allowance, Status }
import ./market { Standing }
import ./meaning
import ./on_record
import ./rulebook { Code, Limit, Product, Rulebook }
import ./state { database, State }

pub fn add_routes(edit router: http.Router<Text>) { router.read("GET /orchards/:id/guide", show) }

data Guide is Json {
  edition: Int,
  date: Day,
  harvest_date: Day,
  products: List<ProductLine>,
  ingredients: List<IngredientLine>,
  markets: List<MarketLine>,
}

data ProductLine {
  product: Code,
  name: Text,
  ingredients: List<Code>,
  status: Status,
  allowance: Allowance?,
}

data IngredientLine { ingredient: Code, applications: Int, strictest_limit: Limit? }
data MarketLine { buyer: Code, intended: Bool, standing: Standing }

fn show(caller: SignedIn<Text>, request: Request, id: Str) -> Guide {
  today = calendar.today()
  database.read(request, state => for_orchard(state, access.viewer_for(caller), id, today))
}

fn for_orchard(state: State, viewer: Viewer, id: Str, today: Day) -> Guide {
  claim succeeds == viewer.may_see(state, id)
  claim if succeeds {
    was_picked = on_record.was_picked_on(state, id, today)
    result.edition == state.editions.count_in(:all) and any crop: Crop {
      on_record.is_crop(crop, state, id, :as_it_stands)
        and is_guide(result, state.current_rules(), crop, today, was_picked)
    }
  }

  // A permitted spray comes after all the fruit that's been picked so far, and so can't spoil it.
  claim if succeeds and (any line in result.products { line.status is :permitted }) {
    not on_record.was_picked_on(state, id, today)
  }

  crop = facts.crop_of(state, viewer, id, :as_it_stands)
  was_picked = facts.was_picked_on(state, viewer, id, today)
  build(state.current_edition(), state.current_rules(), crop, today, was_picked)
}

spec fn is_guide(shown: Guide, rules: Rulebook, crop: Crop, today: Day, was_picked: Bool) -> Bool {
  opaque
  shown.date == today
    and shown.harvest_date == crop.harvest_date
    and are_product_lines(shown.products, rules, crop, today, was_picked)
    and are_ingredient_lines(shown.ingredients, rules, crop)
    and are_market_lines(shown.markets, rules, crop)
}

// Each of the edition's products has one line, with its true status and allowance.
spec fn are_product_lines(
  lines: [ProductLine],
  rules: Rulebook,
  crop: Crop,
  today: Day,
  was_picked: Bool,
) -> Bool {
  lines.map(line => line.product) == rules.products.keys() and every line in lines {
    rules.products.get(line.product) is some(listed)
      and line.name == listed.name
      and line.ingredients == listed.ingredients
      and guide.is_status(line.status, rules, crop, line.product, today, was_picked)
      and guide.is_allowance(line.allowance, rules, crop, line.product)
  }
}

// The ingredients of those products have lines, with their counts and strictest limits.
spec fn are_ingredient_lines(lines: [IngredientLine], rules: Rulebook, crop: Crop) -> Bool {
  has_just_those = every ingredient: Code {
    (any line in lines { line.ingredient == ingredient })
      == meaning.is_in_a_product(rules, ingredient)
  }

  has_just_those and every line in lines {
    line.applications == meaning.applications(rules, crop, line.ingredient)
      and meaning.is_strictest(line.strictest_limit, rules, crop.buyers, line.ingredient)
  }
}

// The buyers who are intended or listed have lines, with their true standings.
spec fn are_market_lines(lines: [MarketLine], rules: Rulebook, crop: Crop) -> Bool {
  has_just_those = every buyer: Code {
    (any line in lines { line.buyer == buyer })
      == (crop.buyers.has(buyer) or rules.buyers.has(buyer))
  }

  has_just_those and every line in lines {
    line.intended == crop.buyers.has(line.buyer)
      and market.is_standing(line.standing, rules, crop, line.buyer)
  }
}

fn build(edition: Int, rules: Rulebook, crop: Crop, today: Day, was_picked: Bool) -> Guide {
  claim result.edition == edition and is_guide(result, rules, crop, today, was_picked)

  assessment = Assessment(rules, crop)
  Guide {
    edition,
    date: today,
    harvest_date: crop.harvest_date,
    products: rules.products.keys().map(code => product_line(assessment, code, today, was_picked)),
    ingredients: ingredient_lines(assessment),
    markets: market_lines(assessment),
  }
}

fn product_line(
  assessment: Assessment,
  product: Code,
  today: Day,
  was_picked: Bool,
) -> ProductLine {
  Product { name, ingredients } = assessment.rules.products[product]
  ProductLine {
    product,
    name,
    ingredients,
    status: guide.status(assessment, product, today, was_picked),
    allowance: guide.allowance(assessment, product),
  }
}

fn ingredient_lines(assessment: Assessment) -> List<IngredientLine> {
  claim are_ingredient_lines(result, assessment.rules, assessment.crop)

  assessment.rules.ingredients().map(ingredient => IngredientLine {
    ingredient,
    applications: assessment.applications(ingredient),
    strictest_limit: assessment.rules.strictest_limit(assessment.crop.buyers, ingredient),
  })
}

// The intended buyers come first, and the others show where else the fruit could go.
fn market_lines(assessment: Assessment) -> List<MarketLine> {
  claim are_market_lines(result, assessment.rules, assessment.crop)

  intended = assessment.crop.buyers
  others = assessment.rules.buyers.keys().filter(buyer => not intended.has(buyer))
  (intended + others).map(buyer => MarketLine {
    buyer,
    intended: intended.has(buyer),
    standing: market.standing(assessment, buyer),
  })
}
