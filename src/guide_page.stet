// The route that publishes an orchard's guide. It's built on each request, from the current edition
// and the grower's records, so it's never out of date.
import json { Json }
import server/http { Request, SignedIn }
import server/verbs { Verbs }
import ./access
import ./assessment { Assessment }
import ./calendar
import ./crop { Crop, Day }
import ./guide { Allowance, Status }
import ./market { Standing }
import ./meaning
import ./rulebook { Code, Limit, Product, Rulebook }
import ./state { database }

pub fn add_routes(edit router: http.Router<Text>) { router.read("GET /orchards/:id/guide", show) }

data Guide is Json {
  edition: Int,
  date: Day,
  harvest_date: Day,
  products: List<ProductLine>,
  ingredients: List<IngredientLine>,
  markets: List<MarketLine>,
}

data ProductLine {
  product: Code,
  name: Text,
  ingredients: List<Code>,
  status: Status,
  allowance: Allowance?,
}

data IngredientLine { ingredient: Code, applications: Int, strictest_limit: Limit? }
data MarketLine { buyer: Code, intended: Bool, standing: Standing }

fn show(caller: SignedIn<Text>, request: Request, id: Str) -> Guide {
  today = calendar.today()
  database.read(request, state => {
    crop = access.crop_of(state, access.viewer_for(caller), id)
    build(state.current_edition(), state.current_rules(), crop, today)
  })
}

fn build(edition: Int, rules: Rulebook, crop: Crop, today: Day) -> Guide {
  claim every line in result.products {
    (line.status is :permitted) == meaning.may_spray(rules, crop, line.product, today)
      and (line.allowance is not none) == meaning.has_rules(rules, crop, line.product)
  }

  assessment = Assessment(rules, crop)
  Guide {
    edition,
    date: today,
    harvest_date: crop.harvest_date,
    products: rules.products.keys().map(code => product_line(assessment, code, today)),
    ingredients: ingredient_lines(assessment),
    markets: market_lines(assessment),
  }
}

fn product_line(assessment: Assessment, product: Code, today: Day) -> ProductLine {
  Product { name, ingredients } = assessment.rules.products[product]
  ProductLine {
    product,
    name,
    ingredients,
    status: guide.status(assessment, product, today),
    allowance: guide.allowance(assessment, product),
  }
}

fn ingredient_lines(assessment: Assessment) -> List<IngredientLine> {
  var ingredients = Set<Code>()
  for _, product in assessment.rules.products { ingredients.extend(product.ingredients) }
  ingredients.keys().sorted().map(ingredient => IngredientLine {
    ingredient,
    applications: assessment.applications(ingredient),
    strictest_limit: assessment.rules.strictest_limit(assessment.crop.buyers, ingredient),
  })
}

// The intended buyers come first, and the others show where else the fruit could go.
fn market_lines(assessment: Assessment) -> List<MarketLine> {
  intended = assessment.crop.buyers
  others = assessment.rules.buyers.keys().filter(buyer => not intended.has(buyer))
  (intended + others).map(buyer => MarketLine {
    buyer,
    intended: intended.has(buyer),
    standing: market.standing(assessment, buyer),
  })
}
