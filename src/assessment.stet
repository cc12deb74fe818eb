// One crop set against one rulebook, with its sprays added up by active ingredient.
import ./crop { Crop }
import ./meaning
import ./rulebook { Code, Rulebook }

pub type Assessment {
  pub readonly rules: read Rulebook,
  pub readonly crop: read Crop,
  counts: Map<Code, Int>,
}
  claim every ingredient: Code {
    (@counts.get(ingredient) else 0) == meaning.applications(@rules, @crop, ingredient)
  }

pub fn Assessment.new(rules: Rulebook, crop: Crop) -> Assessment {
  Assessment { rules, crop, counts: count_applications(rules, crop) }
}

// How many times the ingredient has been applied this season, in any product.
pub fn Assessment.applications(self, ingredient: Code) -> Int {
  claim result == meaning.applications(@rules, @crop, ingredient)

  @counts.get(ingredient) else 0
}

fn count_applications(rules: Rulebook, crop: Crop) -> Map<Code, Int> {
  claim every ingredient: Code {
    (result.get(ingredient) else 0) == meaning.applications(rules, crop, ingredient)
  }

  var counts = Map<Code, Int>()
  for done, spray in crop.sprays {
    invariant every code: Code {
      (counts.get(code) else 0) == meaning.applications_in(crop.sprays[..done], rules, crop, code)
    }

    if crop.is_in_season(spray.on) and rules.products.get(spray.product) is some(product) {
      spec earlier = counts
      for at, ingredient in product.ingredients {
        invariant every code: Code {
          (counts.get(code) else 0)
            == (earlier.get(code) else 0)
              + (if product.ingredients[..at].has(code) { 1 } else { 0 })
        }

        is_repeat = product.ingredients[..at].has(ingredient)
        if not is_repeat { counts.increment(ingredient) }
      }
    }
  }

  counts
}
