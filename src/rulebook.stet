// What an edition says: which products there are, and what each buyer allows.
import json { Json }
import ./meaning

// Names a product, an active ingredient or a buyer. It has only one spelling, so that "Copper" and
// "copper" can't be counted apart.
pub type Code = Text where is_code(it), "must be 1 to 64 lower-case letters, digits or hyphens"

fn is_code(text: Str) -> Bool {
  1 <= text.size <= 64 and text.bytes.all(byte => byte is 'a'..='z' | '0'..='9' | '-')
}

pub type Name = Text where it.size <= 200 and not it.is_blank(), "must have 1 to 200 bytes"

pub type Ingredients = List<Code> where 1 <= it.size <= 8, "must list 1 to 8 active ingredients"

pub data Product is Json { name: Name, ingredients: Ingredients }

pub type Applications = Int where 0 <= it <= 999
pub type WaitingDays = Int where 0 <= it <= 999

// A buyer's rule for one active ingredient: how many times it may be applied in a season, and how
// long to wait before picking. With no applications, the ingredient is banned.
pub data Limit is Json { max_applications: Applications, waiting_days: WaitingDays }

// Nobody knows the true wait for an unlisted product, or an ingredient that a buyer has no rule
// for. This only matters in later seasons, since such a spray shuts its own season's fruit out.
pub const wait_with_no_rule = 30

pub type Limits = Map<Code, Limit> where it.size <= 1_000, "must have at most 1,000 ingredients"

pub data Buyer is Json { name: Name, limits: Limits }

pub data Rulebook is Json { products: Map<Code, Product>, buyers: Map<Code, Buyer> }

// The ingredients of all the products, in alphabetical order.
pub fn Rulebook.ingredients(self) -> List<Code> {
  claim every ingredient: Code {
    result.has(ingredient) == meaning.is_in_a_product(self, ingredient)
  }

  var found = Set<Code>()
  for _, product in @products {
    invariant every ingredient: Code {
      found.has(ingredient) == any code, listed in @products {
        not _rest.has(code) and listed.ingredients.has(ingredient)
      }
    }

    found.extend(product.ingredients)
  }

  found.keys().sorted()
}

// Guides list products in this order, so it stays that of their codes, as in the draft.
pub fn Rulebook.with_product(self, code: Code, product: Product) -> Rulebook {
  claim meaning.is_with_product(result, self, code, product)

  var products = copy @products
  products[code] = product
  in_order = Map.of(products.keys().sorted(), listed => (listed, products[listed]))
  Rulebook { products: in_order, buyers: @buyers }
}

pub fn Rulebook.limit(self, buyer: Code, ingredient: Code) -> Limit? {
  listed = try @buyers.get(buyer)
  listed.limits.get(ingredient)
}

// The fewest applications and the longest wait, which may be different buyers'. Returns none if
// there are no buyers, or one of them has no rule for the ingredient.
pub fn Rulebook.strictest_limit(self, buyers: [Code], ingredient: Code) -> Limit? {
  claim meaning.is_strictest(result, self, buyers, ingredient)

  var so_far = try @limit(try buyers.first(), ingredient)
  for done, buyer in buyers {
    invariant meaning.is_strictest(so_far, self, buyers[..max(done, 1)], ingredient)

    limit = try @limit(buyer, ingredient)
    so_far.max_applications = min(so_far.max_applications, limit.max_applications)
    so_far.waiting_days = max(so_far.waiting_days, limit.waiting_days)
  }

  so_far
}
