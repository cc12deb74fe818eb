// What an edition says: which products there are, and what each buyer allows.
import json { Json }

// Names a product, an active ingredient or a buyer. It has only one spelling, so that "Copper" and
// "copper" can't be counted apart.
pub type Code = Text where is_code(it), "must be 1 to 64 lower-case letters, digits or hyphens"

fn is_code(text: Str) -> Bool {
  1 <= text.size <= 64 and text.bytes.all(byte => byte is 'a'..='z' | '0'..='9' | '-')
}

pub type Name = Text where it.size <= 200 and not it.is_blank(), "must have 1 to 200 bytes"

pub type Ingredients = List<Code> where 1 <= it.size <= 8, "must list 1 to 8 active ingredients"

pub data Product is Json { name: Name, ingredients: Ingredients }

pub type Applications = Int where 0 <= it <= 999
pub type WaitingDays = Int where 0 <= it <= 999

// A buyer's rule for one active ingredient: how many times it may be applied in a season, and how
// long to wait before picking. With no applications, the ingredient is banned.
pub data Limit is Json { max_applications: Applications, waiting_days: WaitingDays }

pub type Limits = Map<Code, Limit> where it.size <= 1_000, "must have at most 1,000 ingredients"

pub data Buyer is Json { name: Name, limits: Limits }

pub data Rulebook is Json { products: Map<Text, Product>, buyers: Map<Text, Buyer> }
