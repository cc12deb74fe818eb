// What an edition says: which products there are, and what each buyer allows.
import json { Json }

// Names a product, an active ingredient or a buyer. It has only one spelling, so that "Copper" and
// "copper" can't be counted apart.
pub type Code = Text where is_code(it), "must be 1 to 64 lower-case letters, digits or hyphens"

fn is_code(text: Str) -> Bool {
  1 <= text.size <= 64 and text.bytes.all(byte => byte is 'a'..='z' | '0'..='9' | '-')
}

pub type Name = Text where it.size <= 200 and not it.is_blank(), "must have 1 to 200 bytes"

pub type Ingredients = List<Code> where 1 <= it.size <= 8, "must list 1 to 8 active ingredients"

pub data Product is Json { name: Name, ingredients: Ingredients }
