// What a grower records about an orchard.
import json { Json }
import ./crop { Day, Spray }
import ./rulebook { Code, Name }

pub type Buyers = List<Code> where it.size <= 100, "must have at most 100 buyers"

pub data Orchard { name: Name, buyers: Buyers, harvest_date: Day }

// A treatment that was recorded by mistake is voided. It stays on record, but no longer counts.
pub data Treatment { product: Code, applied_on: Day, recorded_at: Moment, voided: Voiding? = none }

pub fn Treatment.spray(self) -> Spray { Spray { product: @product, on: @applied_on } }

pub type Reason = Text where it.size <= 500 and not it.is_blank(), "must have 1 to 500 bytes"
pub data Voiding is Json { at: Moment, reason: Reason }
