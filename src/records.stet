// What a grower records about an orchard.
import json { Json }
import ./crop { Day, Spray }
import ./rulebook { Code, Name }

pub type Buyers = List<Code> where it.size <= 100, "must have at most 100 buyers"

pub data Orchard { name: Name, buyers: Buyers, harvest_date: Day, past_seasons: List<Season> = [] }

// A season that its grower has closed, with the plan as it was then.
pub data Season is Json { buyers: Buyers, harvest_date: Day, last_picked: Day }

pub fn Orchard.last_season_end(self) -> Day? { @past_seasons.last()?.last_picked }

pub fn Orchard.is_closed_on(self, day: Day) -> Bool {
  @last_season_end() is some(end) and day <= end
}

// A treatment that was recorded by mistake is voided. It stays on record, but no longer counts.
pub data Treatment { product: Code, applied_on: Day, recorded_at: Moment, voided: Voiding? = none }

pub fn Treatment.spray(self) -> Spray { Spray { product: @product, on: @applied_on } }

pub type Reason = Text where it.size <= 500 and not it.is_blank(), "must have 1 to 500 bytes"
pub data Voiding is Json { at: Moment, reason: Reason }
