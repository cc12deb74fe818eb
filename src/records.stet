// What a grower records about an orchard.
import ./crop { Day }
import ./rulebook { Code, Name }

pub type Buyers = List<Code> where it.size <= 100, "must have at most 100 buyers"

pub data Orchard { name: Name, buyers: Buyers, harvest_date: Day }
