// The facts about one orchard's fruit that the calculations depend on.
import time
import ./rulebook { Code }

// The range catches a mistyped year, and leaves room to add or subtract any waiting time.
pub type Day = time.Date where 2000 <= it.year <= 2999, "must be in the years 2000 to 2999"

pub data Spray { product: Code, on: Day }

// `sprays` are in any order. They include earlier seasons', whose waiting times may still be
// running.
pub data Crop {
  buyers: List<Code>,
  harvest_date: Day,
  last_season_end: Day? = none,
  sprays: List<Spray> = [],
}

pub fn Crop.is_in_season(self, day: Day) -> Bool {
  end = @last_season_end else return true
  day.day_number() > end.day_number()
}

// Fruit that was picked on one day. `last_season_end` is the end of the season before that day's.
pub data Lot { picked_on: Day, last_season_end: Day? = none }

// A picking that has bins left, and how many.
pub data Stored { picking: Text, lot: Lot, bins: Int }

// All of an orchard's fruit, on the trees and in store.
pub data Fruit { crop: Crop, stock: List<Stored> }
