// What's recorded about an orchard: its plan, seasons, treatments and pickings by its grower, and
// its shipments and write-offs by staff.
import json { Json }
import ./crop { Day, Lot, Spray }
import ./on_record
import ./rulebook { Code, Name }

pub type Buyers = List<Code> where it.size <= 100, "must have at most 100 buyers"

// While a season is reopened, `later_buyers` has the buyers of each season after it, in order, and
// `before_reopening` has the plan from before the first of the reopenings.
pub data Orchard {
  name: Name,
  buyers: Buyers,
  harvest_date: Day,
  past_seasons: List<Season> = [],
  later_buyers: List<Buyers> = [],
  before_reopening: ClosedPlan? = none,
}

pub data ClosedPlan { buyers: Buyers, harvest_date: Day, past_seasons: List<Season> }

// A season that its grower has closed, with the plan as it was then.
pub data Season is Json { buyers: Buyers, harvest_date: Day, last_picked: Day }

pub fn Orchard.last_season_end(self) -> Day? { @past_seasons.last()?.last_picked }

pub fn Orchard.is_closed_on(self, day: Day) -> Bool {
  @last_season_end() is some(end) and day <= end
}

// The fruit that was picked on this day, in whichever season holds it now.
pub fn Orchard.lot_on(self, picked_on: Day) -> Lot {
  claim result == on_record.lot(self, picked_on)

  earlier =
    @past_seasons.last_where(season => season.last_picked.day_number() < picked_on.day_number())
  Lot { picked_on, last_season_end: earlier?.last_picked }
}

// Seasons are numbered from 0, whether they're closed, open, or waiting behind a reopened one.
spec fn Orchard.buyers_in(self, season: Int) -> Buyers? {
  open = @past_seasons.size
  if season < open { return @past_seasons.get(season)?.buyers }
  if season == open { @buyers } else { @later_buyers.get(season - open - 1) }
}

pub fn Orchard.close_season(edit self, last_picked: Day, next_harvest_date: Day) {
  claim @past_seasons.size == (old self).past_seasons.size + 1
  claim @last_season_end() == last_picked and @harvest_date == next_harvest_date

  // Every season keeps its buyers, and one that's new carries on those of the one before.
  claim every season: Int {
    was = (old self).buyers_in(season)
    is_new = was is none and season == @past_seasons.size
    @buyers_in(season) == if is_new { some(old @buyers) } else { was }
  }

  // The plan as closed is kept until every reopened season has been closed again.
  claim @before_reopening
    == if @past_seasons.size < on_record.closed_plan(old self).past_seasons.size {
      old @before_reopening
    } else {
      none
    }

  @past_seasons.push(Season { buyers: @buyers, harvest_date: @harvest_date, last_picked })
  if not @later_buyers.is_empty() { @buyers = @later_buyers.remove(0) }
  @harvest_date = next_harvest_date
  if @before_reopening is some(plan) and @past_seasons.size >= plan.past_seasons.size {
    @before_reopening = none
  }
}

pub fn Orchard.reopen_season(edit self) {
  require not @past_seasons.is_empty()
  claim @past_seasons.size == (old self).past_seasons.size - 1
  claim every season: Int { @buyers_in(season) == (old self).buyers_in(season) }
  claim @before_reopening == on_record.closed_plan(old self)

  if @before_reopening is none {
    @before_reopening = ClosedPlan {
      buyers: @buyers,
      harvest_date: @harvest_date,
      past_seasons: @past_seasons,
    }
  }

  season = @past_seasons.remove(@past_seasons.size - 1)
  @later_buyers.insert(0, @buyers)
  @buyers = season.buyers
  @harvest_date = season.harvest_date
}

// A treatment that was recorded by mistake is voided. It stays on record, but no longer counts.
pub data Treatment { product: Code, applied_on: Day, recorded_at: Moment, voided: Voiding? = none }

pub fn Treatment.spray(self) -> Spray { Spray { product: @product, on: @applied_on } }

pub type Bins = Int where 1 <= it <= 100_000, "must be 1 to 100,000"

// `season` is the number of the one that was open when it was recorded. `shipments` are oldest
// first. They and `written_off` are the packhouse's record and not the grower's.
pub data Picking {
  picked_on: Day,
  bins: Bins,
  season: Int,
  recorded_at: Moment,
  voided: Voiding? = none,
  shipments: List<Shipment> = [],
  written_off: WriteOff? = none,
}

// The bins that were left, and went to no buyer.
pub data WriteOff is Json { bins: Bins, reason: Reason, at: Moment, by: Text }

pub data Shipment {
  id: Text,
  buyer: Code,
  bins: Bins,
  edition: Int,
  shipped_at: Moment,
  shipped_by: Text,
}

pub fn Picking.bins_left(self) -> Int {
  claim result == on_record.bins_left(self)

  if @voided is not none or @written_off is not none { return 0 }
  @bins - @shipments.sum(shipment => shipment.bins)
}

pub type Reason = Text where it.size <= 500 and not it.is_blank(), "must have 1 to 500 bytes"
pub data Voiding is Json { at: Moment, reason: Reason }

// The body of a request to void a record, or to write bins off.
pub data Explanation is Json { reason: Reason }
