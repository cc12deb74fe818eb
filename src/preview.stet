// What releasing the draft would do to every orchard's fruit.
import json { Json }
import server/http { Request }
import server/verbs { Verbs }
import ./access { Technical, Viewer }
import ./crop { Crop, Day, Stored }
import ./impact { Alternative, Effect, Impact, MarketChange }
import ./losses { Loss }
import ./meaning
import ./on_record
import ./rulebook { Rulebook }
import ./staleness { Trail }
import ./state { database, State }

// For a route that reads every orchard. A time limit of its own also lifts the limit of a second on
// the route's change to the store.
pub const slow = http.Options { time_limit: 5m }

pub fn add_routes(edit router: http.Router<Text>) {
  router.with(slow, group => group.read("GET /draft/preview", show))
}

// One page of a preview, which is usually all of it. The totals count this page and all before
// it. Only the last page has a `fingerprint`, which a release has to quote.
pub data Preview {
  edition: Int,
  fingerprint: Text?,
  orchards_shut_out: Int,
  orchards_delayed: Int,
  orchards_stranded: Int,
  bins_losing_buyers: Int,
  bins_stranded: Int,
  orchards: List<Affected>,
  next: Place?,
}

pub Preview is Json { writes_null = true }

pub data Totals {
  shut_out: Int = 0,
  delayed: Int = 0,
  stranded: Int = 0,
  bins_losing_buyers: Int = 0,
  bins_stranded: Int = 0,
}

// Where a page ended. It carries the trail and totals of the pages so far, so that the last one
// speaks for what the manager was really shown, even if the records changed between two pages.
pub data Place { trail: Trail, totals: Totals, orchard: Text }

pub Place is Shown {
  fn text(self) -> Text {
    Totals { shut_out, delayed, stranded, bins_losing_buyers, bins_stranded } = @totals
    totals = "{shut_out}-{delayed}-{stranded}-{bins_losing_buyers}-{bins_stranded}"
    "{@trail.digest}-{@trail.draft}-{totals}-{@orchard}"
  }
}

pub Place is FromText {
  fn read(text: Str) -> Place? {
    [digest, draft, shut_out, delayed, stranded, bins_losing_buyers, bins_stranded, orchard] =
      text.split('-').list() else return none
    totals = Totals {
      shut_out: try read_total(shut_out),
      delayed: try read_total(delayed),
      stranded: try read_total(stranded),
      bins_losing_buyers: try read_total(bins_losing_buyers),
      bins_stranded: try read_total(bins_stranded),
    }

    Place { trail: Trail { digest, draft }, totals, orchard }
  }
}

// A caller may send any number, and one that's a Size leaves room to add a page's own.
fn read_total(text: Str) -> Size? { Size.of(try text.to_int()) }

pub data Affected is Json {
  orchard: Text,
  name: Text,
  grower: Text,
  harvest_date: Day,
  markets: List<MarketChange>,
  other_buyers: List<Alternative>,
  stranded: Bool,
  pickings: List<Loss>,
}

// The most bytes of JSON that a page's lines may have. The largest line, whose 1,000 pickings each
// lose 100 buyers, just fits.
const max_page_size = 8 << 20

fn Affected.json_size(self) -> Int { json.encode(self).size }

// `from` is the previous page's `next`.
data Wanted is http.Query { from: Place? = none }

fn show(staff: Technical, request: Request, wanted: Wanted) -> Preview {
  database.read(request, state => build(state, access.viewer_for(staff.caller), wanted.from))
}

// The fingerprint that someone would get who read all of the pages now.
pub fn fingerprint(state: State, staff: Viewer) -> Text {
  claim if staff.is_staff { succeeds }
  claim if succeeds {
    any reading: Reading {
      reading.is_from_the_start(state) and reading.pages.last()?.fingerprint == some(result)
    }
  }

  var page = build(state, staff, none)
  spec var reading = Reading { pages: [page] }
  while page.next is some(place) {
    invariant reading.is_from_the_start(state) and identical(reading.pages.last(), some(page))

    page = build(state, staff, place)
    spec reading = Reading { pages: reading.pages + [page] }
  }

  page.fingerprint else panic("the last page has a fingerprint")
}

spec data Reading { pages: List<Preview> }

// It begins with the first page, and each of the others goes on from the one before.
spec fn Reading.is_from_the_start(self, state: State) -> Bool {
  every at, page in @pages {
    if at == 0 {
      is_page(page, state, none)
    } else {
      @pages[at - 1].next is some(place) and is_page(page, state, place)
    }
  }
}

fn build(state: State, staff: Viewer, from: Place?) -> Preview {
  claim if staff.is_staff { succeeds }
  claim if succeeds { is_page(result, state, from) }

  // No amount of growers' records makes a reply too large to build.
  claim if succeeds and result.orchards.size > 1 {
    result.orchards.sum(line => line.json_size()) <= max_page_size
  }

  (edition, draft) = (state.current_edition() + 1, state.draft())
  (orchards, cut_at) = find_affected(state, staff, state.current_rules(), draft, from?.orchard)
  trail = (from?.trail else Trail {}).with_page(edition, draft, orchards)
  totals = (from?.totals else Totals {}).plus(orchards)
  Preview {
    edition,
    fingerprint: if cut_at is none { trail.fingerprint() } else { none },
    orchards_shut_out: totals.shut_out,
    orchards_delayed: totals.delayed,
    orchards_stranded: totals.stranded,
    bins_losing_buyers: totals.bins_losing_buyers,
    bins_stranded: totals.bins_stranded,
    orchards,
    next: cut_at.map(orchard => Place { trail, totals, orchard }),
  }
}

spec fn is_page(page: Preview, state: State, from: Place?) -> Bool {
  Preview { edition, orchards, next, .. } = page
  trail = (from?.trail else Trail {}).with_page(edition, state.draft(), orchards)
  earlier = from?.totals else Totals {}
  are_affected(orchards, state, state.current_rules(), state.draft(), from?.orchard, next?.orchard)
    and page.orchards_shut_out == earlier.shut_out + total_with(orchards, :shut_out)
    and page.orchards_delayed == earlier.delayed + total_with(orchards, :delayed)
    and page.orchards_stranded == earlier.stranded + orchards.count(line => line.stranded)
    and page.bins_losing_buyers
      == earlier.bins_losing_buyers
        + orchards.sum(line => line.pickings.sum(loss => loss.bins_left))
    and page.bins_stranded
      == earlier.bins_stranded + orchards.sum(line => line.pickings.sum(loss => if loss.stranded {
        loss.bins_left
      } else {
        0
      }))
    and edition == state.editions.count_in(:all) + 1
    and if next is some(place) {
      page.fingerprint is none
        and place.trail == trail
        and place.totals.shut_out == page.orchards_shut_out
        and place.totals.delayed == page.orchards_delayed
        and place.totals.stranded == page.orchards_stranded
        and place.totals.bins_losing_buyers == page.bins_losing_buyers
        and place.totals.bins_stranded == page.bins_stranded
    } else {
      page.fingerprint == some(trail.fingerprint())
    }
}

// Each stored orchard in the range that isn't clear has one true line, and there are no others. A
// range that ends early ends with a line, so each page gets further.
spec fn are_affected(
  lines: [Affected],
  state: State,
  current: Rulebook,
  draft: Rulebook,
  after: Text?,
  through: Text?,
) -> Bool {
  misses_none = every id: Text {
    if state.orchards.row(id) is not none and is_between(id, after, through) {
      is_clear(id, state, current, draft) or any line in lines { line.orchard == id }
    }
  }

  misses_none
    and (through is none or lines.last()?.orchard == through)
    and lines.all_distinct(line => line.orchard)
    and every line in lines {
      is_between(line.orchard, after, through) and is_true(line, state, current, draft)
    }
}

spec fn is_between(id: Str, after: Text?, through: Text?) -> Bool {
  (if after is some(start) { start < id } else { true })
    and if through is some(end) { id <= end } else { true }
}

spec fn is_clear(id: Str, state: State, current: Rulebook, draft: Rulebook) -> Bool {
  opaque
  any crop: Crop {
    on_record.is_crop(crop, state, id, :as_it_stands)
      and not meaning.is_stranded(current, draft, crop)
      and any stock: List<Stored> {
        on_record.is_stock(stock, state, id, :as_it_stands)
          and meaning.is_unharmed(current, draft, crop, stock)
      }
  }
}

spec fn is_true(line: Affected, state: State, current: Rulebook, draft: Rulebook) -> Bool {
  opaque
  on_record.orchard(state, line.orchard) is some(orchard)
    and line.name == orchard.name
    and state.orchards.row(line.orchard)?.owner == line.grower
    and any crop: Crop {
      on_record.is_crop(crop, state, line.orchard, :as_it_stands)
        and line.harvest_date == crop.harvest_date
        and impact.are_markets(line.markets, current, draft, crop)
        and impact.are_alternatives(line.other_buyers, draft, crop)
        and line.stranded == meaning.is_stranded(current, draft, crop)
        and any stock: List<Stored> {
          on_record.is_stock(stock, state, line.orchard, :as_it_stands)
            and not meaning.is_unharmed(current, draft, crop, stock)
            and losses.are_losses(line.pickings, current, draft, crop.sprays, stock)
        }
    }
}

// Returns a page of lines, and the last one's orchard if there are more to come.
fn find_affected(
  state: State,
  staff: Viewer,
  current: Rulebook,
  draft: Rulebook,
  after: Text?,
) -> (List<Affected>, Text?) {
  claim if staff.is_staff { succeeds }
  claim if succeeds {
    are_affected(result.0, state, current, draft, after, result.1)
  }

  claim if succeeds and result.0.size > 1 {
    result.0.sum(line => line.json_size()) <= max_page_size
  }

  var rows = state.orchards.all()
  if after is some(id) { rows = rows.after(id) }

  var lines = List<Affected>(), size = 0
  for row in take rows {
    invariant every id: Text {
      if state.orchards.row(id) is not none
          and is_between(id, after, none)
          and _rest.rows_left().get(id) is none {
        is_clear(id, state, current, draft) or any line in lines { line.orchard == id }
      }
    }

    invariant lines.all_distinct(line => line.orchard)
    invariant every line in lines {
      is_between(line.orchard, after, lines.last()?.orchard)
        and is_true(line, state, current, draft)
    }

    invariant every id: Text {
      if _rest.rows_left().get(id) is not none and lines.last() is some(last) { last.orchard < id }
    }

    invariant size == lines.sum(line => line.json_size())

    line = line_for(row.key(), state, staff, current, draft) else continue
    size += line.json_size()
    if size > max_page_size and lines.last()?.orchard is some(last) { return (lines, last) }
    lines.push(line)
  }

  (lines, none)
}

fn line_for(id: Str, state: State, staff: Viewer, current: Rulebook, draft: Rulebook) -> Affected? {
  claim if staff.is_staff and state.orchards.row(id) is not none { succeeds }
  claim if succeeds {
    if result is some(line) {
      line.orchard == id and is_true(line, state, current, draft)
    } else {
      is_clear(id, state, current, draft)
    }
  }

  (crop, stock) = (
    access.crop_of(state, staff, id, :as_it_stands),
    access.stock_of(state, staff, id, :as_it_stands),
  )
  Impact { markets, other_buyers, stranded, pickings } = try impact.of(current, draft, crop, stock)
  Affected {
    orchard: id,
    name: access.find_orchard(state, staff, id).name,
    grower: (state.orchards.get(id) else panic("a crop has an orchard")).owner,
    harvest_date: crop.harvest_date,
    markets,
    other_buyers,
    stranded,
    pickings,
  }
}

// An orchard counts once, however many of its markets have the effect.
spec fn total_with(lines: [Affected], effect: Effect) -> Int {
  lines.count(line => any change in line.markets { change.effect == effect })
}

fn Totals.plus(self, orchards: [Affected]) -> Totals {
  Totals {
    shut_out: @shut_out + count_with(orchards, :shut_out),
    delayed: @delayed + count_with(orchards, :delayed),
    stranded: @stranded + orchards.count(affected => affected.stranded),
    bins_losing_buyers: @bins_losing_buyers
      + orchards.sum(affected => affected.pickings.sum(loss => loss.bins_left)),
    bins_stranded: @bins_stranded
      + orchards.sum(affected => affected.pickings.sum(loss => if loss.stranded {
        loss.bins_left
      } else {
        0
      })),
  }
}

fn count_with(orchards: [Affected], effect: Effect) -> Int {
  orchards.count(affected => affected.markets.any(change => change.effect == effect))
}
