// What releasing the draft would do to every orchard's fruit.
import format { Flat }
import json { Json }
import server/http { Request }
import server/verbs { Verbs }
import ./access { Technical, Viewer }
import ./crop { Crop, Day, Stored }
import ./facts
import ./impact { Alternative, Effect, Impact, MarketChange }
import ./losses { Loss }
import ./meaning
import ./on_record
import ./records { Way }
import ./rulebook { Rulebook }
import ./staleness { Trail }
import ./state { database, State }
import ./time_limits

pub fn add_routes(edit router: http.Router<Text>) {
  router.with(time_limits.for_every_orchard, group => group.read("GET /draft/preview", show))
}

// One page of a preview, which is usually all of it. The totals count this page and all before
// it. Only the last page has a `fingerprint`, which a release has to quote.
pub data Preview {
  edition: Int,
  fingerprint: Text?,
  orchards_shut_out: Int,
  orchards_delayed: Int,
  orchards_stranded: Int,
  bins_losing_buyers: Int,
  bins_stranded: Int,
  orchards: List<Line>,
  next: Place?,
}

pub Preview is Json { writes_null = true }

pub data Totals {
  shut_out: Int = 0,
  delayed: Int = 0,
  stranded: Int = 0,
  bins_losing_buyers: Int = 0,
  bins_stranded: Int = 0,
}

// Where a page ended. It carries the trail and totals of the pages so far, so that the last one
// speaks for what the manager was really shown, even if the records changed between two pages.
pub data Place { trail: Trail, totals: Totals, orchard: Text }

pub Place is Shown {
  fn text(self) -> Text {
    Totals { shut_out, delayed, stranded, bins_losing_buyers, bins_stranded } = @totals
    totals = "{shut_out}-{delayed}-{stranded}-{bins_losing_buyers}-{bins_stranded}"
    "{@trail.digest}-{@trail.draft}-{totals}-{@orchard}"
  }
}

pub Place is FromText {
  fn read(text: Str) -> Place? {
    [digest, draft, shut_out, delayed, stranded, bins_losing_buyers, bins_stranded, orchard] =
      text.split('-').list() else return none
    totals = Totals {
      shut_out: try read_total(shut_out),
      delayed: try read_total(delayed),
      stranded: try read_total(stranded),
      bins_losing_buyers: try read_total(bins_losing_buyers),
      bins_stranded: try read_total(bins_stranded),
    }

    Place { trail: Trail { digest, draft }, totals, orchard }
  }
}

// A caller may send any number, and one that's a Size leaves room to add a page's own.
fn read_total(text: Str) -> Size? { Size.of(try text.to_int()) }

// What the draft does to an orchard that's seen in one way.
pub data Affected is Json {
  orchard: Text,
  name: Text,
  grower: Text,
  harvest_date: Day,
  markets: List<MarketChange>,
  other_buyers: List<Alternative>,
  stranded: Bool,
  pickings: List<Loss>,
}

// `as_closed` is the line that a reopened orchard would get as closed, if it would get one.
pub data Line { as_it_stands: Flat<Affected>, as_closed: Affected? }
pub Line is Json { writes_null = true }

fn Line.orchard(self) -> Str { @as_it_stands.value.orchard }

// The most bytes of JSON that a page's lines may have, unless it has just one. An orchard whose
// 1,000 pickings each lose 100 buyers just fits, if that's in only one way.
const max_page_size = 8 << 20

fn Line.json_size(self) -> Int { json.encode(self).size }

// `from` is the previous page's `next`.
data Wanted is http.Query { from: Place? = none }

fn show(staff: Technical, request: Request, wanted: Wanted) -> Preview {
  database.read(request, state => build(state, access.viewer_for(staff.caller), wanted.from))
}

// The fingerprint that someone would get who read all of the pages now.
pub fn fingerprint(state: State, staff: Viewer) -> Text {
  claim if staff.is_staff { succeeds }
  claim if succeeds {
    any reading: Reading {
      reading.is_from_the_start(state) and reading.pages.last()?.fingerprint == some(result)
    }
  }

  var page = build(state, staff, none)
  spec var reading = Reading { pages: [page] }
  while page.next is some(place) {
    invariant reading.is_from_the_start(state) and identical(reading.pages.last(), some(page))

    page = build(state, staff, place)
    spec reading = Reading { pages: reading.pages + [page] }
  }

  page.fingerprint else panic("the last page has a fingerprint")
}

spec data Reading { pages: List<Preview> }

// It begins with the first page, and each of the others goes on from the one before.
spec fn Reading.is_from_the_start(self, state: State) -> Bool {
  every at, page in @pages {
    if at == 0 {
      is_page(page, state, none)
    } else {
      @pages[at - 1].next is some(place) and is_page(page, state, place)
    }
  }
}

fn build(state: State, staff: Viewer, from: Place?) -> Preview {
  claim if staff.is_staff { succeeds }
  claim if succeeds { is_page(result, state, from) }

  // No amount of growers' records makes a reply too large to build.
  claim if succeeds and result.orchards.size > 1 {
    result.orchards.sum(line => line.json_size()) <= max_page_size
  }

  (edition, draft) = (state.current_edition() + 1, state.draft())
  (orchards, cut_at) = find_affected(state, staff, state.current_rules(), draft, from?.orchard)
  trail = (from?.trail else Trail {}).with_page(edition, draft, orchards)
  totals = (from?.totals else Totals {}).plus(orchards)
  Preview {
    edition,
    fingerprint: if cut_at is none { trail.fingerprint() } else { none },
    orchards_shut_out: totals.shut_out,
    orchards_delayed: totals.delayed,
    orchards_stranded: totals.stranded,
    bins_losing_buyers: totals.bins_losing_buyers,
    bins_stranded: totals.bins_stranded,
    orchards,
    next: cut_at.map(orchard => Place { trail, totals, orchard }),
  }
}

spec fn is_page(page: Preview, state: State, from: Place?) -> Bool {
  Preview { edition, orchards, next, .. } = page
  trail = (from?.trail else Trail {}).with_page(edition, state.draft(), orchards)
  earlier = from?.totals else Totals {}
  are_affected(orchards, state, state.current_rules(), state.draft(), from?.orchard, next?.orchard)
    and page.orchards_shut_out == earlier.shut_out + total_with(orchards, :shut_out)
    and page.orchards_delayed == earlier.delayed + total_with(orchards, :delayed)
    and page.orchards_stranded == earlier.stranded + total_stranded(orchards)
    and page.bins_losing_buyers
      == earlier.bins_losing_buyers + orchards.sum(line => total_bins(line, only_stranded: false))
    and page.bins_stranded
      == earlier.bins_stranded + orchards.sum(line => total_bins(line, only_stranded: true))
    and edition == state.editions.count_in(:all) + 1
    and if next is some(place) {
      page.fingerprint is none
        and place.trail == trail
        and place.totals.shut_out == page.orchards_shut_out
        and place.totals.delayed == page.orchards_delayed
        and place.totals.stranded == page.orchards_stranded
        and place.totals.bins_losing_buyers == page.bins_losing_buyers
        and place.totals.bins_stranded == page.bins_stranded
    } else {
      page.fingerprint == some(trail.fingerprint())
    }
}

// Each stored orchard in the range that needs a line has a true one, and there are no others. A
// range that ends early ends with a line, so each page gets further.
spec fn are_affected(
  lines: [Line],
  state: State,
  current: Rulebook,
  draft: Rulebook,
  after: Text?,
  through: Text?,
) -> Bool {
  misses_none = every id: Text {
    if state.orchards.row(id) is not none and is_between(id, after, through) {
      needs_no_line(id, state, current, draft) or any line in lines { line.orchard() == id }
    }
  }

  misses_none
    and (through is none or lines.last()?.orchard() == through)
    and lines.all_distinct(line => line.orchard())
    and every line in lines {
      is_between(line.orchard(), after, through) and is_true(line, state, current, draft)
    }
}

spec fn is_between(id: Str, after: Text?, through: Text?) -> Bool {
  (if after is some(start) { start < id } else { true })
    and if through is some(end) { id <= end } else { true }
}

spec fn needs_no_line(id: Str, state: State, current: Rulebook, draft: Rulebook) -> Bool {
  opaque
  needs_no_line_in(:as_it_stands, id, state, current, draft)
    and (not on_record.is_reopened(state, id)
      or needs_no_line_in(:as_closed, id, state, current, draft))
}

spec fn needs_no_line_in(
  way: Way,
  id: Str,
  state: State,
  current: Rulebook,
  draft: Rulebook,
) -> Bool {
  opaque
  any crop: Crop {
    on_record.is_crop(crop, state, id, way)
      and not meaning.is_stranded(current, draft, crop)
      and any stock: List<Stored> {
        on_record.is_stock(stock, state, id, way)
          and meaning.needs_no_line(current, draft, crop, stock)
      }
  }
}

// Either way can earn the line, and it has `as_closed` just if that way does.
spec fn is_true(line: Line, state: State, current: Rulebook, draft: Rulebook) -> Bool {
  opaque
  stands = line.as_it_stands.value
  is_reopened = on_record.is_reopened(state, stands.orchard)
  if line.as_closed is some(closed) {
    is_reopened
      and closed.orchard == stands.orchard
      and is_true_in(:as_closed, closed, state, current, draft, may_be_clear: false)
      and is_true_in(:as_it_stands, stands, state, current, draft, may_be_clear: true)
  } else {
    (not is_reopened or needs_no_line_in(:as_closed, stands.orchard, state, current, draft))
      and is_true_in(:as_it_stands, stands, state, current, draft, may_be_clear: false)
  }
}

spec fn is_true_in(
  way: Way,
  shown: Affected,
  state: State,
  current: Rulebook,
  draft: Rulebook,
  may_be_clear: Bool,
) -> Bool {
  opaque
  on_record.orchard(state, shown.orchard) is some(orchard)
    and shown.name == orchard.name
    and state.orchards.row(shown.orchard)?.owner == shown.grower
    and any crop: Crop {
      on_record.is_crop(crop, state, shown.orchard, way)
        and shown.harvest_date == crop.harvest_date
        and impact.are_markets(shown.markets, current, draft, crop)
        and impact.are_alternatives(shown.other_buyers, draft, crop)
        and shown.stranded == meaning.is_stranded(current, draft, crop)
        and any stock: List<Stored> {
          on_record.is_stock(stock, state, shown.orchard, way)
            and (may_be_clear or not meaning.needs_no_line(current, draft, crop, stock))
            and losses.are_losses(shown.pickings, current, draft, crop.sprays, stock)
        }
    }
}

// Returns a page of lines, and the last one's orchard if there are more to come.
fn find_affected(
  state: State,
  staff: Viewer,
  current: Rulebook,
  draft: Rulebook,
  after: Text?,
) -> (List<Line>, Text?) {
  claim if staff.is_staff { succeeds }
  claim if succeeds {
    are_affected(result.0, state, current, draft, after, result.1)
  }

  claim if succeeds and result.0.size > 1 {
    result.0.sum(line => line.json_size()) <= max_page_size
  }

  var rows = state.orchards.all()
  if after is some(id) { rows = rows.after(id) }

  var lines = List<Line>(), size = 0
  for row in take rows {
    invariant every id: Text {
      if state.orchards.row(id) is not none
          and is_between(id, after, none)
          and _rest.rows_left().get(id) is none {
        needs_no_line(id, state, current, draft) or any line in lines { line.orchard() == id }
      }
    }

    invariant lines.all_distinct(line => line.orchard())
    invariant every line in lines {
      is_between(line.orchard(), after, lines.last()?.orchard())
        and is_true(line, state, current, draft)
    }

    invariant every id: Text {
      if _rest.rows_left().get(id) is not none and lines.last() is some(last) {
        last.orchard() < id
      }
    }

    invariant size == lines.sum(line => line.json_size())

    line = line_for(row.key(), state, staff, current, draft) else continue
    size += line.json_size()
    if size > max_page_size and lines.last()?.orchard() is some(last) { return (lines, last) }
    lines.push(line)
  }

  (lines, none)
}

fn line_for(id: Str, state: State, staff: Viewer, current: Rulebook, draft: Rulebook) -> Line? {
  claim if staff.is_staff and state.orchards.row(id) is not none { succeeds }
  claim if succeeds {
    if result is some(line) {
      line.orchard() == id and is_true(line, state, current, draft)
    } else {
      needs_no_line(id, state, current, draft)
    }
  }

  as_closed = if access.is_reopened(state, staff, id) {
    judge(:as_closed, id, state, staff, current, draft, even_if_clear: false)
  } else {
    none
  }

  even_if_clear = as_closed is not none
  stands = try judge(:as_it_stands, id, state, staff, current, draft, even_if_clear)
  Line { as_it_stands: Flat(stands), as_closed }
}

fn judge(
  way: Way,
  id: Str,
  state: State,
  staff: Viewer,
  current: Rulebook,
  draft: Rulebook,
  even_if_clear: Bool,
) -> Affected? {
  claim if staff.is_staff and state.orchards.row(id) is not none { succeeds }
  claim if succeeds {
    if result is some(shown) {
      shown.orchard == id and is_true_in(way, shown, state, current, draft, even_if_clear)
    } else {
      not even_if_clear and needs_no_line_in(way, id, state, current, draft)
    }
  }

  (crop, stock) = (facts.crop_of(state, staff, id, way), facts.stock_of(state, staff, id, way))
  Impact { markets, other_buyers, stranded, pickings } =
    try impact.of(current, draft, crop, stock, even_if_clear)
  Affected {
    orchard: id,
    name: access.find_orchard(state, staff, id).name,
    grower: (state.orchards.get(id) else panic("a crop has an orchard")).owner,
    harvest_date: crop.harvest_date,
    markets,
    other_buyers,
    stranded,
    pickings,
  }
}

// An orchard counts once, however many of its markets have the effect, and in however many ways.
spec fn total_with(lines: [Line], effect: Effect) -> Int {
  lines.count(line => {
    (any change in line.as_it_stands.value.markets { change.effect == effect })
      or (line.as_closed is some(closed)
        and any change in closed.markets { change.effect == effect })
  })
}

spec fn total_stranded(lines: [Line]) -> Int {
  lines.count(line => line.as_it_stands.value.stranded or line.as_closed?.stranded == true)
}

// A picking's bins count as closed only if they don't as it stands.
spec fn total_bins(line: Line, only_stranded: Bool) -> Int {
  stands = line.as_it_stands.value.pickings.filter(loss => loss.stranded or not only_stranded)
  stands.sum(loss => loss.bins_left)
    + if line.as_closed is some(closed) {
      closed.pickings.sum(loss => {
        is_counted = any other in stands { other.picking == loss.picking }
        if (loss.stranded or not only_stranded) and not is_counted { loss.bins_left } else { 0 }
      })
    } else {
      0
    }
}

fn Totals.plus(self, lines: [Line]) -> Totals {
  Totals {
    shut_out: @shut_out + lines.count(line => line.has_market(:shut_out)),
    delayed: @delayed + lines.count(line => line.has_market(:delayed)),
    stranded: @stranded + lines.count(line => line.either_way(shown => shown.stranded)),
    bins_losing_buyers: @bins_losing_buyers + lines.sum(line => line.bins(only_stranded: false)),
    bins_stranded: @bins_stranded + lines.sum(line => line.bins(only_stranded: true)),
  }
}

fn Line.either_way(self, is_so: fn(Affected) -> Bool) -> Bool {
  is_so(@as_it_stands.value) or (@as_closed is some(closed) and is_so(closed))
}

fn Line.has_market(self, effect: Effect) -> Bool {
  @either_way(shown => shown.markets.any(change => change.effect == effect))
}

fn Line.bins(self, only_stranded: Bool) -> Int {
  claim result == total_bins(self, only_stranded)

  stands = @as_it_stands.value.pickings.filter(loss => loss.stranded or not only_stranded)
  bins = stands.sum(loss => loss.bins_left)
  closed = @as_closed else return bins
  bins + closed.pickings.sum(loss => {
    is_counted = stands.any(other => other.picking == loss.picking)
    if (loss.stranded or not only_stranded) and not is_counted { loss.bins_left } else { 0 }
  })
}
