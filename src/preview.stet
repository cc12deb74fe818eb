// What releasing the draft would do to every orchard's fruit.
import format { Flat }
import json { Json }
import server/http { Request }
import server/verbs { Verbs }
import ./access { Technical, Viewer }
import ./crop { Crop, Day, Fruit }
import ./facts
import ./impact { Alternative, Comparison, Effect, Impact, MarketChange }
import ./losses { Loss }
import ./meaning
import ./on_record
import ./rulebook { Rulebook }
import ./staleness { Trail }
import ./state { database, State }
import ./time_limits
import ./ways { Way }

pub fn add_routes(edit router: http.Router<Text>) {
  router.with(time_limits.for_every_orchard, group => group.read("GET /draft/preview", show))
}

// One page of a preview, which is usually all of it. The totals count this page and all before
// it. Only the last page has a `fingerprint`, which a release has to quote.
pub data Preview {
  edition: Int,
  fingerprint: Text?,
  orchards_shut_out: Int,
  orchards_delayed: Int,
  orchards_stranded: Int,
  bins_losing_buyers: Int,
  bins_stranded: Int,
  orchards: List<Line>,
  next: Place?,
}

pub Preview is Json { writes_null = true }

pub data Totals {
  shut_out: Int = 0,
  delayed: Int = 0,
  stranded: Int = 0,
  bins_losing_buyers: Int = 0,
  bins_stranded: Int = 0,
}

// Where a page ended. It carries the trail and totals of the pages so far, so that the last one
// speaks for what the manager was really shown, even if the records changed between two pages.
pub data Place { trail: Trail, totals: Totals, orchard: Text }

pub Place is Shown {
  fn text(self) -> Text {
    Totals { shut_out, delayed, stranded, bins_losing_buyers, bins_stranded } = @totals
    totals = "{shut_out}-{delayed}-{stranded}-{bins_losing_buyers}-{bins_stranded}"
    "{@trail.digest}-{@trail.draft}-{totals}-{@orchard}"
  }
}

pub Place is FromText {
  fn read(text: Str) -> Place? {
    [digest, draft, shut_out, delayed, stranded, bins_losing_buyers, bins_stranded, orchard] =
      text.split('-').list() else return none
    totals = Totals {
      shut_out: try read_total(shut_out),
      delayed: try read_total(delayed),
      stranded: try read_total(stranded),
      bins_losing_buyers: try read_total(bins_losing_buyers),
      bins_stranded: try read_total(bins_stranded),
    }

    Place { trail: Trail { digest, draft }, totals, orchard }
  }
}

// A caller may send any number, and one that's a Size leaves room to add a page's own.
fn read_total(text: Str) -> Size? { Size.of(try text.to_int()) }

// What the draft does to an orchard that's seen in one way.
pub data Affected is Json {
  orchard: Text,
  name: Text,
  grower: Text,
  harvest_date: Day,
  markets: List<MarketChange>,
  other_buyers: List<Alternative>,
  stranded: Bool,
  pickings: List<Loss>,
}

// `as_closed` is the line that a reopened orchard would get as closed, if it would get one.
pub data Line { as_it_stands: Flat<Affected>, as_closed: Affected? }
pub Line is Json { writes_null = true }

fn Line.orchard(self) -> Str { @as_it_stands.value.orchard }

// The most bytes of JSON that a page's lines may have, unless it has just one. An orchard whose
// 1,000 pickings each lose 100 buyers just fits, if that's in only one way.
const max_page_size = 8 << 20

fn Line.json_size(self) -> Int { json.encode(self).size }

// `from` is the previous page's `next`.
data Wanted is http.Query { from: Place? = none }

fn show(staff: Technical, request: Request, wanted: Wanted) -> Preview {
  database.read(request, state => build(state, access.viewer_for(staff.caller), wanted.from))
}

// The fingerprint that someone would get who read all of the pages now.
pub fn fingerprint(state: State, staff: Viewer) -> Text {
  claim if staff.is_staff { succeeds }
  claim if succeeds {
    any reading: Reading {
      reading.is_from_the_start(state) and reading.pages.last()?.fingerprint == some(result)
    }
  }

  var page = build(state, staff, none)
  spec var reading = Reading { pages: [page] }
  while page.next is some(place) {
    invariant reading.is_from_the_start(state) and identical(reading.pages.last(), some(page))

    page = build(state, staff, place)
    spec reading = Reading { pages: reading.pages + [page] }
  }

  page.fingerprint else panic("the last page has a fingerprint")
}

spec data Reading { pages: List<Preview> }

// It begins with the first page, and each of the others goes on from the one before.
spec fn Reading.is_from_the_start(self, state: State) -> Bool {
  every at, page in @pages {
    if at == 0 {
      is_page(page, state, none)
    } else {
      @pages[at - 1].next is some(place) and is_page(page, state, place)
    }
  }
}

fn build(state: State, staff: Viewer, from: Place?) -> Preview {
  claim if staff.is_staff { succeeds }
  claim if succeeds { is_page(result, state, from) }

  // No amount of growers' records makes a reply too large to build.
  claim if succeeds and result.orchards.size > 1 {
    result.orchards.sum(line => line.json_size()) <= max_page_size
  }

  (edition, draft) = (state.current_edition() + 1, state.draft())
  (orchards, cut_at) = find_affected(state, staff, state.current_rules(), draft, from?.orchard)
  trail = (from?.trail else Trail {}).with_page(edition, draft, orchards)
  totals = (from?.totals else Totals {}).plus(orchards)
  Preview {
    edition,
    fingerprint: if cut_at is none { trail.fingerprint() } else { none },
    orchards_shut_out: totals.shut_out,
    orchards_delayed: totals.delayed,
    orchards_stranded: totals.stranded,
    bins_losing_buyers: totals.bins_losing_buyers,
    bins_stranded: totals.bins_stranded,
    orchards,
    next: cut_at.map(orchard => Place { trail, totals, orchard }),
  }
}

spec fn is_page(page: Preview, state: State, from: Place?) -> Bool {
  Preview { edition, orchards, next, .. } = page
  trail = (from?.trail else Trail {}).with_page(edition, state.draft(), orchards)
  earlier = from?.totals else Totals {}
  are_affected(orchards, state, state.current_rules(), state.draft(), from?.orchard, next?.orchard)
    and page.orchards_shut_out == earlier.shut_out + total_with(orchards, :shut_out)
    and page.orchards_delayed == earlier.delayed + total_with(orchards, :delayed)
    and page.orchards_stranded == earlier.stranded + total_stranded(orchards)
    and page.bins_losing_buyers
      == earlier.bins_losing_buyers + orchards.sum(line => total_bins(line, only_stranded: false))
    and page.bins_stranded
      == earlier.bins_stranded + orchards.sum(line => total_bins(line, only_stranded: true))
    and edition == state.editions.count_in(:all) + 1
    and if next is some(place) {
      page.fingerprint is none
        and place.trail == trail
        and place.totals.shut_out == page.orchards_shut_out
        and place.totals.delayed == page.orchards_delayed
        and place.totals.stranded == page.orchards_stranded
        and place.totals.bins_losing_buyers == page.bins_losing_buyers
        and place.totals.bins_stranded == page.bins_stranded
    } else {
      page.fingerprint == some(trail.fingerprint())
    }
}

// Each stored orchard in the range that needs a line has a true one, and there are no others. A
// range that ends early ends with a line, so each page gets further.
spec fn are_affected(
  lines: [Line],
  state: State,
  current: Rulebook,
  draft: Rulebook,
  after: Text?,
  through: Text?,
) -> Bool {
  misses_none = every id: Text {
    if state.orchards.row(id) is not none and is_between(id, after, through) {
      needs_no_line(id, state, current, draft) or any line in lines { line.orchard() == id }
    }
  }

  misses_none
    and (through is none or lines.last()?.orchard() == through)
    and lines.all_distinct(line => line.orchard())
    and every line in lines {
      is_between(line.orchard(), after, through) and is_true(line, state, current, draft)
    }
}

spec fn is_between(id: Str, after: Text?, through: Text?) -> Bool {
  (if after is some(start) { start < id } else { true })
    and if through is some(end) { id <= end } else { true }
}

spec fn needs_no_line(id: Str, state: State, current: Rulebook, draft: Rulebook) -> Bool {
  opaque
  every way: Way { needs_no_line_in(way, id, state, current, draft) }
}

spec fn needs_no_line_in(
  way: Way,
  id: Str,
  state: State,
  current: Rulebook,
  draft: Rulebook,
) -> Bool {
  opaque
  not on_record.is_judged(state, id, way) or any fruit: Fruit {
    on_record.is_fruit(fruit, state, id, way)
      and meaning.needs_no_line(current, draft, fruit.crop, fruit.stock)
      and not meaning.is_stranded(current, draft, fruit.crop)
  }
}

// Either way can earn the line, and it has `as_closed` just if that way does.
spec fn is_true(line: Line, state: State, current: Rulebook, draft: Rulebook) -> Bool {
  opaque
  stands = line.as_it_stands.value
  is_true_in(:as_it_stands, stands, state, current, draft)
    and if line.as_closed is some(closed) {
      closed.orchard == stands.orchard
        and is_true_in(:as_closed, closed, state, current, draft)
        and earns_a_line(closed)
    } else {
      earns_a_line(stands) and needs_no_line_in(:as_closed, stands.orchard, state, current, draft)
    }
}

spec fn earns_a_line(shown: Affected) -> Bool {
  shown.pickings.size > 0
    or any change in shown.markets { change.before is not :open or change.after is not :open }
}

spec fn is_true_in(
  way: Way,
  shown: Affected,
  state: State,
  current: Rulebook,
  draft: Rulebook,
) -> Bool {
  opaque
  Affected { orchard: id, name, grower, harvest_date, markets, other_buyers, stranded, pickings } =
    shown
  told = Impact { markets, other_buyers, stranded, pickings }
  on_record.is_judged(state, id, way)
    and on_record.orchard(state, id) is some(orchard)
    and name == orchard.name
    and state.orchards.row(id)?.owner == grower
    and any fruit: Fruit {
      on_record.is_fruit(fruit, state, id, way)
        and harvest_date == fruit.crop.harvest_date
        and impact.is_impact(told, current, draft, fruit.crop, fruit.stock)
    }
}

// Returns a page of lines, and the last one's orchard if there are more to come.
fn find_affected(
  state: State,
  staff: Viewer,
  current: Rulebook,
  draft: Rulebook,
  after: Text?,
) -> (List<Line>, Text?) {
  claim if staff.is_staff { succeeds }
  claim if succeeds {
    are_affected(result.0, state, current, draft, after, result.1)
  }

  claim if succeeds and result.0.size > 1 {
    result.0.sum(line => line.json_size()) <= max_page_size
  }

  var rows = state.orchards.all()
  if after is some(id) { rows = rows.after(id) }

  var lines = List<Line>(), size = 0
  for row in take rows {
    invariant every id: Text {
      if state.orchards.row(id) is not none
          and is_between(id, after, none)
          and _rest.rows_left().get(id) is none {
        needs_no_line(id, state, current, draft) or any line in lines { line.orchard() == id }
      }
    }

    invariant lines.all_distinct(line => line.orchard())
    invariant every line in lines {
      is_between(line.orchard(), after, lines.last()?.orchard())
        and is_true(line, state, current, draft)
    }

    invariant every id: Text {
      if _rest.rows_left().get(id) is not none and lines.last() is some(last) {
        last.orchard() < id
      }
    }

    invariant size == lines.sum(line => line.json_size())

    line = line_for(row.key(), state, staff, current, draft) else continue
    size += line.json_size()
    if size > max_page_size and lines.last()?.orchard() is some(last) { return (lines, last) }
    lines.push(line)
  }

  (lines, none)
}

fn line_for(id: Str, state: State, staff: Viewer, current: Rulebook, draft: Rulebook) -> Line? {
  claim if staff.is_staff and state.orchards.row(id) is not none { succeeds }
  claim if succeeds {
    if result is some(line) {
      line.orchard() == id and is_true(line, state, current, draft)
    } else {
      needs_no_line(id, state, current, draft)
    }
  }

  as_closed = judge_as_closed(id, state, staff, current, draft)
  Fruit { crop, stock } = facts.fruit_of(state, staff, id, :as_it_stands)
  stands = Comparison(current, draft, crop, stock)
  if stands.needs_no_line() and as_closed is none { return none }
  Line { as_it_stands: Flat(describe(id, state, staff, crop, stands.into_impact())), as_closed }
}

fn judge_as_closed(
  id: Str,
  state: State,
  staff: Viewer,
  current: Rulebook,
  draft: Rulebook,
) -> Affected? {
  claim if staff.is_staff and state.orchards.row(id) is not none { succeeds }
  claim if succeeds {
    if result is some(shown) {
      shown.orchard == id
        and is_true_in(:as_closed, shown, state, current, draft)
        and earns_a_line(shown)
    } else {
      needs_no_line_in(:as_closed, id, state, current, draft)
    }
  }

  Fruit { crop, stock } = try ways.fruit_to_judge(state, staff, id, :as_closed)
  describe(id, state, staff, crop, try impact.of(current, draft, crop, stock))
}

fn describe(id: Str, state: State, staff: Viewer, crop: Crop, take found: Impact) -> Affected {
  Impact { markets, other_buyers, stranded, pickings } = take found
  Affected {
    orchard: id,
    name: access.find_orchard(state, staff, id).name,
    grower: (state.orchards.get(id) else panic("a crop has an orchard")).owner,
    harvest_date: crop.harvest_date,
    markets,
    other_buyers,
    stranded,
    pickings,
  }
}

// An orchard counts once, however many of its markets have the effect, and in however many ways.
spec fn total_with(lines: [Line], effect: Effect) -> Int {
  lines.count(line => {
    (any change in line.as_it_stands.value.markets { change.effect == effect })
      or (line.as_closed is some(closed)
        and any change in closed.markets { change.effect == effect })
  })
}

spec fn total_stranded(lines: [Line]) -> Int {
  lines.count(line => line.as_it_stands.value.stranded or line.as_closed?.stranded == true)
}

// A picking's bins count as closed only if they don't as it stands.
spec fn total_bins(line: Line, only_stranded: Bool) -> Int {
  stands = line.as_it_stands.value.pickings.filter(loss => loss.stranded or not only_stranded)
  stands.sum(loss => loss.bins_left)
    + if line.as_closed is some(closed) {
      closed.pickings.sum(loss => {
        is_counted = any other in stands { other.picking == loss.picking }
        if (loss.stranded or not only_stranded) and not is_counted { loss.bins_left } else { 0 }
      })
    } else {
      0
    }
}

fn Totals.plus(self, lines: [Line]) -> Totals {
  Totals {
    shut_out: @shut_out + lines.count(line => line.has_market(:shut_out)),
    delayed: @delayed + lines.count(line => line.has_market(:delayed)),
    stranded: @stranded + lines.count(line => line.either_way(shown => shown.stranded)),
    bins_losing_buyers: @bins_losing_buyers + lines.sum(line => line.bins(only_stranded: false)),
    bins_stranded: @bins_stranded + lines.sum(line => line.bins(only_stranded: true)),
  }
}

fn Line.either_way(self, is_so: fn(Affected) -> Bool) -> Bool {
  is_so(@as_it_stands.value) or (@as_closed is some(closed) and is_so(closed))
}

fn Line.has_market(self, effect: Effect) -> Bool {
  @either_way(shown => shown.markets.any(change => change.effect == effect))
}

fn Line.bins(self, only_stranded: Bool) -> Int {
  claim result == total_bins(self, only_stranded)

  stands = @as_it_stands.value.pickings.filter(loss => loss.stranded or not only_stranded)
  bins = stands.sum(loss => loss.bins_left)
  closed = @as_closed else return bins
  bins + closed.pickings.sum(loss => {
    is_counted = stands.any(other => other.picking == loss.picking)
    if (loss.stranded or not only_stranded) and not is_counted { loss.bins_left } else { 0 }
  })
}
