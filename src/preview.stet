// What releasing the draft would do to every orchard's fruit.
import json { Json }
import server/http { Request }
import server/verbs { Verbs }
import ./access { Technical, Viewer }
import ./impact { Effect }
import ./preview_line { Affected, Line }
import ./rulebook { Rulebook }
import ./staleness { Trail }
import ./state { database, State }
import ./time_limits

pub fn add_routes(edit router: http.Router<Text>) {
  router.with(time_limits.for_every_orchard, group => group.read("GET /draft/preview", show))
}

// One page of a preview, which is usually all of it. The totals count this page and all before
// it. Only the last page has a `fingerprint`, which a release has to quote.
pub data Preview {
  edition: Int,
  fingerprint: Text?,
  orchards_shut_out: Int,
  orchards_delayed: Int,
  orchards_stranded: Int,
  bins_losing_buyers: Int,
  bins_stranded: Int,
  orchards: List<Line>,
  next: Place?,
}

pub Preview is Json { writes_null = true }

pub data Totals {
  shut_out: Int = 0,
  delayed: Int = 0,
  stranded: Int = 0,
  bins_losing_buyers: Int = 0,
  bins_stranded: Int = 0,
}

// Where a page ended. It carries the trail and totals of the pages so far, so that the last one
// speaks for what the manager was really shown, even if the records changed between two pages.
pub data Place { trail: Trail, totals: Totals, orchard: Text }

pub Place is Shown {
  fn text(self) -> Text {
    Totals { shut_out, delayed, stranded, bins_losing_buyers, bins_stranded } = @totals
    totals = "{shut_out}-{delayed}-{stranded}-{bins_losing_buyers}-{bins_stranded}"
    "{@trail.digest}-{@trail.draft}-{totals}-{@orchard}"
  }
}

pub Place is FromText {
  fn read(text: Str) -> Place? {
    [digest, draft, shut_out, delayed, stranded, bins_losing_buyers, bins_stranded, orchard] =
      text.split('-').list() else return none
    totals = Totals {
      shut_out: try read_total(shut_out),
      delayed: try read_total(delayed),
      stranded: try read_total(stranded),
      bins_losing_buyers: try read_total(bins_losing_buyers),
      bins_stranded: try read_total(bins_stranded),
    }

    Place { trail: Trail { digest, draft }, totals, orchard }
  }
}

// A caller may send any number, and one that's a Size leaves room to add a page's own.
fn read_total(text: Str) -> Size? { Size.of(try text.to_int()) }

// The most bytes of JSON that a page's lines may have, unless it has just one. An orchard whose
// 1,000 pickings each lose 100 buyers just fits, if that's in only one way.
const max_page_size = 8 << 20

fn json_size(line: Line) -> Int { json.encode(line).size }

// `from` is the previous page's `next`.
data Wanted is http.Query { from: Place? = none }

fn show(staff: Technical, request: Request, wanted: Wanted) -> Preview {
  database.read(request, state => build(state, access.viewer_for(staff.caller), wanted.from))
}

// The fingerprint that someone would get who read all of the pages now.
pub fn fingerprint(state: State, staff: Viewer) -> Text {
  claim if staff.is_staff { succeeds }
  claim if succeeds {
    any reading: Reading {
      reading.is_from_the_start(state) and reading.pages.last()?.fingerprint == some(result)
    }
  }

  var page = build(state, staff, none)
  spec var reading = Reading { pages: [page] }
  while page.next is some(place) {
    invariant reading.is_from_the_start(state) and identical(reading.pages.last(), some(page))

    page = build(state, staff, place)
    spec reading = Reading { pages: reading.pages + [page] }
  }

  page.fingerprint else panic("the last page has a fingerprint")
}

spec data Reading { pages: List<Preview> }

// It begins with the first page, and each of the others goes on from the one before.
spec fn Reading.is_from_the_start(self, state: State) -> Bool {
  every at, page in @pages {
    if at == 0 {
      is_page(page, state, none)
    } else {
      @pages[at - 1].next is some(place) and is_page(page, state, place)
    }
  }
}

fn build(state: State, staff: Viewer, from: Place?) -> Preview {
  claim if staff.is_staff { succeeds }
  claim if succeeds { is_page(result, state, from) }

  // No amount of growers' records makes a reply too large to build.
  claim if succeeds and result.orchards.size > 1 {
    result.orchards.sum(line => json_size(line)) <= max_page_size
  }

  (edition, draft) = (state.current_edition() + 1, state.draft())
  (orchards, cut_at) = find_affected(state, staff, state.current_rules(), draft, from?.orchard)
  trail = (from?.trail else Trail {}).with_page(edition, draft, orchards)
  totals = (from?.totals else Totals {}).plus(orchards)
  Preview {
    edition,
    fingerprint: if cut_at is none { trail.fingerprint() } else { none },
    orchards_shut_out: totals.shut_out,
    orchards_delayed: totals.delayed,
    orchards_stranded: totals.stranded,
    bins_losing_buyers: totals.bins_losing_buyers,
    bins_stranded: totals.bins_stranded,
    orchards,
    next: cut_at.map(orchard => Place { trail, totals, orchard }),
  }
}

spec fn is_page(page: Preview, state: State, from: Place?) -> Bool {
  Preview { edition, orchards, next, .. } = page
  trail = (from?.trail else Trail {}).with_page(edition, state.draft(), orchards)
  earlier = from?.totals else Totals {}
  are_affected(orchards, state, state.current_rules(), state.draft(), from?.orchard, next?.orchard)
    and page.orchards_shut_out == earlier.shut_out + total_with(orchards, :shut_out)
    and page.orchards_delayed == earlier.delayed + total_with(orchards, :delayed)
    and page.orchards_stranded == earlier.stranded + total_stranded(orchards)
    and page.bins_losing_buyers
      == earlier.bins_losing_buyers + orchards.sum(line => total_bins(line, only_stranded: false))
    and page.bins_stranded
      == earlier.bins_stranded + orchards.sum(line => total_bins(line, only_stranded: true))
    and edition == state.editions.count_in(:all) + 1
    and if next is some(place) {
      page.fingerprint is none
        and place.trail == trail
        and place.totals.shut_out == page.orchards_shut_out
        and place.totals.delayed == page.orchards_delayed
        and place.totals.stranded == page.orchards_stranded
        and place.totals.bins_losing_buyers == page.bins_losing_buyers
        and place.totals.bins_stranded == page.bins_stranded
    } else {
      page.fingerprint == some(trail.fingerprint())
    }
}

// Each stored orchard in the range that needs a line has a true one, and there are no others. A
// range that ends early ends with a line, so each page gets further.
spec fn are_affected(
  lines: [Line],
  state: State,
  current: Rulebook,
  draft: Rulebook,
  after: Text?,
  through: Text?,
) -> Bool {
  misses_none = every id: Text {
    if state.orchards.row(id) is not none and is_between(id, after, through) {
      preview_line.needs_no_line(id, state, current, draft)
        or any line in lines { line.orchard() == id }
    }
  }

  misses_none
    and (through is none or lines.last()?.orchard() == through)
    and lines.all_distinct(line => line.orchard())
    and every line in lines {
      is_between(line.orchard(), after, through)
        and preview_line.is_true(line, state, current, draft)
    }
}

spec fn is_between(id: Str, after: Text?, through: Text?) -> Bool {
  (if after is some(start) { start < id } else { true })
    and if through is some(end) { id <= end } else { true }
}

// Returns a page of lines, and the last one's orchard if there are more to come.
fn find_affected(
  state: State,
  staff: Viewer,
  current: Rulebook,
  draft: Rulebook,
  after: Text?,
) -> (List<Line>, Text?) {
  claim if staff.is_staff { succeeds }
  claim if succeeds {
    are_affected(result.0, state, current, draft, after, result.1)
  }

  claim if succeeds and result.0.size > 1 { result.0.sum(line => json_size(line)) <= max_page_size }

  var rows = state.orchards.all()
  if after is some(id) { rows = rows.after(id) }

  var lines = List<Line>(), size = 0
  for row in take rows {
    invariant every id: Text {
      if state.orchards.row(id) is not none
          and is_between(id, after, none)
          and _rest.rows_left().get(id) is none {
        preview_line.needs_no_line(id, state, current, draft)
          or any line in lines { line.orchard() == id }
      }
    }

    invariant lines.all_distinct(line => line.orchard())
    invariant every line in lines {
      is_between(line.orchard(), after, lines.last()?.orchard())
        and preview_line.is_true(line, state, current, draft)
    }

    invariant every id: Text {
      if _rest.rows_left().get(id) is not none and lines.last() is some(last) {
        last.orchard() < id
      }
    }

    invariant size == lines.sum(line => json_size(line))

    line = preview_line.line_for(row.key(), state, staff, current, draft) else continue
    size += json_size(line)
    if size > max_page_size and lines.last()?.orchard() is some(last) { return (lines, last) }
    lines.push(line)
  }

  (lines, none)
}

// An orchard counts once, however many of its markets have the effect, and in however many ways.
spec fn total_with(lines: [Line], effect: Effect) -> Int {
  lines.count(line => {
    (any change in line.as_it_stands.value.markets { change.effect == effect })
      or (line.as_closed is some(closed)
        and any change in closed.markets { change.effect == effect })
  })
}

spec fn total_stranded(lines: [Line]) -> Int {
  lines.count(line => line.as_it_stands.value.stranded or line.as_closed?.stranded == true)
}

// A picking's bins count as closed only if they don't as it stands.
spec fn total_bins(line: Line, only_stranded: Bool) -> Int {
  stands = line.as_it_stands.value.pickings.filter(loss => loss.stranded or not only_stranded)
  stands.sum(loss => loss.bins_left)
    + if line.as_closed is some(closed) {
      closed.pickings.sum(loss => {
        is_counted = any other in stands { other.picking == loss.picking }
        if (loss.stranded or not only_stranded) and not is_counted { loss.bins_left } else { 0 }
      })
    } else {
      0
    }
}

fn Totals.plus(self, lines: [Line]) -> Totals {
  Totals {
    shut_out: @shut_out + lines.count(line => has_market(line, :shut_out)),
    delayed: @delayed + lines.count(line => has_market(line, :delayed)),
    stranded: @stranded + lines.count(line => either_way(line, shown => shown.stranded)),
    bins_losing_buyers: @bins_losing_buyers + lines.sum(line => bins(line, only_stranded: false)),
    bins_stranded: @bins_stranded + lines.sum(line => bins(line, only_stranded: true)),
  }
}

fn either_way(line: Line, is_so: fn(Affected) -> Bool) -> Bool {
  is_so(line.as_it_stands.value) or (line.as_closed is some(closed) and is_so(closed))
}

fn has_market(line: Line, effect: Effect) -> Bool {
  either_way(line, shown => shown.markets.any(change => change.effect == effect))
}

fn bins(line: Line, only_stranded: Bool) -> Int {
  claim result == total_bins(line, only_stranded)

  stands = line.as_it_stands.value.pickings.filter(loss => loss.stranded or not only_stranded)
  bins = stands.sum(loss => loss.bins_left)
  closed = line.as_closed else return bins
  bins + closed.pickings.sum(loss => {
    is_counted = stands.any(other => other.picking == loss.picking)
    if (loss.stranded or not only_stranded) and not is_counted { loss.bins_left } else { 0 }
  })
}
