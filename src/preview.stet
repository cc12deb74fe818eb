// The route that shows, a page at a time, what releasing the draft would do to every orchard.
part preview_meaning

import format { Flat }
import json { Json }
import server/http { Request }
import server/verbs { Verbs }
import ./access { Technical, Viewer }
import ./impact { Effect }
import ./preview_cursor { Cursor }
import ./preview_line { Line }
import ./preview_totals { Totals }
import ./rulebook { Rulebook }
import ./staleness { Trail }
import ./state { database, State }
import ./time_limits

pub fn add_routes(edit router: http.Router<Text>) {
  router.with(time_limits.for_every_orchard, group => group.read("GET /draft/preview", show))
}

// One page of a preview, which is usually all of it. The totals count this page and all before
// it. Only the last page has a `fingerprint`, which a release has to quote.
pub data Preview {
  edition: Int,
  fingerprint: Text?,
  totals: Flat<Totals>,
  orchards: List<Line>,
  next: Cursor?,
}

pub Preview is Json { writes_null = true }

// The most bytes of JSON that a page's lines may have, unless it has just one. An orchard whose
// 1,000 pickings each lose 100 buyers just fits, if that's in only one way.
const max_page_size = 8 << 20

fn json_size(line: Line) -> Int { json.encode(line).size }

// `from` is the previous page's `next`.
data Wanted is http.Query { from: Cursor? = none }

fn show(staff: Technical, request: Request, wanted: Wanted) -> Preview {
  database.read(request, state => build(state, access.viewer_for(staff.caller), wanted.from))
}

// The fingerprint that someone would get who read all of the pages now.
pub fn fingerprint(state: State, staff: Viewer) -> Text {
  claim if staff.is_staff { succeeds }
  claim if succeeds {
    any reading: Reading {
      reading.is_from_the_start(state) and reading.pages.last()?.fingerprint == some(result)
    }
  }

  var page = build(state, staff, none)
  spec var reading = Reading { pages: [page] }
  while page.next is some(cursor) {
    invariant reading.is_from_the_start(state) and identical(reading.pages.last(), some(page))

    page = build(state, staff, cursor)
    spec reading = Reading { pages: reading.pages + [page] }
  }

  page.fingerprint else panic("the last page has a fingerprint")
}

fn build(state: State, staff: Viewer, from: Cursor?) -> Preview {
  claim if staff.is_staff { succeeds }
  claim if succeeds { is_page(result, state, from) }

  // No amount of growers' records makes a reply too large to build.
  claim if succeeds and result.orchards.size > 1 {
    result.orchards.sum(line => json_size(line)) <= max_page_size
  }

  (edition, draft) = (state.current_edition() + 1, state.draft())
  (orchards, cut_at) = find_affected(state, staff, state.current_rules(), draft, from?.orchard)
  trail = (from?.trail else Trail {}).with_page(edition, draft, orchards)
  totals = (from?.totals else Totals {}).plus(orchards)
  Preview {
    edition,
    fingerprint: if cut_at is none { trail.fingerprint() } else { none },
    totals: Flat(totals),
    orchards,
    next: cut_at.map(orchard => Cursor { trail, totals, orchard }),
  }
}

// Returns a page of lines, and the last one's orchard if there are more to come.
fn find_affected(
  state: State,
  staff: Viewer,
  current: Rulebook,
  draft: Rulebook,
  after: Text?,
) -> (List<Line>, Text?) {
  claim if staff.is_staff { succeeds }
  claim if succeeds {
    are_affected(result.0, state, current, draft, after, result.1)
  }

  claim if succeeds and result.0.size > 1 { result.0.sum(line => json_size(line)) <= max_page_size }

  var rows = state.orchards.all()
  if after is some(id) { rows = rows.after(id) }

  var lines = List<Line>(), size = 0
  for row in take rows {
    invariant every id: Text {
      if state.orchards.row(id) is not none
          and is_between(id, after, none)
          and _rest.rows_left().get(id) is none {
        preview_line.needs_no_line(id, state, current, draft)
          or any line in lines { line.orchard() == id }
      }
    }

    invariant lines.all_distinct(line => line.orchard())
    invariant every line in lines {
      is_between(line.orchard(), after, lines.last()?.orchard())
        and preview_line.is_true(line, state, current, draft)
    }

    invariant every id: Text {
      if _rest.rows_left().get(id) is not none and lines.last() is some(last) {
        last.orchard() < id
      }
    }

    invariant size == lines.sum(line => json_size(line))

    line = preview_line.line_for(row.key(), state, staff, current, draft) else continue
    size += json_size(line)
    if size > max_page_size and lines.last()?.orchard() is some(last) { return (lines, last) }
    lines.push(line)
  }

  (lines, none)
}
