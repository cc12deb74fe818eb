// What a preview's pages and totals have to say, for claims to use. Nothing here runs.
part of preview

spec data Reading { pages: List<Preview> }

// It begins with the first page, and each of the others goes on from the one before.
spec fn Reading.is_from_the_start(self, state: State) -> Bool {
  every at, page in @pages {
    if at == 0 {
      is_page(page, state, none)
    } else {
      @pages[at - 1].next is some(cursor) and is_page(page, state, cursor)
    }
  }
}

spec fn is_page(page: Preview, state: State, from: Cursor?) -> Bool {
  Preview { edition, totals, orchards, next, .. } = page
  trail = (from?.trail else Trail {}).with_page(edition, state.draft(), orchards)
  are_affected(orchards, state, state.current_rules(), state.draft(), from?.orchard, next?.orchard)
    and are_totals(totals.value, from?.totals else Totals {}, orchards)
    and edition == state.editions.count_in(:all) + 1
    and if next is some(cursor) {
      page.fingerprint is none and cursor.trail == trail and cursor.totals == totals.value
    } else {
      page.fingerprint == some(trail.fingerprint())
    }
}

// Each stored orchard in the range that needs a line has a true one, and there are no others. A
// range that ends early ends with a line, so each page gets further.
spec fn are_affected(
  lines: [Line],
  state: State,
  current: Rulebook,
  draft: Rulebook,
  after: Text?,
  through: Text?,
) -> Bool {
  misses_none = every id: Text {
    if state.orchards.row(id) is not none and is_between(id, after, through) {
      preview_line.needs_no_line(id, state, current, draft)
        or any line in lines { line.orchard() == id }
    }
  }

  misses_none
    and (through is none or lines.last()?.orchard() == through)
    and lines.all_distinct(line => line.orchard())
    and every line in lines {
      is_between(line.orchard(), after, through)
        and preview_line.is_true(line, state, current, draft)
    }
}

spec fn is_between(id: Str, after: Text?, through: Text?) -> Bool {
  (if after is some(start) { start < id } else { true })
    and if through is some(end) { id <= end } else { true }
}

// `shown` adds these lines to the totals of the pages before.
pub spec fn are_totals(shown: Totals, earlier: Totals, lines: [Line]) -> Bool {
  shown.orchards_shut_out == earlier.orchards_shut_out + total_with(lines, :shut_out)
    and shown.orchards_delayed == earlier.orchards_delayed + total_with(lines, :delayed)
    and shown.orchards_stranded == earlier.orchards_stranded + total_stranded(lines)
    and shown.bins_losing_buyers
      == earlier.bins_losing_buyers + lines.sum(line => total_bins(line, only_stranded: false))
    and shown.bins_stranded
      == earlier.bins_stranded + lines.sum(line => total_bins(line, only_stranded: true))
}

// An orchard counts once, however many of its markets have the effect, and in however many ways.
spec fn total_with(lines: [Line], effect: Effect) -> Int {
  lines.count(line => {
    (any change in line.as_it_stands.value.markets { change.effect == effect })
      or (line.as_closed is some(closed)
        and any change in closed.markets { change.effect == effect })
  })
}

spec fn total_stranded(lines: [Line]) -> Int {
  lines.count(line => line.as_it_stands.value.stranded or line.as_closed?.stranded == true)
}

// A picking's bins count as closed only if they don't as it stands.
pub spec fn total_bins(line: Line, only_stranded: Bool) -> Int {
  stands = line.as_it_stands.value.pickings.filter(loss => loss.stranded or not only_stranded)
  stands.sum(loss => loss.bins_left)
    + if line.as_closed is some(closed) {
      closed.pickings.sum(loss => {
        is_counted = any other in stands { other.picking == loss.picking }
        if (loss.stranded or not only_stranded) and not is_counted { loss.bins_left } else { 0 }
      })
    } else {
      0
    }
}
