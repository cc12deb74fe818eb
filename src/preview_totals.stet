// How many orchards and bins a preview's lines say the draft would harm. Each counts once, even if
// it's harmed in both ways.
import json { Json }
import ./impact { Effect }
import ./preview
import ./preview_line { Affected, Line }

pub data Totals is Json {
  orchards_shut_out: Int = 0,
  orchards_delayed: Int = 0,
  orchards_stranded: Int = 0,
  bins_losing_buyers: Int = 0,
  bins_stranded: Int = 0,
}

pub fn Totals.plus(self, lines: [Line]) -> Totals {
  claim preview.are_totals(result, self, lines)

  Totals {
    orchards_shut_out: @orchards_shut_out + lines.count(line => has_market(line, :shut_out)),
    orchards_delayed: @orchards_delayed + lines.count(line => has_market(line, :delayed)),
    orchards_stranded: @orchards_stranded + lines.count(line => is_stranded(line)),
    bins_losing_buyers: @bins_losing_buyers + lines.sum(line => bins(line, only_stranded: false)),
    bins_stranded: @bins_stranded + lines.sum(line => bins(line, only_stranded: true)),
  }
}

// A cursor has the totals in this order.
pub fn Totals.counts(self) -> [Int; 5] {
  [@orchards_shut_out, @orchards_delayed, @orchards_stranded, @bins_losing_buyers, @bins_stranded]
}

pub fn Totals.of_counts(counts: [Int; 5]) -> Totals {
  claim result.counts() == counts

  Totals {
    orchards_shut_out: counts[0],
    orchards_delayed: counts[1],
    orchards_stranded: counts[2],
    bins_losing_buyers: counts[3],
    bins_stranded: counts[4],
  }
}

fn either_way(line: Line, is_so: fn(Affected) -> Bool) -> Bool {
  is_so(line.as_it_stands.value) or (line.as_closed is some(closed) and is_so(closed))
}

fn has_market(line: Line, effect: Effect) -> Bool {
  either_way(line, shown => shown.markets.any(change => change.effect == effect))
}

fn is_stranded(line: Line) -> Bool { either_way(line, shown => shown.stranded) }

fn bins(line: Line, only_stranded: Bool) -> Int {
  claim result == preview.total_bins(line, only_stranded)

  stands = line.as_it_stands.value.pickings.filter(loss => loss.stranded or not only_stranded)
  bins = stands.sum(loss => loss.bins_left)
  closed = line.as_closed else return bins
  bins + closed.pickings.sum(loss => {
    is_counted = stands.any(other => other.picking == loss.picking)
    if (loss.stranded or not only_stranded) and not is_counted { loss.bins_left } else { 0 }
  })
}
