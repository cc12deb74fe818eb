// A preview's `next`, which comes back as the following page's `from`.
import ./preview_totals { Totals }
import ./staleness { Trail }

// Where a page ended. It carries the trail and totals of the pages so far, so that the last one
// speaks for what the manager was really shown, even if the records changed between two pages.
pub data Cursor { trail: Trail, totals: Totals, orchard: Text }

pub Cursor is Shown {
  fn text(self) -> Text {
    counts = @totals.counts().map(count => "{count}").join("-")
    "{@trail.digest}-{@trail.draft}-{counts}-{@orchard}"
  }
}

pub Cursor is FromText {
  fn read(text: Str) -> Cursor? {
    var counts = [0; 5]
    parts = text.split('-').list()
    if parts.size != counts.size + 3 { return none }
    for at in 0..counts.size { counts[at] = try read_count(parts[2 + at]) }

    trail = Trail { digest: parts[0], draft: parts[1] }
    Cursor { trail, totals: Totals.of_counts(counts), orchard: parts[parts.size - 1] }
  }
}

// A caller may send any number, and one that's a Size leaves room to add a page's own.
fn read_count(text: Str) -> Size? { Size.of(try text.to_int()) }
