test "a page's `next` reads back as it was written" (counts: [Size; 5]) {
  totals = Totals {
    orchards_shut_out: counts[0],
    orchards_delayed: counts[1],
    orchards_stranded: counts[2],
    bins_losing_buyers: counts[3],
    bins_stranded: counts[4],
  }

  cursor = Cursor { trail: Trail { digest: "f00d", draft: "d4af" }, totals, orchard: "0668a13e" }
  expect Cursor.read("{cursor}") == cursor
}

test "a page's `next` keeps its format, so that a preview can go on after an upgrade" {
  totals = Totals {
    orchards_shut_out: 1,
    orchards_delayed: 2,
    orchards_stranded: 3,
    bins_losing_buyers: 4,
    bins_stranded: 5,
  }

  cursor = Cursor { trail: Trail { digest: "f00d", draft: "d4af" }, totals, orchard: "0668a13e" }
  expect "{cursor}" == "f00d-d4af-1-2-3-4-5-0668a13e"
}
