import ./crop { Lot }
import ./samples { crop_for, day, revised }

// Only Nordic would take A under the sample rules, and both buyers would take B.
fn losses_under(after: Rulebook) -> List<(Text, List<Code>, Bool)> {
  stock = [("a", "2026-12-20"), ("b", "2026-12-22")].map(((picking, on)) => {
    Stored { picking, lot: Lot { picked_on: day(on) }, bins: 10 }
  })

  found = of(samples.rules(), after, crop_for([], [("cuprox", "2026-12-01")]).sprays, stock)
  found.map(loss => (loss.picking, loss.lost_buyers, loss.stranded))
}

test "a longer wait costs only the fruit that was picked inside it" {
  expect losses_under(revised(2, 19)).is_empty()
  expect losses_under(revised(2, 20)) == [("a", ["nordic"], true)]
  expect losses_under(revised(2, 22)) == [("a", ["nordic"], true), ("b", ["nordic"], false)]
}

test "a dropped buyer is lost" {
  nobody = Rulebook { ..samples.rules(), buyers: Map() }
  expect losses_under(nobody) == [("a", ["nordic"], true), ("b", ["nordic", "pacific"], true)]
}

test "a buyer who is gained in the same revision saves a picking from being stranded" {
  var swapped = revised(0, 7)
  swapped.buyers["local"] = samples.rules().buyers["nordic"]
  expect losses_under(swapped) == [("a", ["nordic"], false), ("b", ["nordic"], false)]
}
