import ./crop { Day }
import ./picked
import ./samples { crop_for, day }

test "a lot's buyers go by the sprays up to its picking, in whatever order those were recorded" {
  rules = samples.rules()
  fruit = crop_for([], [("cuprox", "2027-01-05"), ("cuprox", "2026-12-01"), ("duo", "2026-12-23")])
  log = SprayLog(rules, fruit.sprays)
  expect log.takers(Lot { picked_on: day("2026-11-30") }) == ["nordic", "pacific"]
  expect log.takers(Lot { picked_on: day("2026-12-07") }).is_empty()
  expect log.takers(Lot { picked_on: day("2026-12-08") }) == ["nordic"]
  expect log.takers(Lot { picked_on: day("2026-12-22") }) == ["nordic", "pacific"]
  expect log.takers(Lot { picked_on: day("2027-03-01") }).is_empty()
}

type Sprayed = cuprox | duo | spino | brew | twice
type Offset = Int where 0 <= it <= 60

fn day_at(offset: Offset) -> Day {
  day("2026-12-01").plus_days(offset) else panic("that's a date")
}

test "a lot's buyers are those who have no refusal when it's judged as an orchard is" (
  sprayed: List<(Sprayed, Offset)>,
  picked_on: Offset,
  last_season_end: Offset?,
) {
  var rules = samples.rules()
  rules.products["twice"] = rulebook.Product { name: "Twice", ingredients: ["copper", "copper"] }
  sprays = sprayed.map(((product, on)) => Spray { product: product.name, on: day_at(on) })
  lot = Lot { picked_on: day_at(picked_on), last_season_end: last_season_end.map(day_at) }
  refusers = picked.refusals(rules, sprays, lot).map(refusal => refusal.buyer)
  expect SprayLog(rules, sprays).takers(lot)
    == rules.buyers.keys().filter(buyer => not refusers.has(buyer))
}
