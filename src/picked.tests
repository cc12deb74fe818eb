import ./samples { crop_for, day }

// Each refusal's buyer and objections, as JSON.
fn refusals_on(picked_on: Str, sprays: [(Code, Str)], last_season_end: Str? = none) -> Text {
  lot = Lot { picked_on: day(picked_on), last_season_end: last_season_end.map(end => day(end)) }
  json.encode(refusals(samples.rules(), crop_for([], sprays).sprays, lot))
}

fn too_soon(buyer: Str, until: Str) -> Text {
  objection = `{"reason":"picked_too_soon","earliest_harvest":"` + until + `"}`
  `{"buyer":"` + buyer + `","objections":[` + objection + "]}"
}

test "a wait may end on the day of the picking, and picked fruit can't wait" {
  expect refusals_on("2026-12-22", [("cuprox", "2026-12-01")]) == "[]"
  expect refusals_on("2026-12-21", [("cuprox", "2026-12-01")])
    == "[{too_soon("pacific", "2026-12-22")}]"
}

test "a spray on the day of the picking counts, and one on the next day doesn't" {
  expect refusals_on("2026-12-20", [("cuprox", "2026-12-20")])
    == "[{too_soon("nordic", "2026-12-27")},{too_soon("pacific", "2027-01-10")}]"
  expect refusals_on("2026-12-20", [(each("cuprox", "duo", "brew"), "2026-12-21")]) == "[]"
}

test "a buyer who would never take the fruit gives those reasons alone" {
  expect refusals_on("2026-12-20", [("cuprox", "2026-12-01"), ("spino", "2026-12-20")])
    == `[{"buyer":"pacific","objections":[{"reason":"no_rule","ingredient":"spinosad"}]}]`
}

test "an earlier season's sprays don't count, but their waits still run" {
  sprays: List<(Code, Str)> = [("brew", "2026-11-20")] + List.filled(5, ("cuprox", "2026-12-10"))
  expect refusals_on("2026-12-20", sprays, last_season_end: "2026-12-10")
    == "[{too_soon("pacific", "2026-12-31")}]"
}

test "a refusal says when it leaves objections out" {
  sprays = List.filled_by(21, i => Spray { product: "brew-{i}", on: day("2026-12-01") })
  refusal = refusals(samples.rules(), sprays, Lot { picked_on: day("2026-12-20") })[0]
  expect refusal.objections.size == 20 and json.encode(refusal).ends_with(`"has_more":true}`)
}
