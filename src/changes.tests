import ./samples { crop_for, revised }

test "a change that doesn't reach a crop's guide gives no notice" {
  expect between(samples.rules(), revised(0, 90), crop_for(["pacific"])) is none
  expect between(samples.rules(), revised(0, 90), crop_for([])) is none

  // Pacific's wait of 21 days is still the longer.
  expect between(samples.rules(), revised(2, 14), crop_for(["nordic", "pacific"])) is none
}

test "only the products whose allowance moved are listed" {
  changes = try between(samples.rules(), revised(1, 14), crop_for(["nordic"]))
  expect changes.products.map(change => change.product) == ["cuprox"]
  expect changes.products[0].before?.remaining_applications == 2
  expect changes.products[0].after?.remaining_applications == 1
  expect changes.markets.is_empty() and changes.other_buyers.is_empty()
}

test "a product that gains or loses its rule is listed" {
  var without = samples.rules()
  _ = without.buyers["nordic"].limits.swap_remove("spinosad")
  lost = try between(samples.rules(), without, crop_for(["nordic"]))
  expect lost.products is [ProductChange { product: "spino", before: some(_), after: none, .. }]
  gained = try between(without, samples.rules(), crop_for(["nordic"]))
  expect gained.products is [ProductChange { product: "spino", before: none, after: some(_), .. }]
}

test "a lost market is reported even if no allowance moved" {
  used_up = crop_for(["nordic"], [("cuprox", "2027-01-05"), ("cuprox", "2027-01-06")])
  changes = try between(samples.rules(), revised(1, 7), used_up)
  expect changes.products.is_empty()
  expect changes.markets is [MarketChange { buyer: "nordic", effect: :shut_out, .. }]
  expect changes.other_buyers == [Alternative { buyer: "pacific", standing: :open }]
}

test "listing a product's ingredients in another order gives no notice" {
  var reordered = samples.rules()
  reordered.products["duo"].ingredients = ["mancozeb", "copper"]
  over_both =
    crop_for(["nordic"], [("duo", "2027-01-05"), ("duo", "2027-01-06"), ("duo", "2027-01-07")])
  expect between(samples.rules(), reordered, over_both) is none
}

// Cuprox and Spino each have two applications left, by their own ingredients, and share an oil.
fn with_oil(max_applications: Int) -> Rulebook {
  var rules = samples.rules()
  for product in ["cuprox", "spino"] { rules.products[product].ingredients += ["oil"] }
  rules.buyers["nordic"].limits["spinosad"].max_applications = 2
  rules.buyers["nordic"].limits["oil"] = Limit { max_applications, waiting_days: 0 }
  rules
}

test "a tighter limit that products share is reported even if no allowance moved" {
  changes = try between(with_oil(4), with_oil(2), crop_for(["nordic"]))
  expect changes.products.is_empty()
  expect changes.strictest_limits.map(change => change.ingredient) == ["oil"]
  expect changes.strictest_limits[0].before?.max_applications == 4
  expect changes.strictest_limits[0].after?.max_applications == 2
}

test "products that now count together are reported even if no allowance moved" {
  var corrected = revised(3, 0)
  corrected.products["spino"].ingredients = ["spinosad", "copper"]
  changes = try between(revised(3, 0), corrected, crop_for(["nordic"]))
  expect changes.products.is_empty()
  expect json.encode(changes.corrected_ingredients)
    == `[{"product":"spino","before":["spinosad"],"after":["spinosad","copper"]}]`
}

test "a correction that touches none of a crop's limits gives no notice" {
  var corrected = samples.rules()
  corrected.products["spino"].ingredients = ["spinosad", "oil"]
  expect between(samples.rules(), corrected, crop_for(["pacific"])) is none
  expect between(samples.rules(), corrected, crop_for([])) is none
}

test "a change to objections that a refusal has no room for is still reported" {
  var fruit = crop_for(["nordic"], [("cuprox", "2027-01-05"), ("cuprox", "2027-01-06")])
  for i in 0..30 {
    fruit.sprays.push(crop.Spray { product: "brew-{i}", on: fruit.harvest_date })
  }

  changes = try between(samples.rules(), revised(1, 7), fruit)
  expect changes.markets is [MarketChange { buyer: "nordic", effect: :unchanged, .. }]
  expect between(samples.rules(), revised(2, 7), fruit) is none
}

test "losing another buyer gives no notice while one is left" {
  var three = revised(0, 7)
  three.buyers["local"] = three.buyers["pacific"]
  expect between(three, revised(0, 7), crop_for(["nordic"], [("cuprox", "2027-01-05")])) is none
}
