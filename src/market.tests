import ./samples { crop_for, day }

fn standing_of(fruit: Crop, buyer: Code) -> Standing {
  rules = samples.rules()
  standing(Assessment(rules, fruit), buyer)
}

fn later(date: Str) -> Standing { :pick_later(Delay { earliest_harvest: day(date) }) }

fn refused(objection: Objection) -> Standing { :shut_out(Refusal { objections: [objection] }) }

test "unsprayed fruit can go to any buyer who is listed" {
  expect standing_of(crop_for([]), "pacific") == :open
  expect standing_of(crop_for(["gone"]), "gone") == refused(:unlisted_buyer)
}

test "a wait may end on the day of the harvest" {
  expect standing_of(crop_for([], [("cuprox", "2027-06-09")]), "pacific") == :open
  expect standing_of(crop_for([], [("cuprox", "2027-06-10")]), "pacific") == later("2027-07-01")
}

test "the wait that ends last decides, in whatever order sprays were recorded" {
  fruit = crop_for([], [("spino", "2027-06-29"), ("cuprox", "2027-06-28"), ("duo", "2027-06-10")])
  expect standing_of(fruit, "nordic") == later("2027-07-10")
  backdated = crop_for([], [("cuprox", "2027-06-28"), ("cuprox", "2027-01-01")])
  expect standing_of(backdated, "nordic") == later("2027-07-05")
}

test "a spray after the harvest date counts until the season is closed" {
  expect standing_of(crop_for([], [("spino", "2027-07-02")]), "nordic") == later("2027-07-02")
}

test "too many applications shut fruit out, across products" {
  fruit = crop_for([], [("cuprox", "2027-01-01"), ("duo", "2027-01-02"), ("cuprox", "2027-06-29")])
  over = OverLimit { ingredient: "copper", applications: 3, max_applications: 2 }
  expect standing_of(fruit, "nordic") == refused(:over_limit(over))
}

test "a treatment with no rule shuts fruit out" {
  fruit = crop_for([], [("spino", "2027-01-01")])
  expect standing_of(fruit, "nordic") == :open
  expect standing_of(fruit, "pacific") == refused(:no_rule(NoRule { ingredient: "spinosad" }))
  expect standing_of(crop_for([], [("brew", "2027-01-01")]), "nordic")
    == refused(:unlisted_product(UnlistedProduct { product: "brew" }))
}

test "last season's sprays don't count, but their waits still run" {
  var fruit = crop_for([], [("duo", "2027-06-15"), ("brew", "2027-06-05")])
  fruit.last_season_end = day("2027-06-20")
  expect standing_of(fruit, "pacific") == later("2027-07-06")
}

test "last season's spray waits 30 days for an ingredient with no rule, or longer for one with" {
  var fruit = crop_for([], [("spino", "2027-06-15"), ("duo", "2027-06-10")])
  fruit.last_season_end = day("2027-06-20")
  expect standing_of(fruit, "pacific") == later("2027-07-15")
  expect standing_of(fruit, "nordic") == later("2027-07-10")

  var rules = samples.revised(2, waiting_days: 31)
  _ = rules.buyers["nordic"].limits.swap_remove("mancozeb")
  expect standing(Assessment(rules, fruit), "nordic") == later("2027-07-11")
}

test "a wait can run past the last date that may be entered" {
  fruit = crop_for([], [("cuprox", "2999-12-31")])
  expect json.encode(standing_of(fruit, "nordic"))
    == `{"status":"pick_later","earliest_harvest":"3000-01-07"}`
}

test "a refusal has the first 20 objections, of whatever kinds, and says if there are more" {
  (unlisted, with_no_rule) = (each(0, 18, 19, 20, 21, 500), each(false, true))
  var sprays = List.filled_by(unlisted, i => (Code("brew-{i}"), "2027-01-01"[..]))
  sprays.push(("duo", "2027-01-01"))
  if with_no_rule { sprays.push(("spino", "2027-01-01")) }

  shown = standing_of(crop_for([], sprays), "pacific")
  :shut_out(refusal) = shown else panic("Pacific bans mancozeb")
  expect refusal.objections.size == min(sprays.size, 20)
  expect json.encode(shown).contains(`"has_more":true`) == (sprays.size > 20)
}
