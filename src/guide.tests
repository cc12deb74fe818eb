import ./crop { Crop }
import ./samples { crop_for, day }

fn summary(fruit: Crop, product: Code) -> Text {
  rules = samples.rules()
  allowed = allowance(Assessment(rules, fruit), product) else return "no rule"
  "{allowed.remaining_applications} until {allowed.last_permitted_day}"
}

fn status_on(fruit: Crop, product: Code, on: Str, was_picked: Bool = false) -> Status {
  rules = samples.rules()
  status(Assessment(rules, fruit), product, day(on), was_picked)
}

test "the count and the wait each come from whichever buyer is stricter" {
  expect summary(crop_for(["nordic"]), "cuprox") == "2 until 2027-06-23"
  expect summary(crop_for(["pacific"]), "cuprox") == "4 until 2027-06-09"
  expect summary(crop_for(["nordic", "pacific"]), "cuprox") == "2 until 2027-06-09"
  expect summary(crop_for(["pacific", "nordic"]), "cuprox") == "2 until 2027-06-09"
}

test "products that share an ingredient count together" {
  expect summary(crop_for(["nordic"], [("duo", "2027-01-05")]), "cuprox") == "1 until 2027-06-23"
  twice = crop_for(["nordic"], [("cuprox", "2027-01-05"), ("cuprox", "2027-01-05")])
  expect summary(twice, "duo") == "0 until 2027-05-31"
  expect status_on(twice, "duo", "2027-03-01") == :none_left
  expect summary(twice, "spino") == "3 until 2027-06-30"
}

test "an ingredient that a product lists twice counts once" {
  var rules = samples.rules()
  rules.products["duo"].ingredients = ["copper", "copper"]
  fruit = crop_for(["nordic"], [("duo", "2027-01-05")])
  expect Assessment(rules, fruit).applications("copper") == 1
}

test "nothing is permitted without a rule" {
  expect status_on(crop_for(["nordic"]), "spino", "2027-03-01") == :permitted
  expect status_on(crop_for(["nordic", "pacific"]), "spino", "2027-03-01") == :no_rule
  expect status_on(crop_for(["nordic", "unlisted"]), "spino", "2027-03-01") == :no_rule
  expect status_on(crop_for(["nordic"]), "unlisted", "2027-03-01") == :no_rule
  expect status_on(crop_for([]), "spino", "2027-03-01") == :no_rule
}

test "a ban on one ingredient rules out the product, even once it has been broken" {
  expect status_on(crop_for(["pacific"]), "duo", "2027-03-01") == :none_left
  expect summary(crop_for(["pacific"], [("duo", "2027-01-05")]), "duo") == "0 until 2027-06-09"
}

test "the last permitted day is permitted, and the next isn't" {
  expect status_on(crop_for(["nordic"]), "cuprox", "2027-06-23") == :permitted
  expect status_on(crop_for(["nordic"]), "cuprox", "2027-06-24") == :too_late
}

test "a picking takes the place of `permitted` alone" {
  expect status_on(crop_for(["nordic"]), "cuprox", "2027-06-23", was_picked: true) == :picked_today
  expect status_on(crop_for(["nordic"]), "cuprox", "2027-06-24", was_picked: true) == :too_late
  expect status_on(crop_for(["pacific"]), "spino", "2027-06-23", was_picked: true) == :no_rule
}

test "a spray on the last day of a season counts toward that season" {
  var fruit = crop_for(["nordic"], [("cuprox", "2026-08-01"), ("cuprox", "2026-07-31")])
  fruit.last_season_end = day("2026-07-31")
  expect summary(fruit, "cuprox") == "1 until 2027-06-23"
}
