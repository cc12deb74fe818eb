import ./crop { Lot }
import ./samples { crop_for, revised }

// The second spray is ten days before the harvest.
fn twice_sprayed() -> Crop {
  crop_for(["nordic"], [("cuprox", "2027-01-05"), ("cuprox", "2027-06-20")])
}

fn effect(before: Rulebook, after: Rulebook) -> Effect? {
  (try of(before, after, twice_sprayed())).markets[0].effect
}

test "each move between open, later and shut out has its effect" {
  (open, later, latest, shut) = (revised(2, 10), revised(2, 11), revised(2, 12), revised(1, 0))
  expect effect(samples.rules(), open) is none
  expect effect(open, later) == :delayed and effect(later, latest) == :delayed
  expect effect(open, shut) == :shut_out and effect(later, shut) == :shut_out
  expect effect(later, open) == :eased and effect(latest, later) == :eased
  expect effect(shut, open) == :eased and effect(shut, later) == :eased
  expect effect(later, later) == :unchanged and effect(shut, revised(0, 0)) == :unchanged
}

test "dropping a buyer or a rule shuts fruit out, and so can correcting a product" {
  var no_buyer = samples.rules(), no_rule = samples.rules(), corrected = samples.rules()
  _ = no_buyer.buyers.swap_remove("nordic")
  _ = no_rule.buyers["nordic"].limits.swap_remove("copper")
  corrected.products["cuprox"].ingredients = ["copper", "mancozeb"]
  for after in [no_buyer, no_rule, corrected] { expect effect(samples.rules(), after) == :shut_out }
}

test "another buyer is offered only if they would take the fruit, and with their own wait" {
  offered = try of(samples.rules(), revised(0, 0), twice_sprayed())
  expect json.encode(offered.other_buyers)
    == `[{"buyer":"pacific","standing":{"status":"pick_later","earliest_harvest":"2027-07-11"}}]`
  banned = try of(samples.rules(), revised(0, 0), crop_for(["nordic"], [("duo", "2027-01-05")]))
  expect banned.other_buyers.is_empty()
}

test "dropping the last buyer strands fruit, unless it has no intended buyers or had no taker" {
  nobody = Rulebook { ..samples.rules(), buyers: Map() }
  expect of(samples.rules(), nobody, twice_sprayed())?.stranded == true
  expect of(samples.rules(), nobody, crop_for([], [("cuprox", "2027-01-05")])) is none
  unlisted = crop_for(["nordic"], [("brew", "2027-01-05")])
  expect of(samples.rules(), nobody, unlisted)?.stranded == false
}

test "a buyer who would only have taken the fruit after a wait still counts as its last" {
  var nobody = revised(0, 0)
  _ = nobody.buyers.swap_remove("pacific")
  expect of(revised(0, 0), nobody, twice_sprayed())?.stranded == true

  // One who is new in the same revision saves it.
  nobody.buyers["local"] = samples.rules().buyers["pacific"]
  expect of(revised(0, 0), nobody, twice_sprayed())?.stranded == false
}

test "a revision does harm only if it makes something worse" {
  (open, later, shut, crop) = (revised(2, 10), revised(2, 11), revised(1, 0), twice_sprayed())
  expect does_harm(open, later, crop) and does_harm(later, shut, crop)
  expect not does_harm(shut, later, crop) and not does_harm(later, open, crop)
  for rules in [open, later, shut] { expect not does_harm(rules, rules, crop) }

  // Nordic's market was shut already, so this only strands the fruit.
  expect does_harm(shut, Rulebook { ..shut, buyers: Map() }, crop)
}

test "a picking's loss is harm, even if the trees' markets stay open" {
  crop = crop_for(["nordic"], [("cuprox", "2027-01-05")])
  stock = [Stored { picking: "a", lot: Lot { picked_on: samples.day("2027-01-12") }, bins: 1 }]
  expect not does_harm(revised(2, 7), revised(2, 8), crop)
  expect does_harm(revised(2, 7), revised(2, 8), crop, stock)
}
