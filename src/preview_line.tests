import server/scenarios
import ./scenes {
  add_east, add_orchard, add_picked_east, bin_totals, close_season, draft_limit, draft_name,
  first_edition, loss, new_person, orchard_totals, plan, release, ship, spray, void_record,
  with_server,
}

with scenarios

test "a preview shows which fruit needs later picking, and which needs another buyer" {
  with_server(() => {
    (meg, ann) = (first_edition(), new_person("ann", :grower))
    (once, twice) = (add_orchard(ann, ["nordic"], "Once"), add_orchard(ann, ["nordic"], "Twice"))
    _ = add_orchard(ann, ["nordic"], "Never")
    for orchard in [once, twice, twice] { _ = spray(ann, orchard, "cuprox") }
    expect meg.get("/draft/preview").int_at("orchards.size") == 0

    draft_limit(meg, "nordic", "copper", max_applications: 1, waiting_days: 130)
    shown = meg.get("/draft/preview")
    expect shown.int_at("orchards.size") == 2
    expect shown.int_at("orchards_delayed") == 1 and shown.int_at("orchards_shut_out") == 1
    expect shown.text_at("orchards.0.name") == "Once"
    expect shown.text_at("orchards.0.markets.0.after.earliest_harvest") == "2027-07-09"
    expect shown.text_at("orchards.1.markets.0.after.objections.0.reason") == "over_limit"
    expect shown.json_at("orchards.1.other_buyers")
      == `[{"buyer":"pacific","standing":{"status":"open"}}]`
    expect ann.get("/draft/preview").status() == 403
  })
}

test "fruit that's already shut out is stranded by the draft that takes its last other buyer" {
  with_server(() => {
    (meg, ann) = (first_edition(), new_person("ann", :grower))
    _ = add_east(ann)
    draft_limit(meg, "nordic", "copper", max_applications: 0, waiting_days: 7)
    one_ban = meg.get("/draft/preview")
    expect orchard_totals(one_ban) == (1, 0, 0)
      and one_ban.json_at("orchards.0.stranded") == "false"
    expect release(meg).status() == 201

    draft_limit(meg, "pacific", "copper", max_applications: 0, waiting_days: 21)
    two_bans = meg.get("/draft/preview")
    expect orchard_totals(two_bans) == (0, 0, 1)
      and two_bans.json_at("orchards.0.stranded") == "true"
    expect two_bans.text_at("orchards.0.markets.0.effect") == "unchanged"
    expect release(meg).status() == 201

    draft_name(meg, "pacific", "Pacific Rim")
    expect orchard_totals(meg.get("/draft/preview")) == (0, 0, 0)
  })
}

test "an orchard can be both shut out and stranded, but a buyer who would wait saves it" {
  with_server(() => {
    (meg, ann) = (first_edition(), new_person("ann", :grower))
    _ = add_east(ann)
    draft_limit(meg, "nordic", "copper", max_applications: 0, waiting_days: 7)
    draft_limit(meg, "pacific", "copper", max_applications: 0, waiting_days: 21)
    expect orchard_totals(meg.get("/draft/preview")) == (1, 0, 1)

    draft_limit(meg, "pacific", "copper", max_applications: 4, waiting_days: 200)
    shown = meg.get("/draft/preview")
    expect orchard_totals(shown) == (1, 0, 0)
    expect shown.text_at("orchards.0.other_buyers.0.standing.earliest_harvest") == "2027-07-24"
  })
}

test "a preview shows the stored fruit that would lose a buyer, even if the markets stay open" {
  with_server(() => {
    (meg, ann) = (first_edition(), new_person("ann", :grower))
    (east, a, b) = add_picked_east(ann)
    expect ship(meg, a, "nordic", 25).status() == 201
    expect close_season(ann, east, "2026-12-22").status() == 200
    expect meg.get("/draft/preview").int_at("orchards.size") == 0

    draft_limit(meg, "nordic", "copper", max_applications: 0, waiting_days: 7)
    shown = meg.get("/draft/preview")
    expect orchard_totals(shown) == (0, 0, 0) and bin_totals(shown) == (45, 15)
    expect shown.json_at("orchards.0.pickings")
      == "[{loss(a, 15, "nordic", stranded: true)},{loss(b, 30, "nordic", stranded: false)}]"
    expect shown.text_at("orchards.0.markets.0.effect") == "unchanged"
    expect shown.json_at("orchards.0.stranded") == "false"

    expect ship(meg, a, "nordic", 15).status() == 201
    expect void_record(ann, b).status() == 200
    expect meg.get("/draft/preview").int_at("orchards.size") == 0
  })
}

test "an orchard with no intended buyers has a line for its pickings, but isn't itself stranded" {
  with_server(() => {
    (meg, ann) = (first_edition(), new_person("ann", :grower))
    (east, _, b) = add_picked_east(ann)
    expect ann.put(east, plan([], "2026-12-20")).status() == 200
    draft_limit(meg, "pacific", "copper", max_applications: 4, waiting_days: 22)
    shown = meg.get("/draft/preview")
    expect orchard_totals(shown) == (0, 0, 0) and bin_totals(shown) == (30, 0)
    expect shown.json_at("orchards.0.pickings") == "[{loss(b, 30, "pacific", stranded: false)}]"

    for buyer in ["nordic", "pacific"] { _ = meg.delete("/draft/buyers/{buyer}") }
    nobody = meg.get("/draft/preview")
    expect orchard_totals(nobody) == (0, 0, 0) and bin_totals(nobody) == (70, 70)
  })
}
