import server/scenarios { wait }
import ./scenes {
  add_orchard, add_picking, draft_limit, first_edition, new_person, plan, release, ship, spray,
  void_record, with_server,
}

with scenarios

test "a guide gives remaining applications and last permitted days, by the strictest buyer" {
  with_server(() => {
    (_, ann) = (first_edition(), new_person("ann", :grower))
    orchard = add_orchard(ann, ["nordic", "pacific"])
    _ = spray(ann, orchard, "cuprox")
    _ = spray(ann, add_orchard(ann, ["nordic"]), "cuprox")
    page = ann.get("{orchard}/guide")
    expect page.text_at("products.0.status") == "permitted"
    expect page.json_at("products.0.allowance")
      == `{"remaining_applications":1,"waiting_days":21,"last_permitted_day":"2027-06-09"}`
    expect page.text_at("products.1.status") == "none_left"
    expect page.json_at("products.2")
      == `{"product":"spino","name":"Spino","ingredients":["spinosad"],"status":"no_rule"}`
    expect page.int_at("ingredients.0.applications") == 1
    expect page.json_at("ingredients.0.strictest_limit")
      == `{"max_applications":2,"waiting_days":21}`
  })
}

test "a guide says which buyers would take the fruit" {
  with_server(() => {
    (_, ann) = (first_edition(), new_person("ann", :grower))
    orchard = add_orchard(ann, ["pacific"])
    _ = spray(ann, orchard, "spino")
    page = ann.get("{orchard}/guide")
    expect page.json_at("markets.0.standing")
      == `{"status":"shut_out","objections":[{"reason":"no_rule","ingredient":"spinosad"}]}`
    expect page.json_at("markets.1")
      == `{"buyer":"nordic","intended":false,"standing":{"status":"open"}}`
  })
}

test "a draft changes no guide until it's released" {
  with_server(() => {
    (meg, ann) = (first_edition(), new_person("ann", :grower))
    path = "{add_orchard(ann, ["nordic"])}/guide"
    published = ann.get(path).body
    draft_limit(meg, "nordic", "copper", max_applications: 0, waiting_days: 7)
    expect ann.get(path).body == published
    expect release(meg).status() == 201
    expect ann.get(path).int_at("edition") == 2
    expect ann.get(path).text_at("products.0.status") == "none_left"
  })
}

test "a last permitted day ends at midnight at the packhouse" {
  with_server(() => {
    (_, ann) = (first_edition(), new_person("ann", :grower))
    orchard = add_orchard(ann, [])
    expect ann.put(orchard, plan(["nordic"], "2027-03-08")).status() == 200
    wait(12h)
    expect ann.get("{orchard}/guide").text_at("products.0.status") == "permitted"
    wait(1h)
    expect ann.get("{orchard}/guide").text_at("products.0.status") == "too_late"
  })
}

test "nothing is permitted on the day of a picking, unless that has been voided" {
  with_server(() => {
    (_, ann) = (first_edition(), new_person("ann", :grower))
    (east, west) = (add_orchard(ann, ["nordic"]), add_orchard(ann, ["nordic"]))
    _ = add_picking(ann, east, "2027-02-28")
    permitted = ann.get("{east}/guide")
    expect permitted.text_at("products.0.status") == "permitted"

    picking = add_picking(ann, east, "2027-03-01")
    page = ann.get("{east}/guide")
    expect page.text_at("products.0.status") == "picked_today"
    expect page.int_at("products.0.allowance.remaining_applications") == 2
    expect page.body == permitted.body.replace("\"permitted\"", "\"picked_today\"")
    expect ann.get("{west}/guide").body == permitted.body

    expect void_record(ann, picking).status() == 200
    expect ann.get("{east}/guide").body == permitted.body
  })
}

test "`picked_today` replaces no other status, and lasts until midnight even if the bins have gone" {
  with_server(() => {
    (meg, ann) = (first_edition(), new_person("ann", :grower))
    east = add_orchard(ann, ["nordic"])
    expect ship(meg, add_picking(ann, east, "2027-03-01"), "nordic", 10).status() == 201
    expect spray(ann, east, "cuprox", "2027-01-05").status() == 201
    expect spray(ann, east, "cuprox").text_at("status") == "permitted"
    expect ann.get("{east}/guide").text_at("products.0.status") == "none_left"
    wait(12h)
    expect ann.get("{east}/guide").text_at("products.2.status") == "picked_today"
    wait(1h)
    expect ann.get("{east}/guide").text_at("products.2.status") == "permitted"
  })
}
