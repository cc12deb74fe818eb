import server/scenarios { wait }
import ./scenes {
  add_orchard, draft_limit, first_edition, new_person, plan, release, spray, with_server,
}

with scenarios

test "a guide gives remaining applications and last permitted days, by the strictest buyer" {
  with_server(() => {
    (_, ann) = (first_edition(), new_person("ann", :grower))
    orchard = add_orchard(ann, ["nordic", "pacific"])
    _ = spray(ann, orchard, "cuprox")
    _ = spray(ann, add_orchard(ann, ["nordic"]), "cuprox")
    page = ann.get("{orchard}/guide")
    expect page.text_at("products.0.status") == "permitted"
    expect page.json_at("products.0.allowance")
      == `{"remaining_applications":1,"waiting_days":21,"last_permitted_day":"2027-06-09"}`
    expect page.text_at("products.1.status") == "none_left"
    expect page.json_at("products.2")
      == `{"product":"spino","name":"Spino","ingredients":["spinosad"],"status":"no_rule"}`
    expect page.int_at("ingredients.0.applications") == 1
    expect page.json_at("ingredients.0.strictest_limit")
      == `{"max_applications":2,"waiting_days":21}`
  })
}

test "a guide says which buyers would take the fruit" {
  with_server(() => {
    (_, ann) = (first_edition(), new_person("ann", :grower))
    orchard = add_orchard(ann, ["pacific"])
    _ = spray(ann, orchard, "spino")
    page = ann.get("{orchard}/guide")
    expect page.json_at("markets.0.standing")
      == `{"status":"shut_out","objections":[{"reason":"no_rule","ingredient":"spinosad"}]}`
    expect page.json_at("markets.1")
      == `{"buyer":"nordic","intended":false,"standing":{"status":"open"}}`
  })
}

test "a draft changes no guide until it's released" {
  with_server(() => {
    (meg, ann) = (first_edition(), new_person("ann", :grower))
    path = "{add_orchard(ann, ["nordic"])}/guide"
    published = ann.get(path).body
    draft_limit(meg, "nordic", "copper", max_applications: 0, waiting_days: 7)
    expect ann.get(path).body == published
    expect release(meg).status() == 201
    expect ann.get(path).int_at("edition") == 2
    expect ann.get(path).text_at("products.0.status") == "none_left"
  })
}

test "a last permitted day ends at midnight at the packhouse" {
  with_server(() => {
    (_, ann) = (first_edition(), new_person("ann", :grower))
    orchard = add_orchard(ann, [])
    expect ann.put(orchard, plan(["nordic"], "2027-03-08")).status() == 200
    wait(12h)
    expect ann.get("{orchard}/guide").text_at("products.0.status") == "permitted"
    wait(1h)
    expect ann.get("{orchard}/guide").text_at("products.0.status") == "too_late"
  })
}
