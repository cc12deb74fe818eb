import server/scenarios
import ./scenes { add_orchard, first_edition, new_person, plan, release, with_server }

with scenarios

test "a grower sets an orchard's buyers and harvest date" {
  with_server(() => {
    (_, ann) = (first_edition(), new_person("ann", :grower))
    orchard = add_orchard(ann, ["nordic"])
    expect ann.put(orchard, plan(["nordic", "pacific"], "2027-07-15")).status() == 200
    expect ann.get(orchard).json_at("buyers") == `["nordic","pacific"]`
    expect ann.get(orchard).text_at("harvest_date") == "2027-07-15"

    expect ann.put(orchard, plan(["nordic", "nordic"])).text_at("error") == "repeated_buyer"
    expect ann.put(orchard, plan(["nordic"], "0027-07-15")).status() == 400
    expect ann.put(orchard, plan(["nordic"], "2027-02-30")).status() == 400
  })
}

test "a buyer who has been dropped can be kept, but not added" {
  with_server(() => {
    (meg, ann) = (first_edition(), new_person("ann", :grower))
    orchard = add_orchard(ann, ["nordic"])
    expect meg.delete("/draft/buyers/nordic").status() == 204
    expect release(meg).status() == 201
    expect ann.put(orchard, plan(["nordic"], "2027-07-15")).status() == 200
    expect ann.post("/orchards", plan(["nordic"])).text_at("error") == "unlisted_buyer"
  })
}

test "staff see every orchard, growers see their own, and only its grower changes one" {
  with_server(() => {
    (meg, ann, bo) = (first_edition(), new_person("ann", :grower), new_person("bo", :grower))
    orchard = add_orchard(ann, ["nordic"])
    _ = add_orchard(bo, [])
    expect meg.get("/orchards").int_at("items.size") == 2
    expect ann.get("/orchards").json_at("items") == "[{ann.get(orchard).body}]"
    expect meg.get(orchard).status() == 200
    expect bo.get(orchard).status() == 404
    expect meg.put(orchard, plan([])).status() == 403
    expect bo.put(orchard, plan([])).status() == 404
  })
}
