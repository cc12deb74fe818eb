import tasks
import server/scenarios { TestClient, start }
import ./scenes {
  add_east, add_picked_east, add_picking, add_treatment, close_season, draft_limit, draft_product,
  first_edition, list_product, new_person, release, reopen_season, ship, spray, void_record,
  with_server, write_off,
}

with scenarios

// The ids of the recalled shipments, from every page.
fn recalls_for(client: TestClient, limit: Int = 50) -> List<Text> {
  var ids = List<Text>(), cursor = ""
  loop {
    page = client.get("/recalls?limit={limit}&from={cursor}")
    for at in 0..page.int_at("items.size") { ids.push(page.text_at("items.{at}.id")) }
    if page.json_at("next") == "null" { return ids }
    expect page.int_at("items.size") == limit
    cursor = page.text_at("next")
  }
}

test "a late record recalls the shipments that it spoils, until it's voided" {
  with_server(() => {
    (meg, ann, bo) = (first_edition(), new_person("ann", :grower), new_person("bo", :grower))
    (east, a, b) = add_picked_east(ann)
    sent = ship(meg, a, "nordic", 25).text_at("id")
    expect ship(meg, b, "nordic", 30).status() == 201
    late = add_treatment(ann, east, "cuprox", "2026-12-15")
    expect ann.get("{a}/shipments").json_at("items.0.recall") == "true"
    expect ann.get("{b}/shipments").json_at("items.0.recall") == "false"

    shown = meg.get("/recalls")
    expect shown.json_at("items") == ann.get("{a}/shipments").json_at("items")
    expect a
      == "/orchards/{shown.text_at("items.0.orchard")}/pickings/{shown.text_at("items.0.picking")}"
    start([])
    expect recalls_for(meg) == [sent] and recalls_for(ann) == [sent] and recalls_for(bo).is_empty()

    expect void_record(ann, late).status() == 200
    expect recalls_for(meg).is_empty()
    draft_limit(meg, "nordic", "copper", max_applications: 0, waiting_days: 7)
    expect release(meg).status() == 201
    expect recalls_for(meg).is_empty()
  })
}

test "each shipment of one picking is judged by its own edition and buyer" {
  with_server(() => {
    (meg, ann) = (first_edition(), new_person("ann", :grower))
    (east, _, b) = add_picked_east(ann)
    _ = ship(meg, b, "nordic", 1)
    draft_limit(meg, "nordic", "copper", max_applications: 1, waiting_days: 7)
    expect release(meg).status() == 201
    strict = ship(meg, b, "nordic", 1).text_at("id")
    _ = ship(meg, b, "pacific", 1)
    draft_limit(meg, "nordic", "copper", max_applications: 9, waiting_days: 7)
    expect release(meg).status() == 201
    _ = spray(ann, east, "cuprox", "2026-11-01")
    expect recalls_for(ann) == [strict]
  })
}

test "a late record recalls a picking's shipment, and leaves its write-off as it was" {
  with_server(() => {
    (meg, ann) = (first_edition(), new_person("ann", :grower))
    east = add_east(ann, "2026-12-20", [])
    picking = add_picking(ann, east, "2026-12-20", bins: 40)
    sent = ship(meg, picking, "nordic", 25).text_at("id")
    expect write_off(meg, picking).status() == 200
    expect spray(ann, east, "cuprox", "2026-12-19").status() == 201
    expect recalls_for(meg) == [sent] and meg.get("/recalls").int_at("items.0.bins") == 25
    shown = ann.get(picking)
    expect shown.json_at("buyers") == "[]" and shown.int_at("bins_left") == 0
    expect shown.int_at("written_off.bins") == 15
  })
}

test "removing a buyer recalls nothing, but a late record still recalls what went to them" {
  with_server(() => {
    (meg, ann) = (first_edition(), new_person("ann", :grower))
    east = add_east(ann, "2026-12-20", [])
    sent = ship(meg, add_picking(ann, east, "2026-12-20", bins: 40), "nordic", 40).text_at("id")
    expect meg.delete("/draft/buyers/nordic").status() == 204
    expect release(meg).status() == 201 and recalls_for(meg).is_empty()
    expect spray(ann, east, "cuprox", "2026-12-19").status() == 201
    expect recalls_for(meg) == [sent]
  })
}

test "a shipment is recalled while a reopened season puts its fruit over a limit" {
  with_server(() => {
    (meg, ann) = (first_edition(), new_person("ann", :grower))
    (east, _, _) = add_picked_east(ann)
    for on in ["2026-10-01", "2026-11-01"] { _ = spray(ann, east, "cuprox", on) }
    expect close_season(ann, east, "2026-12-22").status() == 200
    sent = ship(meg, add_picking(ann, east, "2027-01-06"), "nordic", 1).text_at("id")
    expect reopen_season(ann, east, "2026-12-22").status() == 200
    expect recalls_for(ann) == [sent]
    expect close_season(ann, east, "2026-12-22").status() == 200
    expect recalls_for(ann).is_empty()
  })
}

test "the pages have each recall once, and a grower's have only their own" {
  with_server(() => {
    (meg, ann, bo) = (first_edition(), new_person("ann", :grower), new_person("bo", :grower))
    var sent = List<Text>()
    for grower in [ann, bo, ann] {
      (east, a, b) = add_picked_east(grower)
      first = ship(meg, b, "pacific", 1).text_at("id")
      _ = ship(meg, b, "nordic", 1)
      for _ in 0..2 { sent.push(ship(meg, a, "nordic", 1).text_at("id")) }
      sent.push(first)
      _ = spray(grower, east, "cuprox", "2026-12-15")
    }

    for limit in [1, 2, 3, 9] {
      expect recalls_for(meg, limit) == sent and recalls_for(bo, limit) == sent[3..6]
      expect recalls_for(ann, limit) == sent[..3] + sent[6..]
    }

    expect meg.get("/recalls?from=nonsense").body == meg.get("/recalls").body
  })
}

test "a shipment that races a late record is either refused or recalled" {
  with_server(() => {
    (meg, ann) = (first_edition(), new_person("ann", :grower))
    (east, a, _) = add_picked_east(ann)
    replies = simulate(only: [], () => tasks.map_index(2, i => {
      if i == 0 { ship(meg, a, "nordic", 25) } else { spray(ann, east, "cuprox", "2026-12-15") }
    }))

    expect (replies[0].status(), recalls_for(meg).size) is (201, 1) | (409, 0)
  })
}

test "a corrected product recalls the shipments that it spoils, but a new limit doesn't" {
  with_server(() => {
    (meg, ann) = (first_edition(), new_person("ann", :grower))
    east = add_east(ann, "2026-12-20", [("kopra", "2026-12-01")])
    expect list_product(meg, "kopra", "Kopra", ["copper"]).status() == 201
    picking = add_picking(ann, east, "2026-12-20", bins: 40)
    sent = ship(meg, picking, "nordic", 40).text_at("id")

    draft_product(meg, "kopra", "Kopra", ["copper", "zinc"])
    expect recalls_for(meg).is_empty() and release(meg).int_at("number") == 3
    shown = ann.get("{picking}/shipments")
    expect shown.int_at("items.0.edition") == 2 and shown.json_at("items.0.recall") == "true"
    expect recalls_for(meg) == [sent] and recalls_for(ann) == [sent]

    draft_product(meg, "kopra", "Kopra", ["copper"])
    draft_limit(meg, "nordic", "copper", max_applications: 0, waiting_days: 7)
    expect release(meg).status() == 201 and recalls_for(meg).is_empty()
  })
}

test "a product that's listed after a shipment is judged by the shipment's limits" {
  waiting_days = each(49, 50)
  with_server(() => {
    (meg, ann) = (first_edition(), new_person("ann", :grower))
    draft_limit(meg, "nordic", "zinc", max_applications: 2, waiting_days)
    expect release(meg).status() == 201
    east = add_east(ann, "2026-11-01", [("zinca", "2026-11-01")])
    expect close_season(ann, east, "2026-11-05").status() == 200
    expect ship(meg, add_picking(ann, east, "2026-12-20"), "nordic", 10).status() == 201
    expect list_product(meg, "zinca", "Zinca", ["zinc"]).status() == 201
    expect recalls_for(meg).size == if waiting_days == 49 { 0 } else { 1 }
  })
}
