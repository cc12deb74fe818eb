import tasks
import server/scenarios { kill, start }
import ./scenes {
  add_east, add_picked_east, add_picking, approval, close_season, draft_limit, draft_product,
  first_edition, id_of, is_conflict, list_product, new_person, pick, release, ship, void_record,
  with_server, write_off,
}

with scenarios

test "bins go only to a buyer who would take them, and only while there are enough" {
  with_server(() => {
    (_, ann, tom) = (first_edition(), new_person("ann", :grower), new_person("tom", :technician))
    (_, a, b) = add_picked_east(ann)
    sent = ship(tom, a, "nordic", 25)
    expect sent.status() == 201 and sent.int_at("edition") == 1 and sent.int_at("bins") == 25
    expect sent.text_at("buyer") == "nordic" and sent.text_at("shipped_by") == id_of("tom")
    expect sent.json_at("recall") == "false" and ann.get(a).int_at("bins_left") == 15
    expect ann.get("{a}/shipments").json_at("items") == "[{sent.body}]"

    expect is_conflict(ship(tom, a, "nordic", 16), "not_enough_bins")
    for buyer in ["pacific", "gone"] {
      expect is_conflict(ship(tom, a, buyer, 16), "buyer_refuses")
    }

    for bins in [0, 100_001] { expect ship(tom, a, "nordic", bins).status() == 400 }
    expect ship(tom, a, "nordic", 15).status() == 201
    expect ann.get(a).int_at("bins_left") == 0 and ann.get(a).json_at("buyers") == `["nordic"]`

    expect is_conflict(void_record(ann, a), "shipped")
    expect void_record(ann, b).status() == 200
    expect is_conflict(ship(tom, b, "nordic", 1), "buyer_refuses")
  })
}

test "a shipment goes by the current edition, and not by the draft" {
  with_server(() => {
    (meg, ann) = (first_edition(), new_person("ann", :grower))
    (_, _, b) = add_picked_east(ann)
    draft_limit(meg, "nordic", "copper", max_applications: 0, waiting_days: 7)
    expect ship(meg, b, "nordic", 1).int_at("edition") == 1
    expect release(meg).status() == 201
    expect is_conflict(ship(meg, b, "nordic", 1), "buyer_refuses")
    expect ship(meg, b, "pacific", 1).int_at("edition") == 2
  })
}

test "its grower can't ship a picking, and another grower can't find it" {
  with_server(() => {
    (_, ann, bo) = (first_edition(), new_person("ann", :grower), new_person("bo", :grower))
    (_, a, _) = add_picked_east(ann)
    expect ship(ann, a, "nordic", 1).status() == 403
    expect ship(bo, a, "nordic", 1).status() == 404 and bo.get("{a}/shipments").status() == 404
  })
}

test "of two shipments at once that need the same bins, one goes" {
  with_server(() => {
    (meg, ann) = (first_edition(), new_person("ann", :grower))
    (_, a, _) = add_picked_east(ann)
    expect ship(meg, a, "nordic", 25).status() == 201
    statuses =
      simulate(only: [], () => tasks.map_index(2, _ => ship(meg, a, "nordic", 10).status()))
    expect statuses.sorted() == [201, 409] and ann.get(a).int_at("bins_left") == 5
  })
}

test "a picking is shipped or voided, but not both, even at once" {
  with_server(() => {
    (meg, ann) = (first_edition(), new_person("ann", :grower))
    (_, a, _) = add_picked_east(ann)
    statuses = simulate(only: [], () => tasks.map_index(2, i => {
      if i == 0 { ship(meg, a, "nordic", 10).status() } else { void_record(ann, a).status() }
    }))

    expect statuses is [201, 409] | [409, 200]
  })
}

test "whatever fails, an acknowledged shipment is kept and a retry doesn't send it twice" {
  with_server(() => {
    (meg, ann) = (first_edition(), new_person("ann", :grower))
    (_, a, _) = add_picked_east(ann)
    sender = meg.with_header("idempotency-key", "k")
    reply = simulate(() => ship(sender, a, "nordic", 10))
    if reply.end is :status(201) {
      expect ann.get("{a}/shipments").contains(reply.text_at("id"))
    }

    expect ship(sender, a, "nordic", 10).status() == 201 and ann.get(a).int_at("bins_left") == 30
  })
}

test "a shipment or a write-off that's resent with its idempotency key counts once" {
  with_server(() => {
    (meg, ann) = (first_edition(), new_person("ann", :grower))
    picking = add_picking(ann, add_east(ann, "2026-12-20", []), "2026-12-20", bins: 40)
    one_key = meg.with_header("idempotency-key", "one")
    for _ in 0..2 { expect ship(one_key, picking, "nordic", 10).status() == 201 }
    expect is_conflict(ship(one_key, picking, "nordic", 11), "key_reused")

    another_key = meg.with_header("idempotency-key", "another")
    (first, again) = (write_off(another_key, picking), write_off(another_key, picking))
    expect first.status() == 200 and first.int_at("written_off.bins") == 30
    expect again.status() == 200 and again.body == first.body
    expect is_conflict(write_off(meg, picking), "not_enough_bins")
  })
}

test "a picking has up to 100 shipments, and the pages list each once, newest first" {
  with_server(() => {
    (meg, ann) = (first_edition(), new_person("ann", :grower))
    picking = add_picking(ann, add_picked_east(ann).0, "2026-12-22", bins: 100_000)
    for bins in 1..=101 {
      expect ship(meg, picking, "nordic", bins).status() == if bins <= 100 { 201 } else { 409 }
    }

    var cursor = ""
    for newest in [100, 50] {
      page = ann.get("{picking}/shipments?from={cursor}")
      expect page.int_at("items.size") == 50
      for at in 0..50 { expect page.int_at("items.{at}.bins") == newest - at }
      if newest == 50 {
        expect page.json_at("next") == "null"
      } else {
        cursor = page.text_at("next")
      }
    }
  })
}

// Its refusals, in order, say that it was picked too soon and give these earliest dates.
fn expect_too_soon(picking: scenarios.Reply, dates: [Str]) {
  for at, date in dates {
    expect picking.json_at("refusals.{at}.objections")
      == `[{"reason":"picked_too_soon","earliest_harvest":"` + date + `"}]`
  }
}

fn expect_standings(guide: scenarios.Reply, standing: Str) {
  for at in 0..2 { expect guide.json_at("markets.{at}.standing") == standing }
}

test "last season's spray holds fruit back for 30 days, until the buyer has rules for all of it" {
  has_zinc = each(false, true)
  with_server(() => {
    (meg, ann) = (first_edition(), new_person("ann", :grower))
    east = add_east(ann, "2026-12-01", [("brew", "2026-12-18")])
    expect close_season(ann, east, "2026-12-19", "2027-01-10").status() == 200
    picking = add_picking(ann, east, "2026-12-20")
    later = `{"status":"pick_later","earliest_harvest":"2027-01-17"}`
    expect is_conflict(ship(meg, picking, "nordic", 1), "buyer_refuses")
    expect_too_soon(ann.get(picking), ["2027-01-17", "2027-01-17"])
    expect_standings(ann.get("{east}/guide"), later)

    if has_zinc {
      expect list_product(meg, "brew", "Brew", ["copper", "zinc"]).status() == 201
      expect_too_soon(ann.get(picking), ["2027-01-17", "2027-01-17"])
      expect_standings(ann.get("{east}/guide"), later)
    } else {
      expect list_product(meg, "brew", "Brew", ["copper"]).status() == 201
      expect_too_soon(ann.get(picking), ["2026-12-25", "2027-01-08"])
      expect_standings(ann.get("{east}/guide"), `{"status":"open"}`)
    }
  })
}

test "fruit may be picked on the 30th day after last season's unlisted spray" {
  with_server(() => {
    (_, ann) = (first_edition(), new_person("ann", :grower))
    east = add_east(ann, "2026-11-01", [("brew", "2026-11-20")])
    expect close_season(ann, east, "2026-11-25", "2027-11-01").status() == 200
    expect pick(ann, east, "2026-12-20").json_at("buyers") == `["nordic","pacific"]`
    expect pick(ann, east, "2026-12-19").json_at("buyers") == "[]"
  })
}

test "last season's spray has a ban's own wait, and 30 days only for a buyer with no rule" {
  with_server(() => {
    (meg, ann) = (first_edition(), new_person("ann", :grower))
    draft_product(meg, "zinca", "Zinca", ["zinc"])
    draft_limit(meg, "pacific", "zinc", max_applications: 0, waiting_days: 5)
    expect release(meg).status() == 201
    east = add_east(ann, "2026-12-01", [("zinca", "2026-12-10")])
    expect close_season(ann, east, "2026-12-12", "2027-12-01").status() == 200
    picking = pick(ann, east, "2026-12-15")
    expect picking.json_at("buyers") == `["pacific"]`
    expect picking.text_at("refusals.0.buyer") == "nordic"
    expect_too_soon(picking, ["2027-01-09"])
  })
}

test "bins that are written off stay so, and no longer count in a preview" {
  with_server(() => {
    (meg, ann, bo) = (first_edition(), new_person("ann", :grower), new_person("bo", :grower))
    tom = new_person("tom", :technician)
    east = add_east(ann, "2021-06-01", [("cuprox", "2021-03-01")])
    picking = add_picking(ann, east, "2021-06-01", bins: 40)
    expect ship(tom, picking, "nordic", 37).status() == 201
    expect close_season(ann, east, "2021-06-10", "2027-06-01").status() == 200
    for buyer in ["nordic", "pacific"] {
      draft_limit(meg, buyer, "copper", max_applications: 0, waiting_days: 7)
    }

    earlier = meg.get("/draft/preview")
    expect earlier.int_at("bins_stranded") == 3 and not ann.get(picking).contains("written_off")
    expect write_off(ann, picking).status() == 403 and write_off(bo, picking).status() == 404

    done = write_off(tom, picking)
    expect done.status() == 200 and done.int_at("bins_left") == 0
    expect done.int_at("written_off.bins") == 3 and done.text_at("written_off.reason") == "Juiced"
    expect done.text_at("written_off.by") == id_of("tom")
    expect done.text_at("written_off.at").starts_with("2027-03-01T09:")
    kill()
    start([])
    expect ann.get(picking).body == done.body
    expect ann.get("{east}/pickings").json_at("items.0.written_off") == done.json_at("written_off")

    expect is_conflict(write_off(meg, picking), "not_enough_bins")
    expect is_conflict(ship(tom, picking, "nordic", 1), "not_enough_bins")
    expect is_conflict(meg.post("/editions", approval(earlier)), "stale_preview")
    fresh = meg.get("/draft/preview")
    expect fresh.json_at("orchards") == "[]"
    expect fresh.int_at("bins_losing_buyers") == 0 and fresh.int_at("bins_stranded") == 0
  })
}

test "a picking that's written off is like one that has all been shipped" {
  with_server(() => {
    (meg, ann) = (first_edition(), new_person("ann", :grower))
    (east, a, b) = add_picked_east(ann)
    for body in ["\{}", `{"reason":" "}`, `{"reason":"Juiced","bins":1}`] {
      expect meg.post("{b}/write-off", body).status() == 400
    }

    expect write_off(meg, b).json_at("buyers") == `["nordic","pacific"]`
    expect is_conflict(void_record(ann, b), "shipped")
    expect is_conflict(close_season(ann, east, "2026-12-21"), "picked_later")

    expect void_record(ann, a).status() == 200
    expect is_conflict(write_off(meg, a), "not_enough_bins")
  })
}

test "bins that are written off don't hold up a listing" {
  with_server(() => {
    (meg, ann) = (first_edition(), new_person("ann", :grower))
    draft_limit(meg, "nordic", "zinc", max_applications: 2, waiting_days: 60)
    expect release(meg).status() == 201
    east = add_east(ann, "2026-11-01", [("zinca", "2026-11-01")])
    expect close_season(ann, east, "2026-11-05").status() == 200
    picking = add_picking(ann, east, "2026-12-20")
    expect is_conflict(list_product(meg, "zinca", "Zinca", ["zinc"]), "needs_preview")
    expect write_off(meg, picking).status() == 200
    expect list_product(meg, "zinca", "Zinca", ["zinc"]).status() == 201
  })
}

type Rival = shipment | write_off | voiding

test "of a write-off and another use of the same bins at once, one goes ahead" {
  rival = each(Rival.all)
  with_server(() => {
    (meg, ann) = (first_edition(), new_person("ann", :grower))
    (_, a, _) = add_picked_east(ann)
    statuses = simulate(only: [], () => tasks.map_index(2, i => {
      if i == 0 { return write_off(meg, a).status() }
      match rival {
        :shipment => ship(meg, a, "nordic", 40).status()
        :write_off => write_off(meg, a).status()
        :voiding => void_record(ann, a).status()
      }
    }))

    rival_success = if rival is :shipment { 201 } else { 200 }
    expect statuses == [200, 409] or statuses == [409, rival_success]
    expect ann.get(a).int_at("bins_left") == 0
  })
}
