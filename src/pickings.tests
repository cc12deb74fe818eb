import tasks
import server/scenarios { kill, start }
import ./scenes {
  add_east, add_picked_east, add_picking, approval, close_season, draft_limit, draft_product,
  first_edition, id_of, is_conflict, list_product, new_person, pick, plan, release, reopen_season,
  ship, spray, void_record, with_server,
}

with scenarios

const both = `["nordic","pacific"]`

test "a picking is judged on the sprays up to its day" {
  with_server(() => {
    (meg, ann) = (first_edition(), new_person("ann", :grower))
    (east, a, b) = add_picked_east(ann)
    (shown_a, shown_b) = (ann.get(a), ann.get(b))
    expect shown_a.int_at("bins_left") == 40 and shown_a.json_at("buyers") == `["nordic"]`
    expect shown_a.json_at("refusals")
      == `[{"buyer":"pacific","objections":[`
        + `{"reason":"picked_too_soon","earliest_harvest":"2026-12-22"}]}]`
    expect shown_b.json_at("buyers") == both and shown_b.json_at("refusals") == "[]"

    for on in ["2026-12-23", "2027-01-05"] { _ = spray(ann, east, "cuprox", on) }
    expect ann.get("{east}/guide").text_at("markets.0.standing.status") == "shut_out"
    expect meg.get(a).body == shown_a.body and meg.get(b).body == shown_b.body

    unwanted = pick(ann, east, "2027-01-05")
    expect unwanted.status() == 201 and unwanted.json_at("buyers") == "[]"
    expect unwanted.json_at("refusals.0.objections")
      == `[{"reason":"over_limit","ingredient":"copper","applications":3,"max_applications":2}]`
    expect unwanted.json_at("refusals.1.objections")
      == `[{"reason":"picked_too_soon","earliest_harvest":"2027-01-26"}]`
  })
}

test "an unlisted product spoils only the fruit that was picked after it" {
  with_server(() => {
    (_, ann) = (first_edition(), new_person("ann", :grower))
    (east, a, b) = add_picked_east(ann)
    _ = spray(ann, east, "brew", "2026-12-21")
    expect ann.get(a).json_at("buyers") == `["nordic"]` and ann.get(b).json_at("buyers") == "[]"
    for at in 0..2 {
      expect ann.get(b).json_at("refusals.{at}.objections")
        == `[{"reason":"unlisted_product","product":"brew"}]`
    }
  })
}

test "a list has the newest picking first, whatever the plan, and leaves out refusals" {
  with_server(() => {
    (_, ann) = (first_edition(), new_person("ann", :grower))
    (east, a, b) = add_picked_east(ann)
    _ = add_picked_east(ann)
    expect ann.put(east, plan([], "2027-06-30")).status() == 200
    first = ann.get("{east}/pickings?limit=1")
    last = ann.get("{east}/pickings?limit=1&from={first.text_at("next")}")
    expect b.ends_with(first.text_at("items.0.id")) and first.json_at("items.0.buyers") == both
    expect a.ends_with(last.text_at("items.0.id")) and last.json_at("next") == "null"
    expect last.text_at("items.0.picked_on") == "2026-12-20" and last.int_at("items.0.bins") == 40
    expect not last.contains("refusals")
  })
}

test "a picking needs 1 to 100,000 bins, and a day that has come in a season that's open" {
  with_server(() => {
    (_, ann) = (first_edition(), new_person("ann", :grower))
    (east, _, _) = add_picked_east(ann)
    for bins in [0, 100_001] { expect pick(ann, east, "2027-03-01", bins).status() == 400 }
    for bins in [1, 100_000] { expect pick(ann, east, "2026-11-01", bins).status() == 201 }
    tomorrow = pick(ann, east, "2027-03-02")
    expect tomorrow.status() == 400 and tomorrow.text_at("error") == "future_date"

    expect close_season(ann, east, "2026-12-22").status() == 200
    expect is_conflict(pick(ann, east, "2026-12-22"), "season_closed")
    expect pick(ann, east, "2027-03-01").status() == 201
  })
}

test "a voided picking stays on record, with no bins left, buyers or refusals" {
  with_server(() => {
    (meg, ann) = (first_edition(), new_person("ann", :grower))
    (_, a, _) = add_picked_east(ann)
    voided = void_record(ann, a)
    expect voided.status() == 200 and voided.text_at("voided.reason") == "wrong block"
    expect voided.int_at("bins") == 40 and voided.int_at("bins_left") == 0
    expect voided.json_at("buyers") == "[]" and voided.json_at("refusals") == "[]"
    expect meg.get(a).body == voided.body
    expect is_conflict(void_record(ann, a), "already_voided")
  })
}

test "only its grower records or voids a picking, and no other grower sees it" {
  with_server(() => {
    (meg, ann, bo) = (first_edition(), new_person("ann", :grower), new_person("bo", :grower))
    (east, a, _) = add_picked_east(ann)
    expect pick(meg, east, "2026-12-20").status() == 403 and void_record(meg, a).status() == 403
    expect pick(bo, east, "2026-12-20").status() == 404 and void_record(bo, a).status() == 404
    expect bo.get("{east}/pickings").status() == 404 and bo.get(a).status() == 404
  })
}

test "a picking is judged in the season that holds its day, even while one is reopened" {
  with_server(() => {
    (_, ann) = (first_edition(), new_person("ann", :grower))
    (east, a, b) = add_picked_east(ann)
    for on in ["2026-10-01", "2026-11-01"] { _ = spray(ann, east, "cuprox", on) }
    expect ann.get(a).json_at("buyers") == "[]" and ann.get(b).json_at("buyers") == `["pacific"]`

    expect is_conflict(close_season(ann, east, "2026-12-21"), "picked_later")
    expect close_season(ann, east, "2026-12-22").status() == 200
    expect ann.get(b).json_at("buyers") == `["pacific"]`
    c = add_picking(ann, east, "2027-01-06")
    expect ann.get(c).json_at("buyers") == both

    expect reopen_season(ann, east, "2026-12-22").status() == 200
    expect ann.get(c).json_at("buyers") == `["pacific"]`
    expect is_conflict(close_season(ann, east, "2026-12-21"), "picked_later")
    expect close_season(ann, east, "2026-12-22").status() == 200
    expect ann.get(c).json_at("buyers") == both
  })
}

test "`picked_later` comes after a closing's other refusals, and not for a voided picking" {
  with_server(() => {
    (_, ann) = (first_edition(), new_person("ann", :grower))
    (east, _, b) = add_picked_east(ann)
    expect is_conflict(close_season(ann, east, "2026-12-19"), "not_picked")
    expect is_conflict(close_season(ann, east, "2026-12-21", "2026-12-21"), "season_closed")
    expect void_record(ann, b).status() == 200
    expect close_season(ann, east, "2026-12-20").status() == 200
  })
}

test "a picking that's recorded in a reopened season belongs to it" {
  with_server(() => {
    (_, ann) = (first_edition(), new_person("ann", :grower))
    (east, _, _) = add_picked_east(ann)
    expect close_season(ann, east, "2026-12-22").status() == 200
    expect reopen_season(ann, east, "2026-12-22").status() == 200
    _ = add_picking(ann, east, "2026-12-23")
    expect is_conflict(close_season(ann, east, "2026-12-22"), "picked_later")
    expect close_season(ann, east, "2026-12-23").status() == 200
  })
}

// Its refusals, in order, say that it was picked too soon and give these earliest dates.
fn expect_too_soon(picking: scenarios.Reply, dates: [Str]) {
  for at, date in dates {
    expect picking.json_at("refusals.{at}.objections")
      == `[{"reason":"picked_too_soon","earliest_harvest":"` + date + `"}]`
  }
}

fn expect_standings(guide: scenarios.Reply, standing: Str) {
  for at in 0..2 { expect guide.json_at("markets.{at}.standing") == standing }
}

test "last season's spray holds fruit back for 30 days, until the buyer has rules for all of it" {
  has_zinc = each(false, true)
  with_server(() => {
    (meg, ann) = (first_edition(), new_person("ann", :grower))
    east = add_east(ann, "2026-12-01", [("brew", "2026-12-18")])
    expect close_season(ann, east, "2026-12-19", "2027-01-10").status() == 200
    picking = add_picking(ann, east, "2026-12-20")
    later = `{"status":"pick_later","earliest_harvest":"2027-01-17"}`
    expect is_conflict(ship(meg, picking, "nordic", 1), "buyer_refuses")
    expect_too_soon(ann.get(picking), ["2027-01-17", "2027-01-17"])
    expect_standings(ann.get("{east}/guide"), later)

    if has_zinc {
      expect list_product(meg, "brew", "Brew", ["copper", "zinc"]).status() == 201
      expect_too_soon(ann.get(picking), ["2027-01-17", "2027-01-17"])
      expect_standings(ann.get("{east}/guide"), later)
    } else {
      expect list_product(meg, "brew", "Brew", ["copper"]).status() == 201
      expect_too_soon(ann.get(picking), ["2026-12-25", "2027-01-08"])
      expect_standings(ann.get("{east}/guide"), `{"status":"open"}`)
    }
  })
}

test "fruit may be picked on the 30th day after last season's unlisted spray" {
  with_server(() => {
    (_, ann) = (first_edition(), new_person("ann", :grower))
    east = add_east(ann, "2026-11-01", [("brew", "2026-11-20")])
    expect close_season(ann, east, "2026-11-25", "2027-11-01").status() == 200
    expect pick(ann, east, "2026-12-20").json_at("buyers") == both
    expect pick(ann, east, "2026-12-19").json_at("buyers") == "[]"
  })
}

test "last season's spray has a ban's own wait, and 30 days only for a buyer with no rule" {
  with_server(() => {
    (meg, ann) = (first_edition(), new_person("ann", :grower))
    draft_product(meg, "zinca", "Zinca", ["zinc"])
    draft_limit(meg, "pacific", "zinc", max_applications: 0, waiting_days: 5)
    expect release(meg).status() == 201
    east = add_east(ann, "2026-12-01", [("zinca", "2026-12-10")])
    expect close_season(ann, east, "2026-12-12", "2027-12-01").status() == 200
    picking = pick(ann, east, "2026-12-15")
    expect picking.json_at("buyers") == `["pacific"]`
    expect picking.text_at("refusals.0.buyer") == "nordic"
    expect_too_soon(picking, ["2027-01-09"])
  })
}

test "bins that are written off stay so, and no longer count in a preview" {
  with_server(() => {
    (meg, ann, bo) = (first_edition(), new_person("ann", :grower), new_person("bo", :grower))
    tom = new_person("tom", :technician)
    east = add_east(ann, "2021-06-01", [("cuprox", "2021-03-01")])
    picking = add_picking(ann, east, "2021-06-01", bins: 40)
    expect ship(tom, picking, "nordic", 37).status() == 201
    expect close_season(ann, east, "2021-06-10", "2027-06-01").status() == 200
    for buyer in ["nordic", "pacific"] {
      draft_limit(meg, buyer, "copper", max_applications: 0, waiting_days: 7)
    }

    earlier = meg.get("/draft/preview")
    expect earlier.int_at("bins_stranded") == 3 and not ann.get(picking).contains("written_off")
    expect scenes.write_off(ann, picking).status() == 403
      and scenes.write_off(bo, picking).status() == 404

    done = scenes.write_off(tom, picking)
    expect done.status() == 200 and done.int_at("bins_left") == 0
    expect done.int_at("written_off.bins") == 3 and done.text_at("written_off.reason") == "Juiced"
    expect done.text_at("written_off.by") == id_of("tom")
    expect done.text_at("written_off.at").starts_with("2027-03-01T09:")
    kill()
    start([])
    expect ann.get(picking).body == done.body
    expect ann.get("{east}/pickings").json_at("items.0.written_off") == done.json_at("written_off")

    expect is_conflict(scenes.write_off(meg, picking), "not_enough_bins")
    expect is_conflict(ship(tom, picking, "nordic", 1), "not_enough_bins")
    expect is_conflict(meg.post("/editions", approval(earlier)), "stale_preview")
    fresh = meg.get("/draft/preview")
    expect fresh.json_at("orchards") == "[]"
    expect fresh.int_at("bins_losing_buyers") == 0 and fresh.int_at("bins_stranded") == 0
  })
}

test "a picking that's written off is like one that has all been shipped" {
  with_server(() => {
    (meg, ann) = (first_edition(), new_person("ann", :grower))
    (east, a, b) = add_picked_east(ann)
    for body in ["\{}", `{"reason":" "}`, `{"reason":"Juiced","bins":1}`] {
      expect meg.post("{b}/write-off", body).status() == 400
    }

    expect scenes.write_off(meg, b).json_at("buyers") == both
    expect is_conflict(void_record(ann, b), "shipped")
    expect is_conflict(close_season(ann, east, "2026-12-21"), "picked_later")

    expect void_record(ann, a).status() == 200
    expect is_conflict(scenes.write_off(meg, a), "not_enough_bins")
  })
}

type Rival = shipment | write_off | voiding

test "of a write-off and another use of the same bins at once, one goes ahead" {
  rival = each(Rival.all)
  with_server(() => {
    (meg, ann) = (first_edition(), new_person("ann", :grower))
    (_, a, _) = add_picked_east(ann)
    statuses = simulate(only: [], () => tasks.map_index(2, i => {
      if i == 0 { return scenes.write_off(meg, a).status() }
      match rival {
        :shipment => ship(meg, a, "nordic", 40).status()
        :write_off => scenes.write_off(meg, a).status()
        :voiding => void_record(ann, a).status()
      }
    }))

    rival_success = if rival is :shipment { 201 } else { 200 }
    expect statuses == [200, 409] or statuses == [409, rival_success]
    expect ann.get(a).int_at("bins_left") == 0
  })
}
