import server/scenarios
import ./scenes {
  add_picked_east, add_picking, close_season, first_edition, is_conflict, new_person, pick, plan,
  reopen_season, spray, void_record, with_server,
}

with scenarios

const both = `["nordic","pacific"]`

test "a picking is judged on the sprays up to its day" {
  with_server(() => {
    (meg, ann) = (first_edition(), new_person("ann", :grower))
    (east, a, b) = add_picked_east(ann)
    (shown_a, shown_b) = (ann.get(a), ann.get(b))
    expect shown_a.int_at("bins_left") == 40 and shown_a.json_at("buyers") == `["nordic"]`
    expect shown_a.json_at("refusals")
      == `[{"buyer":"pacific","objections":[`
        + `{"reason":"picked_too_soon","earliest_harvest":"2026-12-22"}]}]`
    expect shown_b.json_at("buyers") == both and shown_b.json_at("refusals") == "[]"

    for on in ["2026-12-23", "2027-01-05"] { _ = spray(ann, east, "cuprox", on) }
    expect ann.get("{east}/guide").text_at("markets.0.standing.status") == "shut_out"
    expect meg.get(a).body == shown_a.body and meg.get(b).body == shown_b.body

    unwanted = pick(ann, east, "2027-01-05")
    expect unwanted.status() == 201 and unwanted.json_at("buyers") == "[]"
    expect unwanted.json_at("refusals.0.objections")
      == `[{"reason":"over_limit","ingredient":"copper","applications":3,"max_applications":2}]`
    expect unwanted.json_at("refusals.1.objections")
      == `[{"reason":"picked_too_soon","earliest_harvest":"2027-01-26"}]`
  })
}

test "an unlisted product spoils only the fruit that was picked after it" {
  with_server(() => {
    (_, ann) = (first_edition(), new_person("ann", :grower))
    (east, a, b) = add_picked_east(ann)
    _ = spray(ann, east, "brew", "2026-12-21")
    expect ann.get(a).json_at("buyers") == `["nordic"]` and ann.get(b).json_at("buyers") == "[]"
    for at in 0..2 {
      expect ann.get(b).json_at("refusals.{at}.objections")
        == `[{"reason":"unlisted_product","product":"brew"}]`
    }
  })
}

test "a list has the newest picking first, whatever the plan, and leaves out refusals" {
  with_server(() => {
    (_, ann) = (first_edition(), new_person("ann", :grower))
    (east, a, b) = add_picked_east(ann)
    _ = add_picked_east(ann)
    expect ann.put(east, plan([], "2027-06-30")).status() == 200
    first = ann.get("{east}/pickings?limit=1")
    last = ann.get("{east}/pickings?limit=1&from={first.text_at("next")}")
    expect b.ends_with(first.text_at("items.0.id")) and first.json_at("items.0.buyers") == both
    expect a.ends_with(last.text_at("items.0.id")) and last.json_at("next") == "null"
    expect last.text_at("items.0.picked_on") == "2026-12-20" and last.int_at("items.0.bins") == 40
    expect not last.contains("refusals")
  })
}

test "a picking needs 1 to 100,000 bins, and a day that has come in a season that's open" {
  with_server(() => {
    (_, ann) = (first_edition(), new_person("ann", :grower))
    (east, _, _) = add_picked_east(ann)
    for bins in [0, 100_001] { expect pick(ann, east, "2027-03-01", bins).status() == 400 }
    for bins in [1, 100_000] { expect pick(ann, east, "2026-11-01", bins).status() == 201 }
    tomorrow = pick(ann, east, "2027-03-02")
    expect tomorrow.status() == 400 and tomorrow.text_at("error") == "future_date"

    expect close_season(ann, east, "2026-12-22").status() == 200
    expect is_conflict(pick(ann, east, "2026-12-22"), "season_closed")
    expect pick(ann, east, "2027-03-01").status() == 201
  })
}

test "a voided picking stays on record, with no bins left, buyers or refusals" {
  with_server(() => {
    (meg, ann) = (first_edition(), new_person("ann", :grower))
    (_, a, _) = add_picked_east(ann)
    voided = void_record(ann, a)
    expect voided.status() == 200 and voided.text_at("voided.reason") == "wrong block"
    expect voided.int_at("bins") == 40 and voided.int_at("bins_left") == 0
    expect voided.json_at("buyers") == "[]" and voided.json_at("refusals") == "[]"
    expect meg.get(a).body == voided.body
    expect is_conflict(void_record(ann, a), "already_voided")
  })
}

test "only its grower records or voids a picking, and no other grower sees it" {
  with_server(() => {
    (meg, ann, bo) = (first_edition(), new_person("ann", :grower), new_person("bo", :grower))
    (east, a, _) = add_picked_east(ann)
    expect pick(meg, east, "2026-12-20").status() == 403 and void_record(meg, a).status() == 403
    expect pick(bo, east, "2026-12-20").status() == 404 and void_record(bo, a).status() == 404
    expect bo.get("{east}/pickings").status() == 404 and bo.get(a).status() == 404
  })
}

test "a picking is judged in the season that holds its day, even while one is reopened" {
  with_server(() => {
    (_, ann) = (first_edition(), new_person("ann", :grower))
    (east, a, b) = add_picked_east(ann)
    for on in ["2026-10-01", "2026-11-01"] { _ = spray(ann, east, "cuprox", on) }
    expect ann.get(a).json_at("buyers") == "[]" and ann.get(b).json_at("buyers") == `["pacific"]`

    expect is_conflict(close_season(ann, east, "2026-12-21"), "picked_later")
    expect close_season(ann, east, "2026-12-22").status() == 200
    expect ann.get(b).json_at("buyers") == `["pacific"]`
    c = add_picking(ann, east, "2027-01-06")
    expect ann.get(c).json_at("buyers") == both

    expect reopen_season(ann, east, "2026-12-22").status() == 200
    expect ann.get(c).json_at("buyers") == `["pacific"]`
    expect is_conflict(close_season(ann, east, "2026-12-21"), "picked_later")
    expect close_season(ann, east, "2026-12-22").status() == 200
    expect ann.get(c).json_at("buyers") == both
  })
}

test "`picked_later` comes after a closing's other refusals, and not for a voided picking" {
  with_server(() => {
    (_, ann) = (first_edition(), new_person("ann", :grower))
    (east, _, b) = add_picked_east(ann)
    expect is_conflict(close_season(ann, east, "2026-12-19"), "not_picked")
    expect is_conflict(close_season(ann, east, "2026-12-21", "2026-12-21"), "season_closed")
    expect void_record(ann, b).status() == 200
    expect close_season(ann, east, "2026-12-20").status() == 200
  })
}

test "a picking that's recorded in a reopened season belongs to it" {
  with_server(() => {
    (_, ann) = (first_edition(), new_person("ann", :grower))
    (east, _, _) = add_picked_east(ann)
    expect close_season(ann, east, "2026-12-22").status() == 200
    expect reopen_season(ann, east, "2026-12-22").status() == 200
    _ = add_picking(ann, east, "2026-12-23")
    expect is_conflict(close_season(ann, east, "2026-12-22"), "picked_later")
    expect close_season(ann, east, "2026-12-23").status() == 200
  })
}
