import server/scenarios { start }
import ./samples
import ./scenes {
  Intent, add_orchard, buyers_for, first_edition, is_conflict, new_person, pick, plan, release,
  spray, with_server,
}

with scenarios

test "a grower sets an orchard's buyers and harvest date" {
  with_server(() => {
    (_, ann) = (first_edition(), new_person("ann", :grower))
    orchard = add_orchard(ann, ["nordic"])
    expect ann.put(orchard, plan(["nordic", "pacific"], "2027-07-15")).status() == 200
    expect ann.get(orchard).json_at("buyers") == `["nordic","pacific"]`
    expect ann.get(orchard).text_at("harvest_date") == "2027-07-15"

    expect ann.put(orchard, plan(["nordic", "nordic"])).text_at("error") == "repeated_buyer"
    expect ann.put(orchard, plan(["nordic"], "0027-07-15")).status() == 400
    expect ann.put(orchard, plan(["nordic"], "2027-02-30")).status() == 400
  })
}

test "a buyer who has been dropped can be kept, but not added" {
  with_server(() => {
    (meg, ann) = (first_edition(), new_person("ann", :grower))
    orchard = add_orchard(ann, ["nordic"])
    expect meg.delete("/draft/buyers/nordic").status() == 204
    expect release(meg).status() == 201
    expect ann.put(orchard, plan(["nordic"], "2027-07-15")).status() == 200
    expect ann.post("/orchards", plan(["nordic"])).text_at("error") == "unlisted_buyer"
  })
}

test "staff see every orchard, growers see their own, and only its grower changes one" {
  with_server(() => {
    (meg, ann, bo) = (first_edition(), new_person("ann", :grower), new_person("bo", :grower))
    orchard = add_orchard(ann, ["nordic"])
    _ = add_orchard(bo, [])
    expect meg.get("/orchards").int_at("items.size") == 2
    expect ann.get("/orchards").json_at("items") == "[{ann.get(orchard).body}]"
    expect meg.get(orchard).status() == 200
    expect bo.get(orchard).status() == 404
    expect meg.put(orchard, plan([])).status() == 403
    expect bo.put(orchard, plan([])).status() == 404
  })
}

const copper_left = "products.0.allowance.remaining_applications"

test "closing a season starts the counts again, and reopening it brings them back" {
  with_server(() => {
    (_, ann) = (first_edition(), new_person("ann", :grower))
    orchard = add_orchard(ann, [])
    open = ann.put(orchard, plan(["nordic"], "2027-02-01")).body
    for on in ["2027-01-05", "2027-02-11"] { _ = spray(ann, orchard, "cuprox", on) }
    expect ann.get("{orchard}/guide").int_at(copper_left) == 0

    expect scenes.close_season(ann, orchard, "2027-02-10", "2028-02-01").status() == 200
    expect ann.get("{orchard}/guide").int_at(copper_left) == 1
    expect ann.get("{orchard}/guide").text_at("harvest_date") == "2028-02-01"
    expect ann.get("{orchard}/treatments").text_at("items.1.status") == "earlier_season"
    expect is_conflict(spray(ann, orchard, "cuprox", "2027-02-10"), "season_closed")
    expect is_conflict(ann.put(orchard, plan([], "2027-02-10")), "season_closed")

    expect scenes.reopen_season(ann, orchard, "2027-02-09").status() == 404
    expect scenes.reopen_season(ann, orchard, "2027-02-10").body == open
    expect ann.get("{orchard}/guide").int_at(copper_left) == 0
  })
}

test "a season can't be closed until the day after its picking" {
  with_server(() => {
    ann = new_person("ann", :grower)
    orchard = add_orchard(ann, [])
    expect ann.put(orchard, plan([], "2027-02-28")).status() == 200
    expect is_conflict(scenes.close_season(ann, orchard, "2027-02-27"), "not_picked")
    expect is_conflict(scenes.close_season(ann, orchard, "2027-03-01"), "not_picked")
    expect is_conflict(
      scenes.close_season(ann, orchard, "2027-02-28", "2027-02-28"),
      "season_closed",
    )
    expect scenes.close_season(ann, orchard, "2027-02-28").int_at("past_seasons.size") == 1
  })
}

test "an orchard's history stops growing at 200 seasons, and can still be corrected" {
  set_time_limit(2m)
  with_server(() => {
    ann = new_person("ann", :grower)
    orchard = add_orchard(ann, [])
    dates =
      List.filled_by(202, i => "{samples.day("2020-01-01").plus_days(i) else panic("a date")}")
    expect ann.put(orchard, plan([], dates[0])).status() == 200
    for i in 0..=200 {
      closed = scenes.close_season(ann, orchard, dates[i], dates[i + 1])
      expect closed.status() == if i < 200 { 200 } else { 409 }
    }

    expect pick(ann, orchard, dates[201]).status() == 201
    expect scenes.close_season(ann, orchard, dates[200]).contains("too many closed seasons")

    expect ann.put(orchard, plan([], "2027-06-30")).status() == 200
    expect scenes.reopen_season(ann, orchard, dates[199]).status() == 200
  })
}

test "a late record in a reopened season doesn't cost the next season its buyers" {
  with_server(() => {
    (_, ann) = (first_edition(), new_person("ann", :grower))
    orchard = add_orchard(ann, [])
    expect ann.put(orchard, plan(["pacific"], "2026-12-01")).status() == 200
    expect scenes.close_season(ann, orchard, "2026-12-10", "2027-10-15").status() == 200
    expect ann.put(orchard, plan(["nordic"], "2027-10-15")).status() == 200

    reopened = scenes.reopen_season(ann, orchard, "2026-12-10")
    expect reopened.json_at("buyers") == `["pacific"]`
    expect reopened.text_at("harvest_date") == "2026-12-01"
    expect spray(ann, orchard, "cuprox", "2026-11-01").status() == 201
    start([])

    closed = scenes.close_season(ann, orchard, "2026-12-10", "2027-10-15")
    expect closed.json_at("buyers") == `["nordic"]`
    expect closed.json_at("past_seasons.0.buyers") == `["pacific"]`
    guide = ann.get("{orchard}/guide")
    expect guide.int_at(copper_left) == 2
    expect guide.text_at("products.0.allowance.last_permitted_day") == "2027-10-08"
  })
}

test "each reopened season gets its own buyers back, and a change stays in its season" {
  with_server(() => {
    (_, ann) = (first_edition(), new_person("ann", :grower))
    orchard = add_orchard(ann, [])
    expect ann.put(orchard, plan(["pacific"], "2025-12-01")).status() == 200
    expect scenes.close_season(ann, orchard, "2025-12-10", "2026-12-01").status() == 200
    expect ann.put(orchard, plan(["nordic"], "2026-12-01")).status() == 200
    expect scenes.close_season(ann, orchard, "2026-12-10", "2027-10-15").status() == 200
    expect ann.put(orchard, plan(["nordic", "pacific"], "2027-10-15")).status() == 200

    for last_picked in ["2026-12-10", "2025-12-10"] {
      expect scenes.reopen_season(ann, orchard, last_picked).status() == 200
    }

    expect ann.put(orchard, plan([], "2025-12-01")).status() == 200
    expect scenes.close_season(ann, orchard, "2025-12-10", "2026-12-01").status() == 200
    expect scenes.close_season(ann, orchard, "2026-12-10", "2027-10-15").status() == 200
    shown = ann.get(orchard)
    expect shown.json_at("past_seasons.0.buyers") == "[]"
    expect shown.json_at("past_seasons.1.buyers") == `["nordic"]`
    expect shown.json_at("buyers") == `["nordic","pacific"]`
  })
}

type Step = close | reopen | intend(Intent) | drop_nordic | restart
type Steps = List<Step> where it.size <= 16

fn picking_day(season: Int) -> Text { "{2000 + season}-06-30" }

test "a season's buyers change only when its grower changes them in that season" (steps: Steps) {
  set_time_limit(5m)
  with_server(() => {
    (meg, ann) = (first_edition(), new_person("ann", :grower))
    orchard = add_orchard(ann, [])
    expect ann.put(orchard, plan(["nordic"], picking_day(0))).status() == 200

    // Each run begins with three seasons that differ, and ends by closing what it has reopened.
    opening: List<Step> = [:close, :intend(:pacific), :close, :intend(:both)]
    ending = steps.filter(step => step is :reopen).map(_ => Step.close)

    // The buyers of every season so far, and which of them is open.
    var seasons: List<List<Text>> = [["nordic"]], open = 0
    for step in opening + steps + ending {
      match step {
        :close => {
          reply = scenes.close_season(ann, orchard, picking_day(open), picking_day(open + 1))
          expect reply.status() == 200
          if open == seasons.size - 1 { seasons.push(seasons[open]) }
          open += 1
        }
        :reopen => {
          reply = scenes.reopen_season(ann, orchard, picking_day(open - 1))
          expect reply.status() == if open == 0 { 404 } else { 200 }
          if open > 0 { open -= 1 }
        }
        :intend(intent) => {
          reply = ann.put(orchard, plan(buyers_for(intent), picking_day(open)))
          if reply.status() == 200 {
            seasons[open] = buyers_for(intent)
          } else {
            expect reply.text_at("error") == "unlisted_buyer"
          }
        }
        :drop_nordic => if meg.delete("/draft/buyers/nordic").status() == 204 {
          expect release(meg).status() == 201
        }
        :restart => start([])
      }

      shown = ann.get(orchard)
      expect shown.json_at("buyers") == json.encode(seasons[open])
      expect shown.text_at("harvest_date") == picking_day(open)
      expect shown.int_at("past_seasons.size") == open
      for at, buyers in seasons[..open] {
        expect shown.json_at("past_seasons.{at}.buyers") == json.encode(buyers)
      }
    }
  })
}
