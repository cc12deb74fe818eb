import sim
import server/scenarios { becomes_true, wait }
import ./scenes {
  add_east, add_orchard, add_picked_east, approval, close_season, draft_limit, draft_name,
  first_edition, loss, new_person, plan, release, ship, spray, with_server,
}

with scenarios

test "after a release, each grower is told just what changed for their orchards" {
  with_server(() => {
    (meg, ann, bo) = (first_edition(), new_person("ann", :grower), new_person("bo", :grower))
    _ = spray(ann, add_orchard(ann, ["nordic"], "East"), "cuprox")
    _ = spray(bo, add_orchard(bo, ["pacific"]), "cuprox")
    draft_limit(meg, "nordic", "copper", max_applications: 2, waiting_days: 130)
    wait(5s)
    expect ann.get("/notices").int_at("items.size") == 0

    expect release(meg).status() == 201
    wait(5s)
    told = ann.get("/notices")
    expect told.int_at("items.size") == 1 and told.int_at("items.0.edition") == 2
    expect told.text_at("items.0.orchard_name") == "East"
    expect told.text_at("items.0.note") == "New limits"
    expect told.text_at("items.0.changes.products.0.before.last_permitted_day") == "2027-06-23"
    expect told.text_at("items.0.changes.products.0.after.last_permitted_day") == "2027-02-20"
    expect told.int_at("items.0.changes.strictest_limits.0.after.waiting_days") == 130
    expect told.text_at("items.0.changes.markets.0.after.earliest_harvest") == "2027-07-09"
    expect told.text_at("items.0.changes.other_buyers.0.buyer") == "pacific"

    expect bo.get("/notices").int_at("items.size") == 0
    expect bo.get("/editions/2/notices").status() == 403
    expect meg.get("/editions/2/notices").body == told.body
  })
}

test "two releases in quick succession each give a notice, and a later orchard gets neither" {
  with_server(() => {
    (meg, ann) = (first_edition(), new_person("ann", :grower))
    _ = add_orchard(ann, ["nordic"])
    for max_applications in [5, 2] {
      draft_limit(meg, "nordic", "copper", max_applications, waiting_days: 7)
      expect release(meg).status() == 201
    }

    _ = add_orchard(ann, ["nordic"])
    wait(5s)
    told = ann.get("/notices")
    expect told.int_at("items.size") == 2
    expect told.int_at("items.0.changes.products.0.after.remaining_applications") == 2
    expect told.int_at("items.1.changes.products.0.after.remaining_applications") == 5
  })
}

const only_stranded = `{"products":[],"strictest_limits":[],"corrected_ingredients":[],`
  + `"markets":[],"other_buyers":[],"stranded":true,"pickings":[]}`

test "being stranded earns one notice, even if nothing else changed" {
  with_server(() => {
    (meg, ann) = (first_edition(), new_person("ann", :grower))
    _ = add_east(ann)
    for buyer in ["nordic", "pacific"] {
      draft_limit(meg, buyer, "copper", max_applications: 0, waiting_days: 7)
      expect release(meg).status() == 201
    }

    draft_name(meg, "pacific", "Pacific Rim")
    expect release(meg).status() == 201
    wait(5s)
    told = ann.get("/notices")
    expect told.int_at("items.size") == 2
    expect told.int_at("items.0.edition") == 3 and told.json_at("items.0.changes") == only_stranded
    expect told.json_at("items.1.changes.stranded") == "false"
    expect told.text_at("items.1.changes.other_buyers.0.buyer") == "pacific"
  })
}

test "fruit that's shut out and stranded at once gets one notice of both" {
  with_server(() => {
    (meg, ann) = (first_edition(), new_person("ann", :grower))
    _ = add_east(ann)
    for buyer in ["nordic", "pacific"] {
      draft_limit(meg, buyer, "copper", max_applications: 0, waiting_days: 7)
    }

    expect release(meg).status() == 201
    wait(5s)
    told = ann.get("/notices")
    expect told.int_at("items.size") == 1 and told.json_at("items.0.changes.stranded") == "true"
    expect told.text_at("items.0.changes.markets.0.effect") == "shut_out"
  })
}

test "stored fruit that loses a buyer earns one notice, with the bins that are left" {
  with_server(() => {
    (meg, ann) = (first_edition(), new_person("ann", :grower))
    (east, a, b) = add_picked_east(ann)
    expect ship(meg, a, "nordic", 25).status() == 201
    expect close_season(ann, east, "2026-12-22").status() == 200
    draft_limit(meg, "nordic", "copper", max_applications: 0, waiting_days: 7)
    expect release(meg).status() == 201
    wait(5s)
    told = ann.get("/notices")
    expect told.int_at("items.size") == 1 and told.json_at("items.0.changes.stranded") == "false"
    expect told.json_at("items.0.changes.pickings")
      == "[{loss(a, 15, "nordic", stranded: true)},{loss(b, 30, "nordic", stranded: false)}]"
  })
}

test "an orchard with no intended buyers is told of a picking's loss, but not of a gain" {
  with_server(() => {
    (meg, ann) = (first_edition(), new_person("ann", :grower))
    (east, _, b) = add_picked_east(ann)
    expect ann.put(east, plan([], "2026-12-20")).status() == 200
    for waiting_days in [22, 0] {
      draft_limit(meg, "pacific", "copper", max_applications: 4, waiting_days)
      expect release(meg).status() == 201
    }

    wait(5s)
    told = ann.get("/notices")
    expect told.int_at("items.size") == 1 and told.int_at("items.0.edition") == 2
    expect told.json_at("items.0.changes")
      == `{"products":[],"strictest_limits":[],"corrected_ingredients":[],"markets":[],`
        + `"other_buyers":[],"stranded":false,"pickings":[`
        + loss(b, 30, "pacific", stranded: false)
        + "]}"
  })
}

fn release_despite(faults: [sim.FaultKind] = sim.FaultKind.all, except: [sim.FaultKind] = []) {
  with_server(() => {
    (meg, ann) = (first_edition(), new_person("ann", :grower))
    var orchards = List<Text>()
    for _ in 0..5 { orchards.push(add_orchard(ann, ["nordic"])) }
    draft_limit(meg, "nordic", "copper", max_applications: 0, waiting_days: 7)
    (sender, approved) =
      (meg.with_header("idempotency-key", "k"), approval(meg.get("/draft/preview")))
    simulate(only: faults, except: except, () => {
      _ = sender.post("/editions", approved)
      wait(5s)
    })

    expect sender.post("/editions", approved).int_at("number") == 2
    expect becomes_true(5m, () => ann.get("/notices").int_at("items.size") == orchards.size)
    told = meg.get("/editions/2/notices")
    for at, orchard in orchards {
      expect orchard == "/orchards/{told.text_at("items.{at}.orchard")}"
    }
  })
}

// There are too many faults for one test to try them all, so these two share them.
const stops: List<sim.FaultKind> = [:crash, :power_loss]

test "through any crash, a release happens once and every orchard gets one notice" {
  set_time_limit(5m)
  release_despite(stops)
}

test "whatever else fails, a release happens once and every orchard gets one notice" {
  set_time_limit(5m)
  release_despite(except: stops)
}
