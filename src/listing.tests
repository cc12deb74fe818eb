import json
import tasks
import server/scenarios { Reply, TestClient, becomes_true, kill, start, wait }
import ./rulebook { Limit }
import ./samples
import ./scenes {
  add_east, add_orchard, add_picking, approval, close_season, draft_limit, draft_product,
  first_edition, is_conflict, list_product, log_in, new_person, pick, plan, release, reopen_season,
  ship, spray, with_server, write_off,
}

with scenarios

const kopra = `{"product":"kopra","name":"Kopra","ingredients":["copper"]}`

fn list_kopra(manager: TestClient) -> Reply { manager.post("/editions/products", kopra) }

// With sulfur in it, Kopra has a longer wait for Pacific than it had while it was unlisted.
fn list_with_sulfur(manager: TestClient) -> Reply {
  list_product(manager, "kopra", "Kopra", ["sulfur"])
}

// The sample rules, with no product but Cuprox, and with limits on sulfur.
fn only_cuprox() -> Rulebook {
  var rules = samples.rules()
  rules.products.retain((code, _) => code == "cuprox")
  rules.buyers["nordic"].limits["sulfur"] = Limit { max_applications: 2, waiting_days: 7 }
  rules.buyers["pacific"].limits["sulfur"] = Limit { max_applications: 2, waiting_days: 40 }
  rules
}

// East is meant for Nordic, and had the unlisted Kopra before its picking A. West has no buyers and
// no records. Returns the manager, the grower, and the paths of East and A.
fn packhouse() -> (TestClient, TestClient, Text, Text) {
  (meg, ann) = (first_edition(only_cuprox()), new_person("ann", :grower))
  east = add_east(ann, "2026-12-20", [("kopra", "2026-12-01")])
  _ = add_orchard(ann, [], "West")
  (meg, ann, east, add_picking(ann, east, "2026-12-20", bins: 40))
}

fn expect_just_kopra_added(staff: TestClient) {
  (first, second) = (staff.get("/editions/1"), staff.get("/editions/2"))
  cuprox = `"cuprox":{"name":"Cuprox","ingredients":["copper"]}`
  expect first.json_at("rules.products") == "\{{cuprox}}"
  expect second.json_at("rules.products")
    == "\{{cuprox}," + `"kopra":{"name":"Kopra","ingredients":["copper"]}}`
  expect second.json_at("rules.buyers") == json.encode(only_cuprox().buyers)
}

test "fruit that had an unlisted product can be shipped once it's listed" {
  with_server(() => {
    (meg, _, _, a) = packhouse()
    expect is_conflict(ship(meg, a, "nordic", 10), "buyer_refuses")
    listed = list_product(meg, "kopra", "Kopra", ["copper"])
    expect listed.status() == 201 and listed.int_at("number") == 2
    expect listed.text_at("note") == "New label"
    expect listed.body == meg.get("/editions").json_at("items.0")

    sent = ship(meg, a, "nordic", 10)
    expect sent.status() == 201 and sent.int_at("edition") == 2
    expect meg.get(a).json_at("refusals")
      == `[{"buyer":"pacific","objections":[{"reason":"picked_too_soon",`
        + `"earliest_harvest":"2026-12-22"}]}]`

    kill()
    start([])
    expect_just_kopra_added(meg)
  })
}

test "a listing releases nothing else from the draft, and loses none of it" {
  with_server(() => {
    (meg, _, _, _) = packhouse()
    draft_limit(meg, "nordic", "copper", max_applications: 0, waiting_days: 7)
    expect meg.delete("/draft/buyers/pacific").status() == 204
    for (code, name) in [("zinca", "Zinca"), ("kopra", "Kopra"), ("cuprox", "Cuprox Plus")] {
      draft_product(meg, code, name, ["zinc"])
    }

    (draft, earlier) = (meg.get("/draft").body, approval(meg.get("/draft/preview")))
    expect list_kopra(meg).status() == 201
    expect_just_kopra_added(meg)
    expect meg.get("/draft").body
      == draft.replace(`"Kopra","ingredients":["zinc"]`, `"Kopra","ingredients":["copper"]`)

    expect is_conflict(meg.post("/editions", earlier), "stale_preview")
    expect release(meg).int_at("number") == 3
  })
}

test "a listing can make the first edition, which has no buyers" {
  with_server(() => {
    meg = log_in("meg")
    expect meg.put("/draft/buyers/nordic", `{"name":"Nordic","limits":{}}`).status() == 200
    listed = list_kopra(meg)
    expect listed.int_at("number") == 1 and listed.text_at("note") == ""
    expect meg.get("/editions/1").json_at("rules")
      == `{"products":{"kopra":{"name":"Kopra","ingredients":["copper"]}},"buyers":{}}`
    expect meg.get("/draft").text_at("buyers.nordic.name") == "Nordic"
  })
}

test "growers get their notices of a listing, and the draft has nothing more to release" {
  with_server(() => {
    (meg, ann, _, _) = packhouse()
    expect list_kopra(meg).status() == 201
    wait(5s)
    told = ann.get("/notices")
    expect told.int_at("items.size") == 1 and told.text_at("items.0.orchard_name") == "East"
    (products, market) = ("items.0.changes.products", "items.0.changes.markets.0")
    expect told.text_at("{products}.0.product") == "cuprox"
    expect told.int_at("{products}.0.before.remaining_applications") == 2
    expect told.int_at("{products}.0.after.remaining_applications") == 1
    expect told.json_at("{products}.1.before") == "null"
    expect told.int_at("{products}.1.after.remaining_applications") == 1
    expect told.text_at("{market}.buyer") == "nordic" and told.text_at("{market}.effect") == "eased"
    expect told.text_at("{market}.before.status") == "shut_out"
    expect told.text_at("{market}.after.status") == "open"
    expect is_conflict(release(meg), "no_changes")
  })
}

test "a listed product counts toward its ingredient's limit" {
  with_server(() => {
    (meg, ann, east, a) = packhouse()
    for on in ["2026-10-01", "2026-11-01"] { expect spray(ann, east, "cuprox", on).status() == 201 }
    expect list_kopra(meg).status() == 201
    expect ann.get(a).json_at("refusals.0")
      == `{"buyer":"nordic","objections":[{"reason":"over_limit","ingredient":"copper",`
        + `"applications":3,"max_applications":2}]}`
    guide = ann.get("{east}/guide")
    for at in 0..2 { expect guide.text_at("products.{at}.status") == "none_left" }
  })
}

test "a listed product isn't permitted if one of its ingredients has no rule" {
  with_server(() => {
    (meg, ann, east, a) = packhouse()
    expect list_product(meg, "kopra", "Kopra", ["copper", "zinc"]).status() == 201
    expect ann.get("{east}/guide").text_at("products.1.status") == "no_rule"
    expect ann.get("{east}/treatments").text_at("items.0.status") == "no_rule"
    for at in 0..2 {
      expect ann.get(a).json_at("refusals.{at}.objections")
        == `[{"reason":"no_rule","ingredient":"zinc"}]`
    }
  })
}

// Returns the reply to a request that has to leave the editions and the draft as they were.
fn refused(meg: TestClient, send: fn() -> Reply) -> Reply {
  (editions, draft) = (meg.get("/editions").body, meg.get("/draft").body)
  reply = send()
  expect meg.get("/editions").body == editions and meg.get("/draft").body == draft
  reply
}

test "only a manager lists a product, and only one that's new and well formed" {
  with_server(() => {
    (meg, ann, _, _) = packhouse()
    again = refused(meg, () => list_product(meg, "cuprox", "Cuprox", ["zinc"]))
    expect is_conflict(again, "already_listed")
    for caller in [new_person("tom", :technician), ann] {
      expect refused(meg, () => list_kopra(caller)).status() == 403
    }

    for bad in [
      kopra.replace(`"kopra"`, `"Kopra!"`),
      kopra.replace(`"Kopra"`, `" "`),
      kopra.replace(`"copper"`, ""),
      kopra.replace(`"copper"`, `"Copper"`),
      kopra.replace(`"copper"`, `"a","b","c","d","e","f","g","h","i"`),
      kopra.replace("]}", `],"note":"` + "n".repeat(2_001) + `"}`),
      kopra.replace("]}", `],"buyers":{}}`),
    ] {
      expect refused(meg, () => meg.post("/editions/products", bad)).status() == 400
    }
  })
}

test "a full draft has no room for a listing, unless it has that product" {
  set_time_limit(2m)
  with_server(() => {
    (meg, _, _, _) = packhouse()
    for i in 1..1_000 { draft_product(meg, "p{i}", "P", ["oil"]) }

    expect refused(meg, () => list_kopra(meg)).status() == 409
    expect list_product(meg, "p1", "P", ["copper"]).int_at("number") == 2
  })
}

test "a listing that would cost stored fruit a buyer has to go through a preview" {
  with_server(() => {
    (meg, ann, east, _) = packhouse()
    expect close_season(ann, east, "2026-12-20").status() == 200

    // Last season's Kopra has had its 30 days, but once it's listed, Pacific's wait runs to the
    // 10th.
    b = add_picking(ann, east, "2027-01-09")
    expect ann.get(b).json_at("buyers") == `["nordic","pacific"]`
    expect is_conflict(refused(meg, () => list_with_sulfur(meg)), "needs_preview")

    draft_product(meg, "kopra", "Kopra", ["sulfur"])
    expect meg.get("/draft/preview").int_at("bins_losing_buyers") == 10
    expect release(meg).status() == 201
  })
}

test "a listing is refused if it would delay a harvest, but not if the wait is over by then" {
  harvest_date = each("2027-01-09", "2027-01-10")
  with_server(() => {
    (meg, ann, east, _) = packhouse()
    expect close_season(ann, east, "2026-12-20").status() == 200
    expect ann.put(east, plan(["pacific"], harvest_date)).status() == 200
    if harvest_date == "2027-01-09" {
      expect is_conflict(refused(meg, () => list_with_sulfur(meg)), "needs_preview")
    } else {
      expect list_with_sulfur(meg).status() == 201
    }
  })
}

test "a listing that would cost stored fruit a buyer is still refused while a season is reopened" {
  with_server(() => {
    (meg, ann) = (first_edition(only_cuprox()), new_person("ann", :grower))
    for buyer in ["nordic", "pacific"] {
      draft_limit(meg, buyer, "zinc", max_applications: 2, waiting_days: 60)
    }

    expect release(meg).status() == 201
    east = add_east(ann, "2026-11-01", [("zinca", "2026-11-01")])
    expect close_season(ann, east, "2026-11-05", "2027-11-01").status() == 200
    expect pick(ann, east, "2026-12-20", 40).json_at("buyers") == `["nordic","pacific"]`
    expect is_conflict(list_product(meg, "zinca", "Zinca", ["zinc"]), "needs_preview")
    expect reopen_season(ann, east, "2026-11-05").status() == 200
    expect is_conflict(list_product(meg, "zinca", "Zinca", ["zinc"]), "needs_preview")
  })
}

test "bins that are written off don't hold up a listing" {
  with_server(() => {
    (meg, ann) = (first_edition(), new_person("ann", :grower))
    draft_limit(meg, "nordic", "zinc", max_applications: 2, waiting_days: 60)
    expect release(meg).status() == 201
    east = add_east(ann, "2026-11-01", [("zinca", "2026-11-01")])
    expect close_season(ann, east, "2026-11-05").status() == 200
    picking = add_picking(ann, east, "2026-12-20")
    expect is_conflict(list_product(meg, "zinca", "Zinca", ["zinc"]), "needs_preview")
    expect write_off(meg, picking).status() == 200
    expect list_product(meg, "zinca", "Zinca", ["zinc"]).status() == 201
  })
}

test "of two listings of one product at once, one goes ahead" {
  with_server(() => {
    (meg, _, _, _) = packhouse()
    replies = simulate(only: [], () => tasks.map_index(2, _ => list_kopra(meg)))
    expect replies.count(reply => reply.status() == 201) == 1
    expect replies.count(reply => is_conflict(reply, "already_listed")) == 1
  })
}

test "two products that are listed at once are both kept" {
  with_server(() => {
    (meg, _, _, _) = packhouse()
    replies = simulate(only: [], () => tasks.map_index(2, i => {
      if i == 0 { list_kopra(meg) } else { list_product(meg, "zinca", "Zinca", ["zinc"]) }
    }))

    expect replies.all(reply => reply.status() == 201)
    expect replies.map(reply => reply.int_at("number")).sorted() == [2, 3]
    third = json.decode<Rulebook>(meg.get("/editions/3").json_at("rules"))
    expect third.products.keys() == ["cuprox", "kopra", "zinca"]
  })
}

test "an edit to the draft that races a listing is kept, and isn't released" {
  with_server(() => {
    (meg, _, _, _) = packhouse()
    replies = simulate(only: [], () => tasks.map_index(2, i => {
      if i == 0 { list_kopra(meg) } else { meg.delete("/draft/buyers/pacific") }
    }))

    expect replies.map(reply => reply.status()) == [201, 204]
    expect_just_kopra_added(meg)
    draft = json.decode<Rulebook>(meg.get("/draft").body)
    expect draft.buyers.keys() == ["nordic"] and draft.products.has("kopra")
  })
}

test "a picking that races a listing never loses a buyer unseen" {
  with_server(() => {
    (meg, ann, east, _) = packhouse()
    expect close_season(ann, east, "2026-12-20").status() == 200
    replies = simulate(only: [], () => tasks.map_index(2, i => {
      if i == 0 { pick(ann, east, "2027-01-09") } else { list_with_sulfur(meg) }
    }))

    expect (replies[0].int_at("buyers.size"), replies[1].status()) is (2, 409) | (1, 201)
  })
}

test "through any crash, a listing reaches the edition, the draft and the notices, or none" {
  set_time_limit(5m)
  with_server(() => {
    (meg, ann, _, _) = packhouse()
    simulate(only: [:crash, :power_loss], () => {
      _ = list_kopra(meg)
      wait(5s)
    })

    was_saved = meg.get("/editions/2").status() == 200
    expect meg.get("/draft").contains("kopra") == was_saved
    expect list_kopra(meg).status() == if was_saved { 409 } else { 201 }
    expect_just_kopra_added(meg)
    expect becomes_true(5m, () => ann.get("/notices").int_at("items.size") == 1)
  })
}

// Days after December 1 for a spray, and after the 21st for a picking or a harvest.
type Offset = Int where 0 <= it <= 21

test "a listing is refused just when a preview of it shows harm" (
  sprayed: Offset,
  picked: Offset?,
  harvest: Offset,
  is_for_pacific: Bool,
  is_closed: Bool,
  has_sulfur: Bool,
) {
  set_time_limit(5m)
  with_server(() => {
    (meg, ann) = (first_edition(only_cuprox()), new_person("ann", :grower))
    east = add_orchard(ann, [], harvest_date: "2026-12-20")
    expect spray(ann, east, "kopra", december(sprayed)).status() == 201
    if is_closed { expect close_season(ann, east, "2026-12-20").status() == 200 }
    buyer = if is_for_pacific { "pacific" } else { "nordic" }
    expect ann.put(east, plan([buyer], december(20 + harvest))).status() == 200
    if picked is some(days) { _ = add_picking(ann, east, december(20 + days)) }

    draft_product(meg, "kopra", "Kopra", if has_sulfur { ["sulfur"] } else { ["copper"] })
    shown = meg.get("/draft/preview")
    totals = ["orchards_shut_out", "orchards_delayed", "orchards_stranded", "bins_losing_buyers"]
    listed = if has_sulfur { list_with_sulfur(meg) } else { list_kopra(meg) }
    if totals.any(total => shown.int_at(total) > 0) {
      expect is_conflict(listed, "needs_preview")
    } else {
      expect listed.status() == 201
    }
  })
}

fn december(days_after_the_first: Int) -> Text {
  day = samples.day("2026-12-01").plus_days(days_after_the_first) else panic("that's a date")
  "{day}"
}
