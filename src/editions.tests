import tasks
import server/scenarios { TestClient }
import ./scenes {
  Intent, add_east, add_orchard, add_picked_east, add_picking, approval, buyers_for, close_season,
  draft_limit, draft_product, first_edition, is_conflict, new_person, pick, plan, ship, spray,
  void_record, with_server,
}

with scenarios

const copper_wait = "rules.buyers.nordic.limits.copper.waiting_days"

test "an edition keeps what the draft said when it was released" {
  with_server(() => {
    (meg, ann) = (first_edition(), new_person("ann", :grower))
    draft_limit(meg, "nordic", "copper", max_applications: 2, waiting_days: 60)
    expect ann.get("/editions/2").status() == 404
    expect scenes.release(meg).int_at("number") == 2
    expect ann.get("/editions/1").int_at(copper_wait) == 7
    expect ann.get("/editions/2").int_at(copper_wait) == 60

    newest = ann.get("/editions?limit=1")
    expect newest.int_at("items.0.number") == 2
    expect ann.get("/editions?from={newest.text_at("next")}").int_at("items.0.number") == 1
  })
}

test "a technician can't release" {
  with_server(() => {
    expect scenes.release(new_person("tom", :technician)).status() == 403
  })
}

test "a draft is released once, even by two requests at the same time" {
  with_server(() => {
    meg = first_edition()
    expect is_conflict(scenes.release(meg), "no_changes")
    draft_limit(meg, "nordic", "copper", max_applications: 1, waiting_days: 7)
    statuses = simulate(only: [], () => tasks.map_index(2, _ => scenes.release(meg).status()))
    expect statuses.has(201) and statuses.has(409)
  })
}

test "a product can be removed only until it has been released" {
  with_server(() => {
    meg = first_edition()
    draft_product(meg, "new", "New", ["oil"])
    expect meg.delete("/draft/products/new").status() == 204
    expect meg.delete("/draft/products/new").status() == 404
    expect meg.delete("/draft/products/duo").status() == 409
  })
}

test "a release is refused if the draft or its effects have changed since the preview" {
  with_server(() => {
    (meg, ann) = (first_edition(), new_person("ann", :grower))
    orchard = add_orchard(ann, ["nordic"])
    draft_limit(meg, "nordic", "copper", max_applications: 1, waiting_days: 7)
    before_ban = approval(meg.get("/draft/preview"))
    draft_limit(meg, "nordic", "copper", max_applications: 0, waiting_days: 7)
    expect is_conflict(meg.post("/editions", before_ban), "stale_preview")

    before_spray = approval(meg.get("/draft/preview"))
    _ = spray(ann, orchard, "cuprox")
    expect is_conflict(meg.post("/editions", before_spray), "stale_preview")

    // This one takes away Pacific, the last other buyer, so the orchard is now stranded.
    with_other_buyer = approval(meg.get("/draft/preview"))
    _ = spray(ann, orchard, "spino")
    expect is_conflict(meg.post("/editions", with_other_buyer), "stale_preview")

    // A treatment that makes no difference doesn't hold the release up.
    latest = approval(meg.get("/draft/preview"))
    _ = spray(ann, add_orchard(ann, ["nordic"]), "spino")
    expect meg.post("/editions", latest).status() == 201
  })
}

test "records that leave the revision's harm as it was don't hold up the release" {
  with_server(() => {
    (meg, ann) = (first_edition(), new_person("ann", :grower))
    (east, west) = (add_east(ann), add_orchard(ann, ["pacific"], "West"))
    for date in 1..=4 { _ = spray(ann, west, "cuprox", "2026-12-0{date}") }
    draft_limit(meg, "nordic", "copper", max_applications: 0, waiting_days: 7)
    approved = approval(meg.get("/draft/preview"))

    for orchard in [west, east] {
      expect spray(ann, orchard, "cuprox", "2027-01-08").status() == 201
    }

    expect ann.put(east, plan(["nordic"], name: "Far East")).status() == 200
    expect meg.post("/editions", approved).status() == 201
  })
}

type Upset = later_spray | voiding | new_orchard

test "a delay that grows, ends or reaches another orchard makes a preview stale" {
  upset = each(Upset.all)
  with_server(() => {
    (meg, ann) = (first_edition(), new_person("ann", :grower))
    east = add_east(ann)
    draft_limit(meg, "nordic", "copper", max_applications: 2, waiting_days: 200)
    shown = meg.get("/draft/preview")
    expect shown.text_at("orchards.0.markets.0.after.earliest_harvest") == "2027-07-24"

    treatment = ann.get("{east}/treatments").text_at("items.0.id")
    match upset {
      :later_spray => _ = spray(ann, east, "cuprox", "2027-01-06")
      :voiding => _ = void_record(ann, "{east}/treatments/{treatment}")
      :new_orchard => _ = add_east(ann)
    }

    expect is_conflict(meg.post("/editions", approval(shown)), "stale_preview")
  })
}

type Move = ship_some | ship_the_rest | void_one | pick_more

test "a preview is stale once other pickings lose buyers, but not for a number of bins" {
  move = each(Move.all)
  with_server(() => {
    (meg, ann) = (first_edition(), new_person("ann", :grower))
    (east, a, b) = add_picked_east(ann)
    expect ship(meg, a, "nordic", 25).status() == 201
    expect close_season(ann, east, "2026-12-22").status() == 200
    draft_limit(meg, "nordic", "copper", max_applications: 0, waiting_days: 30)
    approved = approval(meg.get("/draft/preview"))
    match move {
      :ship_some => expect ship(meg, a, "nordic", 5).status() == 201
      :ship_the_rest => expect ship(meg, a, "nordic", 15).status() == 201
      :void_one => expect void_record(ann, b).status() == 200
      :pick_more => _ = add_picking(ann, east, "2026-12-23")
    }

    reply = meg.post("/editions", approved)
    if move is :ship_some {
      expect reply.status() == 201
    } else {
      expect is_conflict(reply, "stale_preview")
    }
  })
}

test "a picking that races a release never loses a buyer unseen" {
  with_server(() => {
    (meg, ann) = (first_edition(), new_person("ann", :grower))
    east = add_east(ann)
    draft_limit(meg, "nordic", "copper", max_applications: 0, waiting_days: 7)
    approved = approval(meg.get("/draft/preview"))
    replies = simulate(only: [], () => tasks.map_index(2, i => {
      if i == 0 { pick(ann, east, "2027-03-01") } else { meg.post("/editions", approved) }
    }))

    expect (replies[0].int_at("buyers.size"), replies[1].status()) is (2, 409) | (1, 201)
  })
}

test "a treatment that races a release is never shut out unseen" {
  with_server(() => {
    (meg, ann) = (first_edition(), new_person("ann", :grower))
    orchard = add_orchard(ann, ["nordic"])
    draft_limit(meg, "nordic", "copper", max_applications: 0, waiting_days: 7)
    approved = approval(meg.get("/draft/preview"))
    replies = simulate(only: [], () => tasks.map_index(2, i => {
      if i == 0 { spray(ann, orchard, "cuprox") } else { meg.post("/editions", approved) }
    }))

    expect (replies[0].text_at("status"), replies[1].status()) is ("permitted", 409)
      | ("over_limit", 201)
  })
}

type Block = east | west
type Product = cuprox | duo | spino

type Record =
  | spray(Block, Product)
  | late_spray(Block)
  | void(Block)
  | plan(Block, Intent, Bool)
  | pick(Block, Bool)
  | ship(Block, Bool)
  | void_picking(Block)

type Records = List<Record> where it.size <= 4

fn enter(meg: TestClient, ann: TestClient, orchards: [Text], record: Record) {
  _ = match record {
    :spray(block, product) => spray(ann, orchards[Int(block)], product.name, "2027-01-05")
    :late_spray(block) => spray(ann, orchards[Int(block)], "cuprox", "2027-02-01")
    :void(block) => {
      path = "{orchards[Int(block)]}/treatments"
      void_record(ann, "{path}/{ann.get(path).text_at("items.0.id")}")
    }
    :plan(block, intent, is_later) => {
      harvest_date = if is_later { "2027-08-01" } else { "2027-06-30" }
      ann.put(orchards[Int(block)], plan(buyers_for(intent), harvest_date, name: intent.name))
    }
    :pick(block, is_later) =>
      pick(ann, orchards[Int(block)], if is_later { "2027-03-01" } else { "2027-01-20" })
    :ship(block, is_all) => ship(
      meg,
      newest_picking(ann, orchards[Int(block)]) else return,
      "nordic",
      if is_all { 10 } else { 5 },
    )
    :void_picking(block) => void_record(ann, newest_picking(ann, orchards[Int(block)]) else return)
  }
}

fn newest_picking(ann: TestClient, orchard: Str) -> Text? {
  page = ann.get("{orchard}/pickings")
  if page.int_at("items.size") == 0 { return none }
  "{orchard}/pickings/{page.text_at("items.0.id")}"
}

// The fruit that a preview says would be delayed, shut out or stranded, or would lose a buyer.
fn harm_in(page: scenarios.Reply) -> Set<Text> {
  var harm = Set<Text>()
  for line in json.parse(page.body).at("orchards").items() {
    orchard = line.at("orchard").text()
    if line.at("stranded").bool() { harm.add("{orchard} is stranded") }
    for loss in line.at("pickings").items() {
      picking = loss.at("picking").text()
      if loss.at("stranded").bool() { harm.add("{picking} is stranded") }
      for buyer in loss.at("lost_buyers").items() { harm.add("{picking} loses {buyer.text()}") }
    }

    for market in line.at("markets").items() {
      (buyer, effect) = (market.at("buyer").text(), market.at("effect").text())
      if effect == "shut_out" { harm.add("{orchard} loses {buyer}") }
      if effect == "delayed" {
        harm.add(
          "{orchard} waits for {buyer} to {market.at("after").at("earliest_harvest").text()}"
        )
      }
    }
  }

  harm
}

type Tightening = one_spray | ban | long_wait

fn tighten(meg: TestClient, buyer: Text, tightening: Tightening) {
  match tightening {
    :one_spray => draft_limit(meg, buyer, "copper", max_applications: 1, waiting_days: 7)
    :ban => draft_limit(meg, buyer, "copper", max_applications: 0, waiting_days: 7)
    :long_wait => draft_limit(meg, buyer, "copper", max_applications: 2, waiting_days: 200)
  }
}

test "a release is refused just when its harm isn't what the preview showed" (
  nordic: Tightening,
  pacific: Tightening,
  earlier: Records,
  later: Records,
) {
  set_time_limit(5m)
  with_server(() => {
    (meg, ann) = (first_edition(), new_person("ann", :grower))
    orchards = [add_east(ann), add_east(ann)]
    for record in [Record.plan(:west, :both, false)] + earlier { enter(meg, ann, orchards, record) }
    tighten(meg, "nordic", nordic)
    tighten(meg, "pacific", pacific)

    shown = meg.get("/draft/preview")
    var is_stale = false
    for record in later {
      enter(meg, ann, orchards, record)
      now = meg.get("/draft/preview")
      is_stale = harm_in(now) != harm_in(shown)
      expect is_stale == (now.text_at("fingerprint") != shown.text_at("fingerprint"))
    }

    expect meg.post("/editions", approval(shown)).status() == if is_stale { 409 } else { 201 }
  })
}
