import tasks
import server/scenarios { TestClient }
import ./scenes {
  Intent, add_east, approval, buyers_for, draft_limit, draft_product, first_edition, is_conflict,
  new_person, pick, plan, ship, spray, void_record, with_server,
}

with scenarios

const copper_wait = "rules.buyers.nordic.limits.copper.waiting_days"

test "an edition keeps what the draft said when it was released" {
  with_server(() => {
    (meg, ann) = (first_edition(), new_person("ann", :grower))
    draft_limit(meg, "nordic", "copper", max_applications: 2, waiting_days: 60)
    expect ann.get("/editions/2").status() == 404
    expect scenes.release(meg).int_at("number") == 2
    expect ann.get("/editions/1").int_at(copper_wait) == 7
    expect ann.get("/editions/2").int_at(copper_wait) == 60

    newest = ann.get("/editions?limit=1")
    expect newest.int_at("items.0.number") == 2
    expect ann.get("/editions?from={newest.text_at("next")}").int_at("items.0.number") == 1
  })
}

test "a technician can't release" {
  with_server(() => {
    expect scenes.release(new_person("tom", :technician)).status() == 403
  })
}

test "a draft is released once, even by two requests at the same time" {
  with_server(() => {
    meg = first_edition()
    expect is_conflict(scenes.release(meg), "no_changes")
    draft_limit(meg, "nordic", "copper", max_applications: 1, waiting_days: 7)
    statuses = simulate(only: [], () => tasks.map_index(2, _ => scenes.release(meg).status()))
    expect statuses.has(201) and statuses.has(409)
  })
}

test "a product can be removed only until it has been released" {
  with_server(() => {
    meg = first_edition()
    draft_product(meg, "new", "New", ["oil"])
    expect meg.delete("/draft/products/new").status() == 204
    expect meg.delete("/draft/products/new").status() == 404
    expect meg.delete("/draft/products/duo").status() == 409
  })
}

type Block = east | west
type Product = cuprox | duo | spino

type Record =
  | spray(Block, Product)
  | late_spray(Block)
  | void(Block)
  | plan(Block, Intent, Bool)
  | pick(Block, Bool)
  | ship(Block, Bool)
  | void_picking(Block)

type Records = List<Record> where it.size <= 4

fn enter(meg: TestClient, ann: TestClient, orchards: [Text], record: Record) {
  _ = match record {
    :spray(block, product) => spray(ann, orchards[Int(block)], product.name, "2027-01-05")
    :late_spray(block) => spray(ann, orchards[Int(block)], "cuprox", "2027-02-01")
    :void(block) => {
      path = "{orchards[Int(block)]}/treatments"
      void_record(ann, "{path}/{ann.get(path).text_at("items.0.id")}")
    }
    :plan(block, intent, is_later) => {
      harvest_date = if is_later { "2027-08-01" } else { "2027-06-30" }
      ann.put(orchards[Int(block)], plan(buyers_for(intent), harvest_date, name: intent.name))
    }
    :pick(block, is_later) =>
      pick(ann, orchards[Int(block)], if is_later { "2027-03-01" } else { "2027-01-20" })
    :ship(block, is_all) => ship(
      meg,
      newest_picking(ann, orchards[Int(block)]) else return,
      "nordic",
      if is_all { 10 } else { 5 },
    )
    :void_picking(block) => void_record(ann, newest_picking(ann, orchards[Int(block)]) else return)
  }
}

fn newest_picking(ann: TestClient, orchard: Str) -> Text? {
  page = ann.get("{orchard}/pickings")
  if page.int_at("items.size") == 0 { return none }
  "{orchard}/pickings/{page.text_at("items.0.id")}"
}

// The fruit that a preview says would be delayed, shut out or stranded, or would lose a buyer.
fn harm_in(page: scenarios.Reply) -> Set<Text> {
  var harm = Set<Text>()
  for line in json.parse(page.body).at("orchards").items() {
    orchard = line.at("orchard").text()
    if line.at("stranded").bool() { harm.add("{orchard} is stranded") }
    for loss in line.at("pickings").items() {
      picking = loss.at("picking").text()
      if loss.at("stranded").bool() { harm.add("{picking} is stranded") }
      for buyer in loss.at("lost_buyers").items() { harm.add("{picking} loses {buyer.text()}") }
    }

    for market in line.at("markets").items() {
      (buyer, effect) = (market.at("buyer").text(), market.at("effect").text())
      if effect == "shut_out" { harm.add("{orchard} loses {buyer}") }
      if effect == "delayed" {
        harm.add(
          "{orchard} waits for {buyer} to {market.at("after").at("earliest_harvest").text()}"
        )
      }
    }
  }

  harm
}

type Tightening = one_spray | ban | long_wait

fn tighten(meg: TestClient, buyer: Text, tightening: Tightening) {
  match tightening {
    :one_spray => draft_limit(meg, buyer, "copper", max_applications: 1, waiting_days: 7)
    :ban => draft_limit(meg, buyer, "copper", max_applications: 0, waiting_days: 7)
    :long_wait => draft_limit(meg, buyer, "copper", max_applications: 2, waiting_days: 200)
  }
}

test "a release is refused just when its harm isn't what the preview showed" (
  nordic: Tightening,
  pacific: Tightening,
  earlier: Records,
  later: Records,
) {
  set_time_limit(5m)
  with_server(() => {
    (meg, ann) = (first_edition(), new_person("ann", :grower))
    orchards = [add_east(ann), add_east(ann)]
    for record in [Record.plan(:west, :both, false)] + earlier { enter(meg, ann, orchards, record) }
    tighten(meg, "nordic", nordic)
    tighten(meg, "pacific", pacific)

    shown = meg.get("/draft/preview")
    var is_stale = false
    for record in later {
      enter(meg, ann, orchards, record)
      now = meg.get("/draft/preview")
      is_stale = harm_in(now) != harm_in(shown)
      expect is_stale == (now.text_at("fingerprint") != shown.text_at("fingerprint"))
    }

    expect meg.post("/editions", approval(shown)).status() == if is_stale { 409 } else { 201 }
  })
}
