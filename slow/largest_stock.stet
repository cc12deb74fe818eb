// Runs the built server with the largest rulebook, and an orchard that has all the pickings,
// shipments and treatments that it may. Every picking loses every buyer, both as the orchard stands
// and as closed, and every shipment is recalled.
import exec
import json
import tasks
import time
import web
import /test/driver {
  add_orchard, buyer_count, code, draft_buyer, draft_products, product_count, release, send, spray,
  wait_for_notice,
}

const picking_count = 1_000
const shipment_count = 100
const treatment_count = 10_000

// Returns the picking's id. Each is on its own day, after every treatment's wait.
fn pick_and_ship(api: web.Client, orchard: Str, number: Int) -> Text {
  picked_on = time.Date.parse("2020-02-01")?.plus_days(number) else panic("that's a date")
  body = json.object().put("picked_on", "{picked_on}").put("bins", 100_000).finish()
  id = send(api, "POST", "/orchards/{orchard}/pickings", body).at("id").text()
  for buyer in 0..shipment_count {
    order = json.object().put("buyer", code(buyer)).put("bins", 1).finish()
    _ = send(api, "POST", "/orchards/{orchard}/pickings/{id}/shipments", order)
  }

  id
}

// That season is before all of the records, so reopening it changes no buyer's answer.
fn close_and_reopen(api: web.Client, orchard: Str) {
  buyers = List.filled_by(buyer_count, code)
  plan = json.object().put("name", "East").put("buyers", buyers).put("harvest_date", "2019-06-01")
  _ = send(api, "PUT", "/orchards/{orchard}", plan.finish())
  closing = `{"last_picked":"2019-06-10","next_harvest_date":"2999-06-30"}`
  _ = send(api, "POST", "/orchards/{orchard}/seasons", closing)
  _ = send(api, "DELETE", "/orchards/{orchard}/seasons/2019-06-10", "")
}

fn timed_get(api: web.Client, path: Url) -> json.Doc {
  started = Clock.monotonic()
  reply = send(api, "GET", path, "")
  Console.print("{Clock.monotonic() - started} for {Str(path)}")
  reply
}

fn expect_items(page: json.Doc, count: Int) {
  if page.at("items").items().count() != count { panic("a list doesn't have {count} items") }
}

// Large items end a page before its limit.
fn count_pickings(api: web.Client, orchard: Str) -> Int {
  var from = "", count = 0
  loop {
    page = timed_get(api, "/orchards/{orchard}/pickings?limit=200&from={from}")
    count += page.at("items").items().count()
    from = page.at("next").opt_text() else return count
  }
}

fn main() {
  server = driver.start()
  api = driver.manager()
  draft_products(api)
  for buyer in 0..buyer_count { draft_buyer(api, buyer, max_applications: 999) }
  _ = release(api)
  orchard = add_orchard(api)
  close_and_reopen(api, orchard)
  pickings =
    tasks.map_index(picking_count, max_tasks: 8, number => pick_and_ship(api, orchard, number))
  for number in 1..treatment_count { spray(api, orchard, code(number % product_count)) }

  if count_pickings(api, orchard) != picking_count { panic("the list missed some pickings") }
  _ = timed_get(api, "/orchards/{orchard}/pickings/{pickings[0]}")
  _ = timed_get(api, "/orchards/{orchard}/guide")
  expect_items(timed_get(api, "/recalls"), 0)

  for buyer in 0..buyer_count { draft_buyer(api, buyer, max_applications: 0) }
  shown = timed_get(api, "/draft/preview")
  if shown.at("bins_stranded").int() != picking_count * (100_000 - shipment_count) {
    panic("the preview missed some bins")
  }

  _ = release(api)
  wait_for_notice(api)
  told = timed_get(api, "/notices")
  for way in ["changes", "as_closed"] {
    losses = told.at("items").item(0).at(way).at("pickings").items().count()
    if losses != picking_count { panic("the notice missed some pickings") }
  }

  _ = send(
    api,
    "POST",
    "/orchards/{orchard}/pickings/{pickings[0]}/write-off",
    `{"reason":"Juiced"}`,
  )

  spray(api, orchard, "brew")
  expect_items(timed_get(api, "/recalls?limit=200"), 200)
  expect_items(
    timed_get(api, "/orchards/{orchard}/pickings/{pickings[0]}/shipments?limit=200"),
    100,
  )
  _ = exec.stop(server, :kill, 0s)
}
