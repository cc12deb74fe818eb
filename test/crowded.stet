// Runs the built server with a grower who has as many orchards as they may, each refused by every
// buyer for more reasons than a refusal shows. Treatments keep coming in during a listing
// and a release.
import clock
import exec
import tasks
import web
import ./driver { add_orchard, buyer_count, code, release, send, spray }

const orchard_count = 1_000

// An orchard with no buyers is in no preview, so these treatments don't make one stale.
fn keep_recording(api: web.Client) {
  plan = `{"name":"West","buyers":[],"harvest_date":"2999-06-30"}`
  orchard = send(api, "POST", "/orchards", plan).at("id").text()
  while not tasks.is_canceled() {
    spray(api, orchard, "cuprox")
    _ = clock.Timer.sleep(200ms)
  }
}

// All of the refused orchards have had the product that's listed.
fn list_and_release(api: web.Client) {
  driver.list_product(api, 0)
  _ = release(api)
}

fn main() {
  server = driver.start()
  api = driver.manager()
  for buyer in 0..buyer_count {
    _ = send(api, "PUT", "/draft/buyers/{code(buyer)}", `{"name":"Buyer","limits":{}}`)
  }

  _ = release(api)

  // `keep_recording` adds the last.
  tasks.each_index(orchard_count - 1, max_tasks: 8, _ => {
    orchard = add_orchard(api)
    for product in 0..21 { spray(api, orchard, code(product)) }
  })

  _ = send(api, "PUT", "/draft/products/cuprox", `{"name":"Cuprox","ingredients":["copper"]}`)
  _ = tasks.race(
    () => list_and_release(api) catch e { panic("a release failed: {e}") },
    () => keep_recording(api) catch e {
      if not tasks.is_canceled() { panic("a write failed: {e}") }
    },
  )

  _ = exec.stop(server, :kill, 0s)
}
