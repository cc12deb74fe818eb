// Runs the built server with a grower who has as many orchards as they may, each refused by every
// buyer for more reasons than a refusal shows.
import exec
import tasks
import ./driver { add_orchard, buyer_count, code, release, send, spray }

const orchard_count = 1_000

fn main() {
  server = driver.start()
  api = driver.manager()
  for buyer in 0..buyer_count {
    _ = send(api, "PUT", "/draft/buyers/{code(buyer)}", `{"name":"Buyer","limits":{}}`)
  }

  _ = release(api)
  tasks.each_index(orchard_count, max_tasks: 8, _ => {
    orchard = add_orchard(api)
    for product in 0..21 { spray(api, orchard, code(product)) }
  })

  _ = send(api, "PUT", "/draft/products/cuprox", `{"name":"Cuprox","ingredients":["copper"]}`)
  _ = release(api)
  _ = exec.stop(server, :kill, 0s)
}
