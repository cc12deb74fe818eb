// Runs the built server with the orchard that draws the most objections: it's meant for every
// buyer, and each of its treatments names another unlisted product.
import exec
import /test/driver { add_orchard, buyer_count, code, release, send, spray, wait_for_notice }

const treatment_count = 10_000

fn main() {
  server = driver.start()
  api = driver.manager()
  for buyer in 0..buyer_count {
    _ = send(api, "PUT", "/draft/buyers/{code(buyer)}", `{"name":"Buyer","limits":{}}`)
  }

  _ = release(api)
  orchard = add_orchard(api)
  for product in 0..treatment_count { spray(api, orchard, code(product)) }

  // Listing the last of them changes every buyer's objections.
  product = `{"name":"Spray","ingredients":["copper"]}`
  _ = send(api, "PUT", "/draft/products/{code(treatment_count - 1)}", product)
  _ = release(api)
  wait_for_notice(api)
  _ = api.get("/orchards/{orchard}/guide")
  _ = exec.stop(server, :kill, 0s)
}
