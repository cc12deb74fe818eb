// Runs the built server on real sockets and files, with the largest rulebook that it allows.
import exec
import json
import unix
import web
import ./driver { add_orchard, buyer_count, code, release, send, spray, start, wait_for_notice }

const product_count = 1_000

fn draft_products(api: web.Client) {
  for product in 0..product_count {
    ingredients = List.filled_by(8, i => code((product + i) % product_count))
    body = json.object().put("name", "Spray").put("ingredients", ingredients).finish()
    _ = send(api, "PUT", "/draft/products/{code(product)}", body)
  }
}

fn draft_buyer(api: web.Client, buyer: Int, max_applications: Int) {
  var limits = json.object()
  for ingredient in 0..product_count {
    limit = json.object().put("max_applications", max_applications).put("waiting_days", 7)
    limits = limits.object(code(ingredient), limit)
  }

  body = json.object().put("name", "Buyer").object("limits", limits).finish()
  _ = send(api, "PUT", "/draft/buyers/{code(buyer)}", body)
}

fn main() {
  var server = start()
  api = driver.manager()
  draft_products(api)
  for buyer in 0..buyer_count { draft_buyer(api, buyer, max_applications: 3) }
  _ = release(api)
  orchard = add_orchard(api)
  spray(api, orchard, code(0))
  draft_buyer(api, buyer_count - 1, max_applications: 0)
  if release(api) != 1 { panic("the preview missed the orchard") }

  // The release and its notice outlast a kill.
  _ = exec.stop(server, :kill, 0s)
  server = start()
  wait_for_notice(api)
  guide = json.parse(api.get("/orchards/{orchard}/guide").body)
  if guide.at("products").item(0).at("status").text() != "none_left" { panic("the ban is lost") }

  // On Windows, :term is a kill.
  stopped = exec.stop(server, :term, 10s)
  if stopped is not :exited(0) and Process.system() is not :windows {
    panic("the server didn't stop cleanly")
  }
}
