// Runs the built server on real sockets and files, with the largest rulebook that it allows.
import exec
import json
import unix
import web
import ./driver {
  add_orchard, buyer_count, code, draft_buyer, draft_products, release, send, spray, start,
  wait_for_notice,
}

fn main() {
  var server = start()
  api = driver.manager()
  draft_products(api)
  for buyer in 0..buyer_count { draft_buyer(api, buyer, max_applications: 3) }

  // One of the products is listed in one step.
  _ = api.request("/draft/products/{code(0)}", web.Request { method: "DELETE" })
  _ = release(api)
  driver.list_product(api, 0)
  orchard = add_orchard(api)
  spray(api, orchard, code(0))
  draft_buyer(api, buyer_count - 1, max_applications: 0)
  if release(api) != 1 { panic("the preview missed the orchard") }

  // The release and its notice outlast a kill.
  _ = exec.stop(server, :kill, 0s)
  server = start()
  wait_for_notice(api)
  guide = json.parse(api.get("/orchards/{orchard}/guide").body)
  if guide.at("products").item(0).at("status").text() != "none_left" { panic("the ban is lost") }

  // On Windows, :term is a kill.
  stopped = exec.stop(server, :term, 10s)
  if stopped is not :exited(0) and Process.system() is not :windows {
    panic("the server didn't stop cleanly")
  }
}
