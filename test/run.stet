// Runs the built server on real sockets and files, with the largest rulebook that it allows. It
// starts in an empty folder, with the program's path in PROGRAM and its address in URL.
import clock
import exec
import json
import settings
import unix
import web

const product_count = 1_000
const buyer_count = 100

// Starts the server, and waits until it says that it's ready.
fn start() -> exec.Child {
  program = settings.program("PROGRAM") else panic("PROGRAM isn't set")
  options = exec.Start {
    env: [
      exec.Variable { name: "MANAGER_NAME", value: "meg" },
      exec.Variable { name: "MANAGER_PASSWORD", value: "a long password" },
    ],
    output: :pipe,
    overrides: exec.any_environment(),
  }

  :started(server) = exec.start(program, options) else panic("the server didn't start")
  if Exec.stream(server, :output)?.next() is none { panic("the server didn't start") }
  server
}

fn send(api: web.Client, method: Str, path: Url, body: Str) -> json.Doc {
  json.parse(api.request(path, web.Request { method, body: :bytes("application/json", body) }).body)
}

// The longest code there may be.
fn code(number: Int) -> Text { number.zero_pad(64) }

fn draft_products(api: web.Client) {
  for product in 0..product_count {
    ingredients = List.filled_by(8, i => code((product + i) % product_count))
    body = json.object().put("name", "Spray").put("ingredients", ingredients).finish()
    _ = send(api, "PUT", "/draft/products/{code(product)}", body)
  }
}

fn draft_buyer(api: web.Client, buyer: Int, max_applications: Int) {
  var limits = json.object()
  for ingredient in 0..product_count {
    limit = json.object().put("max_applications", max_applications).put("waiting_days", 7)
    limits = limits.object(code(ingredient), limit)
  }

  body = json.object().put("name", "Buyer").object("limits", limits).finish()
  _ = send(api, "PUT", "/draft/buyers/{code(buyer)}", body)
}

// Returns how many orchards the preview said would be shut out.
fn release(api: web.Client) -> Int {
  preview = json.parse(api.get("/draft/preview").body)
  body = json.object().put("fingerprint", preview.at("fingerprint").text()).finish()
  _ = send(api, "POST", "/editions", body)
  preview.at("orchards_shut_out").int()
}

// Adds an orchard that's meant for every buyer and has been sprayed once, and returns its id.
fn add_orchard(api: web.Client) -> Text {
  buyers = List.filled_by(buyer_count, code)
  plan = json.object().put("name", "East").put("buyers", buyers).put("harvest_date", "2999-06-30")
  id = send(api, "POST", "/orchards", plan.finish()).at("id").text()
  treatment = json.object().put("product", code(0)).put("applied_on", "2020-01-01").finish()
  _ = send(api, "POST", "/orchards/{id}/treatments", treatment)
  id
}

fn wait_for_notice(api: web.Client) {
  for _ in 0..300 {
    if json.parse(api.get("/notices").body).at("items").items().count() == 1 { return }
    _ = clock.Timer.sleep(100ms)
  }

  panic("the notice never came")
}

fn main() {
  url = settings.url("URL") else panic("URL isn't set")
  var api = web.Client { site: web.site(url) }, server = start()
  login = send(api, "POST", "/login", `{"name":"meg","password":"a long password"}`)
  api.auth = web.bearer_from_secret(login.at("token").text(), url)

  draft_products(api)
  for buyer in 0..buyer_count { draft_buyer(api, buyer, max_applications: 3) }
  _ = release(api)
  orchard = add_orchard(api)
  draft_buyer(api, buyer_count - 1, max_applications: 0)
  if release(api) != 1 { panic("the preview missed the orchard") }

  // The release and its notice outlast a kill.
  _ = exec.stop(server, :kill, 0s)
  server = start()
  wait_for_notice(api)
  guide = json.parse(api.get("/orchards/{orchard}/guide").body)
  if guide.at("products").item(0).at("status").text() != "none_left" { panic("the ban is lost") }

  // On Windows, :term is a kill.
  stopped = exec.stop(server, :term, 10s)
  if stopped is not :exited(0) and Process.system() is not :windows {
    panic("the server didn't stop cleanly")
  }
}
