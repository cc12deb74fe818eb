// What the scripts share. Each starts in an empty folder, with the built program's path in PROGRAM
// and its address in URL.
import clock
import exec
import json
import settings
import web

pub const buyer_count = 100
pub const product_count = 1_000

// Starts the server, and waits until it says that it's ready.
pub fn start() -> exec.Child {
  program = settings.program("PROGRAM") else panic("PROGRAM isn't set")
  options = exec.Start {
    env: [
      exec.Variable { name: "MANAGER_NAME", value: "meg" },
      exec.Variable { name: "MANAGER_PASSWORD", value: "a long password" },
    ],
    output: :pipe,
    overrides: exec.any_environment(),
  }

  :started(server) = exec.start(program, options) else panic("the server didn't start")
  if Exec.stream(server, :output)?.next() is none { panic("the server didn't start") }
  server
}

pub fn send(api: web.Client, method: Str, path: Url, body: Str) -> json.Doc {
  // A large release takes longer than the usual limit, and other writes wait for it.
  request = web.Request { method, body: :bytes("application/json", body), timeout: 5m }
  json.parse(api.request(path, request).body)
}

// The longest code there may be.
pub fn code(number: Int) -> Text { number.zero_pad(64) }

// A client who is signed in as the first manager.
pub fn manager() -> web.Client {
  url = settings.url("URL") else panic("URL isn't set")
  var api = web.Client { site: web.site(url) }
  login = send(api, "POST", "/login", `{"name":"meg","password":"a long password"}`)
  api.auth = web.bearer_from_secret(login.at("token").text(), url)
  api
}

fn ingredients_of(product: Int) -> List<Text> {
  List.filled_by(8, i => code((product + i) % product_count))
}

pub fn list_product(api: web.Client, product: Int) {
  body = json.object()
    .put("product", code(product))
    .put("name", "Spray")
    .put("ingredients", ingredients_of(product))
  _ = send(api, "POST", "/editions/products", body.finish())
}

pub fn draft_products(api: web.Client) {
  for product in 0..product_count {
    body = json.object().put("name", "Spray").put("ingredients", ingredients_of(product)).finish()
    _ = send(api, "PUT", "/draft/products/{code(product)}", body)
  }
}

pub fn draft_buyer(api: web.Client, buyer: Int, max_applications: Int) {
  var limits = json.object()
  for ingredient in 0..product_count {
    limit = json.object().put("max_applications", max_applications).put("waiting_days", 7)
    limits = limits.object(code(ingredient), limit)
  }

  body = json.object().put("name", "Buyer").object("limits", limits).finish()
  _ = send(api, "PUT", "/draft/buyers/{code(buyer)}", body)
}

// Adds an orchard that's meant for every buyer, and returns its id.
pub fn add_orchard(api: web.Client) -> Text {
  buyers = List.filled_by(buyer_count, code)
  plan = json.object().put("name", "East").put("buyers", buyers).put("harvest_date", "2999-06-30")
  send(api, "POST", "/orchards", plan.finish()).at("id").text()
}

pub fn spray(api: web.Client, orchard: Str, product: Str) {
  treatment = json.object().put("product", product).put("applied_on", "2020-01-01").finish()
  _ = send(api, "POST", "/orchards/{orchard}/treatments", treatment)
}

// Reads every page of the preview, and returns how many orchards it said would be shut out.
pub fn release(api: web.Client) -> Int {
  var from = ""
  loop {
    page = json.parse(api.get("/draft/preview?from={from}").body)
    if page.at("next").opt_text() is some(next) {
      from = next
      continue
    }

    body = json.object().put("fingerprint", page.at("fingerprint").text()).finish()
    _ = send(api, "POST", "/editions", body)
    return page.at("orchards_shut_out").int()
  }
}

pub fn wait_for_notice(api: web.Client) {
  for _ in 0..300 {
    if json.parse(api.get("/notices").body).at("items").items().count() == 1 { return }
    _ = clock.Timer.sleep(100ms)
  }

  panic("the notice never came")
}
