// Helpers for the tests that run the real server on a simulated network, disk and clock. Each scene
// begins on 2027-03-01, just after 09:00 UTC.
import json
import server/scenarios { Reply, TestClient, anonymous, as_user }
import ./main
import ./roles { Role }
import ./rulebook { Buyer, Code, Ingredients, Limit, Name, Product, Rulebook }
import ./samples

// The packhouse is two hours ahead of UTC.
const environment = [
  "MANAGER_NAME=meg",
  "MANAGER_PASSWORD=meg password",
  "TIME_ZONE=Africa/Johannesburg",
]

pub fn with_server(scene: fn()) { scenarios.run(main.main, settings: environment, scene) }

pub fn is_conflict(reply: Reply, code: Str) -> Bool {
  reply.status() == 409 and reply.text_at("error") == code
}

// The id of the orchard or record that has this path.
pub fn id_in(path: Str) -> Str { path.cut_last('/').1 else panic("that's a path") }

pub fn log_in(name: Str) -> TestClient {
  as_user(name)
    .with_login(anonymous().post("/login", "name={name}&password={name}+password", :form))
}

pub fn id_of(name: Str) -> Text {
  anonymous().post("/login", "name={name}&password={name}+password", :form).text_at("id")
}

pub fn accept(invitation: Reply, name: Str) -> Reply {
  body = json.object().put("code", invitation.text_at("code")).put("password", "{name} password")
  anonymous().post("/accept", body.finish())
}

pub fn new_person(name: Str, role: Role) -> TestClient {
  meg = log_in("meg")
  invitation = meg.post("/people", json.object().put("name", name).finish())
  expect accept(invitation, name).status() == 204
  body = json.object().put("role", role.name).put("disabled", false).finish()
  expect meg.put("/people/{invitation.text_at("id")}", body).status() == 200
  log_in(name)
}

// The body that releases the draft which this preview showed.
pub fn approval(preview: Reply) -> Text {
  json.object()
    .put("fingerprint", preview.text_at("fingerprint"))
    .put("note", "New limits")
    .finish()
}

// A preview's totals of the orchards that are shut out, delayed and stranded.
pub fn orchard_totals(page: Reply) -> (Int, Int, Int) {
  (
    page.int_at("orchards_shut_out"),
    page.int_at("orchards_delayed"),
    page.int_at("orchards_stranded"),
  )
}

// A preview's totals of the bins that lose a buyer, and of those that are stranded.
pub fn bin_totals(page: Reply) -> (Int, Int) {
  (page.int_at("bins_losing_buyers"), page.int_at("bins_stranded"))
}

pub fn release(manager: TestClient) -> Reply {
  manager.post("/editions", approval(manager.get("/draft/preview")))
}

pub fn list_product(
  manager: TestClient,
  product: Str,
  name: Str,
  ingredients: List<Text>,
) -> Reply {
  body = json.object().put("product", product).put("name", name).put("ingredients", ingredients)
  manager.post("/editions/products", body.put("note", "New label").finish())
}

// Releases the rulebook as edition 1, and returns the manager.
pub fn first_edition(rules: Rulebook = samples.rules()) -> TestClient {
  meg = log_in("meg")
  for code, product in rules.products {
    draft_product(meg, code, product.name, product.ingredients)
  }

  for code, buyer in rules.buyers {
    expect meg.put("/draft/buyers/{code}", json.encode(buyer)).status() == 200
  }

  expect release(meg).status() == 201
  meg
}

pub fn draft_product(staff: TestClient, product: Str, name: Name, ingredients: Ingredients) {
  drafted = json.encode(Product { name, ingredients })
  expect staff.put("/draft/products/{product}", drafted).status() == 200
}

pub fn drafted_buyer(staff: TestClient, buyer: Code) -> Buyer {
  json.try_decode<Buyer>(staff.get("/draft").json_at("buyers.{buyer}")) else panic("that's a buyer")
}

pub fn draft_limit(
  staff: TestClient,
  buyer: Code,
  ingredient: Code,
  max_applications: Int,
  waiting_days: Int,
) {
  var drafted = drafted_buyer(staff, buyer)
  drafted.limits[ingredient] = Limit { max_applications, waiting_days }
  expect staff.put("/draft/buyers/{buyer}", json.encode(drafted)).status() == 200
}

pub fn draft_name(staff: TestClient, buyer: Code, name: Name) {
  drafted = Buyer { ..drafted_buyer(staff, buyer), name }
  expect staff.put("/draft/buyers/{buyer}", json.encode(drafted)).status() == 200
}

// Whom an orchard is meant for, in a test that draws its plans.
pub type Intent = nobody | nordic | pacific | both | both_reversed

pub table buyers_for(intent: Intent) -> List<Text> {
  :nobody        => []
  :nordic        => ["nordic"]
  :pacific       => ["pacific"]
  :both          => ["nordic", "pacific"]
  :both_reversed => ["pacific", "nordic"]
}

pub fn plan(buyers: List<Text>, harvest_date: Str = "2027-06-30", name: Str = "Block") -> Text {
  json.object().put("name", name).put("buyers", buyers).put("harvest_date", harvest_date).finish()
}

// Returns the new orchard's path.
pub fn add_orchard(
  grower: TestClient,
  buyers: List<Text>,
  name: Str = "Block",
  harvest_date: Str = "2027-06-30",
) -> Text {
  "/orchards/{grower.post("/orchards", plan(buyers, harvest_date, name)).text_at("id")}"
}

pub fn spray(grower: TestClient, orchard: Str, product: Str, on: Str = "2027-03-01") -> Reply {
  body = json.object().put("product", product).put("applied_on", on).finish()
  grower.post("{orchard}/treatments", body)
}

// Returns the new treatment's path.
pub fn add_treatment(
  grower: TestClient,
  orchard: Str,
  product: Str,
  on: Str = "2027-03-01",
) -> Text {
  "{orchard}/treatments/{spray(grower, orchard, product, on).text_at("id")}"
}

// Adds an orchard that's meant for Nordic and has had these products on these days, and returns its
// path.
pub fn add_east(
  grower: TestClient,
  harvest_date: Str = "2027-06-30",
  sprays: [(Str, Str)] = [("cuprox", "2027-01-05")],
) -> Text {
  east = add_orchard(grower, ["nordic"], "East", harvest_date)
  for (product, on) in sprays { expect spray(grower, east, product, on).status() == 201 }
  east
}

pub fn pick(grower: TestClient, orchard: Str, on: Str, bins: Int = 10) -> Reply {
  grower.post("{orchard}/pickings", json.object().put("picked_on", on).put("bins", bins).finish())
}

// Returns the new picking's path.
pub fn add_picking(grower: TestClient, orchard: Str, on: Str, bins: Int = 10) -> Text {
  "{orchard}/pickings/{pick(grower, orchard, on, bins).text_at("id")}"
}

// Voids the treatment or picking that has this path.
pub fn void_record(grower: TestClient, path: Str, reason: Str = "wrong block") -> Reply {
  grower.post("{path}/void", json.object().put("reason", reason).finish())
}

pub fn close_season(
  grower: TestClient,
  orchard: Str,
  last_picked: Str,
  next_harvest_date: Str = "2027-12-20",
) -> Reply {
  body = json.object().put("last_picked", last_picked).put("next_harvest_date", next_harvest_date)
  grower.post("{orchard}/seasons", body.finish())
}

pub fn reopen_season(grower: TestClient, orchard: Str, last_picked: Str) -> Reply {
  grower.delete("{orchard}/seasons/{last_picked}")
}

// Adds an East that had Cuprox on 2026-12-01. Returns its path, and those of its pickings A, which
// only Nordic would take, and B, which both buyers would.
pub fn add_picked_east(grower: TestClient) -> (Text, Text, Text) {
  east = add_east(grower, "2026-12-20", [("cuprox", "2026-12-01")])
  a = add_picking(grower, east, "2026-12-20", bins: 40)
  (east, a, add_picking(grower, east, "2026-12-22", bins: 30))
}

pub fn ship(staff: TestClient, picking: Str, buyer: Str, bins: Int) -> Reply {
  staff.post("{picking}/shipments", json.object().put("buyer", buyer).put("bins", bins).finish())
}

pub fn write_off(staff: TestClient, picking: Str) -> Reply {
  staff.post("{picking}/write-off", `{"reason":"Juiced"}`)
}

// The JSON by which a preview or a notice says that the picking at this path loses one buyer.
pub fn loss(picking: Str, bins_left: Int, buyer: Text, stranded: Bool) -> Text {
  lost_buyers: List<Text> = [buyer]
  json.object()
    .put("picking", id_in(picking))
    .put("bins_left", bins_left)
    .put("lost_buyers", lost_buyers)
    .put("stranded", stranded)
    .finish()
}
