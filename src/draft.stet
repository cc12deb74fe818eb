// The routes by which technical staff draft the next edition.
import error
import server/http { Request, Response }
import server/verbs { Verbs }
import ./access { Technical }
import ./rulebook { Buyer, Code, Product, Rulebook }
import ./state { database }

pub fn add_routes(edit router: http.Router<Text>) {
  router.read("GET /draft", show)

  // allow(mass-assignment): staff set every field of a product.
  router.write("PUT /draft/products/:product", put_product)
  router.write("DELETE /draft/products/:product", remove_product)

  // allow(mass-assignment): staff set every field of a buyer.
  router.write("PUT /draft/buyers/:buyer", put_buyer)
  router.write("DELETE /draft/buyers/:buyer", remove_buyer)
}

fn show(_: Technical, request: Request) -> Rulebook {
  database.read(request, state => state.draft())
}

fn put_product(staff: Technical, request: Request, product: Code, body: Product) -> Response {
  database.write(request, staff.caller, (state, tx) => {
    access.check_role(tx, :technician)
    state.draft_products.put(product, body)
    http.json_of(200, body)
  })
}

fn remove_product(staff: Technical, request: Request, product: Code) -> Response {
  database.write(request, staff.caller, (state, tx) => {
    access.check_role(tx, :technician)
    if not state.draft_products.has(product) { fail error.not_found() }
    state.draft_products.remove(product)
    http.empty(204)
  })
}

// A buyer's limits are replaced as a whole. So a misspelled ingredient leaves the real one with no
// rule, which the preview shows, and not with the looser limit that it had before.
fn put_buyer(staff: Technical, request: Request, buyer: Code, body: Buyer) -> Response {
  database.write(request, staff.caller, (state, tx) => {
    access.check_role(tx, :technician)
    state.draft_buyers.put(buyer, body)
    http.json_of(200, body)
  })
}

fn remove_buyer(staff: Technical, request: Request, buyer: Code) -> Response {
  database.write(request, staff.caller, (state, tx) => {
    access.check_role(tx, :technician)
    if not state.draft_buyers.has(buyer) { fail error.not_found() }
    state.draft_buyers.remove(buyer)
    http.empty(204)
  })
}
