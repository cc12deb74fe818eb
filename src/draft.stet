// The routes by which technical staff draft the next edition.
import server/http { Request, Response }
import server/verbs { Verbs }
import ./access { Technical }
import ./rulebook { Code, Product }
import ./state { database }

pub fn add_routes(edit router: http.Router<Text>) {
  // allow(mass-assignment): staff set every field of a product.
  router.write("PUT /draft/products/:product", put_product)
}

fn put_product(staff: Technical, request: Request, product: Code, body: Product) -> Response {
  database.write(request, staff.caller, (state, _) => {
    state.draft_products.put(product, body)
    http.json_of(200, body)
  })
}
