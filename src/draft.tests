import server/scenarios { anonymous }
import ./scenes { log_in, with_server }

with scenarios

test "a product needs a code, a name and an ingredient" {
  with_server(() => {
    meg = log_in("meg")
    cuprox = `{"name":"Cuprox","ingredients":["copper"]}`
    expect meg.put("/draft/products/cuprox", cuprox).body == cuprox
    expect anonymous().put("/draft/products/cuprox", cuprox).status() == 401
    expect meg.put("/draft/products/Cuprox", cuprox).status() == 404
    for bad in [
      `{"name":"Cuprox","ingredients":[]}`,
      `{"name":"Cuprox","ingredients":["Copper"]}`,
      `{"name":" ","ingredients":["copper"]}`,
    ] {
      expect meg.put("/draft/products/cuprox", bad).status() == 400
    }
  })
}
