import server/scenarios { anonymous }
import ./scenes { log_in, new_person, with_server }

with scenarios

test "a product needs a code, a name and an ingredient" {
  with_server(() => {
    meg = log_in("meg")
    cuprox = `{"name":"Cuprox","ingredients":["copper"]}`
    expect meg.put("/draft/products/cuprox", cuprox).body == cuprox
    expect anonymous().put("/draft/products/cuprox", cuprox).status() == 401
    expect meg.put("/draft/products/Cuprox", cuprox).status() == 404
    for bad in [
      `{"name":"Cuprox","ingredients":[]}`,
      `{"name":"Cuprox","ingredients":["Copper"]}`,
      `{"name":" ","ingredients":["copper"]}`,
    ] {
      expect meg.put("/draft/products/cuprox", bad).status() == 400
    }
  })
}

const nordic = `{"name":"Nordic","limits":{"copper":{"max_applications":2,"waiting_days":21}}}`

test "technicians draft a buyer's limits, and growers can't see or edit them" {
  with_server(() => {
    (tom, ann) = (new_person("tom", :technician), new_person("ann", :grower))
    expect tom.put("/draft/buyers/nordic", nordic).status() == 200
    expect tom.get("/draft").json_at("buyers.nordic") == nordic

    expect ann.get("/draft").status() == 403
    expect ann.put("/draft/buyers/nordic", nordic).status() == 403
    expect ann.delete("/draft/buyers/nordic").status() == 403

    expect tom.delete("/draft/buyers/nordic").status() == 204
    expect tom.delete("/draft/buyers/nordic").status() == 404
    expect tom.get("/draft").body == `{"products":{},"buyers":{}}`
  })
}

test "a limit that's misspelled, negative, incomplete or given twice is refused" {
  with_server(() => {
    meg = log_in("meg")
    for bad in [
      nordic.replace("copper", "Copper"),
      nordic.replace("21", "-1"),
      nordic.replace(`,"waiting_days":21`, ""),
      nordic.replace("}}}", `},"copper":{"max_applications":9,"waiting_days":0}}}`),
    ] {
      expect meg.put("/draft/buyers/nordic", bad).status() == 400
    }
  })
}
