import tasks
import server/scenarios
import ./scenes { draft_limit, first_edition, new_person, with_server }

with scenarios

const copper_wait = "rules.buyers.nordic.limits.copper.waiting_days"

test "an edition keeps what the draft said when it was released" {
  with_server(() => {
    (meg, ann) = (first_edition(), new_person("ann", :grower))
    draft_limit(meg, "nordic", "copper", max_applications: 2, waiting_days: 60)
    expect ann.get("/editions/2").status() == 404
    expect scenes.release(meg).int_at("number") == 2
    expect ann.get("/editions/1").int_at(copper_wait) == 7
    expect ann.get("/editions/2").int_at(copper_wait) == 60

    newest = ann.get("/editions?limit=1")
    expect newest.int_at("items.0.number") == 2
    expect ann.get("/editions?from={newest.text_at("next")}").int_at("items.0.number") == 1
  })
}

test "a technician can't release" {
  with_server(() => {
    expect scenes.release(new_person("tom", :technician)).status() == 403
  })
}

test "a draft is released once, even by two requests at the same time" {
  with_server(() => {
    meg = first_edition()
    expect scenes.release(meg).text_at("error") == "no_changes"
    draft_limit(meg, "nordic", "copper", max_applications: 1, waiting_days: 7)
    statuses = simulate(only: [], () => tasks.map_index(2, _ => scenes.release(meg).status()))
    expect statuses.has(201) and statuses.has(409)
  })
}

test "a product can be removed only until it has been released" {
  with_server(() => {
    meg = first_edition()
    expect meg.put("/draft/products/new", `{"name":"New","ingredients":["oil"]}`).status() == 200
    expect meg.delete("/draft/products/new").status() == 204
    expect meg.delete("/draft/products/new").status() == 404
    expect meg.delete("/draft/products/duo").status() == 409
  })
}
