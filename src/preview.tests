import server/scenarios { Reply, TestClient }
import ./rulebook { Limit }
import ./scenes {
  add_orchard, add_picking, approval, bin_totals, draft_product, is_conflict, log_in, new_person,
  orchard_totals, plan, release, spray, with_server,
}

with scenarios

// Returns the paths of enough of Ann's orchards to need two pages. The draft shuts out the first.
// Each of the rest is meant for 100 buyers, who all object to 20 products.
fn fill_a_page(meg: TestClient, ann: TestClient) -> List<Text> {
  buyers = List.filled_by(100, i => "buyer-{i}")
  for buyer in buyers {
    _ = meg.put("/draft/buyers/{buyer}", `{"name":"Buyer","limits":{}}`)
  }

  expect release(meg).status() == 201

  var orchards: List<Text> = [add_orchard(ann, ["buyer-0"])]
  for _ in 0..25 {
    orchard = add_orchard(ann, buyers)
    for product in 0..20 { _ = spray(ann, orchard, product.zero_pad(64)) }
    orchards.push(orchard)
  }

  expect meg.delete("/draft/buyers/buyer-0").status() == 204
  orchards
}

test "a long preview comes in pages, and a release needs all of them as they are now" {
  set_time_limit(5m)
  with_server(() => {
    (meg, ann) = (log_in("meg"), new_person("ann", :grower))
    orchards = fill_a_page(meg, ann)
    first = meg.get("/draft/preview")
    expect first.json_at("fingerprint") == "null"

    // This saves an orchard that was shown as shut out, before the last page is asked for.
    expect ann.put(orchards[0], plan(["buyer-1"])).status() == 200
    last = meg.get("/draft/preview?from={first.text_at("next")}")
    shown = first.int_at("orchards.size")
    expect shown + last.int_at("orchards.size") == orchards.size and last.json_at("next") == "null"
    expect "/orchards/{last.text_at("orchards.0.orchard")}" == orchards[shown]
    expect is_conflict(meg.post("/editions", approval(last)), "stale_preview")

    again = meg.get("/draft/preview?from={meg.get("/draft/preview").text_at("next")}")
    expect meg.post("/editions", approval(again)).status() == 201
  })
}

test "a `from` that no page could have given is refused" {
  with_server(() => {
    from = each(
      "f-1",
      "f-d-0-0-0-0-1",
      "f-d-0-0-0-0-0-0-1",
      "f-d-0-x-0-0-0-1",
      "f-d-0-0--1-0-0-1",
      "f-d-{Int.max_value()}-0-0-0-0-1",
      "f-d-0-0-0-0-{Int.max_value()}-1",
    )
    expect log_in("meg").get("/draft/preview?from={from}").status() == 400
  })
}

test "a page with no lines has the totals of the pages before it" {
  with_server(() => {
    page = log_in("meg").get("/draft/preview?from=f-d-1-2-3-4-5-0")
    expect page.body.replace(page.text_at("fingerprint"), "")
      == `{"edition":1,"fingerprint":"","orchards_shut_out":1,"orchards_delayed":2,`
        + `"orchards_stranded":3,"bins_losing_buyers":4,"bins_stranded":5,"orchards":[],"next":null}`
  })
}

// Reads every page of the preview.
fn pages_for(staff: TestClient) -> List<Reply> {
  var pages: List<Reply> = [staff.get("/draft/preview")]
  while pages.last() is some(page) and page.json_at("next") != "null" {
    pages.push(staff.get("/draft/preview?from={page.text_at("next")}"))
  }

  pages
}

fn long_codes() -> List<Text> { List.filled_by(100, i => i.zero_pad(64)) }

fn draft_every_buyer(meg: TestClient, max_applications: Int, waiting_days: Int) {
  for buyer in long_codes() {
    limit = json.encode(Limit { max_applications, waiting_days })
    body = `{"name":"Buyer","limits":{"copper":` + limit + "}}"
    expect meg.put("/draft/buyers/{buyer}", body).status() == 200
  }
}

// Returns the paths of enough of Ann's orchards to fill three pages. Each has had one Cuprox, and
// is meant for 100 buyers who allow that.
fn fill_three_pages(meg: TestClient, ann: TestClient) -> List<Text> {
  draft_product(meg, "cuprox", "Cuprox", ["copper"])
  draft_every_buyer(meg, max_applications: 2, waiting_days: 7)
  expect release(meg).status() == 201

  var orchards = List<Text>()
  for _ in 0..950 {
    orchard = add_orchard(ann, long_codes())
    _ = spray(ann, orchard, "cuprox")
    orchards.push(orchard)
  }

  orchards
}

test "each page's totals count that page and all before it" {
  set_time_limit(10m)
  with_server(() => {
    (meg, ann) = (log_in("meg"), new_person("ann", :grower))
    orchards = fill_three_pages(meg, ann)
    for is_banned in [false, true] {
      draft_every_buyer(meg, max_applications: if is_banned { 0 } else { 2 }, waiting_days: 200)
      pages = pages_for(meg)
      var shown = 0
      for page in pages {
        shown += page.int_at("orchards.size")
        expect orchard_totals(page) == if is_banned { (shown, 0, shown) } else { (0, shown, 0) }
      }

      expect pages.size == 3 and shown == orchards.size
    }
  })
}

test "each page's totals of bins count that page and all before it" {
  set_time_limit(10m)
  with_server(() => {
    (meg, ann) = (log_in("meg"), new_person("ann", :grower))
    orchards = fill_a_page(meg, ann)
    for at, orchard in orchards { _ = add_picking(ann, orchard, "2027-02-01", bins: at + 1) }
    for is_stranded in [false, true] {
      if is_stranded {
        for i in 1..100 { _ = meg.delete("/draft/buyers/buyer-{i}") }
      }

      pages = pages_for(meg)
      var shown = 0
      for page in pages {
        shown += page.int_at("orchards.size")
        so_far = shown * (shown + 1) / 2
        expect bin_totals(page) == (so_far, if is_stranded { so_far } else { 0 })
      }

      expect shown == orchards.size and (is_stranded or pages.size == 2)
    }
  })
}

test "longer names move a preview's page breaks, but don't hold up the release" {
  set_time_limit(10m)
  with_server(() => {
    (meg, ann) = (log_in("meg"), new_person("ann", :grower))
    orchards = fill_three_pages(meg, ann)
    draft_every_buyer(meg, max_applications: 2, waiting_days: 200)
    pages = pages_for(meg)
    renamed = plan(long_codes(), name: "x".repeat(200))
    for orchard in orchards[..200] { expect ann.put(orchard, renamed).status() == 200 }

    expect meg.get("/draft/preview").int_at("orchards.size") < pages[0].int_at("orchards.size")
    expect meg.post("/editions", approval(pages[2])).status() == 201
  })
}
