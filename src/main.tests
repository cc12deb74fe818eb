// These tests find every route by themselves, including any that's added later.
import server/access_test { Customer }
import server/request_search
import server/scenarios { anonymous, wait }
import ./scenes {
  add_orchard, add_picking, close_season, draft_limit, first_edition, list_product, log_in,
  new_person, pick, plan, release, reopen_season, ship, spray, with_server, write_off,
}

with scenarios

// Editions are everyone's, so the release that gives each grower a notice happens here.
fn with_packhouse(scene: fn()) {
  with_server(() => {
    meg = first_edition()
    for name in access_test.names {
      _ = add_orchard(new_person(name, :grower), ["nordic"], "{name} home")
    }

    draft_limit(meg, "nordic", "copper", max_applications: 2, waiting_days: 14)
    expect release(meg).status() == 201
    wait(5s)
    draft_limit(meg, "nordic", "copper", max_applications: 0, waiting_days: 14)
    scene()
  })
}

// Gives a grower another orchard, with a past season, treatments, pickings and a recall.
fn set_up_grower(name: Str) -> Customer {
  (meg, grower) = (log_in("meg"), log_in(name))
  orchard = add_orchard(grower, ["nordic", "pacific"], "{name} block")
  picked = plan(["nordic", "pacific"], "2027-02-01", "{name} block")
  expect grower.put(orchard, picked).status() == 200
  expect close_season(grower, orchard, "2027-02-10", "2028-02-01").status() == 200
  expect reopen_season(grower, orchard, "2027-02-10").status() == 200
  expect close_season(grower, orchard, "2027-02-10", "2028-02-01").status() == 200
  expect spray(grower, orchard, "cuprox").status() == 201
  expect ship(meg, add_picking(grower, orchard, "2027-02-20"), "pacific", 4).status() == 201
  expect pick(grower, orchard, "2027-02-21").status() == 201
  expect write_off(meg, add_picking(grower, orchard, "2027-02-22")).status() == 200
  expect spray(grower, orchard, "spino", "2027-02-15").status() == 201

  // The tests can't make up a preview's `from`.
  expect meg.get("/draft/preview?from=f-d-0-0-0-0-0-0").status() == 200

  spare = log_in(name)
  Customer {
    people: [grower],
    staff: [meg],
    staff_only: [
      "/people/*",
      "/draft/*",
      "POST /editions",
      "POST /editions/products",
      "/editions/:number/notices",
      "POST /orchards/:id/pickings/:picking_id/shipments",
      "POST /orchards/:id/pickings/:picking_id/write-off",
    ],
    leavers: [(spare, spare.new_request("POST", "/logout", ""))],
  }
}

// Also shows the tests how a manager releases an edition, lists a product and gives each staff
// role. No product has oil in it, and no buyer has a rule for soap, so these editions give no
// notices.
fn set_up_with_staff(name: Str) -> Customer {
  customer = set_up_grower(name)
  _ = new_person("{name}-technician", :technician)
  _ = new_person("{name}-manager", :manager)

  meg = customer.staff[0]
  draft_limit(meg, "nordic", "copper", max_applications: 2, waiting_days: 14)
  for max_applications in [1, 2] {
    draft_limit(meg, "pacific", "oil", max_applications, waiting_days: 0)
    expect release(meg).status() == 201
  }

  soap = "soap-{meg.get("/editions").int_at("items.0.number")}"
  expect list_product(meg, soap, "Soap", ["soap"]).status() == 201
  wait(5s)
  draft_limit(meg, "nordic", "copper", max_applications: 0, waiting_days: 14)
  customer
}

fn usual_exceptions() -> List<access_test.Exception> {
  [
    :shared("GET /editions"),
    :shared("GET /editions/:number"),
    // A request to one of these works only once, so the test can't repeat it. They have scenes in
    // people.tests.
    :untested("POST /accept"),
    :untested("POST /password"),
  ]
}

// The next test has the two routes that release. They can't be in this one, since a release changes
// the edition's number in every guide, and this one makes sure that no number there depends on
// another grower.
test "each route keeps growers apart" {
  set_time_limit(10m)
  exceptions =
    usual_exceptions() + [:untested("POST /editions"), :untested("POST /editions/products")]
  access_test.run(with_packhouse, set_up_grower, exceptions)
}

test "no grower can release an edition or give a role, and growers stay apart" {
  set_time_limit(10m)
  exceptions = usual_exceptions() + [:shared_reply("GET /orchards/:id/guide")]
  access_test.run(with_packhouse, set_up_with_staff, exceptions)
}

test "no sequence of requests breaks a rule or causes a panic" (seed: request_search.Seed) {
  set_time_limit(10m)
  request_search.run(with_packhouse, seed, set_up_with_staff)
}
