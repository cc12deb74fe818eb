// These tests find every route by themselves, including any that's added later.
import server/access_test { Customer }
import server/request_search
import server/scenarios { anonymous, wait }
import ./scenes {
  add_orchard, draft_limit, first_edition, log_in, new_person, plan, release, spray,
}

with scenarios

// Editions are everyone's, so the release that gives each grower a notice happens here.
fn with_packhouse(scene: fn()) {
  scenes.with_server(() => {
    meg = first_edition()
    for name in access_test.names {
      _ = add_orchard(new_person(name, :grower), ["nordic"], "{name} home")
    }

    draft_limit(meg, "nordic", "copper", max_applications: 2, waiting_days: 14)
    expect release(meg).status() == 201
    wait(5s)
    draft_limit(meg, "nordic", "copper", max_applications: 0, waiting_days: 14)
    scene()
  })
}

// Gives a grower another orchard, with a past season and a treatment.
fn set_up_grower(name: Str) -> Customer {
  (meg, grower) = (log_in("meg"), log_in(name))
  orchard = add_orchard(grower, ["nordic", "pacific"], "{name} block")
  picked = plan(["nordic", "pacific"], "2027-02-01", "{name} block")
  expect grower.put(orchard, picked).status() == 200
  closing = `{"last_picked":"2027-02-10","next_harvest_date":"2028-02-01"}`
  expect grower.post("{orchard}/seasons", closing).status() == 200
  expect grower.delete("{orchard}/seasons/2027-02-10").status() == 200
  expect grower.post("{orchard}/seasons", closing).status() == 200
  expect spray(grower, orchard, "cuprox").status() == 201

  spare = log_in(name)
  Customer {
    people: [grower],
    staff: [meg],
    staff_only: ["/people/*", "/draft/*", "POST /editions", "/editions/:number/notices"],
    leavers: [(spare, spare.new_request("POST", "/logout", ""))],
  }
}

test "each route keeps growers apart" {
  set_time_limit(10m)
  access_test.run(with_packhouse, set_up_grower, [
    :shared("GET /editions"),
    :shared("GET /editions/:number"),
    // A request to one of these works only once, so this test can't repeat it. They have scenes in
    // people.tests, editions.tests and preview.tests.
    :untested("POST /accept"),
    :untested("POST /password"),
    :untested("POST /editions"),
  ])
}

test "no sequence of requests breaks a rule or causes a panic" (seed: request_search.Seed) {
  set_time_limit(10m)
  request_search.run(with_packhouse, seed, set_up_grower)
}
