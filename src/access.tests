// Each test plays a scene with and without one of Ann's records, and fails if any route then tells
// another grower or a stranger anything different, even in a count, a cursor or a refusal.
import server/scenarios { anonymous, wait }
import server/two_worlds
import ./scenes {
  add_orchard, draft_limit, first_edition, new_person, plan, release, spray, with_server,
}

with scenarios

const closing = `{"last_picked":"2027-02-10","next_harvest_date":"2028-02-01"}`
const short_pages: List<Text> = ["/orchards?limit=1", "/notices?limit=1"]

test "another grower can't tell that an orchard exists, or that it got a notice" {
  set_time_limit(5m)
  two_worlds.run(with_server, worlds => {
    (meg, ann, bo) = (first_edition(), new_person("ann", :grower), new_person("bo", :grower))
    _ = spray(bo, add_orchard(bo, ["nordic"]), "cuprox")
    added = worlds.secretly(
      owner: ann,
      outsiders: [bo, anonymous()],
      () => ann.post("/orchards", plan(["nordic"])),
    )
    _ = bo.post("/orchards/{added.text_at("id")}/seasons", closing)
    draft_limit(meg, "nordic", "copper", max_applications: 0, waiting_days: 7)
    expect release(meg).status() == 201
    wait(5s)
    worlds.also_get(short_pages)
  })
}

type Secret = treatment | voiding | new_plan | closed_season

test "another grower can't tell what has been recorded for an orchard" {
  set_time_limit(5m)
  secret = each(Secret.all)
  two_worlds.run(with_server, worlds => {
    (_, ann, bo) = (first_edition(), new_person("ann", :grower), new_person("bo", :grower))
    _ = spray(bo, add_orchard(bo, ["nordic"]), "cuprox")
    orchard = add_orchard(ann, [])
    expect ann.put(orchard, plan(["nordic"], "2027-02-01")).status() == 200
    treatment = "{orchard}/treatments/{spray(ann, orchard, "cuprox").text_at("id")}"
    _ = worlds.secretly(owner: ann, outsiders: [bo, anonymous()], () => match secret {
      :treatment => spray(ann, orchard, "duo")
      :voiding => ann.post("{treatment}/void", `{"reason":"wrong block"}`)
      :new_plan => ann.put(orchard, plan(["pacific"], name: "Hidden"))
      :closed_season => ann.post("{orchard}/seasons", closing)
    })

    // Ann would be refused these in one world only.
    _ = bo.post("{treatment}/void", `{"reason":"wrong block"}`)
    _ = spray(bo, orchard, "cuprox", "2027-02-05")
    _ = bo.post("{orchard}/seasons", closing)
    _ = bo.delete("{orchard}/seasons/2027-02-10")

    _ = bo.post("/password", `{"old_password":"ann password","new_password":"a new password"}`)
    worlds.also_get(short_pages)
  })
}
