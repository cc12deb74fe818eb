// Each test plays a scene with and without one of Ann's records, and fails if any route then tells
// another grower or a stranger anything different, even in a count, a cursor or a refusal.
import server/scenarios { anonymous, wait }
import server/two_worlds
import ./scenes {
  add_orchard, add_picked_east, add_treatment, close_season, draft_limit, first_edition, new_person,
  pick, plan, release, reopen_season, ship, spray, void_record, with_server, write_off,
}

with scenarios

const short_pages: List<Text> = ["/orchards?limit=1", "/notices?limit=1", "/recalls?limit=1"]

test "another grower can't tell that an orchard exists, or that it got a notice" {
  set_time_limit(5m)
  two_worlds.run(with_server, worlds => {
    (meg, ann, bo) = (first_edition(), new_person("ann", :grower), new_person("bo", :grower))
    _ = spray(bo, add_orchard(bo, ["nordic"]), "cuprox")
    added = worlds.secretly(
      owner: ann,
      outsiders: [bo, anonymous()],
      () => ann.post("/orchards", plan(["nordic"])),
    )
    _ = close_season(bo, "/orchards/{added.text_at("id")}", "2027-02-10", "2028-02-01")
    draft_limit(meg, "nordic", "copper", max_applications: 0, waiting_days: 7)
    expect release(meg).status() == 201
    wait(5s)
    worlds.also_get(short_pages)
  })
}

type Secret = treatment | voiding | new_plan | closed_season

test "another grower can't tell what has been recorded for an orchard" {
  set_time_limit(5m)
  secret = each(Secret.all)
  two_worlds.run(with_server, worlds => {
    (_, ann, bo) = (first_edition(), new_person("ann", :grower), new_person("bo", :grower))
    _ = spray(bo, add_orchard(bo, ["nordic"]), "cuprox")
    orchard = add_orchard(ann, [])
    expect ann.put(orchard, plan(["nordic"], "2027-02-01")).status() == 200
    treatment = add_treatment(ann, orchard, "cuprox")
    _ = worlds.secretly(owner: ann, outsiders: [bo, anonymous()], () => match secret {
      :treatment => spray(ann, orchard, "duo")
      :voiding => void_record(ann, treatment)
      :new_plan => ann.put(orchard, plan(["pacific"], name: "Hidden"))
      :closed_season => close_season(ann, orchard, "2027-02-10", "2028-02-01")
    })

    // Ann would be refused these in one world only.
    _ = void_record(bo, treatment)
    _ = spray(bo, orchard, "cuprox", "2027-02-05")
    _ = close_season(bo, orchard, "2027-02-10", "2028-02-01")
    _ = reopen_season(bo, orchard, "2027-02-10")

    _ = bo.post("/password", `{"old_password":"ann password","new_password":"a new password"}`)
    worlds.also_get(short_pages)
  })
}

type PickingSecret = picking | voiding | shipment | write_off | recall

test "another grower can't tell what has been picked, shipped, written off or recalled" {
  set_time_limit(5m)
  secret = each(PickingSecret.all)
  two_worlds.run(with_server, worlds => {
    (meg, ann, bo) = (first_edition(), new_person("ann", :grower), new_person("bo", :grower))
    (own, own_picking, _) = add_picked_east(bo)
    expect ship(meg, own_picking, "nordic", 1).status() == 201
    _ = spray(bo, own, "brew", "2026-12-15")
    (east, a, b) = add_picked_east(ann)
    expect ship(meg, a, "nordic", 1).status() == 201
    _ = worlds.secretly(owner: ann, outsiders: [bo, anonymous()], () => match secret {
      :picking => pick(ann, east, "2026-12-23")
      :voiding => void_record(ann, b)
      :shipment => ship(meg, b, "nordic", 30)
      :write_off => write_off(meg, b)
      :recall => spray(ann, east, "brew", "2026-12-15")
    })

    // Ann or Meg would be refused these in one world only.
    _ = void_record(bo, b)
    _ = ship(bo, b, "nordic", 1)
    _ = write_off(bo, b)
    _ = close_season(bo, east, "2026-12-22")
    _ = reopen_season(bo, east, "2026-12-22")

    _ = bo.post("/password", `{"old_password":"ann password","new_password":"a new password"}`)
    worlds.also_get(short_pages)
  })
}
