import tasks
import server/scenarios { anonymous, day, wait }
import ./scenes { accept, add_orchard, id_of, is_conflict, log_in, new_person, with_server }

with scenarios

test "an invitation works once" {
  with_server(() => {
    meg = log_in("meg")
    invited = meg.post("/people", `{"name":"ann"}`)
    expect accept(invited, "ann").status() == 204
    expect accept(invited, "ann").status() == 403
    expect meg.post("/people", `{"name":"ann"}`).status() == 409
    expect log_in("ann").post("/logout", "").status() == 204
  })
}

test "an invitation lapses after a week, and can be made again" {
  with_server(() => {
    meg = log_in("meg")
    invited = meg.post("/people", `{"name":"ann"}`)
    wait(day * 8)
    expect accept(invited, "ann").status() == 403
    expect accept(meg.post("/people", `{"name":"ann"}`), "ann").status() == 204
  })
}

test "nobody gets a staff role before they accept" {
  with_server(() => {
    meg = log_in("meg")
    id = meg.post("/people", `{"name":"ann"}`).text_at("id")
    expect meg.put("/people/{id}", `{"role":"manager","disabled":false}`).status() == 409
  })
}

test "only managers manage people, and someone who is disabled is shut out" {
  with_server(() => {
    tom = new_person("tom", :technician)
    path = "/people/{id_of("tom")}"
    expect tom.get("/people").status() == 403
    expect tom.post("/people", `{"name":"ann"}`).status() == 403
    expect tom.put(path, `{"role":"manager","disabled":false}`).status() == 403
    expect tom.post("/people/{id_of("meg")}/reset", "").status() == 403
    expect log_in("meg").put(path, `{"role":"technician","disabled":true}`).status() == 200
    expect tom.get("/people").status() == 401
  })
}

test "a manager is always left, even if two dismiss each other at once" {
  with_server(() => {
    managers = [log_in("meg"), new_person("max", :manager)]
    paths = ["/people/{id_of("meg")}", "/people/{id_of("max")}"]
    dismissed = `{"role":"grower","disabled":true}`
    expect managers[0].put(paths[0], dismissed).status() == 403
    statuses = simulate(only: [], () => {
      tasks.map_index(2, i => managers[i].put(paths[1 - i], dismissed).status())
    })

    expect statuses.count(status => status == 200) == 1
  })
}

test "a reset ends the old password and lets its owner choose another" {
  with_server(() => {
    ann = new_person("ann", :grower)
    invited = log_in("meg").post("/people/{id_of("ann")}/reset", "")
    expect ann.post("/logout", "").status() == 401
    expect accept(invited, "another").status() == 204
    expect anonymous().post("/login", `{"name":"ann","password":"ann password"}`).status() == 401
    expect anonymous().post("/login", `{"name":"ann","password":"another password"}`).status()
      == 200
  })
}

test "an invitation ends when its manager is demoted or disabled" {
  dismissal = each(`{"role":"technician","disabled":false}`, `{"role":"manager","disabled":true}`)
  with_server(() => {
    invited = new_person("max", :manager).post("/people", `{"name":"ann"}`)
    expect log_in("meg").put("/people/{id_of("max")}", dismissal).status() == 200
    expect accept(invited, "ann").status() == 403
  })
}

test "changing a password needs the old one, and ends the old sessions" {
  with_server(() => {
    meg = log_in("meg")
    body = `{"old_password":"meg password","new_password":"a better password"}`
    expect meg.post("/password", body.replace("meg", "wrong")).status() == 403
    changed = meg.post("/password", body)
    expect meg.get("/people").status() == 401
    expect meg.with_login(changed).get("/people").status() == 200
  })
}

test "no code lets in someone who is disabled" {
  with_server(() => {
    meg = log_in("meg")
    invited = meg.post("/people", `{"name":"ann"}`)
    path = "/people/{invited.text_at("id")}"
    expect meg.put(path, `{"role":"grower","disabled":true}`).status() == 200
    expect accept(invited, "ann").status() == 403
    expect meg.post("{path}/reset", "").status() == 409
  })
}

test "someone who is disabled can be reset once they're enabled, and keeps their orchards" {
  with_server(() => {
    (meg, ann) = (log_in("meg"), new_person("ann", :grower))
    (orchard, path) = (add_orchard(ann, []), "/people/{id_of("ann")}")
    expect meg.put(path, `{"role":"grower","disabled":true}`).status() == 200
    expect is_conflict(meg.post("{path}/reset", ""), "taken")

    expect meg.put(path, `{"role":"grower","disabled":false}`).status() == 200
    invited = meg.post("{path}/reset", "")
    expect invited.status() == 201 and accept(invited, "ann").status() == 204
    expect log_in("ann").get(orchard).status() == 200
  })
}

test "a newcomer isn't given the orchards of a namesake who is waiting to reset their password" {
  with_server(() => {
    (meg, ann) = (log_in("meg"), new_person("ann", :grower))
    orchard = add_orchard(ann, [])
    invited = meg.post("/people/{id_of("ann")}/reset", "")
    expect meg.post("/people", `{"name":"Ann"}`).status() == 409
    expect accept(invited, "ann").status() == 204
    expect log_in("ann").get(orchard).status() == 200
  })
}

// Bo has never been invited, and Ann begins with an orchard.
type Who = ann | bo
type Step = invite(Who) | reset(Who) | use_code(Who) | disable(Who) | enable(Who) | week_passes
type Steps = List<Step> where it.size <= 12

// The latest code that was handed out under a name, and how many orchards its holder has recorded.
data Holder { id: Text, invitation: scenarios.Reply? = none, orchard_count: Int = 0 }

// Whoever gets in sees just the orchards that they have recorded, and then adds one.
fn use_code(edit holder: Holder, name: Str) {
  if accept(holder.invitation.take() else return, name).status() != 204 { return }
  grower = log_in(name)
  expect grower.get("/orchards").int_at("items.size") == holder.orchard_count
  _ = add_orchard(grower, [])
  holder.orchard_count += 1
}

test "an invitation opens nobody's orchards, and a reset opens its owner's" (steps: Steps) {
  set_time_limit(5m)
  with_server(() => {
    _ = add_orchard(new_person("ann", :grower), [])
    var holders = [Holder { id: id_of("ann"), orchard_count: 1 }, Holder { id: "nobody" }]
    for step in steps + [Step.invite(:ann), :invite(:bo), :use_code(:ann), :use_code(:bo)] {
      meg = log_in("meg")
      match step {
        :invite(who) => {
          sent = meg.post("/people", json.object().put("name", who.name).finish())
          if sent.status() == 201 {
            holders[Int(who)] = Holder { id: sent.text_at("id"), invitation: sent }
          }
        }
        :reset(who) => {
          sent = meg.post("/people/{holders[Int(who)].id}/reset", "")
          if sent.status() == 201 { holders[Int(who)].invitation = sent }
        }
        :use_code(who) => use_code(edit holders[Int(who)], who.name)
        :disable(who) | :enable(who) => {
          body = json.object().put("role", "grower").put("disabled", step is :disable(_)).finish()
          _ = meg.put("/people/{holders[Int(who)].id}", body)
        }
        :week_passes => wait(day * 8)
      }
    }
  })
}
