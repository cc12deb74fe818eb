import tasks
import server/scenarios
import ./scenes {
  add_east, add_picked_east, add_picking, draft_limit, first_edition, id_of, is_conflict,
  new_person, release, ship, void_record, with_server, write_off,
}

with scenarios

test "bins go only to a buyer who would take them, and only while there are enough" {
  with_server(() => {
    (_, ann, tom) = (first_edition(), new_person("ann", :grower), new_person("tom", :technician))
    (_, a, b) = add_picked_east(ann)
    sent = ship(tom, a, "nordic", 25)
    expect sent.status() == 201 and sent.int_at("edition") == 1 and sent.int_at("bins") == 25
    expect sent.text_at("buyer") == "nordic" and sent.text_at("shipped_by") == id_of("tom")
    expect sent.json_at("recall") == "false" and ann.get(a).int_at("bins_left") == 15
    expect ann.get("{a}/shipments").json_at("items") == "[{sent.body}]"

    expect is_conflict(ship(tom, a, "nordic", 16), "not_enough_bins")
    for buyer in ["pacific", "gone"] {
      expect is_conflict(ship(tom, a, buyer, 16), "buyer_refuses")
    }

    for bins in [0, 100_001] { expect ship(tom, a, "nordic", bins).status() == 400 }
    expect ship(tom, a, "nordic", 15).status() == 201
    expect ann.get(a).int_at("bins_left") == 0 and ann.get(a).json_at("buyers") == `["nordic"]`

    expect is_conflict(void_record(ann, a), "shipped")
    expect void_record(ann, b).status() == 200
    expect is_conflict(ship(tom, b, "nordic", 1), "buyer_refuses")
  })
}

test "a shipment goes by the current edition, and not by the draft" {
  with_server(() => {
    (meg, ann) = (first_edition(), new_person("ann", :grower))
    (_, _, b) = add_picked_east(ann)
    draft_limit(meg, "nordic", "copper", max_applications: 0, waiting_days: 7)
    expect ship(meg, b, "nordic", 1).int_at("edition") == 1
    expect release(meg).status() == 201
    expect is_conflict(ship(meg, b, "nordic", 1), "buyer_refuses")
    expect ship(meg, b, "pacific", 1).int_at("edition") == 2
  })
}

test "its grower can't ship a picking, and another grower can't find it" {
  with_server(() => {
    (_, ann, bo) = (first_edition(), new_person("ann", :grower), new_person("bo", :grower))
    (_, a, _) = add_picked_east(ann)
    expect ship(ann, a, "nordic", 1).status() == 403
    expect ship(bo, a, "nordic", 1).status() == 404 and bo.get("{a}/shipments").status() == 404
  })
}

test "of two shipments at once that need the same bins, one goes" {
  with_server(() => {
    (meg, ann) = (first_edition(), new_person("ann", :grower))
    (_, a, _) = add_picked_east(ann)
    expect ship(meg, a, "nordic", 25).status() == 201
    statuses =
      simulate(only: [], () => tasks.map_index(2, _ => ship(meg, a, "nordic", 10).status()))
    expect statuses.sorted() == [201, 409] and ann.get(a).int_at("bins_left") == 5
  })
}

test "a picking is shipped or voided, but not both, even at once" {
  with_server(() => {
    (meg, ann) = (first_edition(), new_person("ann", :grower))
    (_, a, _) = add_picked_east(ann)
    statuses = simulate(only: [], () => tasks.map_index(2, i => {
      if i == 0 { ship(meg, a, "nordic", 10).status() } else { void_record(ann, a).status() }
    }))

    expect statuses is [201, 409] | [409, 200]
  })
}

test "whatever fails, an acknowledged shipment is kept and a retry doesn't send it twice" {
  with_server(() => {
    (meg, ann) = (first_edition(), new_person("ann", :grower))
    (_, a, _) = add_picked_east(ann)
    sender = meg.with_header("idempotency-key", "k")
    reply = simulate(() => ship(sender, a, "nordic", 10))
    if reply.end is :status(201) {
      expect ann.get("{a}/shipments").contains(reply.text_at("id"))
    }

    expect ship(sender, a, "nordic", 10).status() == 201 and ann.get(a).int_at("bins_left") == 30
  })
}

test "a shipment or a write-off that's resent with its idempotency key counts once" {
  with_server(() => {
    (meg, ann) = (first_edition(), new_person("ann", :grower))
    picking = add_picking(ann, add_east(ann, "2026-12-20", []), "2026-12-20", bins: 40)
    one_key = meg.with_header("idempotency-key", "one")
    for _ in 0..2 { expect ship(one_key, picking, "nordic", 10).status() == 201 }
    expect is_conflict(ship(one_key, picking, "nordic", 11), "key_reused")

    another_key = meg.with_header("idempotency-key", "another")
    (first, again) = (write_off(another_key, picking), write_off(another_key, picking))
    expect first.status() == 200 and first.int_at("written_off.bins") == 30
    expect again.status() == 200 and again.body == first.body
    expect is_conflict(write_off(meg, picking), "not_enough_bins")
  })
}

test "a picking has up to 100 shipments, and the pages list each once, newest first" {
  with_server(() => {
    (meg, ann) = (first_edition(), new_person("ann", :grower))
    picking = add_picking(ann, add_picked_east(ann).0, "2026-12-22", bins: 100_000)
    for bins in 1..=101 {
      expect ship(meg, picking, "nordic", bins).status() == if bins <= 100 { 201 } else { 409 }
    }

    var cursor = ""
    for newest in [100, 50] {
      page = ann.get("{picking}/shipments?from={cursor}")
      expect page.int_at("items.size") == 50
      for at in 0..50 { expect page.int_at("items.{at}.bins") == newest - at }
      if newest == 50 {
        expect page.json_at("next") == "null"
      } else {
        cursor = page.text_at("next")
      }
    }
  })
}
