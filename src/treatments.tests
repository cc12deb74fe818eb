import tasks
import server/scenarios { wait }
import ./scenes {
  add_orchard, add_treatment, first_edition, new_person, plan, spray, void_record, with_server,
}

with scenarios

test "every treatment is recorded, and only one that's within the rules is shown as permitted" {
  with_server(() => {
    (_, ann) = (first_edition(), new_person("ann", :grower))
    orchard = add_orchard(ann, ["nordic", "pacific"])
    expect spray(ann, orchard, "cuprox").text_at("status") == "permitted"
    expect spray(ann, orchard, "duo").text_at("status") == "over_limit"
    expect spray(ann, orchard, "spino").text_at("status") == "no_rule"
    expect spray(ann, orchard, "home-brew").text_at("status") == "no_rule"

    // The list is newest first, and judges by the plan as it is now.
    for (changed, status) in [
      (plan(["pacific"], "2027-03-22"), "permitted"),
      (plan(["pacific"], "2027-03-21"), "too_late"),
      (plan([]), "no_rule"),
    ] {
      expect ann.put(orchard, changed).status() == 200
      expect ann.get("{orchard}/treatments").text_at("items.3.status") == status
    }
  })
}

test "the pages of a list have each of the orchard's treatments once, as it was sent" {
  with_server(() => {
    ann = new_person("ann", :grower)
    (earlier, orchard, later) = (add_orchard(ann, []), add_orchard(ann, []), add_orchard(ann, []))
    sent = [("cuprox", "2027-02-01"), ("duo", "2027-01-01"), ("cuprox", "2027-02-01")]
    var ids = List<Text>()
    for (product, on) in sent {
      ids.push(spray(ann, orchard, product, on).text_at("id"))
      for other in [earlier, later] { _ = spray(ann, other, "spino") }
    }

    var cursor = ""
    for at, (product, on) in reverse sent {
      page = ann.get("{orchard}/treatments?limit=1&from={cursor}")
      expect page.text_at("items.0.id") == ids[at]
      expect page.text_at("items.0.product") == product and page.text_at("items.0.applied_on") == on
      if at == 0 { expect page.json_at("next") == "null" } else { cursor = page.text_at("next") }
    }
  })
}

test "a treatment can't be dated after today at the packhouse" {
  with_server(() => {
    ann = new_person("ann", :grower)
    orchard = add_orchard(ann, [])
    wait(12h)
    expect spray(ann, orchard, "cuprox", "2027-03-02").text_at("error") == "future_date"
    wait(1h)
    expect spray(ann, orchard, "cuprox", "2027-03-02").status() == 201
  })
}

test "a voided treatment stays on record, and no longer counts" {
  with_server(() => {
    (meg, ann) = (first_edition(), new_person("ann", :grower))
    orchard = add_orchard(ann, ["nordic"])
    treatment = add_treatment(ann, orchard, "duo")
    expect spray(meg, orchard, "duo").status() == 403
    expect void_record(meg, treatment).status() == 403
    expect void_record(ann, treatment).text_at("status") == "voided"
    expect void_record(ann, treatment, reason: "again").status() == 409
    expect spray(ann, orchard, "duo").text_at("status") == "permitted"
    expect meg.get("{orchard}/treatments").text_at("items.1.voided.reason") == "wrong block"
  })
}

test "of three treatments recorded at once against a limit of two, one is told that it's over" {
  with_server(() => {
    (_, ann) = (first_edition(), new_person("ann", :grower))
    orchard = add_orchard(ann, ["nordic"])
    statuses = simulate(only: [], () => {
      tasks.map_index(3, _ => spray(ann, orchard, "cuprox").text_at("status"))
    })

    expect statuses.sorted() == ["over_limit", "permitted", "permitted"]
  })
}

test "whatever fails, an acknowledged treatment is kept and a retry doesn't count it twice" {
  with_server(() => {
    ann = new_person("ann", :grower)
    orchard = add_orchard(ann, [])
    sender = ann.with_header("idempotency-key", "k")
    reply = simulate(() => spray(sender, orchard, "cuprox"))
    if reply.end is :status(201) {
      expect ann.get("{orchard}/treatments").contains(reply.text_at("id"))
    }

    expect spray(sender, orchard, "cuprox").status() == 201
    expect ann.get("{orchard}/treatments").int_at("items.size") == 1
  })
}
