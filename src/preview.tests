import tasks
import server/scenarios { Reply, TestClient, start, wait }
import ./rulebook { Limit }
import ./scenes {
  Intent, add_east, add_orchard, add_picked_east, add_picking, add_treatment, approval, buyers_for,
  close_season, draft_limit, draft_name, first_edition, id_in, is_conflict, log_in, loss,
  new_person, pick, plan, release, reopen_season, ship, spray, void_record, with_server,
}

with scenarios

test "a preview shows which fruit needs later picking, and which needs another buyer" {
  with_server(() => {
    (meg, ann) = (first_edition(), new_person("ann", :grower))
    (once, twice) = (add_orchard(ann, ["nordic"], "Once"), add_orchard(ann, ["nordic"], "Twice"))
    _ = add_orchard(ann, ["nordic"], "Never")
    for orchard in [once, twice, twice] { _ = spray(ann, orchard, "cuprox") }
    expect meg.get("/draft/preview").int_at("orchards.size") == 0

    draft_limit(meg, "nordic", "copper", max_applications: 1, waiting_days: 130)
    shown = meg.get("/draft/preview")
    expect shown.int_at("orchards.size") == 2
    expect shown.int_at("orchards_delayed") == 1 and shown.int_at("orchards_shut_out") == 1
    expect shown.text_at("orchards.0.name") == "Once"
    expect shown.text_at("orchards.0.markets.0.after.earliest_harvest") == "2027-07-09"
    expect shown.text_at("orchards.1.markets.0.after.objections.0.reason") == "over_limit"
    expect shown.json_at("orchards.1.other_buyers")
      == `[{"buyer":"pacific","standing":{"status":"open"}}]`
    expect ann.get("/draft/preview").status() == 403
  })
}

// The orchards that are shut out, delayed and stranded.
fn totals(page: Reply) -> (Int, Int, Int) {
  (
    page.int_at("orchards_shut_out"),
    page.int_at("orchards_delayed"),
    page.int_at("orchards_stranded"),
  )
}

test "fruit that's already shut out is stranded by the draft that takes its last other buyer" {
  with_server(() => {
    (meg, ann) = (first_edition(), new_person("ann", :grower))
    _ = add_east(ann)
    draft_limit(meg, "nordic", "copper", max_applications: 0, waiting_days: 7)
    one_ban = meg.get("/draft/preview")
    expect totals(one_ban) == (1, 0, 0) and one_ban.json_at("orchards.0.stranded") == "false"
    expect release(meg).status() == 201

    draft_limit(meg, "pacific", "copper", max_applications: 0, waiting_days: 21)
    two_bans = meg.get("/draft/preview")
    expect totals(two_bans) == (0, 0, 1) and two_bans.json_at("orchards.0.stranded") == "true"
    expect two_bans.text_at("orchards.0.markets.0.effect") == "unchanged"
    expect release(meg).status() == 201

    draft_name(meg, "pacific", "Pacific Rim")
    expect totals(meg.get("/draft/preview")) == (0, 0, 0)
  })
}

test "an orchard can be both shut out and stranded, but a buyer who would wait saves it" {
  with_server(() => {
    (meg, ann) = (first_edition(), new_person("ann", :grower))
    _ = add_east(ann)
    draft_limit(meg, "nordic", "copper", max_applications: 0, waiting_days: 7)
    draft_limit(meg, "pacific", "copper", max_applications: 0, waiting_days: 21)
    expect totals(meg.get("/draft/preview")) == (1, 0, 1)

    draft_limit(meg, "pacific", "copper", max_applications: 4, waiting_days: 200)
    shown = meg.get("/draft/preview")
    expect totals(shown) == (1, 0, 0)
    expect shown.text_at("orchards.0.other_buyers.0.standing.earliest_harvest") == "2027-07-24"
  })
}

// The bins that lose a buyer, and those that are stranded.
fn bins(page: Reply) -> (Int, Int) {
  (page.int_at("bins_losing_buyers"), page.int_at("bins_stranded"))
}

test "a preview shows the stored fruit that would lose a buyer, even if the trees are clear" {
  with_server(() => {
    (meg, ann) = (first_edition(), new_person("ann", :grower))
    (east, a, b) = add_picked_east(ann)
    expect ship(meg, a, "nordic", 25).status() == 201
    expect close_season(ann, east, "2026-12-22").status() == 200
    expect meg.get("/draft/preview").int_at("orchards.size") == 0

    draft_limit(meg, "nordic", "copper", max_applications: 0, waiting_days: 7)
    shown = meg.get("/draft/preview")
    expect totals(shown) == (0, 0, 0) and bins(shown) == (45, 15)
    expect shown.json_at("orchards.0.pickings")
      == "[{loss(a, 15, "nordic", stranded: true)},{loss(b, 30, "nordic", stranded: false)}]"
    expect shown.text_at("orchards.0.markets.0.effect") == "unchanged"
    expect shown.json_at("orchards.0.stranded") == "false"

    expect ship(meg, a, "nordic", 15).status() == 201
    expect void_record(ann, b).status() == 200
    expect meg.get("/draft/preview").int_at("orchards.size") == 0
  })
}

test "an orchard with no intended buyers has a line for its pickings, but isn't itself stranded" {
  with_server(() => {
    (meg, ann) = (first_edition(), new_person("ann", :grower))
    (east, _, b) = add_picked_east(ann)
    expect ann.put(east, plan([], "2026-12-20")).status() == 200
    draft_limit(meg, "pacific", "copper", max_applications: 4, waiting_days: 22)
    shown = meg.get("/draft/preview")
    expect totals(shown) == (0, 0, 0) and bins(shown) == (30, 0)
    expect shown.json_at("orchards.0.pickings") == "[{loss(b, 30, "pacific", stranded: false)}]"

    for buyer in ["nordic", "pacific"] { _ = meg.delete("/draft/buyers/{buyer}") }
    nobody = meg.get("/draft/preview")
    expect totals(nobody) == (0, 0, 0) and bins(nobody) == (70, 70)
  })
}

test "a release is refused if the draft or its effects have changed since the preview" {
  with_server(() => {
    (meg, ann) = (first_edition(), new_person("ann", :grower))
    orchard = add_orchard(ann, ["nordic"])
    draft_limit(meg, "nordic", "copper", max_applications: 1, waiting_days: 7)
    before_ban = approval(meg.get("/draft/preview"))
    draft_limit(meg, "nordic", "copper", max_applications: 0, waiting_days: 7)
    expect is_conflict(meg.post("/editions", before_ban), "stale_preview")

    before_spray = approval(meg.get("/draft/preview"))
    _ = spray(ann, orchard, "cuprox")
    expect is_conflict(meg.post("/editions", before_spray), "stale_preview")

    // This one takes away Pacific, the last other buyer, so the orchard is now stranded.
    with_other_buyer = approval(meg.get("/draft/preview"))
    _ = spray(ann, orchard, "spino")
    expect is_conflict(meg.post("/editions", with_other_buyer), "stale_preview")

    // A treatment that makes no difference doesn't hold the release up.
    latest = approval(meg.get("/draft/preview"))
    _ = spray(ann, add_orchard(ann, ["nordic"]), "spino")
    expect meg.post("/editions", latest).status() == 201
  })
}

test "records that leave the revision's harm as it was don't hold up the release" {
  with_server(() => {
    (meg, ann) = (first_edition(), new_person("ann", :grower))
    (east, west) = (add_east(ann), add_orchard(ann, ["pacific"], "West"))
    for date in 1..=4 { _ = spray(ann, west, "cuprox", "2026-12-0{date}") }
    draft_limit(meg, "nordic", "copper", max_applications: 0, waiting_days: 7)
    approved = approval(meg.get("/draft/preview"))

    for orchard in [west, east] {
      expect spray(ann, orchard, "cuprox", "2027-01-08").status() == 201
    }

    expect ann.put(east, plan(["nordic"], name: "Far East")).status() == 200
    expect meg.post("/editions", approved).status() == 201
  })
}

type Upset = later_spray | voiding | new_orchard

test "a delay that grows, ends or reaches another orchard makes a preview stale" {
  upset = each(Upset.all)
  with_server(() => {
    (meg, ann) = (first_edition(), new_person("ann", :grower))
    east = add_east(ann)
    draft_limit(meg, "nordic", "copper", max_applications: 2, waiting_days: 200)
    shown = meg.get("/draft/preview")
    expect shown.text_at("orchards.0.markets.0.after.earliest_harvest") == "2027-07-24"

    treatment = ann.get("{east}/treatments").text_at("items.0.id")
    match upset {
      :later_spray => _ = spray(ann, east, "cuprox", "2027-01-06")
      :voiding => _ = void_record(ann, "{east}/treatments/{treatment}")
      :new_orchard => _ = add_east(ann)
    }

    expect is_conflict(meg.post("/editions", approval(shown)), "stale_preview")
  })
}

type Move = ship_some | ship_the_rest | void_one | pick_more

test "a preview is stale once other pickings lose buyers, but not for a number of bins" {
  move = each(Move.all)
  with_server(() => {
    (meg, ann) = (first_edition(), new_person("ann", :grower))
    (east, a, b) = add_picked_east(ann)
    expect ship(meg, a, "nordic", 25).status() == 201
    expect close_season(ann, east, "2026-12-22").status() == 200
    draft_limit(meg, "nordic", "copper", max_applications: 0, waiting_days: 30)
    approved = approval(meg.get("/draft/preview"))
    match move {
      :ship_some => expect ship(meg, a, "nordic", 5).status() == 201
      :ship_the_rest => expect ship(meg, a, "nordic", 15).status() == 201
      :void_one => expect void_record(ann, b).status() == 200
      :pick_more => _ = add_picking(ann, east, "2026-12-23")
    }

    reply = meg.post("/editions", approved)
    if move is :ship_some {
      expect reply.status() == 201
    } else {
      expect is_conflict(reply, "stale_preview")
    }
  })
}

test "a picking that races a release never loses a buyer unseen" {
  with_server(() => {
    (meg, ann) = (first_edition(), new_person("ann", :grower))
    east = add_east(ann)
    draft_limit(meg, "nordic", "copper", max_applications: 0, waiting_days: 7)
    approved = approval(meg.get("/draft/preview"))
    replies = simulate(only: [], () => tasks.map_index(2, i => {
      if i == 0 { pick(ann, east, "2027-03-01") } else { meg.post("/editions", approved) }
    }))

    expect (replies[0].int_at("buyers.size"), replies[1].status()) is (2, 409) | (1, 201)
  })
}

test "a treatment that races a release is never shut out unseen" {
  with_server(() => {
    (meg, ann) = (first_edition(), new_person("ann", :grower))
    orchard = add_orchard(ann, ["nordic"])
    draft_limit(meg, "nordic", "copper", max_applications: 0, waiting_days: 7)
    approved = approval(meg.get("/draft/preview"))
    replies = simulate(only: [], () => tasks.map_index(2, i => {
      if i == 0 { spray(ann, orchard, "cuprox") } else { meg.post("/editions", approved) }
    }))

    expect (replies[0].text_at("status"), replies[1].status()) is ("permitted", 409)
      | ("over_limit", 201)
  })
}

// Adds an orchard whose last season was meant for Nordic, and whose new one is meant for Pacific
// and has had Cuprox. The draft bans that for Pacific. Returns the paths of the orchard and
// treatment.
fn ban_next_seasons_copper(meg: TestClient, ann: TestClient) -> (Text, Text) {
  east = add_east(ann, "2026-06-01", [])
  expect close_season(ann, east, "2026-06-10", "2027-06-01").status() == 200
  expect ann.put(east, plan(["pacific"], "2027-06-01", "East")).status() == 200
  draft_limit(meg, "pacific", "copper", max_applications: 0, waiting_days: 21)
  (east, add_treatment(ann, east, "cuprox", "2026-12-01"))
}

const no_changes = `{"products":[],"strictest_limits":[],"corrected_ingredients":[],"markets":[],`
  + `"other_buyers":[],"stranded":false,"pickings":[]}`

test "harm to the next season's fruit is previewed and told while last season is reopened" {
  with_server(() => {
    (meg, ann) = (first_edition(), new_person("ann", :grower))
    (east, _) = ban_next_seasons_copper(meg, ann)
    expect reopen_season(ann, east, "2026-06-10").status() == 200
    start([])
    shown = meg.get("/draft/preview")
    expect totals(shown) == (1, 0, 0) and bins(shown) == (0, 0)
    (line, closed) = ("orchards.0", "orchards.0.as_closed")
    expect shown.text_at("{line}.markets.0.buyer") == "nordic"
    expect shown.text_at("{line}.markets.0.effect") == "unchanged"
    expect shown.text_at("{closed}.markets.0.buyer") == "pacific"
    expect shown.text_at("{closed}.markets.0.effect") == "shut_out"
    expect shown.text_at("{closed}.other_buyers.0.buyer") == "nordic"

    expect meg.post("/editions", approval(shown)).status() == 201
    wait(5s)
    told = ann.get("/notices")
    expect told.int_at("items.size") == 1 and told.json_at("items.0.changes") == no_changes
    market = "items.0.as_closed.markets.0"
    expect told.text_at("{market}.buyer") == "pacific"
    expect told.text_at("{market}.before.status") == "open"
    expect told.text_at("{market}.after.status") == "shut_out"

    expect close_season(ann, east, "2026-06-10", "2027-06-01").status() == 200
    wait(5s)
    start([])
    expect ann.get("/notices").body == told.body
  })
}

test "a preview is stale once the harm as closed has changed" {
  with_server(() => {
    (meg, ann) = (first_edition(), new_person("ann", :grower))
    (east, treatment) = ban_next_seasons_copper(meg, ann)
    expect reopen_season(ann, east, "2026-06-10").status() == 200
    approved = approval(meg.get("/draft/preview"))
    expect void_record(ann, treatment).status() == 200
    expect is_conflict(meg.post("/editions", approved), "stale_preview")
  })
}

test "a reopening makes a preview stale, until the season is closed again as before" {
  with_server(() => {
    (meg, ann) = (first_edition(), new_person("ann", :grower))
    (east, _) = ban_next_seasons_copper(meg, ann)
    approved = approval(meg.get("/draft/preview"))
    expect reopen_season(ann, east, "2026-06-10").status() == 200
    expect meg.get("/draft/preview").int_at("orchards_shut_out") == 1
    expect is_conflict(meg.post("/editions", approved), "stale_preview")

    expect close_season(ann, east, "2026-06-10", "2027-06-01").status() == 200
    expect meg.post("/editions", approved).status() == 201
  })
}

// Cuprox's remaining applications before and after, by the changes at this path in the notices.
fn cuprox_left(told: Reply, changes: Str) -> (Int, Int) {
  cuprox = "{changes}.products.0"
  expect told.text_at("{cuprox}.product") == "cuprox"
  before = told.int_at("{cuprox}.before.remaining_applications")
  (before, told.int_at("{cuprox}.after.remaining_applications"))
}

test "a mistaken closing that's undone still counts as closed, until the real one" {
  with_server(() => {
    (meg, ann) = (first_edition(), new_person("ann", :grower))
    east = add_east(ann, "2026-12-01", [("cuprox", "2026-11-01")])
    expect close_season(ann, east, "2026-12-10", "2027-12-01").status() == 200
    expect reopen_season(ann, east, "2026-12-10").status() == 200
    expect ann.put(east, plan(["pacific"], "2026-12-01")).status() == 200
    draft_limit(meg, "nordic", "copper", max_applications: 1, waiting_days: 7)
    expect meg.get("/draft/preview").json_at("orchards") == "[]"
    expect release(meg).status() == 201
    wait(5s)
    alarm = ann.get("/notices")
    expect alarm.int_at("items.size") == 1 and alarm.json_at("items.0.changes") == no_changes
    expect cuprox_left(alarm, "items.0.as_closed") == (2, 1)

    expect close_season(ann, east, "2026-12-20", "2027-12-01").status() == 200
    draft_limit(meg, "nordic", "copper", max_applications: 3, waiting_days: 7)
    expect release(meg).status() == 201
    wait(5s)
    told = ann.get("/notices")
    expect cuprox_left(told, "items.0.changes") == (1, 3)
    expect told.json_at("items.0.as_closed") == "null"
  })
}

// README.md gives this limit.
test "a season that lies between the two ways isn't judged on its own plan" {
  with_server(() => {
    (meg, ann) = (first_edition(), new_person("ann", :grower))
    east = add_east(ann, "2025-06-01", [])
    expect close_season(ann, east, "2025-06-10", "2026-12-20").status() == 200
    expect ann.put(east, plan(["pacific"], "2026-12-20")).status() == 200
    expect spray(ann, east, "cuprox", "2026-11-01").status() == 201
    expect close_season(ann, east, "2026-12-21", "2027-12-20").status() == 200
    expect reopen_season(ann, east, "2026-12-21").status() == 200
    draft_limit(meg, "pacific", "copper", max_applications: 0, waiting_days: 21)
    expect meg.get("/draft/preview").int_at("orchards_shut_out") == 1

    expect reopen_season(ann, east, "2025-06-10").status() == 200
    expect meg.get("/draft/preview").int_at("orchards_shut_out") == 0
    expect close_season(ann, east, "2025-06-10", "2026-12-20").status() == 200
    expect meg.get("/draft/preview").int_at("orchards_shut_out") == 1
  })
}

test "a reopening or a closing that races a release never costs the grower their notice" {
  is_closing = each(false, true)
  with_server(() => {
    (meg, ann) = (first_edition(), new_person("ann", :grower))
    (east, _) = ban_next_seasons_copper(meg, ann)
    if is_closing {
      expect reopen_season(ann, east, "2026-06-10").status() == 200
    }

    approved = approval(meg.get("/draft/preview"))
    replies = simulate(only: [], () => tasks.map_index(2, i => {
      if i == 0 { return meg.post("/editions", approved) }
      if is_closing {
        close_season(ann, east, "2026-06-10", "2027-06-01")
      } else {
        reopen_season(ann, east, "2026-06-10")
      }
    }))

    expect replies[1].status() == 200
    if replies[0].status() != 201 {
      expect is_conflict(replies[0], "stale_preview")
      expect totals(meg.get("/draft/preview")) == (1, 0, 0) and release(meg).status() == 201
    }

    wait(5s)
    told = ann.get("/notices")
    way = if told.json_at("items.0.as_closed") == "null" { "changes" } else { "as_closed" }
    expect told.int_at("items.size") == 1
    expect told.text_at("items.0.{way}.markets.0.effect") == "shut_out"
  })
}

test "`as_closed` is null with no reopening, or once the season is closed again" {
  was_reopened = each(false, true)
  with_server(() => {
    (meg, ann) = (first_edition(), new_person("ann", :grower))
    (east, _) = ban_next_seasons_copper(meg, ann)
    if was_reopened {
      expect reopen_season(ann, east, "2026-06-10").status() == 200
      expect close_season(ann, east, "2026-06-10", "2027-06-01").status() == 200
    }

    expect meg.get("/draft/preview").json_at("orchards.0.as_closed") == "null"
    expect release(meg).status() == 201
    wait(5s)
    expect ann.get("/notices").json_at("items.0.as_closed") == "null"
  })
}

// Adds an orchard that had Cuprox on these days last season, and once more before 40 bins were
// picked in the next. Then reopens last season, and returns the picking's path.
fn pick_and_reopen(ann: TestClient, last_seasons_days: [Str]) -> Text {
  east = add_east(ann, "2026-06-01", last_seasons_days.map(on => ("cuprox"[..], on)))
  expect close_season(ann, east, "2026-06-10", "2026-12-20").status() == 200
  expect spray(ann, east, "cuprox", "2026-12-01").status() == 201
  picking = add_picking(ann, east, "2026-12-20", bins: 40)
  expect reopen_season(ann, east, "2026-06-10").status() == 200
  picking
}

test "stored fruit's loss is previewed and told while a reopened season puts it over a limit" {
  with_server(() => {
    (meg, ann) = (first_edition(), new_person("ann", :grower))
    picking = pick_and_reopen(ann, ["2026-02-01", "2026-03-01"])
    draft_limit(meg, "nordic", "copper", max_applications: 2, waiting_days: 30)
    (shown, lost) = (meg.get("/draft/preview"), "[{loss(picking, 40, "nordic", stranded: true)}]")
    expect totals(shown) == (0, 1, 0) and bins(shown) == (40, 40)
    expect shown.json_at("orchards.0.pickings") == "[]"
    expect shown.json_at("orchards.0.as_closed.pickings") == lost

    // A shipment goes by the orchard as it stands.
    expect is_conflict(ship(meg, picking, "nordic", 1), "buyer_refuses")
    expect release(meg).status() == 201
    wait(5s)
    told = ann.get("/notices")
    expect told.int_at("items.size") == 1 and told.json_at("items.0.changes.pickings") == "[]"
    expect told.json_at("items.0.as_closed.pickings") == lost
  })
}

test "an orchard or a picking that's harmed in both ways counts once" {
  with_server(() => {
    (meg, ann) = (first_edition(), new_person("ann", :grower))
    _ = pick_and_reopen(ann, [])
    draft_limit(meg, "nordic", "copper", max_applications: 0, waiting_days: 7)
    shown = meg.get("/draft/preview")
    expect totals(shown) == (1, 0, 0) and bins(shown) == (40, 40)
    expect shown.json_at("orchards.0.as_closed.pickings") == shown.json_at("orchards.0.pickings")
  })
}

test "an orchard that's clear as it stands has its markets in a line that it earns as closed" {
  with_server(() => {
    (meg, ann) = (first_edition(), new_person("ann", :grower))
    (east, _) = ban_next_seasons_copper(meg, ann)
    expect reopen_season(ann, east, "2026-06-10").status() == 200
    expect ann.put(east, plan(["nordic"], "2026-12-31")).status() == 200
    shown = meg.get("/draft/preview")
    expect totals(shown) == (1, 0, 0)
      and shown.json_at("orchards.0.markets")
        == `[{"buyer":"nordic","effect":"unchanged","before":{"status":"open"},"after":{"status":"open"}}]`
  })
}

test "a picking that loses a buyer in both ways is stranded if it is in either" {
  with_server(() => {
    (meg, ann) = (first_edition(), new_person("ann", :grower))
    east = add_east(ann, "2026-06-01", [("spino", "2026-02-01"), ("cuprox", "2026-11-01")])
    expect close_season(ann, east, "2026-06-10").status() == 200
    _ = add_picking(ann, east, "2026-12-20", bins: 40)
    expect reopen_season(ann, east, "2026-06-10").status() == 200
    draft_limit(meg, "nordic", "copper", max_applications: 0, waiting_days: 7)
    shown = meg.get("/draft/preview")
    expect shown.json_at("orchards.0.as_closed.pickings.0.stranded") == "false"
    expect totals(shown) == (1, 0, 1) and bins(shown) == (40, 40)
  })
}

// Two seasons have closed, and a third is being picked.
const spray_days: List<Text> = ["2025-03-01", "2026-03-01", "2026-06-09", "2026-12-01"]
const harvests: List<Text> = ["2025-06-01", "2026-06-01", "2026-12-20"]

type SprayDay = Int where 0 <= it < 4
type SprayDays = List<SprayDay> where it.size <= 4

// Returns the paths of the orchard and its two pickings, of last season and this.
fn add_third_season(ann: TestClient, sprayed: SprayDays, intent: Intent) -> List<Text> {
  east = add_east(ann, harvests[0], sprayed.map(at => ("cuprox"[..], spray_days[at][..])))
  expect close_season(ann, east, "2025-06-10", harvests[1]).status() == 200
  earlier = add_picking(ann, east, harvests[1], bins: 1)
  expect close_season(ann, east, "2026-06-10", harvests[2]).status() == 200
  expect ann.put(east, plan(buyers_for(intent), harvests[2])).status() == 200
  [east, earlier, add_picking(ann, east, harvests[2], bins: 40)]
}

type Detour = reopen | close_early | intend(Intent) | restart
type Detours = List<Detour> where it.size <= 5

// Reopens last season and takes these steps, apart from any that would leave none reopened.
fn reopen_and_wander(ann: TestClient, orchard: Str, detours: Detours) {
  expect reopen_season(ann, orchard, "2026-06-10").status() == 200
  var season = 1, first_end = "2025-06-10"
  for detour in detours {
    match detour {
      :reopen => if season == 1 {
        expect reopen_season(ann, orchard, first_end).status() == 200
        season = 0
      }
      :close_early => if season == 0 {
        first_end = "2025-06-02"
        expect close_season(ann, orchard, first_end, harvests[1]).status() == 200
        season = 1
      }
      :intend(intent) =>
        expect ann.put(orchard, plan(buyers_for(intent), harvests[season])).status() == 200
      :restart => start([])
    }
  }
}

// The JSON at this path in a list's one item for the orchard, or null if it has no item.
fn part_for(reply: Reply, list: Str, orchard: Str, path: Str) -> Text {
  found = List
    .filled_by(reply.int_at("{list}.size"), at => "{list}.{at}")
    .filter(item => orchard.ends_with(reply.text_at("{item}.orchard")))
  expect found.size <= 1
  reply.json_at("{found.first() else return "null"}{path}")
}

test "whatever is done in reopened seasons, a draft's harm is shown and told as if they were closed" (
  sprayed: SprayDays,
  intent: Intent,
  detours: Detours,
  bans_copper: [Bool; 2],
  lengthens_waits: Bool,
) {
  set_time_limit(5m)
  with_server(() => {
    (meg, ann) = (first_edition(), new_person("ann", :grower))
    (east, twin) = (add_third_season(ann, sprayed, intent), add_third_season(ann, sprayed, intent))
    for at, buyer in buyers_for(:both) {
      waiting_days = if lengthens_waits { 200 } else { 8 }
      draft_limit(meg, buyer, "copper", if bans_copper[at] { 0 } else { 2 }, waiting_days)
    }

    closed = meg.get("/draft/preview")
    reopen_and_wander(ann, east[0], detours)
    shown = meg.get("/draft/preview")
    for total in ["orchards_shut_out", "orchards_delayed", "orchards_stranded"] {
      expect closed.int_at(total) <= shown.int_at(total) <= closed.int_at(total) / 2 + 1
    }

    for total in ["bins_losing_buyers", "bins_stranded"] {
      expect closed.int_at(total) <= shown.int_at(total) <= closed.int_at(total) / 2 + 41
    }

    expect part_for(shown, "orchards", east[0], ".as_closed")
      == part_for(closed, "orchards", east[0], "").replace(`,"as_closed":null`, "")

    expect meg.post("/editions", approval(shown)).status() == 201
    wait(5s)
    told = ann.get("/notices")
    var twins_changes = part_for(told, "items", twin[0], ".changes")
    for at in 1..3 {
      twins_changes = twins_changes.replace(id_in(twin[at]), id_in(east[at]))
    }

    expect part_for(told, "items", east[0], ".as_closed") == twins_changes
  })
}

// Returns the paths of enough of Ann's orchards to need two pages. The draft shuts out the first.
// Each of the rest is meant for 100 buyers, who all object to 20 products.
fn fill_a_page(meg: TestClient, ann: TestClient) -> List<Text> {
  buyers = List.filled_by(100, i => "buyer-{i}")
  for buyer in buyers {
    _ = meg.put("/draft/buyers/{buyer}", `{"name":"Buyer","limits":{}}`)
  }

  expect release(meg).status() == 201

  var orchards: List<Text> = [add_orchard(ann, ["buyer-0"])]
  for _ in 0..25 {
    orchard = add_orchard(ann, buyers)
    for product in 0..20 { _ = spray(ann, orchard, product.zero_pad(64)) }
    orchards.push(orchard)
  }

  expect meg.delete("/draft/buyers/buyer-0").status() == 204
  orchards
}

test "a long preview comes in pages, and a release needs all of them as they are now" {
  set_time_limit(5m)
  with_server(() => {
    (meg, ann) = (log_in("meg"), new_person("ann", :grower))
    orchards = fill_a_page(meg, ann)
    first = meg.get("/draft/preview")
    expect first.json_at("fingerprint") == "null"

    // This saves an orchard that was shown as shut out, before the last page is asked for.
    expect ann.put(orchards[0], plan(["buyer-1"])).status() == 200
    last = meg.get("/draft/preview?from={first.text_at("next")}")
    shown = first.int_at("orchards.size")
    expect shown + last.int_at("orchards.size") == orchards.size and last.json_at("next") == "null"
    expect "/orchards/{last.text_at("orchards.0.orchard")}" == orchards[shown]
    expect is_conflict(meg.post("/editions", approval(last)), "stale_preview")

    again = meg.get("/draft/preview?from={meg.get("/draft/preview").text_at("next")}")
    expect meg.post("/editions", approval(again)).status() == 201
  })
}

test "a page's `next` reads back as it was written" (counts: [Size; 5]) {
  totals = Totals {
    shut_out: counts[0],
    delayed: counts[1],
    stranded: counts[2],
    bins_losing_buyers: counts[3],
    bins_stranded: counts[4],
  }

  place = Place { trail: Trail { digest: "f00d", draft: "d4af" }, totals, orchard: "0668a13e" }
  expect Place.read("{place}") == place
}

test "a page's `next` keeps its format, so that a preview can go on after an upgrade" {
  totals = Totals { shut_out: 1, delayed: 2, stranded: 3, bins_losing_buyers: 4, bins_stranded: 5 }
  place = Place { trail: Trail { digest: "f00d", draft: "d4af" }, totals, orchard: "0668a13e" }
  expect "{place}" == "f00d-d4af-1-2-3-4-5-0668a13e"
}

test "a `from` that no page could have given is refused" {
  with_server(() => {
    from = each(
      "f-1",
      "f-d-0-x-0-0-0-1",
      "f-d-0-0--1-0-0-1",
      "f-d-{Int.max_value()}-0-0-0-0-1",
      "f-d-0-0-0-0-{Int.max_value()}-1",
    )
    expect log_in("meg").get("/draft/preview?from={from}").status() == 400
  })
}

test "a page with no lines has the totals of the pages before it" {
  with_server(() => {
    page = log_in("meg").get("/draft/preview?from=f-d-1-2-3-4-5-0")
    expect page.body.replace(page.text_at("fingerprint"), "")
      == `{"edition":1,"fingerprint":"","orchards_shut_out":1,"orchards_delayed":2,`
        + `"orchards_stranded":3,"bins_losing_buyers":4,"bins_stranded":5,"orchards":[],"next":null}`
  })
}

// Reads every page of the preview.
fn pages_for(staff: TestClient) -> List<Reply> {
  var pages: List<Reply> = [staff.get("/draft/preview")]
  while pages.last() is some(page) and page.json_at("next") != "null" {
    pages.push(staff.get("/draft/preview?from={page.text_at("next")}"))
  }

  pages
}

fn long_codes() -> List<Text> { List.filled_by(100, i => i.zero_pad(64)) }

fn draft_every_buyer(meg: TestClient, max_applications: Int, waiting_days: Int) {
  for buyer in long_codes() {
    limit = json.encode(Limit { max_applications, waiting_days })
    body = `{"name":"Buyer","limits":{"copper":` + limit + "}}"
    expect meg.put("/draft/buyers/{buyer}", body).status() == 200
  }
}

// Returns the paths of enough of Ann's orchards to fill three pages. Each has had one Cuprox, and
// is meant for 100 buyers who allow that.
fn fill_three_pages(meg: TestClient, ann: TestClient) -> List<Text> {
  _ = meg.put("/draft/products/cuprox", `{"name":"Cuprox","ingredients":["copper"]}`)
  draft_every_buyer(meg, max_applications: 2, waiting_days: 7)
  expect release(meg).status() == 201

  var orchards = List<Text>()
  for _ in 0..950 {
    orchard = add_orchard(ann, long_codes())
    _ = spray(ann, orchard, "cuprox")
    orchards.push(orchard)
  }

  orchards
}

test "each page's totals count that page and all before it" {
  set_time_limit(10m)
  with_server(() => {
    (meg, ann) = (log_in("meg"), new_person("ann", :grower))
    orchards = fill_three_pages(meg, ann)
    for is_banned in [false, true] {
      draft_every_buyer(meg, max_applications: if is_banned { 0 } else { 2 }, waiting_days: 200)
      pages = pages_for(meg)
      var shown = 0
      for page in pages {
        shown += page.int_at("orchards.size")
        expect totals(page) == if is_banned { (shown, 0, shown) } else { (0, shown, 0) }
      }

      expect pages.size == 3 and shown == orchards.size
    }
  })
}

test "each page's totals of bins count that page and all before it" {
  set_time_limit(10m)
  with_server(() => {
    (meg, ann) = (log_in("meg"), new_person("ann", :grower))
    orchards = fill_a_page(meg, ann)
    for at, orchard in orchards { _ = add_picking(ann, orchard, "2027-02-01", bins: at + 1) }
    for is_stranded in [false, true] {
      if is_stranded {
        for i in 1..100 { _ = meg.delete("/draft/buyers/buyer-{i}") }
      }

      pages = pages_for(meg)
      var shown = 0
      for page in pages {
        shown += page.int_at("orchards.size")
        so_far = shown * (shown + 1) / 2
        expect bins(page) == (so_far, if is_stranded { so_far } else { 0 })
      }

      expect shown == orchards.size and (is_stranded or pages.size == 2)
    }
  })
}

test "longer names move a preview's page breaks, but don't hold up the release" {
  set_time_limit(10m)
  with_server(() => {
    (meg, ann) = (log_in("meg"), new_person("ann", :grower))
    orchards = fill_three_pages(meg, ann)
    draft_every_buyer(meg, max_applications: 2, waiting_days: 200)
    pages = pages_for(meg)
    renamed = plan(long_codes(), name: "x".repeat(200))
    for orchard in orchards[..200] { expect ann.put(orchard, renamed).status() == 200 }

    expect meg.get("/draft/preview").int_at("orchards.size") < pages[0].int_at("orchards.size")
    expect meg.post("/editions", approval(pages[2])).status() == 201
  })
}
