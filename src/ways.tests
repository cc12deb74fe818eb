// While a season is reopened, previews, releases and notices go by its orchard in two ways.
import tasks
import server/scenarios { Reply, TestClient, start, wait }
import ./scenes {
  Intent, add_east, add_picking, add_treatment, approval, bin_totals, buyers_for, close_season,
  draft_limit, first_edition, id_in, is_conflict, loss, new_person, orchard_totals, plan, release,
  reopen_season, ship, spray, void_record, with_server,
}

with scenarios

// Adds an orchard whose last season was meant for Nordic, and whose new one is meant for Pacific
// and has had Cuprox. The draft bans that for Pacific. Returns the paths of the orchard and
// treatment.
fn ban_next_seasons_copper(meg: TestClient, ann: TestClient) -> (Text, Text) {
  east = add_east(ann, "2026-06-01", [])
  expect close_season(ann, east, "2026-06-10", "2027-06-01").status() == 200
  expect ann.put(east, plan(["pacific"], "2027-06-01", "East")).status() == 200
  draft_limit(meg, "pacific", "copper", max_applications: 0, waiting_days: 21)
  (east, add_treatment(ann, east, "cuprox", "2026-12-01"))
}

const no_changes = `{"products":[],"strictest_limits":[],"corrected_ingredients":[],"markets":[],`
  + `"other_buyers":[],"stranded":false,"pickings":[]}`

test "harm to the next season's fruit is previewed and told while last season is reopened" {
  with_server(() => {
    (meg, ann) = (first_edition(), new_person("ann", :grower))
    (east, _) = ban_next_seasons_copper(meg, ann)
    expect reopen_season(ann, east, "2026-06-10").status() == 200
    start([])
    shown = meg.get("/draft/preview")
    expect orchard_totals(shown) == (1, 0, 0) and bin_totals(shown) == (0, 0)
    (line, closed) = ("orchards.0", "orchards.0.as_closed")
    expect shown.text_at("{line}.markets.0.buyer") == "nordic"
    expect shown.text_at("{line}.markets.0.effect") == "unchanged"
    expect shown.text_at("{closed}.markets.0.buyer") == "pacific"
    expect shown.text_at("{closed}.markets.0.effect") == "shut_out"
    expect shown.text_at("{closed}.other_buyers.0.buyer") == "nordic"

    expect meg.post("/editions", approval(shown)).status() == 201
    wait(5s)
    told = ann.get("/notices")
    expect told.int_at("items.size") == 1 and told.json_at("items.0.changes") == no_changes
    market = "items.0.as_closed.markets.0"
    expect told.text_at("{market}.buyer") == "pacific"
    expect told.text_at("{market}.before.status") == "open"
    expect told.text_at("{market}.after.status") == "shut_out"

    expect close_season(ann, east, "2026-06-10", "2027-06-01").status() == 200
    wait(5s)
    start([])
    expect ann.get("/notices").body == told.body
  })
}

test "a preview is stale once the harm as closed has changed" {
  with_server(() => {
    (meg, ann) = (first_edition(), new_person("ann", :grower))
    (east, treatment) = ban_next_seasons_copper(meg, ann)
    expect reopen_season(ann, east, "2026-06-10").status() == 200
    approved = approval(meg.get("/draft/preview"))
    expect void_record(ann, treatment).status() == 200
    expect is_conflict(meg.post("/editions", approved), "stale_preview")
  })
}

test "a reopening makes a preview stale, until the season is closed again as before" {
  with_server(() => {
    (meg, ann) = (first_edition(), new_person("ann", :grower))
    (east, _) = ban_next_seasons_copper(meg, ann)
    approved = approval(meg.get("/draft/preview"))
    expect reopen_season(ann, east, "2026-06-10").status() == 200
    expect meg.get("/draft/preview").int_at("orchards_shut_out") == 1
    expect is_conflict(meg.post("/editions", approved), "stale_preview")

    expect close_season(ann, east, "2026-06-10", "2027-06-01").status() == 200
    expect meg.post("/editions", approved).status() == 201
  })
}

// Cuprox's remaining applications before and after, by the changes at this path in the notices.
fn cuprox_left(told: Reply, changes: Str) -> (Int, Int) {
  cuprox = "{changes}.products.0"
  expect told.text_at("{cuprox}.product") == "cuprox"
  before = told.int_at("{cuprox}.before.remaining_applications")
  (before, told.int_at("{cuprox}.after.remaining_applications"))
}

test "a mistaken closing that's undone still counts as closed, until the real one" {
  with_server(() => {
    (meg, ann) = (first_edition(), new_person("ann", :grower))
    east = add_east(ann, "2026-12-01", [("cuprox", "2026-11-01")])
    expect close_season(ann, east, "2026-12-10", "2027-12-01").status() == 200
    expect reopen_season(ann, east, "2026-12-10").status() == 200
    expect ann.put(east, plan(["pacific"], "2026-12-01")).status() == 200
    draft_limit(meg, "nordic", "copper", max_applications: 1, waiting_days: 7)
    expect meg.get("/draft/preview").json_at("orchards") == "[]"
    expect release(meg).status() == 201
    wait(5s)
    alarm = ann.get("/notices")
    expect alarm.int_at("items.size") == 1 and alarm.json_at("items.0.changes") == no_changes
    expect cuprox_left(alarm, "items.0.as_closed") == (2, 1)

    expect close_season(ann, east, "2026-12-20", "2027-12-01").status() == 200
    draft_limit(meg, "nordic", "copper", max_applications: 3, waiting_days: 7)
    expect release(meg).status() == 201
    wait(5s)
    told = ann.get("/notices")
    expect cuprox_left(told, "items.0.changes") == (1, 3)
    expect told.json_at("items.0.as_closed") == "null"
  })
}

// README.md gives this limit.
test "a season that lies between the two ways isn't judged on its own plan" {
  with_server(() => {
    (meg, ann) = (first_edition(), new_person("ann", :grower))
    east = add_east(ann, "2025-06-01", [])
    expect close_season(ann, east, "2025-06-10", "2026-12-20").status() == 200
    expect ann.put(east, plan(["pacific"], "2026-12-20")).status() == 200
    expect spray(ann, east, "cuprox", "2026-11-01").status() == 201
    expect close_season(ann, east, "2026-12-21", "2027-12-20").status() == 200
    expect reopen_season(ann, east, "2026-12-21").status() == 200
    draft_limit(meg, "pacific", "copper", max_applications: 0, waiting_days: 21)
    expect meg.get("/draft/preview").int_at("orchards_shut_out") == 1

    expect reopen_season(ann, east, "2025-06-10").status() == 200
    expect meg.get("/draft/preview").int_at("orchards_shut_out") == 0
    expect close_season(ann, east, "2025-06-10", "2026-12-20").status() == 200
    expect meg.get("/draft/preview").int_at("orchards_shut_out") == 1
  })
}

test "a reopening or a closing that races a release never costs the grower their notice" {
  is_closing = each(false, true)
  with_server(() => {
    (meg, ann) = (first_edition(), new_person("ann", :grower))
    (east, _) = ban_next_seasons_copper(meg, ann)
    if is_closing {
      expect reopen_season(ann, east, "2026-06-10").status() == 200
    }

    approved = approval(meg.get("/draft/preview"))
    replies = simulate(only: [], () => tasks.map_index(2, i => {
      if i == 0 { return meg.post("/editions", approved) }
      if is_closing {
        close_season(ann, east, "2026-06-10", "2027-06-01")
      } else {
        reopen_season(ann, east, "2026-06-10")
      }
    }))

    expect replies[1].status() == 200
    if replies[0].status() != 201 {
      expect is_conflict(replies[0], "stale_preview")
      expect orchard_totals(meg.get("/draft/preview")) == (1, 0, 0) and release(meg).status() == 201
    }

    wait(5s)
    told = ann.get("/notices")
    way = if told.json_at("items.0.as_closed") == "null" { "changes" } else { "as_closed" }
    expect told.int_at("items.size") == 1
    expect told.text_at("items.0.{way}.markets.0.effect") == "shut_out"
  })
}

test "`as_closed` is null with no reopening, or once the season is closed again" {
  was_reopened = each(false, true)
  with_server(() => {
    (meg, ann) = (first_edition(), new_person("ann", :grower))
    (east, _) = ban_next_seasons_copper(meg, ann)
    if was_reopened {
      expect reopen_season(ann, east, "2026-06-10").status() == 200
      expect close_season(ann, east, "2026-06-10", "2027-06-01").status() == 200
    }

    expect meg.get("/draft/preview").json_at("orchards.0.as_closed") == "null"
    expect release(meg).status() == 201
    wait(5s)
    expect ann.get("/notices").json_at("items.0.as_closed") == "null"
  })
}

// Adds an orchard that had Cuprox on these days last season, and once more before 40 bins were
// picked in the next. Then reopens last season, and returns the picking's path.
fn pick_and_reopen(ann: TestClient, last_seasons_days: [Str]) -> Text {
  east = add_east(ann, "2026-06-01", last_seasons_days.map(on => ("cuprox"[..], on)))
  expect close_season(ann, east, "2026-06-10", "2026-12-20").status() == 200
  expect spray(ann, east, "cuprox", "2026-12-01").status() == 201
  picking = add_picking(ann, east, "2026-12-20", bins: 40)
  expect reopen_season(ann, east, "2026-06-10").status() == 200
  picking
}

test "stored fruit's loss is previewed and told while a reopened season puts it over a limit" {
  with_server(() => {
    (meg, ann) = (first_edition(), new_person("ann", :grower))
    picking = pick_and_reopen(ann, ["2026-02-01", "2026-03-01"])
    draft_limit(meg, "nordic", "copper", max_applications: 2, waiting_days: 30)
    (shown, lost) = (meg.get("/draft/preview"), "[{loss(picking, 40, "nordic", stranded: true)}]")
    expect orchard_totals(shown) == (0, 1, 0) and bin_totals(shown) == (40, 40)
    expect shown.json_at("orchards.0.pickings") == "[]"
    expect shown.json_at("orchards.0.as_closed.pickings") == lost

    // A shipment goes by the orchard as it stands.
    expect is_conflict(ship(meg, picking, "nordic", 1), "buyer_refuses")
    expect release(meg).status() == 201
    wait(5s)
    told = ann.get("/notices")
    expect told.int_at("items.size") == 1 and told.json_at("items.0.changes.pickings") == "[]"
    expect told.json_at("items.0.as_closed.pickings") == lost
  })
}

test "an orchard or a picking that's harmed in both ways counts once" {
  with_server(() => {
    (meg, ann) = (first_edition(), new_person("ann", :grower))
    _ = pick_and_reopen(ann, [])
    draft_limit(meg, "nordic", "copper", max_applications: 0, waiting_days: 7)
    shown = meg.get("/draft/preview")
    expect orchard_totals(shown) == (1, 0, 0) and bin_totals(shown) == (40, 40)
    expect shown.json_at("orchards.0.as_closed.pickings") == shown.json_at("orchards.0.pickings")
  })
}

test "a line that's earned only as closed still has the orchard's markets as it stands" {
  with_server(() => {
    (meg, ann) = (first_edition(), new_person("ann", :grower))
    (east, _) = ban_next_seasons_copper(meg, ann)
    expect reopen_season(ann, east, "2026-06-10").status() == 200
    expect ann.put(east, plan(["nordic"], "2026-12-31")).status() == 200
    shown = meg.get("/draft/preview")
    expect orchard_totals(shown) == (1, 0, 0)
      and shown.json_at("orchards.0.markets")
        == `[{"buyer":"nordic","effect":"unchanged","before":{"status":"open"},"after":{"status":"open"}}]`
  })
}

test "a picking that loses a buyer in both ways is stranded if it is in either" {
  with_server(() => {
    (meg, ann) = (first_edition(), new_person("ann", :grower))
    east = add_east(ann, "2026-06-01", [("spino", "2026-02-01"), ("cuprox", "2026-11-01")])
    expect close_season(ann, east, "2026-06-10").status() == 200
    _ = add_picking(ann, east, "2026-12-20", bins: 40)
    expect reopen_season(ann, east, "2026-06-10").status() == 200
    draft_limit(meg, "nordic", "copper", max_applications: 0, waiting_days: 7)
    shown = meg.get("/draft/preview")
    expect shown.json_at("orchards.0.as_closed.pickings.0.stranded") == "false"
    expect orchard_totals(shown) == (1, 0, 1) and bin_totals(shown) == (40, 40)
  })
}

// Two seasons have closed, and a third is being picked.
const spray_days: List<Text> = ["2025-03-01", "2026-03-01", "2026-06-09", "2026-12-01"]
const harvests: List<Text> = ["2025-06-01", "2026-06-01", "2026-12-20"]

type SprayDay = Int where 0 <= it < 4
type SprayDays = List<SprayDay> where it.size <= 4

// Returns the paths of the orchard and its two pickings, of last season and this.
fn add_third_season(ann: TestClient, sprayed: SprayDays, intent: Intent) -> List<Text> {
  east = add_east(ann, harvests[0], sprayed.map(at => ("cuprox"[..], spray_days[at][..])))
  expect close_season(ann, east, "2025-06-10", harvests[1]).status() == 200
  earlier = add_picking(ann, east, harvests[1], bins: 1)
  expect close_season(ann, east, "2026-06-10", harvests[2]).status() == 200
  expect ann.put(east, plan(buyers_for(intent), harvests[2])).status() == 200
  [east, earlier, add_picking(ann, east, harvests[2], bins: 40)]
}

type Detour = reopen | close_early | intend(Intent) | restart
type Detours = List<Detour> where it.size <= 5

// Reopens last season and takes these steps, apart from any that would leave none reopened.
fn reopen_and_wander(ann: TestClient, orchard: Str, detours: Detours) {
  expect reopen_season(ann, orchard, "2026-06-10").status() == 200
  var season = 1, first_end = "2025-06-10"
  for detour in detours {
    match detour {
      :reopen => if season == 1 {
        expect reopen_season(ann, orchard, first_end).status() == 200
        season = 0
      }
      :close_early => if season == 0 {
        first_end = "2025-06-02"
        expect close_season(ann, orchard, first_end, harvests[1]).status() == 200
        season = 1
      }
      :intend(intent) =>
        expect ann.put(orchard, plan(buyers_for(intent), harvests[season])).status() == 200
      :restart => start([])
    }
  }
}

// The JSON at this path in a list's one item for the orchard, or null if it has no item.
fn part_for(reply: Reply, list: Str, orchard: Str, path: Str) -> Text {
  found = List
    .filled_by(reply.int_at("{list}.size"), at => "{list}.{at}")
    .filter(item => orchard.ends_with(reply.text_at("{item}.orchard")))
  expect found.size <= 1
  reply.json_at("{found.first() else return "null"}{path}")
}

test "whatever is done in reopened seasons, a draft's harm is shown and told as if they were closed" (
  sprayed: SprayDays,
  intent: Intent,
  detours: Detours,
  bans_copper: [Bool; 2],
  lengthens_waits: Bool,
) {
  set_time_limit(5m)
  with_server(() => {
    (meg, ann) = (first_edition(), new_person("ann", :grower))
    (east, twin) = (add_third_season(ann, sprayed, intent), add_third_season(ann, sprayed, intent))
    for at, buyer in buyers_for(:both) {
      waiting_days = if lengthens_waits { 200 } else { 8 }
      draft_limit(meg, buyer, "copper", if bans_copper[at] { 0 } else { 2 }, waiting_days)
    }

    closed = meg.get("/draft/preview")
    reopen_and_wander(ann, east[0], detours)
    shown = meg.get("/draft/preview")
    for total in ["orchards_shut_out", "orchards_delayed", "orchards_stranded"] {
      expect closed.int_at(total) <= shown.int_at(total) <= closed.int_at(total) / 2 + 1
    }

    for total in ["bins_losing_buyers", "bins_stranded"] {
      expect closed.int_at(total) <= shown.int_at(total) <= closed.int_at(total) / 2 + 41
    }

    expect part_for(shown, "orchards", east[0], ".as_closed")
      == part_for(closed, "orchards", east[0], "").replace(`,"as_closed":null`, "")

    expect meg.post("/editions", approval(shown)).status() == 201
    wait(5s)
    told = ann.get("/notices")
    var twins_changes = part_for(told, "items", twin[0], ".changes")
    for at in 1..3 {
      twins_changes = twins_changes.replace(id_in(twin[at]), id_in(east[at]))
    }

    expect part_for(told, "items", east[0], ".as_closed") == twins_changes
  })
}
